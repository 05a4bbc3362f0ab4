// A child's name, along the top of a sheet or a key. Lengths are in tenths of a millimeter.
import markup
import unicode

const size = 40
const room = 1760  // Forty of the widest Latin letters fill this.

// The most that a character can take, at this size. The font is the browser's to choose, so little
// is known about most scripts, and a few characters are as wide as ten others.
table widest(c: Char) -> Int {
  ' '..='\u{17f}' or '\u{2010}'..='\u{201f}' => 44  // Latin letters, dashes and quotes
  '\u{180}'..='\u{7ff}' or '\u{1e00}'..='\u{1eff}' => 60  // more Latin, Greek, Cyrillic, Hebrew and Arabic
  else                                       => 480
}

pub fn draw(name: Str) -> Html {
  if name.char_list().sum(c => widest(c)) <= room {
    return "<text x='70' y='50' font-size='{size}' xml:space='preserve'>{name}</text>\n"
  }

  // It might not fit, so the browser is told how wide to make it, which is near its usual width.
  width = (unicode.display_width(name) * size * 55 / 100).clamp(size, room)
  "<text x='70' y='50' font-size='{size}' xml:space='preserve' textLength='{width}' lengthAdjust='spacingAndGlyphs'>{name}</text>\n"
}
