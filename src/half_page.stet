// Lays out half a page, which is one of a set's keys. It has a small map, and beside that a column
// with the legend and some paragraphs. Lengths are in tenths of a millimeter.
import markup
import unicode/wrapping
import ./drawing { box, words }
import ./farm { Farm }
import ./full_page
import ./hatching
import ./name_tag
import ./paints { Paint }

// What's painted is shrunk to this. Any smaller, and a key's numbers would be under 6.5 points.
const scale_percent = 65
const scale = F64(scale_percent) / 100.0

const column_left = 1240
const column_letters = 44.0
const legend_top = 150
const first_line_y = 360  // This is under the legend.

// `small_map` comes from `map`.
pub fn draw(child: Str, title: Str, subtitle: Str, small_map: Html, paragraphs: [Text]) -> Html {
  drawing.picture(title, full_page.height_in_mm / 2, [
    heading(title, subtitle),
    name_tag.draw(child),
    small_map,
    legend(),
    wrapped(paragraphs),
  ])
}

fn heading(title: Str, subtitle: Str) -> Html {
  "<text x='70' y='106' font-size='40' font-weight='bold'>{title}</text>\n{words(950, 106, 28, subtitle)}"
}

// `labels` go on top of the fields, in the farm's own coordinates.
pub fn map(land: Farm, painted: [Paint?], labels: [Html]) -> Html {
  "<g id='farm' transform='translate(30 130) scale({scale})'>\n{drawing.fields(land, painted)}{labels}</g>\n"
}

// The four paints in two rows. Only the boxes are shrunk.
fn legend() -> Html {
  var boxes = List<Html>(), captions = List<Html>()
  for at, paint in Paint.all {
    (left, top) = (500 * (at % 2), 120 * (at / 2))
    boxes.push(box(left, top, 128, 96, paint))

    // This is the box's top left corner on the page.
    (x, y) = (column_left + left * scale_percent / 100, legend_top + top * scale_percent / 100)
    captions.push(words(x + 100, y + 26, 28, paint.name))
    captions.push(words(x + 100, y + 58, 25, hatching.name(paint)))
  }

  "<g id='legend' transform='translate({column_left} {legend_top}) scale({scale})'>\n{boxes}</g>\n{captions}"
}

fn wrapped(paragraphs: [Text]) -> Html {
  var lines = List<Html>(), y = first_line_y
  for paragraph in paragraphs {
    for line in wrapping.at_spaces(paragraph, column_letters, word => F64(word.size)) {
      lines.push(words(column_left, y, 26, line))
      y += 33
    }

    y += 14
  }

  Html.join(lines)
}
