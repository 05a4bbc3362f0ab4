// The parts that the sheet and the key have in common. Lengths are in tenths of a millimeter.
import markup
import ./farm { Farm }
import ./name_tag
import ./paints { Paint }
import ./shapes { Polygon, mm }

// Each paint has a hatching that survives a photocopier, and that a child can draw with a pencil.
// The strokes are thin, so that nobody takes one for a border.
table Look | color: Str | ink: Str  | hatching: Str | strokes: Str {
  red      | "#f58f84"  | "#9c1f1a" | "stripes"     | "M-8 8L8 -8M0 32L32 0M24 40L40 24"
  yellow   | "#ffe680"  | "#8a6400" | "dots"        | "M7 8a1.5 1.5 0 1 0 0 -.1M23 24a1.5 1.5 0 1 0 0 -.1"
  green    | "#a5d98b"  | "#2b6b24" | "crosses"     | "M16 8V24M8 16H24"
  blue     | "#9ccbf5"  | "#17549c" | "waves"       | "M-16 16q8 12 16 0t16 0t16 0t16 0"
}

table look_of(paint: Paint) -> Look {
  :red    => :red
  :yellow => :yellow
  :green  => :green
  :blue   => :blue
}

fn pattern(paint: Paint, transform: Text?) -> Html {
  look = look_of(paint)
  """
    <pattern id="{paint.name}" width="32" height="32" patternUnits="userSpaceOnUse" patternTransform="{transform}">
    <rect width="32" height="32" fill="{look.color}"/>
    <path d="{look.strokes}" fill="none" stroke="{look.ink}" stroke-width="3.5" stroke-linecap="round"/>
    </pattern>

    """
}

// A picture that's 190 mm wide, and brings its own hatchings.
fn picture(title: Str, height_in_mm: Int, body: [Html], hatching_transform: Text? = none) -> Html {
  patterns = Paint.all.map(paint => pattern(paint, hatching_transform))
  height = height_in_mm * mm
  """
    <svg xmlns="http://www.w3.org/2000/svg" width="190mm" height="{height_in_mm}mm" viewBox="0 0 1900 {height}" font-family="Verdana, 'DejaVu Sans', sans-serif" fill="#26301f">
    <title>{title}</title>
    <defs>
    {patterns}</defs>
    <rect width="1900" height="{height}" fill="white"/>
    {Html.join(body)}</svg>

    """
}

const page_height_in_mm = 250  // This prints at full size on both A4 and Letter paper.

// A page that's a file of its own.
pub fn page(title: Str, subtitle: Str, body: [Html]) -> Text {
  picture(title, page_height_in_mm, [heading(title, 105, subtitle, 180), Html.join(body)]).xml()
}

// The same page for a document, with its heading lowered to make room for a child's name.
pub fn page_for(child: Str, title: Str, subtitle: Str, body: [Html]) -> Html {
  top = [heading(title, 140, subtitle, 200), name_tag.draw(child)]
  picture(title, page_height_in_mm, [Html.join(top), Html.join(body)])
}

// What's painted on half a page is shrunk by this. Any more, and a key's numbers would be under
// 6.5 points.
const shrink = 0.65

// Its hatchings are enlarged, so that they come out at their usual size. A browser may print them
// at only 72 dots to the inch, where smaller crosses would blur into dots.
pub fn half_page(title: Str, body: [Html]) -> Html {
  picture(title, page_height_in_mm / 2, body, "scale({(1.0 / shrink).to_fixed(4)})")
}

fn heading(title: Str, title_y: Int, subtitle: Str, subtitle_y: Int) -> Html {
  """
    <text x="950" y="{title_y}" font-size="84" font-weight="bold" text-anchor="middle">{title}</text>
    <text x="950" y="{subtitle_y}" font-size="40" text-anchor="middle">{subtitle}</text>

    """
}

// An HTML file that prints each of `pages` on a piece of paper. Its margins leave a little more
// than 190 by 250 mm of both A4 and Letter, so that no page is shrunk or runs over.
//
// The clip hides nothing. Without it, Chromium prints each painted shape's hatching as an image of
// the whole page, and a class's print job takes hundreds of megabytes.
pub fn document(title: Str, pages: [Html]) -> Text {
  sections = pages.map(section)
  html: Html = """
    <!doctype html>
    <html lang="en">
    <head>
    <meta charset="utf-8">
    <title>{title}</title>
    <style>
    @page \{ margin: 12mm 8mm }
    body \{ margin: 0 }
    svg \{ display: block; margin: 0 auto }
    svg + svg \{ border-top: 0.2mm dashed #26301f }
    polygon, circle \{ clip-path: inset(-10px) }
    section + section \{ break-before: page }
    </style>
    </head>
    <body>
    {sections}</body>
    </html>

    """
  html.into_text()
}

fn section(pictures: Html) -> Html { "<section>\n{pictures}</section>\n" }

// A line of text, which starts at `x` and stands on `y`.
pub fn words(x: Int, y: Int, size: Int, text: Str) -> Html {
  "<text x='{x}' y='{y}' font-size='{size}'>{text}</text>\n"
}

pub fn field(shape: Polygon, paint: Paint?) -> Html {
  points = shape.corners.map(corner => "{corner.x},{corner.y}").join(" ")
  fill = if paint is some(given) { "url(#{given.name})" } else { "white" }
  "<polygon points='{points}' fill='{fill}' stroke='#26301f' stroke-width='8' stroke-linejoin='round'/>\n"
}

pub fn box(left: Int, top: Int, width: Int, height: Int, paint: Paint?) -> Html {
  field(Polygon.rectangle(left, top, left + width, top + height), paint)
}

// `labels` go on top of the fields, in the farm's own coordinates.
pub fn map(land: Farm, painted: [Paint?], labels: [Html]) -> Html {
  "<g id='farm' transform='translate(50 220)'>\n{fields(land, painted)}{Html.join(labels)}</g>\n"
}

// The same on half a page.
pub fn small_map(land: Farm, painted: [Paint?], labels: [Html]) -> Html {
  "<g id='farm' transform='translate(30 130) scale({shrink})'>\n{fields(land, painted)}{Html.join(labels)}</g>\n"
}

fn fields(land: Farm, painted: [Paint?]) -> List<Html> {
  require painted.size == land.fields.size

  List.filled_by(painted.size, at => field(land.fields[at], painted[at]))
}

// The four paints in a row, under the farm.
pub fn legend() -> Html {
  var parts = List<Html>()
  for at, paint in Paint.all {
    left = 70 + 460 * at
    parts.push(box(left, 1960, 128, 96, paint))
    parts.push(words(left + 155, 2000, 40, paint.name))
    parts.push(words(left + 155, 2046, 34, look_of(paint).hatching))
  }

  Html.join(parts)
}

// The four paints in two rows, beside a small map. Only the boxes are shrunk.
pub fn small_legend() -> Html {
  var boxes = List<Html>(), captions = List<Html>()
  for at, paint in Paint.all {
    (column, row) = (at % 2, at / 2)
    boxes.push(box(500 * column, 120 * row, 128, 96, paint))
    captions.push(words(1340 + 325 * column, 176 + 78 * row, 28, paint.name))
    captions.push(words(1340 + 325 * column, 208 + 78 * row, 25, look_of(paint).hatching))
  }

  "<g id='legend' transform='translate(1240 150) scale({shrink})'>\n{boxes}</g>\n{captions}"
}
