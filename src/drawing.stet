// The parts that the sheet and the key have in common. Lengths are in tenths of a millimeter.
import markup
import ./farm { Farm }
import ./hatching
import ./name_tag
import ./paints { Paint }
import ./shapes { Point, Polygon, mm }

// A picture that's 190 mm wide.
fn picture(title: Str, height_in_mm: Int, body: [Html]) -> Html {
  height = height_in_mm * mm
  """
    <svg xmlns="http://www.w3.org/2000/svg" width="190mm" height="{height_in_mm}mm" viewBox="0 0 1900 {height}" font-family="Verdana, 'DejaVu Sans', sans-serif" fill="#26301f">
    <title>{title}</title>
    <rect width="1900" height="{height}" fill="white"/>
    {Html.join(body)}</svg>

    """
}

const page_height_in_mm = 250  // This prints at full size on both A4 and Letter paper.

// A page that's a file of its own.
pub fn page(title: Str, subtitle: Str, body: [Html]) -> Text {
  picture(title, page_height_in_mm, [heading(title, 105, subtitle, 180), Html.join(body)]).xml()
}

// The same page for a document, with its heading lowered to make room for a child's name.
pub fn page_for(child: Str, title: Str, subtitle: Str, body: [Html]) -> Html {
  top = [heading(title, 140, subtitle, 200), name_tag.draw(child)]
  picture(title, page_height_in_mm, [Html.join(top), Html.join(body)])
}

// What's painted on half a page is shrunk by this. Any more, and a key's numbers would be under
// 6.5 points.
const shrink = 0.65

pub fn half_page(title: Str, body: [Html]) -> Html { picture(title, page_height_in_mm / 2, body) }

fn heading(title: Str, title_y: Int, subtitle: Str, subtitle_y: Int) -> Html {
  """
    <text x="950" y="{title_y}" font-size="84" font-weight="bold" text-anchor="middle">{title}</text>
    <text x="950" y="{subtitle_y}" font-size="40" text-anchor="middle">{subtitle}</text>

    """
}

// An HTML file that prints each of `pages` on a piece of paper. Its margins leave a little more
// than 190 by 250 mm of both A4 and Letter, so that no page is shrunk or runs over.
pub fn document(title: Str, pages: [Html]) -> Text {
  sections = pages.map(section)
  html: Html = """
    <!doctype html>
    <html lang="en">
    <head>
    <meta charset="utf-8">
    <title>{title}</title>
    <style>
    @page \{ margin: 12mm 8mm }
    body \{ margin: 0 }
    svg \{ display: block; margin: 0 auto }
    svg + svg \{ border-top: 0.2mm dashed #26301f }
    section + section \{ break-before: page }
    </style>
    </head>
    <body>
    {sections}</body>
    </html>

    """
  html.into_text()
}

fn section(pictures: Html) -> Html { "<section>\n{pictures}</section>\n" }

// A line of text, which starts at `x` and stands on `y`.
pub fn words(x: Int, y: Int, size: Int, text: Str) -> Html {
  "<text x='{x}' y='{y}' font-size='{size}'>{text}</text>\n"
}

pub fn field(shape: Polygon, paint: Paint?) -> Html {
  points = shape.corners.map(corner => "{corner.x},{corner.y}").join(" ")
  fill = if paint is none { "white" } else { "none" }
  border: Html = "<polygon points='{points}' fill='{fill}' stroke='#26301f' stroke-width='8' stroke-linejoin='round'/>\n"
  given = paint else return border

  // A key's number hides the four tiles in the middle and little else, so even a small field has
  // whole marks around it.
  Html.join([hatching.paint_inside("M{points}z", given, shape, shape.center()), border])
}

// It's round, so that nobody takes it for a field. `x` and `y` are its middle.
pub fn dab(x: Int, y: Int, paint: Paint) -> Html {
  outline = "M{x - 28} {y}a28 28 0 0 0 56 0a28 28 0 0 0 -56 0z"

  // It only has room for one whole tile, so that goes in the middle.
  area = Polygon.rectangle(x - 28, y - 28, x + 28, y + 28)
  origin = Point { x: x - hatching.tile / 2, y: y - hatching.tile / 2 }
  rim: Html = "<circle cx='{x}' cy='{y}' r='28' fill='none' stroke='#26301f' stroke-width='2'/>\n"
  Html.join([hatching.paint_inside(outline, paint, area, origin), rim])
}

pub fn box(left: Int, top: Int, width: Int, height: Int, paint: Paint?) -> Html {
  field(Polygon.rectangle(left, top, left + width, top + height), paint)
}

// `labels` go on top of the fields, in the farm's own coordinates.
pub fn map(land: Farm, painted: [Paint?], labels: [Html]) -> Html {
  "<g id='farm' transform='translate(50 220)'>\n{fields(land, painted)}{Html.join(labels)}</g>\n"
}

// The same on half a page.
pub fn small_map(land: Farm, painted: [Paint?], labels: [Html]) -> Html {
  "<g id='farm' transform='translate(30 130) scale({shrink})'>\n{fields(land, painted)}{Html.join(labels)}</g>\n"
}

fn fields(land: Farm, painted: [Paint?]) -> List<Html> {
  require painted.size == land.fields.size

  List.filled_by(painted.size, at => field(land.fields[at], painted[at]))
}

// The four paints in a row, under the farm.
pub fn legend() -> Html {
  var parts = List<Html>()
  for at, paint in Paint.all {
    left = 70 + 460 * at
    parts.push(box(left, 1960, 128, 96, paint))
    parts.push(words(left + 155, 2000, 40, paint.name))
    parts.push(words(left + 155, 2046, 34, hatching.name(paint)))
  }

  Html.join(parts)
}

// The four paints in two rows, beside a small map. Only the boxes are shrunk.
pub fn small_legend() -> Html {
  var boxes = List<Html>(), captions = List<Html>()
  for at, paint in Paint.all {
    (column, row) = (at % 2, at / 2)
    boxes.push(box(500 * column, 120 * row, 128, 96, paint))
    captions.push(words(1340 + 325 * column, 176 + 78 * row, 28, paint.name))
    captions.push(words(1340 + 325 * column, 208 + 78 * row, 25, hatching.name(paint)))
  }

  "<g id='legend' transform='translate(1240 150) scale({shrink})'>\n{boxes}</g>\n{captions}"
}
