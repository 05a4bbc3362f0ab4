// The parts that every page is drawn from. Lengths are in tenths of a millimeter.
import markup
import ./farm { Farm }
import ./hatching
import ./paints { Paint }
import ./shapes { Point, Polygon, mm }

pub const ink = "#26301f"  // for words and borders

// An SVG picture that's 190 mm wide. Its `xml()` is the text of a file.
pub fn picture(title: Str, height_in_mm: Int, body: [Html]) -> Html {
  height = height_in_mm * mm
  """
    <svg xmlns="http://www.w3.org/2000/svg" width="190mm" height="{height_in_mm}mm" viewBox="0 0 1900 {height}" font-family="Verdana, 'DejaVu Sans', sans-serif" fill="{ink}">
    <title>{title}</title>
    <rect width="1900" height="{height}" fill="white"/>
    {Html.join(body)}</svg>

    """
}

// A line of text, which starts at `x` and stands on `y`.
pub fn words(x: Int, y: Int, size: Int, text: Str) -> Html {
  "<text x='{x}' y='{y}' font-size='{size}'>{text}</text>\n"
}

pub fn field(shape: Polygon, paint: Paint?) -> Html {
  points = shape.corners.map(corner => "{corner.x},{corner.y}").join(" ")
  fill = if paint is none { "white" } else { "none" }
  border: Html = "<polygon points='{points}' fill='{fill}' stroke='{ink}' stroke-width='8' stroke-linejoin='round'/>\n"
  given = paint else return border

  // A key's number hides the four tiles in the middle and little else, so even a small field has
  // whole marks around it.
  Html.join([hatching.paint_inside("M{points}z", given, shape, shape.center()), border])
}

// It's round, so that nobody takes it for a field. `x` and `y` are its middle.
pub fn dab(x: Int, y: Int, paint: Paint) -> Html {
  outline = "M{x - 28} {y}a28 28 0 0 0 56 0a28 28 0 0 0 -56 0z"

  // It only has room for one whole tile, so that goes in the middle.
  area = Polygon.rectangle(x - 28, y - 28, x + 28, y + 28)
  origin = Point { x: x - hatching.tile / 2, y: y - hatching.tile / 2 }
  rim: Html = "<circle cx='{x}' cy='{y}' r='28' fill='none' stroke='{ink}' stroke-width='2'/>\n"
  Html.join([hatching.paint_inside(outline, paint, area, origin), rim])
}

pub fn box(left: Int, top: Int, width: Int, height: Int, paint: Paint?) -> Html {
  field(Polygon.rectangle(left, top, left + width, top + height), paint)
}

pub fn fields(land: Farm, painted: [Paint?]) -> List<Html> {
  require painted.size == land.fields.size

  List.filled_by(painted.size, at => field(land.fields[at], painted[at]))
}
