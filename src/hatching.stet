// What each paint looks like. Lengths are in tenths of a millimeter.
import fnv
import markup
import ./paints { Paint }
import ./shapes { Point, Polygon }

// Each paint has a hatching that survives a photocopier, and that a child can draw with a pencil.
// Its lines are thin, so that nobody takes one for a border. A dot is one touch of a wider pen.
table Look | color: Str | ink: Str  | pen: Int | hatching_name: Str {
  red      | "#f58f84"  | "#9c1f1a" | 4        | "stripes"
  yellow   | "#ffe680"  | "#6e5000" | 9        | "dots"
  green    | "#a5d98b"  | "#1c5216" | 4        | "crosses"
  blue     | "#9ccbf5"  | "#17549c" | 4        | "waves"
}

table look_of(paint: Paint) -> Look {
  :red    => :red
  :yellow => :yellow
  :green  => :green
  :blue   => :blue
}

pub fn name(paint: Paint) -> Text { look_of(paint).hatching_name }

pub const tile = 32  // A hatching repeats in squares of this size.
const half = tile / 2
const quarter = tile / 4
const arm = 7  // of a cross

// The pen's moves from where it's put down, which are the same in every tile.
const stripe: Text = "l{tile} {-tile}"
const dot = "h.5"
const upright: Text = "v{2 * arm}"
const crossbar: Text = "h{2 * arm}"
const wave: Text = "q{quarter} -12 {half} 0t{half} 0"

// Adds the strokes of one tile, whose top left corner is at `x` and `y`.
fn add_tile(edit path: Text, paint: Paint, x: Int, y: Int) {
  match paint {
    :red => path.add("M{x} {y + tile}{stripe}")
    :yellow => {
      path.add("M{x + quarter} {y + quarter}{dot}")
      path.add("M{x + half + quarter} {y + half + quarter}{dot}")
    }
    :green => {
      path.add("M{x + half} {y + half - arm}{upright}")
      path.add("M{x + half - arm} {y + half}{crossbar}")
    }
    :blue => path.add("M{x} {y + half}{wave}")
  }
}

// A path that covers `area` with tiles, four of which meet at `origin`.
//
// Each stroke is written out, because Chromium prints a <pattern> as an image with 72 dots to the
// inch. That's too blurred to copy, and can take megabytes.
fn covering_path(paint: Paint, area: Polygon, origin: Point) -> Text {
  (from, to) = area.bounds()
  left = from.x - (from.x - origin.x).floor_mod(tile)
  top = from.y - (from.y - origin.y).floor_mod(tile)
  var path = ""
  for y in top..to.y by tile {
    for x in left..to.x by tile { add_tile(edit path, paint, x, y) }
  }

  path
}

// Colors and hatches the inside of `outline`, which is a path within `area`. Four tiles meet at
// `origin`.
pub fn paint_inside(outline: Str, paint: Paint, area: Polygon, origin: Point) -> Html {
  // A document's pictures share their ids, so a clip is named by its outline.
  id = fnv.hash_64(outline)
  look = look_of(paint)
  strokes = covering_path(paint, area, origin)
  """
    <g class='{paint.name}'>
    <clipPath id='inside{id}'><path d='{outline}'/></clipPath>
    <path d='{outline}' fill='{look.color}'/>
    <path d='{strokes}' clip-path='url(#inside{id})' fill='none' stroke='{look.ink}' stroke-width='{look.pen}' stroke-linecap='round'/></g>

    """
}
