// Reads what each paint looks like on a page.
import /src/paints { Paint }
import /src/reader { Place, page, paint_of, patch, place_of }
import /src/svg { Element, number }

// What a paint looks like: strokes of ink on a ground, in a tile that's repeated.
pub data Hatching { tile: F64, ground: Text, ink: Text, stroke_width: F64, strokes: Text }

// Fails the test unless the paint is on the page, and looks the same wherever it is.
pub fn of(source: Str, paint: Paint) -> Hatching {
  root = page(source)
  var found = List<Hatching>()
  for parent in [copy root] + root.all("g") {
    scale = if parent.name == "g" { place_of(root, parent).scale } else { 1.0 }
    for shape in parent.children {
      is_painted = shape.name is "polygon" | "circle" and not shape.children.is_empty()
      if is_painted and paint_of(shape) == paint { found.push_unique(hatching_of(shape, scale)) }
    }
  }

  [only] = found else panic("{paint.name} should have one look, and has {found.size}")
  only
}

// Where the pen is put down, and what it then draws.
data Stroke { x: F64, y: F64, moves: Text }

fn stroke(words: Str) -> Stroke {
  end = words.bytes.find_where(byte => byte.is_letter()) else panic("{words} draws nothing")
  (x, some(y)) = words[..end].cut(' ') else panic("{words} doesn't start at a point")
  Stroke { x: number(x), y: number(y), moves: words[end..] }
}

fn hatching_of(shape: Element, scale: F64) -> Hatching {
  [_, ground, path] = shape.children[0].children else panic("paint_of has counted them")
  strokes = path.get("d").trim_prefix("M").split('M').map(stroke)
  first = strokes[0]

  // The second tile begins where the first stroke is drawn again.
  per_tile = 1
    + (strokes[1..].find_where(next => next.y == first.y and next.moves == first.moves)
      else panic("a hatching should repeat"))
  tile = strokes[per_tile].x - first.x

  // The hatching reaches into every corner.
  if shape.name == "polygon" {
    for (x, y) in patch(shape, Place {}).corners {
      expect strokes.any(near => (near.x - x).abs() <= tile and (near.y - y).abs() <= tile)
    }
  }

  expect path.get("stroke-linecap") == "round"
  Hatching {
    tile: scale * tile,
    ground: ground.get("fill"),
    ink: path.get("stroke"),
    stroke_width: scale * path.number("stroke-width"),
    strokes: strokes[..per_tile].map(at => "{at.x - first.x} {at.y - first.y}{at.moves}").join(" "),
  }
}
