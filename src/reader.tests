// Reads a page as a child would, from nothing but what's drawn. It uses none of the program's
// geometry.
import ./paints { Neighbors, Paint }

pub data Patch { corners: List<(F64, F64)>, paint: Paint? }

pub fn attribute(element: Str, name: Str) -> Str {
  (_, some(rest)) = element.cut_text(" {name}='") else panic("there's no {name} in {element}")
  rest.cut('\'').0
}

pub fn number(text: Str) -> F64 { text.to_float() else panic("{text} isn't a number") }

// The elements that draw the farm, one to a line.
pub fn farm_elements(svg: Str) -> List<Str> {
  (_, some(rest)) = svg.cut_text("<g id='farm'") else panic("there's no farm")
  rest.cut_text("</g>").0.lines()
}

pub fn patches(svg: Str) -> List<Patch> {
  farm_elements(svg).filter(line => line.starts_with("<polygon")).map(line => {
    corners = attribute(line, "points").words().map(pair => {
      (x, some(y)) = pair.cut(',') else panic("{pair} isn't a point")
      (number(x), number(y))
    })

    fill = attribute(line, "fill")
    paint = Paint.from_name(fill.trim_prefix("url(#").trim_suffix(")"))
    expect paint is not none or fill == "white"
    Patch { corners, paint }
  })
}

// All the text that's printed on the page.
pub fn texts(svg: Str) -> List<Text> {
  svg.lines().filter(line => line.starts_with("<text")).map(line => {
    (_, some(rest)) = line.cut('>') else panic("{line} has no text")
    rest.trim_suffix("</text>").replace("&#39;", "'")
  })
}

// How far two outlines run along each other, in millimeters.
pub fn shared_length(a: Patch, b: Patch) -> F64 {
  var total = 0.0
  for i, (x, y) in a.corners {
    (next_x, next_y) = a.corners[(i + 1) % a.corners.size]
    (dx, dy) = (next_x - x, next_y - y)
    length = (dx * dx + dy * dy).sqrt()
    along = b.corners.map(((u, v)) => ((u - x) * dx + (v - y) * dy) / length)
    is_in_line = b.corners.map(((u, v)) => ((u - x) * dy - (v - y) * dx).abs() / length < 0.01)
    for j in 0..b.corners.size {
      k = (j + 1) % b.corners.size
      if not (is_in_line[j] and is_in_line[k]) { continue }
      total += max(0.0, min(length, max(along[j], along[k])) - max(0.0, min(along[j], along[k])))
    }
  }

  total / 10.0
}

// Fails the test if it meets a border that's too short to see.
pub fn neighbors(fields: [Patch]) -> Neighbors {
  var found = Neighbors.new(fields.size)
  for a in 0..fields.size {
    for b in 0..a {
      length = shared_length(fields[a], fields[b])
      if length < 0.001 { continue }
      expect length >= 5.0
      found.add_border(a, b)
    }
  }

  found
}

// A number on the key, and the field that it stands in.
pub data Label { number: Int, field: Size, is_square: Bool }

// Returns the labels in the order of their numbers.
pub fn labels(svg: Str) -> List<Label> {
  fields = patches(svg)
  elements = farm_elements(svg)
  var found = List<Label>()
  for at, element in elements {
    if not element.starts_with("<text") { continue }
    (x, y) = (number(attribute(element, "x")), number(attribute(element, "y")))
    expect fields.count(field => is_inside(field, x, y)) == 1
    found.push(Label {
      number: texts(element)[0].to_int() else panic("{element} has no number"),
      field: fields.find_where(field => is_inside(field, x, y)) else panic("it was counted"),
      is_square: elements[at - 1].starts_with("<rect"),
    })
  }

  found.sorted_by(label => label.number)
}

// A ray from a point inside crosses the outline an odd number of times.
fn is_inside(field: Patch, x: F64, y: F64) -> Bool {
  var crossings = 0
  for at, (x1, y1) in field.corners {
    (x2, y2) = field.corners[(at + 1) % field.corners.size]
    if (y1 > y) != (y2 > y) and x < x1 + (x2 - x1) * (y - y1) / (y2 - y1) { crossings += 1 }
  }

  crossings % 2 == 1
}
