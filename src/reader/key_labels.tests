// Reads the numbers on a key's fields.
import math { tau }
import /src/reader { Patch, copies_as_black, farm_group, page, patches, place_of }
import /src/svg { Element }
import ./areas { Area, plate_area, smallest_type, text_area }

// A number on the key, and the field that it stands in.
pub data Label { number: Int, field: Size, is_square: Bool }

// Returns the labels in the order of their numbers.
pub fn of(source: Str) -> List<Label> {
  fields = patches(source)
  root = page(source)
  group = farm_group(root)
  place = place_of(root, group)

  // They come after the fields, which would otherwise cover them.
  var found = List<Label>()
  for parts in group.children[fields.size..].chunks(2) {
    [plate, digits] = parts else panic("a plate has no number")
    expect plate.name is "rect" | "circle" and digits.name == "text"
    (x, y) = place.on_page(digits.number("x"), digits.number("y"))
    expect fields.count(field => is_inside(field, x, y)) == 1
    field = fields.find_where(field => is_inside(field, x, y)) else panic("it was counted")

    // The number stands out from its plate, and the plate hides none of the field's borders.
    expect copies_as_black(digits.get("fill")) != copies_as_black(plate.get("fill"))
    (under, over) = (plate_area(plate), text_area(digits, smallest_type(root) / place.scale))
    expect under.left <= over.left and over.right <= under.right
    expect under.top <= over.top and over.bottom <= under.bottom
    edge = rim(plate).map(((u, v)) => place.on_page(u, v))
    expect edge.all(((u, v)) => is_inside(fields[field], u, v))

    found.push(Label {
      number: digits.text.to_int() else panic("{digits.text} isn't a number"),
      field,
      is_square: plate.name == "rect",
    })
  }

  found.sorted_by(label => label.number)
}

// Points on the edge of a plate.
fn rim(plate: Element) -> List<(F64, F64)> {
  Area { left, top, right, bottom, .. } = plate_area(plate)
  if plate.name == "rect" {
    return [(left, top), (right, top), (right, bottom), (left, bottom)]
  }

  radius = plate.number("r")
  List.filled_by(16, at => {
    angle = tau * F64(at) / 16.0
    (left + radius * (1.0 + angle.cos()), top + radius * (1.0 + angle.sin()))
  })
}

// A ray from a point inside crosses the outline an odd number of times.
fn is_inside(field: Patch, x: F64, y: F64) -> Bool {
  var crossings = 0
  for at, (x1, y1) in field.corners {
    (x2, y2) = field.corners[(at + 1) % field.corners.size]
    if (y1 > y) != (y2 > y) and x < x1 + (x2 - x1) * (y - y1) / (y2 - y1) { crossings += 1 }
  }

  crossings % 2 == 1
}
