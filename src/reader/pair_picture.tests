// Reads the picture that explains a pair.
import /src/reader { Patch, Place, groups, page, paint_of, patch, place_of }
import /src/svg { Element }
import ./areas { Area, box_area, plate_area, text_area }

// A field of the pair's picture, and what's in it from left to right, such as "red or blue".
pub data Noted { patch: Patch, note: Text }

// Returns the fields of the pair's picture, or an empty list if the page has no such picture.
pub fn of(source: Str) -> List<Noted> {
  root = page(source)
  groups(root, "pair").flat_map(group => {
    fields = group.all("polygon")

    // The marks come after the fields, and each is inside one, clear of its borders and the others.
    marks = group.children[fields.size..].map(mark_area).sorted_by(mark => mark.left)
    expect marks.all(mark => marks.count(other => mark.overlaps(other)) == 1)
    insides = fields.map(field => box_area(patch(field, Place {})))
    expect marks.all(mark => insides.count(inside => inside.holds(mark)) == 1)

    List.filled_by(fields.size, at => Noted {
      patch: patch(fields[at], place_of(root, group)),
      note: marks.filter(mark => insides[at].holds(mark)).map(mark => mark.name).join(" "),
    })
  })
}

// A mark is a word, or a dab of paint that's large enough to show its hatching.
fn mark_area(mark: Element) -> Area {
  if mark.name == "text" { return text_area(mark, 30.0) }
  expect mark.name == "circle" and mark.number("r") >= 25.0
  paint = paint_of(mark) else panic("a dab has no paint")
  Area { ..plate_area(mark), name: paint.name }
}
