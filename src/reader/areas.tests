// Works out how much of a page a box, a line of text or a number's plate takes up.
import /src/reader { Patch, is_half }
import /src/svg { Element }

// The part of the page that something takes up.
pub data Area { name: Text, left: F64, top: F64, right: F64, bottom: F64 }

pub fn Area.overlaps(self, other: Area) -> Bool {
  @left < other.right and other.left < @right and @top < other.bottom and other.top < @bottom
}

// It leaves room for a border.
pub fn Area.holds(self, other: Area) -> Bool {
  min(other.left - @left, @right - other.right) > 5.0
    and min(other.top - @top, @bottom - other.bottom) > 5.0
}

pub fn box_area(box: Patch) -> Area {
  [from, _, to, _] = box.corners else panic("a box has four corners")
  Area { name: "a box", left: from.0, top: from.1, right: to.0, bottom: to.1 }
}

// Fails the test if the text is too small to read. Its width is a guess from its length, which is a
// little more than prose takes in the pages' fonts.
pub fn text_area(line: Element, smallest: F64) -> Area {
  size = line.number("font-size")
  expect size >= smallest and line.children.is_empty()

  letter = if line.attributes.has("font-weight") { 0.7 } else { 0.56 }
  var width = F64(line.text.char_count()) * letter * size
  if line.attributes.has("textLength") {
    expect line.get("lengthAdjust") == "spacingAndGlyphs"
    width = line.number("textLength")
  }

  anchor = line.attributes.get("text-anchor") else "start"
  expect anchor is "start" | "middle"
  left = line.number("x") - if anchor == "middle" { width / 2.0 } else { 0.0 }
  y = line.number("y")
  Area { name: line.text, left, top: y - 0.76 * size, right: left + width, bottom: y + 0.24 * size }
}

// Only half a page may have type as small as 6.5 points.
pub fn smallest_type(root: Element) -> F64 {
  if is_half(root) { 6.5 * 254.0 / 72.0 } else { 30.0 }
}

pub fn plate_area(plate: Element) -> Area {
  if plate.name == "circle" {
    (x, y, r) = (plate.number("cx"), plate.number("cy"), plate.number("r"))
    return Area { name: "a plate", left: x - r, top: y - r, right: x + r, bottom: y + r }
  }

  (left, top) = (plate.number("x"), plate.number("y"))
  (right, bottom) = (left + plate.number("width"), top + plate.number("height"))
  Area { name: "a plate", left, top, right, bottom }
}
