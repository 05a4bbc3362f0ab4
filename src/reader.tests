// Reads a page as a child would, from nothing but what's drawn. It uses none of the program's
// geometry. Its lengths are tenths of a millimeter on paper, from the page's top left corner, and
// it fails the test if they wouldn't print at that size, or if something couldn't be seen.
import colors
import math { tau }
import ./paints { Neighbors, Paint }
import ./svg { Element, number }

// Returns the page's root, which is 190 by 250 mm of white paper, or half that for a set's key.
fn page(source: Str) -> Element {
  root = with_paint_inside(svg.parse(source))
  expect root.get("xmlns") == "http://www.w3.org/2000/svg"
  height = root.get("height").trim_suffix("mm")
  expect root.get("width") == "190mm" and root.get("height")[..] is "250mm" | "125mm"
  expect root.get("viewBox") == "0 0 1900 {height}0"

  // Nothing is drawn before the paper, where it would be covered.
  expect root.children[..2].map(child => child.name) == ["title", "rect"]
  expect root.only("rect").attributes
    == Map.of_pairs([("width", "1900"), ("height", "{height}0"), ("fill", "white")])
  expect root.children[2..].all(child => child.name is "desc" | "text" | "g" | "polygon")
  root
}

// A shape's paint is a group that's drawn just before it. This makes it the shape's only child.
fn with_paint_inside(take element: Element) -> Element {
  var parent = element, paint: Element? = none
  for child in take replace(edit parent.children, []) {
    if child.attributes.has("class") {
      expect child.name == "g" and child.attributes.size == 1 and paint is none
      paint = child
    } else if paint.take() is some(group) {
      expect child.name is "polygon" | "circle" and child.children.is_empty()
      parent.children.push(Element { ..child, children: [group] })
    } else {
      parent.children.push(with_paint_inside(child))
    }
  }

  expect paint is none
  parent
}

pub fn is_half_page(source: Str) -> Bool { is_half(page(source)) }
fn is_half(root: Element) -> Bool { root.get("height") == "125mm" }

// Only half a page may have type as small as 6.5 points.
fn smallest_type(root: Element) -> F64 {
  if is_half(root) { 6.5 * 254.0 / 72.0 } else { 30.0 }
}

// A copier turns what's darker than middle gray black, and the rest white.
pub fn copies_as_black(name: Str) -> Bool {
  if name == "white" { return false }
  color = colors.parse(name) else panic("{name} isn't a color")
  expect color.alpha() == 255
  299 * Int(color.red()) + 587 * Int(color.green()) + 114 * Int(color.blue()) < 128_000
}

fn groups(root: Element, id: Str) -> List<Element> {
  expect root.all("g").all(group => group.get("id")[..] is "farm" | "pair" | "legend")
  root.all("g").filter(group => group.get("id") == id)
}

fn farm_group(root: Element) -> Element {
  [group] = groups(root, "farm") else panic("a page should have one farm")
  group
}

// Where a group's own (0, 0) is on the page, and how much it's shrunk.
data Place { left: F64 = 0.0, top: F64 = 0.0, scale: F64 = 1.0 }

fn Place.on_page(self, x: F64, y: F64) -> (F64, F64) { (@left + @scale * x, @top + @scale * y) }

// A group may be moved, but not turned, and only shrunk on half a page.
fn place_of(root: Element, group: Element) -> Place {
  (moved, shrunk) = group.get("transform").cut_text(" scale(")
  expect moved.starts_with("translate(") and moved.ends_with(")")
  expect shrunk is none or is_half(root)
  [x, y] = moved.trim_prefix("translate(").trim_suffix(")").words().list()
    else panic("{moved} does more than move the group")
  Place { left: number(x), top: number(y), scale: number(shrunk?.trim_suffix(")") else "1") }
}

pub data Patch { corners: List<(F64, F64)>, paint: Paint? }

fn patch(polygon: Element, place: Place) -> Patch {
  // A thinner border could be taken for hatching, and a thicker one would fill a narrow gap.
  expect copies_as_black(polygon.get("stroke")) and 7.0 <= polygon.number("stroke-width") <= 10.0

  corners = polygon.get("points").words().map(pair => {
    (x, some(y)) = pair.cut(',') else panic("{pair} isn't a point")
    place.on_page(number(x), number(y))
  })

  Patch { corners, paint: paint_of(polygon) }
}

// Fails the test unless the paint's ground and its hatching fill just this shape.
fn paint_of(shape: Element) -> Paint? {
  expect shape.get("fill") == if shape.children.is_empty() { "white" } else { "none" }
  group = try shape.children.first()
  [clip, ground, strokes] = group.children else panic("a paint isn't strokes on a ground")
  expect clip.name == "clipPath" and clip.children.size == 1
  expect clip.only("path").attributes == Map.of_pairs([("d", outline_of(shape))])
  expect ground.name == "path" and ground.attributes.size == 2
  expect ground.get("d") == outline_of(shape)
  expect strokes.name == "path" and strokes.get("fill") == "none"
  expect strokes.get("clip-path") == "url(#{clip.get("id")})"
  Paint.from_name(group.get("class")) else panic("{group.get("class")} isn't a paint")
}

fn outline_of(shape: Element) -> Text {
  if shape.name == "polygon" { return "M{shape.get("points")}z" }
  (x, y, r) = (shape.number("cx"), shape.number("cy"), shape.number("r"))
  "M{x - r} {y}a{r} {r} 0 0 0 {2.0 * r} 0a{r} {r} 0 0 0 {-2.0 * r} 0z"
}

// The farm's fields.
pub fn patches(source: Str) -> List<Patch> {
  root = page(source)
  group = farm_group(root)
  group.all("polygon").map(polygon => patch(polygon, place_of(root, group)))
}

// The boxes beside the farm, which are the legend's and the pictures of the rules.
pub fn boxes(source: Str) -> List<Patch> {
  root = page(source)
  shrunk = groups(root, "legend")
    .flat_map(group => group.all("polygon").map(polygon => patch(polygon, place_of(root, group))))
  shrunk + root.all("polygon").map(polygon => patch(polygon, Place {}))
}

// A field of the pair's picture, and what's in it from left to right, such as "red or blue".
pub data Noted { patch: Patch, note: Text }

// Returns the fields of the pair's picture, or an empty list if the page has no such picture.
pub fn pair_picture(source: Str) -> List<Noted> {
  root = page(source)
  groups(root, "pair").flat_map(group => {
    fields = group.all("polygon")

    // The marks come after the fields, and each is inside one, clear of its borders and the others.
    marks = group.children[fields.size..].map(mark_area).sorted_by(mark => mark.left)
    expect marks.all(mark => marks.count(other => mark.overlaps(other)) == 1)
    insides = fields.map(field => box_area(patch(field, Place {})))
    expect marks.all(mark => insides.count(inside => inside.holds(mark)) == 1)

    List.filled_by(fields.size, at => Noted {
      patch: patch(fields[at], place_of(root, group)),
      note: marks.filter(mark => insides[at].holds(mark)).map(mark => mark.name).join(" "),
    })
  })
}

// A mark is a word, or a dab of paint that's large enough to show its hatching.
fn mark_area(mark: Element) -> Area {
  if mark.name == "text" { return text_area(mark, 30.0) }
  expect mark.name == "circle" and mark.number("r") >= 25.0
  paint = paint_of(mark) else panic("a dab has no paint")
  Area { ..plate_area(mark), name: paint.name }
}

// The words that stand just to the right of a box, from the top down.
pub fn caption(source: Str, box: Patch) -> List<Text> {
  (right, bottom) = box.corners.max_by(((x, y)) => x + y) else panic("a box has corners")
  page(source)
    .all("text")
    .filter(
      line => 0.0 < line.number("x") - right < 100.0 and (line.number("y") - bottom).abs() < 90.0
    )
    .sorted_by(line => line.number("y"))
    .map(line => line.text)
}

// What a paint looks like: strokes of ink on a ground, in a tile that's repeated.
pub data Hatching { tile: F64, ground: Text, ink: Text, stroke_width: F64, strokes: Text }

// Fails the test unless the paint is on the page, and looks the same wherever it is.
pub fn hatching(source: Str, paint: Paint) -> Hatching {
  root = page(source)
  var found = List<Hatching>()
  for parent in [copy root] + root.all("g") {
    scale = if parent.name == "g" { place_of(root, parent).scale } else { 1.0 }
    for shape in parent.children {
      is_painted = shape.name is "polygon" | "circle" and not shape.children.is_empty()
      if is_painted and paint_of(shape) == paint { found.push_unique(hatching_of(shape, scale)) }
    }
  }

  [only] = found else panic("{paint.name} should have one look, and has {found.size}")
  only
}

// Where the pen is put down, and what it then draws.
data Stroke { x: F64, y: F64, moves: Text }

fn stroke(words: Str) -> Stroke {
  end = words.bytes.find_where(byte => byte.is_letter()) else panic("{words} draws nothing")
  (x, some(y)) = words[..end].cut(' ') else panic("{words} doesn't start at a point")
  Stroke { x: number(x), y: number(y), moves: words[end..] }
}

fn hatching_of(shape: Element, scale: F64) -> Hatching {
  [_, ground, path] = shape.children[0].children else panic("paint_of has counted them")
  strokes = path.get("d").trim_prefix("M").split('M').map(stroke)
  first = strokes[0]

  // The second tile begins where the first stroke is drawn again.
  per_tile = 1
    + (strokes[1..].find_where(next => next.y == first.y and next.moves == first.moves)
      else panic("a hatching should repeat"))
  tile = strokes[per_tile].x - first.x

  // The hatching reaches into every corner.
  if shape.name == "polygon" {
    for (x, y) in patch(shape, Place {}).corners {
      expect strokes.any(near => (near.x - x).abs() <= tile and (near.y - y).abs() <= tile)
    }
  }

  expect path.get("stroke-linecap") == "round"
  Hatching {
    tile: scale * tile,
    ground: ground.get("fill"),
    ink: path.get("stroke"),
    stroke_width: scale * path.number("stroke-width"),
    strokes: strokes[..per_tile].map(at => "{at.x - first.x} {at.y - first.y}{at.moves}").join(" "),
  }
}

// All the text that's printed outside the pair's picture, ending with any that's on the farm.
pub fn texts(source: Str) -> List<Text> {
  root = page(source)
  (root.all("text") + farm_group(root).all("text")).map(line => line.text)
}

// How far two outlines run along each other, in millimeters.
pub fn shared_length(a: Patch, b: Patch) -> F64 {
  var total = 0.0
  for i, (x, y) in a.corners {
    (next_x, next_y) = a.corners[(i + 1) % a.corners.size]
    (dx, dy) = (next_x - x, next_y - y)
    length = (dx * dx + dy * dy).sqrt()
    along = b.corners.map(((u, v)) => ((u - x) * dx + (v - y) * dy) / length)
    is_in_line = b.corners.map(((u, v)) => ((u - x) * dy - (v - y) * dx).abs() / length < 0.01)
    for j in 0..b.corners.size {
      k = (j + 1) % b.corners.size
      if not (is_in_line[j] and is_in_line[k]) { continue }
      total += max(0.0, min(length, max(along[j], along[k])) - max(0.0, min(along[j], along[k])))
    }
  }

  total / 10.0
}

// Fails the test if it meets a border that's too short to see.
pub fn neighbors(fields: [Patch]) -> Neighbors {
  var found = Neighbors.new(fields.size)
  for a in 0..fields.size {
    for b in 0..a {
      length = shared_length(fields[a], fields[b])
      if length < 0.001 { continue }
      expect length >= 5.0
      found.add_border(a, b)
    }
  }

  found
}

// The part of the page that something takes up.
data Area { name: Text, left: F64, top: F64, right: F64, bottom: F64 }

fn Area.overlaps(self, other: Area) -> Bool {
  @left < other.right and other.left < @right and @top < other.bottom and other.top < @bottom
}

// It leaves room for a border.
fn Area.holds(self, other: Area) -> Bool {
  min(other.left - @left, @right - other.right) > 5.0
    and min(other.top - @top, @bottom - other.bottom) > 5.0
}

fn box_area(box: Patch) -> Area {
  [from, _, to, _] = box.corners else panic("a box has four corners")
  Area { name: "a box", left: from.0, top: from.1, right: to.0, bottom: to.1 }
}

// Fails the test if the text is too small to read. Its width is a guess from its length, which is a
// little more than prose takes in the pages' fonts.
fn text_area(line: Element, smallest: F64) -> Area {
  size = line.number("font-size")
  expect size >= smallest and line.children.is_empty()

  letter = if line.attributes.has("font-weight") { 0.7 } else { 0.56 }
  var width = F64(line.text.char_count()) * letter * size
  if line.attributes.has("textLength") {
    expect line.get("lengthAdjust") == "spacingAndGlyphs"
    width = line.number("textLength")
  }

  anchor = line.attributes.get("text-anchor") else "start"
  expect anchor is "start" | "middle"
  left = line.number("x") - if anchor == "middle" { width / 2.0 } else { 0.0 }
  y = line.number("y")
  Area { name: line.text, left, top: y - 0.76 * size, right: left + width, bottom: y + 0.24 * size }
}

// Lists what's too pale, runs off the page or runs into something else. The farm counts as the
// 180 by 170 mm that any farm is proved to fit in.
pub fn layout_faults(source: Str) -> List<Text> {
  root = page(source)
  place = place_of(root, farm_group(root))
  (right, bottom) = place.on_page(1800.0, 1700.0)
  var areas = root.all("text").map(line => text_area(line, smallest_type(root)))
  var faults = List<Text>()
  areas.push(Area { name: "the farm", left: place.left, top: place.top, right, bottom })
  areas += boxes(source).map(box_area)
  areas += pair_picture(source).map(field => box_area(field.patch))

  for line in root.all("text") {
    ink = line.attributes.get("fill") else root.get("fill")
    if not copies_as_black(ink) { faults.push("too pale: {line.text}") }
  }

  lowest = root.only("rect").number("height") - 10.0
  for at, area in areas {
    if area.left < 10.0 or area.top < 10.0 or area.right > 1890.0 or area.bottom > lowest {
      faults.push("off the page: {area.name}")
    }

    for other in areas[..at] {
      if area.overlaps(other) { faults.push("{area.name} runs into {other.name}") }
    }
  }

  faults
}

// A number on the key, and the field that it stands in.
pub data Label { number: Int, field: Size, is_square: Bool }

// Returns the labels in the order of their numbers.
pub fn labels(source: Str) -> List<Label> {
  fields = patches(source)
  root = page(source)
  group = farm_group(root)
  place = place_of(root, group)

  // They come after the fields, which would otherwise cover them.
  var found = List<Label>()
  for parts in group.children[fields.size..].chunks(2) {
    [plate, digits] = parts else panic("a plate has no number")
    expect plate.name is "rect" | "circle" and digits.name == "text"
    (x, y) = place.on_page(digits.number("x"), digits.number("y"))
    expect fields.count(field => is_inside(field, x, y)) == 1
    field = fields.find_where(field => is_inside(field, x, y)) else panic("it was counted")

    // The number stands out from its plate, and the plate hides none of the field's borders.
    expect copies_as_black(digits.get("fill")) != copies_as_black(plate.get("fill"))
    (under, over) = (plate_area(plate), text_area(digits, smallest_type(root) / place.scale))
    expect under.left <= over.left and over.right <= under.right
    expect under.top <= over.top and over.bottom <= under.bottom
    edge = rim(plate).map(((u, v)) => place.on_page(u, v))
    expect edge.all(((u, v)) => is_inside(fields[field], u, v))

    found.push(Label {
      number: digits.text.to_int() else panic("{digits.text} isn't a number"),
      field,
      is_square: plate.name == "rect",
    })
  }

  found.sorted_by(label => label.number)
}

fn plate_area(plate: Element) -> Area {
  if plate.name == "circle" {
    (x, y, r) = (plate.number("cx"), plate.number("cy"), plate.number("r"))
    return Area { name: "a plate", left: x - r, top: y - r, right: x + r, bottom: y + r }
  }

  (left, top) = (plate.number("x"), plate.number("y"))
  (right, bottom) = (left + plate.number("width"), top + plate.number("height"))
  Area { name: "a plate", left, top, right, bottom }
}

// Points on the edge of a plate.
fn rim(plate: Element) -> List<(F64, F64)> {
  Area { left, top, right, bottom, .. } = plate_area(plate)
  if plate.name == "rect" {
    return [(left, top), (right, top), (right, bottom), (left, bottom)]
  }

  radius = plate.number("r")
  List.filled_by(16, at => {
    angle = tau * F64(at) / 16.0
    (left + radius * (1.0 + angle.cos()), top + radius * (1.0 + angle.sin()))
  })
}

// A ray from a point inside crosses the outline an odd number of times.
fn is_inside(field: Patch, x: F64, y: F64) -> Bool {
  var crossings = 0
  for at, (x1, y1) in field.corners {
    (x2, y2) = field.corners[(at + 1) % field.corners.size]
    if (y1 > y) != (y2 > y) and x < x1 + (x2 - x1) * (y - y1) / (y2 - y1) { crossings += 1 }
  }

  crossings % 2 == 1
}
