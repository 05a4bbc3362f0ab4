// Reads a page as a child would, from nothing but what's drawn. It uses none of the program's
// geometry. Its lengths are tenths of a millimeter on paper, from the page's top left corner, and
// it fails the test if they wouldn't print at that size, or if something couldn't be seen.
//
// This file finds a page's shapes and words, and those in reader/ measure them.
import colors
import ./paints { Paint }
import ./svg { Element, number }

// Returns the page's root, which is 190 by 250 mm of white paper, or half that for a set's key.
pub fn page(source: Str) -> Element {
  root = with_paint_inside(svg.parse(source))
  expect root.get("xmlns") == "http://www.w3.org/2000/svg"
  height = root.get("height").trim_suffix("mm")
  expect root.get("width") == "190mm" and root.get("height")[..] is "250mm" | "125mm"
  expect root.get("viewBox") == "0 0 1900 {height}0"

  // Nothing is drawn before the paper, where it would be covered.
  expect root.children[..2].map(child => child.name) == ["title", "rect"]
  expect root.only("rect").attributes
    == Map.of_pairs([("width", "1900"), ("height", "{height}0"), ("fill", "white")])
  expect root.children[2..].all(child => child.name is "desc" | "text" | "g" | "polygon")
  root
}

// A shape's paint is a group that's drawn just before it. This makes it the shape's only child.
fn with_paint_inside(take element: Element) -> Element {
  var parent = element, paint: Element? = none
  for child in take replace(edit parent.children, []) {
    if child.attributes.has("class") {
      expect child.name == "g" and child.attributes.size == 1 and paint is none
      paint = child
    } else if paint.take() is some(group) {
      expect child.name is "polygon" | "circle" and child.children.is_empty()
      parent.children.push(Element { ..child, children: [group] })
    } else {
      parent.children.push(with_paint_inside(child))
    }
  }

  expect paint is none
  parent
}

pub fn is_half_page(source: Str) -> Bool { is_half(page(source)) }
pub fn is_half(root: Element) -> Bool { root.get("height") == "125mm" }

// A copier turns what's darker than middle gray black, and the rest white.
pub fn copies_as_black(name: Str) -> Bool {
  if name == "white" { return false }
  color = colors.parse(name) else panic("{name} isn't a color")
  expect color.alpha() == 255
  299 * Int(color.red()) + 587 * Int(color.green()) + 114 * Int(color.blue()) < 128_000
}

pub fn groups(root: Element, id: Str) -> List<Element> {
  expect root.all("g").all(group => group.get("id")[..] is "farm" | "pair" | "legend")
  root.all("g").filter(group => group.get("id") == id)
}

pub fn farm_group(root: Element) -> Element {
  [group] = groups(root, "farm") else panic("a page should have one farm")
  group
}

// Where a group's own (0, 0) is on the page, and how much it's shrunk.
pub data Place { left: F64 = 0.0, top: F64 = 0.0, scale: F64 = 1.0 }

pub fn Place.on_page(self, x: F64, y: F64) -> (F64, F64) { (@left + @scale * x, @top + @scale * y) }

// A group may be moved, but not turned, and only shrunk on half a page.
pub fn place_of(root: Element, group: Element) -> Place {
  (moved, shrunk) = group.get("transform").cut_text(" scale(")
  expect moved.starts_with("translate(") and moved.ends_with(")")
  expect shrunk is none or is_half(root)
  [x, y] = moved.trim_prefix("translate(").trim_suffix(")").words().list()
    else panic("{moved} does more than move the group")
  Place { left: number(x), top: number(y), scale: number(shrunk?.trim_suffix(")") else "1") }
}

pub data Patch { corners: List<(F64, F64)>, paint: Paint? }

pub fn patch(polygon: Element, place: Place) -> Patch {
  // A thinner border could be taken for hatching, and a thicker one would fill a narrow gap.
  expect copies_as_black(polygon.get("stroke")) and 7.0 <= polygon.number("stroke-width") <= 10.0

  corners = polygon.get("points").words().map(pair => {
    (x, some(y)) = pair.cut(',') else panic("{pair} isn't a point")
    place.on_page(number(x), number(y))
  })

  Patch { corners, paint: paint_of(polygon) }
}

// Fails the test unless the paint's ground and its hatching fill just this shape.
pub fn paint_of(shape: Element) -> Paint? {
  expect shape.get("fill") == if shape.children.is_empty() { "white" } else { "none" }
  group = try shape.children.first()
  [clip, ground, strokes] = group.children else panic("a paint isn't strokes on a ground")
  expect clip.name == "clipPath" and clip.children.size == 1
  expect clip.only("path").attributes == Map.of_pairs([("d", outline_of(shape))])
  expect ground.name == "path" and ground.attributes.size == 2
  expect ground.get("d") == outline_of(shape)
  expect strokes.name == "path" and strokes.get("fill") == "none"
  expect strokes.get("clip-path") == "url(#{clip.get("id")})"
  Paint.from_name(group.get("class")) else panic("{group.get("class")} isn't a paint")
}

fn outline_of(shape: Element) -> Text {
  if shape.name == "polygon" { return "M{shape.get("points")}z" }
  (x, y, r) = (shape.number("cx"), shape.number("cy"), shape.number("r"))
  "M{x - r} {y}a{r} {r} 0 0 0 {2.0 * r} 0a{r} {r} 0 0 0 {-2.0 * r} 0z"
}

// The farm's fields.
pub fn patches(source: Str) -> List<Patch> {
  root = page(source)
  group = farm_group(root)
  group.all("polygon").map(polygon => patch(polygon, place_of(root, group)))
}

// The boxes beside the farm, which are the legend's and the pictures of the rules.
pub fn boxes(source: Str) -> List<Patch> {
  root = page(source)
  shrunk = groups(root, "legend")
    .flat_map(group => group.all("polygon").map(polygon => patch(polygon, place_of(root, group))))
  shrunk + root.all("polygon").map(polygon => patch(polygon, Place {}))
}

// The words that stand just to the right of a box, from the top down.
pub fn caption(source: Str, box: Patch) -> List<Text> {
  (right, bottom) = box.corners.max_by(((x, y)) => x + y) else panic("a box has corners")
  page(source)
    .all("text")
    .filter(
      line => 0.0 < line.number("x") - right < 100.0 and (line.number("y") - bottom).abs() < 90.0
    )
    .sorted_by(line => line.number("y"))
    .map(line => line.text)
}

// All the text that's printed outside the pair's picture, ending with any that's on the farm.
pub fn texts(source: Str) -> List<Text> {
  root = page(source)
  (root.all("text") + farm_group(root).all("text")).map(line => line.text)
}
