// Checks that everything on a page can be read, and has room.
import /src/reader { boxes, copies_as_black, farm_group, page, place_of }
import ./areas { Area, box_area, smallest_type, text_area }
import ./pair_picture

// Lists what's too pale, runs off the page or runs into something else. The farm counts as the
// 180 by 170 mm that any farm is proved to fit in.
pub fn faults(source: Str) -> List<Text> {
  root = page(source)
  place = place_of(root, farm_group(root))
  (right, bottom) = place.on_page(1800.0, 1700.0)
  var used = root.all("text").map(line => text_area(line, smallest_type(root)))
  var found = List<Text>()
  used.push(Area { name: "the farm", left: place.left, top: place.top, right, bottom })
  used += boxes(source).map(box_area)
  used += pair_picture.of(source).map(field => box_area(field.patch))

  for line in root.all("text") {
    ink = line.attributes.get("fill") else root.get("fill")
    if not copies_as_black(ink) { found.push("too pale: {line.text}") }
  }

  lowest = root.only("rect").number("height") - 10.0
  for at, area in used {
    if area.left < 10.0 or area.top < 10.0 or area.right > 1890.0 or area.bottom > lowest {
      found.push("off the page: {area.name}")
    }

    for other in used[..at] {
      if area.overlaps(other) { found.push("{area.name} runs into {other.name}") }
    }
  }

  found
}
