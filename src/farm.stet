// A farm whose fields are clear enough to print, and which of them share a border. The polygons
// here are the very ones that get drawn, so what's solved is what the child sees.
import ./paints { Neighbors }
import ./shapes { Point, Polygon, Side, go_through_each_other, mm, stays_away }

// The part of the page that a farm has to fit in.
pub const width = 180 * mm
pub const height = 170 * mm

pub const shortest_border = 5 * mm
const narrowest_gap = 4 * mm   // This is between a corner and any side that doesn't end there.
pub const label_room = 4 * mm  // The key needs a circle of this radius for a field's number.

// With more, it's hard to see which fields only meet there.
pub const most_sides_at_corner = 4

pub type Flaw =
  | off_the_page
  | short_border
  | overlap
  | narrow_gap
  | sharp_corner
  | crowded_corner
  | cramped_field

pub type Farm { pub readonly fields: List<Polygon> }
  // It fits in 180 by 170 mm.
  claim every field in @fields {
    every corner in field.corners { 0 <= corner.x <= 1800 and 0 <= corner.y <= 1700 }
  }

  // No border is under 5 mm.
  claim every field in @fields {
    every side in field.sides() { side.length_squared() >= 50 * 50 }
  }

  // Any two sides are easy to tell apart, whether they're one field's or not.
  claim all_keep_clear(@fields)

  // At most four sides meet at a corner.
  claim every field in @fields {
    every corner in field.corners { has_few_sides(@fields, corner) }
  }

// The sides that meet at the corner lead to no more than four other corners.
spec fn has_few_sides(fields: [Polygon], corner: Point) -> Bool {
  any ends: List<Point> { ends.size <= 4 and lead_to(fields, corner, ends) }
}

spec fn lead_to(fields: [Polygon], corner: Point, ends: [Point]) -> Bool {
  every field in fields {
    every side in field.sides() {
      (side.from != corner or ends.has(side.to)) and (side.to != corner or ends.has(side.from))
    }
  }
}

spec fn all_keep_clear(fields: [Polygon]) -> Bool {
  every field in fields {
    every other_field in fields {
      every side in field.sides() {
        every other in other_field.sides() { keeps_clear(side, other) }
      }
    }
  }
}

// The limits are written out here, so that a slip in the constants above can't change them too.
spec fn keeps_clear(side: Side, other: Side) -> Bool {
  // No gap is under 4 mm. Every corner starts some side, so this covers them all.
  (other.from == side.from or other.from == side.to or stays_away(side, other.from, 40))
    and not go_through_each_other(side, other)
    and not make_a_wedge(side, other)
    and not make_a_wedge(side, other.reversed())
    and not make_a_wedge(side.reversed(), other)
    and not make_a_wedge(side.reversed(), other.reversed())
}

// The sides go from one corner to two others, at under 36.8 degrees, whose tangent is 3/4.
spec fn make_a_wedge(a: Side, b: Side) -> Bool {
  (x, y) = (a.to.x - a.from.x, a.to.y - a.from.y)
  (u, v) = (b.to.x - b.from.x, b.to.y - b.from.y)
  a.from == b.from and a.to != b.to and 4 * (x * v - y * u).abs() < 3 * (x * u + y * v)
}

// Fails with a Flaw unless anyone can see which of the fields are neighbors. It takes for granted
// that no field lies inside another, which dividing and mending never bring about.
pub fn Farm.new(take fields: List<Polygon>) -> Farm {
  claim if succeeds { result.fields == fields }

  if not fields.all(field => field.corners.all(is_on_the_page)) { fail Flaw.off_the_page }
  if fields.any(field => field.sides().any(is_too_short)) { fail Flaw.short_border }
  if flaw_among(fields) is some(flaw) { fail flaw }
  if not fields.all(has_room_for_label) { fail Flaw.cramped_field }
  if fields.any(field => field.corners.any(corner => is_crowded(fields, corner))) {
    fail Flaw.crowded_corner
  }

  Farm { fields }
}

fn flaw_among(fields: [Polygon]) -> Flaw? {
  claim if result is none { all_keep_clear(fields) }

  sides = fields.flat_map(field => field.sides())
  for at, side in sides {
    invariant every a in sides[..at] {
      every b in sides[..at] { keeps_clear(a, b) }
    }

    for done, other in sides[..at] {
      invariant every b in sides[..done] { keeps_clear(side, b) and keeps_clear(b, side) }

      if flaw_between(side, other) is some(flaw) { return flaw }
    }
  }

  none
}

// Mending never means to crowd a corner, but one that it moves can happen to land on another.
fn is_crowded(fields: [Polygon], corner: Point) -> Bool {
  claim result or has_few_sides(fields, corner)

  var ends = List<Point>()
  for at, field in fields {
    invariant lead_to(fields[..at], corner, ends)

    if not field.corners.has(corner) { continue }
    for side in field.sides() {
      if side.from == corner { ends.push_unique(side.to) }
      if side.to == corner { ends.push_unique(side.from) }
    }
  }

  ends.size > most_sides_at_corner
}

fn is_on_the_page(corner: Point) -> Bool { 0 <= corner.x <= width and 0 <= corner.y <= height }

pub fn is_too_short(side: Side) -> Bool {
  side.length_squared() < shortest_border * shortest_border
}

// Two sides may be one border seen from its two fields, or part clearly from a corner, or keep well
// apart. So fields can't run along each other anywhere but on a side that they both have.
fn flaw_between(a: Side, b: Side) -> Flaw? {
  claim if result is none { keeps_clear(a, b) and keeps_clear(b, a) }

  if a == b.reversed() { return none }
  if a == b or a.crosses(b) { return :overlap }
  if comes_near(a, b) or comes_near(b, a) { return :narrow_gap }

  for one in [a, a.reversed()] {
    for other in [b, b.reversed()] {
      if one.from == other.from and is_sharp(one, other) { return :sharp_corner }
    }
  }

  none
}

fn comes_near(side: Side, other: Side) -> Bool {
  [other.from, other.to].any(
    corner => not side.ends_at(corner) and side.comes_within(narrowest_gap, corner)
  )
}

// Sides that part at under 37 degrees look like one for too long. That's a slope of 3 in 4.
fn is_sharp(a: Side, b: Side) -> Bool { 4 * a.cross(b).abs() < 3 * a.dot(b) }

fn has_room_for_label(field: Polygon) -> Bool {
  if field.area() <= 0.0 { return false }
  center = field.center()
  field.sides().all(side => side.hand(center) == 1 and not side.comes_within(label_room, center))
}

// The fields have a whole side in common. A corner in common isn't enough.
pub spec fn have_common_side(a: Polygon, b: Polygon) -> Bool {
  any one in a.sides() {
    any other in b.sides() { one.from == other.to and one.to == other.from }
  }
}

// The fields have two corners in common, which are at least 5 mm apart.
pub spec fn meet_at_two_corners(a: Polygon, b: Polygon) -> Bool {
  any one in a.corners {
    any other in a.corners {
      b.corners.has(one)
        and b.corners.has(other)
        and (one.x - other.x).power(2) + (one.y - other.y).power(2) >= 50 * 50
    }
  }
}

pub proof fn border_has_two_ends(land: Farm, a: Size, b: Size) {
  require a < land.fields.size, b < land.fields.size
  require have_common_side(land.fields[a], land.fields[b])
  claim meet_at_two_corners(land.fields[a], land.fields[b])
}

fn share_border(a: Polygon, b: Polygon) -> Bool {
  claim result == have_common_side(a, b)

  others = b.sides()
  a.sides().any(side => others.has(side.reversed()))
}

pub fn Farm.neighbors(self) -> Neighbors {
  claim result.of.size == @fields.size
  claim every a in 0..@fields.size {
    every b in 0..a {
      result.of[a].has(b) == have_common_side(@fields[a], @fields[b])
    }
  }

  var neighbors = Neighbors.new(@fields.size)
  for a in 0..@fields.size {
    for b in 0..a {
      invariant every x in 0..@fields.size {
        every y in 0..x {
          neighbors.of[x].has(y)
            == ((x < a or (x == a and y < b)) and have_common_side(@fields[x], @fields[y]))
        }
      }

      if share_border(@fields[a], @fields[b]) { neighbors.add_border(a, b) }
    }
  }

  neighbors
}
