// Points, sides and polygons on the page. The unit is a tenth of a millimeter, and y points down.
// Points are whole numbers, so two fields either have a corner in common or plainly don't.
import vectors { Vec2, vec2 }

part proofs/shapes

pub const mm = 10

pub type Coordinate = Int where -10_000 <= it <= 10_000  // A meter each way is more than any page.
pub data Point { x: Coordinate, y: Coordinate }
pub data Side { from: Point, to: Point }

pub fn Point.vector(self) -> Vec2<F64> { vec2(F64(@x), F64(@y)) }

pub fn Point.nearest(place: Vec2<F64>) -> Point {
  Point { x: nearest_coordinate(place.x), y: nearest_coordinate(place.y) }
}

fn nearest_coordinate(value: F64) -> Coordinate {
  value.round().to_int(-10_000, 10_000) else panic("a point is far off the page")
}

fn Point.toward(self, to: Point) -> Side { Side { from: self, to } }

pub fn Side.reversed(self) -> Side {
  claim result.from == @to and result.to == @from

  Side { from: @to, to: @from }
}

pub fn Side.vector(self) -> Vec2<F64> { @to.vector() - @from.vector() }
pub fn Side.ends_at(self, point: Point) -> Bool { @from == point or @to == point }

pub fn Side.length_squared(self) -> Int {
  claim result == (@to.x - @from.x).power(2) + (@to.y - @from.y).power(2)

  (@to.x - @from.x) * (@to.x - @from.x) + (@to.y - @from.y) * (@to.y - @from.y)
}

pub fn Side.dot(self, other: Side) -> Int {
  (@to.x - @from.x) * (other.to.x - other.from.x) + (@to.y - @from.y) * (other.to.y - other.from.y)
}

pub fn Side.cross(self, other: Side) -> Int {
  (@to.x - @from.x) * (other.to.y - other.from.y) - (@to.y - @from.y) * (other.to.x - other.from.x)
}

// Returns 1 for a point on the right of someone who walks along the side, -1 for one on their left,
// and 0 for one in line.
pub fn Side.hand(self, point: Point) -> Int { @cross(@from.toward(point)).sign() }

// A place on a side, which is `along / whole` of the way from its start.
pub spec data Share { along: Int, whole: Int }

// The sides aren't parallel, and have a place in common that's an end of neither.
pub spec fn go_through_each_other(a: Side, b: Side) -> Bool {
  (a.to.x - a.from.x) * (b.to.y - b.from.y) != (a.to.y - a.from.y) * (b.to.x - b.from.x)
    and any on_a: Share {
      any on_b: Share { is_inner_meeting(a, on_a, b, on_b) }
    }
}

spec fn is_inner_meeting(a: Side, on_a: Share, b: Side, on_b: Share) -> Bool {
  whole = on_a.whole
  on_b.whole == whole
    and 0 < on_a.along < whole
    and 0 < on_b.along < whole
    and whole * a.from.x + on_a.along * (a.to.x - a.from.x)
      == whole * b.from.x + on_b.along * (b.to.x - b.from.x)
    and whole * a.from.y + on_a.along * (a.to.y - a.from.y)
      == whole * b.from.y + on_b.along * (b.to.y - b.from.y)
}

// Sides that only touch don't cross.
pub fn Side.crosses(self, other: Side) -> Bool {
  claim if go_through_each_other(self, other) or go_through_each_other(other, self) { result }

  proof ends_are_on_both_hands(self, other)
  @hand(other.from) * @hand(other.to) < 0 and other.hand(@from) * other.hand(@to) < 0
}

// Every place on the side is at least `distance` from the point.
pub spec fn stays_away(side: Side, point: Point, distance: Int) -> Bool {
  every share: Share {
    if 0 <= share.along <= share.whole { is_away_at(side, share, point, distance) }
  }
}

// This is Pythagoras, with each length multiplied by `whole` to keep it a whole number.
spec fn is_away_at(side: Side, share: Share, point: Point, distance: Int) -> Bool {
  across = share.along * (side.to.x - side.from.x) - share.whole * (point.x - side.from.x)
  down = share.along * (side.to.y - side.from.y) - share.whole * (point.y - side.from.y)
  across * across + down * down >= share.whole * share.whole * (distance * distance)
}

// Returns true if some place on the side is less than `distance` from the point.
pub fn Side.comes_within(self, distance: u8, point: Point) -> Bool {
  claim result or stays_away(self, point, distance)

  (from_start, from_end) = (@from.toward(point), @to.toward(point))
  limit = Int(distance) * distance
  if @dot(from_start) <= 0 {
    if from_start.length_squared() < limit { return true }
    proof start_is_nearest(self, point, distance)
  } else if @dot(from_end) >= 0 {
    if from_end.length_squared() < limit { return true }
    proof end_is_nearest(self, point, distance)
  } else {
    if @cross(from_start) * @cross(from_start) < limit * @length_squared() { return true }
    proof across_is_nearest(self, point, distance)
  }

  false
}

// The corners go clockwise, so the inside is on the right of each side.
pub data Polygon { corners: List<Point> }

pub fn Polygon.rectangle(left: Int, top: Int, right: Int, bottom: Int) -> Polygon {
  corners = [(left, top), (right, top), (right, bottom), (left, bottom)]
  Polygon { corners: corners.map(((x, y)) => Point { x, y }) }
}

pub fn Polygon.sides(self) -> List<Side> {
  // The sides go once round, as a pen would: from each corner to the next, and back to the first.
  claim result.size == @corners.size
  claim every at, side in result { side.from == @corners[at] }
  claim every at in 1..result.size { result[at - 1].to == @corners[at] }
  claim if result.last() is some(closing) { closing.to == @corners[0] }

  List.filled_by(@corners.size, at => Side {
    from: @corners[at],
    to: @corners[(at + 1) % @corners.size],
  })
}

// It's negative if the corners go the wrong way round.
pub fn Polygon.area(self) -> F64 {
  @sides().sum(side => side.from.vector().cross(side.to.vector())) / 2.0
}

pub fn Polygon.perimeter(self) -> F64 { @sides().sum(side => side.vector().length()) }

// The top left and bottom right corners of the smallest rectangle around it.
pub fn Polygon.bounds(self) -> (Point, Point) {
  require not @corners.is_empty()

  var from = @corners[0], to = @corners[0]
  for corner in @corners {
    from = Point { x: min(from.x, corner.x), y: min(from.y, corner.y) }
    to = Point { x: max(to.x, corner.x), y: max(to.y, corner.y) }
  }

  (from, to)
}

// The center of gravity.
pub fn Polygon.center(self) -> Point {
  require @area() > 0.0

  var moment = Vec2.zero<F64>()
  for side in @sides() {
    (from, to) = (side.from.vector(), side.to.vector())
    moment += (from + to).scale(from.cross(to))
  }

  Point.nearest(moment.scale(1.0 / (6.0 * @area())))
}

// Moves each corner. Corners that land on the same point become one.
pub fn Polygon.move_corners(edit self, destination: fn(Point) -> Point) {
  for edit corner in @corners { corner = destination(corner) }
  @corners.dedup()
  if @corners.size > 1 and @corners.first() == @corners.last() { _ = @corners.pop() }
}
