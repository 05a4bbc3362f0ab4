// Fields for tests, drawn by hand.
import ./shapes { Point, Polygon }

pub fn polygon(corners: [(Int, Int)]) -> Polygon {
  Polygon { corners: corners.map(((x, y)) => Point { x, y }) }
}

// Two rows of two fields. The lower row's hedge is `shift` to the right of the upper row's, so
// fields 1 and 2 share a border of that length.
pub fn staggered(shift: Int) -> List<Polygon> {
  hedge = 400 + shift
  var fields: List<Polygon> = [
    Polygon.rectangle(100, 100, 400, 400),
    polygon([(400, 100), (700, 100), (700, 400), (hedge, 400), (400, 400)]),
    polygon([(100, 400), (400, 400), (hedge, 400), (hedge, 700), (100, 700)]),
    Polygon.rectangle(hedge, 400, 700, 700),
  ]
  for edit field in fields { field.corners.dedup() }
  fields
}

// Returns true if the fields fill one outline, with no holes and no loose ends: the sides that only
// one field has make a single loop.
pub fn fit_together(fields: [Polygon]) -> Bool {
  sides = fields.flat_map(field => field.sides())
  var outer = sides.filter(side => not sides.has(side.reversed()))
  var last = outer.pop() else return false
  start = last.from
  while outer.find_where(side => side.from == last.to) is some(at) { last = outer.remove(at) }
  outer.is_empty() and last.to == start
}

// Counts the sides at the busiest corner. A border counts once, though two fields have it.
pub fn most_sides_meeting(fields: [Polygon]) -> Int {
  var lines = Set<(Point, Point)>()
  for field in fields {
    for side in field.sides() { lines.extend([(side.from, side.to), (side.to, side.from)]) }
  }

  var counts = Map<Point, Int>()
  for (corner, _) in lines { counts.increment(corner) }
  counts.values().max() else 0
}

// Five fields, of which 0 and 3 share a border that runs `length` to the right from (500, 500).
// Two more sides meet its left end, and three more its right end.
pub fn busy(length: Int) -> List<Polygon> {
  left: (Int, Int) = (500, 500)
  right: (Int, Int) = (500 + length, 500)
  var fields: List<Polygon> = [
    polygon([(100, 100), (900, 100), right, left]),
    polygon([(900, 100), (900, 500), right]),
    polygon([(900, 500), (900, 900), right]),
    polygon([(900, 900), (100, 900), left, right]),
    polygon([(100, 900), (100, 100), left]),
  ]
  for edit field in fields { field.corners.dedup() }
  fields
}
