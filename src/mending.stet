// Removes or lengthens the borders that are too short to see. This changes which fields are
// neighbors, so it comes before any painting.
import ./farm
import ./shapes { Point, Polygon, Side, mm }

const longest_removed = 2.0 * F64(mm)
const lengthened = 1.3 * F64(farm.shortest_border)  // It has some to spare for the next repair.
const repairs_per_field = 10

// One repair can shorten the next border, and in a crowded spot they may never settle. So this
// stops after a while, and leaves it to `Farm.new` to judge the result.
pub fn mend(edit fields: List<Polygon>) {
  claim fields.size == old fields.size

  for _ in 0..repairs_per_field * fields.size {
    sides = fields.flat_map(field => field.sides())
    side = sides.filter(farm.is_too_short).min_by(short => short.length_squared()) else return
    repair(edit fields, side, length: if should_remove(fields, side) { 0.0 } else { lengthened })
  }
}

fn should_remove(fields: [Polygon], side: Side) -> Bool {
  var joined = Set<Point>()  // The far ends of the other sides that would meet at the new corner.
  for field in fields {
    if field.corners.size == 3 and field.corners.count(corner => side.ends_at(corner)) == 2 {
      return false
    }

    for other in field.sides() {
      if side.ends_at(other.from) and not side.ends_at(other.to) { joined.add(other.to) }
      if side.ends_at(other.to) and not side.ends_at(other.from) { joined.add(other.from) }
    }
  }

  side.vector().length() <= longest_removed and joined.size <= farm.most_sides_at_corner
}

// Gives a side a new length about its middle, in every field that has one of its ends.
fn repair(edit fields: List<Polygon>, side: Side, length: F64) {
  middle = side.from.vector().mix(side.to.vector(), 0.5)
  half = side.vector().scale(0.5 * length / side.vector().length())
  (from, to) = (Point.nearest(middle - half), Point.nearest(middle + half))
  for edit field in fields {
    field.move_corners(corner => if corner == side.from {
      from
    } else if corner == side.to {
      to
    } else {
      corner
    })
  }
}
