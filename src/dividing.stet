// Divides a farm as generations of farmers would, by putting a hedge across one big field after
// another. Where a hedge ends, the fields on both sides get a corner, so neighbors always have a
// whole side in common. Some of those sides come out very short.
import math { tau }
import random { Rng }
import vectors { vec2 }
import ./farm
import ./shapes { Point, Polygon, Side, mm }

const margin = 5.0 * F64(mm)  // This leaves room to bend and mend the outline.
const outline_corners = 11
const hedges_tried = 16  // More would make the fields more alike, and fewer would leave slivers.

pub fn divide(field_count: Size, edit rng: Rng) -> List<Polygon> {
  require field_count >= 1
  claim result.size == field_count

  var fields: List<Polygon> = [outline(edit rng)]
  while fields.size < field_count {
    largest = fields.find_max_by(field => field.area()) else panic("there's always a field")
    split(edit fields, largest, edit rng)
  }

  bend(edit fields, edit rng)
  fields
}

fn between(low: F64, high: F64, edit rng: Rng) -> F64 { low + (high - low) * rng.float() }

// The corners are unevenly spaced on a rounded square, so the outline is convex, and so is every
// field that's cut from it.
fn outline(edit rng: Rng) -> Polygon {
  middle = vec2(F64(farm.width), F64(farm.height)).scale(0.5)
  reach = middle - vec2(margin, margin)
  start = rng.float()

  var corners = List<Point>()
  for at in 0..outline_corners {
    angle = tau * (F64(at) + start + between(-0.25, 0.25, edit rng)) / F64(outline_corners)
    radius = (angle.cos().powi(4) + angle.sin().powi(4)).pow(-0.25)
    corners.push(Point.nearest(middle + vec2(angle.cos(), angle.sin()).scale(radius).times(reach)))
  }

  Polygon { corners }
}

// One end of a new hedge, and the side that it meets.
data End { side_index: Size, side: Side, point: Point }

// A way to put a hedge across a field, and the two fields that it makes.
data Hedge { ends: [End; 2], parts: [Polygon; 2] }

fn Hedge.length(self) -> F64 { (@ends[0].point.vector() - @ends[1].point.vector()).length() }

fn split(edit fields: List<Polygon>, index: Size, edit rng: Rng) {
  var hedges = List<Hedge>()
  while hedges.size < hedges_tried {
    if try_hedge(fields[index], edit rng) is some(hedge) { hedges.push(hedge) }
  }

  // The shortest hedge meets the old ones most squarely, and leaves the plumpest fields.
  best = hedges.min_by(hedge => hedge.length()) else panic("some hedges were tried")
  fields[index] = best.parts[0]
  fields.push(best.parts[1])

  for end in best.ends {
    for edit field in fields {
      at = field.sides().find(end.side.reversed()) else continue
      field.corners.insert(at + 1, end.point)
    }
  }
}

// Joins two points that are roughly halfway round the field from each other.
fn try_hedge(field: Polygon, edit rng: Rng) -> Hedge? {
  apart = between(0.42, 0.58, edit rng)
  start = between(0.0, 1.0 - apart, edit rng)
  first = try end_at(field, start)
  second = try end_at(field, start + apart)
  if first.side_index == second.side_index { return none }

  (i, j) = (first.side_index + 1, second.side_index + 1)
  inner = Polygon { corners: [first.point] + field.corners[i..j] + [second.point] }
  outer = Polygon {
    corners: [second.point] + field.corners[j..] + field.corners[..i] + [first.point],
  }

  Hedge { ends: [first, second], parts: [inner, outer] }
}

// Returns the place that's this share of the way round the field, or none if a corner is there.
fn end_at(field: Polygon, share: F64) -> End? {
  var distance = share * field.perimeter()
  for side_index, side in field.sides() {
    length = side.vector().length()
    if distance < length {
      point = Point.nearest(side.from.vector() + side.vector().scale(distance / length))
      return if side.ends_at(point) { none } else { End { side_index, side, point } }
    }

    distance -= length
  }

  none
}

// Pushes the corners about in slow waves, so that the long hedges wander as if over hills.
fn bend(edit fields: List<Polygon>, edit rng: Rng) {
  sway = 3.5 * F64(mm)
  wavelength = between(75.0, 100.0, edit rng) * F64(mm)
  phase = vec2(rng.float(), rng.float())
  for edit field in fields {
    field.move_corners(corner => {
      turns = vec2(F64(corner.y), F64(corner.x)).scale(1.0 / wavelength) + phase
      Point.nearest(corner.vector() + turns.map(turn => sway * (tau * turn).sin()))
    })
  }
}
