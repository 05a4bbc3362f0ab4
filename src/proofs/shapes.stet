// The algebra behind the claims in shapes.stet. The place on a side that's nearest to a point is
// its start, its end, or straight across from the point, and each of those has a lemma.
part of shapes

proof fn start_is_nearest(side: Side, point: Point, distance: Int) {
  require side.dot(side.from.toward(point)) <= 0
  require side.from.toward(point).length_squared() >= distance * distance
  claim stays_away(side, point, distance)

  (x, y) = (side.to.x - side.from.x, side.to.y - side.from.y)
  (u, v) = (point.x - side.from.x, point.y - side.from.y)
  prove every share: Share {
    if 0 <= share.along <= share.whole { is_away_at(side, share, point, distance) }
  } by {
    moves_away(x, y, u, v, share.along, share.whole, distance * distance)
  }
}

proof fn end_is_nearest(side: Side, point: Point, distance: Int) {
  require side.dot(side.to.toward(point)) >= 0
  require side.to.toward(point).length_squared() >= distance * distance
  claim stays_away(side, point, distance)

  (x, y) = (side.from.x - side.to.x, side.from.y - side.to.y)
  (u, v) = (point.x - side.to.x, point.y - side.to.y)
  prove every share: Share {
    if 0 <= share.along <= share.whole { is_away_at(side, share, point, distance) }
  } by {
    moves_away(x, y, u, v, share.whole - share.along, share.whole, distance * distance)
  }
}

proof fn across_is_nearest(side: Side, point: Point, distance: Int) {
  require side.length_squared() > 0
  require side.cross(side.from.toward(point)) * side.cross(side.from.toward(point))
    >= distance * distance * side.length_squared()
  claim stays_away(side, point, distance)

  (x, y) = (side.to.x - side.from.x, side.to.y - side.from.y)
  (u, v) = (point.x - side.from.x, point.y - side.from.y)
  prove every share: Share {
    if 0 <= share.along <= share.whole { is_away_at(side, share, point, distance) }
  } by {
    passes_by(x, y, u, v, share.along, share.whole, distance * distance)
  }
}

// From here on, (x, y) goes along a side from one end, and (u, v) goes from that end to the point.
spec fn is_far(x: Int, y: Int, u: Int, v: Int, along: Int, whole: Int, limit: Int) -> Bool {
  (across, down) = (along * x - whole * u, along * y - whole * v)
  across * across + down * down >= whole * whole * limit
}

proof fn moves_away(x: Int, y: Int, u: Int, v: Int, along: Int, whole: Int, limit: Int) {
  require 0 <= along <= whole, x * u + y * v <= 0, u * u + v * v >= limit
  claim is_far(x, y, u, v, along, whole, limit)

  // The way that's been gone only adds to the distance.
  prove (along * x) * (along * x) + (along * y) * (along * y) >= 0
}

proof fn passes_by(x: Int, y: Int, u: Int, v: Int, along: Int, whole: Int, limit: Int) {
  require x * x + y * y > 0, (x * v - y * u) * (x * v - y * u) >= limit * (x * x + y * y)
  claim is_far(x, y, u, v, along, whole, limit)

  (across, down) = (along * x - whole * u, along * y - whole * v)
  (ahead, aside) = (across * x + down * y, x * v - y * u)

  // The way to the point splits into a part along the side, and a part at right angles to it.
  prove (across * across + down * down) * (x * x + y * y)
    == ahead * ahead + aside * aside * (whole * whole)
  mul_monotonic(limit * (x * x + y * y), aside * aside, whole * whole)
  prove ahead * ahead >= 0
}

// If two sides go through each other, each has one end to the left of the other and one to its
// right.
proof fn ends_are_on_both_hands(a: Side, b: Side) {
  claim if go_through_each_other(a, b) {
    a.hand(b.from) * a.hand(b.to) < 0 and b.hand(a.from) * b.hand(a.to) < 0
  }

  prove every on_a: Share {
    every on_b: Share {
      if a.cross(b) != 0 and is_inner_meeting(a, on_a, b, on_b) {
        a.hand(b.from) * a.hand(b.to) < 0 and b.hand(a.from) * b.hand(a.to) < 0
      }
    }
  } by {
    straddles(a, on_a, b, on_b)
    straddles(b, on_b, a, on_a)
  }
}

proof fn straddles(a: Side, on_a: Share, b: Side, on_b: Share) {
  claim if a.cross(b) != 0 and is_inner_meeting(a, on_a, b, on_b) {
    a.hand(b.from) * a.hand(b.to) < 0
  }

  if a.cross(b) != 0 and is_inner_meeting(a, on_a, b, on_b) {
    (x, y) = (a.to.x - a.from.x, a.to.y - a.from.y)
    (along, whole) = (on_b.along, on_b.whole)
    multiply_both_sides(
      whole * (b.from.x - a.from.x),
      on_a.along * x - along * (b.to.x - b.from.x),
      y,
    )

    // The same goes for the other axis.
    multiply_both_sides(
      whole * (b.from.y - a.from.y),
      on_a.along * y - along * (b.to.y - b.from.y),
      x,
    )

    // On its way to the meeting, b uses up just the distance at which it starts from a's line.
    prove whole * a.cross(a.from.toward(b.from)) == -along * a.cross(b)
  }
}
