fn side(x1: Coordinate, y1: Coordinate, x2: Coordinate, y2: Coordinate) -> Side {
  Side { from: Point { x: x1, y: y1 }, to: Point { x: x2, y: y2 } }
}

test "sides cross only if each goes through the other" {
  across = side(0, 0, 10, 0)
  expect across.crosses(side(5, -5, 5, 5))
  expect not across.crosses(side(5, 0, 5, 5))
  expect not across.crosses(side(15, -5, 15, 5))
  expect not across.crosses(across.reversed())
}

test "a distance is to the nearest part of a side" {
  (x, y, distance) = each((4, -7, 7), (13, 4, 5), (-5, 12, 13), (10, 0, 0), (6, 0, 0))
  expect not side(0, 0, 10, 0).comes_within(u8(distance), Point { x, y })
  expect side(0, 0, 10, 0).comes_within(u8(distance + 1), Point { x, y })
}

type Small = Int where -12 <= it <= 12

// The claim only says that nothing near is missed. This also tests that nothing far is called near.
test "a point is near a side just if it's near a place on it" (
  ends: [Small; 4],
  x: Small,
  y: Small,
) {
  edge = side(ends[0], ends[1], ends[2], ends[3])
  distance = each(0, 1, 5, 10)

  // The nearest place is a whole number of these steps along the side.
  steps = max(edge.length_squared(), 1)
  is_near = List.filled_by(steps + 1, step => step).any(step => {
    across = (steps - step) * ends[0] + step * ends[2] - steps * x
    down = (steps - step) * ends[1] + step * ends[3] - steps * y
    across.pow(2) + down.pow(2) < (steps * distance).pow(2)
  })

  expect edge.comes_within(u8(distance), Point { x, y }) == is_near
}

test "a triangle's measures" {
  corners: List<Point> = [Point { x: 0, y: 0 }, Point { x: 12, y: 0 }, Point { x: 0, y: 9 }]
  triangle = Polygon { corners }
  expect triangle.area() == 54.0 and triangle.perimeter() == 36.0
  expect triangle.center() == Point { x: 4, y: 3 }
  expect triangle.sides().all(edge => edge.hand(triangle.center()) == 1)
  expect Polygon { corners: corners.reversed() }.area() == -54.0
}
