fn side(x1: Coordinate, y1: Coordinate, x2: Coordinate, y2: Coordinate) -> Side {
  Side { from: Point { x: x1, y: y1 }, to: Point { x: x2, y: y2 } }
}

test "sides cross only if each goes through the other" {
  across = side(0, 0, 10, 0)
  expect across.crosses(side(5, -5, 5, 5))
  expect not across.crosses(side(5, 0, 5, 5))
  expect not across.crosses(side(15, -5, 15, 5))
  expect not across.crosses(across.reversed())
}

test "a distance is to the nearest part of a side" {
  expect side(0, 0, 10, 0).distance_to(Point { x: 4, y: -7 }) == 7.0
  expect side(0, 0, 10, 0).distance_to(Point { x: 13, y: 4 }) == 5.0
}

test "a triangle's measures" {
  corners: List<Point> = [Point { x: 0, y: 0 }, Point { x: 12, y: 0 }, Point { x: 0, y: 9 }]
  triangle = Polygon { corners }
  expect triangle.area() == 54.0 and triangle.perimeter() == 36.0
  expect triangle.center() == Point { x: 4, y: 3 }
  expect triangle.sides().all(edge => edge.hand(triangle.center()) == 1)
  expect Polygon { corners: corners.reversed() }.area() == -54.0
}
