import ./plots { polygon, staggered }

test "fields that meet at a point aren't neighbors" {
  expect Farm.new(staggered(0)).neighbors().of == [[1, 2], [0, 3], [0, 3], [1, 2]]
}

test "a border of 5 mm counts, and a shorter one is refused" {
  expect Farm.new(staggered(50)).neighbors().of == [[1, 2], [0, 2, 3], [0, 1, 3], [1, 2]]
  expect Farm.new(staggered(each(1, 49))) fails Flaw.short_border
}

test "fields that nearly touch, or touch along part of a side, are refused" {
  field = Polygon.rectangle(0, 0, 300, 300)
  expect Farm.new([field, Polygon.rectangle(339, 0, 600, 300)]) fails Flaw.narrow_gap
  expect Farm.new([field, Polygon.rectangle(300, 100, 600, 200)]) fails Flaw.narrow_gap
  expect Farm.new([field, Polygon.rectangle(340, 0, 600, 300)]).neighbors().of == [[], []]
}

test "fields that overlap are refused" {
  field = Polygon.rectangle(0, 0, 300, 300)
  expect Farm.new([field, field]) fails Flaw.overlap
  expect Farm.new([field, Polygon.rectangle(150, 150, 450, 450)]) fails Flaw.overlap
}

test "a thin wedge is refused" {
  expect Farm.new([polygon([(0, 0), (900, 0), (900, 400)])]) fails Flaw.sharp_corner
}

test "sides may part at a slope of 3 in 4, and no less" {
  expect Farm.new([polygon([(0, 0), (800, 0), (800, 600)])]) succeeds
  expect Farm.new([polygon([(0, 0), (800, 0), (800, 599)])]) fails Flaw.sharp_corner

  // Here the wedge is the gap between two fields.
  field = Polygon.rectangle(0, 0, 400, 300)
  expect Farm.new([field, polygon([(0, 300), (400, 600), (0, 900)])]) succeeds
  expect Farm.new([field, polygon([(0, 300), (400, 599), (0, 900)])]) fails Flaw.sharp_corner
}

test "four sides may meet at a corner, and five may not" {
  expect Farm.new(plots.busy(65)) succeeds
  expect Farm.new(plots.busy(0)) fails Flaw.crowded_corner

  // On the farm's edge, four fields are enough to make five sides.
  expect Farm.new(plots.busy(0)[..3]) succeeds
  expect Farm.new(plots.busy(0)[..4]) fails Flaw.crowded_corner
}

test "a field has to have room for its number, and be on the page" {
  expect Farm.new([
    Polygon.rectangle(0, 0, 300, 80),
    Polygon.rectangle(1500, 1400, 1800, 1700),
  ]) succeeds
  expect Farm.new([Polygon.rectangle(0, 0, 300, 78)]) fails Flaw.cramped_field
  expect Farm.new([Polygon.rectangle(300, 0, 0, 300)]) fails Flaw.cramped_field
  expect Farm.new([Polygon.rectangle(1500, 0, 1801, 300)]) fails Flaw.off_the_page
}
