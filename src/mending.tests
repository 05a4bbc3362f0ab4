import random
import ./dividing
import ./farm { Farm }
import ./plots { polygon, staggered }

fn mended(take fields: List<Polygon>) -> List<Polygon> {
  mend(edit fields)
  fields
}

test "a tiny border becomes a point, and its fields stop being neighbors" {
  fields = mended(staggered(each(1, 2, 20)))
  expect fields.all(field => field.corners.size == 4)
  expect Farm.new(fields).neighbors().of == [[1, 2], [0, 3], [0, 3], [1, 2]]
}

test "a short border is lengthened, and its fields stay neighbors" {
  expect Farm.new(mended(staggered(each(21, 49)))).neighbors().of
    == [[1, 2], [0, 2, 3], [0, 1, 3], [1, 2]]
}

test "a lengthened border is about 6.5 mm" {
  border = mended(staggered(each(21, 49)))[1].sides()[3]
  expect 64 * 64 <= border.length_squared() <= 66 * 66
}

test "a tiny border is lengthened if five sides would meet in its place" {
  fields = mended(plots.busy(each(1, 20)))
  expect plots.most_sides_meeting(fields) == 4
  expect Farm.new(fields).neighbors().of[0] == [1, 3, 4]
}

test "borders that can be seen are left alone" {
  fields = staggered(each(0, 50, 200))
  expect mended(fields) == fields
}

test "a triangle keeps its three sides" {
  fields = mended([polygon([(100, 100), (110, 100), (105, 300)])])
  expect fields[0].corners.size == 3 and not fields[0].sides().any(farm.is_too_short)
}

test "mending leaves the fields fitting together" (seed: u32) {
  var rng = random.new(seed)
  fields = mended(dividing.divide(30, edit rng))
  expect fields.size == 30 and plots.fit_together(fields)
}
