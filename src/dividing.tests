import random
import ./plots

type Count = Int where 1 <= it <= 80

test "makes as many fields as it's asked for, and they fit together" (count: Count, seed: u32) {
  var rng = random.new(seed)
  fields = divide(count, edit rng)
  expect fields.size == count
  expect plots.fit_together(fields)
  expect fields.all(field => field.area() > 0.0)
}

test "a hedge gives a corner to the field that it ends against" (seed: u32) {
  var rng = random.new(seed)
  var fields = plots.staggered(0)
  split(edit fields, 0, edit rng)
  expect fields.size == 5 and plots.fit_together(fields)
  expect fields.sum(field => field.area()) == 600.0 * 600.0
}
