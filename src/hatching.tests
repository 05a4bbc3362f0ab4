fn one_tile(paint: Paint) -> Text {
  var path = ""
  add_tile(edit path, paint, 0, 0)
  path
}

test "each paint has its own color and its own hatching" {
  (a, b) = (each(Paint.all), each(Paint.all))
  expect look_of(a).name == a.name
  expect (look_of(a).color == look_of(b).color) == (a == b)
  expect (one_tile(a) == one_tile(b)) == (a == b)
}
