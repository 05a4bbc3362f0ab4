test "each paint has its own color and its own hatching" {
  (a, b) = (each(Paint.all), each(Paint.all))
  expect look_of(a).name == a.name
  expect (look_of(a).color == look_of(b).color) == (a == b)
  expect (tile_path(a, 0, 0) == tile_path(b, 0, 0)) == (a == b)
}
