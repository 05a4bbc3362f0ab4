test "each paint has its own color and its own hatching, on every page" {
  (a, b) = (each(Paint.all), each(Paint.all))
  expect page("", "", []).contains("<pattern id=\"{a.name}\"")
  expect look_of(a).name == a.name
  expect (look_of(a).color == look_of(b).color) == (a == b)
  expect (look_of(a).strokes == look_of(b).strokes) == (a == b)
}
