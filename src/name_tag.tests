test "an everyday name keeps its own shape" {
  name: Text =
    each("Al", "W".repeat(40), "Siobhán O’Neil", "Nguyễn Thị Minh", "Александра", "محمد", "李明")
  expect not draw(name).text().contains("textLength")
}

test "a name that might be too wide is given a width" {
  expect draw("李".repeat(5)).text().contains("textLength='220'")
  expect draw("李".repeat(40)).text().contains("textLength='1760'")
  expect draw("Ǆ".repeat(40)).text().contains("textLength='880'")
}
