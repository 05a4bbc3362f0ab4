// Reads a list as if the options were --level hard --fields 24.
fn children_of(list: Str) -> List<(Text, Level, Int)> {
  parse(list, :hard, 24).map(child => (child.name, child.level, Int(child.field_count)))
}

test "a missing or empty level or size comes from the options" {
  expect children_of("Ada, easy, 15\nBen\nChloe, medium\nDev,,80\nEve, easy,\nFlo,\n") == [
    ("Ada", :easy, 15),
    ("Ben", :hard, 24),
    ("Chloe", :medium, 24),
    ("Dev", :hard, 80),
    ("Eve", :easy, 24),
    ("Flo", :hard, 24),
  ]
}

test "a line may end with a seed, even after an empty level or size" {
  list = "Ada, easy, 18, 700576482179\nBen, , ,\t7 \r\n\nChloe\nDev, easy, 20,\nEve,,, \n"
  expect parse(list, :hard, 24) == [
    Child { line: 1, name: "Ada", level: :easy, field_count: 18, seed: 700576482179 },
    Child { line: 2, name: "Ben", level: :hard, field_count: 24, seed: 7 },
    Child { line: 4, name: "Chloe", level: :hard, field_count: 24, seed: none },
    Child { line: 5, name: "Dev", level: :easy, field_count: 20, seed: none },
    Child { line: 6, name: "Eve", level: :hard, field_count: 24, seed: none },
  ]
}

test "it ignores capitals in a level, blank lines, spaces, Windows line endings and a byte order mark" {
  expect children_of("\u{feff}Sam,,\r\n\r\n  Sam , Easy \r\nZoë <Zo> O'Neil & Co,,80")
    == [("Sam", :hard, 24), ("Sam", :easy, 24), ("Zoë <Zo> O'Neil & Co", :hard, 80)]
  expect children_of("\u{feff}\r\n \t\n\u{a0}Mary  Ann\u{a0},\tMEDIUM, 20 \r")
    == [("Mary  Ann", :medium, 20)]
}

test "a name has up to 40 characters, however many bytes they take" {
  letter = each("W", "é", "e\u{301}", "李", "🐑")
  expect children_of(letter) == [(letter, :hard, 24)]
  expect children_of(" {letter.repeat(40)} ") == [(letter.repeat(40), :hard, 24)]
  expect children_of(letter.repeat(41)) fails WrongList.wrong_line(1, :long_name)
}

test "it names the first wrong line, counting blank ones" {
  (line, mistake) = each(
    (", easy, 20", Mistake.no_name),
    (" , ,", Mistake.no_name),
    ("Ben\tB", Mistake.control_character),
    ("Ben\rChloe", Mistake.control_character),
    ("Ben\u{0}", Mistake.control_character),
    ("Ben\u{7f}", Mistake.control_character),
    ("Ben\u{9b}", Mistake.control_character),
    ("Ben, tricky", Mistake.unknown_level),
    ("Ben, 20", Mistake.unknown_level),
    ("Ben, easy, 14", Mistake.wrong_size),
    ("Ben, easy, 81", Mistake.wrong_size),
    ("Ben, easy, 20.5", Mistake.wrong_size),
    ("Ben, easy, 99999999999999999999", Mistake.wrong_size),
    ("Ben, easy, 20, 12x", Mistake.wrong_seed),
    ("Ben, easy, 20, 7, 8", Mistake.too_many_parts),
    ("Ben, easy, 20, 7,", Mistake.too_many_parts),
    ("Ben,,,,", Mistake.too_many_parts),
  )
  expect children_of("Ada\n\n{line}\nChloe, easy, 14\n") fails WrongList.wrong_line(3, mistake)
}

test "any name with a semicolon is told so, whatever else is wrong with its line" (
  before: Text,
  after: Text,
  is_long: Bool,
) {
  name = before.replace(",", "") + if is_long { "W".repeat(41) } else { "" }
  line = "{name};{after}".replace("\n", "")
  said = "{children_of("Ada\n\n{line}\nBen\n")}" catch e { "{e}" }
  expect said == "line 3: the name has a semicolon, and a line's parts need commas between them"
}

test "a class has 1 to 40 children" {
  expect children_of(each("", "\n  \n", "\u{feff}")) fails WrongList.no_children
  expect children_of("Sam\n\n".repeat(40)).size == 40
  expect children_of("Sam\n\n".repeat(42)) fails WrongList.wrong_line(81, :too_many_children)
}

test "a list has to be UTF-8" {
  expect parse(['Z', 'o', 0xeb], :easy, 20) fails WrongList.not_utf8
  expect parse([0xff, 0xfe, 'A', 0], :easy, 20) fails WrongList.not_utf8
}

test "any text is refused, or has a child for each line that isn't blank" (list: Text) {
  children = parse(list, :easy, 20) catch _ { return }
  lines = list.lines().filter(line => not unicode.trim(line).is_empty())
  expect children.size == lines.size
  for at, child in children { expect child.name == unicode.trim(lines[at].cut(',').0) }
}
