// Reads a teacher's list of children, which has a line such as "Ada, easy, 18" for each.
import unicode
import ./maker { FieldCount }
import ./puzzle { Level }

const most_children = 40
const longest_name = 40

pub data Child {
  line: Int,  // This counts from 1, and includes blank lines.
  name: Text,
  level: Level,
  field_count: FieldCount,
  seed: u64? = none,  // This chooses the child's puzzle.
}

pub table Mistake   | message: LogLine {
  too_many_children | "a class can have at most 40 children"
  semicolon         | "the name has a semicolon, and a line's parts need commas between them"
  too_many_parts    | "expected at most a name, a level, a number of fields and a seed"
  no_name           | "the name is missing"
  long_name         | "the name has more than 40 characters"
  control_character | "the name has a control character"
  unknown_level     | "the level must be easy, medium or hard"
  wrong_size        | "the number of fields must be from 15 to 80"
  wrong_seed        | "the seed must be a whole number from 0 to 18446744073709551615, in digits alone"
}

pub type WrongList = not_utf8 | no_children | wrong_line(number: Int, Mistake)

WrongList is Shown {
  fn text(self) -> LogLine {
    match self {
      :not_utf8 => "it isn't UTF-8 text"
      :no_children => "it has no children"
      :wrong_line(number, mistake) => "line {number}: {mistake.message}"
    }
  }
}

// `level` and `field_count` are for the children whose lines leave them out.
pub fn parse(list: [u8], level: Level, field_count: FieldCount) -> List<Child> {
  claim if succeeds { 1 <= result.size <= 40 }

  // A row with semicolons between its parts is never taken for a name.
  claim if succeeds {
    every child in result { not child.name.has(';') }
  }

  text = list.utf8() else fail WrongList.not_utf8
  var children = List<Child>()

  // `lines` drops a byte order mark.
  for at, line in text.lines() {
    if unicode.trim(line).is_empty() { continue }
    if children.size == most_children { fail WrongList.wrong_line(at + 1, :too_many_children) }
    child = parse_child(at + 1, line, level, field_count) catch mistake {
      fail WrongList.wrong_line(at + 1, mistake)
    }

    children.push(child)
  }

  if children.is_empty() { fail WrongList.no_children }
  children
}

fn parse_child(line_number: Int, line: Str, level: Level, field_count: FieldCount) -> Child {
  parts = line.split(',').map(part => Text(unicode.trim(part)))

  // This comes first, since it would explain any other mistake.
  if parts[0].has(';') { fail Mistake.semicolon }
  if parts.size > 4 { fail Mistake.too_many_parts }

  var child = Child { line: line_number, name: parts[0], level, field_count }
  if child.name.is_empty() { fail Mistake.no_name }
  if child.name.char_list().any(c => unicode.category(c) == :control) {
    fail Mistake.control_character
  }

  if unicode.grapheme_count(child.name) > longest_name { fail Mistake.long_name }

  if parts.get(1) is some(word) and not word.is_empty() {
    child.level = Level.from_name(word.lower_ascii()) else fail Mistake.unknown_level
  }

  if parts.get(2) is some(digits) and not digits.is_empty() {
    number = digits.to_int() else fail Mistake.wrong_size
    child.field_count = FieldCount.of(number) else fail Mistake.wrong_size
  }

  if parts.get(3) is some(digits) and not digits.is_empty() {
    child.seed = digits.to_u64() else fail Mistake.wrong_seed
  }

  child
}
