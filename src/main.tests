// Helpers for the tests in command/, which run the real main on a simulated machine.
import server/scenarios { CommandResult, read_file, run_command, write_file }
import ./maps
import ./reader
import ./reader/borders
import ./reader/key_labels
import ./svg

pub fn with_tool(scene: fn()) { scenarios.run(main, autostart: false, files: [], scene) }
pub fn saved(path: Str) -> Text { read_file(path) else panic("there's no {path}") }

pub fn square_count(key_page: Str) -> Int {
  key_labels.of(key_page).count(label => label.is_square)
}

// The sheet has one answer, which is the key's.
pub fn check_key_solves(key_page: Str, sheet_page: Str) {
  given = reader.patches(sheet_page)
  expect maps.answers(borders.neighbors(given), given.map(field => field.paint))
    == [reader.patches(key_page).map(field => field.paint)]
}

// A set's pictures, and what standard error said of it.
pub data SavedSet {
  sheets: List<Text>,
  keys: List<Text>,
  heading: Text,
  child_lines: List<Text>,
  warnings: List<Text>,
}

pub fn make_set(list: Str, options: Str) -> SavedSet {
  write_file("class.txt", list)
  read_set(run_command("--class class.txt {options} --out sheets.html --key keys.html"))
}

// Fails the test unless the run saved a sheet and a key for each child in class.txt.
pub fn read_set(result: CommandResult) -> SavedSet {
  expect result.exit_code == 0 and result.stdout == ""
  child_count = saved("class.txt").lines().count(line => not line.is_blank())
  (sheets, keys) = (pictures_in("sheets.html"), pictures_in("keys.html"))
  expect sheets.size == child_count and keys.size == child_count

  lines = result.stderr.lines().map(line => Text(line))
  (child_lines, warnings) = (lines[1..=child_count], lines[1 + child_count..])
  SavedSet { sheets, keys, heading: lines[0], child_lines, warnings }
}

fn pictures_in(path: Str) -> List<Text> { svg.pages(saved(path)).flat_map(page => page) }

// The set is for these names, levels and sizes, and nobody was moved.
pub fn SavedSet.check(self, asked: [(Text, Level, Int)]) {
  expect @sheets.size == asked.size and @warnings == []
  for at, (child, level, field_count) in asked {
    (sheet_page, key_page, line) = (@sheets[at], @keys[at], @child_lines[at])
    (farm_name, given) = (reader.texts(sheet_page)[0], reader.patches(sheet_page))
    options = line.strip_prefix("{child}: {farm_name}: ") else panic("{line} is wrong")
    expect options.ends_with(" --fields {field_count} --level {level.name}")
    expect reader.texts(sheet_page)[2] == child and given.size == field_count
    expect reader.texts(key_page)[..3] == ["Key to {farm_name}", options, child]
    expect level.fewest_pairs <= square_count(key_page) <= level.most_pairs
    check_key_solves(key_page, sheet_page)

    // A spoiled sheet can be replaced.
    alone = run_command(options)
    expect alone.stderr == "{farm_name}: {options}\n" and reader.patches(alone.stdout) == given
  }
}
