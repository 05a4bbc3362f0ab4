// These tests run the real main on a simulated machine.
import random
import server/scenarios { CommandResult, read_file, read_file_bytes, run_command, write_file }
import ./maps
import ./reader
import ./svg

fn with_tool(scene: fn()) { scenarios.run(main, autostart: false, files: [], scene) }
fn saved(path: Str) -> Text { read_file(path) else panic("there's no {path}") }
fn square_count(key_page: Str) -> Int { reader.labels(key_page).count(label => label.is_square) }

// The sheet has one answer, which is the key's.
fn check_key_solves(key_page: Str, sheet_page: Str) {
  given = reader.patches(sheet_page)
  expect maps.answers(reader.neighbors(given), given.map(field => field.paint))
    == [reader.patches(key_page).map(field => field.paint)]
}

// A set's pictures, and what standard error said of it.
data SavedSet {
  sheets: List<Text>,
  keys: List<Text>,
  heading: Text,
  child_lines: List<Text>,
  warnings: List<Text>,
}

fn make_set(list: Str, options: Str) -> SavedSet {
  write_file("class.txt", list)
  read_set(run_command("--class class.txt {options} --out sheets.html --key keys.html"))
}

// Fails the test unless the run saved a sheet and a key for each child in class.txt.
fn read_set(result: CommandResult) -> SavedSet {
  expect result.exit_code == 0 and result.stdout == ""
  child_count = saved("class.txt").lines().count(line => not line.is_blank())
  (sheets, keys) = (pictures_in("sheets.html"), pictures_in("keys.html"))
  expect sheets.size == child_count and keys.size == child_count

  lines = result.stderr.lines().map(line => Text(line))
  (child_lines, warnings) = (lines[1..=child_count], lines[1 + child_count..])
  SavedSet { sheets, keys, heading: lines[0], child_lines, warnings }
}

fn pictures_in(path: Str) -> List<Text> { svg.pages(saved(path)).flat_map(page => page) }

// The set is for these names, levels and sizes, and nobody was moved.
fn SavedSet.check(self, asked: [(Text, Level, Int)]) {
  expect @sheets.size == asked.size and @warnings == []
  for at, (child, level, field_count) in asked {
    (sheet_page, key_page, line) = (@sheets[at], @keys[at], @child_lines[at])
    (farm_name, given) = (reader.texts(sheet_page)[0], reader.patches(sheet_page))
    options = line.strip_prefix("{child}: {farm_name}: ") else panic("{line} is wrong")
    expect options.ends_with(" --fields {field_count} --level {level.name}")
    expect reader.texts(sheet_page)[2] == child and given.size == field_count
    expect reader.texts(key_page)[..3] == ["Key to {farm_name}", options, child]
    expect level.fewest_pairs <= square_count(key_page) <= level.most_pairs
    check_key_solves(key_page, sheet_page)

    // A spoiled sheet can be replaced.
    alone = run_command(options)
    expect alone.stderr == "{farm_name}: {options}\n" and reader.patches(alone.stdout) == given
  }
}

test "it prints a sheet, and the options that make it again" with scenarios {
  with_tool(() => {
    first = run_command("")
    expect first.exit_code == 0 and reader.patches(first.stdout).size == 30
    (name, some(options)) = first.stderr.trim().cut(':') else panic("there are no options")
    expect reader.texts(first.stdout)[0] == name
    expect run_command(options.trim()) == first
    expect first.stdout.contains("<desc>{options.trim()}</desc>")
  })
}

test "it saves the sheet that it would print" with scenarios {
  with_tool(() => {
    printed = run_command("--seed 5 --fields 16 --level easy")
    expect reader.patches(printed.stdout).size == 16
    expect run_command("-s 5 -n 16 -l easy -o sheet.svg")
      == CommandResult { stderr: printed.stderr }
    expect read_file("sheet.svg") == printed.stdout
  })
}

test "the short options save a sheet and its key" with scenarios {
  with_tool(() => {
    expect run_command("-s 7 -n 18 -l easy -o sheet.svg -k key.svg")
      == CommandResult { stderr: "Gooseberry Spring Farm: --seed 7 --fields 18 --level easy\n" }
    expect reader.patches(saved("sheet.svg")).size == 18
    expect reader.texts(saved("key.svg"))[0] == "Key to Gooseberry Spring Farm"
    check_key_solves(saved("key.svg"), saved("sheet.svg"))
  })
}

test "it makes the level that's asked for, and a medium one if none is" with scenarios {
  (option, level, fewest_pairs, most_pairs) = each(
    ("--level easy", "easy", 0, 0),
    ("--level medium", "medium", 1, 2),
    ("--level hard", "hard", 3, 6),
    ("", "medium", 1, 2),
  )
  with_tool(() => {
    result = run_command("--seed 3 --fields 24 --key key.svg {option}")
    key_page = saved("key.svg")
    expect fewest_pairs <= square_count(key_page) <= most_pairs

    options = "--seed 3 --fields 24 --level {level}"
    name = reader.texts(result.stdout)[0]
    expect result.stderr == "{name}: {options}\n"
    expect reader.texts(key_page)[..2] == ["Key to {name}", options]
  })
}

test "a run with no seed makes a new puzzle" with scenarios {
  with_tool(() => {
    expect reader.patches(run_command("").stdout) != reader.patches(run_command("").stdout)
  })
}

test "a wrong option exits with 2" with scenarios {
  with_tool(() => {
    expect run_command("--fields {each(14, 81)}") == CommandResult {
      exit_code: 2,
      stderr: "four-paints: --fields: must be from 15 to 80 (see --help)\n",
    }

    expect run_command("--level impossible").exit_code == 2
    expect run_command("--seed=-1").exit_code == 2
  })
}

test "a sheet that can't be saved exits with 1" with scenarios {
  with_tool(() => {
    result = run_command("--out missing/sheet.svg")
    expect result.exit_code == 1 and result.stderr.contains("couldn't write the sheet")
  })
}

test "the key belongs to the sheet, even when the seed is new" with scenarios {
  with_tool(() => {
    expect run_command("--out sheet.svg --key key.svg").exit_code == 0
    given = reader.patches(saved("sheet.svg"))
    solved = reader.patches(saved("key.svg"))
    expect given.size == 30 and solved.size == 30
    for at, field in given {
      expect field.corners == solved[at].corners
      expect field.paint is none or field.paint == solved[at].paint
    }
  })
}

test "the key never takes the sheet's place" with scenarios {
  with_tool(() => {
    alone = run_command("--seed 1")
    result = run_command("--seed 1 --out page.svg --key {each("page.svg", "./page.svg")}")
    expect result == CommandResult {
      exit_code: 1,
      stderr: "{alone.stderr}four-paints: couldn't write the key: --key is the same file as the sheet\n",
    }

    expect read_file("page.svg") == alone.stdout
  })
}

test "a key that can't be saved exits with 1" with scenarios {
  with_tool(() => {
    result = run_command("--key missing/key.svg")
    expect result.exit_code == 1 and result.stderr.contains("couldn't write the key")
  })
}

test "the sheet stays if the key can't be saved" with scenarios {
  with_tool(() => {
    expect run_command("--seed 1 --out sheet.svg --key missing/key.svg").exit_code == 1
    expect read_file("sheet.svg") == run_command("--seed 1").stdout
  })
}

test "a new sheet's options are given even if its key can't be saved" with scenarios {
  with_tool(() => {
    first = run_command("--key missing/key.svg")
    expect first.exit_code == 1 and first.stderr.contains("--seed")
    (_, some(options)) = first.stderr.lines()[0].cut(':') else panic("there are no options")
    expect run_command(options.trim()).stdout == first.stdout
  })
}

test "whatever fails, a printed sheet comes with its options" with scenarios {
  key_path = each("key.svg", "missing/key.svg", "old.svg", "old.svg/key.svg", ".")
  with_tool(() => {
    write_file("old.svg", "old")
    result = simulate(() => run_command("-s 4 -n 15 -l easy --key {key_path}"))

    // If standard error itself fails, there's nowhere to give them.
    if result.stdout.ends_with("</svg>\n") and not Stderr.write returned :failed(_) {
      expect result.stderr.contains(": --seed 4 --fields 15 --level easy\n")
    }
  })
}

test "files that are already there are replaced" with scenarios {
  with_tool(() => {
    write_file("sheet.svg", "old ".repeat(10_000))
    write_file("key.svg", "old ".repeat(10_000))
    expect run_command("--seed 1 --out sheet.svg --key key.svg").exit_code == 0
    expect read_file("sheet.svg") == run_command("--seed 1 --key new.svg").stdout
    expect read_file("key.svg") == read_file("new.svg")
  })
}

const three_lines = "Ada, easy, 18\nBen\nChloe, hard\n"

const three_children: List<(Text, Level, Int)> = [
  ("Ada", :easy, 18),
  ("Ben", :medium, 30),
  ("Chloe", :hard, 30),
]

test "a class of three gets three sheets and two pages of keys" with scenarios {
  with_tool(() => {
    set = make_set(three_lines, "--seed 7")
    set.check(three_children)
    expect set.heading == "Class: --seed 7 --fields 30 --level medium"
    expect svg.pages(saved("sheets.html")).map(page => page.size) == [1, 1, 1]
    expect svg.pages(saved("keys.html")).map(page => page.size) == [2, 1]
  })
}

test "an untidy list takes what it leaves out from the options" with scenarios {
  with_tool(() => {
    write_file("class.txt", "\u{feff}Sam,,\r\n\r\n  Sam , Easy \r\nZoë <Zo> O'Neil & Co,,80")
    options = "--class class.txt --seed 2 --level hard --fields 24"
    result = run_command("{options} --out sheets.html")
    expect run_command("{options} --key keys.html")
      == CommandResult { stdout: saved("sheets.html"), stderr: result.stderr }

    set = read_set(result)
    set.check([("Sam", :hard, 24), ("Sam", :easy, 24), ("Zoë <Zo> O'Neil & Co", :hard, 80)])
    expect set.heading == "Class: --seed 2 --fields 24 --level hard"
  })
}

test "a lone heading is taken as a child" with scenarios {
  with_tool(() => {
    set = make_set("Name\nAda\n", "--seed 7")
    set.check([("Name", :medium, 30), ("Ada", :medium, 30)])
    expect set.child_lines[0]
      == "Name: Daisy End Farm: --seed 700576482179 --fields 30 --level medium"
  })
}

test "a set with no seed is new, and its options make it again" with scenarios {
  with_tool(() => {
    write_file("class.txt", "Ada\nBen\n")
    first = run_command("--class class.txt")
    expect first.exit_code == 0 and run_command("--class class.txt").stdout != first.stdout
    expect run_command("--class class.txt {first.stderr.lines()[0].trim_prefix("Class: ")}")
      == first
  })
}

test "a line's seed chooses its puzzle, whatever the set's seed is" with scenarios {
  with_tool(() => {
    set = make_set("Ada, easy, 18, 700576482179\nBen\nChloe, hard\n", "--seed {each(99, 7)}")
    set.check(three_children)
    expect set.child_lines[0]
      == "Ada: Buttercup Meadow Farm: --seed 700576482179 --fields 18 --level easy"
  })
}

test "a line with a seed may take its level and size from the options" with scenarios {
  with_tool(() => {
    set = make_set("Ada\nBen, , , 7\n", "--seed 5 --level hard --fields 20")
    set.check([("Ada", :hard, 20), ("Ben", :hard, 20)])
    expect set.child_lines[1] == "Ben: Duckling Valley Farm: --seed 7 --fields 20 --level hard"
  })
}

test "a line may have the smallest seed or the largest" with scenarios {
  with_tool(() => {
    list = "Ada,easy,15,0\r\nBen, Medium, 80 ,  18446744073709551615 \r\n"
    set = make_set(list, "")
    set.check([("Ada", :easy, 15), ("Ben", :medium, 80)])
    expect set.child_lines[0].ends_with(": --seed 0 --fields 15 --level easy")
    expect set.child_lines[1]
      == "Ben: Heron Brook Farm: --seed 18446744073709551615 --fields 80 --level medium"
  })
}

test "a child whose seed is missing or empty gets a puzzle from the set's seed" with scenarios {
  list = each(three_lines, "Ada, easy, 18,\nBen,,, \nChloe, hard\n")
  with_tool(() => {
    set = make_set(list, "--seed 7")
    set.check(three_children)
    expect set.child_lines == [
      "Ada: Buttercup Meadow Farm: --seed 700576482179 --fields 18 --level easy",
      "Ben: Thistle Wood Farm: --seed 725568348601 --fields 30 --level medium",
      "Chloe: Hedgehog Corner Farm: --seed 694449126409 --fields 30 --level hard",
    ]
  })
}

test "a line takes just the seeds that --seed takes" with scenarios {
  word = each(
    "0",
    "007",
    "9223372036854775808",
    "018446744073709551615",
    "18446744073709551616",
    "+7",
    "-0",
    "-1",
    "0x10",
    "1_000",
    "1e3",
    "7.0",
    "٧",
  )
  with_tool(() => {
    write_file("class.txt", "Ada, easy, 15, {word}\n")
    alone = run_command("--seed={word} --fields 15 --level easy")
    result = run_command("--class class.txt")
    expect result.exit_code == alone.exit_code
    expect result.stderr.contains(
      if alone.exit_code == 0 { "Ada: {alone.stderr}" } else { "line 1" }
    )
  })
}

test "a child who's moved by a line's seed is named, with options that remake the lost key"
    with scenarios {
  with_tool(() => {
    list = "Ada, easy, 18\nBen\nChloe, hard\n"
    earlier = make_set(list, "--seed 7")
    expect earlier.warnings == []
    held = earlier.keys[2]

    options = "--seed 694449126409 --fields 30 --level hard"
    later = make_set("{list}Dev, easy, 15, 15\n", "--seed 7")
    expect later.warnings
      == ["Moved by a line's seed: line 3, Chloe, would have had Hedgehog Corner Farm: {options}"]
    expect reader.texts(later.sheets[2])[0] == "Otter Bridge Farm"

    expect run_command("{options} --key key.svg").exit_code == 0
    remade = saved("key.svg")
    expect reader.labels(remade) == reader.labels(held)
    expect reader.patches(remade).map(field => field.paint)
      == reader.patches(held).map(field => field.paint)
  })
}

test "a child who's only moved because another was is named too" with scenarios {
  with_tool(() => {
    list = "Ada\nBen\nChloe\nEve\nDev, , , 716956411440\n"
    expect make_set(list, "--seed 41 --fields 15 --level easy").warnings == [
      "Moved by a line's seed: line 1, Ada, would have had Poppy Mill Farm: --seed 716956411440 --fields 15 --level easy",
      "Moved by a line's seed: line 3, Chloe, would have had Primrose Corner Farm: --seed 737253968218 --fields 15 --level easy",
    ]
  })
}

test "a moved child's line number counts blank lines, and a line with a seed keeps its place"
    with scenarios {
  with_tool(() => {
    expect make_set("Dev, easy, 18, 725568348601\n\nAda, easy, 18\n", "--seed 7").warnings == [
      "Moved by a line's seed: line 3, Ada, would have had Pumpkin Corner Farm: --seed 725568348601 --fields 18 --level easy",
    ]
  })
}

test "maps that only resemble each other are accepted, and move nobody" with scenarios {
  with_tool(() => {
    set = make_set("Ben, easy, 30, 7\nCy, easy, 31, 7\nChloe, hard\n", "--seed 7")
    set.check([("Ben", :easy, 30), ("Cy", :easy, 31), ("Chloe", :hard, 30)])
    expect set.child_lines[2..]
      == ["Chloe: Hedgehog Corner Farm: --seed 694449126409 --fields 30 --level hard"]
  })
}

test "a line that's taken out changes the puzzles below it, and nobody is named as moved"
    with scenarios {
  with_tool(() => {
    // With Ben's line between these, Chloe gets Hedgehog Corner Farm.
    set = make_set("Ada, easy, 18\nChloe, hard\n", "--seed 7")
    set.check([("Ada", :easy, 18), ("Chloe", :hard, 30)])
    expect set.child_lines[1..]
      == ["Chloe: Sparrow Gate Farm: --seed 725568348601 --fields 30 --level hard"]
  })
}

test "a moved child is named before either document is written" with scenarios {
  with_tool(() => {
    write_file("class.txt", "Dev, easy, 18, 725568348601\nAda, easy, 18\n")
    result = run_command("--class class.txt --seed 7 --out missing/sheets.html --key keys.html")
    [_, _, _, moved, failure] = result.stderr.lines() else panic("it should say five things")
    expect moved.starts_with("Moved by a line's seed: line 2, Ada, ")
    expect failure.contains("couldn't write the sheet") and read_file("keys.html") is none
  })
}

// The seed of the set's puzzle for a place in the list, after `tries` others were passed over.
fn offer(set_seed: u64, place: Int, tries: Int) -> u64 {
  var rng = random.stream(set_seed, place)
  for _ in 0..tries { _ = rng.below(1_000_000_000_000) }
  u64(rng.below(1_000_000_000_000))
}

// A slow model of who gets what. Each child with no seed takes the first offer that's like none of
// `ruled_out`, nor any that was taken before.
fn hand_out(set_seed: u64, children: [roster.Child], ruled_out: [Recipe]) -> List<Recipe> {
  var taken = ruled_out.map(recipe => (names.farm_name(recipe), maker.make(recipe).farm.fields))
  var given = List<Recipe>()
  for place, child in children {
    var tries = 0
    while given.size == place {
      seed = child.seed else offer(set_seed, place, tries)
      recipe = Recipe { seed, level: child.level, field_count: child.field_count }
      (name, map) = (names.farm_name(recipe), maker.make(recipe).farm.fields)
      if child.seed is not none {
        given.push(recipe)
      } else if taken.all(other => other.0 != name and other.1 != map) {
        given.push(recipe)
        taken.push((name, map))
      }

      tries += 1
    }
  }

  given
}

// A line that chooses a seed which is offered to one of the first places, or another with the same
// farm name. At the other level, an offered seed has another name, and may make the same map.
fn chooser(set_seed: u64, edit rng: random.Rng) -> Text {
  seed = offer(set_seed, rng.below(4), rng.below(3) / 2)
  offered = Recipe { seed, level: :easy, field_count: 15 }
  var chosen = copy offered
  match rng.below(3) {
    0 => {}
    1 => chosen.level = :medium
    else => {
      chosen.seed = 0
      while names.farm_name(chosen) != names.farm_name(offered) { chosen.seed += 1 }
    }
  }

  "Sam, {chosen.level.name}, , {chosen.seed}"
}

test "just the children who are moved are named, with the puzzles that they'd have had"
    with scenarios {
  set_time_limit(120s)

  // With this seed, the first child's second offer has the farm name of the third child's first.
  set_seed: u64 = 41
  var rng = random.new(each(0..40)), lines: List<Text> = ["Ada", "", "Ben", "Chloe", "Eve"]
  for _ in 0..rng.between(1, 3) {
    line = chooser(set_seed, edit rng)
    lines.insert(if rng.chance(0.5) { lines.size } else { rng.below(lines.size) }, line)
  }

  children = roster.parse(lines.join("\n"), :easy, 15)
  chosen = children.filter_map(child => child.seed.map(seed => Recipe {
    seed,
    level: child.level,
    field_count: 15,
  }))

  (given, usual) = (hand_out(set_seed, children, chosen), hand_out(set_seed, children, []))

  var served = "Class: --seed 41 --fields 15 --level easy\n", moved = ""
  for at, child in children {
    served.add("{child.name}: {names.farm_name(given[at])}: {given[at].options()}\n")
    if given[at] == usual[at] { continue }
    lost = "{names.farm_name(usual[at])}: {usual[at].options()}"
    moved.add("Moved by a line's seed: line {child.line}, {child.name}, would have had {lost}\n")
  }

  with_tool(() => {
    write_file("class.txt", lines.join("\n"))
    result = run_command("--class class.txt --seed 41 --fields 15 --level easy")
    if Set.of(chosen.map(names.farm_name)).size < chosen.size
        or Set.of(chosen.map(recipe => maker.make(recipe).farm.fields)).size < chosen.size {
      expect result.exit_code == 2 and not result.stderr.contains("Moved")
    } else {
      expect result.exit_code == 0 and result.stderr == served + moved
    }
  })
}

test "the help shows a line's four parts" with scenarios {
  with_tool(() => {
    expect run_command("--help").stdout.contains("name, level, fields, seed")
  })
}

// Returns what's said by a run that has to exit with `code`, and change no file.
fn refusal(code: u8, list: [u8], options: Str) -> Text {
  write_file("class.txt", list)
  write_file("old.html", "old")
  result = run_command(options)
  expect result.exit_code == code and result.stdout == ""
  expect read_file_bytes("class.txt") == copy list
  expect read_file("old.html") == "old" and read_file("new.html") is none
  result.stderr
}

test "a wrong list exits with 2, and says what's wrong with it" with scenarios {
  stems = "Al Bel Cor Dan El Fen Gal".words().list()
  crowd = stems.flat_map(stem => "a ia o en is y".words().map(ending => "{stem}{ending}\n"))
  wrong_seed = "the seed must be a whole number from 0 to 18446744073709551615, in digits alone"
  too_many_parts = "expected at most a name, a level, a number of fields and a seed"
  semicolon = "the name has a semicolon, and a line's parts need commas between them"
  must_differ = "and each child needs a different one"
  (list, message): (Text, Text) = each(
    ("Ada\n\nBen, tricky\nChloe, easy, 14\n", "line 3: the level must be easy, medium or hard"),
    ("Ada, easy, 80\n, easy, 20\n", "line 2: the name is missing"),
    (crowd[..41].join(""), "line 41: a class can have at most 40 children"),
    ("\n  \n", "it has no children"),
    ("Ada, easy, 18, 12\n\nBen, easy, 18, 12x\n", "line 3: {wrong_seed}"),
    (
      "Ada, easy, 18, 12\nBen, easy, 18, 18446744073709551616\nChloe, , , -1\n",
      "line 2: {wrong_seed}",
    ),
    ("Ada, easy, 18, 12\nBen, easy, 18, 13, 14\n", "line 2: {too_many_parts}"),
    ("Ada;easy;18\r\nBen;;\r\n", "line 1: {semicolon}"),
    ("Ada, easy, 18\n\nAlexandria Montgomery;medium;30;700576482179\n", "line 3: {semicolon}"),
    (
      "\nAda, , , 7\nBen\n\nChloe, medium, 30, 007\n",
      "line 5: the map is the same as on line 2, {must_differ}",
    ),
    (
      "Ada, easy, 18, 27\n\nBen, medium, 18, 27\n",
      "line 3: the map is the same as on line 1, {must_differ}",
    ),
    (
      "Ada, easy, 18, 4\nBen, medium, 18, 57\n",
      "line 2: the farm name is the same as on line 1, {must_differ}",
    ),
  )
  outputs = each("", "--out old.html --key new.html", "--out new.html --key old.html")
  with_tool(() => {
    expect refusal(2, list, "--class class.txt --seed {each(1, 7)} {outputs}")
      == "four-paints: the list is wrong: {message}\n"
  })
}

test "a list that isn't UTF-8 exits with 2, and one that can't be read with 1" with scenarios {
  with_tool(() => {
    outputs = "--out old.html --key new.html"
    expect refusal(2, ['Z', 'o', 0xeb], "--class class.txt {outputs}").contains("isn't UTF-8")
    for list in ["missing.txt", "."] {
      expect refusal(1, "Ada", "--class {list} --seed 1 {outputs}")
        .starts_with("four-paints: couldn't read the list")
    }
  })
}

test "neither document takes the list's place" with scenarios {
  outputs =
    each("--out new.html --key ./class.txt", "--out class.txt --key new.html", "--key class.txt")
  with_tool(() => {
    expect refusal(2, "Ada\nBen, easy, 16\n", "--class class.txt --seed 1 {outputs}")
      .contains("the list itself")

    result = run_command("--class class.txt --seed 1 --out sheets.html --key keys.html")
    expect result.exit_code == 0 and result.stdout == ""
    expect result.stderr.contains("--fields 16 --level easy")
  })
}

test "whatever fails, the list isn't overwritten" with scenarios {
  outputs = each("--out ./class.txt", "--out sheets.html --key ./class.txt")
  with_tool(() => {
    write_file("class.txt", "Ada, easy, 15\n")
    result = simulate(() => run_command("--class class.txt --seed 1 {outputs}"))
    expect result.exit_code != 0 and read_file("class.txt") == "Ada, easy, 15\n"
    expect read_file("sheets.html") is none
  })
}

test "a set's sheets and options stay if its keys can't be saved" with scenarios {
  key_path = each("missing/keys.html", "class.txt/keys.html", "./sheets.html")
  with_tool(() => {
    write_file("class.txt", "Ada\nBen\n")
    alone = run_command("--class class.txt --seed 1")
    result = run_command("--class class.txt --seed 1 --out sheets.html --key {key_path}")
    expect result.exit_code == 1 and read_file("sheets.html") == alone.stdout
    expect result.stderr.starts_with("{alone.stderr}four-paints: couldn't write the key")
  })
}
