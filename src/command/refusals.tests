// Gives the command wrong options and lists, and tries to make it write over a list.
import server/scenarios { CommandResult, read_file, read_file_bytes, run_command, write_file }
import /src/main { with_tool }

test "a wrong option exits with 2" with scenarios {
  with_tool(() => {
    expect run_command("--fields {each(14, 81)}") == CommandResult {
      exit_code: 2,
      stderr: "four-paints: --fields: must be from 15 to 80 (see --help)\n",
    }

    expect run_command("--level impossible").exit_code == 2
    expect run_command("--seed=-1").exit_code == 2
  })
}

// Returns what's said by a run that has to exit with `code`, and change no file.
fn refusal(code: u8, list: [u8], options: Str) -> Text {
  write_file("class.txt", list)
  write_file("old.html", "old")
  result = run_command(options)
  expect result.exit_code == code and result.stdout == ""
  expect read_file_bytes("class.txt") == copy list
  expect read_file("old.html") == "old" and read_file("new.html") is none
  result.stderr
}

test "a wrong list exits with 2, and says what's wrong with it" with scenarios {
  stems = "Al Bel Cor Dan El Fen Gal".words().list()
  crowd = stems.flat_map(stem => "a ia o en is y".words().map(ending => "{stem}{ending}\n"))
  wrong_seed = "the seed must be a whole number from 0 to 18446744073709551615, in digits alone"
  too_many_parts = "expected at most a name, a level, a number of fields and a seed"
  semicolon = "the name has a semicolon, and a line's parts need commas between them"
  must_differ = "and each child needs a different one"
  (list, message): (Text, Text) = each(
    ("Ada\n\nBen, tricky\nChloe, easy, 14\n", "line 3: the level must be easy, medium or hard"),
    ("Ada, easy, 80\n, easy, 20\n", "line 2: the name is missing"),
    (crowd[..41].join(""), "line 41: a class can have at most 40 children"),
    ("\n  \n", "it has no children"),
    ("Ada, easy, 18, 12\n\nBen, easy, 18, 12x\n", "line 3: {wrong_seed}"),
    (
      "Ada, easy, 18, 12\nBen, easy, 18, 18446744073709551616\nChloe, , , -1\n",
      "line 2: {wrong_seed}",
    ),
    ("Ada, easy, 18, 12\nBen, easy, 18, 13, 14\n", "line 2: {too_many_parts}"),
    ("Ada;easy;18\r\nBen;;\r\n", "line 1: {semicolon}"),
    ("Ada, easy, 18\n\nAlexandria Montgomery;medium;30;700576482179\n", "line 3: {semicolon}"),
    (
      "\nAda, , , 7\nBen\n\nChloe, medium, 30, 007\n",
      "line 5: the map is the same as on line 2, {must_differ}",
    ),
    (
      "Ada, easy, 18, 27\n\nBen, medium, 18, 27\n",
      "line 3: the map is the same as on line 1, {must_differ}",
    ),
    (
      "Ada, easy, 18, 4\nBen, medium, 18, 57\n",
      "line 2: the farm name is the same as on line 1, {must_differ}",
    ),
  )
  outputs = each("", "--out old.html --key new.html", "--out new.html --key old.html")
  with_tool(() => {
    expect refusal(2, list, "--class class.txt --seed {each(1, 7)} {outputs}")
      == "four-paints: the list is wrong: {message}\n"
  })
}

test "a list that isn't UTF-8 exits with 2, and one that can't be read with 1" with scenarios {
  with_tool(() => {
    outputs = "--out old.html --key new.html"
    expect refusal(2, ['Z', 'o', 0xeb], "--class class.txt {outputs}").contains("isn't UTF-8")
    for list in ["missing.txt", "."] {
      expect refusal(1, "Ada", "--class {list} --seed 1 {outputs}")
        .starts_with("four-paints: couldn't read the list")
    }
  })
}

test "neither document takes the list's place" with scenarios {
  outputs =
    each("--out new.html --key ./class.txt", "--out class.txt --key new.html", "--key class.txt")
  with_tool(() => {
    expect refusal(2, "Ada\nBen, easy, 16\n", "--class class.txt --seed 1 {outputs}")
      .contains("the list itself")

    result = run_command("--class class.txt --seed 1 --out sheets.html --key keys.html")
    expect result.exit_code == 0 and result.stdout == ""
    expect result.stderr.contains("--fields 16 --level easy")
  })
}

test "whatever fails, the list isn't overwritten" with scenarios {
  outputs = each("--out ./class.txt", "--out sheets.html --key ./class.txt")
  with_tool(() => {
    write_file("class.txt", "Ada, easy, 15\n")
    result = simulate(() => run_command("--class class.txt --seed 1 {outputs}"))
    expect result.exit_code != 0 and read_file("class.txt") == "Ada, easy, 15\n"
    expect read_file("sheets.html") is none
  })
}
