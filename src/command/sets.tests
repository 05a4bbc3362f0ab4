// Runs the command for a class.
import server/scenarios { CommandResult, run_command, write_file }
import /src/main { make_set, read_set, saved, with_tool }
import /src/puzzle { Level }
import /src/svg

const three_lines = "Ada, easy, 18\nBen\nChloe, hard\n"

const three_children: List<(Text, Level, Int)> = [
  ("Ada", :easy, 18),
  ("Ben", :medium, 30),
  ("Chloe", :hard, 30),
]

test "a class of three gets three sheets and two pages of keys" with scenarios {
  with_tool(() => {
    set = make_set(three_lines, "--seed 7")
    set.check(three_children)
    expect set.heading == "Class: --seed 7 --fields 30 --level medium"
    expect svg.pages(saved("sheets.html")).map(page => page.size) == [1, 1, 1]
    expect svg.pages(saved("keys.html")).map(page => page.size) == [2, 1]
  })
}

test "an untidy list takes what it leaves out from the options" with scenarios {
  with_tool(() => {
    write_file("class.txt", "\u{feff}Sam,,\r\n\r\n  Sam , Easy \r\nZoë <Zo> O'Neil & Co,,80")
    options = "--class class.txt --seed 2 --level hard --fields 24"
    result = run_command("{options} --out sheets.html")
    expect run_command("{options} --key keys.html")
      == CommandResult { stdout: saved("sheets.html"), stderr: result.stderr }

    set = read_set(result)
    set.check([("Sam", :hard, 24), ("Sam", :easy, 24), ("Zoë <Zo> O'Neil & Co", :hard, 80)])
    expect set.heading == "Class: --seed 2 --fields 24 --level hard"
  })
}

test "a lone heading is taken as a child" with scenarios {
  with_tool(() => {
    set = make_set("Name\nAda\n", "--seed 7")
    set.check([("Name", :medium, 30), ("Ada", :medium, 30)])
    expect set.child_lines[0]
      == "Name: Daisy End Farm: --seed 700576482179 --fields 30 --level medium"
  })
}

test "a set with no seed is new, and its options make it again" with scenarios {
  with_tool(() => {
    write_file("class.txt", "Ada\nBen\n")
    first = run_command("--class class.txt")
    expect first.exit_code == 0 and run_command("--class class.txt").stdout != first.stdout
    expect run_command("--class class.txt {first.stderr.lines()[0].trim_prefix("Class: ")}")
      == first
  })
}

test "a line's seed chooses its puzzle, whatever the set's seed is" with scenarios {
  with_tool(() => {
    set = make_set("Ada, easy, 18, 700576482179\nBen\nChloe, hard\n", "--seed {each(99, 7)}")
    set.check(three_children)
    expect set.child_lines[0]
      == "Ada: Buttercup Meadow Farm: --seed 700576482179 --fields 18 --level easy"
  })
}

test "a line with a seed may take its level and size from the options" with scenarios {
  with_tool(() => {
    set = make_set("Ada\nBen, , , 7\n", "--seed 5 --level hard --fields 20")
    set.check([("Ada", :hard, 20), ("Ben", :hard, 20)])
    expect set.child_lines[1] == "Ben: Duckling Valley Farm: --seed 7 --fields 20 --level hard"
  })
}

test "a line may have the smallest seed or the largest" with scenarios {
  with_tool(() => {
    list = "Ada,easy,15,0\r\nBen, Medium, 80 ,  18446744073709551615 \r\n"
    set = make_set(list, "")
    set.check([("Ada", :easy, 15), ("Ben", :medium, 80)])
    expect set.child_lines[0].ends_with(": --seed 0 --fields 15 --level easy")
    expect set.child_lines[1]
      == "Ben: Heron Brook Farm: --seed 18446744073709551615 --fields 80 --level medium"
  })
}

test "a child whose seed is missing or empty gets a puzzle from the set's seed" with scenarios {
  list = each(three_lines, "Ada, easy, 18,\nBen,,, \nChloe, hard\n")
  with_tool(() => {
    set = make_set(list, "--seed 7")
    set.check(three_children)
    expect set.child_lines == [
      "Ada: Buttercup Meadow Farm: --seed 700576482179 --fields 18 --level easy",
      "Ben: Thistle Wood Farm: --seed 725568348601 --fields 30 --level medium",
      "Chloe: Hedgehog Corner Farm: --seed 694449126409 --fields 30 --level hard",
    ]
  })
}

test "a line takes just the seeds that --seed takes" with scenarios {
  word = each(
    "0",
    "007",
    "9223372036854775808",
    "018446744073709551615",
    "18446744073709551616",
    "+7",
    "-0",
    "-1",
    "0x10",
    "1_000",
    "1e3",
    "7.0",
    "٧",
  )
  with_tool(() => {
    write_file("class.txt", "Ada, easy, 15, {word}\n")
    alone = run_command("--seed={word} --fields 15 --level easy")
    result = run_command("--class class.txt")
    expect result.exit_code == alone.exit_code
    expect result.stderr.contains(
      if alone.exit_code == 0 { "Ada: {alone.stderr}" } else { "line 1" }
    )
  })
}

test "the help shows a line's four parts" with scenarios {
  with_tool(() => {
    expect run_command("--help").stdout.contains("name, level, fields, seed")
  })
}
