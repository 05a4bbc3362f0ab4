// Runs the command for one puzzle.
import server/scenarios { CommandResult, read_file, run_command }
import /src/main { check_key_solves, saved, square_count, with_tool }
import /src/reader

test "it prints a sheet, and the options that make it again" with scenarios {
  with_tool(() => {
    first = run_command("")
    expect first.exit_code == 0 and reader.patches(first.stdout).size == 30
    (name, some(options)) = first.stderr.trim().cut(':') else panic("there are no options")
    expect reader.texts(first.stdout)[0] == name
    expect run_command(options.trim()) == first
    expect first.stdout.contains("<desc>{options.trim()}</desc>")
  })
}

test "it saves the sheet that it would print" with scenarios {
  with_tool(() => {
    printed = run_command("--seed 5 --fields 16 --level easy")
    expect reader.patches(printed.stdout).size == 16
    expect run_command("-s 5 -n 16 -l easy -o sheet.svg")
      == CommandResult { stderr: printed.stderr }
    expect read_file("sheet.svg") == printed.stdout
  })
}

test "the short options save a sheet and its key" with scenarios {
  with_tool(() => {
    expect run_command("-s 7 -n 18 -l easy -o sheet.svg -k key.svg")
      == CommandResult { stderr: "Gooseberry Spring Farm: --seed 7 --fields 18 --level easy\n" }
    expect reader.patches(saved("sheet.svg")).size == 18
    expect reader.texts(saved("key.svg"))[0] == "Key to Gooseberry Spring Farm"
    check_key_solves(saved("key.svg"), saved("sheet.svg"))
  })
}

test "it makes the level that's asked for, and a medium one if none is" with scenarios {
  (option, level, fewest_pairs, most_pairs) = each(
    ("--level easy", "easy", 0, 0),
    ("--level medium", "medium", 1, 2),
    ("--level hard", "hard", 3, 6),
    ("", "medium", 1, 2),
  )
  with_tool(() => {
    result = run_command("--seed 3 --fields 24 --key key.svg {option}")
    key_page = saved("key.svg")
    expect fewest_pairs <= square_count(key_page) <= most_pairs

    options = "--seed 3 --fields 24 --level {level}"
    name = reader.texts(result.stdout)[0]
    expect result.stderr == "{name}: {options}\n"
    expect reader.texts(key_page)[..2] == ["Key to {name}", options]
  })
}

test "a run with no seed makes a new puzzle" with scenarios {
  with_tool(() => {
    expect reader.patches(run_command("").stdout) != reader.patches(run_command("").stdout)
  })
}

test "the key belongs to the sheet, even when the seed is new" with scenarios {
  with_tool(() => {
    expect run_command("--out sheet.svg --key key.svg").exit_code == 0
    given = reader.patches(saved("sheet.svg"))
    solved = reader.patches(saved("key.svg"))
    expect given.size == 30 and solved.size == 30
    for at, field in given {
      expect field.corners == solved[at].corners
      expect field.paint is none or field.paint == solved[at].paint
    }
  })
}
