// These tests run the real main on a simulated machine.
import server/scenarios { CommandResult, read_file, run_command, write_file }
import ./reader

fn with_tool(scene: fn()) { scenarios.run(main, autostart: false, files: [], scene) }

test "it prints a sheet, and the options that make it again" with scenarios {
  with_tool(() => {
    first = run_command("")
    expect first.exit_code == 0 and reader.patches(first.stdout).size == 30
    (name, some(options)) = first.stderr.trim().cut(':') else panic("there are no options")
    expect reader.texts(first.stdout)[0] == name
    expect run_command(options.trim()) == first
    expect first.stdout.contains("<desc>{options.trim()}</desc>")
  })
}

test "it saves the sheet that it would print" with scenarios {
  with_tool(() => {
    printed = run_command("--seed 5 --fields 16 --level easy")
    expect reader.patches(printed.stdout).size == 16
    expect run_command("-s 5 -n 16 -l easy -o sheet.svg")
      == CommandResult { stderr: printed.stderr }
    expect read_file("sheet.svg") == printed.stdout
  })
}

test "it makes the level that's asked for, and a medium one if none is" with scenarios {
  (option, level, fewest_pairs, most_pairs) = each(
    ("--level easy", "easy", 0, 0),
    ("--level medium", "medium", 1, 2),
    ("--level hard", "hard", 3, 6),
    ("", "medium", 1, 2),
  )
  with_tool(() => {
    result = run_command("--seed 3 --fields 24 --key key.svg {option}")
    key_page = read_file("key.svg") else panic("there's no key")
    expect fewest_pairs <= reader.labels(key_page).count(label => label.is_square) <= most_pairs

    options = "--seed 3 --fields 24 --level {level}"
    name = reader.texts(result.stdout)[0]
    expect result.stderr == "{name}: {options}\n"
    expect reader.texts(key_page)[..2] == ["Key to {name}", options]
  })
}

test "a run with no seed makes a new puzzle" with scenarios {
  with_tool(() => {
    expect reader.patches(run_command("").stdout) != reader.patches(run_command("").stdout)
  })
}

test "a wrong option exits with 2" with scenarios {
  with_tool(() => {
    expect run_command("--fields {each(14, 81)}") == CommandResult {
      exit_code: 2,
      stderr: "four-paints: --fields: must be from 15 to 80 (see --help)\n",
    }

    expect run_command("--level impossible").exit_code == 2
    expect run_command("--seed=-1").exit_code == 2
  })
}

test "a sheet that can't be saved exits with 1" with scenarios {
  with_tool(() => {
    result = run_command("--out missing/sheet.svg")
    expect result.exit_code == 1 and result.stderr.contains("couldn't write the sheet")
  })
}

test "the key belongs to the sheet, even when the seed is new" with scenarios {
  with_tool(() => {
    expect run_command("--out sheet.svg --key key.svg").exit_code == 0
    given = reader.patches(read_file("sheet.svg") else "")
    solved = reader.patches(read_file("key.svg") else "")
    expect given.size == 30 and solved.size == 30
    for at, field in given {
      expect field.corners == solved[at].corners
      expect field.paint is none or field.paint == solved[at].paint
    }
  })
}

test "the key never takes the sheet's place" with scenarios {
  with_tool(() => {
    alone = run_command("--seed 1")
    result = run_command("--seed 1 --out page.svg --key {each("page.svg", "./page.svg")}")
    expect result == CommandResult {
      exit_code: 1,
      stderr: "{alone.stderr}four-paints: couldn't write the key: --key is the same file as the sheet\n",
    }

    expect read_file("page.svg") == alone.stdout
  })
}

test "a key that can't be saved exits with 1" with scenarios {
  with_tool(() => {
    result = run_command("--key missing/key.svg")
    expect result.exit_code == 1 and result.stderr.contains("couldn't write the key")
  })
}

test "the sheet stays if the key can't be saved" with scenarios {
  with_tool(() => {
    expect run_command("--seed 1 --out sheet.svg --key missing/key.svg").exit_code == 1
    expect read_file("sheet.svg") == run_command("--seed 1").stdout
  })
}

test "a new sheet's options are given even if its key can't be saved" with scenarios {
  with_tool(() => {
    first = run_command("--key missing/key.svg")
    expect first.exit_code == 1 and first.stderr.contains("--seed")
    (_, some(options)) = first.stderr.lines()[0].cut(':') else panic("there are no options")
    expect run_command(options.trim()).stdout == first.stdout
  })
}

test "whatever fails, a printed sheet comes with its options" with scenarios {
  key_path = each("key.svg", "missing/key.svg", "old.svg", "old.svg/key.svg", ".")
  with_tool(() => {
    write_file("old.svg", "old")
    result = simulate(() => run_command("-s 4 -n 15 -l easy --key {key_path}"))

    // If standard error itself fails, there's nowhere to give them.
    if result.stdout.ends_with("</svg>\n") and not Stderr.write returned :failed(_) {
      expect result.stderr.contains(": --seed 4 --fields 15 --level easy\n")
    }
  })
}

test "files that are already there are replaced" with scenarios {
  with_tool(() => {
    write_file("sheet.svg", "old ".repeat(10_000))
    write_file("key.svg", "old ".repeat(10_000))
    expect run_command("--seed 1 --out sheet.svg --key key.svg").exit_code == 0
    expect read_file("sheet.svg") == run_command("--seed 1 --key new.svg").stdout
    expect read_file("key.svg") == read_file("new.svg")
  })
}
