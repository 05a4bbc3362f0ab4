// Checks which files the command leaves, above all when a page can't be saved.
import server/scenarios { CommandResult, read_file, run_command, write_file }
import /src/main { with_tool }

test "files that are already there are replaced" with scenarios {
  with_tool(() => {
    write_file("sheet.svg", "old ".repeat(10_000))
    write_file("key.svg", "old ".repeat(10_000))
    expect run_command("--seed 1 --out sheet.svg --key key.svg").exit_code == 0
    expect read_file("sheet.svg") == run_command("--seed 1 --key new.svg").stdout
    expect read_file("key.svg") == read_file("new.svg")
  })
}

test "a sheet that can't be saved exits with 1" with scenarios {
  with_tool(() => {
    result = run_command("--out missing/sheet.svg")
    expect result.exit_code == 1 and result.stderr.contains("couldn't write the sheet")
  })
}

test "a key that can't be saved exits with 1" with scenarios {
  with_tool(() => {
    result = run_command("--key missing/key.svg")
    expect result.exit_code == 1 and result.stderr.contains("couldn't write the key")
  })
}

test "the key never takes the sheet's place" with scenarios {
  with_tool(() => {
    alone = run_command("--seed 1")
    result = run_command("--seed 1 --out page.svg --key {each("page.svg", "./page.svg")}")
    expect result == CommandResult {
      exit_code: 1,
      stderr: "{alone.stderr}four-paints: couldn't write the key: --key is the same file as the sheet\n",
    }

    expect read_file("page.svg") == alone.stdout
  })
}

test "the sheet stays if the key can't be saved" with scenarios {
  with_tool(() => {
    expect run_command("--seed 1 --out sheet.svg --key missing/key.svg").exit_code == 1
    expect read_file("sheet.svg") == run_command("--seed 1").stdout
  })
}

test "a new sheet's options are given even if its key can't be saved" with scenarios {
  with_tool(() => {
    first = run_command("--key missing/key.svg")
    expect first.exit_code == 1 and first.stderr.contains("--seed")
    (_, some(options)) = first.stderr.lines()[0].cut(':') else panic("there are no options")
    expect run_command(options.trim()).stdout == first.stdout
  })
}

test "whatever fails, a printed sheet comes with its options" with scenarios {
  key_path = each("key.svg", "missing/key.svg", "old.svg", "old.svg/key.svg", ".")
  with_tool(() => {
    write_file("old.svg", "old")
    result = simulate(() => run_command("-s 4 -n 15 -l easy --key {key_path}"))

    // If standard error itself fails, there's nowhere to give them.
    if result.stdout.ends_with("</svg>\n") and not Stderr.write returned :failed(_) {
      expect result.stderr.contains(": --seed 4 --fields 15 --level easy\n")
    }
  })
}

test "a set's sheets and options stay if its keys can't be saved" with scenarios {
  key_path = each("missing/keys.html", "class.txt/keys.html", "./sheets.html")
  with_tool(() => {
    write_file("class.txt", "Ada\nBen\n")
    alone = run_command("--class class.txt --seed 1")
    result = run_command("--class class.txt --seed 1 --out sheets.html --key {key_path}")
    expect result.exit_code == 1 and read_file("sheets.html") == alone.stdout
    expect result.stderr.starts_with("{alone.stderr}four-paints: couldn't write the key")
  })
}
