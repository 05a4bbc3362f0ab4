// Checks what the command says about the children who are moved by a line's seed.
import random
import server/scenarios { read_file, run_command, write_file }
import /src/main { make_set, saved, with_tool }
import /src/maker { Recipe }
import /src/names
import /src/reader
import /src/reader/key_labels
import /src/roster
import ./slow_model { hand_out, offer }

test "a child who's moved by a line's seed is named, with options that remake the lost key"
    with scenarios {
  with_tool(() => {
    list = "Ada, easy, 18\nBen\nChloe, hard\n"
    earlier = make_set(list, "--seed 7")
    expect earlier.warnings == []
    held = earlier.keys[2]

    options = "--seed 694449126409 --fields 30 --level hard"
    later = make_set("{list}Dev, easy, 15, 15\n", "--seed 7")
    expect later.warnings
      == ["Moved by a line's seed: line 3, Chloe, would have had Hedgehog Corner Farm: {options}"]
    expect reader.texts(later.sheets[2])[0] == "Otter Bridge Farm"

    expect run_command("{options} --key key.svg").exit_code == 0
    remade = saved("key.svg")
    expect key_labels.of(remade) == key_labels.of(held)
    expect reader.patches(remade).map(field => field.paint)
      == reader.patches(held).map(field => field.paint)
  })
}

test "a child who's only moved because another was is named too" with scenarios {
  with_tool(() => {
    list = "Ada\nBen\nChloe\nEve\nDev, , , 716956411440\n"
    expect make_set(list, "--seed 41 --fields 15 --level easy").warnings == [
      "Moved by a line's seed: line 1, Ada, would have had Poppy Mill Farm: --seed 716956411440 --fields 15 --level easy",
      "Moved by a line's seed: line 3, Chloe, would have had Primrose Corner Farm: --seed 737253968218 --fields 15 --level easy",
    ]
  })
}

test "a moved child's line number counts blank lines, and a line with a seed keeps its place"
    with scenarios {
  with_tool(() => {
    expect make_set("Dev, easy, 18, 725568348601\n\nAda, easy, 18\n", "--seed 7").warnings == [
      "Moved by a line's seed: line 3, Ada, would have had Pumpkin Corner Farm: --seed 725568348601 --fields 18 --level easy",
    ]
  })
}

test "maps that only resemble each other are accepted, and move nobody" with scenarios {
  with_tool(() => {
    set = make_set("Ben, easy, 30, 7\nCy, easy, 31, 7\nChloe, hard\n", "--seed 7")
    set.check([("Ben", :easy, 30), ("Cy", :easy, 31), ("Chloe", :hard, 30)])
    expect set.child_lines[2..]
      == ["Chloe: Hedgehog Corner Farm: --seed 694449126409 --fields 30 --level hard"]
  })
}

test "a line that's taken out changes the puzzles below it, and nobody is named as moved"
    with scenarios {
  with_tool(() => {
    // With Ben's line between these, Chloe gets Hedgehog Corner Farm.
    set = make_set("Ada, easy, 18\nChloe, hard\n", "--seed 7")
    set.check([("Ada", :easy, 18), ("Chloe", :hard, 30)])
    expect set.child_lines[1..]
      == ["Chloe: Sparrow Gate Farm: --seed 725568348601 --fields 30 --level hard"]
  })
}

test "a moved child is named before either document is written" with scenarios {
  with_tool(() => {
    write_file("class.txt", "Dev, easy, 18, 725568348601\nAda, easy, 18\n")
    result = run_command("--class class.txt --seed 7 --out missing/sheets.html --key keys.html")
    [_, _, _, moved, failure] = result.stderr.lines() else panic("it should say five things")
    expect moved.starts_with("Moved by a line's seed: line 2, Ada, ")
    expect failure.contains("couldn't write the sheet") and read_file("keys.html") is none
  })
}

// A line that chooses a seed which is offered to one of the first places, or another with the same
// farm name. At the other level, an offered seed has another name, and may make the same map.
fn chooser(set_seed: u64, edit rng: random.Rng) -> Text {
  seed = offer(set_seed, rng.below(4), rng.below(3) / 2)
  offered = Recipe { seed, level: :easy, field_count: 15 }
  var chosen = copy offered
  match rng.below(3) {
    0 => {}
    1 => chosen.level = :medium
    else => {
      chosen.seed = 0
      while names.farm_name(chosen) != names.farm_name(offered) { chosen.seed += 1 }
    }
  }

  "Sam, {chosen.level.name}, , {chosen.seed}"
}

test "just the children who are moved are named, with the puzzles that they'd have had"
    with scenarios {
  set_time_limit(120s)

  // With this seed, the first child's second offer has the farm name of the third child's first.
  set_seed: u64 = 41
  var rng = random.new(each(0..40)), lines: List<Text> = ["Ada", "", "Ben", "Chloe", "Eve"]
  for _ in 0..rng.between(1, 3) {
    line = chooser(set_seed, edit rng)
    lines.insert(if rng.chance(0.5) { lines.size } else { rng.below(lines.size) }, line)
  }

  children = roster.parse(lines.join("\n"), :easy, 15)
  chosen = children.filter_map(child => child.seed.map(seed => Recipe {
    seed,
    level: child.level,
    field_count: 15,
  }))

  (given, usual) = (hand_out(set_seed, children, chosen), hand_out(set_seed, children, []))

  var served = "Class: --seed 41 --fields 15 --level easy\n", moved = ""
  for at, child in children {
    served.add("{child.name}: {names.farm_name(given[at])}: {given[at].options()}\n")
    if given[at] == usual[at] { continue }
    lost = "{names.farm_name(usual[at])}: {usual[at].options()}"
    moved.add("Moved by a line's seed: line {child.line}, {child.name}, would have had {lost}\n")
  }

  with_tool(() => {
    write_file("class.txt", lines.join("\n"))
    result = run_command("--class class.txt --seed 41 --fields 15 --level easy")
    if Set.of(chosen.map(names.farm_name)).size < chosen.size
        or Set.of(chosen.map(recipe => maker.make(recipe).farm.fields)).size < chosen.size {
      expect result.exit_code == 2 and not result.stderr.contains("Moved")
    } else {
      expect result.exit_code == 0 and result.stderr == served + moved
    }
  })
}
