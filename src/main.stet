// The command, which reads the options and says what it made. Only this and outputs.stet use ports.
import cli
import io
import system
import ./class_set { ClassSet }
import ./key
import ./maker { FieldCount, Recipe }
import ./names
import ./outputs { Outputs, Unsaved }
import ./puzzle { Level }
import ./roster
import ./sheet

const program = "four-paints"

// Makes a map-coloring puzzle as an SVG sheet, and its key, or a set of them for a class as HTML.
data Options {
  fields: FieldCount = 30,  // how many fields the farm has, from 15 to 80
  level: Level = :medium,   // easy needs only elimination, and the others need pairs too
  seed: u64?,               // which puzzle to make, if not a new one
  out: cli.File?,           // save the sheet here, and don't print it
  key: cli.File?,           // save the answer here, with the fields numbered in a solving order
  // make a set for this list, which has "name, level, fields, seed" for each child
  class: cli.File?,
}

Options is cli.Cli {
  fields as "-n --fields",
  level as "-l --level",
  seed as "-s --seed",
  out as "-o --out",
  key as "-k --key",
  class as "--class"
}

// The sheet is drawn from a puzzle of the size and the level that were asked for.
claim before sheet.draw(_, _, made) {
  any cli.read<Options>(_, _, _, _, _) returned options {
    made.level == options.level and made.farm.fields.size == options.fields
  }
}

// The key is drawn from the same puzzle as the sheet.
claim before key.draw(_, _, made) {
  any sheet.draw(_, _, drawn) returned _ { drawn == made }
}

// A set's sheets are for the children in the list, each with the level, size and any seed asked
// for.
claim before sheet.draw_set(set) {
  any cli.read<Options>(_, _, _, _, _) returned options {
    any roster.parse(_, level, field_count) returned children {
      level == options.level and field_count == options.fields and class_set.serves(set, children)
    }
  }
}

// A set's keys are drawn from the same children, farm names and puzzles as its sheets.
claim before key.draw_set(set) {
  any sheet.draw_set(drawn) returned _ { drawn == set }
}

// Why the command stops.
data Failure { exit_code: u8, message: LogLine }

fn main() -> u8 {
  options = cli.read<Options>(program) catch e { return cli.report(e) }
  run(options) catch e {
    failure = match e {
      Failure(own) => own
      Unsaved(unsaved) => Failure { exit_code: 1, message: "{unsaved}" }
    }

    return io.report(failure.exit_code, "{system.unquoted_line(program)}: {failure.message}")
  }

  0
}

fn run(options: Options) {
  seed = options.seed else u64(Random.below(1_000_000))
  recipe = Recipe { seed, field_count: options.fields, level: options.level }
  places = Outputs { sheet: options.out?.path(), key: options.key?.path() }
  if options.class is some(list) {
    run_class(recipe, list.path(), places)
  } else {
    run_single(recipe, places)
  }
}

fn run_single(recipe: Recipe, places: Outputs) {
  made = maker.make(recipe) catch maker.NoPuzzle(_) { fail no_puzzle(recipe.seed) }
  (name, options) = (names.farm_name(recipe), recipe.options())

  // The options come first, so that if a sheet gets out and its key doesn't, it can be made again.
  io.print_error(name_and_options(name, recipe))
  places.save(sheet.draw(name, options, made), () => key.draw(name, options, made))
}

// `recipe` has the set's seed, and the level and size for children who aren't given their own.
fn run_class(recipe: Recipe, list: Path, places: Outputs) {
  // Nothing is written until the list has been found safe, and every puzzle has been made.
  claim before io.save_or_print(_, _) {
    Outputs.would_overwrite returned false and class_set.make returned _
  }

  bytes = io.read(list) catch e {
    fail Failure { exit_code: 1, message: "couldn't read the list: {e}" }
  }

  protect_list(list, places)
  set = set_for_list(recipe, bytes)
  report_set(recipe, set)
  places.save(sheet.draw_set(set), () => key.draw_set(set))
}

fn protect_list(list: Path, places: Outputs) {
  is_overwritten = places.would_overwrite(list) catch e {
    fail Failure {
      exit_code: 1,
      message: "couldn't tell whether the list would be overwritten: {e}",
    }
  }

  if is_overwritten {
    fail Failure { exit_code: 2, message: "the sheets and the keys can't go to the list itself" }
  }
}

fn set_for_list(recipe: Recipe, list: [u8]) -> ClassSet {
  children = roster.parse(list, recipe.level, recipe.field_count) catch e { fail wrong_list("{e}") }
  class_set.make(recipe.seed, children) catch e {
    fail match e {
      class_set.Repeat(repeat) => wrong_list("{repeat}")
      class_set.NoChosenPuzzle(chosen) => no_puzzle(chosen.seed)
      maker.NoPuzzle(_) => no_puzzle(recipe.seed)
    }
  }
}

fn report_set(recipe: Recipe, set: ClassSet) {
  io.print_error("Class: {recipe.options()}")
  for entry in set.entries {
    io.print_error("{entry.child.name}: {name_and_options(entry.farm_name, entry.recipe)}")
  }

  for entry in set.moved {
    who = "line {entry.child.line}, {entry.child.name}"
    what = name_and_options(entry.farm_name, entry.recipe)
    io.print_error("Moved by a line's seed: {who}, would have had {what}")
  }
}

fn name_and_options(farm_name: Str, recipe: Recipe) -> Text { "{farm_name}: {recipe.options()}" }

fn wrong_list(reason: LogLine) -> Failure {
  Failure { exit_code: 2, message: "the list is wrong: {reason}" }
}

fn no_puzzle(seed: u64) -> Failure {
  Failure { exit_code: 1, message: "found no puzzle for seed {seed}, so try another" }
}
