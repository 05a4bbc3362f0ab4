// The command, which reads the options and writes the pages. No other module uses a port.
import cli
import io
import ./class_set
import ./key
import ./maker { FieldCount, Recipe }
import ./names
import ./puzzle { Level }
import ./roster
import ./sheet

const program = "four-paints"

// Makes a map-coloring puzzle as an SVG sheet, and its key, or a set of them for a class as HTML.
data Options {
  fields: FieldCount = 30,  // how many fields the farm has, from 15 to 80
  level: Level = :medium,   // easy needs only elimination, and the others need pairs too
  seed: u64?,               // which puzzle to make, if not a new one
  out: cli.File?,           // save the sheet here, and don't print it
  key: cli.File?,           // save the answer here, with the fields numbered in a solving order
  // make a set for this list, which has "name, level, fields, seed" for each child
  class: cli.File?,
}

Options is cli.Cli {
  fields as "-n --fields",
  level as "-l --level",
  seed as "-s --seed",
  out as "-o --out",
  key as "-k --key",
  class as "--class"
}

// The sheet is drawn from a puzzle of the size and the level that were asked for.
claim before sheet.draw(_, _, made) {
  any cli.read<Options>(_, _, _, _, _) returned options {
    made.level == options.level and made.farm.fields.size == options.fields
  }
}

// The key is drawn from the same puzzle as the sheet.
claim before key.draw(_, _, made) {
  any sheet.draw(_, _, drawn) returned _ { drawn == made }
}

// A set's sheets are for the children in the list, each with the level, size and any seed asked
// for.
claim before sheet.draw_set(set) {
  any cli.read<Options>(_, _, _, _, _) returned options {
    any roster.parse(_, level, field_count) returned children {
      level == options.level and field_count == options.fields and class_set.serves(set, children)
    }
  }
}

// A set's keys are drawn from the same children, farm names and puzzles as its sheets.
claim before key.draw_set(set) {
  any sheet.draw_set(drawn) returned _ { drawn == set }
}

const standard_output: Path = "/dev/stdout"

// Returns the names of where the sheet went. Standard output may be the very file that `out` names,
// which can only be seen before the save replaces it.
fn save_sheet(out: Path?, page: Str) -> List<Path> {
  var places: List<Path> = [out else standard_output]
  if out is some(path) and io.is_same_file(path, standard_output) { places.push(standard_output) }
  io.save_or_print(out, add => add(page))
  places
}

type SameFile {}

SameFile is Shown {
  fn text(self) -> LogLine { "--key is the same file as the sheet" }
}

// Call this after the sheet is saved, since only a file that exists can be known by another name.
fn save_key(path: Path, sheet_places: [Path], page: Str) {
  if sheet_places.any(place => io.is_same_file(path, place)) { fail SameFile {} }
  io.save_or_print(path, add => add(page))
}

// Writes the sheet and then any key, or a set's two documents, and returns the exit code.
fn save_both(options: Options, sheet_page: Str, draw_key: fn() -> Text) -> u8 {
  sheet_places = save_sheet(options.out?.path(), sheet_page) catch e {
    return io.report(1, "four-paints: couldn't write the sheet: {e}")
  }

  if options.key is some(file) {
    save_key(file.path(), sheet_places, draw_key()) catch e {
      return io.report(1, "four-paints: couldn't write the key: {e}")
    }
  }

  0
}

fn run_single(options: Options, recipe: Recipe) -> u8 {
  made = maker.make(recipe) catch maker.NoPuzzle(_) { return report_no_puzzle(recipe.seed) }

  // The options come first, so that if a sheet gets out and its key doesn't, it can be made again.
  name = names.farm_name(recipe)
  io.print_error("{name}: {recipe.options()}")
  save_both(
    options,
    sheet.draw(name, recipe.options(), made),
    () => key.draw(name, recipe.options(), made),
  )
}

// `recipe` has the set's seed, and the level and size for children who aren't given their own.
fn run_class(options: Options, recipe: Recipe, list: Path) -> u8 {
  // Nothing is written until the list has been found safe, and every puzzle has been made.
  claim before io.save_or_print(_, _) {
    would_overwrite returned false and class_set.make returned _
  }

  bytes = io.read(list) catch e {
    return io.report(1, "four-paints: couldn't read the list: {e}")
  }

  is_overwritten = would_overwrite(options, list) catch e {
    return io.report(1, "four-paints: couldn't tell whether the list would be overwritten: {e}")
  }

  if is_overwritten {
    return io.report(2, "four-paints: the sheets and the keys can't go to the list itself")
  }

  children = roster.parse(bytes, recipe.level, recipe.field_count) catch e {
    return io.report(2, "four-paints: the list is wrong: {e}")
  }

  set = class_set.make(recipe.seed, children) catch e {
    return match e {
      class_set.Repeat(repeat) => io.report(2, "four-paints: the list is wrong: {repeat}")
      class_set.NoChosenPuzzle(chosen) => report_no_puzzle(chosen.seed)
      maker.NoPuzzle(_) => report_no_puzzle(recipe.seed)
    }
  }

  io.print_error("Class: {recipe.options()}")
  for entry in set.entries {
    io.print_error("{entry.child.name}: {entry.farm_name}: {entry.recipe.options()}")
  }

  for entry in set.moved {
    who = "line {entry.child.line}, {entry.child.name}"
    what = "{entry.farm_name}: {entry.recipe.options()}"
    io.print_error("Moved by a line's seed: {who}, would have had {what}")
  }

  save_both(options, sheet.draw_set(set), () => key.draw_set(set))
}

fn would_overwrite(options: Options, list: Path) -> Bool {
  leads_to(options.out?.path() else standard_output, list)
    or (options.key is some(file) and leads_to(file.path(), list))
}

// A name that can't be followed isn't the list. Writing to it fails later, in the usual way.
fn leads_to(output: Path, list: Path) -> Bool {
  io.is_same_file(output, list) catch io.Error { reason: :not_folder | :denied | :invalid, .. } {
    false
  }
}

fn report_no_puzzle(seed: u64) -> u8 {
  io.report(1, "four-paints: found no puzzle for seed {seed}, so try another")
}

fn main() -> u8 {
  options = cli.read<Options>(program) catch e { return cli.report(e) }
  seed = options.seed else u64(Random.below(1_000_000))
  recipe = Recipe { seed, field_count: options.fields, level: options.level }
  if options.class is some(list) {
    run_class(options, recipe, list.path())
  } else {
    run_single(options, recipe)
  }
}
