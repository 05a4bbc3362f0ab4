// The command, which reads the options and writes the pages. No other module uses a port.
import cli
import io
import ./key
import ./maker { FieldCount, Recipe }
import ./names
import ./puzzle { Level }
import ./sheet

const program = "four-paints"

// Makes a map-coloring puzzle as an SVG sheet, and its key.
data Options {
  fields: FieldCount = 30,  // how many fields the farm has, from 15 to 80
  level: Level = :medium,   // easy needs only elimination, and the others need pairs too
  seed: u64?,               // which puzzle to make, if not a new one
  out: cli.File?,           // save the sheet here, and don't print it
  key: cli.File?,           // save the answer here, with the fields numbered in a solving order
}

Options is cli.Cli {
  fields as "-n --fields",
  level as "-l --level",
  seed as "-s --seed",
  out as "-o --out",
  key as "-k --key"
}

// The sheet is drawn from a puzzle of the size and the level that were asked for.
claim before sheet.draw(_, _, made) {
  any cli.read<Options>(_, _, _, _, _) returned options {
    made.level == options.level and made.farm.fields.size == options.fields
  }
}

// The key is drawn from the same puzzle as the sheet.
claim before key.draw(_, _, made) {
  any sheet.draw(_, _, drawn) returned _ { drawn == made }
}

const standard_output: Path = "/dev/stdout"

// Returns the names of where the sheet went. Standard output may be the very file that `out` names,
// which can only be seen before the save replaces it.
fn save_sheet(out: Path?, svg: Str) -> List<Path> {
  var places: List<Path> = [out else standard_output]
  if out is some(path) and io.is_same_file(path, standard_output) { places.push(standard_output) }
  io.save_or_print(out, add => add(svg))
  places
}

type SameFile {}

SameFile is Shown {
  fn text(self) -> LogLine { "--key is the same file as the sheet" }
}

// Call this after the sheet is saved, since only a file that exists can be known by another name.
fn save_key(path: Path, sheet_places: [Path], svg: Str) {
  if sheet_places.any(place => io.is_same_file(path, place)) { fail SameFile {} }
  io.save_or_print(path, add => add(svg))
}

fn main() -> u8 {
  options = cli.read<Options>(program) catch e { return cli.report(e) }
  seed = options.seed else u64(Random.below(1_000_000))
  recipe = Recipe { seed, field_count: options.fields, level: options.level }
  made = maker.make(recipe) catch maker.NoPuzzle(_) {
    return io.report(1, "four-paints: found no puzzle for seed {seed}, so try another")
  }

  // The options come first, so that if a sheet gets out and its key doesn't, it can be made again.
  name = names.farm_name(recipe)
  io.print_error("{name}: {recipe.options()}")

  sheet_places = save_sheet(options.out?.path(), sheet.draw(name, recipe.options(), made)) catch e {
    return io.report(1, "four-paints: couldn't write the sheet: {e}")
  }

  if options.key is some(file) {
    save_key(file.path(), sheet_places, key.draw(name, recipe.options(), made)) catch e {
      return io.report(1, "four-paints: couldn't write the key: {e}")
    }
  }

  0
}
