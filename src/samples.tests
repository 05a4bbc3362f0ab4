// The puzzles and pages that the tests of the sheet and the key look at.
import ./key
import ./maker { FieldCount, Recipe }
import ./puzzle { Level, Puzzle }
import ./sheet

pub fn sample(level: Level, field_count: FieldCount = 20, seed: u64 = 1) -> Puzzle {
  maker.make(Recipe { seed, field_count, level })
}

// The options have a digit, so that a test can tell if a sheet shows them.
const name = "Test Farm"
const options = "--seed 1"

pub fn sheet_of(made: Puzzle) -> Text { sheet.draw(name, options, made) }
pub fn key_of(made: Puzzle) -> Text { key.draw(name, options, made) }
