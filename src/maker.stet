// Goes from a seed to a finished puzzle.
import random
import ./dividing
import ./farm { Farm }
import ./mending
import ./puzzle { Level, Puzzle }

// A smaller farm seldom has a hard puzzle, and a larger one can't keep its borders clear on a page.
pub type FieldCount = Int where 15 <= it <= 80, "must be from 15 to 80"

// The same recipe always makes the same puzzle.
pub data Recipe { seed: u64, field_count: FieldCount, level: Level }

// The options that make this puzzle again.
pub fn Recipe.options(self) -> Text {
  "--seed {@seed} --fields {@field_count} --level {@level.name}"
}

// The rarest puzzle is a hard one with 15 fields, which about one farm in 150 has.
const farms_tried = 10_000

pub type NoPuzzle {}

pub fn make(recipe: Recipe) -> Puzzle {
  claim if succeeds { result.level == recipe.level }
  claim if succeeds { result.farm.fields.size == recipe.field_count }

  var rng = random.new(recipe.seed)
  for _ in 0..farms_tried {
    var fields = dividing.divide(recipe.field_count, edit rng)
    mending.mend(edit fields)
    land = Farm.new(fields) catch farm.Flaw(_) { continue }
    if puzzle.try_puzzle(land, recipe.level, edit rng) is some(made) { return made }
  }

  fail NoPuzzle {}
}
