// Remembers each puzzle that it makes, since making one is slow.
import ./maker { Recipe }
import ./puzzle { Puzzle }

pub type PuzzleCache { puzzles: Map<Recipe, Puzzle> }
  claim every recipe, kept in @puzzles { is_made_by(kept, recipe) }

// The puzzle is the one that the recipe makes, so it has the recipe's level and size.
pub spec fn is_made_by(given: Puzzle, recipe: Recipe) -> Bool {
  maker.make(recipe) returns made
    and given == made
    and given.level == recipe.level
    and given.farm.fields.size == recipe.field_count
}

pub fn PuzzleCache.new() -> PuzzleCache { PuzzleCache { puzzles: Map() } }

pub fn PuzzleCache.make(edit self, recipe: Recipe) -> Puzzle {
  claim if succeeds { is_made_by(result, recipe) }

  if @puzzles.get(recipe) is some(kept) { return kept }
  made = maker.make(recipe)
  @puzzles[recipe] = made
  made
}
