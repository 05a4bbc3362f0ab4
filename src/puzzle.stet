// Makes a puzzle from a farm, by painting it and then clearing all the fields that can be worked
// out again.
import random { Rng }
import ./coloring
import ./farm { Farm, have_common_side }
import ./paints { Neighbors, Paint, has_no_clash }
import ./solver { Solution, Step, completes }

// A level sets how many of the key's steps use a pair.
pub table Level | fewest_pairs: Size | most_pairs: Size {
  easy          | 0                  | 0
  medium        | 1                  | 2
  hard          | 3                  | 6
}

const colorings_tried = 100  // The best of these leaves about a third of the fields as clues.

pub type Puzzle {
  pub readonly farm: Farm,
  pub readonly neighbors: Neighbors,
  pub readonly level: Level,
  pub readonly clues: List<Paint?>,
  pub readonly solution: Solution,
}
  // The puzzle's neighbors are the fields that share a border on the page.
  claim @neighbors.of.size == @farm.fields.size
  claim every a in 0..@farm.fields.size {
    every b in 0..a {
      @neighbors.of[a].has(b) == have_common_side(@farm.fields[a], @farm.fields[b])
    }
  }

  // The answer is right, and the key reaches it with no guessing.
  claim completes(@neighbors, @clues, @solution.answer)
  claim solver.is_in_order(@neighbors, @clues, @solution.steps)
  claim solver.after(@clues, @solution.steps) == @solution.answer

  // The key uses a pair only when no field can be painted by elimination.
  claim solver.uses_pairs_last(@neighbors, @clues, @solution.steps)

  // Most fields are blank.
  claim 2 * @clues.count(clue => clue is none) > @clues.size

  // It's as hard as its level says. These numbers are the README's, so that a slip in Level's
  // table can't change the claim too.
  claim match @level {
    :easy => @solution.pair_count() == 0
    :medium => 1 <= @solution.pair_count() <= 2
    :hard => 3 <= @solution.pair_count() <= 6
  }

  // There's an easy way in.
  claim @solution.steps.first() is some(opening) and opening.pair is none

// A child who keeps the rules is never marked wrong by the key.
pub proof fn has_one_answer(puzzle: Puzzle, attempt: [Paint?]) {
  require completes(puzzle.neighbors, puzzle.clues, attempt)
  claim attempt == puzzle.solution.answer

  solver.leaves_no_choice(puzzle.neighbors, puzzle.clues, puzzle.solution.steps, attempt)
}

// A medium or a hard puzzle is no easy one in disguise. Elimination alone leaves a field blank,
// whichever order a child tries.
pub proof fn only_easy_needs_no_pair(puzzle: Puzzle, attempt: [Step]) {
  require puzzle.level != :easy, solver.is_in_order(puzzle.neighbors, puzzle.clues, attempt)
  require every step in attempt { step.pair is none }
  claim solver.after(puzzle.clues, attempt).has(none)

  (steps, answer) = (puzzle.solution.steps, puzzle.solution.answer)
  solver.pair_is_needed(puzzle.neighbors, puzzle.clues, steps, answer, attempt)
}

// The key never shows one paint on both sides of a border.
pub proof fn borders_never_match(puzzle: Puzzle, a: Size, b: Size) {
  require a < puzzle.farm.fields.size, b < puzzle.farm.fields.size, a != b
  require have_common_side(puzzle.farm.fields[a], puzzle.farm.fields[b])
  claim puzzle.solution.answer[a] != puzzle.solution.answer[b]
}

// Fields that only meet at a point are never held to differ.
pub proof fn a_point_is_no_border(puzzle: Puzzle, a: Size, b: Size) {
  require a < puzzle.farm.fields.size, puzzle.neighbors.of[a].has(b)
  claim farm.meet_at_two_corners(puzzle.farm.fields[a], puzzle.farm.fields[b])

  farm.border_has_two_ends(puzzle.farm, a, b)
}

// Returns the puzzle with the fewest clues out of several, or none if none of them suits the level.
pub fn try_puzzle(land: Farm, level: Level, edit rng: Rng) -> Puzzle? {
  claim if result is some(puzzle) { puzzle.farm == land and puzzle.level == level }

  neighbors = land.neighbors()
  var best: Puzzle? = none
  for _ in 0..colorings_tried {
    painted = coloring.try_coloring(neighbors, edit rng) else continue
    clues = clear_fields(neighbors, painted, level, edit rng)
    solution = solver.solve(neighbors, clues) else panic("clearing keeps it solvable")

    if 2 * blank_count(clues) <= clues.size { continue }
    if not (level.fewest_pairs <= solution.pair_count() <= level.most_pairs) { continue }
    if not (solution.steps.first() is some(opening) and opening.pair is none) { continue }
    if best is some(rival) and blank_count(rival.clues) >= blank_count(clues) { continue }
    best = Puzzle { farm: land, neighbors, level, clues, solution }
  }

  best
}

fn blank_count(clues: [Paint?]) -> Size { clues.count(clue => clue is none) }

// Clears each field in a random order, unless the rest would then be too hard for the level.
fn clear_fields(
  neighbors: Neighbors,
  take clues: List<Paint?>,
  level: Level,
  edit rng: Rng,
) -> List<Paint?> {
  proved require has_no_clash(neighbors, clues)
  claim has_no_clash(neighbors, result)

  var order = List.filled_by(clues.size, field => Size(field))
  rng.shuffle(edit order)
  for field in order {
    var fewer = copy clues
    fewer[field] = none
    if solver.solve(neighbors, fewer) is some(solution)
        and solution.pair_count() <= level.most_pairs {
      clues = fewer
    }
  }

  clues
}
