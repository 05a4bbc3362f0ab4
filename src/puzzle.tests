import random
import ./maps
import ./plots

test "a farm whose fields can't be forced has no puzzle" {
  var rng = random.new(1)
  expect try_puzzle(Farm.new(plots.staggered(each(0, 100))), each(Level.all), edit rng) is none
}

test "clearing keeps one answer, and for an easy puzzle, no clue that could go" (seed: u32) {
  neighbors = maps.bricks(4, 4)
  var rng = random.new(seed)
  painted = coloring.try_coloring(neighbors, edit rng) else return
  level = each(Level.all)
  clues = clear_fields(neighbors, painted, level, edit rng)
  expect maps.answers(neighbors, clues) == [painted]
  if level != :easy { return }

  for field, clue in clues {
    if clue is none { continue }
    var fewer = copy clues
    fewer[field] = none
    if solver.solve(neighbors, fewer) is some(solution) { expect solution.pair_count() > 0 }
  }
}
