// Paints a whole farm at random.
import random { Rng }
import ./paints { Neighbors, Paint, has_no_clash }

// Returns a paint for each field, or none if the random choices led to a dead end. Starting again
// is quicker than backtracking, which can take very long to undo an early mistake.
//
// The field with the fewest free paints goes first. That avoids most dead ends, and it favors
// colorings in which many fields are forced, which need fewer clues.
pub fn try_coloring(neighbors: Neighbors, edit rng: Rng) -> List<Paint?>? {
  claim if result is some(painted) { has_no_clash(neighbors, painted) }

  var painted = List<Paint?>.filled(neighbors.of.size, none)
  var waiting = List.filled_by(neighbors.of.size, field => Size(field))
  rng.shuffle(edit waiting)

  while waiting.find_min_by(field => neighbors.free_paints(painted, field).size) is some(at) {
    field = waiting.remove(at)
    painted[field] = try rng.choice(neighbors.free_paints(painted, field))
  }

  painted
}
