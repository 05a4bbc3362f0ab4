// A slow model of which puzzle each child in a set gets. It uses none of class_set.stet.
import random
import /src/maker { Recipe }
import /src/names
import /src/roster

// The seed of the set's puzzle for a place in the list, after `tries` others were passed over.
pub fn offer(set_seed: u64, place: Int, tries: Int) -> u64 {
  var rng = random.stream(set_seed, place)
  for _ in 0..tries { _ = rng.below(1_000_000_000_000) }
  u64(rng.below(1_000_000_000_000))
}

// Each child with no seed takes the first offer that's like none of `ruled_out`, nor any that was
// taken before.
pub fn hand_out(set_seed: u64, children: [roster.Child], ruled_out: [Recipe]) -> List<Recipe> {
  var taken = ruled_out.map(recipe => (names.farm_name(recipe), maker.make(recipe).farm.fields))
  var given = List<Recipe>()
  for place, child in children {
    var tries = 0
    while given.size == place {
      seed = child.seed else offer(set_seed, place, tries)
      recipe = Recipe { seed, level: child.level, field_count: child.field_count }
      (name, map) = (names.farm_name(recipe), maker.make(recipe).farm.fields)
      if child.seed is not none {
        given.push(recipe)
      } else if taken.all(other => other.0 != name and other.1 != map) {
        given.push(recipe)
        taken.push((name, map))
      }

      tries += 1
    }
  }

  given
}
