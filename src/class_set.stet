// Makes a puzzle for each child in a class, with no two alike.
import random
import ./maker { Recipe }
import ./names
import ./puzzle { Puzzle }
import ./roster { Child }

// A child's seed is short enough to type, and long enough that two sets hardly ever share one.
const seed_count = 1_000_000_000_000

// What one child gets. The sheet and the key are both drawn from it.
pub data Entry { child: Child, recipe: Recipe, farm_name: Text, made: Puzzle }

pub type ClassSet { pub readonly entries: List<Entry> }
  // No two children get the same map or the same farm name.
  claim every at, entry in @entries {
    every other in @entries[..at] {
      entry.made.farm.fields != other.made.farm.fields and entry.farm_name != other.farm_name
    }
  }

// Each child has one entry, in the list's order, with a puzzle of the level and size asked for.
pub spec fn serves(set: ClassSet, children: [Child]) -> Bool {
  set.entries.size == children.size and every at, entry in set.entries {
    entry.child == children[at]
      and entry.made.level == children[at].level
      and entry.made.farm.fields.size == children[at].field_count
  }
}

pub fn make(seed: u64, children: [Child]) -> ClassSet {
  claim if succeeds { serves(result, children) }

  // A child's options make the same farm name and the same puzzle by themselves.
  claim if succeeds {
    every entry in result.entries {
      entry.farm_name == names.farm_name(entry.recipe) and entry.made == maker.make(entry.recipe)
    }
  }

  var entries = List<Entry>()
  for child in children { entries.push(make_entry(seed, child, entries)) }
  ClassSet { entries }
}

// Makes the next child's entry. It looks only at those before, so more can be added at the end.
//
// A farm whose name is taken is dropped and not renamed, since its options have to make it again.
// At most 39 of the 640 names are taken, so this seldom needs a second try.
fn make_entry(set_seed: u64, child: Child, earlier: [Entry]) -> Entry {
  claim if succeeds {
    result.child == child
      and result.made.level == child.level
      and result.made.farm.fields.size == child.field_count
  }

  claim if succeeds {
    result.farm_name == names.farm_name(result.recipe) and result.made == maker.make(result.recipe)
  }

  claim if succeeds {
    every other in earlier {
      other.farm_name != result.farm_name and other.made.farm.fields != result.made.farm.fields
    }
  }

  var rng = random.stream(set_seed, earlier.size)
  loop {
    seed = u64(rng.below(seed_count))
    recipe = Recipe { seed, field_count: child.field_count, level: child.level }
    farm_name = names.farm_name(recipe)
    if earlier.any(other => other.farm_name == farm_name) { continue }

    made = maker.make(recipe)
    if earlier.any(other => other.made.farm.fields == made.farm.fields) { continue }
    return Entry { child, recipe, farm_name, made }
  }
}
