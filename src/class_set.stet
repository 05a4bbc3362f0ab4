// Makes a puzzle for each child in a class, with no two alike.
import random
import ./maker { Recipe }
import ./names
import ./puzzle { Puzzle }
import ./roster { Child }

// A child's seed is short enough to type, and long enough that two sets hardly ever share one.
const seed_count = 1_000_000_000_000

// What one child gets. The sheet and the key are both drawn from it.
pub data Entry { child: Child, recipe: Recipe, farm_name: Text, made: Puzzle }

pub type ClassSet { pub readonly entries: List<Entry> }
  // No two children get the same map or the same farm name.
  claim every at, entry in @entries {
    every other in @entries[..at] {
      entry.made.farm.fields != other.made.farm.fields and entry.farm_name != other.farm_name
    }
  }

// Two lines have chosen puzzles that can't be in one set.
pub type Repeat = map(line: Int, earlier_line: Int) | farm_name(line: Int, earlier_line: Int)

Repeat is Shown {
  fn text(self) -> LogLine {
    match self {
      :map(line, earlier_line) => "line {line}: the map is the same as on line {earlier_line}, and each child needs a different one"
      :farm_name(line, earlier_line) => "line {line}: the farm name is the same as on line {earlier_line}, and each child needs a different one"
    }
  }
}

// A line's own seed makes no puzzle, so another seed for the set wouldn't help.
pub data NoChosenPuzzle { seed: u64 }

// Each child has one entry, in the list's order, with a puzzle of the level and size asked for.
pub spec fn serves(set: ClassSet, children: [Child]) -> Bool {
  set.entries.size == children.size and every at, entry in set.entries {
    entry.child == children[at]
      and entry.made.level == children[at].level
      and entry.made.farm.fields.size == children[at].field_count
  }
}

pub fn make(seed: u64, children: [Child]) -> ClassSet {
  claim if succeeds { serves(result, children) }

  // A child's options make the same farm name and the same puzzle by themselves.
  claim if succeeds {
    every entry in result.entries {
      entry.farm_name == names.farm_name(entry.recipe) and entry.made == maker.make(entry.recipe)
    }
  }

  // A chosen puzzle can't give way to another, so all of those are made first.
  var places = List<Entry?>()
  for child in children {
    places.push(if child.seed is some(own) { chosen_entry(own, child, places) } else { none })
  }

  for at, child in children {
    if child.seed is none { places[at] = random_entry(seed, at, child, places) }
  }

  ClassSet { entries: places.map(place => place else panic("every child has a puzzle by now")) }
}

// Makes the entry of a child whose line has `seed`, or fails if it repeats one that's taken.
fn chosen_entry(seed: u64, child: Child, taken: [Entry?]) -> Entry {
  recipe = Recipe { seed, field_count: child.field_count, level: child.level }
  farm_name = names.farm_name(recipe)
  made = maker.make(recipe) catch maker.NoPuzzle(_) { fail NoChosenPuzzle { seed } }

  for place in taken {
    other = place else continue
    if other.made.farm.fields == made.farm.fields { fail Repeat.map(child.line, other.child.line) }
    if other.farm_name == farm_name { fail Repeat.farm_name(child.line, other.child.line) }
  }

  Entry { child, recipe, farm_name, made }
}

// Makes the entry of the child in place `at`, who has no seed. Only the chosen puzzles and those
// before it are taken, so more children with no seed can be added at the end.
//
// A farm whose name is taken is dropped and not renamed, since its options have to make it again.
// At most 39 of the 640 names are taken, so this seldom needs a second try.
fn random_entry(set_seed: u64, at: Size, child: Child, taken: [Entry?]) -> Entry {
  claim if succeeds {
    result.child == child
      and result.made.level == child.level
      and result.made.farm.fields.size == child.field_count
  }

  claim if succeeds {
    result.farm_name == names.farm_name(result.recipe) and result.made == maker.make(result.recipe)
  }

  claim if succeeds {
    every place in taken {
      if place is some(other) {
        other.farm_name != result.farm_name and other.made.farm.fields != result.made.farm.fields
      }
    }
  }

  var rng = random.stream(set_seed, at)
  loop {
    seed = u64(rng.below(seed_count))
    recipe = Recipe { seed, field_count: child.field_count, level: child.level }
    farm_name = names.farm_name(recipe)
    if taken.any(place => place is some(other) and other.farm_name == farm_name) { continue }

    made = maker.make(recipe)
    if taken.any(place => place is some(other) and other.made.farm.fields == made.farm.fields) {
      continue
    }

    return Entry { child, recipe, farm_name, made }
  }
}
