// Makes a puzzle for each child in a class, with no two alike.
import random
import ./maker { Recipe }
import ./names
import ./puzzle { Puzzle }
import ./roster { Child }

part proofs/class_set

// A child's seed is short enough to type, and long enough that two sets hardly ever share one.
const seed_count = 1_000_000_000_000

// What one child gets. The sheet and the key are both drawn from it.
pub data Entry { child: Child, recipe: Recipe, farm_name: Text, made: Puzzle }

pub type ClassSet {
  pub readonly entries: List<Entry>,
  pub readonly lost: List<Entry>,  // what each child who was moved by a line's seed would have had
}
  // No two children get the same map or the same farm name.
  claim every at, entry in @entries {
    every other in @entries[..at] {
      entry.made.farm.fields != other.made.farm.fields and entry.farm_name != other.farm_name
    }
  }

// Two lines have chosen puzzles that can't be in one set.
pub type Repeat = map(line: Int, earlier_line: Int) | farm_name(line: Int, earlier_line: Int)

Repeat is Shown {
  fn text(self) -> LogLine {
    match self {
      :map(line, earlier_line) => "line {line}: the map is the same as on line {earlier_line}, and each child needs a different one"
      :farm_name(line, earlier_line) => "line {line}: the farm name is the same as on line {earlier_line}, and each child needs a different one"
    }
  }
}

// A line's own seed makes no puzzle, so another seed for the set wouldn't help.
pub data NoChosenPuzzle { seed: u64 }

pub fn make(seed: u64, children: [Child]) -> ClassSet {
  claim if succeeds { serves(result, children) }

  // A child's options make the same farm name and the same puzzle by themselves.
  claim if succeeds {
    every entry in result.entries {
      entry.farm_name == names.farm_name(entry.recipe) and entry.made == maker.make(entry.recipe)
    }
  }

  // Just the children who were moved are listed, each with the puzzle that they'd have had.
  claim if succeeds { are_lost(result.lost, seed, result.entries) }

  // A list is only refused for a repeat if two of its lines really choose one.
  claim if fails Repeat(_) {
    any at, child in children {
      any other in children[..at] { choose_alike(child, other) }
    }
  }

  // A chosen puzzle can't give way to another, so all of those are made first.
  var places = List<Entry?>()
  for at, child in children {
    invariant places.size == at and is_sound(places, children)
    invariant every done in 0..at { (places[done] is none) == (children[done].seed is none) }

    places.push(if child.seed is some(own) { chosen_entry(own, child, places) } else { none })
  }

  for at, child in children {
    invariant places.size == children.size and is_sound(places, children)

    // The only places that are still empty are those that this loop has yet to fill.
    invariant every other, place in places {
      if place is none { other >= at and children[other].seed is none }
    }

    if child.seed is none { places[at] = random_entry(seed, at, child, places) }
  }

  entries = places.map(place => place else panic("every child has a puzzle by now"))
  lost = find_lost(seed, entries)
  ClassSet { entries, lost }
}

// Hands out the set's puzzles again as if no line ruled any out, and returns those that differ from
// what their children got.
fn find_lost(set_seed: u64, entries: [Entry]) -> List<Entry> {
  proved require every entry in entries { suits(entry, entry.child) and follows_recipe(entry) }
  claim if succeeds { are_lost(result, set_seed, entries) }

  var usual = List<Entry?>(), lost = List<Entry>()
  for at, entry in entries {
    invariant usual.size == at and is_usual(usual, set_seed, entries)
    invariant lost == not_given(usual, entries)

    if entry.child.seed is not none {
      usual.push(none)
      continue
    }

    instead = random_entry(set_seed, at, entry.child, usual, known: entry)
    if instead.recipe != entry.recipe { lost.push(instead) }
    usual.push(instead)
  }

  lost
}

// Makes the entry of a child whose line has `seed`, or fails if it repeats one that's taken.
fn chosen_entry(seed: u64, child: Child, taken: [Entry?]) -> Entry {
  proved require child.seed == seed
  claim if succeeds { suits(result, child) and differs_from_all(result, taken) }
  claim if succeeds { follows_recipe(result) }

  recipe = Recipe { seed, field_count: child.field_count, level: child.level }
  farm_name = names.farm_name(recipe)
  made = maker.make(recipe) catch maker.NoPuzzle(_) { fail NoChosenPuzzle { seed } }

  for place in taken {
    other = place else continue
    if other.made.farm.fields == made.farm.fields { fail Repeat.map(child.line, other.child.line) }
    if other.farm_name == farm_name { fail Repeat.farm_name(child.line, other.child.line) }
  }

  Entry { child, recipe, farm_name, made }
}

// Makes the entry of the child in place `at`, who has no seed. Only the chosen puzzles and those
// before it are taken, so more children with no seed can be added at the end.
//
// A farm whose name is taken is dropped and not renamed, since its options have to make it again.
// At most 39 of the 640 names are taken, so this seldom needs a second try.
//
// `known` only saves making its puzzle a second time, which is slow.
fn random_entry(
  set_seed: u64,
  at: Size,
  child: Child,
  taken: [Entry?],
  known: Entry? = none,
) -> Entry {
  proved require child.seed is none
  proved require if known is some(entry) { suits(entry, child) and follows_recipe(entry) }
  claim if succeeds { suits(result, child) and differs_from_all(result, taken) }
  claim if succeeds { is_first_free(result, set_seed, at, taken) }

  var rng = random.stream(set_seed, at)
  spec var tries = 0
  loop {
    invariant tries >= 0 and identical(rng, generator(set_seed, at, tries))
    invariant every earlier in 0..tries { is_taken(offer(set_seed, at, earlier, child), taken) }

    seed = u64(rng.below(seed_count))
    spec tries += 1
    recipe = Recipe { seed, field_count: child.field_count, level: child.level }

    // This names the number of tries that `is_first_free` asks for.
    prove recipe == offer(set_seed, at, Tries { count: tries - 1 }.count, child)
    farm_name = names.farm_name(recipe)
    if taken.any(place => place is some(other) and other.farm_name == farm_name) { continue }

    made = if known is some(same) and same.recipe == recipe {
      same.made
    } else {
      maker.make(recipe)
    }

    if taken.any(place => place is some(other) and other.made.farm.fields == made.farm.fields) {
      continue
    }

    return Entry { child, recipe, farm_name, made }
  }
}
