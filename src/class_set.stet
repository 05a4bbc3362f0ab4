// Makes a puzzle for each child in a class, with no two alike.
import random
import ./maker { Recipe }
import ./names
import ./puzzle { Puzzle }
import ./puzzle_cache { PuzzleCache }
import ./roster { Child }

part proofs/class_set

// A child's seed is short enough to type, and long enough that two sets hardly ever share one.
const seed_count = 1_000_000_000_000

// What one child gets. The sheet and the key are both drawn from it.
pub data Entry { child: Child, recipe: Recipe, farm_name: Text, made: Puzzle }

pub type ClassSet {
  pub readonly entries: List<Entry>,
  pub readonly moved: List<Entry>,  // what each child who was moved would have had
}
  // No two children get the same map or the same farm name.
  claim every at, entry in @entries {
    every other in @entries[..at] {
      entry.made.farm.fields != other.made.farm.fields and entry.farm_name != other.farm_name
    }
  }

// Two lines have chosen puzzles that can't be in one set.
pub type Repeat = map(line: Int, earlier_line: Int) | farm_name(line: Int, earlier_line: Int)

Repeat is Shown {
  fn text(self) -> LogLine {
    match self {
      :map(line, earlier_line) => "line {line}: the map is the same as on line {earlier_line}, and each child needs a different one"
      :farm_name(line, earlier_line) => "line {line}: the farm name is the same as on line {earlier_line}, and each child needs a different one"
    }
  }
}

// A line's own seed makes no puzzle, so another seed for the set wouldn't help.
pub data NoChosenPuzzle { seed: u64 }

pub fn make(seed: u64, children: [Child]) -> ClassSet {
  claim if succeeds { serves(result, children) }

  // A child's options make the same farm name and the same puzzle by themselves.
  claim if succeeds {
    every entry in result.entries {
      entry.farm_name == names.farm_name(entry.recipe) and entry.made == maker.make(entry.recipe)
    }
  }

  // Just the children who were moved are listed, each with the puzzle that they'd have had.
  claim if succeeds { are_moved(result.moved, seed, children, result.entries) }

  // A list is only refused for a repeat if two of its lines really choose one.
  claim if fails Repeat(_) { has_repeat(children) }

  // A chosen puzzle can't give way to another, so all of those are made first.
  var cache = PuzzleCache.new()
  chosen = chosen_entries(children, edit cache)
  entries = hand_out(seed, children, edit cache, ruled_out: chosen)

  // A child is moved who would get another puzzle if the chosen ones ruled nothing out.
  usual = hand_out(seed, children, edit cache, ruled_out: [])
  var moved = List<Entry>()
  for at, entry in usual {
    invariant moved == moved_among(usual[..at], entries)

    if entry.recipe != entries[at].recipe { moved.push(entry) }
  }

  ClassSet { entries, moved }
}

// Makes the entries of the children whose lines have seeds, or fails if one repeats another.
fn chosen_entries(children: [Child], edit cache: PuzzleCache) -> List<Entry> {
  claim if succeeds { are_chosen(result, children) and not has_repeat(children) }
  claim if fails Repeat(_) { has_repeat(children) }

  var chosen = List<Entry>()
  for at, child in children {
    invariant are_chosen(chosen, children[..at]) and not has_repeat(children[..at])

    seed = child.seed else continue
    entry = make_entry(child, seed, edit cache) catch maker.NoPuzzle(_) {
      fail NoChosenPuzzle { seed }
    }

    if find_repeat(entry, chosen) is some(repeat) { fail repeat }
    chosen.push(entry)
  }

  chosen
}

// Makes each child's entry. A child with no seed gets nothing that's ruled out, or that went to an
// earlier child with no seed. So more such children can be added at the end, and change no other.
fn hand_out(
  set_seed: u64,
  children: [Child],
  edit cache: PuzzleCache,
  ruled_out: [Entry],
) -> List<Entry> {
  claim if succeeds {
    result.size == children.size and is_handed_out(result, set_seed, children, ruled_out)
  }

  var entries = List<Entry>(), taken = copy ruled_out
  for at, child in children {
    invariant entries.size == at and is_handed_out(entries, set_seed, children, ruled_out)
    invariant taken == ruled_out + unchosen(entries)

    if child.seed is some(seed) {
      entries.push(make_entry(child, seed, edit cache))
    } else {
      entry = first_free_entry(set_seed, at, child, taken, edit cache)
      entries.push(entry)
      taken.push(entry)
    }
  }

  entries
}

// Tries the seeds that the set offers to the child in place `at`, until one repeats nothing.
//
// A farm whose name is taken is dropped and not renamed, since its options have to make it again.
// At most 39 of the 640 names are taken, so this seldom needs a second try.
fn first_free_entry(
  set_seed: u64,
  at: Size,
  child: Child,
  taken: [Entry],
  edit cache: PuzzleCache,
) -> Entry {
  proved require child.seed is none
  claim if succeeds {
    suits(result, child) and is_first_free(result, set_seed, at, taken)
  }

  var rng = random.stream(set_seed, at)
  spec var tries = 0
  loop {
    invariant tries >= 0 and identical(rng, generator(set_seed, at, tries))
    invariant every earlier in 0..tries { is_taken(offer(set_seed, at, earlier, child), taken) }

    seed = u64(rng.below(seed_count))
    spec tries += 1

    // This names the number of tries that `is_first_free` asks for.
    prove recipe_for(child, seed) == offer(set_seed, at, Tries { count: tries - 1 }.count, child)

    // A name is quick to find, so this saves making a puzzle that would be dropped.
    farm_name = names.farm_name(recipe_for(child, seed))
    if taken.any(other => other.farm_name == farm_name) { continue }

    entry = make_entry(child, seed, edit cache)
    if find_repeat(entry, taken) is none { return entry }
  }
}

fn recipe_for(child: Child, seed: u64) -> Recipe {
  Recipe { seed, field_count: child.field_count, level: child.level }
}

fn make_entry(child: Child, seed: u64, edit cache: PuzzleCache) -> Entry {
  proved require child.seed is none or child.seed == seed
  claim if succeeds { suits(result, child) and follows_recipe(result) }
  claim if succeeds { result.recipe.seed == seed }

  recipe = recipe_for(child, seed)
  Entry { child, recipe, farm_name: names.farm_name(recipe), made: cache.make(recipe) }
}

// Finds the first of `others` that has the entry's map or its farm name.
fn find_repeat(entry: Entry, others: [Entry]) -> Repeat? {
  claim (result is none) == differs_from_all(entry, others)

  for other in others {
    (line, earlier_line) = (entry.child.line, other.child.line)
    if other.made.farm.fields == entry.made.farm.fields { return :map(line, earlier_line) }
    if other.farm_name == entry.farm_name { return :farm_name(line, earlier_line) }
  }

  none
}
