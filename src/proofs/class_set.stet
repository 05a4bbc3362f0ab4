// The terms that the claims in class_set.stet use. None of them calls that file's code.
part of class_set

// The entry is this child's, with the level and size asked for, and the child's seed if there's
// one.
spec fn suits(entry: Entry, child: Child) -> Bool {
  entry.child == child
    and entry.made.level == child.level
    and entry.made.farm.fields.size == child.field_count
    and entry.recipe.level == child.level
    and entry.recipe.field_count == child.field_count
    and (if child.seed is some(seed) { entry.recipe.seed == seed })
}

// Each child has one entry that suits, in the list's order.
pub spec fn serves(set: ClassSet, children: [Child]) -> Bool {
  set.entries.size == children.size
    and every at, entry in set.entries { suits(entry, children[at]) }
}

// The entry's options make the same farm name and the same puzzle by themselves.
spec fn follows_recipe(entry: Entry) -> Bool {
  entry.farm_name == names.farm_name(entry.recipe)
    and maker.make(entry.recipe) returns made
    and entry.made == made
}

spec fn differs_from_all(entry: Entry, others: [Entry]) -> Bool {
  every other in others {
    other.farm_name != entry.farm_name and other.made.farm.fields != entry.made.farm.fields
  }
}

// Both children have a seed, and by themselves those make the same map or the same farm name.
spec fn choose_alike(a: Child, b: Child) -> Bool {
  a_seed = a.seed else return false
  b_seed = b.seed else return false
  first = Recipe { seed: a_seed, field_count: a.field_count, level: a.level }
  second = Recipe { seed: b_seed, field_count: b.field_count, level: b.level }
  names.farm_name(first) == names.farm_name(second)
    or (maker.make(first) returns one
      and maker.make(second) returns other
      and one.farm.fields == other.farm.fields)
}

spec fn has_repeat(children: [Child]) -> Bool {
  any at, child in children {
    any other in children[..at] { choose_alike(child, other) }
  }
}

// `chosen` has an entry for each child with a seed, and no others.
spec fn are_chosen(chosen: [Entry], children: [Child]) -> Bool {
  has_no_others = every entry in chosen {
    children.has(entry.child)
      and entry.child.seed is not none
      and suits(entry, entry.child)
      and follows_recipe(entry)
  }

  has_no_others and every child in children {
    if child.seed is not none {
      any entry in chosen { entry.child == child }
    }
  }
}

// The generator of the child in place `at`, once it has offered this many seeds.
spec fn generator(set_seed: u64, at: Size, tries: Int) -> random.Rng {
  if tries <= 0 { return random.stream(set_seed, at) }
  var rng = generator(set_seed, at, tries - 1)
  _ = rng.below(seed_count)
  rng
}

spec fn offer(set_seed: u64, at: Size, tries: Int, child: Child) -> Recipe {
  var rng = generator(set_seed, at, tries)
  seed = rng.below(seed_count)
  Recipe { seed: u64(seed), field_count: child.field_count, level: child.level }
}

spec fn is_taken(recipe: Recipe, taken: [Entry]) -> Bool {
  any other in taken {
    other.farm_name == names.farm_name(recipe)
      or (maker.make(recipe) returns made and other.made.farm.fields == made.farm.fields)
  }
}

spec data Tries { count: Int }  // A bare Int would stop at 64 bits.

// The entry has the first puzzle that's offered to place `at` whose map and farm name aren't taken.
spec fn is_first_free(entry: Entry, set_seed: u64, at: Size, taken: [Entry]) -> Bool {
  follows_recipe(entry) and differs_from_all(entry, taken) and any tries: Tries {
    tries.count >= 0
      and entry.recipe == offer(set_seed, at, tries.count, entry.child)
      and every earlier in 0..tries.count {
        is_taken(offer(set_seed, at, earlier, entry.child), taken)
      }
  }
}

// The entries of the children who have no seed.
spec fn unchosen(entries: [Entry]) -> [Entry] { entries.filter(entry => entry.child.seed is none) }

// The entries suit the first children. Each with no seed has the first puzzle that's free of those
// that are ruled out, and of those that went to earlier children with no seed.
spec fn is_handed_out(
  entries: [Entry],
  set_seed: u64,
  children: [Child],
  ruled_out: [Entry],
) -> Bool {
  entries.size <= children.size and every at, entry in entries {
    suits(entry, children[at])
      and follows_recipe(entry)
      and if entry.child.seed is none {
        is_first_free(entry, set_seed, at, ruled_out + unchosen(entries[..at]))
      }
  }
}

// Those of `usual` that aren't what their children got, in order.
spec fn moved_among(usual: [Entry], entries: [Entry]) -> [Entry] {
  entry = usual.last() else return []
  at = usual.size - 1
  before = moved_among(usual[..at], entries)
  if entries.get(at)?.recipe != entry.recipe { before + [entry] } else { before }
}

// `moved` has what the children would get if nothing were ruled out, wherever they got another.
spec fn are_moved(moved: [Entry], set_seed: u64, children: [Child], entries: [Entry]) -> Bool {
  any usual: List<Entry> {
    usual.size == children.size
      and is_handed_out(usual, set_seed, children, [])
      and moved == moved_among(usual, entries)
  }
}
