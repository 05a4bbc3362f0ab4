// The terms that the claims in class_set.stet use. None of them calls that file's code.
part of class_set

// The entry is this child's, with the level and size asked for, and the child's seed if there's
// one.
spec fn suits(entry: Entry, child: Child) -> Bool {
  entry.child == child
    and entry.made.level == child.level
    and entry.made.farm.fields.size == child.field_count
    and entry.recipe.level == child.level
    and entry.recipe.field_count == child.field_count
    and (if child.seed is some(seed) { entry.recipe.seed == seed })
}

// Each child has one entry that suits, in the list's order.
pub spec fn serves(set: ClassSet, children: [Child]) -> Bool {
  set.entries.size == children.size
    and every at, entry in set.entries { suits(entry, children[at]) }
}

// The entry's options make the same farm name and the same puzzle by themselves.
spec fn follows_recipe(entry: Entry) -> Bool {
  entry.farm_name == names.farm_name(entry.recipe)
    and maker.make(entry.recipe) returns made
    and entry.made == made
}

// Each place that's filled has the right entry for its child, and none repeats an earlier one.
spec fn is_sound(places: [Entry?], children: [Child]) -> Bool {
  places.size <= children.size and every at, place in places {
    if place is some(entry) {
      suits(entry, children[at]) and follows_recipe(entry) and differs_from_all(entry, places[..at])
    }
  }
}

spec fn differs_from_all(entry: Entry, places: [Entry?]) -> Bool {
  every place in places {
    if place is some(other) {
      other.farm_name != entry.farm_name and other.made.farm.fields != entry.made.farm.fields
    }
  }
}

// Both children have a seed, and by themselves those make the same map or the same farm name.
spec fn choose_alike(a: Child, b: Child) -> Bool {
  a_seed = a.seed else return false
  b_seed = b.seed else return false
  first = Recipe { seed: a_seed, field_count: a.field_count, level: a.level }
  second = Recipe { seed: b_seed, field_count: b.field_count, level: b.level }
  names.farm_name(first) == names.farm_name(second)
    or (maker.make(first) returns one
      and maker.make(second) returns other
      and one.farm.fields == other.farm.fields)
}

// The generator of the child in place `at`, once it has offered this many seeds.
spec fn generator(set_seed: u64, at: Size, tries: Int) -> random.Rng {
  if tries <= 0 { return random.stream(set_seed, at) }
  var rng = generator(set_seed, at, tries - 1)
  _ = rng.below(seed_count)
  rng
}

spec fn offer(set_seed: u64, at: Size, tries: Int, child: Child) -> Recipe {
  var rng = generator(set_seed, at, tries)
  seed = rng.below(seed_count)
  Recipe { seed: u64(seed), field_count: child.field_count, level: child.level }
}

spec fn is_taken(recipe: Recipe, taken: [Entry?]) -> Bool {
  any place in taken {
    place is some(other)
      and (other.farm_name == names.farm_name(recipe)
        or (maker.make(recipe) returns made and other.made.farm.fields == made.farm.fields))
  }
}

spec data Tries { count: Int }  // A bare Int would stop at 64 bits.

// The entry has the first puzzle that's offered to place `at` whose map and farm name aren't taken.
spec fn is_first_free(entry: Entry, set_seed: u64, at: Size, taken: [Entry?]) -> Bool {
  follows_recipe(entry) and differs_from_all(entry, taken) and any tries: Tries {
    tries.count >= 0
      and entry.recipe == offer(set_seed, at, tries.count, entry.child)
      and every earlier in 0..tries.count {
        is_taken(offer(set_seed, at, earlier, entry.child), taken)
      }
  }
}

// `usual` is what each child with no seed would get if the other lines ruled nothing out.
spec fn is_usual(usual: [Entry?], set_seed: u64, entries: [Entry]) -> Bool {
  usual.size <= entries.size and every at, place in usual {
    if place is some(entry) {
      entries[at].child.seed is none
        and entry.child == entries[at].child
        and is_first_free(entry, set_seed, at, usual[..at])
    } else {
      entries[at].child.seed is not none
    }
  }
}

// Those of `usual` that aren't what their children got, in order.
spec fn not_given(usual: [Entry?], entries: [Entry]) -> [Entry] {
  place = usual.last() else return []
  at = usual.size - 1
  before = not_given(usual[..at], entries)
  if place is some(entry) and entries.get(at)?.recipe != entry.recipe {
    before + [entry]
  } else {
    before
  }
}

spec fn are_lost(lost: [Entry], set_seed: u64, entries: [Entry]) -> Bool {
  any usual: List<Entry?> {
    usual.size == entries.size
      and is_usual(usual, set_seed, entries)
      and lost == not_given(usual, entries)
  }
}
