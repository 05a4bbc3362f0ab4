// Children who all have the same name, and the puzzle that's quickest to make.
fn sams(count: Size) -> List<Child> {
  List.filled(count, Child { name: "Sam", level: :easy, field_count: 15 })
}

fn recipes(set: ClassSet) -> List<Recipe> { set.entries.map(entry => entry.recipe) }

test "each child gets a puzzle of the level and size asked for, which its recipe makes again" {
  children = roster.parse("Ada, easy, 18\nBen\nChloe, hard", :medium, 30)
  set = make(7, children)
  expect set.entries.map(entry => entry.child) == children
  expect set.entries.map(entry => (entry.made.level, entry.made.farm.fields.size))
    == [(:easy, 18), (:medium, 30), (:hard, 30)]
  for entry in set.entries {
    expect maker.make(entry.recipe) == entry.made
    expect names.farm_name(entry.recipe) == entry.farm_name
  }
}

// Left to chance, seven in ten such classes would have two farms with one name.
test "forty children get forty names and forty maps" {
  entries = make(u64(each(1..5)), sams(40)).entries
  expect Set.of(entries.map(entry => entry.farm_name)).size == 40
  expect Set.of(entries.map(entry => entry.made.farm.fields)).size == 40
  expect entries.all(entry => names.farm_name(entry.recipe) == entry.farm_name)
}

test "a name or a map that's taken is passed over" {
  child = sams(1)[0]
  [other, first] = make(1, sams(2)).entries else panic("there are two children")
  taken = each(Entry { ..other, farm_name: first.farm_name }, Entry { ..other, made: first.made })
  second = make_entry(1, child, [taken])
  expect second.farm_name != first.farm_name and second.made.farm != first.made.farm
}

test "adding children at the end leaves the earlier puzzles alone" {
  expect make(3, sams(40)).entries[..25] == make(3, sams(25)).entries
}

test "a child's name has no say in the puzzle" {
  renamed = sams(3).map(child => Child { ..child, name: "Ada" })
  expect recipes(make(3, renamed)) == recipes(make(3, sams(3)))
}

test "sets from seeds that are close share no puzzle" {
  seeds: List<u64> = [0, 1, 2, 3, u64.max_value()]
  maps = seeds.flat_map(seed => make(seed, sams(10)).entries.map(entry => entry.made.farm.fields))
  expect Set.of(maps).size == 50
}
