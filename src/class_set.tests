import ./puzzle { Level }

// Children who all have the same name, and the puzzle that's quickest to make.
fn sams(count: Size) -> List<Child> {
  List.filled_by(count, at => Child { line: at + 1, name: "Sam", level: :easy, field_count: 15 })
}

fn recipes(set: ClassSet) -> List<Recipe> { set.entries.map(entry => entry.recipe) }

test "each child gets a puzzle of the level and size asked for, which its recipe makes again" {
  children = roster.parse("Ada, easy, 18\nBen\nChloe, hard", :medium, 30)
  set = make(7, children)
  expect set.entries.map(entry => entry.child) == children
  expect set.entries.map(entry => (entry.made.level, entry.made.farm.fields.size))
    == [(:easy, 18), (:medium, 30), (:hard, 30)]
  for entry in set.entries {
    expect maker.make(entry.recipe) == entry.made
    expect names.farm_name(entry.recipe) == entry.farm_name
  }
}

// Left to chance, seven in ten such classes would have two farms with one name.
test "forty children get forty names and forty maps" {
  entries = make(u64(each(1..5)), sams(40)).entries
  expect Set.of(entries.map(entry => entry.farm_name)).size == 40
  expect Set.of(entries.map(entry => entry.made.farm.fields)).size == 40
  expect entries.all(entry => names.farm_name(entry.recipe) == entry.farm_name)
}

test "a name or a map that's taken is passed over" {
  child = sams(1)[0]
  [other, first] = make(1, sams(2)).entries else panic("there are two children")
  taken = each(Entry { ..other, farm_name: first.farm_name }, Entry { ..other, made: first.made })
  var cache = PuzzleCache.new()
  second = first_free_entry(1, 1, child, [taken], edit cache)
  expect second.farm_name != first.farm_name and second.made.farm != first.made.farm
}

test "adding children at the end leaves the earlier puzzles alone" {
  expect make(3, sams(40)).entries[..25] == make(3, sams(25)).entries
}

test "a child's name has no say in the puzzle" {
  renamed = sams(3).map(child => Child { ..child, name: "Ada" })
  expect recipes(make(3, renamed)) == recipes(make(3, sams(3)))
}

test "sets from seeds that are close share no puzzle" {
  seeds: List<u64> = [0, 1, 2, 3, u64.max_value()]
  maps = seeds.flat_map(seed => make(seed, sams(10)).entries.map(entry => entry.made.farm.fields))
  expect Set.of(maps).size == 50
}

// These were recorded before a line could have a seed.
test "a list with no seeds makes the set that it always has" {
  recorded: List<u64> = [
    702921833158, 271697411743, 420448614880, 255025609152, 419360200254, 948407059934,
    910813182830, 27861011059, 563562864300, 835494012731, 112482784001, 548385986737, 95342791500,
    401764730983, 550406732934, 811189320484, 429185064259, 295416974082, 810560234896,
    493659784851, 652725797730, 234366510864, 388811379187, 650292908629, 313796593958,
    819124647812, 134160731481, 215587360594, 361182832823, 332319827031, 566303870746,
    827519270832, 622608491877, 193251929790, 334640233362, 209780441544, 799240310211,
    588647314353, 881096668587, 504622270593,
  ]
  expect recipes(make(1, sams(40))).map(recipe => recipe.seed) == recorded

  // Some child's first farm name was taken, so this covers a second try too.
  expect recorded != List.filled_by(40, place => u64(random.stream(1, place).below(seed_count)))
}

// A class with a line for each of these seeds, levels and sizes.
fn choosers(choices: [Recipe]) -> List<Child> {
  List.filled_by(choices.size, at => {
    Recipe { seed, level, field_count } = choices[at]
    Child { line: at + 1, name: "Sam", level, field_count, seed }
  })
}

fn small(seed: u64, level: Level) -> Recipe { Recipe { seed, level, field_count: 18 } }

test "a child with a seed gets its puzzle, and the others keep theirs" {
  (set_seed, at) = (u64(each(1, 2)), each(0..3))
  recipe = Recipe { seed: each(u64(0), u64.max_value()), level: :easy, field_count: 15 }
  var children = sams(3), expected = make(set_seed, children).entries
  children[at].seed = recipe.seed
  expected[at] = Entry {
    child: children[at],
    recipe,
    farm_name: names.farm_name(recipe),
    made: maker.make(recipe),
  }

  expect make(set_seed, children).entries == expected
}

test "a child with no seed gives way to a line that chooses the same puzzle, before or after" {
  (chooser, other) = each((0, 2), (2, 0))
  usual = recipes(make(1, sams(3)))
  var children = sams(3)
  children[chooser].seed = usual[other].seed
  given = recipes(make(1, children))
  expect given[chooser] == usual[other] and given[other] != usual[other] and given[1] == usual[1]
}

test "two lines can't choose one puzzle" {
  children = choosers([small(7, :easy), small(8, :easy), small(7, :easy)])
  expect make(1, children) fails Repeat.map(3, 1)
}

test "two lines can't choose one map under different farm names" {
  (first, second) = (small(27, :easy), small(27, :medium))
  expect names.farm_name(first) != names.farm_name(second)
  expect make(1, choosers([first, second])) fails Repeat.map(2, 1)
}

test "two lines can't choose one farm name for different maps" {
  (first, second) = (small(4, :easy), small(57, :medium))
  expect maker.make(first).farm != maker.make(second).farm
  expect make(1, choosers([first, second])) fails Repeat.farm_name(2, 1)
}

test "two lines may have one seed, if it makes different farms for them" {
  choices = [small(7, :easy), Recipe { seed: 7, level: :easy, field_count: 19 }]
  expect recipes(make(1, choosers(choices))) == choices
}

// Some of these share a map or a farm name with each other, or with a puzzle from the set's seed.
type Choice = no_seed | seed_27 | seed_14 | seed_22 | first_childs | second_childs | third_childs
type Line { choice: Choice, is_easy: Bool }
type Lines = List<Line> where it.size <= 5

fn is_alike(a: Recipe, b: Recipe) -> Bool {
  names.farm_name(a) == names.farm_name(b) or maker.make(a).farm.fields == maker.make(b).farm.fields
}

test "any mix of lines gets what it chose and no repeat, unless two choices are alike" (
  lines: Lines,
) {
  usual = recipes(make(1, sams(3)))
  children = List.filled_by(lines.size, at => {
    seed: u64? = match lines[at].choice {
      :no_seed => none
      :seed_27 => 27
      :seed_14 => 14
      :seed_22 => 22
      :first_childs => usual[0].seed
      :second_childs => usual[1].seed
      :third_childs => usual[2].seed
    }

    level: Level = if lines[at].is_easy { :easy } else { :medium }
    Child { line: at + 1, name: "Sam", level, field_count: 18, seed }
  })

  chosen = children.filter_map(child => child.seed.map(seed => small(seed, child.level)))
  var has_clash = false
  for at, recipe in chosen {
    has_clash = has_clash or chosen[..at].any(other => is_alike(recipe, other))
  }

  entries = make(1, children).entries catch Repeat(_) {
    expect has_clash
    return
  }

  expect not has_clash and entries.map(entry => entry.child) == children
  expect entries.filter(entry => entry.child.seed is not none).map(entry => entry.recipe) == chosen
  expect Set.of(entries.map(entry => entry.farm_name)).size == children.size
  expect Set.of(entries.map(entry => entry.made.farm.fields)).size == children.size
}
