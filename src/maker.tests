import ./full_page
import ./maps
import ./paints { Paint }
import ./plots
import ./reader
import ./reader/borders

test "makes a puzzle at the smallest, the usual and the largest size" {
  field_count = each(15, 30, 80)
  made = make(Recipe { seed: 7, field_count, level: each(Level.all) })
  expect made.farm.fields.size == field_count
  expect plots.fit_together(made.farm.fields)
}

test "trying every paint in every field finds just the key's answer" {
  made = make(Recipe { seed: u64(each(0..8)), field_count: 20, level: each(Level.all) })
  expect maps.answers(made.neighbors, made.clues) == [made.solution.answer]
}

test "a farm is thrown away if five sides have come to meet at a corner" {
  // The first farm from this seed is like that, and is clear in every other way.
  made = make(Recipe { seed: 462156, field_count: 70, level: :medium })
  expect plots.most_sides_meeting(made.farm.fields) <= 4
}

test "the seed decides the puzzle" {
  recipe = Recipe { seed: 1, field_count: 20, level: :medium }
  expect make(recipe).farm.fields == make(recipe).farm.fields
  expect make(recipe).clues == make(recipe).clues
  expect make(recipe).farm.fields != make(Recipe { ..recipe, seed: 2 }).farm.fields
}

// The proofs take neighbors to be fields with a whole side in common. The reader takes them to be
// fields whose outlines run along each other at all, as a child would.
test "a clear farm has no holes, and has the neighbors that it seems to" (
  count: FieldCount,
  seed: u64,
) {
  var rng = random.new(seed)
  var fields = dividing.divide(count, edit rng)
  mending.mend(edit fields)
  land = Farm.new(fields) catch farm.Flaw(_) { return }
  expect plots.fit_together(land.fields)

  page = full_page.draw("", "", [full_page.map(land, List<Paint?>.filled(count, none), [])]).xml()
  expect borders.neighbors(reader.patches(page)).of == land.neighbors().of
}
