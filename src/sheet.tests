import ./maker { Recipe }
import ./maps
import ./puzzle { Level }
import ./reader

test "what's drawn has clear borders, few clues and one answer" {
  made = maker.make(Recipe {
    seed: u64(each(0..4)),
    field_count: each(15, 30, 80),
    level: each(Level.all),
  })

  fields = reader.patches(draw("Test Farm", "--seed 1", made))
  clues = fields.map(field => field.paint)
  expect 2 * clues.count(clue => clue is not none) < fields.size
  expect maps.answers(reader.neighbors(fields), clues) == [made.solution.answer]
}

// This carries what's proved about a farm's borders and gaps over to the paper.
test "the farm is drawn corner for corner, at full size, with nothing on top" {
  made = maker.make(Recipe { seed: 2, field_count: each(15, 80), level: :easy })
  page = draw("Test Farm", "--seed 1", made)
  expect reader.patches(page).map(field => field.corners) == made.farm.fields.map(field => {
    field.corners.map(corner => (F64(50 + corner.x), F64(220 + corner.y)))
  })

  expect reader.labels(page).is_empty()
}

test "it has no numbers, and explains pairs only if they're needed" {
  level = each(Level.all)
  made = maker.make(Recipe { seed: 1, field_count: 20, level })
  text = reader.texts(draw("Test Farm", "--seed 1", made)).join(" ")
  expect text.starts_with("Test Farm")
  expect not text.bytes.any(byte => byte.is_digit())
  expect text.contains("the same two paints") == (level != :easy)
}
