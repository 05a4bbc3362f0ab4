import ./puzzle { Level }

test "no name is longer than the one that the key is tested with" {
  name = "{each(first_words.words().list())} {each(second_words.words().list())} Farm"
  expect name.size <= "Gooseberry Meadow Farm".size
}

test "the seed, the size and the level each have a say in the name" {
  recipe = Recipe { seed: 1, field_count: 30, level: :medium }
  expect farm_name(Recipe { ..recipe, seed: 2 }) != farm_name(recipe)
  expect farm_name(Recipe { ..recipe, field_count: 31 }) != farm_name(recipe)
  expect farm_name(Recipe { ..recipe, level: Level.hard }) != farm_name(recipe)
}
