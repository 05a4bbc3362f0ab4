// Names a farm, so that a sheet can be matched to its key without a number.
import random
import ./maker { Recipe }

const first_words = """
  Apple Badger Barley Bluebell Bramble Buttercup Cherry Clover Cowslip Cuckoo Daisy Duckling
  Foxglove Gooseberry Hazel Hedgehog Heron Honey Kestrel Maple Nettle Otter Poppy Primrose Pumpkin
  Robin Rowan Sparrow Thistle Turnip Walnut Willow
  """

const second_words = """
  Bank Bridge Brook Corner Dale End Gate Grove Hill Hollow Lane Marsh Meadow Mill Pond Ridge
  Spring Valley Well Wood
  """

pub fn farm_name(recipe: Recipe) -> Text {
  var rng = random.stream(recipe.seed, 1000 * Int(recipe.level) + recipe.field_count)
  "{pick(first_words, edit rng)} {pick(second_words, edit rng)} Farm"
}

fn pick(words: Str, edit rng: random.Rng) -> Text {
  choices = words.words().list()
  choices[rng.below(choices.size)]
}
