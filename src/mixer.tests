import random { Rng }

fn random_ingredients(edit rng: Rng, known: [Odds], count: Int) -> List<Ingredient> {
  from known

  limit = if rng.below(4) == 0 { Int.max_value() >> rng.below(40) } else { 4 }
  var ingredients = List<Ingredient>()
  for _ in 0..count {
    ingredients.push(Ingredient {
      weight: 1 + rng.below(limit),
      odds: known[rng.below(known.size)],
    })
  }

  ingredients
}

test "a mixer agrees with plain mixing, whatever it mixed before" (seed: Int) {
  var rng = random.new(seed)
  outcome_count = [3, 20, 400][rng.below(3)]
  var mixer = Mixer(outcome_count)
  var known = List.filled_by(outcome_count, outcome => Odds.certain(u32(outcome)))
  for round in 0..12 {
    ingredients = if round < 4 {
      random_ingredients(edit rng, known[..outcome_count], outcome_count)
    } else {
      random_ingredients(edit rng, known.last_items(6), 1 + round % 3)
    }

    expected = odds.mix(ingredients)
    expect mixer.odds_of(ingredients) == expected
    if expected is some(mixed) { known.push(mixed) }
  }
}
