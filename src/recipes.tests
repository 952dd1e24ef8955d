import random
import ../tests/plain { PlainGame }
import ./flatten { flatten_nested }
import ./parse { parse }

// Each recipe is compared with all the earlier ones that have its hash, so those mustn't pile up.
test "odds are listed once or else refused, however large and however spelled" (seed: Int) {
  var rng = random.new(seed), text = "regions r\nlevels 1-5\n"
  for pool in 0..3 {
    text.add("helper p{pool}\n1 gem\n{rng.below(Int.max_value() >> rng.below(63))} item{pool}\n")
  }

  weights = List.filled_by(1 + rng.below(3), _ => 1 + rng.below(1 << rng.below(58)))
  for factor in 1..=2 {
    text.add("table t{factor}\n")
    for pool, weight in weights { text.add("{factor * weight}+{weight}/level @p{pool}\n") }
  }

  world = parse(text)
  flat = flatten_nested(world)
  recipes = Recipes(world, [3, 4], flat) catch _ {
    expect PlainGame(text) fails :fractions_too_large(_)
    return
  }

  expect recipes.encoded.count() == 1
}
