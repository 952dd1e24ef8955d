import random
import ../tests/plain { PlainGame }
import ./flatten { flatten_nested }
import ./parse { parse }

// Each recipe is compared with all the earlier ones that have its hash, so those mustn't pile up.
test "odds are listed once or else refused, however large and however spelled" (seed: Int) {
  var rng = random.new(seed), text = "regions r\nlevels 1-5\n"
  for pool in 0..3 {
    text.add("helper p{pool}\n1 gem\n{rng.below(Int.max_value() >> rng.below(63))} item{pool}\n")
  }

  weights = List.filled_by(1 + rng.below(3), _ => 1 + rng.below(1 << rng.below(58)))
  for factor in 1..=2 {
    text.add("table t{factor}\n")
    for pool, weight in weights { text.add("{factor * weight}+{weight}/level @p{pool}\n") }
  }

  world = parse(text)
  flat = flatten_nested(world)
  recipes = Recipes(world, [3, 4], flat) catch _ {
    expect PlainGame(text) fails :fractions_too_large(_)
    return
  }

  expect recipes.encoded.count() == 1
}

fn colliding_weights(nested: Set<Odds>) -> (Int, Int) {
  prints = Fingerprints(nested)
  var weights = Map<u32, Int>()
  for weight in 1 << 20..1 << 21 {
    hash = prints.hash([Term { weight, odds_id: 1 }, Term { weight: 1, odds_id: 0 }], nested)
    if weights.get(hash) is some(earlier) { return (earlier, weight) }
    weights[hash] = weight
  }

  panic("some of a million 32-bit hashes collide")
}

test "different odds are both listed, even if their hashes collide" {
  (first, second) = colliding_weights(Set.of([Odds.certain(0), Odds.certain(1)]))
  world =
    parse("regions r\nlevels 1\ntable t\n{first} gem\n1 nothing\ntable u\n{second} gem\n1 nothing")
  expect Recipes(world, [0, 1], flatten_nested(world)).encoded.count() == 2
}
