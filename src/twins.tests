fn certainties(count: Size = 3) -> Set<Odds> {
  Set.of(List.filled_by(count, outcome => Odds.certain(u32(outcome))))
}

fn recipe_of(terms: [(Int, Int)]) -> List<Term> {
  terms.map(((weight, odds_id)) => Term { weight, odds_id })
}

type Rows = List<(odds.Positive, u8)> where 1 <= it.size <= 6

test "a recipe has the hash of its flat odds" (rows: Rows) {
  var nested = certainties()
  recipe = recipe_of(rows.map(((weight, id)) => (Int(weight), Int(id % 3))))
  mixed = odds.mix(plan.ingredients_of(recipe, nested)) else return
  nested.add(mixed)
  prints = Fingerprints(nested)
  expect prints.hash(recipe, nested)
    == prints.hash(recipe_of([(1, try nested.position(mixed))]), nested)
}

test "weights that add up to the prime get the same hash as any others" {
  (nested, most) = (certainties(), Int.max_value())
  prints = Fingerprints(nested)
  expect prints.hash(recipe_of([(most, 1), (most - 57, 1)]), nested)
    == prints.hash(recipe_of([(1, 1)]), nested)
}

// By luck alone, about one pair of these 100,000 would collide.
test "different odds of small weights seldom have the same hash" {
  nested = certainties(200)
  prints = Fingerprints(nested)
  var hashes = List<u32>()
  for first in 0..nested.size {
    hashes.push(prints.hash(recipe_of([(1, first)]), nested))
    for second in 0..first {
      for (a, b) in [(1, 1), (1, 2), (2, 1), (1, 3), (3, 1)] {
        hashes.push(prints.hash(recipe_of([(a, first), (b, second)]), nested))
      }
    }
  }

  expect hashes.size - Set.of(hashes).size <= 8
}

test "recipes whose hashes collide are only twins if their odds are the same" {
  var twins = Twins(3)
  recipe = recipe_of([(2, 0), (4, 1)])
  for _ in 0..2 {
    expect not twins.are_same(recipe, () => recipe_of([(2, 0), (1, 1)]), 0, certainties())
    expect twins.are_same(recipe, () => recipe_of([(2, 1), (1, 0)]), 1, certainties())
    expect not twins.are_same(recipe, () => recipe_of([(1, 2)]), 2, certainties())
  }
}

test "sums and products are those of whole numbers, modulo the prime" (first: u64, second: u64) {
  (a, b) = (each(first % prime, prime - 1 - first % 99), each(second % prime, prime - 1))
  expect plus(a, b) == (i128(a) + b) % prime
  expect times(a, b) == a.mul_high(b).div_wide(a *% b, prime).1
}
