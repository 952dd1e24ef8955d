import random

// Returns the odds of a flat table, whose outcomes are the positions of its weights.
fn flat(weights: [Int]) -> Odds {
  var shares = List<Share>()
  for outcome, ways in weights {
    if ways > 0 { shares.push(Share { outcome: u32(outcome), ways }) }
  }

  normalize(weights.sum(), shares)
}

fn ingredients_of(tables: [(Int, Odds)]) -> List<Ingredient> {
  var ingredients = List<Ingredient>()
  for (weight, odds) in tables { ingredients.push(Ingredient { weight, odds }) }
  ingredients
}

fn mixed(tables: [(Int, Odds)]) -> Odds? { mix(ingredients_of(tables)) }

test "odds are reduced, and sorted by chance and then by outcome" {
  odds = flat([10, 0, 30, 10])
  expect odds.total == 5
  expect odds.shares.map(share => (Int(share.outcome), Int(share.ways))) == [(2, 3), (0, 1), (3, 1)]
}

test "an outcome that's reached in two ways gets the sum of both chances" {
  // The second has 1/3 * 1/2 + 2/3 * 1/5 = 9/30.
  expect mixed([(1, flat([1, 1])), (2, flat([0, 1, 4]))]) == flat([5, 9, 16])
}

test "the largest denominator is accepted, and the next is refused" {
  most = Int.max_value()
  expect mixed([(1, flat([1])), (most - 1, flat([0, 1]))]) == flat([1, most - 1])
  expect mixed([(1, flat([1])), (most, flat([0, 1]))]) is none
}

test "chances that each fit are refused if their common denominator doesn't" {
  expect mixed([(1, flat([1, 1 << 40])), (1, flat([0, 0, 3, 1 << 40]))]) is none
}

test "large numbers that cancel aren't refused" {
  most = Int.max_value()
  expect mixed([
    (most, flat([1, most - 1])),
    (most, flat([1, most - 2])),
    (most, flat([most - 1, 1])),
    (most, flat([most - 2, 1])),
  ]) == flat([1, 1])
}

type Small = Int where 1 <= it <= 60
type SmallTables = List<(Small, Small, u8, u8)> where 1 <= it.size <= 5

test "both ways of mixing agree" (rows: SmallTables) {
  tables = rows.map(((weight, a, b, c)) => (Int(weight), flat([Int(b), a, c])))
  ingredients = ingredients_of(tables)
  expect mix_small(ingredients) is some(odds) and mix_large(ingredients) == odds
}

// Returns whether the fractions fit.
fn expect_exact_verdict(tables: [(Int, Odds)]) -> Bool {
  ingredients = ingredients_of(tables)
  exact = mix_large(ingredients)
  expect overflow.is_certain(ingredients, large_total_weight(ingredients)) == (exact is none)
  expect mix(ingredients) == exact
  exact is not none
}

fn any_size(edit rng: random.Rng) -> Int { 1 + rng.below(1 << rng.below(62)) }

// Seventy pairs of opposite tables, which together give each of two outcomes half the time.
fn opposites(edit rng: random.Rng) -> List<(Int, Odds)> {
  var tables = List<(Int, Odds)>()
  for _ in 0..70 {
    (a, b) = (any_size(edit rng), any_size(edit rng))
    tables.append([(1, flat([a, b])), (1, flat([b, a]))])
  }

  tables
}

test "estimates refuse just what exact sums do" (seed: Int) {
  var rng = random.new(seed), tables = opposites(edit rng)
  tables.truncate([0, 139, 140, 140][rng.below(4)])
  for _ in 0..4 {
    tables.push(
      (any_size(edit rng), flat(List.filled_by(1 + rng.below(4), _ => any_size(edit rng))))
    )
    rng.shuffle(edit tables)
    _ = expect_exact_verdict(tables)
  }
}

test "estimates tell the largest denominators from the next, after vast sums" (seed: Int) {
  var rng = random.new(seed), tables = opposites(edit rng)
  (weight, excess) = (any_size(edit rng), rng.below(5) - 2)
  tables.push((1, flat([0, 0, 1])))
  tables.push((weight, flat([1])))
  tables.push((Int.max_value() - 141 - weight + excess, flat([0, 1])))
  rng.shuffle(edit tables)
  expect expect_exact_verdict(tables) == (excess <= 0)
}

test "a chance that's too near 1/2 for estimates is still refused" {
  var rng = random.new(1), tables = opposites(edit rng)

  // This is the fifth difference of 1/n, which is about 2^-365.
  for step, weight in [1, 5, 10, 10, 5, 1] {
    rest = (1 << 62) + step
    tables.push((weight, flat(if step % 2 == 0 { [1, rest] } else { [rest, 1] })))
  }

  ingredients = ingredients_of(tables)
  expect not overflow.is_certain(ingredients, large_total_weight(ingredients))
  expect mix(ingredients) is none
}
