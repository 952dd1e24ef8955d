// Returns the odds of a flat table, whose outcomes are the positions of its weights.
fn flat(weights: [Int]) -> Odds {
  var shares = List<Share>()
  for outcome, ways in weights {
    if ways > 0 { shares.push(Share { outcome: u32(outcome), ways }) }
  }

  normalize(weights.sum(), shares)
}

fn ingredients_of(tables: [(Int, Odds)]) -> List<Ingredient> {
  var ingredients = List<Ingredient>()
  for (weight, odds) in tables { ingredients.push(Ingredient { weight, odds }) }
  ingredients
}

fn mixed(tables: [(Int, Odds)]) -> Odds? { mix(ingredients_of(tables)) }

test "odds are reduced, and sorted by chance and then by outcome" {
  odds = flat([10, 0, 30, 10])
  expect odds.total == 5
  expect odds.shares.map(share => (Int(share.outcome), Int(share.ways))) == [(2, 3), (0, 1), (3, 1)]
}

test "an outcome that's reached in two ways gets the sum of both chances" {
  // The second has 1/3 * 1/2 + 2/3 * 1/5 = 9/30.
  expect mixed([(1, flat([1, 1])), (2, flat([0, 1, 4]))]) == flat([5, 9, 16])
}

test "the largest denominator is accepted, and the next is refused" {
  most = Int.max_value()
  expect mixed([(1, flat([1])), (most - 1, flat([0, 1]))]) == flat([1, most - 1])
  expect mixed([(1, flat([1])), (most, flat([0, 1]))]) is none
}

test "chances that each fit are refused if their common denominator doesn't" {
  expect mixed([(1, flat([1, 1 << 40])), (1, flat([0, 0, 3, 1 << 40]))]) is none
}

test "large numbers that cancel aren't refused" {
  most = Int.max_value()
  expect mixed([
    (most, flat([1, most - 1])),
    (most, flat([1, most - 2])),
    (most, flat([most - 1, 1])),
    (most, flat([most - 2, 1])),
  ]) == flat([1, 1])
}

type Small = Int where 1 <= it <= 60
type SmallTables = List<(Small, Small, u8, u8)> where 1 <= it.size <= 5

test "both ways of mixing agree" (rows: SmallTables) {
  tables = rows.map(((weight, a, b, c)) => (Int(weight), flat([Int(b), a, c])))
  ingredients = ingredients_of(tables)
  expect mix_small(ingredients) is some(odds) and mix_large(ingredients) == odds
}
