// Why each way of mixing gives the weighted mean.

part of odds

// An outcome's numerator, once the ingredients are over one denominator.
pub spec fn pooled_ways(ingredients: [Ingredient], outcome: Outcome, common: Int) -> Int {
  ingredients.sum(ingredient => ingredient.weighted_ways(outcome, common))
}

pub proof fn pooled_ways_are_the_mean(ingredients: [Ingredient], outcome: Outcome, common: Int) {
  require ingredients.size > 0, common > 0
  require every ingredient in ingredients { common % ingredient.odds.total == 0 }
  claim is_mean(
    rows_for(ingredients, outcome),
    pooled_ways(ingredients, outcome, common),
    ingredients.sum(ingredient => ingredient.weight) * common,
  )

  rows = rows_for(ingredients, outcome)
  prove mean.pooled(rows, common) == pooled_ways(ingredients, outcome, common)
  mean.pooling_gives_the_mean(rows, common)
}

proof fn weights_are_the_same(ingredients: [Ingredient], outcome: Outcome) {
  require ingredients.size > 0
  claim mean.total_weight(rows_for(ingredients, outcome))
    == ingredients.sum(ingredient => ingredient.weight)
  claim ingredients.sum(ingredient => ingredient.weight) > 0
}

proof fn weighted_mean_is_a_mix(odds: Odds, ingredients: [Ingredient], common: Int) {
  require ingredients.size > 0, is_weighted_mean(odds, ingredients, common)
  claim odds.is_mix_of(ingredients)

  total = ingredients.sum(ingredient => ingredient.weight) * common
  prove every outcome: Outcome {
    is_mean(rows_for(ingredients, outcome), ways_of(odds.shares, outcome), odds.total)
  } by {
    pooled_ways_are_the_mean(ingredients, outcome, common)
    mean.there_is_one_mean(
      rows_for(ingredients, outcome),
      pooled_ways(ingredients, outcome, common),
      total,
      ways_of(odds.shares, outcome),
      odds.total,
    )
  }
}

// Returns a numerator and a denominator.
spec fn sum_in(sums: Map<Outcome, Fraction>, outcome: Outcome) -> (Int, Int) {
  claim result.1 > 0

  if sums.get(outcome) is some(sum) { (sum.top(), sum.bottom()) } else { (0, 1) }
}

spec fn has_sum(sums: Map<Outcome, Fraction>, outcome: Outcome, rows: [Weighted]) -> Bool {
  adds_up_to(rows, sum_in(sums, outcome).0, sum_in(sums, outcome).1)
}

// Says whether the later fraction is the earlier one plus `added / total`.
spec fn has_grown(earlier: (Int, Int), later: (Int, Int), added: Int, total: Int) -> Bool {
  opaque

  (earlier.0 * total + added * earlier.1) * later.1 == later.0 * (earlier.1 * total)
}

proof fn equal_fractions_add_alike(
  a: (Int, Int),
  b: (Int, Int),
  added: (Int, Int),
  ways: Int,
  total: Int,
) {
  require added.1 > 0, added.0 * total == ways * added.1
  require b.0 * (a.1 * added.1) == (a.0 * added.1 + added.0 * a.1) * b.1
  claim has_grown(a, b, ways, total)
}

proof fn growth_adds_up(
  a: (Int, Int),
  b: (Int, Int),
  c: (Int, Int),
  first: Int,
  second: Int,
  total: Int,
) {
  require b.1 > 0, has_grown(a, b, first, total), has_grown(b, c, second, total)
  claim has_grown(a, c, first + second, total)
}

proof fn one_more_ingredient(
  ingredients: [Ingredient],
  outcome: Outcome,
  earlier: Map<Outcome, Fraction>,
  later: Map<Outcome, Fraction>,
) {
  require ingredients.last() is some(last)
    and has_grown(
      sum_in(earlier, outcome),
      sum_in(later, outcome),
      last.weight * ways_of(last.odds.shares, outcome),
      last.odds.total,
    )
  require has_sum(earlier, outcome, rows_for(ingredients[..ingredients.size - 1], outcome))
  claim has_sum(later, outcome, rows_for(ingredients, outcome))

  (rows, a, b) = (rows_for(ingredients, outcome), sum_in(earlier, outcome), sum_in(later, outcome))
  mean.one_more_row(rows, a.0, a.1, b.0, b.1)
}

proof fn quotient_is_the_mean(
  ingredients: [Ingredient],
  outcome: Outcome,
  sum: Fraction,
  chance: Chance,
) {
  require ingredients.size > 0, adds_up_to(rows_for(ingredients, outcome), sum.top(), sum.bottom())
  require chance.equals(sum.top(), sum.bottom() * ingredients.sum(ingredient => ingredient.weight))
  claim is_mean(rows_for(ingredients, outcome), chance.numerator, chance.denominator)
}

pub proof fn only_share_has_all_the_ways(shares: [Share], index: Int) {
  require 0 <= index < shares.size
  require every other, share in shares { other == index or share.outcome != shares[index].outcome }
  claim ways_of(shares, shares[index].outcome) == shares[index].ways
}

proof fn chances_make_a_mix(
  ingredients: [Ingredient],
  sums: Map<Outcome, Fraction>,
  chances: [Chance],
  shares: [Share],
  total: Int,
) {
  require total > 0, chances.size == sums.size, shares.size == sums.size, ingredients.size > 0
  require every outcome: Outcome { has_sum(sums, outcome, rows_for(ingredients, outcome)) }
  require every number, chance in chances {
    is_mean(rows_for(ingredients, sums.key_at(number)), chance.numerator, chance.denominator)
      and total % chance.denominator == 0
      and shares[number].outcome == sums.key_at(number)
      and shares[number].ways == total / chance.denominator * chance.numerator
  }

  claim every outcome: Outcome {
    is_mean(rows_for(ingredients, outcome), ways_of(shares, outcome), total)
  } by {
    rows = rows_for(ingredients, outcome)
    if sums.position(outcome) is some(number) {
      only_share_has_all_the_ways(shares, number)
      mean.there_is_one_mean(
        rows,
        chances[number].numerator,
        chances[number].denominator,
        shares[number].ways,
        total,
      )
    } else {
      weights_are_the_same(ingredients, outcome)
    }
  }
}
