// Flat, exact odds, and how weights mix several of them into one.
//
// mixer.stet does most of the mixing, and calls `mix` when 64 bits overflow.

part proofs/odds

import big { Nat }
import ./chance { Chance }
import ./fraction { Fraction }
import ./mean { Weighted, adds_up_to, is_mean }
import ./overflow

// An item's number, or `nothing`.
pub type Outcome = u32

pub const nothing: Outcome = 0

pub type Positive = Int where it > 0

pub data Share { outcome: Outcome, ways: Positive }

// Each outcome has the chance `ways / total`, and one that can't happen has no share. The fractions
// are reduced together, and the shares are sorted, likeliest first and then by outcome. So the same
// odds are always `==`, however they were arrived at.
pub data Odds { total: Positive, shares: List<Share> }
  where shares.sum(share => share.ways) == total

pub fn Odds.certain(outcome: Outcome) -> Odds {
  Odds { total: 1, shares: [Share { outcome, ways: 1 }] }
}

// Some odds have no common denominator that fits in an Int.
pub data TooLarge {}

pub data Ingredient { weight: Positive, odds: read Odds }

// Lists each ingredient's weight, and its chance of one outcome.
pub spec fn rows_for(ingredients: [Ingredient], outcome: Outcome) -> [Weighted] {
  ingredients.map(ingredient => Weighted {
    weight: ingredient.weight,
    ways: ways_of(ingredient.odds.shares, outcome),
    total: ingredient.odds.total,
  })
}

pub spec fn Odds.is_mix_of(self, ingredients: [Ingredient]) -> Bool {
  every outcome: Outcome {
    is_mean(rows_for(ingredients, outcome), ways_of(@shares, outcome), @total)
  }
}

// Returns the odds of picking an ingredient by weight and then drawing from it, or none if their
// lowest common denominator doesn't fit in an Int.
pub fn mix(ingredients: [Ingredient]) -> Odds? {
  require not ingredients.is_empty()
  claim if result is some(odds) { odds.is_mix_of(ingredients) }

  if mix_small(ingredients) is some(mixed) { return mixed }
  if is_wide(ingredients) and overflow.is_certain(ingredients, large_total_weight(ingredients)) {
    return none
  }

  mix_large(ingredients)
}

// Exact sums are quick with a few ingredients or few shares, so estimates would only slow those.
fn is_wide(ingredients: [Ingredient]) -> Bool {
  ingredients.size > 8 and ingredients.sum(ingredient => ingredient.odds.shares.size) > 256
}

// Puts everything over one denominator and then reduces it. Returns none if that overflows before
// it's reduced.
fn mix_small(ingredients: [Ingredient]) -> Odds? {
  claim if result is some(odds) { odds.is_mix_of(ingredients) }
  claim if result is some(odds) {
    any multiple: Int { is_weighted_mean(odds, ingredients, multiple) }
  }

  var common = 1, total_weight = 0
  for index, ingredient in ingredients {
    invariant common > 0 and every done in ingredients[..index] { common % done.odds.total == 0 }
    invariant total_weight == ingredients[..index].sum(done => done.weight)

    common = try checked_lcm(common, ingredient.odds.total)
    total_weight = try total_weight.checked_add(ingredient.weight)
  }

  // The shares add up to this total, so none of them can overflow.
  total = try total_weight.checked_mul(common)
  mixed = normalize(total, pool(ingredients, common))
  prove is_weighted_mean(mixed, ingredients, common)
  proof weighted_mean_is_a_mix(mixed, ingredients, common)
  mixed
}

// Each outcome's chance is the sum of each ingredient's weight times its chance there, divided by
// the total weight. To say so in whole numbers, both sides are multiplied by a common denominator.
spec fn is_weighted_mean(odds: Odds, ingredients: [Ingredient], common: Int) -> Bool {
  total_weight = ingredients.sum(ingredient => ingredient.weight)
  common > 0
    and every ingredient in ingredients { common % ingredient.odds.total == 0 }
    and every outcome: Outcome {
      ways_of(odds.shares, outcome) * (total_weight * common)
        == ingredients.sum(ingredient => ingredient.weighted_ways(outcome, common)) * odds.total
    }
}

// Lists all the ingredients' shares, with each ingredient's scaled to add up to `weight * common`.
fn pool(ingredients: [Ingredient], common: Positive) -> List<Share> {
  claim every outcome: Outcome {
    ways_of(result, outcome)
      == ingredients.sum(ingredient => ingredient.weighted_ways(outcome, common))
  }

  var shares = List<Share>()
  for ingredient in ingredients {
    shares.append(
      scaled(ingredient.odds.shares, common / ingredient.odds.total * ingredient.weight)
    )
  }

  shares
}

// The weight times the outcome's chance, as a numerator over `common`.
pub spec fn Ingredient.weighted_ways(self, outcome: Outcome, common: Int) -> Int {
  common / @odds.total * @weight * ways_of(@odds.shares, outcome)
}

pub spec fn ways_of(shares: [Share], outcome: Int) -> Int {
  shares.sum(share => if share.outcome == outcome { share.ways } else { 0 })
}

fn scaled(shares: [Share], factor: Int) -> List<Share> {
  claim every outcome: Outcome {
    ways_of(result, outcome) == factor * ways_of(shares, outcome)
  }

  var output = List<Share>()
  for index, share in shares {
    invariant every outcome: Outcome {
      ways_of(output, outcome) == factor * ways_of(shares[..index], outcome)
    }

    output.push(Share { ..share, ways: share.ways * factor })
  }

  output
}

// Works out each outcome's chance by itself, in numbers of any size, since overflow on the way is
// no reason to refuse odds that reduce to something small.
fn mix_large(ingredients: [Ingredient]) -> Odds? {
  proved require not ingredients.is_empty()
  claim if result is some(odds) { odds.is_mix_of(ingredients) }

  (sums, total_weight) = (weighted_sums(ingredients), large_total_weight(ingredients))
  var chances = List<Chance>(), total = 1
  for number in 0..sums.size {
    invariant chances.size == number and total > 0
    invariant every chance in chances { total % chance.denominator == 0 }
    invariant every done, chance in chances {
      is_mean(rows_for(ingredients, sums.key_at(done)), chance.numerator, chance.denominator)
    }

    chance = try sums.value_at(number).chance_out_of(total_weight)
    proof quotient_is_the_mean(ingredients, sums.key_at(number), sums.value_at(number), chance)
    total = try checked_lcm(total, chance.denominator)
    chances.push(chance)
  }

  shares = List.filled_by(chances.size, number => {
    chance = chances[number]
    Share { outcome: sums.key_at(number), ways: total / chance.denominator * chance.numerator }
  })

  proof chances_make_a_mix(ingredients, sums, chances, shares, total)
  mixed = normalize(total, shares)
  mixed
}

fn large_total_weight(ingredients: [Ingredient]) -> Nat {
  claim result.value() == ingredients.sum(ingredient => ingredient.weight)

  var total = Nat.zero()
  for ingredient in ingredients { total = total.add(Nat.from_u64(u64(ingredient.weight))) }

  total
}

// For each outcome, adds up each ingredient's weight times its chance there.
fn weighted_sums(ingredients: [Ingredient]) -> Map<Outcome, Fraction> {
  claim every outcome: Outcome { has_sum(result, outcome, rows_for(ingredients, outcome)) }

  var sums = Map<Outcome, Fraction>()
  for index, ingredient in ingredients {
    spec earlier = sums
    ingredient.add_to(edit sums)
    prove every outcome: Outcome {
      has_sum(sums, outcome, rows_for(ingredients[..index + 1], outcome))
    } by {
      one_more_ingredient(ingredients[..index + 1], outcome, earlier, sums)
    }
  }

  sums
}

fn Ingredient.add_to(self, edit sums: Map<Outcome, Fraction>) {
  claim every outcome: Outcome {
    has_grown(
      sum_in(old sums, outcome),
      sum_in(sums, outcome),
      @weight * ways_of(@odds.shares, outcome),
      @odds.total,
    )
  }

  for index, share in @odds.shares {
    invariant every outcome: Outcome {
      has_grown(
        sum_in(old sums, outcome),
        sum_in(sums, outcome),
        @weight * ways_of(@odds.shares[..index], outcome),
        @odds.total,
      )
    }

    spec earlier = sums
    @add_share(share, edit sums)
    proof growth_adds_up(
      sum_in(old sums, share.outcome),
      sum_in(earlier, share.outcome),
      sum_in(sums, share.outcome),
      @weight * ways_of(@odds.shares[..index], share.outcome),
      @weight * share.ways,
      @odds.total,
    )
  }
}

fn Ingredient.add_share(self, share: Share, edit sums: Map<Outcome, Fraction>) {
  claim has_grown(
    sum_in(old sums, share.outcome),
    sum_in(sums, share.outcome),
    @weight * share.ways,
    @odds.total,
  )
  claim every other: Outcome {
    other == share.outcome or sum_in(sums, other) == sum_in(old sums, other)
  }

  spec earlier = sum_in(sums, share.outcome)
  term = Fraction.of_product(@weight, share.ways, @odds.total)
  spec added = (term.top(), term.bottom())
  sums[share.outcome] = if sums.get(share.outcome) is some(sum) { sum.plus(term) } else { term }
  proof equal_fractions_add_alike(
    earlier,
    sum_in(sums, share.outcome),
    added,
    @weight * share.ways,
    @odds.total,
  )
}

// Merges, reduces and sorts shares that add up to `total`.
fn normalize(total: Positive, take shares: List<Share>) -> Odds {
  // No outcome's chance changes.
  claim every outcome: Outcome {
    ways_of(result.shares, outcome) * total == ways_of(old shares, outcome) * result.total
  }

  merged = merge(shares)
  factor = common_factor(total, merged)
  var reduced = divided(merged, factor)
  reduced.sort_by_int(share => -share.ways)
  Odds { total: total / factor, shares: reduced }
}

// Returns one share for each outcome, in order of outcome.
fn merge(take shares: List<Share>) -> List<Share> {
  claim every outcome: Outcome { ways_of(result, outcome) == ways_of(old shares, outcome) }

  var by_outcome = shares, merged = List<Share>()
  by_outcome.sort_by_int(share => share.outcome)
  for index, share in by_outcome {
    invariant every outcome: Outcome {
      ways_of(merged, outcome) == ways_of(by_outcome[..index], outcome)
    }

    if edit merged.last() is some(last) and last.outcome == share.outcome {
      last.ways += share.ways
    } else {
      merged.push(share)
    }
  }

  merged
}

fn common_factor(total: Positive, shares: [Share]) -> Positive {
  claim total % result == 0 and every share in shares { share.ways % result == 0 }

  var factor = total
  for index, share in shares {
    invariant total % factor == 0 and every done in shares[..index] { done.ways % factor == 0 }

    if factor == 1 { break }
    factor = factor.gcd(share.ways)
  }

  factor
}

fn divided(shares: [Share], factor: Positive) -> List<Share> {
  require every share in shares { share.ways % factor == 0 }
  claim every outcome: Outcome {
    ways_of(result, outcome) * factor == ways_of(shares, outcome)
  }

  var output = List<Share>()
  for index, share in shares {
    invariant every outcome: Outcome {
      ways_of(output, outcome) * factor == ways_of(shares[..index], outcome)
    }

    output.push(Share { ..share, ways: share.ways / factor })
  }

  output
}

pub fn checked_lcm(a: Positive, b: Positive) -> Int? {
  claim if result is some(multiple) { multiple > 0 and multiple % a == 0 and multiple % b == 0 }

  (a / a.gcd(b)).checked_mul(b)
}
