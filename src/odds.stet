// Flat, exact odds, and how weights mix several of them into one.
//
// mixer.stet does most of the mixing. It's tested against `mix`, and calls it when 64 bits
// overflow.

import big { Nat }
import ./chance { Chance }

// An item's number, or `nothing`.
pub type Outcome = u32

pub const nothing: Outcome = 0

pub type Positive = Int where it > 0

pub data Share { outcome: Outcome, ways: Positive }

// Each outcome has the chance `ways / total`, and one that can't happen has no share. The fractions
// are reduced together, and the shares are sorted, likeliest first and then by outcome. So the same
// odds are always `==`, however they were arrived at.
pub data Odds { total: Positive, shares: List<Share> }
  where shares.sum(share => share.ways) == total

pub fn Odds.certain(outcome: Outcome) -> Odds {
  Odds { total: 1, shares: [Share { outcome, ways: 1 }] }
}

pub data Ingredient { weight: Positive, odds: read Odds }

// Returns the odds of picking an ingredient by weight and then drawing from it, or none if their
// lowest common denominator doesn't fit in an Int.
pub fn mix(ingredients: [Ingredient]) -> Odds? {
  require not ingredients.is_empty()

  mix_small(ingredients) else mix_large(ingredients)
}

// Puts everything over one denominator and then reduces it. Returns none if that overflows before
// it's reduced.
fn mix_small(ingredients: [Ingredient]) -> Odds? {
  claim if result is some(odds) {
    any multiple: Int { is_weighted_mean(odds, ingredients, multiple) }
  }

  var common = 1, total_weight = 0
  for index, ingredient in ingredients {
    invariant common > 0 and every done in ingredients[..index] { common % done.odds.total == 0 }
    invariant total_weight == ingredients[..index].sum(done => done.weight)

    common = try checked_lcm(common, ingredient.odds.total)
    total_weight = try total_weight.checked_add(ingredient.weight)
  }

  // The shares add up to this total, so none of them can overflow.
  total = try total_weight.checked_mul(common)
  mixed = normalize(total, pool(ingredients, common))
  prove is_weighted_mean(mixed, ingredients, common)
  mixed
}

// Each outcome's chance is the sum of each ingredient's weight times its chance there, divided by
// the total weight. To say so in whole numbers, both sides are multiplied by a common denominator.
spec fn is_weighted_mean(odds: Odds, ingredients: [Ingredient], common: Int) -> Bool {
  total_weight = ingredients.sum(ingredient => ingredient.weight)
  common > 0
    and every ingredient in ingredients { common % ingredient.odds.total == 0 }
    and every outcome: Outcome {
      ways_of(odds.shares, outcome) * (total_weight * common)
        == ingredients.sum(ingredient => ingredient.weighted_ways(outcome, common)) * odds.total
    }
}

// Lists all the ingredients' shares, with each ingredient's scaled to add up to `weight * common`.
fn pool(ingredients: [Ingredient], common: Positive) -> List<Share> {
  claim every outcome: Outcome {
    ways_of(result, outcome)
      == ingredients.sum(ingredient => ingredient.weighted_ways(outcome, common))
  }

  var shares = List<Share>()
  for ingredient in ingredients {
    shares.append(
      scaled(ingredient.odds.shares, common / ingredient.odds.total * ingredient.weight)
    )
  }

  shares
}

// The weight times the outcome's chance, as a numerator over `common`.
spec fn Ingredient.weighted_ways(self, outcome: Outcome, common: Int) -> Int {
  common / @odds.total * @weight * ways_of(@odds.shares, outcome)
}

spec fn ways_of(shares: [Share], outcome: Outcome) -> Int {
  shares.sum(share => if share.outcome == outcome { share.ways } else { 0 })
}

fn scaled(shares: [Share], factor: Int) -> List<Share> {
  claim every outcome: Outcome {
    ways_of(result, outcome) == factor * ways_of(shares, outcome)
  }

  var output = List<Share>()
  for index, share in shares {
    invariant every outcome: Outcome {
      ways_of(output, outcome) == factor * ways_of(shares[..index], outcome)
    }

    output.push(Share { ..share, ways: share.ways * factor })
  }

  output
}

// Works out each outcome's chance by itself, in numbers of any size, since overflow on the way is
// no reason to refuse odds that reduce to something small.
fn mix_large(ingredients: [Ingredient]) -> Odds? {
  var sums = Map<Outcome, Fraction>(), total_weight = Nat.zero()
  for ingredient in ingredients {
    weight = to_nat(ingredient.weight)
    total_weight = total_weight.add(weight)
    for share in ingredient.odds.shares {
      term = Fraction(weight.mul(to_nat(share.ways)), to_nat(ingredient.odds.total))
      sums[share.outcome] = if sums.get(share.outcome) is some(sum) { sum.plus(term) } else { term }
    }
  }

  var chances = List<(Outcome, Chance)>(), total = 1
  for outcome, sum in sums {
    chance = try Fraction(sum.numerator, sum.denominator.mul(total_weight)).to_chance()
    total = try checked_lcm(total, chance.denominator)
    chances.push((outcome, chance))
  }

  normalize(total, chances.map(((outcome, chance)) => {
    Share { outcome, ways: total / chance.denominator * chance.numerator }
  }))
}

// Merges, reduces and sorts shares that add up to `total`.
fn normalize(total: Positive, take shares: List<Share>) -> Odds {
  // No outcome's chance changes.
  claim every outcome: Outcome {
    ways_of(result.shares, outcome) * total == ways_of(old shares, outcome) * result.total
  }

  merged = merge(shares)
  factor = common_factor(total, merged)
  var reduced = divided(merged, factor)
  reduced.sort_by_int(share => -share.ways)
  Odds { total: total / factor, shares: reduced }
}

// Returns one share for each outcome, in order of outcome.
fn merge(take shares: List<Share>) -> List<Share> {
  claim every outcome: Outcome { ways_of(result, outcome) == ways_of(old shares, outcome) }

  var by_outcome = shares, merged = List<Share>()
  by_outcome.sort_by_int(share => share.outcome)
  for index, share in by_outcome {
    invariant every outcome: Outcome {
      ways_of(merged, outcome) == ways_of(by_outcome[..index], outcome)
    }

    if edit merged.last() is some(last) and last.outcome == share.outcome {
      last.ways += share.ways
    } else {
      merged.push(share)
    }
  }

  merged
}

fn common_factor(total: Positive, shares: [Share]) -> Positive {
  claim total % result == 0 and every share in shares { share.ways % result == 0 }

  var factor = total
  for index, share in shares {
    invariant total % factor == 0 and every done in shares[..index] { done.ways % factor == 0 }

    if factor == 1 { break }
    factor = factor.gcd(share.ways)
  }

  factor
}

fn divided(shares: [Share], factor: Positive) -> List<Share> {
  require every share in shares { share.ways % factor == 0 }
  claim every outcome: Outcome {
    ways_of(result, outcome) * factor == ways_of(shares, outcome)
  }

  var output = List<Share>()
  for index, share in shares {
    invariant every outcome: Outcome {
      ways_of(output, outcome) * factor == ways_of(shares[..index], outcome)
    }

    output.push(Share { ..share, ways: share.ways / factor })
  }

  output
}

fn checked_lcm(a: Positive, b: Positive) -> Int? {
  claim if result is some(multiple) { multiple > 0 and multiple % a == 0 and multiple % b == 0 }

  (a / a.gcd(b)).checked_mul(b)
}

// A fraction of any size, in lowest terms.
type Fraction { numerator: Nat, denominator: Nat }

fn Fraction.new(numerator: Nat, denominator: Nat) -> Fraction {
  common = numerator.gcd(denominator)
  Fraction { numerator: divide(numerator, common), denominator: divide(denominator, common) }
}

// Only a factor that both denominators have can cancel in a sum (Knuth, TAOCP 4.5.1). Looking just
// there keeps it cheap to add a small fraction to a huge one.
fn Fraction.plus(self, other: Fraction) -> Fraction {
  shared_factor = @denominator.gcd(other.denominator)
  own_factor = divide(@denominator, shared_factor)
  other_factor = divide(other.denominator, shared_factor)
  sum = Fraction(@numerator.mul(other_factor).add(other.numerator.mul(own_factor)), shared_factor)
  Fraction { ..sum, denominator: sum.denominator.mul(other_factor).mul(own_factor) }
}

fn Fraction.to_chance(self) -> Chance? {
  Chance(try @numerator.to_integer().to_int(), try @denominator.to_integer().to_int())
}

fn to_nat(number: Positive) -> Nat { Nat.from_u64(u64(number)) }

fn divide(number: Nat, factor: Nat) -> Nat {
  (number.div_rem(factor) else panic("a factor of a denominator isn't 0")).quotient
}
