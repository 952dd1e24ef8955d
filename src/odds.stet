// Flat, exact odds, and how weights mix several of them into one.

import big { Nat }
import ./chance { Chance }

// An item's number, or `nothing`.
pub type Outcome = u32

pub const nothing: Outcome = 0

pub type Positive = Int where it > 0

pub data Share { outcome: Outcome, ways: Positive }

// Each outcome has the chance `ways / total`, and one that can't happen has no share. The fractions
// are reduced together, and the shares are sorted, likeliest first and then by outcome. So the same
// odds are always `==`, however they were arrived at.
pub data Odds { total: Positive, shares: List<Share> }
  where shares.sum(share => share.ways) == total

pub fn Odds.certain(outcome: Outcome) -> Odds {
  Odds { total: 1, shares: [Share { outcome, ways: 1 }] }
}

pub data Ingredient { weight: Positive, odds: read Odds }

// Returns the odds of picking an ingredient by weight and then drawing from it, or none if their
// lowest common denominator doesn't fit in an Int.
pub fn mix(ingredients: [Ingredient]) -> Odds? {
  require not ingredients.is_empty()

  mix_small(ingredients) else mix_large(ingredients)
}

// Puts everything over one denominator and then reduces it. Returns none if that overflows before
// it's reduced.
fn mix_small(ingredients: [Ingredient]) -> Odds? {
  var common = 1, total_weight = 0
  for ingredient in ingredients {
    common = try checked_lcm(common, ingredient.odds.total)
    total_weight = try total_weight.checked_add(ingredient.weight)
  }

  // The shares add up to this total, so nothing below can overflow.
  total = try total_weight.checked_mul(common)
  var shares = List<Share>()
  for ingredient in ingredients {
    scale = common / ingredient.odds.total * ingredient.weight
    for share in ingredient.odds.shares { shares.push(Share { ..share, ways: share.ways * scale }) }
  }

  normalize(total, shares)
}

// Works out each outcome's chance by itself, in numbers of any size, since overflow on the way is
// no reason to refuse odds that reduce to something small.
fn mix_large(ingredients: [Ingredient]) -> Odds? {
  var sums = Map<Outcome, Fraction>(), total_weight = Nat.zero()
  for ingredient in ingredients {
    weight = to_nat(ingredient.weight)
    total_weight = total_weight.add(weight)
    for share in ingredient.odds.shares {
      term = Fraction(weight.mul(to_nat(share.ways)), to_nat(ingredient.odds.total))
      sums[share.outcome] = if sums.get(share.outcome) is some(sum) { sum.plus(term) } else { term }
    }
  }

  var chances = List<(Outcome, Chance)>(), total = 1
  for outcome, sum in sums {
    chance = try Fraction(sum.numerator, sum.denominator.mul(total_weight)).to_chance()
    total = try checked_lcm(total, chance.denominator)
    chances.push((outcome, chance))
  }

  normalize(total, chances.map(((outcome, chance)) => {
    Share { outcome, ways: total / chance.denominator * chance.numerator }
  }))
}

// Merges, reduces and sorts shares that add up to `total`.
fn normalize(total: Positive, take shares: List<Share>) -> Odds {
  var by_outcome = shares, merged = List<Share>()
  by_outcome.sort_by_int(share => share.outcome)
  for share in by_outcome {
    if edit merged.last() is some(last) and last.outcome == share.outcome {
      last.ways += share.ways
    } else {
      merged.push(share)
    }
  }

  var common: Int = total
  for share in merged {
    if common == 1 { break }
    common = common.gcd(share.ways)
  }

  if common > 1 {
    for edit share in merged { share.ways /= common }
  }

  merged.sort_by_int(share => -share.ways)
  Odds { total: total / common, shares: merged }
}

fn checked_lcm(a: Positive, b: Positive) -> Int? { (a / a.gcd(b)).checked_mul(b) }

// A fraction of any size, in lowest terms.
type Fraction { numerator: Nat, denominator: Nat }

fn Fraction.new(numerator: Nat, denominator: Nat) -> Fraction {
  common = numerator.gcd(denominator)
  Fraction { numerator: divide(numerator, common), denominator: divide(denominator, common) }
}

// Only a factor that both denominators have can cancel in a sum (Knuth, TAOCP 4.5.1). Looking just
// there keeps it cheap to add a small fraction to a huge one.
fn Fraction.plus(self, other: Fraction) -> Fraction {
  shared_factor = @denominator.gcd(other.denominator)
  own_factor = divide(@denominator, shared_factor)
  other_factor = divide(other.denominator, shared_factor)
  sum = Fraction(@numerator.mul(other_factor).add(other.numerator.mul(own_factor)), shared_factor)
  Fraction { ..sum, denominator: sum.denominator.mul(other_factor).mul(own_factor) }
}

fn Fraction.to_chance(self) -> Chance? {
  Chance(try @numerator.to_integer().to_int(), try @denominator.to_integer().to_int())
}

fn to_nat(number: Positive) -> Nat { Nat.from_u64(u64(number)) }

fn divide(number: Nat, factor: Nat) -> Nat {
  (number.div_rem(factor) else panic("a factor of a denominator isn't 0")).quotient
}
