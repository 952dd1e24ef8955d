// Finds recipes that are written differently but have the same odds, without mixing them all.
//
// Each outcome has a random-looking number, and the fingerprint of some odds is the mean of those,
// modulo a prime. So a recipe's is the weighted mean of its terms', however it's written. Only
// recipes whose fingerprints match are mixed and compared.

import parallel
import ./mixer { Mixer }
import ./odds { Odds, TooLarge }
import ./plan { Term }

// These are by odds_id.
pub type Fingerprints { all: List<u64> }

pub fn Fingerprints.new(nested: Set<Odds>) -> Fingerprints {
  Fingerprints { all: parallel.filled_by(nested.size, id => fingerprint(nested.key_at(id))) }
}

// Recipes that have the same odds get the same hash.
pub fn Fingerprints.hash(self, recipe: [Term], nested: Set<Odds>) -> u32 {
  var sum = u64(0), weights = u64(0)
  for term in recipe {
    sum = plus(sum, times(u64(term.weight), @all[term.odds_id]))
    weights = plus(weights, u64(term.weight))
  }

  mean = if weights != 0 { divided(sum, weights) } else { mixed_fingerprint(recipe, nested) }
  u32(scrambled(mean) >> 32)
}

// This is for weights that add up to a multiple of the prime, as no odds' total can.
fn mixed_fingerprint(recipe: [Term], nested: Set<Odds>) -> u64 {
  fingerprint(odds.mix(plan.ingredients_of(recipe, nested)) else return 0)
}

fn fingerprint(flat: Odds) -> u64 {
  var sum = u64(0)
  for share in flat.shares {
    sum = plus(sum, times(u64(share.ways), scrambled(share.outcome) >> 1))
  }

  divided(sum, u64(flat.total))
}

// This is SplitMix64. With less mixing, some outcomes' numbers are simple means of others'.
fn scrambled(number: u64) -> u64 {
  var word = (number +% 1) *% 0x9e37_79b9_7f4a_7c15
  word = (word ^ (word >> 30)) *% 0xbf58_476d_1ce4_e5b9
  word = (word ^ (word >> 27)) *% 0x94d0_49bb_1331_11eb
  word ^ (word >> 31)
}

const gap: u64 = 59
const prime = u64.max_value() - (gap - 1)

// 2^64 is `gap` more than the prime, so that's what each overflow is worth.
fn plus(a: u64, b: u64) -> u64 { a +% b +% gap * u64(a >= prime - b) }

fn times(a: u64, b: u64) -> u64 {
  (high, low) = (a.mul_high(b), a *% b)
  folded = low +% high *% gap
  plus(folded, (high.mul_high(gap) + u64(folded < low)) * gap)
}

fn divided(numerator: u64, denominator: u64) -> u64 {
  var top = numerator, bottom = denominator
  while bottom > 1 {
    decreases bottom

    // This multiplies both by -(prime / bottom).
    (top, bottom) = (times(top, prime - prime / bottom), prime % bottom)
  }

  top
}

// `found` has the number of each twin's first spelling, so that no twin is mixed twice.
pub type Twins { mixer: Mixer, found: Map<List<Term>, u32> = Map() }

pub fn Twins.new(outcome_count: Size) -> Twins { Twins { mixer: Mixer(outcome_count) } }

// Says whether a recipe has the same odds as the earlier one that has this number. That one may be
// far longer, so it's only read if it has to be mixed.
pub fn Twins.are_same(
  edit self,
  recipe: [Term],
  read_earlier: fn() -> List<Term>,
  number: u32,
  nested: Set<Odds>,
) -> Bool fails TooLarge {
  if @found.get(recipe) is some(first) { return first == number }
  own = @mixer.odds_of(plan.ingredients_of(recipe, nested)) else fail TooLarge {}
  if @mixer.odds_of(plan.ingredients_of(read_earlier(), nested)) != own { return false }
  @found[recipe] = number
  true
}
