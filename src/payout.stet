// What a kill's rolls add up to, for one outcome.

import big { Nat }
import ./chance { Chance }
import ./fraction { Fraction }
import ./odds { nothing }
import ./world { Rolls, StackSizes }

// An item's chance of dropping at all, and its mean count per kill.
pub data Payout { chance: Fraction, mean: Fraction }

pub Payout is Shown {
  fn text(self) -> Text { "{@chance} (mean {@mean})" }
}

// A row in one place. Each of its rolls has this chance of a hit, which is a stack of the item in
// question, or where "nothing" is in question, any stack.
pub data Attempt { rolls: Rolls, sizes: StackSizes, chance: Chance }

internal fn Payout.new(attempts: [Attempt], outcome: Int) -> Payout {
  misses = chance_of_no_hit(attempts)
  if outcome == nothing { return Payout { chance: misses, mean: Fraction.of(0, 1) } }
  Payout { chance: misses.complement(), mean: mean_count(attempts) }
}

fn chance_of_no_hit(attempts: [Attempt]) -> Fraction {
  var product = Fraction.of(1, 1)
  for attempt in attempts {
    (ways, total) = (attempt.chance.numerator, attempt.chance.denominator)
    product = product.times(Fraction.of(total - ways, total).power(attempt.rolls))
  }

  product
}

fn mean_count(attempts: [Attempt]) -> Fraction {
  var doubled = Fraction.of(0, 1)
  for attempt in attempts {
    weight = attempt.rolls * (attempt.sizes.first + attempt.sizes.last)
    (ways, total) = (attempt.chance.numerator, attempt.chance.denominator)
    doubled = doubled.plus(Fraction.of_product(weight, ways, total))
  }

  doubled.times(Fraction.of(1, 2))
}

// Compares exactly, by chance and then by mean.
pub fn Payout.is_better_than(self, other: Payout) -> Bool {
  order = @chance.compare(other.chance)
  order > 0 or (order == 0 and @mean.compare(other.mean) > 0)
}

// Returns, for each payout, how many of the others are better. So those that tie have one rank.
pub fn ranks_of(payouts: [Payout]) -> List<Size> {
  var estimates = List<Estimate>()
  for payout in payouts { estimates.push(Estimate(payout)) }
  order = estimates.sorted_indexes((a, b) => a.is_better_than(b))
  var ranks = List<Size>.filled(order.size, 0)
  for place in 1..order.size {
    (above, own) = (order[place - 1], order[place])
    ranks[own] = if estimates[above].is_better_than(estimates[own]) { place } else { ranks[above] }
  }

  ranks
}

// Sorting by exact products is slow, as a chance can have 63,000 bits. So this has the chances of a
// drop and of none, each as "one in N". It takes both to tell apart those near 0 and those near 1.
type Estimate { payout: read Payout, drop_rarity: Nat?, miss_rarity: Nat? }

fn Estimate.new(payout: Payout) -> Estimate {
  Estimate {
    payout,
    drop_rarity: payout.chance.rarity(),
    miss_rarity: payout.chance.complement().rarity(),
  }
}

fn Estimate.is_better_than(self, other: Estimate) -> Bool {
  if @is_clearly_likelier(other) { return true }
  not other.is_clearly_likelier(self) and @payout.is_better_than(other.payout)
}

fn Estimate.is_clearly_likelier(self, other: Estimate) -> Bool {
  is_less(@drop_rarity, other.drop_rarity) or is_less(other.miss_rarity, @miss_rarity)
}

// None stands for infinity.
fn is_less(a: Nat?, b: Nat?) -> Bool { (a else return false).compare(b else return true) < 0 }
