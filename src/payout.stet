// What a kill's rolls add up to, for one outcome.

import ./chance { Chance }
import ./fraction { Fraction }
import ./odds { nothing }
import ./world { Rolls, StackSizes }

// An item's chance of dropping at all, and its mean count per kill.
pub data Payout { chance: Fraction, mean: Fraction }

pub Payout is Shown {
  fn text(self) -> Text { "{@chance} (mean {@mean})" }
}

// A row in one place. Each of its rolls has this chance of a hit, which is a stack of the item in
// question, or where "nothing" is in question, any stack.
pub data Attempt { rolls: Rolls, sizes: StackSizes, chance: Chance }

internal fn Payout.new(attempts: [Attempt], outcome: Int) -> Payout {
  misses = chance_of_no_hit(attempts)
  if outcome == nothing { return Payout { chance: misses, mean: Fraction.of(0, 1) } }
  Payout { chance: misses.complement(), mean: mean_count(attempts) }
}

fn chance_of_no_hit(attempts: [Attempt]) -> Fraction {
  var product = Fraction.of(1, 1)
  for attempt in attempts {
    (ways, total) = (attempt.chance.numerator, attempt.chance.denominator)
    product = product.times(Fraction.of(total - ways, total).power(attempt.rolls))
  }

  product
}

fn mean_count(attempts: [Attempt]) -> Fraction {
  var doubled = Fraction.of(0, 1)
  for attempt in attempts {
    weight = attempt.rolls * (attempt.sizes.first + attempt.sizes.last)
    (ways, total) = (attempt.chance.numerator, attempt.chance.denominator)
    doubled = doubled.plus(Fraction.of_product(weight, ways, total))
  }

  doubled.times(Fraction.of(1, 2))
}

// Compares exactly, by chance and then by mean.
pub fn Payout.is_better_than(self, other: Payout) -> Bool {
  order = @chance.compare(other.chance)
  order > 0 or (order == 0 and @mean.compare(other.mean) > 0)
}

// Returns, for each payout, how many of the others are better. So those that tie have one rank.
pub fn ranks_of(payouts: [Frozen<Payout>]) -> List<Size> {
  order = payouts.sorted_indexes((a, b) => a.is_better_than(b.value))
  var ranks = List<Size>.filled(order.size, 0)
  for place in 1..order.size {
    (above, own) = (order[place - 1], order[place])
    ranks[own] = if payouts[above].is_better_than(payouts[own].value) {
      place
    } else {
      ranks[above]
    }
  }

  ranks
}
