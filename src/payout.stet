// What a kill's rolls add up to, for one outcome.

part proofs/payout

import big { Nat }
import ./chance { Chance }
import ./fraction { Fraction, is_rarity }
import ./odds { nothing }
import ./trials { Ratio, Trial }
import ./world { Rolls, StackSizes }

// An item's chance of dropping at all, and its mean count per kill.
pub data Payout { chance: Fraction, mean: Fraction }

pub Payout is Shown {
  fn text(self) -> Text { "{@chance} (mean {@mean})" }
}

internal spec fn Payout.is_for(self, all: [Trial], outcome: Int) -> Bool {
  opaque

  @chance.ratio().equals(trials.chance_of(all, outcome))
    and @mean.ratio().equals(trials.mean_of(all, outcome))
}

// A row in one place, with each roll's chance of picking the item (see trials.stet).
pub data Attempt { rolls: Rolls, sizes: StackSizes, chance: Chance }

pub spec fn Attempt.trial(self) -> Trial {
  Trial {
    rolls: @rolls,
    sizes: @sizes,
    chance: Ratio { top: @chance.numerator, bottom: @chance.denominator },
  }
}

pub spec fn trials_of(attempts: [Attempt]) -> [Trial] { attempts.map(attempt => attempt.trial()) }

pub spec fn stand_for(attempts: [Attempt], all: [Trial]) -> Bool {
  attempts.size == all.size
    and every index, attempt in attempts { attempt.trial().is_like(all[index]) }
}

internal fn Payout.new(attempts: [Attempt], outcome: Int) -> Payout {
  claim result.is_for(trials_of(attempts), outcome)

  misses = chance_of_no_hit(attempts)
  if outcome == nothing {
    return Payout { chance: misses, mean: Fraction.of(Chance(0, 1)) }
  }

  Payout { chance: misses.complement(), mean: mean_count(attempts) }
}

fn chance_of_no_hit(attempts: [Attempt]) -> Fraction {
  spec all = trials_of(attempts)

  claim result.ratio().equals(trials.no_hit(all))

  var product = Fraction.of(Chance(1, 1))
  for index, attempt in attempts {
    invariant product.ratio().equals(trials.no_hit(all[..index]))

    miss = attempt.hit().complement()
    own = miss.power(attempt.rolls)
    spec earlier = product.ratio()
    product = product.times(own)
    proof {
      trials.same_power(miss.ratio(), all[index].hit().opposite(), attempt.rolls)
      trials.same_product(
        product.ratio(),
        earlier,
        own.ratio(),
        trials.no_hit(all[..index]),
        all[index].no_hit(),
      )
    }
  }

  product
}

// Returns one roll's chance of giving a stack, which may not fit in a Chance.
fn Attempt.hit(self) -> Fraction {
  claim result.ratio().equals(@trial().hit())

  // A size of 0 never lets an item pass for a sure drop, or for one that can't drop.
  claim if @sizes.first == 0 { result.top() < result.bottom() }
  claim if @chance.numerator > 0 { result.top() > 0 }

  picked = Fraction.of(@chance)
  if @sizes.first > 0 { return picked }

  above_zero = Fraction.of(Chance(@sizes.last, @sizes.last + 1))
  hit = picked.times(above_zero)
  proof product_is_below_one(hit.ratio(), picked.ratio(), above_zero.ratio())
  hit
}

fn mean_count(attempts: [Attempt]) -> Fraction {
  spec all = trials_of(attempts)

  claim result.ratio().equals(trials.mean_count(all))

  var sum = Fraction.of(Chance(0, 1))
  for index, attempt in attempts {
    invariant sum.ratio().equals(trials.mean_count(all[..index]))

    own = attempt.mean()
    spec earlier = sum.ratio()
    sum = sum.plus(own)
    proof trials.same_sum(
      sum.ratio(),
      earlier,
      own.ratio(),
      trials.mean_count(all[..index]),
      all[index].mean(),
    )
  }

  sum
}

fn Attempt.mean(self) -> Fraction {
  claim result.ratio().equals(@trial().mean())

  Fraction.of(@chance).times(Fraction.of_product(@rolls, @sizes.first + @sizes.last, 2))
}

pub spec fn Payout.exceeds(self, other: Payout) -> Bool {
  opaque

  @chance.exceeds(other.chance) or (not other.chance.exceeds(@chance) and @mean.exceeds(other.mean))
}

// Compares exactly, by chance and then by mean.
pub fn Payout.is_better_than(self, other: Payout) -> Bool {
  claim result == @exceeds(other)

  order = @chance.compare(other.chance)
  order > 0 or (order == 0 and @mean.compare(other.mean) > 0)
}

// Returns, for each payout, how many of the others are better. So those that tie have one rank.
pub fn ranks_of(payouts: [Payout]) -> List<Size> {
  claim are_ranks(result, payouts)

  var estimates = List<Estimate>()
  for index, payout in payouts {
    invariant estimates.size == index
      and every done, own in estimates { own.payout == payouts[done] }

    estimates.push(Estimate(payout))
  }

  order = estimates.sorted_indexes((a, b) => a.is_better_than(b))
  var ranks = List<Size>.filled(order.size, 0)
  for place in 1..order.size {
    invariant has_ranked(ranks, payouts, order, min(place, order.size))

    (above, own) = (order[place - 1], order[place])

    // The sort is only proved for comparisons that can't run out of stack, and `Nat.mul` recurses.
    if estimates[own].is_better_than(estimates[above]) { panic("sorted payouts are in order") }
    spec earlier = ranks
    ranks[own] = if estimates[above].is_better_than(estimates[own]) { place } else { ranks[above] }
    proof one_more_rank(earlier, ranks, payouts, order, place)
  }

  ranks
}

pub spec fn are_ranks(ranks: [Size], payouts: [Payout]) -> Bool {
  ranks.size == payouts.size and every a in 0..ranks.size {
    every b in 0..ranks.size { (ranks[a] < ranks[b]) == payouts[a].exceeds(payouts[b]) }
  }
}

// Sorting by exact products is slow, as a chance can have 93,000 bits. So this has the chances of a
// drop and of none, each as "one in N". It takes both to tell apart those near 0 and those near 1.
type Estimate { payout: read Payout, drop_rarity: Nat?, miss_rarity: Nat? }
  claim is_rarity(@drop_rarity, @payout.chance.ratio())
  claim is_rarity(@miss_rarity, @payout.chance.ratio().opposite())

fn Estimate.new(payout: Payout) -> Estimate {
  Estimate {
    payout,
    drop_rarity: payout.chance.rarity(),
    miss_rarity: payout.chance.complement().rarity(),
  }
}

fn Estimate.is_better_than(self, other: Estimate) -> Bool {
  claim result == @payout.exceeds(other.payout)

  if @is_clearly_likelier(other) { return true }
  not other.is_clearly_likelier(self) and @payout.is_better_than(other.payout)
}

fn Estimate.is_clearly_likelier(self, other: Estimate) -> Bool {
  claim if result { @payout.chance.exceeds(other.payout.chance) }

  proof {
    (own, others) = (@payout.chance.ratio(), other.payout.chance.ratio())
    rarer_is_smaller(@drop_rarity, other.drop_rarity, own, others)
    rarer_is_smaller(other.miss_rarity, @miss_rarity, others.opposite(), own.opposite())
  }

  is_less(@drop_rarity, other.drop_rarity) or is_less(other.miss_rarity, @miss_rarity)
}

// None stands for infinity.
fn is_less(a: Nat?, b: Nat?) -> Bool { (a else return false).compare(b else return true) < 0 }
