// Why a payout suits every place that has its attempts, and why payouts can be ranked.

part of payout

pub proof fn attempts_give_the_payout(
  own: Payout,
  attempts: [Attempt],
  all: [Trial],
  outcome: Int,
) {
  require own.is_for(trials_of(attempts), outcome), stand_for(attempts, all)
  claim own.is_for(all, outcome)
  claim (own.chance.top() > 0) == (trials.chance_of(all, outcome).top > 0)

  reduced = trials_of(attempts)
  trials.alike_trials_agree(reduced, all)
  trials.equal_in_turn(
    own.chance.ratio(),
    trials.chance_of(reduced, outcome),
    trials.chance_of(all, outcome),
  )
}

proof fn product_is_below_one(product: Ratio, a: Ratio, b: Ratio) {
  require product.equals(a.times(b)), 0 <= a.top <= a.bottom, 0 <= b.top < b.bottom
  claim product.top < product.bottom
}

proof fn rarer_is_smaller(a_rarity: Nat?, b_rarity: Nat?, a: Ratio, b: Ratio) {
  require is_rarity(a_rarity, a), is_rarity(b_rarity, b), a.bottom > 0, b.bottom > 0
  claim if a_rarity is some(low) and b_rarity is some(high) and low.value() < high.value() {
    a.top * b.bottom > b.top * a.bottom
  }

  if a.top > 0 and b.top > 0 {
    scale = big.power(2, 128)
    quotients_keep_order(a.bottom * scale, a.top, b.bottom * scale, b.top)
  }
}

proof fn quotients_keep_order(a: Int, b: Int, c: Int, d: Int) {
  require a >= 0, b > 0, c >= 0, d > 0
  claim if a / b < c / d { a * d < c * b }

  if a / b < c / d {
    prove a < c / d * b
    prove c / d * d <= c
  }
}

proof fn payouts_have_an_order(a: Payout, b: Payout, c: Payout) {
  claim not (a.exceeds(b) and b.exceeds(a))
  claim if a.exceeds(c) { a.exceeds(b) or b.exceeds(c) }
}

// The ranks are right for the first few payouts in this order.
spec fn has_ranked(ranks: [Size], payouts: [Payout], order: [Int], count: Int) -> Bool {
  count <= order.size
    and ranks.size == payouts.size
    and (every index in order { 0 <= index < payouts.size })
    and every a in 0..count {
      ranks[order[a]] <= ranks[order[count - 1]] < count and every b in 0..count {
        (ranks[order[a]] < ranks[order[b]]) == payouts[order[a]].exceeds(payouts[order[b]])
      }
    }
}

proof fn one_more_rank(
  earlier: [Size],
  ranks: [Size],
  payouts: [Payout],
  order: [Int],
  place: Size,
) {
  require 0 < place < order.size, has_ranked(earlier, payouts, order, place)
  require ranks.size == earlier.size
  require every done in 0..place { ranks[order[done]] == earlier[order[done]] }
  require not payouts[order[place]].exceeds(payouts[order[place - 1]])
  require ranks[order[place]]
    == if payouts[order[place - 1]].exceeds(payouts[order[place]]) {
      place
    } else {
      ranks[order[place - 1]]
    }

  claim has_ranked(ranks, payouts, order, place + 1)

  (above, own) = (payouts[order[place - 1]], payouts[order[place]])
  prove every done in 0..place {
    not own.exceeds(payouts[order[done]])
      and (ranks[order[done]] < ranks[order[place]]) == payouts[order[done]].exceeds(own)
  } by {
    other = payouts[order[done]]
    payouts_have_an_order(own, above, other)
    payouts_have_an_order(other, above, own)
  }
}

pub proof fn ties_are_alike(own: Payout, other: Payout, all: [Trial], outcome: Int) {
  require own.is_for(all, outcome), not own.exceeds(other), not other.exceeds(own)
  claim other.is_for(all, outcome)

  trials.equal_in_turn(other.chance.ratio(), own.chance.ratio(), trials.chance_of(all, outcome))
  trials.equal_in_turn(other.mean.ratio(), own.mean.ratio(), trials.mean_of(all, outcome))
}
