// Why moving and sorting a mixer's shares changes no outcome's chance.

part of mixer

spec fn sum_at(sums: [Int], outcome: Int) -> Int { sums.get(outcome) else 0 }

// Some of the sums have gone to the lists, and the rest are left.
spec fn has_moved(all: [Int], left: [Int], outcomes: [Outcome], ways: [Int]) -> Bool {
  outcomes.size == ways.size
    and left.size == all.size
    and (every count in ways { count > 0 })
    and (every at, sum in left { 0 <= sum <= all[at] })
    and every outcome: Outcome {
      sum_at(left, outcome) + listed_ways(outcomes, ways, outcome) == sum_at(all, outcome)
    }
}

spec fn are_taken(shares: [Share], sums: [Int]) -> Bool {
  every share in shares { sum_at(sums, share.outcome) == 0 }
}

spec fn has_same_shares(
  outcomes: [Outcome],
  ways: [Int],
  other_outcomes: [Outcome],
  other_ways: [Int],
) -> Bool {
  every outcome: Outcome {
    listed_ways(outcomes, ways, outcome) == listed_ways(other_outcomes, other_ways, outcome)
  }
}

proof fn scaling_the_list(
  end: Int,
  outcomes: [Outcome],
  ways: [Int],
  scaled: [Int],
  factor: Int,
  outcome: Outcome,
) {
  require 0 <= end <= outcomes.size, end <= ways.size, end <= scaled.size
  require every at in 0..end { ways[at] * factor == scaled[at] }
  claim ways_before(end, outcomes, ways, outcome) * factor
    == ways_before(end, outcomes, scaled, outcome)

  if end > 0 {
    scaling_the_list(end - 1, outcomes, ways, scaled, factor, outcome)
  }
}

proof fn moving_one_more(
  all: [Int],
  left: [Int],
  outcomes: [Outcome],
  ways: [Int],
  moved: Outcome,
) {
  require has_moved(all, left, outcomes, ways), moved < left.size, left[moved] != 0
  claim has_moved(all, left.with_item_at(moved, 0), outcomes + [moved], ways + [left[moved]])
}

proof fn none_is_left(
  ingredients: [Ingredient],
  common: Int,
  all: [Int],
  left: [Int],
  outcomes: [Outcome],
  ways: [Int],
) {
  require has_moved(all, left, outcomes, ways), all.size <= 1 << 32
  require every outcome: Outcome {
    sum_at(all, outcome) == pooled_ways(ingredients, outcome, common)
  }

  require every ingredient in ingredients { are_taken(ingredient.odds.shares, left) }
  claim every at, sum in left { sum == 0 } by {
    prove every ingredient in ingredients { ways_of(ingredient.odds.shares, u32(at)) == 0 }
  }
}

// Moving a share up into the gap, and the gap down, swaps two neighbors.
proof fn moving_the_gap(outcomes: [Outcome], ways: [Int], at: Int, held: Outcome, count: Int) {
  require outcomes.size == ways.size, 0 < at < ways.size
  claim has_same_shares(
    outcomes.with_item_at(at, outcomes[at - 1]).with_item_at(at - 1, held),
    ways.with_item_at(at, ways[at - 1]).with_item_at(at - 1, count),
    outcomes.with_item_at(at, held),
    ways.with_item_at(at, count),
  )
}

pub proof fn reducing_keeps_the_mix(mixer: Mixer, reduced: Mixer, ingredients: [Ingredient]) {
  require mixer.has_mix_of(ingredients)
  require every outcome: Outcome {
    listed_ways(reduced.outcomes, reduced.ways, outcome) * mixer.total
      == listed_ways(mixer.outcomes, mixer.ways, outcome) * reduced.total
  }

  claim every outcome: Outcome {
    is_mean(
      rows_for(ingredients, outcome),
      listed_ways(reduced.outcomes, reduced.ways, outcome),
      reduced.total,
    )
  }
}
