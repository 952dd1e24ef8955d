// Why moving and sorting a mixer's shares changes no outcome's chance.

part of mixer

spec fn sum_at(sums: [Int], outcome: Int) -> Int { sums.get(outcome) else 0 }

// Some of the sums have gone to the lists, and the rest are left.
spec fn has_moved(all: [Int], left: [Int], outcomes: [Outcome], ways: [Int]) -> Bool {
  outcomes.size == ways.size
    and left.size == all.size
    and (every count in ways { count > 0 })
    and (every at, sum in left { 0 <= sum <= all[at] })
    and every outcome: Outcome {
      sum_at(left, outcome) + listed_ways(outcomes, ways, outcome) == sum_at(all, outcome)
    }
}

spec fn are_taken(shares: [Share], sums: [Int]) -> Bool {
  every share in shares { sum_at(sums, share.outcome) == 0 }
}

spec fn has_same_shares(
  outcomes: [Outcome],
  ways: [Int],
  other_outcomes: [Outcome],
  other_ways: [Int],
) -> Bool {
  every outcome: Outcome {
    listed_ways(outcomes, ways, outcome) == listed_ways(other_outcomes, other_ways, outcome)
  }
}

proof fn scaling_the_list(
  end: Int,
  outcomes: [Outcome],
  ways: [Int],
  scaled: [Int],
  factor: Int,
  outcome: Outcome,
) {
  require 0 <= end <= outcomes.size, end <= ways.size, end <= scaled.size
  require every at in 0..end { ways[at] * factor == scaled[at] }
  claim ways_before(end, outcomes, ways, outcome) * factor
    == ways_before(end, outcomes, scaled, outcome)

  if end > 0 {
    scaling_the_list(end - 1, outcomes, ways, scaled, factor, outcome)
  }
}

proof fn adding_to_the_list(
  outcomes: [Outcome],
  ways: [Int],
  added: Outcome,
  count: Int,
  outcome: Outcome,
) {
  require outcomes.size == ways.size
  claim listed_ways(outcomes + [added], ways + [count], outcome)
    == listed_ways(outcomes, ways, outcome) + (if added == outcome { count } else { 0 })

  prove every end in 0..ways.size + 1 {
    ways_before(end, outcomes + [added], ways + [count], outcome)
      == ways_before(end, outcomes, ways, outcome)
  }
}

proof fn moving_one_more(
  all: [Int],
  left: [Int],
  outcomes: [Outcome],
  ways: [Int],
  moved: Outcome,
) {
  require has_moved(all, left, outcomes, ways), moved < left.size, left[moved] != 0
  claim has_moved(all, left.with_item_at(moved, 0), outcomes + [moved], ways + [left[moved]])

  prove every outcome: Outcome {
    sum_at(left.with_item_at(moved, 0), outcome)
        + listed_ways(outcomes + [moved], ways + [left[moved]], outcome)
      == sum_at(all, outcome)
  } by {
    adding_to_the_list(outcomes, ways, moved, left[moved], outcome)
  }
}

proof fn none_is_left(
  ingredients: [Ingredient],
  common: Int,
  all: [Int],
  left: [Int],
  outcomes: [Outcome],
  ways: [Int],
) {
  require has_moved(all, left, outcomes, ways), all.size <= 1 << 32
  require every outcome: Outcome {
    sum_at(all, outcome) == pooled_ways(ingredients, outcome, common)
  }

  require every ingredient in ingredients { are_taken(ingredient.odds.shares, left) }
  claim every at, sum in left { sum == 0 } by {
    prove every ingredient in ingredients { ways_of(ingredient.odds.shares, u32(at)) == 0 }
    prove pooled_ways(ingredients, u32(at), common) == 0
    prove sum_at(all, u32(at)) == 0
  }
}

// Moving a share up into the gap, and the gap down, swaps two neighbors.
proof fn moving_the_gap(outcomes: [Outcome], ways: [Int], at: Int, held: Outcome, count: Int) {
  require outcomes.size == ways.size, 0 < at < ways.size
  claim has_same_shares(
    outcomes.with_item_at(at, outcomes[at - 1]).with_item_at(at - 1, held),
    ways.with_item_at(at, ways[at - 1]).with_item_at(at - 1, count),
    outcomes.with_item_at(at, held),
    ways.with_item_at(at, count),
  )

  swapping_neighbors(
    outcomes.with_item_at(at, outcomes[at - 1]).with_item_at(at - 1, held),
    ways.with_item_at(at, ways[at - 1]).with_item_at(at - 1, count),
    outcomes.with_item_at(at, held),
    ways.with_item_at(at, count),
    at,
  )
}

proof fn swapping_neighbors(a: [Outcome], a_ways: [Int], b: [Outcome], b_ways: [Int], at: Int) {
  require 0 < at < a.size, a_ways.size == a.size, b.size == a.size, b_ways.size == a.size
  require every i in 0..a.size {
    i == at or i == at - 1 or (a[i] == b[i] and a_ways[i] == b_ways[i])
  }

  require a[at] == b[at - 1],
    a[at - 1] == b[at],
    a_ways[at] == b_ways[at - 1],
    a_ways[at - 1] == b_ways[at]
  claim every outcome: Outcome {
    listed_ways(a, a_ways, outcome) == listed_ways(b, b_ways, outcome)
  } by {
    prove every end in 0..at {
      ways_before(end, a, a_ways, outcome) == ways_before(end, b, b_ways, outcome)
    }

    prove ways_before(at + 1, a, a_ways, outcome) == ways_before(at + 1, b, b_ways, outcome)
    prove every end in at + 1..a.size + 1 {
      ways_before(end, a, a_ways, outcome) == ways_before(end, b, b_ways, outcome)
    }
  }
}

proof fn shares_are_as_listed(shares: [Share], outcomes: [Outcome], ways: [Int]) {
  require outcomes.size == shares.size, ways.size == shares.size
  require every at, share in shares { share.outcome == outcomes[at] and share.ways == ways[at] }
  claim every outcome: Outcome {
    ways_of(shares, outcome) == listed_ways(outcomes, ways, outcome)
  } by {
    prove every end in 0..shares.size + 1 {
      ways_of(shares[..end], outcome) == ways_before(end, outcomes, ways, outcome)
    }

    prove shares[..shares.size] == shares
  }
}

pub proof fn reducing_keeps_the_mix(mixer: Mixer, reduced: Mixer, ingredients: [Ingredient]) {
  require mixer.has_mix_of(ingredients)
  require every outcome: Outcome {
    listed_ways(reduced.outcomes, reduced.ways, outcome) * mixer.total
      == listed_ways(mixer.outcomes, mixer.ways, outcome) * reduced.total
  }

  claim every outcome: Outcome {
    is_mean(
      rows_for(ingredients, outcome),
      listed_ways(reduced.outcomes, reduced.ways, outcome),
      reduced.total,
    )
  } by {
    mean.there_is_one_mean(
      rows_for(ingredients, outcome),
      listed_ways(mixer.outcomes, mixer.ways, outcome),
      mixer.total,
      listed_ways(reduced.outcomes, reduced.ways, outcome),
      reduced.total,
    )
  }
}
