// What the parts hold, and why a recipe's numerators are the weighted mean of theirs.

part of parts

pub spec fn are_in_order(shares: [Share], outcome_count: Int) -> Bool {
  every later, share in shares {
    share.outcome < outcome_count
      and every earlier in 0..later { shares[earlier].outcome < share.outcome }
  }
}

spec fn Part.holds(self, shares: [Share], outcomes: [Outcome], ways: [Int]) -> Bool {
  @start + shares.size == @end
    and @end <= outcomes.size
    and @end <= ways.size
    and @total == shares.sum(share => share.ways)
    and every index, share in shares {
      outcomes[@start + index] == share.outcome
        and ways[@start + index] == share.ways
        and @filter.may_have(share.outcome)
    }
}

proof fn sums_of_rows(recipe: Recipe, count: Int, outcome: Int) {
  spec rows = recipe.terms.rows(count, recipe.parts, outcome)

  claim mean.total_weight(rows) == recipe.terms.weight_before(count)
  claim mean.pooled(rows, recipe.common) == recipe.numerator_before(count, outcome)

  if count > 0 { sums_of_rows(recipe, count - 1, outcome) }
}
