// What the parts hold, and why a recipe's numerators are the weighted mean of theirs.

part of parts

pub spec fn are_in_order(shares: [Share], outcome_count: Int) -> Bool {
  every later, share in shares {
    share.outcome < outcome_count
      and every earlier in 0..later { shares[earlier].outcome < share.outcome }
  }
}

spec fn Part.holds(self, shares: [Share], outcomes: [Outcome], ways: [Int]) -> Bool {
  @start + shares.size == @end
    and @end <= outcomes.size
    and @end <= ways.size
    and @total == shares.sum(share => share.ways)
    and every index, share in shares {
      outcomes[@start + index] == share.outcome
        and ways[@start + index] == share.ways
        and @filter.may_have(share.outcome)
    }
}

proof fn sums_of_rows(recipe: Recipe, count: Int, outcome: Int) {
  spec rows = recipe.terms.rows(count, recipe.parts, outcome)

  claim mean.total_weight(rows) == recipe.terms.weight_before(count)
  claim mean.pooled(rows, recipe.common) == recipe.numerator_before(count, outcome)

  if count > 0 { sums_of_rows(recipe, count - 1, outcome) }
}

proof fn numerator_is_in_range(recipe: Recipe, end: Int, outcome: Int) {
  require end <= recipe.terms.count()
  claim 0
    <= recipe.numerator_before(end, outcome)
    <= recipe.terms.weight_before(end) * recipe.common

  if end > 0 {
    numerator_is_in_range(recipe, end - 1, outcome)
    row = recipe.terms.row(end - 1, recipe.parts, outcome)
    prove row.ways <= row.total
    prove recipe.common / row.total * row.weight * row.total == row.weight * recipe.common
  }
}

spec fn next_outcome(shares: [Share]) -> Int {
  if shares.last() is some(last) { last.outcome + 1 } else { 0 }
}

spec fn numbers_of_shares(shares: [Share]) -> [Int] {
  claim result.size == 2 * shares.size

  last = shares.last() else return []
  earlier = shares[..shares.size - 1]
  numbers_of_shares(earlier) + [Int(last.outcome) - next_outcome(earlier), last.ways]
}

spec fn numbers_of_part(shares: [Share]) -> [Int] { [Int(shares.size)] + numbers_of_shares(shares) }

spec fn numbers_of_parts(all: [List<Share>]) -> [Int] {
  all.flat_map(shares => numbers_of_part(shares))
}

spec fn starts_with_parts(bytes: [u8], all: [List<Share>]) -> Bool {
  ([Int(all.size)] + numbers_of_parts(all)).is_prefix_of(varints.numbers_from(bytes, 0))
}

spec fn are_shares_of(shares: [Share], flat: Odds) -> Bool {
  shares.sum(share => share.ways) == flat.total
    and every outcome: Outcome { ways_of(shares, outcome) == ways_of(flat.shares, outcome) }
}

spec fn are_stored(
  stored: [List<Share>],
  odds_ids: [Size],
  all: Set<Odds>,
  is_used: [Bool],
) -> Bool {
  stored.size <= odds_ids.size and every number, shares in stored {
    odds_id = odds_ids[number]
    if is_used.get(odds_id) == true {
      odds_id < all.size and are_shares_of(shares, all.key_at(odds_id))
    }
  }
}

proof fn numbers_fix_the_shares(a: [Share], b: [Share]) {
  require numbers_of_shares(a) == numbers_of_shares(b)
  claim a == b

  if a.size > 0 { numbers_fix_the_shares(a[..a.size - 1], b[..b.size - 1]) }
}

proof fn numbers_fix_the_parts(a: [List<Share>], b: [List<Share>], numbers: [Int]) {
  require a.size == b.size,
    numbers_of_parts(a).is_prefix_of(numbers),
    numbers_of_parts(b).is_prefix_of(numbers)
  decreases a.size
  claim a == b

  if a.size > 0 {
    first_part_comes_first(a, numbers)
    first_part_comes_first(b, numbers)
    numbers_fix_the_shares(a[0], b[0])
    numbers_fix_the_parts(a[1..], b[1..], numbers[1 + 2 * a[0].size..])
  }
}

proof fn first_part_comes_first(all: [List<Share>], numbers: [Int]) {
  require all.size > 0, numbers_of_parts(all).is_prefix_of(numbers)
  claim numbers.size > 2 * all[0].size and numbers[0] == all[0].size
  claim numbers[1..1 + 2 * all[0].size] == numbers_of_shares(all[0])
  claim numbers_of_parts(all[1..]).is_prefix_of(numbers[1 + 2 * all[0].size..])
}

proof fn parts_read_back(bytes: [u8], stored: [List<Share>], found: [List<Share>]) {
  require bytes == varints.encoding([Int(stored.size)] + numbers_of_parts(stored))
  require stored.size <= Int.max_value(),
    every value in numbers_of_parts(stored) { 0 <= value <= Int.max_value() }
  require starts_with_parts(bytes, found)
  claim found == stored

  numbers = varints.numbers_from(bytes, 0)
  varints.reads_back(bytes, 0, [Int(stored.size)] + numbers_of_parts(stored))
  numbers_fix_the_parts(stored, found, numbers[1..])
}

proof fn terms_read_back(found: Terms, written: [Term]) {
  require written.size <= max_terms, appears_at(found.bytes, recipe_bytes(written), 0)
  claim found.count() == written.size
  claim every number, term in written {
    found.weight(number) == term.weight and found.odds_id(number) == term.odds_id
  }

  varints.reads_back(found.bytes, 1, plan.numbers_of(written))
  prove every number, term in written {
    found.weight(number) == term.weight and found.odds_id(number) == term.odds_id
  } by {
    terms_are_in_a_row(found, number)
  }
}

proof fn terms_are_in_a_row(terms: Terms, number: Int) {
  spec numbers = varints.numbers_from(terms.bytes, 1)

  require 0 <= number, 2 * number + 2 <= numbers.size

  claim terms.weight(number) == numbers[2 * number]
    and terms.odds_id(number) == numbers[2 * number + 1]
  claim varints.numbers_from(terms.bytes, terms.start(number + 1)) == numbers[2 * number + 2..]

  if number > 0 { terms_are_in_a_row(terms, number - 1) }
}

pub proof fn recipe_has_only_its_terms(recipe: Recipe, outcome: Int) {
  require every number in 0..recipe.terms.count() {
    recipe.parts.ways_for(recipe.terms.odds_id(number), outcome) == 0
  }

  claim recipe.numerator(outcome) == 0

  prove every end in 0..recipe.terms.count() + 1 { recipe.numerator_before(end, outcome) == 0 }
}

proof fn weights_only_grow(recipe: Recipe, start: Int, end: Int) {
  require start <= end <= recipe.terms.count()
  decreases end - start
  claim recipe.terms.weight_before(start) <= recipe.terms.weight_before(end)

  if start < end { weights_only_grow(recipe, start, end - 1) }
}

proof fn term_is_in_range(recipe: Recipe, number: Int, outcome: Int) {
  spec row = recipe.terms.row(number, recipe.parts, outcome)

  require 0 <= number < recipe.terms.count()

  claim recipe.terms.has(number)
    and row.weight > 0
    and row.total > 0
    and recipe.common % row.total == 0
  claim recipe.terms.weight_before(number + 1) * recipe.common <= recipe.total
  claim 0 <= recipe.numerator_before(number, outcome)
    and recipe.numerator_before(number + 1, outcome) <= recipe.total
  claim row.ways == 0 or 0 <= recipe.common / row.total * row.weight <= row.over(recipe.common)

  weights_only_grow(recipe, number + 1, recipe.terms.count())
  numerator_is_in_range(recipe, number, outcome)
}
