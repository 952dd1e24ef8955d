// Writes a recipe, and reads one where it lies in an image.

part of parts

pub spec fn recipe_bytes(terms: [Term]) -> [u8] {
  require terms.size <= max_terms

  [u8(terms.size)] + varints.encoding(plan.numbers_of(terms))
}

pub fn write_recipe(edit output: List<u8>, terms: [Term]) {
  require terms.size <= max_terms
  claim output == old output + recipe_bytes(terms)

  output.push(u8(terms.size))
  plan.write_terms(edit output, terms)
}

// If a recipe was written for some ingredients, and the parts have their odds, then both ways of
// reading it give back each chance of their mix exactly.
pub proof fn a_recipe_fixes_the_chance(
  ingredients: [Ingredient],
  terms: [Term],
  recipe: Recipe,
  outcome: Outcome,
) {
  spec rows = odds.rows_for(ingredients, outcome)

  require terms.size == ingredients.size, terms.size <= max_terms
  require appears_at(recipe.terms.bytes, recipe_bytes(terms), 0)
  require every number, term in terms {
    term.weight == ingredients[number].weight
      and recipe.parts.has_odds(term.odds_id, ingredients[number].odds)
  }

  require Recipe.read(recipe.terms.bytes, recipe.parts) is not none

  claim if recipe.ways(outcome) returns ways { is_mean(rows, ways, recipe.total) }
  claim if recipe.parts.fraction(recipe.terms, outcome) returns (ways, total) {
    is_mean(rows, ways, total)
  }

  terms_read_back(recipe.terms, terms)
  prove recipe.terms.rows(terms.size, recipe.parts, outcome) == rows
  numerator_is_the_mean(recipe, outcome)
}

// The terms of a recipe that's known to be sound.
pub type Terms { pub readonly bytes: [u8] }

// This is only for bytes that `Recipe.read` has accepted.
pub fn Terms.trusted(bytes: [u8]) -> Terms { Terms { bytes } }

pub spec fn Terms.count(self) -> Int { @bytes.first() else 0 }

pub spec fn Terms.weight(self, number: Int) -> Int { varints.value_at(@bytes, @start(number)) }
pub spec fn Terms.odds_id(self, number: Int) -> Int { varints.value_at(@bytes, @middle(number)) }

pub spec fn Terms.start(self, number: Int) -> Int {
  if number <= 0 {
    1
  } else {
    varints.end_of(@bytes, varints.end_of(@bytes, @start(number - 1)))
  }
}

spec fn Terms.middle(self, number: Int) -> Int { varints.end_of(@bytes, @start(number)) }

// Lists the weights of the first few terms, and their chances of one outcome.
pub spec fn Terms.rows(self, count: Int, parts: Parts, outcome: Int) -> [Weighted] {
  claim result.size == max(count, 0)
  claim every number, row in result { row == @row(number, parts, outcome) }

  if count <= 0 {
    []
  } else {
    @rows(count - 1, parts, outcome) + [@row(count - 1, parts, outcome)]
  }
}

pub spec fn Terms.row(self, number: Int, parts: Parts, outcome: Int) -> Weighted {
  odds_id = @odds_id(number)
  Weighted {
    weight: @weight(number),
    ways: parts.ways_for(odds_id, outcome),
    total: parts.total_for(odds_id),
  }
}

spec fn Terms.weight_before(self, end: Int) -> Int {
  if end <= 0 { 0 } else { @weight_before(end - 1) + @weight(end - 1) }
}

pub spec fn Terms.has(self, number: Int) -> Bool {
  opaque

  varints.is_at(@bytes, @start(number)) and varints.is_at(@bytes, @middle(number))
}

// The first few terms are all there, and `common` is a multiple of each one's total.
pub spec fn Terms.are_sound(self, count: Int, parts: Parts, common: Int) -> Bool {
  every number in 0..count {
    total = parts.total_for(@odds_id(number))
    @has(number) and @weight(number) > 0 and total > 0 and common % total == 0
  }
}

// Returns the weight and the odds_id of the term that starts at `at`.
pub inline fn Terms.next(self, edit at: Int, number: ProofOnly<Int>) -> (Int, Int) {
  claim if number >= 0 and @has(number) and old at == @start(number) {
    result.0 == @weight(number) and result.1 == @odds_id(number) and at == @start(number + 1)
  }

  weight = varints.read_again(@bytes, edit at)
  (weight, varints.read_again(@bytes, edit at))
}

pub type Recipe {
  pub readonly terms: Terms,
  pub readonly parts: read Parts,
  pub readonly common: Positive,
  pub readonly total: Positive,
}
  claim 1 <= @terms.count() <= max_terms and @terms.are_sound(@terms.count(), @parts, @common)
  claim @total == @terms.weight_before(@terms.count()) * @common

// The numerator of an outcome's chance.
pub spec fn Recipe.numerator(self, outcome: Int) -> Int {
  opaque

  claim 0 <= result <= @total by { numerator_is_in_range(self, @terms.count(), outcome) }

  @numerator_before(@terms.count(), outcome)
}

spec fn Recipe.numerator_before(self, end: Int, outcome: Int) -> Int {
  if end <= 0 { return 0 }
  @numerator_before(end - 1, outcome) + @terms.row(end - 1, @parts, outcome).over(@common)
}

pub proof fn numerator_is_the_mean(recipe: Recipe, outcome: Int) {
  claim is_mean(
    recipe.terms.rows(recipe.terms.count(), recipe.parts, outcome),
    recipe.numerator(outcome),
    recipe.total,
  )

  sums_of_rows(recipe, recipe.terms.count(), outcome)
  mean.pooling_gives_the_mean(
    recipe.terms.rows(recipe.terms.count(), recipe.parts, outcome),
    recipe.common,
  )
}

// Returns none unless `bytes` starts with a sound recipe.
pub fn Recipe.read(bytes: [u8], parts: Parts) -> Recipe? {
  from bytes, parts
  claim never panics
  claim if result is some(recipe) {
    recipe.terms.bytes == bytes and identical(recipe.parts, parts)
  }

  // Any common multiple will do, and a product is far quicker to find than the least one.
  Recipe.read_with(bytes, parts, false) else Recipe.read_with(bytes, parts, true)
}

inline fn Recipe.read_with(bytes: [u8], parts: Parts, wants_least: Bool) -> Recipe? {
  from bytes, parts
  claim never panics
  claim if result is some(recipe) {
    recipe.terms.bytes == bytes and identical(recipe.parts, parts)
  }

  (terms, count) = (Terms { bytes }, try bytes.first())
  if not 1 <= count <= max_terms { return none }
  var at = 1, common = 1, weights = 0
  for number in 0..count {
    invariant at == terms.start(number) and weights == terms.weight_before(number)
    invariant common > 0 and terms.are_sound(number, parts, common)

    weights = try weights.checked_add(try Positive.of(try varints.read(bytes, edit at)))
    part_number = (try varints.read(bytes, edit at)) - parts.outcome_count
    if part_number < 0 { continue }
    total = try Positive.of((try parts.parts.get(part_number)).total)
    common = try common_multiple(common, total, wants_least)
  }

  Recipe { terms, parts, common, total: try weights.checked_mul(common) }
}

inline fn common_multiple(a: Positive, b: Positive, wants_least: Bool) -> Int? {
  claim if result is some(multiple) { multiple > 0 and multiple % a == 0 and multiple % b == 0 }

  if wants_least { odds.checked_lcm(a, b) } else { a.checked_mul(b) }
}

pub fn Recipe.ways(self, outcome: Int) -> Int {
  claim never panics
  claim result == @numerator(outcome)

  var sum = 0, at = 1
  for number in 0..@terms.bytes[0] {
    invariant at == @terms.start(number) and sum == @numerator_before(number, outcome)

    proof term_is_in_range(self, number, outcome)
    (weight, odds_id) = @terms.next(edit at, proof_only(number))
    sum += @term_ways(weight, odds_id, outcome)
  }

  sum
}

// Returns one term's share of an outcome's numerator.
inline fn Recipe.term_ways(self, weight: Int, odds_id: Int, outcome: Int) -> Int {
  spec row = Weighted {
    weight,
    ways: @parts.ways_for(odds_id, outcome),
    total: @parts.total_for(odds_id),
  }

  proved require weight > 0, odds_id >= 0, row.total > 0, row.over(@common) <= @total
  claim never panics
  claim result == row.over(@common)

  part = @parts.part(odds_id) else return if odds_id == outcome { @common * weight } else { 0 }
  ways = @parts.ways_in(odds_id, outcome)
  if ways > 0 { @common / part.total * weight * ways } else { 0 }
}

// Adds each outcome's numerator to its sum.
pub fn Recipe.add_to(self, edit sums: [Int]) {
  claim sums.sum() == (old sums).sum() + @total
  claim every outcome, sum in sums { sum == (old sums)[outcome] + @numerator(outcome) }

  var at = 1
  for number in 0..@terms.bytes[0] {
    invariant at == @terms.start(number)
    invariant sums.sum() == (old sums).sum() + @terms.weight_before(number) * @common
    invariant every outcome, sum in sums {
      sum == (old sums)[outcome] + @numerator_before(number, outcome)
    }

    (weight, odds_id) = @terms.next(edit at, proof_only(number))
    if @parts.part(odds_id) is some(part) {
      prove part.total == @parts.total_for(odds_id)
      prove @common / part.total * weight * part.total == weight * @common
      @parts.add_part(odds_id, @common / part.total * weight, edit sums)
    } else {
      sums[odds_id] += @common * weight
    }
  }
}

inline fn Parts.add_part(self, odds_id: Int, factor: Int, edit sums: [Int]) {
  claim sums.sum() == (old sums).sum() + factor * @total_for(odds_id)
  claim every outcome, sum in sums {
    sum == (old sums)[outcome] + factor * @ways_for(odds_id, outcome)
  }

  part = @parts[odds_id - @outcome_count]
  spec shares = @shares[odds_id - @outcome_count]
  prove part.holds(shares, @outcomes, @ways)
  ways = @ways[part.start..part.end]
  for at, found in @outcomes[part.start..part.end] {
    invariant sums.sum() == (old sums).sum() + factor * shares[..at].sum(share => share.ways)
    invariant every outcome, sum in sums {
      sum == (old sums)[outcome] + factor * ways_of(shares[..at], outcome)
    }

    sums[found] += factor * ways[at]
  }
}

// Returns an outcome's chance in a sound recipe, as a numerator and a denominator. Only the parts
// that have the outcome go into those, which makes this quicker than reading a Recipe.
pub fn Parts.fraction(self, terms: Terms, outcome: Int) -> (Int, Int) {
  proved require Recipe.read(terms.bytes, self) is not none
  claim never panics
  claim is_mean(terms.rows(terms.count(), self, outcome), result.0, result.1)

  // The denominator divides the recipe's own, so it fits too.
  spec multiple = Recipe.read(terms.bytes, self)?.common else 1
  var sum = 0, common = 1, weights = 0, at = 1
  for number in 0..terms.bytes[0] {
    invariant at == terms.start(number) and common > 0 and multiple % common == 0
    invariant weights == terms.weight_before(number) and weights >= number
    invariant 0 <= sum <= weights * common and weights * multiple <= Int.max_value()
    invariant weights == mean.total_weight(terms.rows(number, self, outcome))
    invariant mean.adds_up_to(terms.rows(number, self, outcome), sum, common)

    spec earlier = (sum, common)
    proof if Recipe.read(terms.bytes, self) is some(recipe) {
      term_is_in_range(recipe, number, outcome)
    }

    (weight, odds_id) = terms.next(edit at, proof_only(number))
    (sum, common) =
      @plus_term(sum, common, weight, odds_id, outcome, proof_only(weights), proof_only(multiple))
    weights += weight
    proof mean.one_more_row(
      terms.rows(number + 1, self, outcome),
      earlier.0,
      earlier.1,
      sum,
      common,
    )
  }

  proof mean.sum_gives_the_mean(terms.rows(terms.count(), self, outcome), sum, common)
  prove weights * common <= weights * multiple
  (sum, weights * common)
}

// Adds a term's weight times its chance of the outcome to `sum / common`.
inline fn Parts.plus_term(
  self,
  sum: Int,
  common: Int,
  weight: Int,
  odds_id: Int,
  outcome: Int,
  weights: ProofOnly<Int>,
  multiple: ProofOnly<Int>,
) -> (Int, Int) {
  spec total = @total_for(odds_id)

  proved require odds_id >= 0, total > 0, weight > 0
  proved require common > 0, weights >= 0, 0 <= sum <= weights * common
  proved require multiple > 0,
    multiple % common == 0,
    multiple % total == 0,
    (weights + weight) * multiple <= Int.max_value()
  claim never panics
  claim result.1 > 0 and multiple % result.1 == 0 and 0 <= result.0 <= (weights + weight) * result.1
  claim (sum * total + weight * @ways_for(odds_id, outcome) * common) * result.1
    == result.0 * (common * total)

  part = @part(odds_id)
    else return (if odds_id == outcome { sum + weight * common } else { sum }, common)
  prove part.total == total
  ways = @ways_in(odds_id, outcome)
  if ways == 0 { return (sum, common) }

  // Both fractions are scaled to their lowest common denominator.
  (factor, own_factor) = factors_to_lcm(common, part.total, multiple)
  prove 0 < ways <= total
  prove 0 <= sum * factor <= weights * common * factor
  prove 0 < own_factor * weight <= own_factor * weight * ways <= own_factor * weight * total
  prove own_factor * weight * total == weight * common * factor
  prove (weights + weight) * (common * factor) <= (weights + weight) * multiple
  (sum * factor + own_factor * weight * ways, common * factor)
}

// Returns what each number has to be multiplied by to give their least common multiple.
inline fn factors_to_lcm(a: Int, b: Int, multiple: ProofOnly<Int>) -> (Int, Int) {
  proved require a > 0, b > 0, multiple > 0, multiple % a == 0, multiple % b == 0
  claim never panics
  claim result.0 > 0
    and result.1 > 0
    and a * result.0 == b * result.1
    and multiple % (a * result.0) == 0

  if a == 1 { return (b, 1) }
  shared_factor = a.gcd(b)
  proof chance.lcm_divides_any_multiple(a, b, multiple)
  (b / shared_factor, a / shared_factor)
}
