// Gives the same odds as `odds.mix`, but is quick when it mixes many that are alike.

part proofs/mixer

import ./mean { is_mean }
import ./odds { Ingredient, Odds, Outcome, Positive, Share, pooled_ways, rows_for, ways_of }

// The last odds that were mixed are in the public fields, likeliest first and then by outcome.
pub type Mixer {
  sums: List<Int>,  // These are by outcome.
  pub readonly total: Positive = 1,
  pub readonly outcomes: List<Outcome> = [],
  pub readonly ways: List<Int> = [],
}
  claim @sums.size <= 1 << 32 and every sum in @sums { sum == 0 }
  claim @outcomes.size == @ways.size and every ways in @ways { ways > 0 }

pub fn Mixer.new(outcome_count: Size) -> Mixer {
  require outcome_count <= 1 << 32

  Mixer { sums: List.filled(outcome_count, 0) }
}

// Each outcome has exactly the weighted mean of its chances in the ingredients.
pub spec fn Mixer.has_mix_of(self, ingredients: [Ingredient]) -> Bool {
  every outcome: Outcome {
    is_mean(rows_for(ingredients, outcome), listed_ways(@outcomes, @ways, outcome), @total)
  }
}

pub spec fn listed_ways(outcomes: [Outcome], ways: [Int], outcome: Outcome) -> Int {
  ways_before(min(outcomes.size, ways.size), outcomes, ways, outcome)
}

spec fn ways_before(end: Int, outcomes: [Outcome], ways: [Int], outcome: Outcome) -> Int {
  require 0 <= end <= min(outcomes.size, ways.size)

  if end == 0 { return 0 }
  ways_before(end - 1, outcomes, ways, outcome)
    + (if outcomes[end - 1] == outcome { ways[end - 1] } else { 0 })
}

// Returns false if the lowest common denominator doesn't fit in an Int. The fractions may not be in
// their lowest terms, which a tree's digits don't need.
pub fn Mixer.mix(edit self, ingredients: [Ingredient]) -> Bool {
  claim if result { @has_mix_of(ingredients) }

  if Scale.of(ingredients) is some(scale) {
    @mix_at(ingredients, scale)
    return true
  }

  mixed = odds.mix(ingredients) else return false
  @total = mixed.total
  set_shares(edit @outcomes, edit @ways, mixed.shares)
  true
}

pub data Scale { common: Positive, total: Positive }

pub spec fn Scale.suits(self, ingredients: [Ingredient]) -> Bool {
  @total == ingredients.sum(ingredient => ingredient.weight) * @common
    and every ingredient in ingredients { @common % ingredient.odds.total == 0 }
}

// Returns none if the total would overflow.
pub fn Scale.of(ingredients: [Ingredient]) -> Scale? {
  claim if result is some(scale) { scale.suits(ingredients) }

  var common = 1, weights = 0
  for index, ingredient in ingredients {
    invariant common > 0 and every done in ingredients[..index] { common % done.odds.total == 0 }

    own = ingredient.odds.total
    common = if common == 1 { own } else { try common_multiple(common, own) }
    weights = try weights.checked_add(ingredient.weight)
  }

  Scale { common, total: try weights.checked_mul(common) }
}

fn common_multiple(a: Positive, b: Positive) -> Int? {
  claim if result is some(multiple) { multiple > 0 and multiple % a == 0 and multiple % b == 0 }

  (a / gcd(a, b)).checked_mul(b)
}

// One division first saves many steps when `a` is much the larger.
fn gcd(a: Positive, b: Positive) -> Int {
  claim result > 0 and a % result == 0 and b % result == 0

  b.gcd(a % b)
}

pub fn Mixer.mix_at(edit self, ingredients: [Ingredient], scale: Scale) {
  proved require scale.suits(ingredients)
  claim @has_mix_of(ingredients)

  @total = scale.total
  add_up(ingredients, scale, edit @sums)
  spec all = @sums

  // The last odds were usually those of the level before, so their order is nearly right.
  if collect_known(edit @sums, edit @outcomes, edit @ways) < scale.total {
    collect_rest(ingredients, proof_only(all), edit @sums, edit @outcomes, edit @ways)
    proof none_is_left(ingredients, scale.common, all, @sums, @outcomes, @ways)
  }

  prove every sum in @sums { sum == 0 }
  sort(edit @outcomes, edit @ways)
  prove every outcome: Outcome {
    is_mean(rows_for(ingredients, outcome), listed_ways(@outcomes, @ways, outcome), @total)
  } by {
    odds.pooled_ways_are_the_mean(ingredients, outcome, scale.common)
  }
}

fn add_up(ingredients: [Ingredient], scale: Scale, edit sums: [Int]) {
  proved require scale.suits(ingredients), every sum in sums { sum == 0 }
  claim sums.sum() == scale.total and every sum in sums { sum >= 0 }
  claim every outcome: Outcome {
    sum_at(sums, outcome) == pooled_ways(ingredients, outcome, scale.common)
  }

  for index, ingredient in ingredients {
    invariant every sum in sums { sum >= 0 }
    invariant sums.sum() == ingredients[..index].sum(done => done.weight) * scale.common
    invariant every outcome: Outcome {
      sum_at(sums, outcome) == pooled_ways(ingredients[..index], outcome, scale.common)
    }

    factor = scale.common / ingredient.odds.total * ingredient.weight
    prove factor * ingredient.odds.total == ingredient.weight * scale.common
    add_shares(ingredient.odds.shares, factor, edit sums)
  }
}

fn add_shares(shares: [Share], factor: Int, edit sums: [Int]) {
  proved require factor >= 0, every sum in sums { sum >= 0 }
  claim every sum in sums { sum >= 0 }
  claim sums.sum() == (old sums).sum() + factor * shares.sum(share => share.ways)
  claim every outcome: Outcome {
    sum_at(sums, outcome) == sum_at(old sums, outcome) + factor * ways_of(shares, outcome)
  }

  for share in shares { sums[share.outcome] += share.ways * factor }
}

// Takes the sums of the outcomes that are listed, drops any that have none, and returns their
// total.
fn collect_known(edit sums: [Int], edit outcomes: List<Outcome>, edit ways: List<Int>) -> Int {
  proved require every sum in sums { sum >= 0 }
  claim has_moved(old sums, sums, outcomes, ways) and result == (old sums).sum() - sums.sum()

  (count, collected) = collect(edit sums, edit outcomes, edit ways)
  outcomes.truncate(count)
  ways.truncate(count)
  collected
}

fn collect(edit sums: [Int], edit outcomes: [Outcome], edit ways: [Int]) -> (Size, Int) {
  require outcomes.size == ways.size
  proved require every sum in sums { sum >= 0 }
  claim result.0 <= ways.size and has_moved(old sums, sums, outcomes[..result.0], ways[..result.0])
  claim result.1 == (old sums).sum() - sums.sum()

  var count = 0, collected = 0
  for position in 0..outcomes.size {
    outcome = outcomes[position]
    sum = replace(edit sums[outcome], 0)
    if sum == 0 { continue }
    outcomes[count] = outcome
    ways[count] = sum
    count += 1
    collected += sum
  }

  (count, collected)
}

// Takes all the sums that are left, and adds them to the lists.
fn collect_rest(
  ingredients: [Ingredient],
  all: ProofOnly<List<Int>>,
  edit sums: [Int],
  edit outcomes: List<Outcome>,
  edit ways: List<Int>,
) {
  proved require has_moved(all, sums, outcomes, ways)
  claim has_moved(all, sums, outcomes, ways)
  claim every ingredient in ingredients { are_taken(ingredient.odds.shares, sums) }

  for ingredient in ingredients {
    for share in ingredient.odds.shares {
      spec earlier = sums
      sum = replace(edit sums[share.outcome], 0)
      if sum == 0 { continue }
      proof moving_one_more(all, earlier, outcomes, ways, share.outcome)
      outcomes.push(share.outcome)
      ways.push(sum)
    }
  }
}

fn sort(edit outcomes: List<Outcome>, edit ways: List<Int>) {
  proved require every count in ways { count > 0 }
  claim outcomes.size == ways.size and every count in ways { count > 0 }
  claim has_same_shares(outcomes, ways, old outcomes, old ways)

  if sort_by_insertion(edit outcomes, edit ways) { return }
  var shares = shares_of(outcomes, ways)
  shares.sort_by_int(share => share.outcome)
  shares.sort_by_int(share => -share.ways)
  set_shares(edit outcomes, edit ways, shares)
}

// Gives up and returns false once a general sort would be quicker.
fn sort_by_insertion(edit outcomes: [Outcome], edit ways: [Int]) -> Bool {
  require outcomes.size == ways.size
  proved require every each in ways { each > 0 }
  claim every each in ways { each > 0 }
  claim has_same_shares(outcomes, ways, old outcomes, old ways)

  var moves = 0
  for next in 1..ways.size {
    (outcome, count) = (outcomes[next], ways[next])
    if not precedes(outcome, count, outcomes[next - 1], ways[next - 1]) { continue }

    var at = next
    while at > 0 and precedes(outcome, count, outcomes[at - 1], ways[at - 1]) {
      // Putting the held share in the gap would give the shares that there were at first.
      invariant has_same_shares(
        outcomes.with_item_at(at, outcome),
        ways.with_item_at(at, count),
        old outcomes,
        old ways,
      )

      proof moving_the_gap(outcomes, ways, at, outcome, count)
      outcomes[at] = outcomes[at - 1]
      ways[at] = ways[at - 1]
      at -= 1
    }

    outcomes[at] = outcome
    ways[at] = count
    moves += next - at
    if moves > 32 * next { return false }
  }

  true
}

// Ties are common and can't be predicted, so this breaks them without a branch.
inline fn precedes(outcome: Outcome, ways: Int, other: Outcome, other_ways: Int) -> Bool {
  ways + Int(outcome < other) > other_ways
}

// Puts the fractions over their lowest common denominator.
pub fn Mixer.reduce(edit self) {
  // No outcome's chance changes.
  claim every outcome: Outcome {
    listed_ways(@outcomes, @ways, outcome) * old @total
      == listed_ways(old @outcomes, old @ways, outcome) * @total
  }

  factor = common_factor(@total, @ways)
  if factor == 1 { return }
  @total /= factor
  divide(edit @ways, factor)
  prove every outcome: Outcome {
    listed_ways(@outcomes, @ways, outcome) * factor == listed_ways(@outcomes, old @ways, outcome)
  } by {
    scaling_the_list(@ways.size, @outcomes, @ways, old @ways, factor, outcome)
  }
}

fn common_factor(total: Positive, ways: [Int]) -> Int {
  claim result > 0 and total % result == 0 and every count in ways { count % result == 0 }

  var factor: Int = total
  for count in reverse ways {
    factor = gcd(count, factor)
    if factor == 1 { break }
  }

  factor
}

fn divide(edit ways: [Int], factor: Positive) {
  proved require every count in ways { count > 0 and count % factor == 0 }
  claim every at, count in ways { count > 0 and count * factor == (old ways)[at] }

  for edit count in ways { count /= factor }
}

// Returns just what `odds.mix` does.
pub fn Mixer.odds_of(edit self, ingredients: [Ingredient]) -> Odds? {
  claim if result is some(mixed) { mixed.is_mix_of(ingredients) }

  if not @mix(ingredients) { return none }
  spec unreduced = self
  @reduce()
  proof reducing_keeps_the_mix(unreduced, self, ingredients)

  // allow(slow-guard): Adding up the shares costs less than listing them, and checks the mix.
  Odds { total: @total, shares: shares_of(@outcomes, @ways) }
}

fn shares_of(outcomes: [Outcome], ways: [Int]) -> List<Share> {
  proved require outcomes.size == ways.size
  claim every outcome: Outcome {
    ways_of(result, outcome) == listed_ways(outcomes, ways, outcome)
  }

  shares = List.filled_by(ways.size, at => Share { outcome: outcomes[at], ways: ways[at] })
  shares
}

fn set_shares(edit outcomes: List<Outcome>, edit ways: List<Int>, shares: [Share]) {
  claim outcomes.size == ways.size and every count in ways { count > 0 }
  claim every outcome: Outcome {
    listed_ways(outcomes, ways, outcome) == ways_of(shares, outcome)
  }

  outcomes = shares.map(share => share.outcome)
  ways = shares.map(share => Int(share.ways))
}
