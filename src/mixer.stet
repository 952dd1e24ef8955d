// Gives the same odds as `odds.mix`, but is quick when it mixes many that are alike.

import ./odds { Ingredient, Odds, Outcome, Positive, Share }

// The last odds that were mixed are in the public fields, likeliest first and then by outcome.
pub type Mixer {
  sums: List<Int>,  // These are by outcome, and are all 0 between calls.
  pub readonly total: Positive = 1,
  pub readonly outcomes: List<Outcome> = [],
  pub readonly ways: List<Int> = [],
}

pub fn Mixer.new(outcome_count: Size) -> Mixer { Mixer { sums: List.filled(outcome_count, 0) } }

// Returns false if the lowest common denominator doesn't fit in an Int. The fractions may not be in
// their lowest terms, which a tree's digits don't need.
pub fn Mixer.mix(edit self, ingredients: [Ingredient]) -> Bool {
  if Scale.of(ingredients) is some(scale) {
    @mix_at(ingredients, scale)
    return true
  }

  mixed = odds.mix(ingredients) else return false
  @total = mixed.total
  @set_shares(mixed.shares)
  true
}

// `common` is a multiple of each ingredient's total, and `total` is that times all their weights.
pub data Scale { common: Positive, total: Positive }

// Returns none if the total would overflow.
pub fn Scale.of(ingredients: [Ingredient]) -> Scale? {
  var common = 1, weights = 0
  for ingredient in ingredients {
    own = ingredient.odds.total
    common = if common == 1 { own } else { try (common / gcd(common, own)).checked_mul(own) }
    weights = try weights.checked_add(ingredient.weight)
  }

  Scale { common, total: try weights.checked_mul(common) }
}

// One division first saves many steps when `a` is much the larger.
fn gcd(a: Int, b: Positive) -> Int { b.gcd(a % b) }

pub fn Mixer.mix_at(edit self, ingredients: [Ingredient], scale: Scale) {
  @total = scale.total
  add_up(ingredients, scale, edit @sums)

  // The last odds were usually those of the level before, so their order is nearly right.
  if @collect_known() < scale.total {
    for ingredient in ingredients {
      for share in ingredient.odds.shares {
        ways = replace(edit @sums[share.outcome], 0)
        if ways == 0 { continue }
        @outcomes.push(share.outcome)
        @ways.push(ways)
      }
    }
  }

  if not sort_by_insertion(edit @outcomes, edit @ways) {
    var shares = @shares()
    shares.sort_by_int(share => share.outcome)
    shares.sort_by_int(share => -share.ways)
    @set_shares(shares)
  }
}

fn add_up(ingredients: [Ingredient], scale: Scale, edit sums: [Int]) {
  for ingredient in ingredients {
    factor = scale.common / ingredient.odds.total * ingredient.weight
    for share in ingredient.odds.shares { sums[share.outcome] += share.ways * factor }
  }
}

// Takes the sums of the outcomes that are listed, drops any that have none, and returns their
// total.
fn Mixer.collect_known(edit self) -> Int {
  (count, collected) = collect(edit @sums, edit @outcomes, edit @ways)
  @outcomes.truncate(count)
  @ways.truncate(count)
  collected
}

fn collect(edit sums: [Int], edit outcomes: [Outcome], edit ways: [Int]) -> (Size, Int) {
  require outcomes.size == ways.size

  var count = 0, collected = 0
  for position in 0..outcomes.size {
    outcome = outcomes[position]
    sum = replace(edit sums[outcome], 0)
    if sum == 0 { continue }
    outcomes[count] = outcome
    ways[count] = sum
    count += 1
    collected += sum
  }

  (count, collected)
}

// Gives up and returns false once a general sort would be quicker.
fn sort_by_insertion(edit outcomes: [Outcome], edit ways: [Int]) -> Bool {
  require outcomes.size == ways.size

  var moves = 0
  for next in 1..ways.size {
    (outcome, count) = (outcomes[next], ways[next])
    if not precedes(outcome, count, outcomes[next - 1], ways[next - 1]) { continue }

    var at = next
    while at > 0 and precedes(outcome, count, outcomes[at - 1], ways[at - 1]) {
      outcomes[at] = outcomes[at - 1]
      ways[at] = ways[at - 1]
      at -= 1
    }

    outcomes[at] = outcome
    ways[at] = count
    moves += next - at
    if moves > 32 * next { return false }
  }

  true
}

// Ties are common and can't be predicted, so this breaks them without a branch.
inline fn precedes(outcome: Outcome, ways: Int, other: Outcome, other_ways: Int) -> Bool {
  ways + Int(outcome < other) > other_ways
}

// Puts the fractions over their lowest common denominator.
pub fn Mixer.reduce(edit self) {
  var factor: Int = @total
  for ways in reverse @ways {
    factor = gcd(ways, factor)
    if factor == 1 { return }
  }

  @total /= factor
  for edit ways in @ways { ways /= factor }
}

// Returns just what `odds.mix` does.
pub fn Mixer.odds_of(edit self, ingredients: [Ingredient]) -> Odds? {
  if not @mix(ingredients) { return none }
  @reduce()

  // allow(slow-guard): Adding up the shares costs less than listing them, and checks the mix.
  Odds { total: @total, shares: @shares() }
}

fn Mixer.shares(self) -> List<Share> {
  List.filled_by(@ways.size, at => Share { outcome: @outcomes[at], ways: @ways[at] })
}

fn Mixer.set_shares(edit self, shares: [Share]) {
  @outcomes = shares.map(share => share.outcome)
  @ways = shares.map(share => Int(share.ways))
}
