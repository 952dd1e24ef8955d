// What a designer is told about one kill in one place.

part of image

import ./payout { Attempt, Payout, stand_for }
import ./trials { Ratio, Trial }

// The rows that can hit in one place.
spec fn Contents.trials(self, rows: [KillRow], region: Int, level: Int, outcome: Int) -> [Trial] {
  row = rows.last() else return []
  rest = @trials(rows[..rows.size - 1], region, level, outcome)
  if @trial(row, region, level, outcome) is some(own) { rest + [own] } else { rest }
}

// A roll on a table has the chances of the ideal tree that its draws follow.
spec fn Contents.trial(self, row: KillRow, region: Int, level: Int, outcome: Int) -> Trial? {
  opaque

  is_elsewhere = row.regions is some(regions) and every own in regions { own != region }
  if is_elsewhere or level < row.levels.first or level > row.levels.last { return none }
  (ways, total) = match row.target {
    :outcome(sure) => (Int(sure == outcome), 1)
    :nested(table_id) => {
      odds = @odds_at(table_id, region, level)
      (@ways_of(odds, outcome), @ideal(odds).total)
    }
  }

  hits = if outcome == nothing { total - ways } else { ways }
  if hits > 0 {
    Trial { rolls: row.rolls, sizes: row.sizes, chance: Ratio { top: hits, bottom: total } }
  } else {
    none
  }
}

spec fn Kill.trials(self, outcome: Int) -> [Trial] {
  @image.contents().trials(@rows, @region, @level, outcome)
}

// Says whether the kill's rows imply this payout for an item.
pub spec fn Kill.has_payout(self, item: Str, own: Payout) -> Bool {
  outcome = @image.header.outcomes.position(item) else return false
  own.is_for(@trials(outcome), outcome)
}

// Returns an item's chance of dropping at all, and its mean count. For "nothing", those are the
// chance of no stack at all, and 0.
pub fn Kill.payout(self, item: Str) -> Payout fails Unknown {
  claim succeeds == @image.header.outcomes.has(item)
  claim if succeeds { @has_payout(item, result) }

  outcome = @image.header.outcomes.position(item) else fail :no_item(item)
  var known = KnownFractions()
  attempts = @attempts(outcome, edit known)
  found = Payout(attempts, outcome)
  proof payout.attempts_give_the_payout(found, attempts, @trials(outcome), outcome)
  found
}

// Lists the rows that can hit.
fn Kill.attempts(self, outcome: Int, edit known: KnownFractions) -> List<Attempt> {
  proved require 0 <= outcome < @image.header.outcomes.size,
    @image.contents().are_right(known, outcome)
  claim @image.contents().are_right(known, outcome) and stand_for(result, @trials(outcome))

  var attempts = List<Attempt>()
  for index, row in @rows {
    invariant stand_for(
      attempts,
      @image.contents().trials(@rows[..index], @region, @level, outcome),
    )

    if @attempt(row, outcome, edit known) is some(attempt) { attempts.push(attempt) }
  }

  attempts
}

inline fn Kill.attempt(self, row: KillRow, outcome: Int, edit known: KnownFractions) -> Attempt? {
  proved require 0 <= outcome < @image.header.outcomes.size, @image.header.has_target(row.target)
  proved require @image.contents().are_right(known, outcome)
  claim @image.contents().are_right(known, outcome) and @is_attempt(result, row, outcome)

  if not row.applies(@region, @level) { return none }
  (ways, total) = match row.target {
    :outcome(sure) => (Int(sure == outcome), 1)
    :nested(table_id) => {
      odds = @image.look_up(u32(table_id), @region, @level)
      proof odds_have_a_tree(@image.contents(), odds)
      @image.contents().known_fraction(odds, outcome, edit known)
    }
  }

  hits = if outcome == nothing { total - ways } else { ways }
  if hits == 0 { return none }
  attempt = Attempt { rolls: row.rolls, sizes: row.sizes, chance: Chance(hits, total) }
  proof if @image.contents().trial(row, @region, @level, outcome) is some(own) {
    trials.equal_in_turn(attempt.trial().chance, Ratio { top: hits, bottom: total }, own.chance)
  }

  attempt
}

spec fn Kill.is_attempt(self, attempt: Attempt?, row: KillRow, outcome: Int) -> Bool {
  own = @image.contents().trial(row, @region, @level, outcome) else return attempt is none
  attempt is some(found) and found.trial().is_like(own)
}

pub data ItemPayout { item: Str, payout: Payout }

// Lists all that the kill can give, by chance, then by mean, and then in the image's order. That
// may include "nothing".
pub fn Kill.payouts(self) -> List<ItemPayout> {
  by_outcome = @all_attempts()
  outcomes = by_outcome.keys().sorted()
  payouts = outcomes.map(outcome => Payout(by_outcome[outcome], outcome))
  order = payout.ranks_of(payouts).sorted_indexes((a, b) => a < b)
  order.filter(index => not payouts[index].chance.is_zero()).map(index => {
    ItemPayout { item: @image.header.outcomes.key_at(outcomes[index]), payout: payouts[index] }
  })
}

// This reads each row's table once. Asking for one item at a time would read it for each of them.
fn Kill.all_attempts(self) -> Map<Outcome, List<Attempt>> {
  var by_outcome = Map<Outcome, List<Attempt>>()
  for row in @rows {
    if not row.applies(@region, @level) { continue }
    for (outcome, chance) in @chances_of(row.target) {
      by_outcome.get_or_insert(outcome, [])
        .push(Attempt { rolls: row.rolls, sizes: row.sizes, chance })
    }
  }

  var known = KnownFractions()
  by_outcome[nothing] = @attempts(nothing, edit known)
  by_outcome
}

// Lists all that one roll can give.
fn Kill.chances_of(self, target: Target) -> List<(Outcome, Chance)> {
  proved require @image.header.has_target(target)

  match target {
    :outcome(sure) => [(sure, Chance(1, 1))]
    :nested(table_id) => {
      drops = @drops_of(table_id)
      (ways, total) = drops.all_ways()
      labels = @image.contents().labels_at(drops.labels)
      List.filled_by(
        ways.size,
        position => (labels.outcome(position), Chance(ways[position], total)),
      )
    }
  }
}
