// What a designer is told about one kill in one place.

part of image

import ./payout { Attempt, Payout }

// Returns an item's chance of dropping at all, and its mean count. For "nothing", those are the
// chance of no stack at all, and 0.
pub fn Kill.payout(self, item: Str) -> Payout fails Unknown {
  outcome = @image.header.outcomes.position(item) else fail :no_item(item)
  var known = KnownFractions()
  Payout(@attempts(outcome, edit known), outcome)
}

// Lists the rows that can hit.
fn Kill.attempts(self, outcome: Int, edit known: KnownFractions) -> List<Attempt> {
  proved require 0 <= outcome < @image.header.outcomes.size,
    @image.contents().are_right(known, outcome)
  claim @image.contents().are_right(known, outcome)

  var attempts = List<Attempt>()
  for row in @rows {
    if not row.applies(@region, @level) { continue }
    (ways, total) = match row.target {
      :outcome(sure) => (Int(sure == outcome), 1)
      :nested(table_id) => @image.contents()
        .known_fraction(@image.look_up(u32(table_id), @region, @level), outcome, edit known)
    }

    hits = if outcome == nothing { total - ways } else { ways }
    if hits > 0 {
      attempts.push(Attempt { rolls: row.rolls, sizes: row.sizes, chance: Chance(hits, total) })
    }
  }

  attempts
}

pub data ItemPayout { item: Str, payout: Payout }

// Lists all that the kill can give, by chance, then by mean, and then in the image's order. That
// may include "nothing".
pub fn Kill.payouts(self) -> List<ItemPayout> {
  by_outcome = @all_attempts()
  outcomes = by_outcome.keys().sorted()
  payouts = outcomes.map(outcome => Payout(by_outcome[outcome], outcome))
  order = payout.ranks_of(payouts).sorted_indexes((a, b) => a < b)
  order.filter(index => not payouts[index].chance.is_zero()).map(index => {
    ItemPayout { item: @image.header.outcomes.key_at(outcomes[index]), payout: payouts[index] }
  })
}

// This reads each row's table once. Asking for one item at a time would read it for each of them.
fn Kill.all_attempts(self) -> Map<Outcome, List<Attempt>> {
  var by_outcome = Map<Outcome, List<Attempt>>()
  for row in @rows {
    if not row.applies(@region, @level) { continue }
    for (outcome, chance) in @chances_of(row.target) {
      by_outcome.get_or_insert(outcome, [])
        .push(Attempt { rolls: row.rolls, sizes: row.sizes, chance })
    }
  }

  var known = KnownFractions()
  by_outcome[nothing] = @attempts(nothing, edit known)
  by_outcome
}

// Lists all that one roll can give.
fn Kill.chances_of(self, target: Target) -> List<(Outcome, Chance)> {
  proved require @image.header.has_target(target)

  match target {
    :outcome(sure) => [(sure, Chance(1, 1))]
    :nested(table_id) => {
      drops = @drops_of(table_id)
      (ways, total) = drops.all_ways()
      labels = @image.contents().labels_at(drops.labels)
      List.filled_by(
        ways.size,
        position => (labels.outcome(position), Chance(ways[position], total)),
      )
    }
  }
}
