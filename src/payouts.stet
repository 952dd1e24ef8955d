// What a designer is told about one kill in one place.

part of image

import ./payout { Attempt, Payout, stand_for }
import ./trials { Ratio, Trial }

// The rows that can hit in one place.
spec fn Contents.trials(self, rows: [KillRow], region: Int, level: Int, outcome: Int) -> [Trial] {
  row = rows.last() else return []
  rest = @trials(rows[..rows.size - 1], region, level, outcome)
  if @trial(row, region, level, outcome) is some(own) { rest + [own] } else { rest }
}

spec fn Contents.trial(self, row: KillRow, region: Int, level: Int, outcome: Int) -> Trial? {
  opaque

  is_elsewhere = row.regions is some(regions) and every own in regions { own != region }
  if is_elsewhere or level < row.levels.first or level > row.levels.last { return none }
  own = @roll_chance(row.target, region, level, outcome)
  chance = if outcome == nothing { own.opposite() } else { own }
  if chance.top > 0 { Trial { rolls: row.rolls, sizes: row.sizes, chance } } else { none }
}

// A roll on a table has the chances of the ideal tree that its draws follow.
spec fn Contents.roll_chance(self, target: Target, region: Int, level: Int, outcome: Int) -> Ratio {
  match target {
    :outcome(sure) => Ratio { top: Int(sure == outcome), bottom: 1 }
    :nested(table_id) => {
      odds = @odds_at(table_id, region, level)
      Ratio { top: @ways_of(odds, outcome), bottom: @ideal(odds).total }
    }
  }
}

spec fn Kill.trials(self, outcome: Int) -> [Trial] {
  @image.contents().trials(@rows, @region, @level, outcome)
}

// Says whether the kill's rows imply this payout for an item.
pub spec fn Kill.has_payout(self, item: Str, own: Payout) -> Bool {
  outcome = @image.header.outcomes.position(item) else return false
  own.is_for(@trials(outcome), outcome)
}

// Returns an item's chance of dropping at all, and its mean count. For "nothing", those are the
// chance of no stack at all, and 0.
pub fn Kill.payout(self, item: Str) -> Payout fails Unknown {
  claim succeeds == @image.header.outcomes.has(item)
  claim if succeeds { @has_payout(item, result) }

  outcome = @image.header.outcomes.position(item) else fail :no_item(item)
  var known = KnownFractions()
  attempts = @attempts(outcome, edit known)
  found = Payout(attempts, outcome)
  proof payout.attempts_give_the_payout(found, attempts, @trials(outcome), outcome)
  found
}

// Lists the rows that can hit.
fn Kill.attempts(self, outcome: Int, edit known: KnownFractions) -> List<Attempt> {
  proved require 0 <= outcome < @image.header.outcomes.size,
    @image.contents().are_right(known, outcome)
  claim @image.contents().are_right(known, outcome) and stand_for(result, @trials(outcome))

  var attempts = List<Attempt>()
  for row in @rows {
    if @attempt(row, outcome, edit known) is some(attempt) { attempts.push(attempt) }
  }

  attempts
}

inline fn Kill.attempt(self, row: KillRow, outcome: Int, edit known: KnownFractions) -> Attempt? {
  proved require 0 <= outcome < @image.header.outcomes.size, @image.header.has_target(row.target)
  proved require @image.contents().are_right(known, outcome)
  claim @image.contents().are_right(known, outcome) and @is_attempt(result, row, outcome)

  if not row.applies(@region, @level) { return none }
  (ways, total) = match row.target {
    :outcome(sure) => (Int(sure == outcome), 1)
    :nested(table_id) => {
      odds = @image.look_up(u32(table_id), @region, @level)
      proof odds_have_a_tree(@image.contents(), odds)
      @image.contents().known_fraction(odds, outcome, edit known)
    }
  }

  hits = if outcome == nothing { total - ways } else { ways }
  if hits == 0 { return none }
  attempt = Attempt { rolls: row.rolls, sizes: row.sizes, chance: Chance(hits, total) }
  proof if @image.contents().trial(row, @region, @level, outcome) is some(own) {
    trials.equal_in_turn(attempt.trial().chance, Ratio { top: hits, bottom: total }, own.chance)
  }

  attempt
}

spec fn Kill.is_attempt(self, attempt: Attempt?, row: KillRow, outcome: Int) -> Bool {
  own = @image.contents().trial(row, @region, @level, outcome) else return attempt is none
  attempt is some(found) and found.trial().is_like(own)
}

pub data ItemPayout { item: Str, payout: Payout }

// Lists all that the kill can give, by chance, then by mean, and then in the image's order. That
// may include "nothing".
pub fn Kill.payouts(self) -> List<ItemPayout> {
  claim every row in result {
    @has_payout(row.item, row.payout) and row.payout.chance.top() > 0
  }

  claim every outcome in 0..min(@image.header.outcomes.size, 1 << 32) {
    trials.chance_of(@trials(outcome), outcome).top <= 0
      or any row in result { @outcome_of(row) == outcome }
  }

  claim every later, b in result {
    every earlier in 0..later {
      a = result[earlier]
      a.payout.exceeds(b.payout)
        or (not b.payout.exceeds(a.payout) and @outcome_of(a) < @outcome_of(b))
    }
  }

  (outcomes, payouts) = @possible_payouts()
  order = payout.ranks_of(payouts).sorted_indexes((a, b) => a < b)
  rows = order.map(index => {
    ItemPayout { item: @image.header.outcomes.key_at(outcomes[index]), payout: payouts[index] }
  })

  prove every place, index in order {
    @outcome_of(rows[place]) == outcomes[index] and rows[place].payout == payouts[index]
  }

  prove every index, outcome in outcomes {
    any row in rows { @outcome_of(row) == outcome }
  } by {
    prove order.has(index)
  }

  rows
}

spec fn Kill.outcome_of(self, row: ItemPayout) -> Int {
  @image.header.outcomes.position(row.item) else -1
}

// Returns, in order, the outcomes that have a chance, and their payouts.
fn Kill.possible_payouts(self) -> (List<Outcome>, List<Payout>) {
  claim are_rising(result.0) and @are_payouts(result.0, result.1)
  claim every outcome: Outcome {
    result.0.has(outcome) or trials.chance_of(@trials(outcome), outcome).top <= 0
  }

  by_outcome = @all_attempts()
  candidates = by_outcome.keys().sorted()
  prove are_rising(candidates)
  var outcomes = List<Outcome>(), payouts = List<Payout>()
  for index, outcome in candidates {
    invariant are_rising(outcomes) and @are_payouts(outcomes, payouts)
    invariant every done in outcomes { index > 0 and done <= candidates[index - 1] }
    invariant every done in candidates[..index] {
      outcomes.has(done) or trials.chance_of(@trials(done), done).top <= 0
    }

    own = Payout(by_outcome[outcome], outcome)
    proof payout.attempts_give_the_payout(own, by_outcome[outcome], @trials(outcome), outcome)
    if own.chance.is_zero() { continue }
    outcomes.push(outcome)
    payouts.push(own)
  }

  (outcomes, payouts)
}

spec fn Kill.are_payouts(self, outcomes: [Outcome], payouts: [Payout]) -> Bool {
  outcomes.size == payouts.size and every index, outcome in outcomes {
    payouts[index].is_for(@trials(outcome), outcome) and payouts[index].chance.top() > 0
  }
}

type AttemptsByOutcome = Map<Outcome, List<Attempt>>

spec fn attempts_in(all: AttemptsByOutcome, outcome: Outcome) -> [Attempt] {
  all.get(outcome) else []
}

// This reads each row's table once. Asking for one item at a time would read it for each of them.
fn Kill.all_attempts(self) -> AttemptsByOutcome {
  claim result.has(nothing)
  claim every outcome: Outcome { stand_for(attempts_in(result, outcome), @trials(outcome)) }

  var by_outcome = AttemptsByOutcome()
  for index, row in @rows {
    invariant every item: Outcome {
      item == nothing
        or stand_for(
          attempts_in(by_outcome, item),
          @image.contents().trials(@rows[..index], @region, @level, item),
        )
    }

    @add_attempts(row, edit by_outcome)
  }

  var known = KnownFractions()
  by_outcome[nothing] = @attempts(nothing, edit known)
  by_outcome
}

fn Kill.add_attempts(self, row: KillRow, edit all: AttemptsByOutcome) {
  proved require @image.header.has_target(row.target)
  claim every item: Outcome {
    item == nothing or @has_added(attempts_in(old all, item), attempts_in(all, item), row, item)
  }

  if not row.applies(@region, @level) { return }
  chances = @chances_of(row.target)
  for index, (outcome, chance) in chances {
    invariant every done in 0..index {
      item = chances[done].0
      item == nothing or @has_added(attempts_in(old all, item), attempts_in(all, item), row, item)
    }

    invariant every item: Outcome {
      attempts_in(all, item) == attempts_in(old all, item)
        or any done in 0..index { chances[done].0 == item }
    }

    all.get_or_insert(outcome, []).push(Attempt { rolls: row.rolls, sizes: row.sizes, chance })
  }
}

spec fn Kill.has_added(
  self,
  earlier: [Attempt],
  later: [Attempt],
  row: KillRow,
  item: Int,
) -> Bool {
  own = @image.contents().trial(row, @region, @level, item) else return later == earlier
  later.last() is some(last) and later == earlier + [last] and last.trial().is_like(own)
}

// Lists all that one roll can give.
fn Kill.chances_of(self, target: Target) -> List<(Outcome, Chance)> {
  spec contents = @image.contents()

  proved require @image.header.has_target(target)
  claim result.all_distinct(found => found.0)
  claim every found in result {
    own = contents.roll_chance(target, @region, @level, found.0)
    own.top > 0 and found.1.equals(own.top, own.bottom)
  }

  claim every outcome: Outcome {
    contents.roll_chance(target, @region, @level, outcome).top <= 0
      or any found in result { found.0 == outcome }
  }

  match target {
    :outcome(sure) => [(sure, Chance(1, 1))]
    :nested(table_id) => @drops_of(table_id).chances_by_outcome()
  }
}

fn Drops.chances_by_outcome(self) -> List<(Outcome, Chance)> {
  spec contents = @image.contents()

  claim result.all_distinct(found => found.0)
  claim every found in result {
    own = contents.ways_of(@packed_odds(), found.0)
    own > 0 and found.1.equals(own, @ideal().total)
  }

  claim every outcome: Outcome {
    contents.ways_of(@packed_odds(), outcome) <= 0 or any found in result { found.0 == outcome }
  }

  (all_ways, total) = @all_ways()
  labels = @image.contents().labels_at(@labels)
  var chances = List<(Outcome, Chance)>()
  proof drops_have_a_tree(self)
  proof drops_are_sound(self)
  proof odds_have_a_tree(contents, @packed_odds())
  for position, ways in all_ways {
    invariant chances.size == position and every done, found in chances {
      own = contents.ways_of(@packed_odds(), found.0)
      found.0 == @outcomes()[done] and own > 0 and found.1.equals(own, total)
    }

    proof layout.label_is_there(labels, @top().size, position)
    proof outcome_has_its_ways(contents, @packed_odds(), @outcomes()[position])
    chances.push((labels.outcome(position), Chance(ways, total)))
  }

  prove every position, outcome in @outcomes() { chances[position].0 == outcome }
  chances
}
