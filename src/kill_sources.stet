// Which kills give an item.

part of image

// A kill in a region, over the longest run of levels for which the item has the same payout. A
// payout can take many kilobytes, so sources share them.
pub data KillSource { kill_name: Str, region: Str, levels: Levels, payout: Frozen<Payout> }

pub KillSource is Shown {
  fn text(self) -> Text {
    "{@payout.value} from {@kill_name} in {@region} at {@levels}"
  }
}

// Returns every place where a kill can give an item, by chance and then by mean. Ties are in the
// order that their kills were written, then in that of their regions, and then by level.
pub fn Image.kill_sources(self, item: Str) -> List<KillSource> fails Unknown {
  from self
  claim succeeds == @header.outcomes.has(item)
  claim if succeeds and @header.outcomes.position(item) is some(number) {
    @are_kill_sources(result, number)
  }

  outcome = @header.outcomes.position(item) else fail :no_item(item)
  survey = @survey(outcome)
  payouts = parallel.filled_by(survey.cases.size, number => {
    Payout(survey.cases.key_at(number), outcome)
  })

  ranks = payout.ranks_of(payouts)
  spans = @paying_spans(survey, payouts, ranks)
  @ranked_spans(spans, payouts, ranks, proof_only(outcome))
}

spec fn Image.are_kill_sources(self, sources: [KillSource], outcome: Int) -> Bool {
  (every source in sources {
    (kill_id, region) = @kill_place_of(source)
    source.payout.chance.top() > 0
      and @is_true_payout(kill_id, region, source.levels, source.payout.value, outcome)
  })
    and @misses_no_kill(sources, outcome)
    and @are_ranked(sources)
}

// At each of these levels, the kill's rows imply this payout.
spec fn Image.is_true_payout(
  self,
  kill_id: Int,
  region: Int,
  levels: Levels,
  own: Payout,
  outcome: Int,
) -> Bool {
  opaque

  every level in levels.first..levels.last + 1 {
    @has_place(kill_id, region, level)
      and own.is_for(@trials_at(kill_id, region, level, outcome), outcome)
  }
}

spec fn Image.trials_at(self, kill_id: Int, region: Int, level: Int, outcome: Int) -> [Trial] {
  if not 0 <= kill_id < @header.kills.size { return [] }
  @contents().trials(@header.kills.value_at(kill_id), region, level, outcome)
}

spec fn Image.can_give(self, kill_id: Int, region: Int, level: Int, outcome: Int) -> Bool {
  opaque

  trials.chance_of(@trials_at(kill_id, region, level, outcome), outcome).top > 0
}

// Each place where the outcome has any chance is in one of the sources.
spec fn Image.misses_no_kill(self, sources: [KillSource], outcome: Int) -> Bool {
  every kill_id in 0..@header.kills.size {
    every region in 0..@header.regions.size {
      every level in @header.levels.first..@header.levels.last + 1 {
        not @can_give(kill_id, region, level, outcome) or any source in sources {
          @kill_place_of(source) == (kill_id, region) and source.levels.has(level)
        }
      }
    }
  }
}

// They're best first, and ties are in order and don't overlap.
spec fn Image.are_ranked(self, sources: [KillSource]) -> Bool {
  every later, b in sources {
    every earlier in 0..later {
      a = sources[earlier]
      is_earlier = is_before(@kill_place_of(a), a.levels.last, @kill_place_of(b), b.levels.first)
      a.payout.exceeds(b.payout.value) or (not b.payout.exceeds(a.payout.value) and is_earlier)
    }
  }
}

spec fn Image.kill_place_of(self, source: KillSource) -> (Int, Int) {
  (
    @header.kills.position(source.kill_name) else -1,
    @header.regions.position(source.region) else -1,
  )
}

// Some levels at which a kill's attempts are the same. `case` is their position in a Survey.
data Span { kill_id: Size, region: u32, levels: Levels, case: Size }

// One outcome's attempts in every place. Each different list of them is kept, and worked out, once.
type Survey {
  outcome: Int,
  spans: List<Span> = [],
  cases: Map<List<Attempt>, ()> = Map(),
  known: KnownFractions = Map(),
}

fn Image.survey(self, outcome: Int) -> Survey {
  proved require 0 <= outcome < @header.outcomes.size
  claim result.outcome == outcome and result.reaches(self, (@header.kills.size, 0), 0)

  may_drop = @may_drop(outcome)
  var survey = Survey { outcome }
  for kill_id in 0..@header.kills.size {
    invariant survey.outcome == outcome and survey.reaches(self, (kill_id, 0), 0)

    rows = @rows_that_may_hit(@header.kills.value_at(kill_id), outcome, may_drop)
    if rows.is_empty() and outcome != nothing { continue }
    for region in 0..@header.regions.size {
      invariant survey.outcome == outcome and survey.reaches(self, (kill_id, region), 0)

      var level: Int = @header.levels.first
      while level <= @header.levels.last {
        decreases @header.levels.last - level
        invariant survey.outcome == outcome and survey.reaches(self, (kill_id, region), level)

        level = survey.add(kill_id, Kill { image: self, rows, region: u32(region), level })
      }
    }
  }

  survey
}

// Says, for each table and helper, whether the stock has it for an outcome.
fn Image.may_drop(self, outcome: Int) -> List<Bool> {
  proved require 0 <= outcome < @header.outcomes.size
  claim @are_marked(result, outcome)

  var marks = List.filled(@header.stored_count(), false)
  table_ids = @stock.tables_for(outcome)
  for index, table_id in table_ids {
    invariant every done in table_ids[..index] { marks.get(done) == true }

    marks[table_id] = true
  }

  marks
}

fn Image.rows_that_may_hit(self, all: [KillRow], outcome: Int, may_drop: [Bool]) -> List<KillRow> {
  proved require @header.is_sound_kill(all), @are_marked(may_drop, outcome)
  claim @header.is_sound_kill(result) and @are_enough(result, all, outcome)

  var rows = List<KillRow>()
  for index, row in all {
    invariant rows.sum(own => own.rolls) <= all[..index].sum(own => own.rolls)

    may_hit = outcome == nothing or match row.target {
      :outcome(sure) => sure == outcome
      :nested(table_id) => may_drop[table_id]
    }

    prove every region in 0..@header.regions.size {
      every level in @header.levels.first..@header.levels.last + 1 {
        may_hit or @contents().trial(row, region, level, outcome) is none
      }
    } by {
      if row.target is :nested(table_id) {
        unstocked_has_no_ways(self, table_id, region, level, outcome)
      }
    }

    if may_hit { rows.push(row) }
  }

  rows
}

// Adds the span that starts at the kill's level, and returns the level after it.
fn Survey.add(edit self, kill_id: Size, kill: Kill) -> Int {
  spec image = kill.image

  proved require kill_id < image.header.kills.size,
    @reaches(image, (kill_id, kill.region), kill.level)
  proved require image.are_enough(kill.rows, image.header.kills.value_at(kill_id), @outcome)
  claim result > kill.level and @outcome == old @outcome
  claim @reaches(image, (kill_id, kill.region), result)

  attempts = kill.attempts(@outcome, edit @known)
  case = @cases.position_or_insert(attempts, ())
  end = kill.next_change(proof_only(@outcome))
  levels = Levels { first: kill.level, last: end - 1 }
  span = Span { kill_id, region: kill.region, levels, case }
  add_span(edit @spans, span, @spans.last()?.case == case)
  proof one_more_span(old @spans, @spans, span)
  end
}

// Returns the next level at which a row starts, stops or has other odds, or else the one after the
// world's last.
fn Kill.next_change(self, outcome: ProofOnly<Int>) -> Int {
  claim @level < result <= @image.header.levels.last + 1
  claim every level in @level..result {
    @image.contents().trials(@rows, @region, level, outcome) == @trials(outcome)
  }

  var next: Int = @image.header.levels.last + 1
  for row in @rows {
    invariant @level < next <= @image.header.levels.last + 1

    next = min(next, @next_change_of(row, outcome))
  }

  next
}

inline fn Kill.next_change_of(self, row: KillRow, outcome: ProofOnly<Int>) -> Int {
  proved require @image.header.has_target(row.target)
  claim result > @level
  claim every level in @level..result {
    @image.contents().trial(row, @region, level, outcome)
      == @image.contents().trial(row, @region, @level, outcome)
  }

  if @level < row.levels.first { return row.levels.first }
  if not row.applies(@region, @level) { return Int.max_value() }
  :nested(table_id) = row.target else return row.levels.last + 1
  schedule = @image.contents().schedule_of(u32(table_id), @region)
  min(row.levels.last, schedule.levels_of(schedule.index_at(@level), @image.header.levels).last) + 1
}

// Stretches the last span instead, if this one is alike and carries on from it.
inline fn add_span(edit spans: List<Span>, span: Span, is_alike: Bool) {
  claim has_added_span(old spans, spans, span, is_alike)

  if is_alike
      and edit spans.last() is some(last)
      and (last.kill_id, last.region) == (span.kill_id, span.region)
      and last.levels.last + 1 == span.levels.first {
    last.levels.last = span.levels.last
  } else {
    spans.push(span)
  }
}

// Leaves out the spans that have no chance, and joins those whose attempts come to the same payout.
fn Image.paying_spans(self, survey: Survey, payouts: [Payout], ranks: [Size]) -> List<Span> {
  spec outcome = survey.outcome

  proved require survey.reaches(self, (@header.kills.size, 0), 0), payout.are_ranks(ranks, payouts)
  proved require payouts.size == survey.cases.size,
    every case, own in payouts {
      own.is_for(payout.trials_of(survey.cases.key_at(case)), outcome)
    }

  claim @all_pay(result, payouts, outcome) and are_in_place_order(result)
  claim @has_spans_before(result, outcome, (@header.kills.size, 0), 0)

  var spans = List<Span>()
  for index, span in survey.spans {
    invariant @all_pay(spans, payouts, outcome) and are_in_place_order(spans)
    invariant every own in spans {
      index == survey.spans.size or own.precedes(survey.spans[index])
    }

    invariant every done in survey.spans[..index] {
      every level in done.levels.first..done.levels.last + 1 {
        not @can_give(done.kill_id, done.region, level, outcome)
          or have_place(spans, done.kill_id, done.region, level)
      }
    }

    own = payouts[span.case]
    proof surveyed_span_pays(self, span, survey.cases.key_at(span.case), own, outcome)
    if own.chance.is_zero() { continue }
    is_alike = spans.last() is some(last) and ranks[last.case] == ranks[span.case]
    proof if is_alike {
      tied_payout_pays(self, span, own, payouts[spans[spans.size - 1].case], outcome)
    }

    spec earlier = spans
    add_span(edit spans, span, is_alike)
    proof one_more_span(earlier, spans, span)
  }

  spans
}

fn Image.ranked_spans(
  self,
  spans: [Span],
  take payouts: List<Payout>,
  ranks: [Size],
  outcome: ProofOnly<Int>,
) -> List<KillSource> {
  from self
  proved require @all_pay(spans, payouts, outcome), are_in_place_order(spans)
  proved require @has_spans_before(spans, outcome, (@header.kills.size, 0), 0),
    payout.are_ranks(ranks, payouts)
  claim @are_kill_sources(result, outcome)

  var frozen = List<Frozen<Payout>>()
  for own in take payouts { frozen.push(Frozen.of(own)) }

  order = spans.map(span => ranks[span.case]).sorted_indexes((a, b) => a < b)
  sources = order.map(index => {
    span = spans[index]
    KillSource {
      kill_name: @header.kills.key_at(span.kill_id),
      region: @header.regions.key_at(span.region),
      levels: span.levels,
      payout: frozen[span.case],
    }
  })

  prove every place, index in order {
    @kill_place_of(sources[place]) == spans[index].place()
      and sources[place].levels == spans[index].levels
      and sources[place].payout.value == (old payouts)[spans[index].case]
  }

  prove every index, span in spans {
    any source in sources {
      @kill_place_of(source) == span.place() and source.levels == span.levels
    }
  } by {
    prove order.has(index)
  }

  sources
}
