// Which kills give an item.

part of image

// A kill in a region, over the longest run of levels for which the item has the same payout. A
// payout can take many kilobytes, so sources share them.
pub data KillSource { kill_name: Str, region: Str, levels: Levels, payout: Frozen<Payout> }

pub KillSource is Shown {
  fn text(self) -> Text {
    "{@payout.value} from {@kill_name} in {@region} at {@levels}"
  }
}

// Returns every place where a kill can give an item, by chance and then by mean. Ties are in the
// order that their kills were written, then in that of their regions, and then by level.
pub fn Image.kill_sources(self, item: Str) -> List<KillSource> fails Unknown {
  from self

  outcome = @header.outcomes.position(item) else fail :no_item(item)
  survey = @survey(outcome)
  payouts = parallel.filled_by(survey.cases.size, number => {
    Payout(survey.cases.key_at(number), outcome)
  })

  // Different attempts can come to the same payout, so spans are joined again once they're ranked.
  ranks = payout.ranks_of(payouts)
  var spans = List<Span>()
  for span in survey.spans {
    if payouts[span.case].chance.is_zero() { continue }
    add_span(edit spans, span, other => ranks[other] == ranks[span.case])
  }

  spans.sort_by_int(span => ranks[span.case])
  var frozen = List<Frozen<Payout>>()
  for own in take payouts { frozen.push(Frozen.of(own)) }
  spans.map(span => KillSource {
    kill_name: @header.kills.key_at(span.kill_id),
    region: @header.regions.key_at(span.region),
    levels: span.levels,
    payout: frozen[span.case],
  })
}

// Some levels at which a kill's attempts are the same. `case` is their position in a Survey.
data Span { kill_id: Size, region: u32, levels: Levels, case: Size }

// One outcome's attempts in every place. Each different list of them is kept, and worked out, once.
type Survey {
  outcome: Int,
  spans: List<Span> = [],
  cases: Map<List<Attempt>, ()> = Map(),
  known: KnownFractions = Map(),
}

fn Image.survey(self, outcome: Int) -> Survey {
  proved require 0 <= outcome < @header.outcomes.size

  var may_hit = List.filled(@header.stored_count(), outcome == nothing)
  for table_id in @stock.tables_for(outcome) { may_hit[table_id] = true }

  var survey = Survey { outcome }
  for kill_id in 0..@header.kills.size {
    rows = @header.kills.value_at(kill_id).filter(row => match row.target {
      :outcome(sure) => outcome == sure or outcome == nothing
      :nested(table_id) => may_hit[table_id]
    })

    if rows.is_empty() and outcome != nothing { continue }
    for region in 0..@header.regions.size {
      var level: Int = @header.levels.first
      while level <= @header.levels.last {
        level = survey.add(kill_id, Kill { image: self, rows, region: u32(region), level })
      }
    }
  }

  survey
}

// Adds the span that starts at the kill's level, and returns the level after it.
fn Survey.add(edit self, kill_id: Size, kill: Kill) -> Int {
  proved require 0 <= @outcome < kill.image.header.outcomes.size,
    kill.image.contents().are_right(@known, @outcome)
  claim kill.image.contents().are_right(@known, @outcome) and @outcome == old @outcome

  case = @cases.position_or_insert(kill.attempts(@outcome, edit @known), ())
  end = kill.next_change()
  span = Span {
    kill_id,
    region: kill.region,
    levels: Levels { first: kill.level, last: end - 1 },
    case,
  }

  add_span(edit @spans, span, other => other == case)
  end
}

// Returns the next level at which a row starts, stops or has other odds, or else the one after the
// world's last.
fn Kill.next_change(self) -> Int {
  (contents, levels) = (@image.contents(), @image.header.levels)
  var next = levels.last + 1
  for row in @rows {
    if @level < row.levels.first { next = min(next, row.levels.first) }
    if not row.applies(@region, @level) { continue }
    next = min(next, row.levels.last + 1)
    :nested(table_id) = row.target else continue
    schedule =
      contents.schedule_at(contents.schedule_offset(contents.header.entry(table_id, @region)))
    next = min(next, schedule.levels_of(schedule.index_at(@level), levels).last + 1)
  }

  next
}

// Stretches the last span instead, if this one carries on from it with a case that's alike.
inline fn add_span(edit spans: List<Span>, span: Span, is_alike: fn(Size) -> Bool) {
  if edit spans.last() is some(last)
      and (last.kill_id, last.region) == (span.kill_id, span.region)
      and last.levels.last + 1 == span.levels.first
      and is_alike(last.case) {
    last.levels.last = span.levels.last
  } else {
    spans.push(span)
  }
}
