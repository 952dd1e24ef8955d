// Why the spans of each kill add up to all of an item's sources.

part of image

spec fn Span.place(self) -> (Int, Int) { (@kill_id, @region) }

spec fn Span.has(self, kill_id: Int, region: Int, level: Int) -> Bool {
  @place() == (kill_id, region) and @levels.first <= level <= @levels.last
}

spec fn Span.precedes(self, other: Span) -> Bool {
  is_before(@place(), @levels.last, other.place(), other.levels.first)
}

spec fn are_in_place_order(spans: [Span]) -> Bool {
  every later, span in spans {
    every earlier in 0..later { spans[earlier].precedes(span) }
  }
}

spec fn have_place(spans: [Span], kill_id: Int, region: Int, level: Int) -> Bool {
  opaque

  any span in spans { span.has(kill_id, region, level) }
}

// The last span either is this one, or has been stretched over it.
spec fn has_added_span(earlier: [Span], spans: [Span], span: Span, is_alike: Bool) -> Bool {
  if spans == earlier + [span] { return true }
  last = earlier.last() else return false
  stretched = spans.last() else return false
  is_alike
    and spans == earlier.with_item_at(earlier.size - 1, stretched)
    and last.place() == span.place()
    and last.levels.last + 1 == span.levels.first
    and stretched.place() == last.place()
    and stretched.case == last.case
    and stretched.levels.first == last.levels.first
    and stretched.levels.last == span.levels.last
}

proof fn one_more_span(earlier: [Span], spans: [Span], span: Span) {
  require has_added_span(earlier, spans, span, true), are_in_place_order(earlier)
  require every other in earlier { other.precedes(span) }
  claim are_in_place_order(spans) and end_before(spans, span.place(), span.levels.last + 1)
  claim every kill_id: Int {
    every region: Int {
      every level: Int {
        if have_place(earlier, kill_id, region, level) or span.has(kill_id, region, level) {
          have_place(spans, kill_id, region, level)
        }
      }
    }
  }
}

spec fn end_before(spans: [Span], place: (Int, Int), level: Int) -> Bool {
  every span in spans { is_before(span.place(), span.levels.last, place, level) }
}

spec fn Image.has_place(self, kill_id: Int, region: Int, level: Int) -> Bool {
  0 <= kill_id < @header.kills.size
    and 0 <= region < @header.regions.size
    and @header.levels.first <= level <= @header.levels.last
}

// At each of the span's levels, its case has the attempts that are there.
spec fn Image.is_surveyed(self, span: Span, cases: Map<List<Attempt>, ()>, outcome: Int) -> Bool {
  span.case < cases.size and @has_attempts(span, cases.key_at(span.case), outcome)
}

spec fn Image.has_attempts(self, span: Span, attempts: [Attempt], outcome: Int) -> Bool {
  opaque

  every level in span.levels.first..span.levels.last + 1 {
    @has_place(span.kill_id, span.region, level)
      and stand_for(attempts, @trials_at(span.kill_id, span.region, level, outcome))
  }
}

// The spans are true and in order, and have each place before this one where there's a chance.
spec fn Survey.reaches(self, image: Image, place: (Int, Int), end: Int) -> Bool {
  0 <= @outcome < image.header.outcomes.size
    and image.contents().are_right(@known, @outcome)
    and (every span in @spans { image.is_surveyed(span, @cases, @outcome) })
    and are_in_place_order(@spans)
    and end_before(@spans, place, end)
    and image.has_spans_before(@spans, @outcome, place, end)
}

spec fn Image.has_spans_before(
  self,
  spans: [Span],
  outcome: Int,
  place: (Int, Int),
  end: Int,
) -> Bool {
  every kill_id in 0..@header.kills.size {
    every region in 0..@header.regions.size {
      every level in @header.levels.first..@header.levels.last + 1 {
        if is_before((kill_id, region), level, place, end)
            and @can_give(kill_id, region, level, outcome) {
          have_place(spans, kill_id, region, level)
        }
      }
    }
  }
}

// Says whether these rows have the same trials as a kill's own, everywhere.
spec fn Image.are_enough(self, rows: [KillRow], all: [KillRow], outcome: Int) -> Bool {
  every region in 0..@header.regions.size {
    every level in @header.levels.first..@header.levels.last + 1 {
      @contents().trials(rows, region, level, outcome)
        == @contents().trials(all, region, level, outcome)
    }
  }
}

// Only a table that's marked can drop the outcome.
spec fn Image.are_marked(self, marks: [Bool], outcome: Int) -> Bool {
  marks.size == @header.stored_count() and every table_id, is_marked in marks {
    is_marked or not @contents().can_drop(table_id, outcome)
  }
}

proof fn unstocked_has_no_ways(image: Image, table_id: Int, region: Int, level: Int, outcome: Int) {
  spec contents = image.contents()

  require 0 <= table_id < image.header.stored_count(), 0 <= region < image.header.regions.size

  claim contents.can_drop(table_id, outcome)
    or contents.ways_of(contents.odds_at(table_id, region, level), outcome) <= 0

  schedule_is_sound(contents, table_id, region)
}

// At each of the span's levels, the kill has this payout.
spec fn Image.pays(self, span: Span, own: Payout, outcome: Int) -> Bool {
  @is_true_payout(span.kill_id, span.region, span.levels, own, outcome)
}

proof fn surveyed_span_pays(
  image: Image,
  span: Span,
  attempts: [Attempt],
  own: Payout,
  outcome: Int,
) {
  require image.has_attempts(span, attempts, outcome),
    own.is_for(payout.trials_of(attempts), outcome)
  claim image.pays(span, own, outcome)
  claim every level in span.levels.first..span.levels.last + 1 {
    image.can_give(span.kill_id, span.region, level, outcome) == (own.chance.top() > 0)
  }

  prove every level in span.levels.first..span.levels.last + 1 {
    own.is_for(image.trials_at(span.kill_id, span.region, level, outcome), outcome)
      and image.can_give(span.kill_id, span.region, level, outcome) == (own.chance.top() > 0)
  } by {
    payout.attempts_give_the_payout(
      own,
      attempts,
      image.trials_at(span.kill_id, span.region, level, outcome),
      outcome,
    )
  }
}

proof fn tied_payout_pays(image: Image, span: Span, own: Payout, other: Payout, outcome: Int) {
  require image.pays(span, own, outcome), not own.exceeds(other), not other.exceeds(own)
  claim image.pays(span, other, outcome)

  prove every level in span.levels.first..span.levels.last + 1 {
    other.is_for(image.trials_at(span.kill_id, span.region, level, outcome), outcome)
  } by {
    payout.ties_are_alike(
      own,
      other,
      image.trials_at(span.kill_id, span.region, level, outcome),
      outcome,
    )
  }
}

// Each span has its case's payout, whose chance isn't 0.
spec fn Image.all_pay(self, spans: [Span], payouts: [Payout], outcome: Int) -> Bool {
  every span in spans {
    span.case < payouts.size
      and payouts[span.case].chance.top() > 0
      and @pays(span, payouts[span.case], outcome)
  }
}
