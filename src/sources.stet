// Where an item drops.

part of image

// A table in a region, over the longest run of levels for which the item has the same chance.
pub data Source { table_name: Str, region: Str, levels: Levels, chance: Chance }

pub Source is Shown {
  fn text(self) -> Text { "{@chance} from {@table_name} in {@region} at {@levels}" }
}

// Returns every place where an item can drop, best first. Ties are in the order that their tables
// were written, then in that of their regions, and then by level.
pub fn Image.sources(self, item: Str) -> List<Source> fails Unknown {
  from self
  claim succeeds == @header.outcomes.has(item)
  claim if succeeds { is_best_first(result) and @has_ties_in_order(result) }
  claim if succeeds and @header.outcomes.position(item) is some(number) {
    (every source in result { @is_true_source(source, number) })
      and @misses_no_place(result, number)
  }

  outcome = @header.outcomes.position(item) else fail :no_item(item)
  table_ids = @stock.tables_for(outcome).filter(table_id => table_id < @header.tables.size)
  found = @contents().find_all_sites(table_ids, outcome)
  @ranked(found, proof_only(outcome))
}

// At each of its levels, the outcome has just this chance, which isn't 0.
spec fn Image.is_true_source(self, source: Source, outcome: Int) -> Bool {
  table_id = @header.tables.position(source.table_name) else return false
  region = @header.regions.position(source.region) else return false
  @contents().is_true_run(
    @contents().schedule_in(table_id, region),
    outcome,
    source.levels.first,
    source.levels.last,
    source.chance,
  )
}

spec fn Contents.is_true_run(
  self,
  schedule: PackedSchedule,
  outcome: Int,
  first: Int,
  last: Int,
  chance: Chance,
) -> Bool {
  @header.levels.first <= first <= last <= @header.levels.last
    and chance.numerator > 0
    and every level in first..last + 1 {
      @has_chance(schedule.odds_for(level), outcome, chance.numerator, chance.denominator)
    }
}

// Each place where the outcome has any chance is in one of the sources.
spec fn Image.misses_no_place(self, sources: [Source], outcome: Int) -> Bool {
  every table_id in 0..@header.tables.size {
    every region in 0..@header.regions.size {
      every level in @header.levels.first..@header.levels.last + 1 {
        if @contents().ways_of(@contents().odds_at(table_id, region, level), outcome) > 0 {
          any source in sources {
            @place_of(source) == (table_id, region) and source.levels.has(level)
          }
        }
      }
    }
  }
}

spec fn Image.place_of(self, source: Source) -> (Int, Int) {
  (
    @header.tables.position(source.table_name) else -1,
    @header.regions.position(source.region) else -1,
  )
}

// Ties don't overlap either, so no place is listed twice.
spec fn Image.has_ties_in_order(self, sources: [Source]) -> Bool {
  every later, b in sources {
    every earlier in 0..later {
      a = sources[earlier]
      a.chance.exceeds(b.chance)
        or is_before(@place_of(a), a.levels.last, @place_of(b), b.levels.first)
    }
  }
}

// Compares by table, then by region, and then by level.
spec fn is_before(a: (Int, Int), a_level: Int, b: (Int, Int), b_level: Int) -> Bool {
  a.0 < b.0 or (a.0 == b.0 and (a.1 < b.1 or (a.1 == b.1 and a_level < b_level)))
}

// No source has a larger fraction than one that comes before it.
spec fn is_best_first(sources: [Source]) -> Bool {
  every later in 0..sources.size {
    every earlier in 0..later {
      sources[earlier].chance.numerator * sources[later].chance.denominator
        >= sources[later].chance.numerator * sources[earlier].chance.denominator
    }
  }
}

// A source, without its chance or its names. There may be millions, so it's kept small.
data Site { table_id: u32, region: u32, first_level: u16, last_level: u16 }

fn Image.ranked(self, found: Ranking<Site>, outcome: ProofOnly<Int>) -> List<Source> {
  from self
  proved require @contents().are_true(found.entries, outcome)
  proved require every table_id in 0..@header.tables.size {
    @contents().covers_table(found.entries, outcome, table_id)
  }

  claim is_best_first(result) and @has_ties_in_order(result)
  claim (every source in result { @is_true_source(source, outcome) })
    and @misses_no_place(result, outcome)

  // No source is lost.
  claim result.size == found.entries.size
  claim every entry in found.entries {
    any source in result { @is_source_for(source, entry) }
  }

  order = found.best_first()
  sources = order.map(index => {
    (site, chance) = found.entry(index)
    Source {
      table_name: @header.tables.key_at(site.table_id),
      region: @header.regions.key_at(site.region),
      levels: Levels { first: site.first_level, last: site.last_level },
      chance,
    }
  })

  prove every place, index in order { @is_source_for(sources[place], found.entries[index]) }
  prove every index, entry in found.entries {
    any source in sources { @is_source_for(source, entry) }
  } by {
    prove order.has(index)
  }

  proof sources_miss_no_place(self, outcome, found.entries, sources)
  sources
}

spec fn Image.is_source_for(self, source: Source, entry: Entry<Site>) -> Bool {
  @header.tables.position(source.table_name) == Int(entry.thing.table_id)
    and @header.regions.position(source.region) == Int(entry.thing.region)
    and source.levels.first == entry.thing.first_level
    and source.levels.last == entry.thing.last_level
    and source.chance == entry.chance
}

// One outcome's chance in each tree that has been searched, so that shared odds are read once.
type KnownFractions = Map<PackedOdds, (Int, Int)>

fn Contents.find_all_sites(self, table_ids: [u32], outcome: Int) -> Ranking<Site> {
  proved require @can_search(table_ids, outcome)
  claim @lists(result.entries, outcome, table_ids)

  size = max(table_ids.size / 16, 4)
  batches = parallel.filled_by(table_ids.size.ceil_div(size), batch => {
    @find_sites(
      table_ids[batch_start(table_ids, size, batch)..batch_start(table_ids, size, batch + 1)],
      outcome,
    )
  })

  var found = Ranking<Site>()
  for batch, more in batches {
    invariant @lists(found.entries, outcome, table_ids[..batch_start(table_ids, size, batch)])

    proof lists_join(
      self,
      outcome,
      found.entries,
      more.entries,
      table_ids,
      batch_start(table_ids, size, batch),
      batch_start(table_ids, size, batch + 1),
    )
    found.add_all(more)
  }

  found
}

fn batch_start(table_ids: [u32], size: Size, batch: Size) -> Size {
  Size(min(i128(batch) * size, table_ids.size))
}

fn Contents.find_sites(self, table_ids: [u32], outcome: Int) -> Ranking<Site> {
  proved require @can_search(table_ids, outcome)
  claim @lists(result.entries, outcome, table_ids)

  var found = Ranking<Site>(), known = KnownFractions()
  for index, table_id in table_ids {
    spec earlier = found.entries
    added = @add_table(table_id, outcome, edit known, edit found)
    proof lists_join(self, outcome, earlier, added, table_ids, index, index + 1)
  }

  found
}

// Returns the entries that it has added.
fn Contents.add_table(
  self,
  table_id: u32,
  outcome: Int,
  edit known: KnownFractions,
  edit found: Ranking<Site>,
) -> ProofOnly<List<Entry<Site>>> {
  proved require @can_search([table_id], outcome), @are_right(known, outcome)
  claim @are_right(known, outcome) and found.entries == old found.entries + result
  claim @lists(result, outcome, [table_id])

  (schedules, classes) = @schedules_of(table_id)
  var runs = List<List<Run>>()
  for class, schedule in schedules {
    invariant @are_right(known, outcome) and runs.size == class
    invariant every done, own in runs {
      @are_runs_of(own, schedules[done], outcome, @header.levels.last + 1)
    }

    runs.push(@find_runs(schedule, outcome, edit known))
  }

  spec var added: List<Entry<Site>> = []
  for region, class in classes {
    add_sites(edit found, table_id, u32(region), runs[class])
    proof one_more_region(self, outcome, added, table_id, u32(region), runs[class])
    spec added = added + entries_of(runs[class], table_id, u32(region))
  }

  proof_only(added)
}

inline fn add_sites(edit found: Ranking<Site>, table_id: u32, region: u32, runs: [Run]) {
  claim found.entries == old found.entries + entries_of(runs, table_id, region)

  for run in runs { found.add(run.site(table_id, region), run.chance) }
}

// Some levels at which an outcome can drop.
data Run { levels: Levels, chance: Chance }

fn Run.site(self, table_id: u32, region: u32) -> Site {
  Site { table_id, region, first_level: u16(@levels.first), last_level: u16(@levels.last) }
}

// Bands that differ only in other outcomes are joined.
fn Contents.find_runs(
  self,
  schedule: PackedSchedule,
  outcome: Int,
  edit known: KnownFractions,
) -> List<Run> {
  proved require @is_sound_schedule(schedule)
  proved require 0 <= outcome < @header.outcomes.size, @are_right(known, outcome)
  claim @are_right(known, outcome)
  claim @are_runs_of(result, schedule, outcome, @header.levels.last + 1)

  for index in 0..schedule.band_count() { @bytes.prefetch(schedule.odds(index).tail) }

  var runs = List<Run>()
  for index in 0..schedule.band_count() {
    invariant @are_runs_of(runs, schedule, outcome, @band_start(schedule, index))

    (ways, total) = @known_fraction(schedule.odds(index), outcome, edit known)
    proof band_has_its_levels(self, schedule, index)
    if ways > 0 {
      spec earlier = runs
      levels = schedule.levels_of(index, @header.levels)
      add_run(edit runs, levels, ways, total)
      proof one_more_band(self, schedule, outcome, index, earlier, runs, levels, ways, total)
    }
  }

  runs
}

inline fn Contents.known_fraction(
  self,
  odds: PackedOdds,
  outcome: Int,
  edit known: KnownFractions,
) -> (Int, Int) {
  proved require 0 <= outcome < @header.outcomes.size, @are_right(known, outcome)
  proved require @are_sound(odds)
  claim @are_right(known, outcome) and @has_chance(odds, outcome, result.0, result.1)

  if @has_recipe(odds) { return @fraction(odds, outcome) }
  known.get_or_insert_by(odds, () => @fraction(odds, outcome))
}

inline fn add_run(edit runs: List<Run>, levels: Levels, ways: Int, total: Int) {
  claim if total > 0 { has_added(old runs, runs, levels, ways, total) }

  if edit runs.last() is some(run)
      and run.levels.last + 1 == levels.first
      and i128(run.chance.numerator) * total == i128(ways) * run.chance.denominator {
    run.levels.last = levels.last
  } else {
    runs.push(Run { levels, chance: Chance(ways, total) })
  }
}
