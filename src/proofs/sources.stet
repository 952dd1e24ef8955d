// Why the runs of each schedule add up to all of an item's sources.

part of image

spec fn Contents.can_search(self, table_ids: [u32], outcome: Int) -> Bool {
  @is_sound()
    and 0 <= outcome < @header.outcomes.size
    and are_rising(table_ids)
    and every table_id in table_ids { table_id < @header.tables.size }
}

spec fn Contents.are_right(self, known: KnownFractions, outcome: Int) -> Bool {
  every odds, fraction in known {
    if @are_sound(odds) { @has_chance(odds, outcome, fraction.0, fraction.1) }
  }
}

// The runs are true and in order, and have each level before `end` at which the outcome drops.
spec fn Contents.are_runs_of(
  self,
  runs: [Run],
  schedule: PackedSchedule,
  outcome: Int,
  end: Int,
) -> Bool {
  (every run in runs {
    run.levels.last < end
      and @is_true_run(schedule, outcome, run.levels.first, run.levels.last, run.chance)
  })
    and (every later, run in runs {
      every earlier in 0..later { runs[earlier].levels.last < run.levels.first }
    })
    and every level in @header.levels.first..end {
      @ways_of(schedule.odds_for(level), outcome) <= 0 or have_level(runs, level)
    }
}

spec fn have_level(runs: [Run], level: Int) -> Bool {
  any run in runs { run.levels.first <= level <= run.levels.last }
}

spec fn Contents.band_start(self, schedule: PackedSchedule, index: Int) -> Int {
  if index < schedule.count() { schedule.start_of(index) } else { @header.levels.last + 1 }
}

proof fn band_has_its_levels(contents: Contents, schedule: PackedSchedule, index: Int) {
  spec start = contents.band_start(schedule, index)
  spec end = contents.band_start(schedule, index + 1)

  require schedule.divides(contents.header.levels), 0 <= index < schedule.count()

  claim contents.header.levels.first <= start < end <= contents.header.levels.last + 1
  claim every level in start..end { schedule.odds_for(level) == schedule.odds_of(index) }
}

// The last run either is new and has these levels, or has been stretched over them.
spec fn has_added(earlier: [Run], runs: [Run], levels: Levels, ways: Int, total: Int) -> Bool {
  last = runs.last() else return false
  if not last.chance.equals(ways, total) or last.levels.last != levels.last { return false }
  if runs == earlier + [last] { return last.levels == levels }
  stretched = earlier.last() else return false
  runs == earlier.with_item_at(earlier.size - 1, last)
    and stretched.chance == last.chance
    and stretched.levels.first == last.levels.first
    and stretched.levels.last + 1 == levels.first
}

proof fn one_more_band(
  contents: Contents,
  schedule: PackedSchedule,
  outcome: Int,
  index: Int,
  earlier: [Run],
  runs: [Run],
  levels: Levels,
  ways: Int,
  total: Int,
) {
  require schedule.divides(contents.header.levels), 0 <= index < schedule.count(), ways > 0
  require levels.first == contents.band_start(schedule, index),
    levels.last + 1 == contents.band_start(schedule, index + 1)
  require contents.has_chance(schedule.odds_of(index), outcome, ways, total)
  require contents.are_runs_of(earlier, schedule, outcome, levels.first),
    has_added(earlier, runs, levels, ways, total)
  claim contents.are_runs_of(runs, schedule, outcome, levels.last + 1)
}

spec fn Site.place(self) -> (Int, Int) { (@table_id, @region) }

// The entries are true, and in order of place.
spec fn Contents.are_true(self, entries: [Entry<Site>], outcome: Int) -> Bool {
  (every entry in entries { @is_true(entry, outcome) }) and every later, entry in entries {
    every earlier in 0..later {
      is_before(
        entries[earlier].thing.place(),
        entries[earlier].thing.last_level,
        entry.thing.place(),
        entry.thing.first_level,
      )
    }
  }
}

spec fn Contents.is_true(self, entry: Entry<Site>, outcome: Int) -> Bool {
  site = entry.thing
  @is_true_run(
    @schedule_in(site.table_id, site.region),
    outcome,
    site.first_level,
    site.last_level,
    entry.chance,
  )
}

spec fn Contents.covers(
  self,
  entries: [Entry<Site>],
  outcome: Int,
  table_id: Int,
  region: Int,
) -> Bool {
  opaque

  every level in @header.levels.first..@header.levels.last + 1 {
    @ways_of(@odds_at(table_id, region, level), outcome) <= 0 or any entry in entries {
      entry.thing.place() == (table_id, region)
        and entry.thing.first_level <= level <= entry.thing.last_level
    }
  }
}

spec fn Contents.covers_table(self, entries: [Entry<Site>], outcome: Int, table_id: Int) -> Bool {
  every region in 0..@header.regions.size { @covers(entries, outcome, table_id, region) }
}

// The entries are just those of these tables.
spec fn Contents.lists(self, entries: [Entry<Site>], outcome: Int, table_ids: [u32]) -> Bool {
  @are_true(entries, outcome)
    and (every entry in entries { table_ids.has(entry.thing.table_id) })
    and every table_id in table_ids { @covers_table(entries, outcome, table_id) }
}

// The entries are just those of a table's first few regions.
spec fn Contents.lists_regions(
  self,
  entries: [Entry<Site>],
  outcome: Int,
  table_id: Int,
  end: Int,
) -> Bool {
  @are_true(entries, outcome)
    and (every entry in entries {
      entry.thing.table_id == table_id and entry.thing.region < end
    })
    and every region in 0..end { @covers(entries, outcome, table_id, region) }
}

spec fn entries_of(runs: [Run], table_id: u32, region: u32) -> [Entry<Site>] {
  runs.map(run => Entry { thing: run.site(table_id, region), chance: run.chance })
}

proof fn one_more_region(
  contents: Contents,
  outcome: Int,
  entries: [Entry<Site>],
  table_id: u32,
  region: u32,
  runs: [Run],
) {
  spec added = entries_of(runs, table_id, region)

  require contents.lists_regions(entries, outcome, table_id, region)
  require contents.are_runs_of(
    runs,
    contents.schedule_in(table_id, region),
    outcome,
    contents.header.levels.last + 1,
  )

  claim contents.lists_regions(entries + added, outcome, table_id, region + 1)

  prove every index, run in runs { added[index].thing == run.site(table_id, region) }
  prove contents.covers(added, outcome, table_id, region)
}

proof fn lists_join(
  contents: Contents,
  outcome: Int,
  a: [Entry<Site>],
  b: [Entry<Site>],
  table_ids: [u32],
  start: Int,
  end: Int,
) {
  require 0 <= start <= end <= table_ids.size, are_rising(table_ids)
  require contents.lists(a, outcome, table_ids[..start]),
    contents.lists(b, outcome, table_ids[start..end])
  claim contents.lists(a + b, outcome, table_ids[..end])
}

proof fn sources_miss_no_place(
  image: Image,
  outcome: Int,
  entries: [Entry<Site>],
  sources: [Source],
) {
  require every table_id in 0..image.header.tables.size {
    image.contents().covers_table(entries, outcome, table_id)
  }

  require every entry in entries {
    any source in sources { image.is_source_for(source, entry) }
  }

  claim image.misses_no_place(sources, outcome)
}
