// Where an item drops.

part of image

// A table in a region, over the longest run of levels for which the item has the same chance.
pub data Source { table_name: Str, region: Str, levels: Levels, chance: Chance }

pub Source is Shown {
  fn text(self) -> Text { "{@chance} from {@table_name} in {@region} at {@levels}" }
}

// Returns every place where an item can drop, best first. Ties are in the order that their tables
// were written, then in that of their regions, and then by level.
pub fn Image.sources(self, item: Str) -> List<Source> fails Unknown {
  from self
  claim if succeeds { is_best_first(result) }

  outcome = @header.outcomes.position(item) else fail :no_item(item)
  table_ids = @stock.tables_for(outcome)
  batches = table_ids.chunks(max(table_ids.size / 16, 4)).list()
  var found = Ranking<Site>()
  for more in parallel.map(batches, batch => @contents().find_sites(batch, outcome)) {
    found.add_all(more)
  }

  @ranked(found)
}

// No source has a larger fraction than one that comes before it.
spec fn is_best_first(sources: [Source]) -> Bool {
  every later in 0..sources.size {
    every earlier in 0..later {
      sources[earlier].chance.numerator * sources[later].chance.denominator
        >= sources[later].chance.numerator * sources[earlier].chance.denominator
    }
  }
}

// A source, without its chance or its names. There may be millions, so it's kept small.
data Site { table_id: u32, region: u32, first_level: u16, last_level: u16 }

fn Image.ranked(self, found: Ranking<Site>) -> List<Source> {
  from self
  claim is_best_first(result)

  // No source is lost.
  claim result.size == found.entries.size
  claim every entry in found.entries {
    any source in result { @is_source_for(source, entry) }
  }

  order = found.best_first()
  sources = order.map(index => {
    (site, chance) = found.entry(index)
    Source {
      table_name: @header.tables.key_at(site.table_id),
      region: @header.regions.key_at(site.region),
      levels: Levels { first: site.first_level, last: site.last_level },
      chance,
    }
  })

  prove every place, index in order { @is_source_for(sources[place], found.entries[index]) }
  prove every index, entry in found.entries {
    any source in sources { @is_source_for(source, entry) }
  } by {
    prove order.has(index)
  }

  sources
}

spec fn Image.is_source_for(self, source: Source, entry: Entry<Site>) -> Bool {
  @header.tables.position(source.table_name) == Int(entry.thing.table_id)
    and @header.regions.position(source.region) == Int(entry.thing.region)
    and source.levels.first == entry.thing.first_level
    and source.levels.last == entry.thing.last_level
    and source.chance == entry.chance
}

// One outcome's chance in each tree that has been searched, so that shared odds are read once.
type KnownFractions = Map<PackedOdds, (Int, Int)>

fn Contents.find_sites(self, table_ids: [u32], outcome: Int) -> Ranking<Site> {
  var found = Ranking<Site>(), known = KnownFractions()
  for table_id in table_ids {
    (schedules, classes) = @schedules_of(table_id)
    runs = schedules.map(schedule => @find_runs(schedule, outcome, edit known))
    for region, class in classes {
      for run in runs[class] {
        (first_level, last_level) = (u16(run.levels.first), u16(run.levels.last))
        found.add(Site { table_id, region: u32(region), first_level, last_level }, run.chance)
      }
    }
  }

  found
}

// Some levels at which an outcome can drop.
data Run { levels: Levels, chance: Chance }

// Bands that differ only in other outcomes are joined.
fn Contents.find_runs(
  self,
  schedule: PackedSchedule,
  outcome: Int,
  edit known: KnownFractions,
) -> List<Run> {
  for index in 0..schedule.band_count() { @bytes.prefetch(schedule.odds(index).tail) }

  var runs = List<Run>(), last_ways = 0, last_total = 1
  for index in 0..schedule.band_count() {
    odds = schedule.odds(index)
    (ways, total) = if @has_recipe(odds) {
      @fraction(odds, outcome)
    } else {
      known.get_or_insert_by(odds, () => @fraction(odds, outcome))
    }

    is_unchanged = i128(ways) * last_total == i128(last_ways) * total
    (last_ways, last_total) = (ways, total)
    if ways == 0 { continue }

    levels = schedule.levels_of(index, @header.levels)
    if is_unchanged and edit runs.last() is some(run) {
      run.levels.last = levels.last
    } else {
      runs.push(Run { levels, chance: Chance(ways, total) })
    }
  }

  runs
}
