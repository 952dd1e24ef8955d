// Where an item drops.

part of image

// A table in a region, over the longest run of levels for which the item has the same chance.
pub data Source { table_name: Str, region: Str, levels: Levels, chance: Chance }

pub Source is Shown {
  fn text(self) -> Text { "{@chance} from {@table_name} in {@region} at {@levels}" }
}

// Returns every place where an item can drop, best first. Ties are in the order that their tables
// were written, then in that of their regions, and then by level.
pub fn Image.sources(self, item: Str) -> List<Source> fails Unknown {
  from self
  tested claim if succeeds { is_best_first(result) }

  outcome = @header.outcomes.position(item) else fail :no_item(item)
  table_ids = @stock.tables_for(outcome)
  batches = table_ids.chunks(max(table_ids.size / 16, 4)).list()
  found = parallel.map(batches, batch => @find_runs(batch, outcome))
  @ranked(found)
}

// No source has a larger fraction than one that comes before it.
spec fn is_best_first(sources: [Source]) -> Bool {
  every later in 0..sources.size {
    every earlier in 0..later {
      sources[earlier].chance.numerator * sources[later].chance.denominator
        >= sources[later].chance.numerator * sources[earlier].chance.denominator
    }
  }
}

// Some levels at which an outcome can drop. `chance` is a position in its Findings.
data Run { levels: Levels, chance: Size }

// A table in a region, and the range of its runs. Regions that have the same schedule share those.
data Site { table_id: u32, region: u32, start: Size, end: Size }

// Where an outcome drops in some of the tables. `chances` counts the sources that have each.
type Findings { chances: Map<Chance, Int> = Map(), runs: List<Run> = [], sites: List<Site> = [] }

// Many sources have the same chance, so only the different chances are sorted. Each source then
// goes straight to its place.
fn Image.ranked(self, found: [Findings]) -> List<Source> {
  from self

  var all = Map<Chance, Int>()
  numbers = found.map(findings => findings.chances.map((chance, count) => {
    number = all.position_or_insert(chance, 0)
    all.value_at(number) += count
    number
  }))

  var next_places = List.filled(all.size, 0), count = 0
  for number in all.keys().sorted_indexes((a, b) => a.is_better_than(b)) {
    next_places[number] = count
    count += all.value_at(number)
  }

  blank = Source { table_name: "", region: "", levels: @header.levels, chance: Chance(0, 1) }
  var sources = List.filled(count, blank)
  for batch, findings in found {
    for site in findings.sites {
      table_name: Str = @header.tables.key_at(site.table_id)
      region: Str = @header.regions.key_at(site.region)
      for run in findings.runs[site.start..site.end] {
        edit place = next_places[numbers[batch][run.chance]]
        chance = findings.chances.key_at(run.chance)
        sources[place] = Source { table_name, region, levels: run.levels, chance }
        place += 1
      }
    }
  }

  sources
}

// One outcome's chance in each tree that has been searched, so that shared odds are read once.
type KnownFractions = Map<PackedOdds, (Int, Int)>

fn Image.find_runs(self, table_ids: [u32], outcome: Int) -> Findings {
  var findings = Findings {}, known = KnownFractions()
  for table_id in table_ids {
    (schedules, classes) = @schedules_of(table_id)
    var bounds: List<Size> = [findings.runs.size]
    for schedule in schedules {
      @add_runs(schedule, outcome, edit known, edit findings)
      bounds.push(findings.runs.size)
    }

    for region, class in classes {
      site = Site { table_id, region: u32(region), start: bounds[class], end: bounds[class + 1] }
      for run in findings.runs[site.start..site.end] { findings.chances.value_at(run.chance) += 1 }
      if site.start < site.end { findings.sites.push(site) }
    }
  }

  findings
}

// Bands that differ only in other outcomes are joined.
fn Image.add_runs(
  self,
  schedule: PackedSchedule,
  outcome: Int,
  edit known: KnownFractions,
  edit findings: Findings,
) {
  for index in 0..schedule.band_count() { @bytes.prefetch(schedule.odds(index).tail) }

  var last_ways = 0, last_total = 1
  for index in 0..schedule.band_count() {
    odds = schedule.odds(index)
    (ways, total) = if @has_recipe(odds) {
      @fraction(odds, outcome)
    } else {
      known.get_or_insert_by(odds, () => @fraction(odds, outcome))
    }

    is_unchanged = i128(ways) * last_total == i128(last_ways) * total
    (last_ways, last_total) = (ways, total)
    if ways == 0 { continue }

    levels = schedule.levels_of(index, @header.levels)
    if is_unchanged and edit findings.runs.last() is some(run) {
      run.levels.last = levels.last
    } else {
      chance = findings.chances.position_or_insert(Chance(ways, total), 0)
      findings.runs.push(Run { levels, chance })
    }
  }
}
