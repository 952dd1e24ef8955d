// Where an item drops.

part of image

// A table in a region, over the longest run of levels for which the item has the same chance.
pub data Source { table_name: Str, region: Str, levels: Levels, chance: Chance }

pub Source is Shown {
  fn text(self) -> Text { "{@chance} from {@table_name} in {@region} at {@levels}" }
}

// Returns every place where an item can drop, best first. Ties are in the order that their tables
// were written, then in that of their regions, and then by level.
pub fn Image.sources(self, item: Str) -> List<Source> fails Unknown {
  from self
  claim if succeeds { is_best_first(result) }

  outcome = @header.outcomes.position(item) else fail :no_item(item)
  var sources = @unranked_sources(outcome)
  rank(edit sources)
  sources
}

// No source has a larger fraction than one that comes before it.
spec fn is_best_first(sources: [Source]) -> Bool {
  every later in 0..sources.size {
    every earlier in 0..later {
      sources[earlier].chance.numerator * sources[later].chance.denominator
        >= sources[later].chance.numerator * sources[earlier].chance.denominator
    }
  }
}

fn rank(edit sources: List<Source>) {
  claim is_best_first(sources) and is_permutation(sources, old sources)

  sources.sort_with((a, b) => a.chance.is_better_than(b.chance))
}

fn Image.unranked_sources(self, outcome: Int) -> List<Source> {
  var sources = List<Source>(), known = KnownChances()
  for table_id in 0..@header.tables.size {
    table_name: Str = @header.tables.key_at(table_id)
    for region_id in 0..@header.regions.size {
      region: Str = @header.regions.key_at(region_id)
      for run in @runs(@schedule(@header.entry(table_id, region_id)), outcome, edit known) {
        sources.push(Source { table_name, region, levels: run.levels, chance: run.chance })
      }
    }
  }

  sources
}

// One outcome's chance, by the offsets of a tree and its labels, so that shared odds are read once.
type KnownChances = Map<PackedOdds, Chance>

data Run { levels: Levels, chance: Chance }

// Returns the levels at which the outcome can drop. Bands that differ only in other outcomes are
// joined.
fn Image.runs(self, schedule: PackedSchedule, outcome: Int, edit known: KnownChances) -> List<Run> {
  var runs = List<Run>()
  for index in 0..schedule.band_count() {
    odds = schedule.odds(index)
    chance = known.get_or_insert_by(odds, () => {
      (ways, total) = @fraction(odds, outcome)
      Chance(ways, total)
    })

    if chance.numerator == 0 { continue }

    levels = schedule.levels_of(index, @header.levels)
    if edit runs.last() is some(run)
        and run.chance == chance
        and run.levels.last + 1 == levels.first {
      run.levels.last = levels.last
    } else {
      runs.push(Run { levels, chance })
    }
  }

  runs
}
