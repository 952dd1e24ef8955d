// Which tables can drop each outcome, so that finding its sources needn't read the others.

part of image

type Stock {
  bounds: List<Int> = [],  // An outcome's tables start at its bound, and end at the next.
  tables: List<u32> = [],
  unlisted: List<u32> = [],  // These tables may drop anything.
}

// Tables can share very large odds at no cost, so one that has more outcomes than this for each of
// its bands isn't listed. That keeps the lists in proportion to the image's schedules.
const max_outcomes_per_band = 16

fn Stock.new(contents: Contents) -> Stock {
  by_table =
    parallel.filled_by(contents.header.tables.size, table_id => contents.outcomes_of(table_id))
  var stock = Stock { bounds: List.filled(contents.header.outcomes.size + 1, 0) }, count = 0
  for table_id, listed in by_table {
    if listed is some(outcomes) {
      for outcome in outcomes { stock.bounds[outcome] += 1 }
    } else {
      stock.unlisted.push(u32(table_id))
    }
  }

  // Each bound starts at the end of its range, and moves back as that's filled.
  for edit bound in stock.bounds {
    count += bound
    bound = count
  }

  stock.tables = List.filled(count, u32(0))
  for table_id, listed in reverse by_table {
    for outcome in listed else continue {
      stock.bounds[outcome] -= 1
      stock.tables[stock.bounds[outcome]] = u32(table_id)
    }
  }

  stock
}

// Returns, in order, all the tables that can drop an outcome, and perhaps some others.
fn Stock.tables_for(self, outcome: Int) -> List<u32> {
  (@tables[@bounds[outcome]..@bounds[outcome + 1]] + @unlisted).sorted()
}

// Returns none if there are too many.
fn Contents.outcomes_of(self, table_id: Int) -> List<Outcome>? {
  (schedules, _) = @schedules_of(table_id)
  limit = max_outcomes_per_band * schedules.sum(schedule => schedule.band_count())
  var outcomes = Set<Outcome>(), odds_ids = Set<Int>(), last_ids = [-1; parts.max_terms]
  for schedule in schedules {
    for index in 0..schedule.band_count() {
      odds = schedule.odds(index)
      if @has_recipe(odds) {
        var at = 1
        for number in 0..@terms(odds).bytes[0] {
          (_, odds_id) = @terms(odds).next(edit at, proof_only(number))

          // Most terms are as they were in the last band.
          if replace(edit last_ids[number], odds_id) != odds_id and odds_ids.add(odds_id) {
            @parts.add_outcomes(odds_id, limit + 1, edit outcomes)
          }
        }
      } else {
        (size, labels) = (@tree_at(odds.tree).size, @labels_at(odds.labels))
        if size > limit { return none }
        for position in 0..size { outcomes.add(labels.outcome(position)) }
      }

      if outcomes.size > limit { return none }
    }
  }

  outcomes.into_list()
}
