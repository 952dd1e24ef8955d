// Which tables can drop each outcome, so that finding its sources needn't read the others. Here the
// helpers that kills roll on count as tables.

part of image

type Stock {
  tables: List<List<u32>>,   // These are by outcome.
  unlisted: List<u32> = [],  // These tables may drop anything.
}

// Tables can share very large odds at no cost, so one that has more outcomes than this for each of
// its bands isn't listed.
const max_outcomes_per_band = 16

// Listing reads shared odds again for each band that has them. This limit keeps all that reading,
// and the lists, in proportion to the image. Only one whose odds are widely shared can reach it.
const max_reads_per_byte = 8

spec fn Contents.can_drop(self, table_id: Int, outcome: Int) -> Bool {
  opaque

  any region in 0..@header.regions.size { @is_in_schedule(@schedule_in(table_id, region), outcome) }
}

spec fn Contents.is_in_schedule(self, schedule: PackedSchedule, outcome: Int) -> Bool {
  opaque

  any index in 0..schedule.count() { @is_in_odds(schedule.odds_of(index), outcome) }
}

spec fn Contents.is_in_odds(self, odds: PackedOdds, outcome: Int) -> Bool {
  @are_sound(odds) and @ways_of(odds, outcome) > 0
}

// It has each of the first few tables under all that the table can drop, and has no other table.
spec fn Stock.covers(self, contents: Contents, table_count: Int) -> Bool {
  @tables.size == contents.header.outcomes.size
    and (every listed in @unlisted { listed < table_count })
    and (every all in @tables {
      every listed in all { listed < table_count }
    })
    and every table_id in 0..table_count {
      every outcome in 0..@tables.size {
        @has(table_id, outcome) or not contents.can_drop(table_id, outcome)
      }
    }
}

spec fn Stock.has(self, table_id: Int, outcome: Int) -> Bool {
  0 <= table_id < 1 << 32
    and 0 <= outcome < @tables.size
    and (@tables[outcome].has(u32(table_id)) or @unlisted.has(u32(table_id)))
}

fn Stock.new(contents: Contents) -> Stock {
  claim result.covers(contents, contents.header.stored_count())

  is_affordable = contents.affordable_tables()
  by_table = parallel.filled_by(contents.header.stored_count(), table_id => {
    if is_affordable[table_id] { contents.outcomes_of(table_id) } else { none }
  })

  var stock = Stock { tables: List.filled(contents.header.outcomes.size, List<u32>()) }
  for table_id, listed in by_table {
    if listed is some(outcomes) {
      add_table(edit stock.tables, u32(table_id), outcomes)
    } else {
      stock.unlisted.push(u32(table_id))
    }
  }

  stock
}

fn Contents.affordable_tables(self) -> List<Bool> {
  var left = max_reads_per_byte * @bytes.size, is_affordable = List<Bool>()
  for reads in parallel.filled_by(@header.stored_count(), table_id => @reads_to_list(table_id)) {
    is_affordable.push(reads <= left)
    if reads <= left { left -= reads }
  }

  is_affordable
}

fn Contents.reads_to_list(self, table_id: Int) -> Int {
  var reads = 0
  for schedule in @schedules_of(table_id).0 {
    for index in 0..schedule.band_count() { reads += @tree_at(schedule.odds(index).tree).size }
  }

  reads
}

fn add_table(edit tables: [List<u32>], table_id: u32, outcomes: [Outcome]) {
  claim every outcome, all in tables { has_gained((old tables)[outcome], all, table_id) }
  claim every outcome in outcomes { outcome < tables.size and tables[outcome].has(table_id) }

  for outcome in outcomes { tables[outcome].push(table_id) }
}

spec fn has_gained(earlier: [u32], later: [u32], added: u32) -> Bool {
  earlier.is_prefix_of(later) and every index in earlier.size..later.size { later[index] == added }
}

// Returns, in order, all the tables that can drop an outcome, and perhaps some others.
fn Stock.tables_for(self, outcome: Int) -> List<u32> {
  claim every table_id: u32 { result.has(table_id) == @has(table_id, outcome) }
  claim are_rising(result)

  var table_ids = (@tables[outcome] + @unlisted).sorted()
  table_ids.dedup()
  table_ids
}

spec fn are_rising(table_ids: [u32]) -> Bool {
  every later, table_id in table_ids {
    every earlier in 0..later { table_ids[earlier] < table_id }
  }
}

// Returns none if there are too many.
fn Contents.outcomes_of(self, table_id: Int) -> List<Outcome>? {
  claim if result is some(all) {
    every outcome in 0..@header.outcomes.size {
      not @can_drop(table_id, outcome) or (outcome < 1 << 32 and all.has(u32(outcome)))
    }
  }

  (schedules, _) = @schedules_of(table_id)
  limit = max_outcomes_per_band * schedules.sum(schedule => schedule.band_count())
  var found = Gathered { parts: @parts, limit }
  for number, schedule in schedules {
    for index in 0..schedule.band_count() {
      invariant identical(found.parts, @parts) and @is_gathered(schedule, index, found.outcomes)
      invariant every done in schedules[..number] {
        @is_gathered(done, done.count(), found.outcomes)
      }

      if not @gather(schedule.odds(index), edit found) or found.outcomes.size > limit {
        return none
      }
    }
  }

  proof table_is_gathered(self, table_id, found.outcomes)
  found.outcomes.keys()
}

// Some outcomes, which include all those of the odds_ids that have been seen.
type Gathered {
  parts: read Parts,
  limit: Int,
  outcomes: Set<Outcome> = Set(),
  odds_ids: Set<Int> = Set(),
  last_ids: [Int; parts.max_terms] = [-1; parts.max_terms],
}
  claim every odds_id in @odds_ids { @parts.has_only(odds_id, @outcomes) }
  claim every odds_id in @last_ids { odds_id == -1 or @odds_ids.has(odds_id) }

// Returns false if there are too many.
inline fn Contents.gather(self, odds: PackedOdds, edit found: Gathered) -> Bool {
  proved require identical(found.parts, @parts)
  claim found.extends(old found)
  claim if result and @are_sound(odds) {
    every outcome in @outcomes_in(odds) { found.outcomes.has(outcome) }
  }

  proof if @are_sound(odds) {
    odds_have_a_tree(self, odds)
    first_byte_tells_a_recipe(self, odds)
  }

  if not @has_recipe(odds) {
    return found.add_labels(@labels_at(odds.labels), @tree_at(odds.tree).size)
  }

  if not found.add_terms(@terms(odds)) { return false }
  proof if @are_sound(odds) { recipe_is_gathered(self, odds, found.outcomes) }
  true
}

spec fn Gathered.extends(self, earlier: Gathered) -> Bool {
  identical(@parts, earlier.parts)
    and every outcome: Outcome { @outcomes.has(outcome) or not earlier.outcomes.has(outcome) }
}

inline fn Gathered.add_labels(edit self, labels: Labels, count: Width) -> Bool {
  claim @extends(old self)
  claim if result and labels.has_room_for(count) {
    every outcome in labels.first(count) { @outcomes.has(outcome) }
  }

  if count > @limit { return false }
  for position in 0..count {
    invariant if labels.has_room_for(count) {
      every done in 0..position { @outcomes.has(labels.first(count)[done]) }
    }

    @outcomes.add(labels.outcome(position))
  }

  true
}

inline fn Gathered.add_terms(edit self, terms: Terms) -> Bool {
  spec are_there = every number in 0..terms.count() { terms.has(number) }

  claim @extends(old self)
  claim if result and are_there {
    every number in 0..terms.count() { @parts.has_only(terms.odds_id(number), @outcomes) }
  }

  var at = 1
  for number in 0..terms.bytes[0] {
    invariant if are_there {
      at == terms.start(number)
        and every done in 0..number { @parts.has_only(terms.odds_id(done), @outcomes) }
    }

    (_, odds_id) = terms.next(edit at, proof_only(number))
    if not @add_odds(odds_id, number) { return false }
  }

  true
}

inline fn Gathered.add_odds(edit self, odds_id: Size, number: Int) -> Bool {
  claim @extends(old self) and if result { @parts.has_only(odds_id, @outcomes) }

  // Most terms are as they were in the last band.
  if @last_ids[number] == odds_id { return true }
  if not @odds_ids.has(odds_id) {
    if not @parts.add_outcomes(odds_id, @limit, edit @outcomes) { return false }
    @odds_ids.add(odds_id)
  }

  @last_ids[number] = odds_id
  true
}
