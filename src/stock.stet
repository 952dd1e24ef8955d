// Which tables can drop each outcome, so that finding its sources needn't read the others. Here the
// helpers that kills roll on count as tables.
//
// Tables can share long schedules and very large odds at no cost, so listing each table under each
// of its outcomes could take far more room than the image. What's shared is listed just once:
//
//   a family   the schedules that all have the same tables, which is usually one
//   a roster   the outcomes of a recipe's term, or of some long labels
//   a lot      the rosters that are all in the same families

part of image

import ./links { Links, are_rising, leads }

type Stock {
  families: Links,      // For each outcome, these have it in some short labels.
  lots: Links,          // For each outcome, these have it in a roster.
  unlisted: List<u32>,  // These lots may have any outcome.
  lot_families: Links,
  family_tables: Links,
}

// This has an odds_id, or else the offset and the count of some labels.
type Roster = term(Int) | labels(u32, Width)

// A table may have other labels at each level, and for short ones, finding out which are shared
// would take more room than it could save.
const max_short_labels = 128

// Tables that each add an item to a huge pool all have huge labels of their own, and listing those
// would take longer than all the rest of opening. So lots that have over `max_ordinary_labels` in
// one roster are listed only until those add up to `huge_labels_budget`.
const max_ordinary_labels = 1024
const huge_labels_budget = 1 << 20

spec fn Contents.can_drop(self, table_id: Int, outcome: Int) -> Bool {
  opaque

  any region in 0..@header.regions.size { @is_in_schedule(@schedule_in(table_id, region), outcome) }
}

spec fn Contents.is_in_schedule(self, schedule: PackedSchedule, outcome: Int) -> Bool {
  opaque

  any index in 0..schedule.count() { @is_in_odds(schedule.odds_of(index), outcome) }
}

spec fn Contents.is_in_odds(self, odds: PackedOdds, outcome: Int) -> Bool {
  @are_sound(odds) and @ways_of(odds, outcome) > 0
}

// It has each table under all that the table can drop, and has only tables that exist.
spec fn Stock.covers(self, contents: Contents) -> Bool {
  (every all in @family_tables {
    every listed in all { listed < contents.header.stored_count() }
  })
    and every table_id in 0..contents.header.stored_count() {
      every outcome in 0..contents.header.outcomes.size {
        @has(table_id, outcome) or not contents.can_drop(table_id, outcome)
      }
    }
}

spec fn Stock.has(self, table_id: Int, outcome: Int) -> Bool {
  any family: u32 {
    @has_family(family, outcome) and leads(@family_tables, family, table_id)
  }
}

spec fn Stock.has_family(self, family: Int, outcome: Int) -> Bool {
  leads(@families, outcome, family) or any lot: u32 {
    (leads(@lots, outcome, lot) or @unlisted.has(lot)) and leads(@lot_families, lot, family)
  }
}

fn Stock.new(contents: Contents) -> Stock {
  claim result.covers(contents)

  families = links.group_by_users(
    parallel.filled_by(
      contents.header.stored_count(),
      table_id => contents.schedule_offsets(table_id),
    )
  )

  (outcomes, rosters) = contents.gather_all(families.members)
  lots = links.group_by_users(rosters)
  (listed, unlisted) = contents.list_lots(lots.members)
  stock = Stock {
    families: links.reversed(outcomes, contents.header.outcomes.size),
    lots: links.reversed(listed, contents.header.outcomes.size),
    unlisted,
    lot_families: lots.users,
    family_tables: families.users,
  }

  prove every family in 0..outcomes.size {
    every outcome: Outcome {
      if contents.is_gathered(outcome, outcomes[family], rosters[family]) {
        stock.has_family(family, outcome)
      }
    }
  }

  stock
}

// Returns, in order, all the tables that can drop an outcome. It has no others, unless some lots
// are unlisted.
fn Stock.tables_for(self, outcome: Int) -> List<u32> {
  claim every table_id: u32 { result.has(table_id) == @has(table_id, outcome) }
  claim are_rising(result)

  links.follow(@family_tables, @families_for(outcome))
}

fn Stock.families_for(self, outcome: Int) -> List<u32> {
  claim every family: u32 { result.has(family) == @has_family(family, outcome) }

  @families[outcome] + links.follow(@lot_families, @lots[outcome] + @unlisted)
}

fn Contents.schedule_offsets(self, table_id: Int) -> List<u32> {
  claim every region in 0..@header.regions.size {
    any offset in result { @schedule_at(offset) == @schedule_in(table_id, region) }
  }

  var offsets = Set<u32>()
  for region in 0..@header.regions.size {
    invariant every done in 0..region { @is_among(table_id * @header.regions.size + done, offsets) }

    offsets.add(@schedule_offset(@header.entry(table_id, region)))
  }

  offsets.keys()
}

// Returns, for each family, the outcomes of its short labels, and its rosters.
fn Contents.gather_all(self, families: [List<u32>]) -> (Links, List<List<Roster>>) {
  claim result.0.size == families.size and result.1.size == families.size
  claim every family, offsets in families {
    @are_gathered(offsets, result.0[family], result.1[family])
  }

  gathered = parallel.filled_by(families.size, family => @gather_family(families[family]))
  var all_outcomes = Links(), all_rosters = List<List<Roster>>()
  for family, (outcomes, rosters) in take gathered {
    invariant all_outcomes.size == family and all_rosters.size == family

    all_outcomes.push(outcomes)
    all_rosters.push(rosters)
  }

  (all_outcomes, all_rosters)
}

fn Contents.gather_family(self, offsets: [u32]) -> (List<Outcome>, List<Roster>) {
  claim @are_gathered(offsets, result.0, result.1)

  var found = Gathered {}
  for number, offset in offsets {
    invariant every done in offsets[..number] {
      every outcome: Outcome {
        found.has(self, outcome) or not @is_in_schedule(@schedule_at(done), outcome)
      }
    }

    @gather_schedule(@schedule_at(offset), edit found)
  }

  (found.outcomes.keys(), found.rosters.keys())
}

type Gathered { outcomes: Set<Outcome> = Set(), rosters: Set<Roster> = Set() }

fn Contents.gather_schedule(self, schedule: PackedSchedule, edit found: Gathered) {
  claim every outcome: Outcome {
    if (old found).has(self, outcome) or @is_in_schedule(schedule, outcome) {
      found.has(self, outcome)
    }
  }

  for index in 0..schedule.band_count() {
    invariant every done in 0..index {
      every outcome: Outcome {
        found.has(self, outcome) or not @is_in_odds(schedule.odds_of(done), outcome)
      }
    }

    @gather(schedule.odds(index), edit found)
  }
}

inline fn Contents.gather(self, odds: PackedOdds, edit found: Gathered) {
  claim every outcome: Outcome {
    found.has(self, outcome) or not (old found).has(self, outcome)
  }

  claim if @are_sound(odds) {
    every outcome in @outcomes_in(odds) { found.has(self, outcome) }
  }

  proof if @are_sound(odds) {
    odds_have_a_tree(self, odds)
    first_byte_tells_a_recipe(self, odds)
  }

  if @has_recipe(odds) {
    add_terms(@terms(odds), edit found.rosters)
    proof if @are_sound(odds) { recipe_is_gathered(self, odds, found) }
    return
  }

  count = @tree_at(odds.tree).size
  if count <= max_short_labels {
    add_labels(@labels_at(odds.labels), count, edit found.outcomes)
  } else {
    found.rosters.add(:labels(odds.labels, count))
  }
}

inline fn add_labels(labels: Labels, count: Width, edit found: Set<Outcome>) {
  claim every outcome: Outcome { found.has(outcome) or not (old found).has(outcome) }
  claim if labels.has_room_for(count) {
    every outcome in labels.first(count) { found.has(outcome) }
  }

  for position in 0..count {
    invariant if labels.has_room_for(count) {
      every done in 0..position { found.has(labels.first(count)[done]) }
    }

    found.add(labels.outcome(position))
  }
}

inline fn add_terms(terms: Terms, edit found: Set<Roster>) {
  spec are_there = every number in 0..terms.count() { terms.has(number) }

  claim every roster: Roster { found.has(roster) or not (old found).has(roster) }
  claim if are_there {
    every number in 0..terms.count() { found.has(:term(terms.odds_id(number))) }
  }

  var at = 1
  for number in 0..terms.bytes[0] {
    invariant if are_there {
      at == terms.start(number)
        and every done in 0..number { found.has(:term(terms.odds_id(done))) }
    }

    (_, odds_id) = terms.next(edit at, proof_only(number))
    found.add(:term(odds_id))
  }
}

// Returns each lot's outcomes, and the lots for which they're left out.
fn Contents.list_lots(self, lots: [List<Roster>]) -> (Links, List<u32>) {
  claim result.0.size == lots.size
  claim every lot, rosters in lots {
    lot < 1 << 32 and (result.1.has(u32(lot)) or @are_listed(rosters, result.0[lot]))
  }

  is_affordable = @affordable_lots(lots)
  listed = parallel.filled_by(lots.size, lot => {
    if is_affordable[lot] { @outcomes_of(lots[lot]) } else { List<Outcome>() }
  })

  var unlisted = List<u32>()
  for lot in 0..u32(lots.size) {
    invariant every done in 0..lot { is_affordable[done] or unlisted.has(u32(done)) }

    if not is_affordable[lot] { unlisted.push(u32(lot)) }
  }

  (listed, unlisted)
}

fn Contents.affordable_lots(self, lots: [List<Roster>]) -> List<Bool> {
  claim result.size == lots.size

  // A forged image's labels may overlap, so that it has far more than it has room for.
  var bits_left = 8 * @bytes.size, huge_left = huge_labels_budget, is_affordable = List<Bool>()
  for rosters in lots {
    var longest = 0
    for roster in rosters {
      :labels(_, count) = roster else continue
      bits_left -= count * @label_width
      longest = max(longest, count)
    }

    is_huge = longest > max_ordinary_labels
    if is_huge { huge_left -= longest }
    is_affordable.push(bits_left >= 0 and (huge_left >= 0 or not is_huge))
  }

  is_affordable
}

fn Contents.outcomes_of(self, rosters: [Roster]) -> List<Outcome> {
  claim @are_listed(rosters, result)

  var found = Set<Outcome>()
  for index, roster in rosters {
    invariant every done in rosters[..index] {
      every outcome: Outcome { found.has(outcome) or not @is_in_roster(done, outcome) }
    }

    match roster {
      :term(odds_id) => @parts.add_outcomes(odds_id, edit found)
      :labels(offset, count) => add_labels(@labels_at(offset), count, edit found)
    }
  }

  found.keys()
}
