// Why families, rosters and lots lead from an outcome to each table that can drop it.

part of image

spec fn Contents.is_in_roster(self, roster: Roster, outcome: Outcome) -> Bool {
  opaque

  match roster {
    :term(odds_id) => @parts.ways_for(odds_id, outcome) != 0
    :labels(offset, count) =>
      @labels_at(offset).has_room_for(count) and @labels_at(offset).first(count).has(outcome)
  }
}

spec fn Contents.are_listed(self, rosters: [Roster], found: [Outcome]) -> Bool {
  every roster in rosters {
    every outcome: Outcome { found.has(outcome) or not @is_in_roster(roster, outcome) }
  }
}

spec fn Gathered.has(self, contents: Contents, outcome: Outcome) -> Bool {
  @outcomes.has(outcome) or any roster in @rosters { contents.is_in_roster(roster, outcome) }
}

spec fn Contents.is_gathered(
  self,
  outcome: Outcome,
  outcomes: [Outcome],
  rosters: [Roster],
) -> Bool {
  outcomes.has(outcome) or any roster in rosters { @is_in_roster(roster, outcome) }
}

// All that the schedules at these offsets can drop is among the outcomes, or in one of the rosters.
spec fn Contents.are_gathered(
  self,
  offsets: [u32],
  outcomes: [Outcome],
  rosters: [Roster],
) -> Bool {
  every offset in offsets {
    every outcome: Outcome {
      @is_gathered(outcome, outcomes, rosters) or not @is_in_schedule(@schedule_at(offset), outcome)
    }
  }
}

proof fn recipe_is_gathered(contents: Contents, odds: PackedOdds, found: Gathered) {
  require contents.are_sound(odds)
  require contents.recipe(odds) is some(own)
    and every number in 0..own.terms.count() { found.rosters.has(:term(own.terms.odds_id(number))) }

  claim every outcome in contents.outcomes_in(odds) { found.has(contents, outcome) } by {
    if contents.recipe(odds) is some(recipe) { parts.recipe_has_only_its_terms(recipe, outcome) }
  }

  odds_have_a_tree(contents, odds)
}
