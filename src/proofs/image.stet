// What follows from the checks that an image passes when it's opened.

part of image

// Says whether an entry of the directory has one of these offsets.
spec fn Contents.is_among(self, entry: Int, offsets: Set<u32>) -> Bool {
  @directory + 4 * entry + 4 <= @bytes.size
    and offsets.has(layout.word_at(@bytes, @directory + 4 * entry))
}

proof fn all_that_is_reached_is_sound(contents: Contents, offsets: Set<u32>, reached: Reached) {
  spec region_count = contents.header.regions.size

  require every entry in 0..contents.header.stored_count() * region_count {
    contents.is_among(entry, offsets)
  }

  require every offset in offsets {
    reached.has_all_of(contents.schedule_at(offset), contents.header.levels)
  }

  require every odds in reached.odds { contents.are_sound(odds) }

  claim contents.is_sound()

  prove every table_id in 0..contents.header.stored_count() {
    every region in 0..region_count {
      contents.directory + 4 * (table_id * region_count + region) + 4 <= contents.bytes.size
        and contents.is_sound_schedule(contents.schedule_in(table_id, region))
    }
  } by {
    prove contents.is_among(table_id * region_count + region, offsets)
  }
}

proof fn schedule_is_sound(contents: Contents, table_id: Int, region: Int) {
  spec schedule = contents.schedule_in(table_id, region)

  require contents.is_sound(),
    0 <= table_id < contents.header.stored_count(),
    0 <= region < contents.header.regions.size

  claim contents.is_sound_schedule(schedule)
  claim contents.directory + 4 * (table_id * contents.header.regions.size + region) + 4
    <= contents.bytes.size
}

proof fn odds_have_a_tree(contents: Contents, odds: PackedOdds) {
  spec top = contents.tree_at(odds.tree)

  require contents.are_sound(odds)

  claim odds.tree <= contents.bytes.size and odds.labels <= contents.bytes.size
  claim contents.tree_at(odds.tree) returns _
  claim top.is_top_of(contents.ideal(odds))
    and contents.ideal(odds).is_whole()
    and contents.ideal(odds).ways.size == top.size
  claim contents.outcomes_in(odds) == contents.labels_at(odds.labels).first(top.size)
  claim are_different(contents.labels_at(odds.labels), top.size, contents.header.outcomes.size)
}

proof fn odds_have_numerators(contents: Contents, odds: PackedOdds) {
  spec own = contents.ideal(odds)

  require contents.are_sound(odds)

  claim if contents.recipe(odds) is some(recipe) {
    own.total == recipe.total and every position, outcome in contents.outcomes_in(odds) {
      own.ways.get(position) == recipe.numerator(outcome)
    }
  } else {
    contents.whole(odds) is some(whole) and whole.is_right() and own == whole.ideal()
  }
}

proof fn drops_are_sound(drops: Drops) {
  spec schedule = drops.image.contents().schedule_in(drops.table_id, drops.region)

  claim drops.image.contents().are_sound(drops.packed_odds())
    and schedule.band_for(drops.level) < schedule.count()
}

proof fn drops_have_a_tree(drops: Drops) {
  spec labels = drops.image.contents().labels_at(drops.labels)

  claim drops.tree <= drops.image.bytes.size and drops.labels <= drops.image.bytes.size
  claim drops.top() returns _
  claim drops.top().is_top_of(drops.ideal()) and drops.ideal().ways.size == drops.top().size
  claim drops.outcomes() == labels.first(drops.top().size) and labels.has_room_for(drops.top().size)
  claim every outcome in drops.outcomes() { outcome < drops.image.header.outcomes.size }

  odds_have_a_tree(drops.image.contents(), drops.packed_odds())
}

proof fn drops_have_a_crown(drops: Drops, flips: u64) {
  claim if crown.leaf_at(drops.crown_bytes, flips) is some(leaf) {
    0 <= leaf.depth <= 64 and any position, outcome in drops.outcomes() {
      outcome == leaf.outcome
        and drops.ideal().has_leaf(leaf.depth, first_flips(flips, leaf.depth), position)
    }
  }

  (image, odds) = (drops.image, drops.packed_odds())
  if drops.crown_bytes != crown.empty {
    drops_are_sound(drops)
    unfold image.contents().are_sound(odds)
    schedule = image.contents().schedule_in(drops.table_id, drops.region)
    prove schedule.format == image.header.format
    unfold crown.suits(drops.crown_bytes, image.bytes, schedule, image.label_width)
    if crown.band_at(image.bytes, schedule.format, odds, image.label_width) is some(band) {
      crown.a_crown_follows_the_tree(drops.crown_bytes, band, drops.ideal(), flips)
    }
  }
}

proof fn first_byte_tells_a_recipe(contents: Contents, odds: PackedOdds) {
  require contents.are_sound(odds)
  claim contents.header.format is :first or odds.tail < contents.bytes.size
  claim contents.has_recipe(odds) == (contents.recipe(odds) is not none)

  unfold contents.are_sound(odds)
}

proof fn outcome_has_its_ways(contents: Contents, odds: PackedOdds, outcome: Int) {
  spec ways = contents.ways_of(odds, outcome)

  require contents.are_sound(odds)

  claim 0 <= ways <= contents.ideal(odds).total
  claim (ways > 0) == any found in contents.outcomes_in(odds) { found == outcome }
  claim every position, found in contents.outcomes_in(odds) {
    found != outcome or contents.ideal(odds).ways.get(position) == ways
  }

  claim if contents.recipe(odds) is some(recipe) and 0 <= outcome < contents.header.outcomes.size {
    recipe.numerator(outcome) == ways
  }

  odds_have_a_tree(contents, odds)
}

proof fn mean_is_the_chance(
  contents: Contents,
  odds: PackedOdds,
  outcome: Int,
  ways: Int,
  total: Int,
) {
  require contents.are_sound(odds), 0 <= outcome < contents.header.outcomes.size
  require contents.recipe(odds) is some(own)
    and mean.is_mean(own.terms.rows(own.terms.count(), own.parts, outcome), ways, total)
  claim contents.has_chance(odds, outcome, ways, total)

  if contents.recipe(odds) is some(recipe) {
    parts.numerator_is_the_mean(recipe, outcome)
    rows = recipe.terms.rows(recipe.terms.count(), recipe.parts, outcome)
    mean.there_is_one_mean(rows, ways, total, recipe.numerator(outcome), recipe.total)
  }
}

proof fn equal_fraction_is_the_chance(
  contents: Contents,
  odds: PackedOdds,
  outcome: Int,
  ways: Int,
  total: Int,
  chance: Chance,
) {
  require contents.has_chance(odds, outcome, ways, total), chance.equals(ways, total)
  claim contents.has_chance(odds, outcome, chance.numerator, chance.denominator)
}
