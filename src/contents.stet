// Finds the pieces of an image.

part of image

// An image without its indexes. It can be made before the image has been checked.
data Contents {
  bytes: [u8],
  header: read Header,
  directory: Size,
  parts: read Parts,
  label_width: LabelWidth,
}

spec fn Contents.schedule_in(self, table_id: Int, region: Int) -> PackedSchedule {
  layout.schedule_in(@bytes, @header, @directory, table_id, region)
}

// The odds that the image has for a place.
spec fn Contents.odds_at(self, table_id: Int, region: Int, level: Int) -> PackedOdds {
  @schedule_in(table_id, region).odds_for(level)
}

// The outcome at each position of some odds.
spec fn Contents.outcomes_in(self, odds: PackedOdds) -> [Outcome] {
  top = @top(odds) else return []
  @labels_at(odds.labels).first(top.size)
}

// The tree of the chances that a recipe or a tail gives.
spec fn Contents.ideal(self, odds: PackedOdds) -> IdealTree {
  opaque

  if @recipe(odds) is some(recipe) {
    return IdealTree {
      ways: @outcomes_in(odds).map(outcome => recipe.numerator(outcome)),
      total: recipe.total,
    }
  }

  whole = @whole(odds) else return IdealTree { ways: [], total: 0 }
  whole.ideal()
}

// An outcome's numerator in that tree.
spec fn Contents.ways_of(self, odds: PackedOdds, outcome: Int) -> Int {
  opaque

  position = @outcomes_in(odds).find_where(found => found == outcome) else return 0
  @ideal(odds).ways.get(position) else 0
}

// Says whether an outcome's chance in that tree is `ways / total`.
spec fn Contents.has_chance(self, odds: PackedOdds, outcome: Int, ways: Int, total: Int) -> Bool {
  opaque

  0 <= ways <= total
    and total > 0
    and (ways > 0) == (@ways_of(odds, outcome) > 0)
    and ways * @ideal(odds).total == @ways_of(odds, outcome) * total
}

fn Contents.piece_at(self, offset: u32) -> [u8] { layout.piece_at(@bytes, offset) }

fn Contents.schedule_offset(self, entry: Int) -> u32 { @bytes.load_le32(@directory + 4 * entry) }

fn Contents.schedule_at(self, offset: u32) -> PackedSchedule {
  layout.schedule_at(@bytes, @header.format, offset)
}

fn Contents.look_up(self, table_id: u32, region: u32, level: Int) -> PackedOdds {
  proved require @is_sound(), table_id < @header.stored_count(), region < @header.regions.size
  claim never panics
  claim result == @odds_at(table_id, region, level) and @are_sound(result)

  @schedule_of(table_id, region).odds_at(level)
}

inline fn Contents.schedule_of(self, table_id: u32, region: u32) -> PackedSchedule {
  proved require @is_sound(), table_id < @header.stored_count(), region < @header.regions.size
  claim never panics
  claim result == @schedule_in(table_id, region) and @is_sound_schedule(result)

  @schedule_at(@schedule_offset(@header.entry(table_id, region)))
}

fn Contents.schedules_of(self, table_id: Int) -> (List<PackedSchedule>, List<Int>) {
  layout.schedules_of(@bytes, @header, @directory, table_id)
}

inline fn Contents.crown_offset(self, table_id: Int) -> u32 {
  @bytes.load_le32(@directory + @header.crown_entry(table_id))
}

inline fn Contents.tree_at(self, offset: Int) -> Tree {
  Tree.trusted(@bytes[offset..], @header.format)
}

inline fn Contents.labels_at(self, offset: u32) -> Labels {
  Labels { bytes: @piece_at(offset), width: @label_width }
}

fn Contents.has_recipe(self, odds: PackedOdds) -> Bool {
  @header.format is :second and @bytes[odds.tail] != 0
}

// The odds must have a recipe.
fn Contents.terms(self, odds: PackedOdds) -> Terms { Terms.trusted(@bytes[odds.tail..]) }

// Returns none if these odds have a tail instead.
fn Contents.recipe(self, odds: PackedOdds) -> Recipe? {
  if @header.format is :first { none } else { Recipe.read(@piece_at(odds.tail), @parts) }
}

fn Contents.top(self, odds: PackedOdds) -> Tree? {
  Tree.within(@piece_at(odds.tree), @header.format)
}

fn Contents.whole(self, odds: PackedOdds) -> WholeTree? {
  WholeTree.within(try @top(odds), @piece_at(odds.tail))
}

fn Contents.whole_tree(self, odds: PackedOdds) -> WholeTree {
  @whole(odds) else panic("tails are checked when an image is opened")
}

// Returns an outcome's chance, as a numerator and a denominator that may not be in lowest terms.
fn Contents.fraction(self, odds: PackedOdds, outcome: Int) -> (Int, Int) {
  proved require @are_sound(odds), 0 <= outcome < @header.outcomes.size
  claim never panics
  claim @has_chance(odds, outcome, result.0, result.1)

  proof {
    odds_have_a_tree(self, odds)
    odds_have_numerators(self, odds)
    first_byte_tells_a_recipe(self, odds)
    outcome_has_its_ways(self, odds, outcome)
  }

  if @has_recipe(odds) {
    (ways, total) = @parts.fraction(@terms(odds), outcome)
    proof mean_is_the_chance(self, odds, outcome, ways, total)
    return (ways, total)
  }

  (whole, labels) = (@whole_tree(odds), @labels_at(odds.labels))
  for position in 0..whole.top.size {
    invariant every done in 0..position { @outcomes_in(odds)[done] != outcome }

    proof layout.label_is_there(labels, whole.top.size, position)
    if labels.outcome(position) == outcome { return (whole.ways(position), whole.total) }
  }

  (0, 1)
}
