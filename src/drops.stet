// What one table drops in one region at one level.

part of image

// One table's odds in one region at one level. It borrows its image.
pub type Drops {
  image: read Image,
  table_id: u32,
  region: u32,
  level: Int,
  tree: u32,
  labels: u32,
  crown_bytes: [u8],
} where crown_bytes.size == crown.packed_size
  claim @table_id < @image.header.stored_count() and @region < @image.header.regions.size
  claim @tree == @packed_odds().tree and @labels == @packed_odds().labels
  claim @crown_bytes == crown.empty
    or crown.suits(
      @crown_bytes,
      @image.bytes,
      @image.contents().schedule_in(@table_id, @region),
      @image.label_width,
    )

spec fn Drops.packed_odds(self) -> PackedOdds {
  @image.contents().odds_at(@table_id, @region, @level)
}

const cache_line = 64

// Finds what a table drops in one region at one level.
pub inline fn Image.drops(self, table_name: Str, region: Str, level: Int) -> Drops fails Unknown {
  from self
  claim never panics
  claim succeeds
    == (@header.tables.has(table_name)
      and @header.regions.has(region)
      and @header.levels.has(level))
  claim if succeeds {
    identical(result.image, self)
      and @header.tables.position(table_name) == Int(result.table_id)
      and @header.regions.position(region) == Int(result.region)
      and result.level == level
  }

  card = @cards.find(table_name, @header.tables) else fail :no_table(table_name)
  region_id = @region_index.find(region, @header.regions) else fail :no_region(region)
  if not @header.levels.has(level) { fail :no_level(level) }
  prove @contents().has_card(card.table_id, card, @unusual_shortcuts)
  (tree, labels) = @pieces_at(card, region_id, level)

  crown_bytes = if @header.format is :first {
    crown.empty[..]
  } else {
    @bytes[card.crown..][..crown.packed_size]
  }

  Drops {
    image: self,
    table_id: card.table_id,
    region: region_id,
    level,
    tree,
    labels,
    crown_bytes,
  }
}

inline fn Image.pieces_at(self, card: Card, region: u32, level: Int) -> (u32, u32) {
  spec schedule = @contents().schedule_in(card.table_id, region)

  proved require @contents().has_card(card.table_id, card, @unusual_shortcuts)
  proved require card.table_id < @header.tables.size,
    region < @header.regions.size,
    @header.levels.has(level)
  claim never panics
  claim result == (schedule.odds_for(level).tree, schedule.odds_for(level).labels)

  proof shortcuts.a_card_finds_the_place(
    card, region, level, @unusual_shortcuts, schedule, @header.levels,
  )
  if card.find(region, level - @header.levels.first, @unusual_shortcuts) is some(found) {
    return found
  }

  odds = @look_up(card.table_id, region, level)
  (odds.tree, odds.labels)
}

fn Image.look_up(self, table_id: u32, region: u32, level: Int) -> PackedOdds {
  proved require table_id < @header.stored_count(), region < @header.regions.size

  @contents().look_up(table_id, region, level)
}

fn Drops.odds(self) -> PackedOdds {
  claim never panics
  claim result == @packed_odds() and @image.contents().are_sound(result)

  @image.look_up(@table_id, @region, @level)
}

// The Knuth-Yao tree of these odds.
pub spec fn Drops.ideal(self) -> IdealTree { @image.contents().ideal(@packed_odds()) }

spec fn Drops.outcomes(self) -> [Outcome] { @image.contents().outcomes_in(@packed_odds()) }

// Says whether this position of the tree stands for this item, or with none, for no drop.
pub spec fn Drops.gives(self, position: Int, item: Str?) -> Bool {
  outcome = @outcomes().get(position) else return false
  name = item else return outcome == nothing
  outcome != nothing and @image.header.outcomes.position(name) == Int(outcome)
}

// Returns the name of the item that drops, or none if nothing does.
pub inline fn Drops.draw<G: Generator>(self, edit coins: Coins<G>) -> Str? {
  from self
  claim never panics except [Coins.spend]
  claim never allocates

  // It spends just the flips that lead to a leaf of the ideal tree, and gives that leaf's item.
  claim coins.flips == old coins.flips + coins.drawn.length
  claim any position in 0..@ideal().ways.size {
    ends_at(coins.drawn, @ideal(), position) and @gives(position, result)
  }

  coins.start_draw()
  outcome = @draw_outcome(edit coins)
  if outcome == nothing { none } else { @image.outcome_names.name(outcome, @image.header.outcomes) }
}

inline fn Drops.draw_outcome<G: Generator>(self, edit coins: Coins<G>) -> Int {
  proved require coins.drawn == Series {}
  claim never panics except [Coins.spend]
  claim coins.start() == (old coins).start() and 0 <= result < @image.header.outcomes.size
  claim any position, outcome in @outcomes() {
    outcome == result and ends_at(coins.drawn, @ideal(), position)
  }

  proof drops_have_a_tree(self)
  flips = coins.peek()
  if crown.leaf_at(@crown_bytes, flips) is some(leaf) {
    proof drops_have_a_crown(self, flips)
    coins.spend(leaf.depth)
    return leaf.outcome
  }

  position = @draw_from_tree(flips, edit coins)
  labels = Labels { bytes: @image.bytes[@labels..], width: @image.label_width }
  proof layout.label_is_there(labels, @top().size, position)
  labels.outcome(position)
}

inline fn Drops.top(self) -> Tree { Tree.trusted(@image.bytes[@tree..], @image.header.format) }

inline fn Drops.draw_from_tree<G: Generator>(self, flips: u64, edit coins: Coins<G>) -> Int {
  proved require coins.drawn == Series {}, flips == coins.peek()
  claim never panics except [Coins.spend]
  claim ends_at(coins.drawn, @ideal(), result) and coins.start() == (old coins).start()

  // In a large image, this would otherwise miss the cache several times in turn. The likeliest
  // leaves and labels come first.
  for line in 1..3 { @image.bytes.prefetch(@tree + cache_line * line) }
  for line in 0..3 { @image.bytes.prefetch(@labels + cache_line * line) }

  // Each format gets its own code, in which its offsets are constants.
  proof drops_have_a_tree(self)
  leaf = match @image.header.format {
    :first => Tree.trusted(@image.bytes[@tree..], :first).quick_leaf(flips, proof_only(@ideal()))
    :second => Tree.trusted(@image.bytes[@tree..], :second).quick_leaf(flips, proof_only(@ideal()))
  }

  (depth, position) = leaf else return @draw_deep(edit coins)
  coins.spend(depth)
  position
}

// Returns the position of the leaf that a draw reaches, however deep that is.
fn Drops.draw_deep<G: Generator>(self, edit coins: Coins<G>) -> Int {
  proved require coins.drawn == Series {}
  claim never panics except [Coins.spend]
  claim ends_at(coins.drawn, @ideal(), result) and coins.start() == (old coins).start()

  proof drops_have_a_tree(self)
  top = @top()
  branch = match top.draw(edit coins, proof_only(@ideal())) {
    :leaf(position) => return position
    :branch(number) => number
  }

  (contents, odds) = (@image.contents(), @odds())
  proof odds_have_numerators(contents, odds)
  if contents.recipe(odds) is some(recipe) {
    labeled = LabeledRecipe { recipe, labels: contents.labels_at(@labels), count: top.size }
    return top.walk_unstored(branch, edit coins, recipe.total, labeled, proof_only(@ideal()))
  }

  whole = contents.whole_tree(odds)
  top.walk_unstored(branch, edit coins, whole.total, whole, proof_only(@ideal()))
}

data LabeledRecipe { recipe: Recipe, labels: Labels, count: Width }

LabeledRecipe is Numerators {
  spec fn are_those_of(self, ideal: IdealTree) -> Bool {
    @labels.has_room_for(@count)
      and ideal.ways.size == @count
      and every position, outcome in @labels.first(@count) {
        ideal.ways[position] == @recipe.numerator(outcome)
      }
  }

  fn group(self, number: Size, ideal: ProofOnly<IdealTree>) -> [Int; 64] {
    claim never panics

    var ways = [0; 64]
    for offset in 0..min(64, @count - 64 * number) {
      proof layout.label_is_there(@labels, @count, 64 * number + offset)
      ways[offset] = @recipe.ways(@labels.outcome(64 * number + offset))
    }

    ways
  }
}

// Says whether the ideal tree gives an item this chance.
pub spec fn Drops.has_chance(self, item: Str, chance: Chance) -> Bool {
  outcome = @image.header.outcomes.position(item) else return false
  @image.contents().has_chance(@packed_odds(), outcome, chance.numerator, chance.denominator)
}

// Returns the chance that a draw gives this item, or with "nothing", that it gives none.
pub fn Drops.chance(self, item: Str) -> Chance fails Unknown {
  claim never panics
  claim succeeds == @image.header.outcomes.has(item)
  claim if succeeds { @has_chance(item, result) }

  outcome = @image.header.outcomes.position(item) else fail :no_item(item)
  (ways, total) = @image.contents().fraction(@odds(), outcome)
  chance = Chance(ways, total)
  chance
}

// Whatever a draw gives has, in the ideal tree, just the chance that a designer is told. That isn't
// 0, so an item that has no chance never drops.
pub proof fn a_drop_has_the_chance_that_is_told(
  drops: Drops,
  position: Int,
  item: Str?,
  told: Chance,
) {
  require drops.gives(position, item), drops.has_chance(item else "nothing", told)
  claim drops.ideal().is_whole() and told.numerator > 0
  claim drops.ideal().ways.get(position) is some(ways) and told.equals(ways, drops.ideal().total)
  claim every other in 0..drops.ideal().ways.size {
    other == position or not drops.gives(other, item)
  }

  (contents, odds, outcome) =
    (drops.image.contents(), drops.packed_odds(), drops.outcomes()[position])
  drops_are_sound(drops)
  odds_have_a_tree(contents, odds)
  outcome_has_its_ways(contents, odds, outcome)
  unfold contents.has_chance(odds, outcome, told.numerator, told.denominator)
}

pub data ItemChance { item: Str, chance: Chance }

// Lists all that a draw can give, likeliest first. That may include "nothing".
pub fn Drops.chances(self) -> List<ItemChance> {
  claim never panics
  claim result.size == @outcomes().size
  claim every position, row in result { @is_listed(row, position) }

  (all_ways, total) = @all_ways()
  var chances = List<ItemChance>()
  proof drops_have_a_tree(self)
  for position, ways in all_ways {
    invariant chances.size == position and every done, row in chances { @is_listed(row, done) }

    chances.push(@row(position, ways, total))
  }

  chances
}

spec fn Drops.is_listed(self, row: ItemChance, position: Int) -> Bool {
  outcome = @outcomes().get(position) else return false
  @image.header.outcomes.position(row.item) == Int(outcome) and @has_chance(row.item, row.chance)
}

inline fn Drops.row(self, position: Size, ways: Int, total: Int) -> ItemChance {
  proved require @ideal().ways.get(position) == ways, total == @ideal().total
  claim never panics
  claim @is_listed(result, position)

  contents = @image.contents()
  labels = contents.labels_at(@labels)
  proof drops_have_a_tree(self)
  proof layout.label_is_there(labels, @top().size, position)
  outcome = labels.outcome(position)
  proof {
    drops_are_sound(self)
    outcome_has_its_ways(contents, @packed_odds(), outcome)
  }

  chance = Chance(ways, total)
  proof equal_fraction_is_the_chance(contents, @packed_odds(), outcome, ways, total, chance)
  ItemChance { item: @image.header.outcomes.key_at(outcome), chance }
}

// Returns the numerator at each position, and their total.
fn Drops.all_ways(self) -> (List<Int>, Int) {
  claim never panics
  claim result.0 == @ideal().ways and result.1 == @ideal().total

  (contents, odds) = (@image.contents(), @odds())
  proof drops_have_a_tree(self)
  proof odds_have_numerators(contents, odds)
  recipe = contents.recipe(odds) else {
    whole = contents.whole_tree(odds)
    return (whole.all_ways(), whole.total)
  }

  (labels, count) = (contents.labels_at(@labels), @top().size)
  var all = List<Int>()
  for position in 0..count {
    invariant all.size == position and every done, ways in all { ways == @ideal().ways[done] }

    proof layout.label_is_there(labels, count, position)
    all.push(recipe.ways(labels.outcome(position)))
  }

  (all, recipe.total)
}
