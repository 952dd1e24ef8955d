// What one table drops in one region at one level.

part of image

// One table's odds in one region at one level. It borrows its image.
pub type Drops {
  image: read Image,
  table_id: u32,
  region: u32,
  level: Int,
  tree: u32,
  labels: u32,
  crown_bytes: [u8],
} where crown_bytes.size == crown.packed_size
  claim @table_id < @image.header.tables.size and @region < @image.header.regions.size
  claim @tree == @packed_odds().tree and @labels == @packed_odds().labels
  claim @crown_bytes == crown.empty
    or crown.suits(
      @crown_bytes,
      @image.bytes,
      @image.contents().schedule_in(@table_id, @region),
      @image.label_width,
    )

spec fn Drops.packed_odds(self) -> PackedOdds {
  @image.contents().odds_at(@table_id, @region, @level)
}

const cache_line = 64

// Finds what a table drops in one region at one level.
pub inline fn Image.drops(self, table_name: Str, region: Str, level: Int) -> Drops fails Unknown {
  from self
  claim succeeds
    == (@header.tables.has(table_name)
      and @header.regions.has(region)
      and @header.levels.has(level))
  claim if succeeds {
    identical(result.image, self)
      and @header.tables.position(table_name) == Int(result.table_id)
      and @header.regions.position(region) == Int(result.region)
      and result.level == level
  }

  card = @cards.find(table_name, @header.tables) else fail :no_table(table_name)
  region_id = @region_index.find(region, @header.regions) else fail :no_region(region)
  if not @header.levels.has(level) { fail :no_level(level) }
  prove @contents().has_card(card.table_id, card, @unusual_shortcuts)
  (tree, labels) = @pieces_at(card, region_id, level)

  crown_bytes = if @header.format is :first {
    crown.empty[..]
  } else {
    @bytes[card.crown..][..crown.packed_size]
  }

  Drops {
    image: self,
    table_id: card.table_id,
    region: region_id,
    level,
    tree,
    labels,
    crown_bytes,
  }
}

inline fn Image.pieces_at(self, card: Card, region: u32, level: Int) -> (u32, u32) {
  spec schedule = @contents().schedule_in(card.table_id, region)

  proved require @contents().has_card(card.table_id, card, @unusual_shortcuts)
  proved require card.table_id < @header.tables.size,
    region < @header.regions.size,
    @header.levels.has(level)
  claim result == (schedule.odds_for(level).tree, schedule.odds_for(level).labels)

  proof shortcuts.a_card_finds_the_place(
    card, region, level, @unusual_shortcuts, schedule, @header.levels,
  )
  if card.find(region, level - @header.levels.first, @unusual_shortcuts) is some(found) {
    return found
  }

  odds = @look_up(card.table_id, region, level)
  (odds.tree, odds.labels)
}

fn Image.look_up(self, table_id: u32, region: u32, level: Int) -> PackedOdds {
  proved require table_id < @header.tables.size, region < @header.regions.size

  @contents().look_up(table_id, region, level)
}

fn Drops.odds(self) -> PackedOdds {
  claim result == @packed_odds() and @image.contents().are_sound(result)

  @image.look_up(@table_id, @region, @level)
}

// Returns the name of the item that drops, or none if nothing does.
pub inline fn Drops.draw<G: Generator>(self, edit coins: Coins<G>) -> Str? {
  from self
  claim never allocates

  flips = coins.peek()
  outcome: Int = if crown.leaf_at(@crown_bytes, flips) is some(leaf) {
    coins.spend(leaf.depth)
    leaf.outcome
  } else {
    @draw_from_tree(flips, edit coins)
  }

  if outcome == nothing { none } else { @image.outcome_names.name(outcome, @image.header.outcomes) }
}

inline fn Drops.draw_from_tree<G: Generator>(self, flips: u64, edit coins: Coins<G>) -> Int {
  // In a large image, this would otherwise miss the cache several times in turn. The likeliest
  // leaves and labels come first.
  for line in 1..3 { @image.bytes.prefetch(@tree + cache_line * line) }
  for line in 0..3 { @image.bytes.prefetch(@labels + cache_line * line) }

  // Each format gets its own code, in which its offsets are constants.
  leaf = match @image.header.format {
    :first => Tree.trusted(@image.bytes[@tree..], :first).quick_leaf(flips)
    :second => Tree.trusted(@image.bytes[@tree..], :second).quick_leaf(flips)
  }

  position = if leaf is some((depth, found)) {
    coins.spend(depth)
    found
  } else {
    @draw_deep(edit coins)
  }

  @image.contents().labels_at(@labels).outcome(position)
}

// Returns the position of the leaf that a draw reaches, however deep that is.
fn Drops.draw_deep<G: Generator>(self, edit coins: Coins<G>) -> Int {
  (top, labels) = (@image.contents().tree_at(@tree), @image.contents().labels_at(@labels))
  branch = match top.draw(edit coins) {
    :leaf(position) => return position
    :branch(number) => number
  }

  odds = @odds()
  recipe = @image.contents().recipe(odds)
    else return @image.contents().whole_tree(odds).finish_draw(branch, edit coins)
  top.walk_unstored(branch, edit coins, recipe.total, group => {
    var ways = [0; 64]
    for offset in 0..min(64, top.size - 64 * group) {
      ways[offset] = recipe.ways(labels.outcome(64 * group + offset))
    }

    ways
  })
}

// Returns the chance that a draw gives this item, or with "nothing", that it gives none.
pub fn Drops.chance(self, item: Str) -> Chance fails Unknown {
  outcome = @image.header.outcomes.position(item) else fail :no_item(item)
  (ways, total) = @image.contents().fraction(@odds(), outcome)
  Chance(ways, total)
}

pub data ItemChance { item: Str, chance: Chance }

// Lists all that a draw can give, likeliest first. That may include "nothing".
pub fn Drops.chances(self) -> List<ItemChance> {
  (odds, labels) = (@odds(), @image.contents().labels_at(@labels))
  (all_ways, total) = if @image.contents().recipe(odds) is some(recipe) {
    size = @image.contents().tree_at(@tree).size
    (List.filled_by(size, position => recipe.ways(labels.outcome(position))), recipe.total)
  } else {
    whole = @image.contents().whole_tree(odds)
    (whole.all_ways(), whole.total)
  }

  var chances = List<ItemChance>()
  for position, ways in all_ways {
    item: Str = @image.header.outcomes.key_at(labels.outcome(position))
    chances.push(ItemChance { item, chance: Chance(ways, total) })
  }

  chances
}
