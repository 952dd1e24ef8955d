// What one table drops in one region at one level.

part of image

// One table's odds in one region at one level. It borrows its image.
pub type Drops {
  image: read Image,
  table_id: u32,
  region: u32,
  level: Int,
  tree: u32,
  labels: u32,
  crown_bytes: [u8],
} where crown_bytes.size == crown.packed_size

const cache_line = 64

// Finds what a table drops in one region at one level.
pub inline fn Image.drops(self, table_name: Str, region: Str, level: Int) -> Drops fails Unknown {
  from self

  card = @cards.find(table_name, @header.tables) else fail :no_table(table_name)
  region_id = @region_index.find(region, @header.regions) else fail :no_region(region)
  if not @header.levels.has(level) { fail :no_level(level) }
  (tree, labels) = card.find(region_id, level - @header.levels.first, @unusual_shortcuts)
    else @look_up(card.table_id, region_id, level)

  crown_bytes = if @header.format is :first {
    crown.empty[..]
  } else {
    @bytes[card.crown..][..crown.packed_size]
  }

  Drops {
    image: self,
    table_id: card.table_id,
    region: region_id,
    level,
    tree,
    labels,
    crown_bytes,
  }
}

fn Image.look_up(self, table_id: Int, region: Int, level: Int) -> (u32, u32) {
  odds = @contents().schedule(@header.entry(table_id, region)).odds_at(level)
  (odds.tree, odds.labels)
}

fn Drops.odds(self) -> PackedOdds {
  @image.contents().schedule(@image.header.entry(@table_id, @region)).odds_at(@level)
}

// Returns the name of the item that drops, or none if nothing does.
pub inline fn Drops.draw<G: Generator>(self, edit coins: Coins<G>) -> Str? {
  from self
  claim never allocates

  flips = coins.peek()
  outcome: Int = if crown.leaf_at(@crown_bytes, flips) is some(leaf) {
    coins.spend(leaf.depth)
    leaf.outcome
  } else {
    @draw_from_tree(flips, edit coins)
  }

  if outcome == nothing { none } else { @image.outcome_names.name(outcome, @image.header.outcomes) }
}

inline fn Drops.draw_from_tree<G: Generator>(self, flips: u64, edit coins: Coins<G>) -> Int {
  // In a large image, this would otherwise miss the cache several times in turn. The likeliest
  // leaves and labels come first.
  for line in 1..3 { @image.bytes.prefetch(@tree + cache_line * line) }
  for line in 0..3 { @image.bytes.prefetch(@labels + cache_line * line) }

  // Each format gets its own code, in which its offsets are constants.
  leaf = match @image.header.format {
    :first => Tree.trusted(@image.bytes[@tree..], :first).quick_leaf(flips)
    :second => Tree.trusted(@image.bytes[@tree..], :second).quick_leaf(flips)
  }

  position = if leaf is some((depth, found)) {
    coins.spend(depth)
    found
  } else {
    @draw_deep(edit coins)
  }

  @image.contents().labels_at(@labels).outcome(position)
}

// Returns the position of the leaf that a draw reaches, however deep that is.
fn Drops.draw_deep<G: Generator>(self, edit coins: Coins<G>) -> Int {
  (top, labels) = (@image.contents().tree_at(@tree), @image.contents().labels_at(@labels))
  branch = match top.draw(edit coins) {
    :leaf(position) => return position
    :branch(number) => number
  }

  odds = @odds()
  recipe = @image.contents().recipe(odds)
    else return @image.contents().whole_tree(odds).finish_draw(branch, edit coins)
  top.walk_unstored(branch, edit coins, recipe.total, group => {
    var ways = [0; 64]
    for offset in 0..min(64, top.size - 64 * group) {
      ways[offset] = recipe.ways(labels.outcome(64 * group + offset))
    }

    ways
  })
}

// Returns the chance that a draw gives this item, or with "nothing", that it gives none.
pub fn Drops.chance(self, item: Str) -> Chance fails Unknown {
  outcome = @image.header.outcomes.position(item) else fail :no_item(item)
  (ways, total) = @image.contents().fraction(@odds(), outcome)
  Chance(ways, total)
}

pub data ItemChance { item: Str, chance: Chance }

// Lists all that a draw can give, likeliest first. That may include "nothing".
pub fn Drops.chances(self) -> List<ItemChance> {
  (odds, labels) = (@odds(), @image.contents().labels_at(@labels))
  (all_ways, total) = if @image.contents().recipe(odds) is some(recipe) {
    size = @image.contents().tree_at(@tree).size
    (List.filled_by(size, position => recipe.ways(labels.outcome(position))), recipe.total)
  } else {
    whole = @image.contents().whole_tree(odds)
    (whole.all_ways(), whole.total)
  }

  var chances = List<ItemChance>()
  for position, ways in all_ways {
    item: Str = @image.header.outcomes.key_at(labels.outcome(position))
    chances.push(ItemChance { item, chance: Chance(ways, total) })
  }

  chances
}
