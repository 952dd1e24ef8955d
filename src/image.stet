// Draws and chances, read straight from a packed image.

part sources, verify

import ./chance { Chance }
import ./coins { Coins, Generator }
import ./damaged { Damaged }
import ./layout { Header, Labels, PackedOdds, PackedSchedule }
import ./names { NameIndex }
import ./odds { nothing }
import ./parts { Parts, Recipe }
import ./tree { Tree, WholeTree }
import ./world { Levels }

// A name or a level that an image doesn't have. It's a failure, so that a typo can't pass for an
// item that never drops.
pub type Unknown = no_table(Text) | no_region(Text) | no_item(Text) | no_level(Int)

pub Unknown is Shown {
  fn text(self) -> Text {
    match self {
      :no_table(name) => "there's no table '{name}'"
      :no_region(name) => "there's no region '{name}'"
      :no_item(name) => "there's no item '{name}'"
      :no_level(level) => "there's no level {level}"
    }
  }
}

// Compiled tables. Only their names are unpacked, and nothing in an Image ever changes.
pub type Image {
  pub readonly bytes: List<u8>,
  header: Header,
  directory: Size,
  parts: Parts,
  table_index: NameIndex,
  region_index: NameIndex,
}

// Opens what `compile` returned. All of it is checked now, so that no later call can meet damage.
pub fn Image.open(take bytes: List<u8>) -> Image fails Damaged {
  (header, directory) = layout.read_header(bytes)
  parts = read_parts(bytes, header, directory)
  image = Image {
    table_index: NameIndex(header.tables),
    region_index: NameIndex(header.regions),
    bytes,
    header,
    directory,
    parts,
  }

  image.verify()
  image
}

pub fn Image.levels(self) -> Levels { @header.levels }

// These three return names in the order in which they were first written.
pub fn Image.regions(self) -> List<Text> { @header.regions.keys() }
pub fn Image.tables(self) -> List<Text> { @header.tables.keys() }
pub fn Image.items(self) -> List<Text> { copy @header.outcomes.keys()[1..] }

const cache_line = 64

// Finds what a table drops in one region at one level.
pub fn Image.drops(self, table_name: Str, region: Str, level: Int) -> Drops fails Unknown {
  from self

  table_id = @table_index.position(table_name, @header.tables) else fail :no_table(table_name)
  region_id = @region_index.position(region, @header.regions) else fail :no_region(region)
  if not @header.levels.has(level) { fail :no_level(level) }
  odds = @schedule(table_id, region_id).odds_at(level)

  // In a large image, a draw would otherwise miss the cache several times in turn. The likeliest
  // leaves and labels come first.
  for line in 0..3 { @bytes.prefetch(Int(odds.tree) + cache_line * line) }
  for line in 0..2 { @bytes.prefetch(Int(odds.labels) + cache_line * line) }
  @drops_in(odds)
}

fn Image.schedule(self, table_id: Int, region: Int) -> PackedSchedule {
  offset = @bytes.load_le32(@directory + @header.directory_entry(table_id, region))
  PackedSchedule { bytes: @bytes[offset..], format: @header.format }
}

fn Image.drops_in(self, odds: PackedOdds) -> Drops {
  Drops {
    tree: Tree.trusted(@bytes[odds.tree..], @header.format),
    labels: Labels { bytes: @bytes[odds.labels..], width: @header.label_width() },
    tail: @bytes[odds.tail..],
    parts: @parts,
    names: @header.outcomes,
  }
}

// One table's odds in one region at one level. It borrows its image.
pub type Drops { tree: Tree, labels: Labels, tail: [u8], parts: read Parts, names: read Set<Text> }

fn Drops.whole_tree(self) -> WholeTree {
  WholeTree.within(@tree, @tail) else panic("tails are checked when an image is opened")
}

// Returns the name of the item that drops, or none if nothing does.
pub inline fn Drops.draw<G: Generator>(self, edit coins: Coins<G>) -> Str? {
  from self
  claim never allocates

  outcome = @labels.outcome(match @tree.draw(edit coins) {
    :leaf(position) => position
    :branch(branch) => @finish_draw(branch, edit coins)
  })

  if outcome == nothing { none } else { @names.key_at(outcome) }
}

// Returns the position of the leaf that a draw reaches from a branch below the tree's top.
fn Drops.finish_draw<G: Generator>(self, branch: Int, edit coins: Coins<G>) -> Int {
  recipe = Recipe.read(@tail, @parts) else return @whole_tree().finish_draw(branch, edit coins)
  @tree.walk_unstored(branch, edit coins, recipe.total, group => {
    var ways = [0; 64]
    for offset in 0..min(64, @tree.size - 64 * group) {
      ways[offset] = recipe.ways(@labels.outcome(64 * group + offset))
    }

    ways
  })
}

// Returns the chance that a draw gives this item, or with "nothing", that it gives none.
pub fn Drops.chance(self, item: Str) -> Chance fails Unknown {
  @chance_of(@names.position(item) else fail :no_item(item))
}

fn Drops.chance_of(self, outcome: Int) -> Chance {
  if Recipe.read(@tail, @parts) is some(recipe) {
    return Chance(recipe.ways(outcome), recipe.total)
  }

  whole = @whole_tree()
  for position in 0..@tree.size {
    if @labels.outcome(position) == outcome { return Chance(whole.ways(position), whole.total) }
  }

  Chance(0, 1)
}

pub data ItemChance { item: Str, chance: Chance }

// Lists all that a draw can give, likeliest first. That may include "nothing".
pub fn Drops.chances(self) -> List<ItemChance> {
  (all_ways, total) = if Recipe.read(@tail, @parts) is some(recipe) {
    (List.filled_by(@tree.size, position => recipe.ways(@labels.outcome(position))), recipe.total)
  } else {
    (@whole_tree().all_ways(), @whole_tree().total)
  }

  var chances = List<ItemChance>()
  for position, ways in all_ways {
    item: Str = @names.key_at(@labels.outcome(position))
    chances.push(ItemChance { item, chance: Chance(ways, total) })
  }

  chances
}
