// Draws and chances, read straight from a packed image.

part drops, sources, stock, verify

import ./chance { Chance }
import ./coins { Coins, Generator }
import ./crown
import ./damaged { Damaged }
import ./layout { Header, LabelWidth, Labels, PackedOdds, PackedSchedule }
import ./names { NameIndex, NameList }
import ./odds { Outcome, nothing }
import ./parts { Parts, Recipe, Terms }
import ./ranking { Entry, Ranking }
import ./shortcuts { Card, Shortcut }
import ./tree { Tree, WholeTree }
import ./world { Levels }

// A name or a level that an image doesn't have. It's a failure, so that a typo can't pass for an
// item that never drops.
pub type Unknown = no_table(Text) | no_region(Text) | no_item(Text) | no_level(Int)

pub Unknown is Shown {
  fn text(self) -> Text {
    match self {
      :no_table(name) => "there's no table '{name}'"
      :no_region(name) => "there's no region '{name}'"
      :no_item(name) => "there's no item '{name}'"
      :no_level(level) => "there's no level {level}"
    }
  }
}

// Compiled tables. Trees are read where they lie, and the other fields help to find them. Nothing
// in an Image ever changes.
pub type Image {
  pub readonly bytes: List<u8>,
  header: Header,
  directory: Size,
  parts: Parts,
  cards: NameIndex<Card> = NameIndex(Set(), Card {}, List<Card>()),
  unusual_shortcuts: List<Shortcut> = [],
  region_index: NameIndex<u32>,
  outcome_names: NameList,
  label_width: LabelWidth,
  stock: Stock = Stock {},
}

// Opens what `compile` returned. All of it is checked now, so that no later call can meet damage.
pub fn Image.open(take bytes: List<u8>) -> Image fails Damaged {
  (header, directory) = layout.read_header(bytes)
  parts = read_parts(bytes, header, directory)
  var image = Image {
    region_index: NameIndex(
      header.regions,
      u32(0),
      List.filled_by(header.regions.size, region => u32(region)),
    ),
    outcome_names: NameList(header.outcomes),
    label_width: header.label_width(),
    bytes,
    header,
    directory,
    parts,
  }

  image.verify()
  var unusual = List<Shortcut>()
  image.cards = NameIndex(
    image.header.tables,
    Card {},
    List.filled_by(image.header.tables.size, table_id => image.card(table_id, edit unusual)),
  )
  image.unusual_shortcuts = unusual
  image.stock = Stock(image)
  image
}

fn Image.card(self, table_id: Int, edit unusual: List<Shortcut>) -> Card {
  (schedules, classes) = @schedules_of(table_id)
  offset = if @header.format is :first { u32(0) } else { @crown_offset(table_id) }
  Card(u32(table_id), offset, schedules, classes, @header.levels, edit unusual)
}

pub fn Image.levels(self) -> Levels { @header.levels }

// These three return names in the order in which they were first written.
pub fn Image.regions(self) -> List<Text> { @header.regions.keys() }
pub fn Image.tables(self) -> List<Text> { @header.tables.keys() }
pub fn Image.items(self) -> List<Text> { copy @header.outcomes.keys()[1..] }

fn Image.schedule_offset(self, entry: Int) -> u32 { @bytes.load_le32(@directory + 4 * entry) }

fn Image.schedule(self, entry: Int) -> PackedSchedule {
  PackedSchedule { bytes: @bytes[@schedule_offset(entry)..], format: @header.format }
}

fn Image.schedules_of(self, table_id: Int) -> (List<PackedSchedule>, List<Int>) {
  layout.schedules_of(@bytes, @header, @directory, table_id)
}

inline fn Image.crown_offset(self, table_id: Int) -> u32 {
  @bytes.load_le32(@directory + @header.crown_entry(table_id))
}

inline fn Image.tree_at(self, offset: Int) -> Tree {
  Tree.trusted(@bytes[offset..], @header.format)
}

inline fn Image.labels_at(self, offset: Int) -> Labels {
  Labels { bytes: @bytes[offset..], width: @label_width }
}

fn Image.has_recipe(self, odds: PackedOdds) -> Bool { @bytes[odds.tail] != 0 }

// The odds must have a recipe.
fn Image.terms(self, odds: PackedOdds) -> Terms { Terms.trusted(@bytes[odds.tail..]) }

// Returns none if these odds have a tail instead.
fn Image.recipe(self, odds: PackedOdds) -> Recipe? { Recipe.read(@bytes[odds.tail..], @parts) }

fn Image.whole_tree(self, odds: PackedOdds) -> WholeTree {
  WholeTree.within(@tree_at(odds.tree), @bytes[odds.tail..])
    else panic("tails are checked when an image is opened")
}

// Returns an outcome's chance, as a numerator and a denominator that may not be in lowest terms.
fn Image.fraction(self, odds: PackedOdds, outcome: Int) -> (Int, Int) {
  if @has_recipe(odds) { return @parts.fraction(@terms(odds), outcome) }
  (whole, labels) = (@whole_tree(odds), @labels_at(odds.labels))
  for position in 0..whole.top.size {
    if labels.outcome(position) == outcome { return (whole.ways(position), whole.total) }
  }

  (0, 1)
}
