// Draws and chances, read straight from a packed image.

part contents, drops, sources, stock, verify, proofs/image, proofs/sources, proofs/stock
part kill, kill_sources, payouts, proofs/kill_sources

import ./chance { Chance }
import ./coins { Coins, Generator, Series, first_flips }
import ./crown
import ./damaged { Damaged }
import ./ideal { IdealTree }
import ./layout { Header, LabelWidth, Labels, PackedOdds, PackedSchedule }
import ./mean
import ./names { NameIndex, NameList }
import ./odds { Outcome, Positive, nothing }
import ./parts { Parts, Recipe, Terms }
import ./ranking { Entry, Ranking }
import ./shortcuts { Card, Shortcut }
import ./tree { Numerators, Tree, WholeTree, ends_at }
import ./world { Levels }

// A name or a level that an image doesn't have. It's a failure, so that a typo can't pass for an
// item that never drops.
pub type Unknown = no_table(Text) | no_region(Text) | no_item(Text) | no_level(Int) | no_kill(Text)

pub Unknown is Shown {
  fn text(self) -> Text {
    match self {
      :no_table(name) => "there's no table '{name}'"
      :no_region(name) => "there's no region '{name}'"
      :no_item(name) => "there's no item '{name}'"
      :no_level(level) => "there's no level {level}"
      :no_kill(name) => "there's no kill '{name}'"
    }
  }
}

// Compiled tables. Trees are read where they lie, and the other fields help to find them. Nothing
// in an Image ever changes.
pub type Image {
  pub readonly bytes: List<u8>,
  header: Header,
  directory: Size,
  parts: Parts,
  cards: NameIndex<Card>,
  unusual_shortcuts: List<Shortcut>,
  region_index: NameIndex<u32>,
  outcome_names: NameList,
  label_width: LabelWidth,
  stock: Stock,
}
  claim @contents().is_sound() and @header.outcomes.position("nothing") == Int(nothing)
  claim @header.has_sound_kills()
  claim identical(@cards.names, @header.tables) and identical(@region_index.names, @header.regions)
  claim identical(@outcome_names.names, @header.outcomes)
  claim @header.format is :first
    or every table_id, card in @cards.values { @contents().has_crown(table_id, card.crown) }
  claim @stock.covers(@contents())
  claim every region, number in @region_index.values { number == region }
  claim every table_id, card in @cards.values {
    @contents().has_card(table_id, card, @unusual_shortcuts)
  }

// Opens what `compile` returned. All of it is checked now, so that no later call can meet damage.
pub fn Image.open(take bytes: List<u8>) -> Image fails Damaged {
  (header, directory) = layout.read_header(bytes)
  parts = read_parts(bytes, header, directory)
  label_width = header.label_width()
  contents = Contents { bytes, header, directory, parts, label_width }
  contents.verify()

  (cards, unusual_shortcuts) = contents.cards(contents.verify_crowns())
  Image {
    cards: NameIndex(header.tables, Card {}, cards),
    unusual_shortcuts,
    region_index: NameIndex(
      header.regions,
      u32(0),
      List.filled_by(header.regions.size, region => u32(region)),
    ),
    outcome_names: NameList(header.outcomes),
    stock: Stock(contents),
    label_width,
    bytes,
    header,
    directory,
    parts,
  }
}

spec fn Contents.has_card(self, table_id: Int, card: Card, unusual: [Shortcut]) -> Bool {
  card.table_id == table_id and every region in 0..@header.regions.size {
    card.agrees_with(region, unusual, @schedule_in(table_id, region), @header.levels)
  }
}

fn Contents.cards(self, crowns: [u32]) -> (List<Card>, List<Shortcut>) {
  proved require @is_sound()
  claim every table_id, card in result.0 {
    @has_card(table_id, card, result.1) and crowns.get(table_id) == card.crown
  }

  var cards = List<Card>(), unusual = List<Shortcut>()
  for table_id in 0..@header.tables.size {
    invariant cards.size == table_id and every done, card in cards {
      @has_card(done, card, unusual) and crowns.get(done) == card.crown
    }

    cards.push(@card(table_id, crowns[table_id], edit unusual))
  }

  (cards, unusual)
}

fn Contents.card(self, table_id: Int, crown_offset: u32, edit unusual: List<Shortcut>) -> Card {
  proved require @is_sound(), 0 <= table_id < @header.tables.size
  claim @has_card(table_id, result, unusual) and (old unusual).is_prefix_of(unusual)
  claim result.crown == crown_offset

  prove every region in 0..@header.regions.size {
    @schedule_in(table_id, region).divides(@header.levels)
  }

  (schedules, classes) = @schedules_of(table_id)
  Card(u32(table_id), crown_offset, schedules, classes, @header.levels, edit unusual)
}

pub fn Image.levels(self) -> Levels { @header.levels }

// These four return names in the order in which they were first written, except that items which
// only kills name come last.
pub fn Image.regions(self) -> List<Text> { @header.regions.keys() }
pub fn Image.tables(self) -> List<Text> { @header.tables.keys() }
pub fn Image.kills(self) -> List<Text> { @header.kills.keys() }
pub fn Image.items(self) -> List<Text> { copy @header.outcomes.keys()[1..] }

inline fn Image.contents(self) -> Contents {
  Contents {
    bytes: @bytes,
    header: @header,
    directory: @directory,
    parts: @parts,
    label_width: @label_width,
  }
}
