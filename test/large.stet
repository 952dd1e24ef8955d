// Worlds that are too deep, wide or long for the ordinary tests.

import loot { Chance, Coins, Image }
import random

const header = "regions r\nlevels 0-65535\n"

fn main() {
  deep_nesting()
  long_loop()
  many_items()
  likely_late_item()
  every_level()
  wide_first_level()
  huge_fractions()
  huge_directory()
  many_returns()
}

pub fn ensure(is_true: Bool, rule: Str) {
  if not is_true { panic("it's not true that {rule}") }
}

// There are 2^100,000 paths to the key.
fn chain() -> Text {
  var text: Text = header
  for depth in 0..100_000 {
    text.add("table t{depth}\n1 @t{depth + 1}\n2 @t{depth + 1}\n")
  }

  text + "table t100000\n1 key\n6 nothing\n"
}

fn deep_nesting() {
  image = Image.open(loot.compile(chain()))
  ensure(image.drops("t0", "r", 9).chance("key") == Chance(1, 7), "odds survive deep nesting")
  ensure(image.sources("key").size == 100_001, "every table of the chain is a source")
}

fn long_loop() {
  _ = loot.compile(chain() + "1 @t0") catch :includes_itself(names) {
    return ensure(names.size == 100_001, "the whole loop is named")
  }

  panic("a long loop was accepted")
}

fn many_items() {
  count = 500_000
  var text = "{header}table t\n"
  for item in 1..=count { text.add("{item} {item}\n") }
  image = Image.open(loot.compile(text))
  drops = image.drops("t", "r", 0)
  for position, row in drops.chances() {
    item = count - position
    ensure(row.item == "{item}", "the heaviest items are listed first")
    ensure(row.chance == Chance(item, count * (count + 1) / 2), "each of many items has its chance")
  }

  // The mean item is 333,334, and the mean of these draws has a standard deviation of 373.
  var coins = Coins(random.new(1)), sum = 0
  for _ in 0..100_000 {
    sum += drops.draw(edit coins)?.to_int() else panic("no item dropped")
  }

  ensure((sum / 100_000 - 333_334).abs() < 1500, "draws from many items follow their weights")
}

// This item's number is too large for a crown.
fn likely_late_item() {
  var text = "{header}table t\n"
  for item in 1..=65_535 { text.add("0 {item}\n") }
  image = Image.open(loot.compile(text + "1 late"))
  var coins = Coins(random.new(1))
  ensure(image.drops("t", "r", 0).draw(edit coins) == "late", "an item's number can be large")
}

fn every_level() {
  image = Image.open(loot.compile("{header}table t\n0+1/level gem\n65535-1/level nothing"))
  for level in 0..=65_535 {
    ensure(
      image.drops("t", "r", level).chance("gem") == Chance(level, 65_535),
      "each level has its odds",
    )
  }

  levels = image.sources("gem").map(source => Int(source.levels.first))
  ensure(levels == List.filled_by(65_535, rank => 65_535 - rank), "higher levels rank first")
}

// If every level's tree were the size of the first, the image would take over 500 GB.
fn wide_first_level() {
  var text = "{header}table t\n1 @pool at 0\n1+1/level gem\n1 coal\nhelper pool\n"
  for item in 0..1_500_000 { text.add("1 {item}\n") }
  image = Image.open(loot.compile(text))
  ensure(image.drops("t", "r", 0).chance("7") == Chance(1, 4_500_000), "one level can be wide")
}

// The total of the outer table's first half has a denominator of about 100,000 bits. Its second
// half cancels all of that.
fn huge_fractions() {
  var helpers: Text = header, first_half = "table outer\n", second_half = ""
  for number in 0..2000 {
    weight = Int.max_value() - 1 - number
    helpers.add("helper a{number}\n1 gem\n{weight} coal\nhelper b{number}\n{weight} gem\n1 coal\n")
    first_half.add("1 @a{number}\n")
    second_half.add("1 @b{number}\n")
  }

  image = Image.open(loot.compile(helpers + first_half + second_half))
  ensure(image.drops("outer", "r", 0).chance("gem") == Chance(1, 2), "huge fractions cancel")
  _ = loot.compile(helpers + first_half) catch :fractions_too_large(place) {
    return ensure(place.table_name == "outer", "the table with huge fractions is named")
  }

  panic("huge fractions were accepted")
}

// The directory alone would take 4 GiB.
fn huge_directory() {
  var text = "levels 1\n"
  for number in 0..1 << 15 { text.add("regions r{number}\n") }
  for number in 0..1 << 15 { text.add("table t{number}\n") }
  _ = loot.compile(text) catch :image_too_large { return }
  panic("a huge directory was accepted")
}

// Looking for the line's end again from each CR would take hours.
fn many_returns() {
  text = "{header}table t\n1 gem" + "\r".repeat(10_000_000)
  ensure(Image.open(loot.compile(text)).items() == ["gem"], "any number of CRs can end a line")
  _ = loot.compile(text + "1 coal") catch :bad_line(number, problem) {
    return ensure(number == 4 and problem.contains("U+000D"), "CRs within a line are named")
  }

  panic("CRs within a line were accepted")
}
