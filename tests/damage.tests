// Images that were damaged by accident, or forged with a good checksum.

import crc
import loot { Bag, Coins, Image }
import random { Rng }
import ./paths { ideal_leaves, leaves_by_depth }
import ./plain { PlainGame }

const source = """
  regions a b
  levels 1-3
  table t
    2 nothing
    1 x in b at 2
    4 @u
  table u
    1 y
  """

// This table has a large total and several levels, so its image has recipes and a part.
const with_recipes = """
  regions a
  levels 1-3
  table t
    1+1/level x
    5 @u
  helper u
    700000000000001 y
    900000000000000 z
  """

const with_kills = """
  regions a b
  levels 1-3
  kill k
    1 w x2-4
    3 @t in b at 2
    2 @u x7
    2 v x0-1
  kill l
  table t
    2 nothing
    1 @u
  helper u
    1 x
    2 y in a
  """

fn each_image() -> List<u8> {
  each(
    loot.compile(source),
    loot.compile(with_recipes),
    loot.compile(with_kills),
    PlainGame(source).first_format(),
  )
}

fn with_checksum(contents: [u8]) -> List<u8> {
  concat([contents, crc.crc64(0, contents).le_bytes()])
}

// Whatever an image now says, its chances have to add up to 1 and its draws have to follow them.
fn expect_consistent(image: Image) {
  expect_consistent_kills(image)
  for item in image.items() { expect image.sources(item) succeeds }
  for table_name in image.tables() {
    for region in image.regions() {
      for level in [image.levels().first, 2, image.levels().last] {
        drops = image.drops(table_name, region, level)
        listed = drops.chances()
        expect listed.all(row => drops.chance(row.item) == row.chance)
        leaves = leaves_by_depth(20, (edit coins) => {
          dropped = drops.draw(edit coins) else "nothing"
          listed.find_where(row => row.item == dropped) else panic("an unlisted item dropped")
        })

        fractions = listed.map(row => (row.chance.numerator, row.chance.denominator))
        expect leaves == ideal_leaves(20, fractions)
      }
    }
  }
}

fn expect_consistent_kills(image: Image) {
  if image.kills().is_empty() { return }
  for item in image.items() + ["nothing"] { expect image.kill_sources(item) succeeds }
  var coins = Coins(random.new(1)), bag = Bag()
  for kill_name in image.kills() {
    for region in image.regions() {
      for level in [image.levels().first, 2, image.levels().last] {
        kill = image.kill(kill_name, region, level)
        listed = kill.payouts()
        expect listed.all(row => kill.payout(row.item) == row.payout)
        kill.draw(edit coins, edit bag)
        for stack in bag.stacks() {
          expect listed.any(row => row.item == stack.item) and stack.item != "nothing"
          expect 1 <= stack.count <= 1_000_000_000
        }
      }
    }
  }
}

test "other files and other versions are told apart from damage" {
  expect Image.open(copy source.bytes) fails :not_an_image
  var bytes = each_image()
  bytes[4] = 4
  expect Image.open(bytes) fails :unknown_version(4)
}

test "an image that's cut short, or has any bit flipped, is refused" {
  bytes = each_image()
  for size in 4..bytes.size { expect Image.open(copy bytes[..size]) fails :bad_checksum }
  for bit in 8 * 6..8 * bytes.size {
    var flipped = copy bytes
    flipped[bit / 8] ^= u8(1) << (bit % 8)
    expect Image.open(flipped) fails :bad_checksum
  }
}

test "an image that's cut short is refused even with a good checksum" {
  bytes = each_image()
  for size in 6..bytes.size - 8 {
    expect Image.open(with_checksum(bytes[..size])) fails :malformed(_)
  }
}

test "a forged image is either refused or works" {
  mask = each(u8(1), 2, 4, 8, 16, 32, 64, 128, 255)
  bytes = each_image()
  for offset in 6..bytes.size - 8 {
    var forged = copy bytes[..bytes.size - 8]
    forged[offset] ^= mask
    expect_consistent(Image.open(with_checksum(forged)) catch :malformed(_) { continue })
  }
}

// This has crowns, shortcuts, recipes, and rows of more than one word.
const larger_image: [u8] = embed "golden/second.bin"

// Copying a field from elsewhere makes an offset that leads to a sound piece of the wrong kind, or
// of other odds, as flipping bits seldom does.
fn forge(edit contents: [u8], edit rng: Rng) {
  (at, other) = (6 + rng.below(contents.size - 20), 6 + rng.below(contents.size - 20))
  match rng.below(5) {
    0 => contents[at] ^= u8(1) << rng.below(8)
    1 => contents[at..at + 1 + rng.below(10)].fill([u8(0), 0x7f, 0xff][rng.below(3)])
    2 => contents.store_le32(at, u32(contents.size + 12 - rng.below(64)))
    3 => contents.store_le32(at, contents.load_le32(max(at - [4, 10, 14][rng.below(3)], 0)))
    else => contents.store_le32(at, contents.load_le32(other))
  }
}

test "an image that's forged in several places is either refused or works" (seed: Int) {
  set_time_limit(120s)
  var rng = random.new(seed)
  for bytes in [
    copy larger_image,
    loot.compile(with_recipes),
    PlainGame(source).first_format(),
    loot.compile(with_kills),
  ] {
    for _ in 0..10 {
      var forged = copy bytes[..bytes.size - 8]
      for _ in 0..1 + rng.below(3) { forge(edit forged, edit rng) }
      expect_consistent(Image.open(with_checksum(forged)) catch :malformed(_) { continue })
    }
  }
}

const one_gem = "regions r\nlevels 1-9\ntable t\n1 nothing\n3 gem"

test "a forged tree that's out of order, or labels that run off the end, are refused" {
  // src/pack.tests shows where each part of this image is.
  bytes = loot.compile(one_gem)
  end = bytes.size - 8
  var unsorted = copy bytes[..end], overrun = copy bytes[..end]
  unsorted[75] = 0b10
  expect Image.open(with_checksum(unsorted)) fails :malformed(39)
  overrun.store_le32(109, 151)
  expect Image.open(with_checksum(overrun)) fails :malformed(151)
}

test "those forgeries are refused in the first format too" {
  bytes = PlainGame(one_gem).first_format()
  var unsorted = copy bytes[..104], overrun = copy bytes[..104]
  unsorted[74] = 0b10
  expect Image.open(with_checksum(unsorted)) fails :malformed(30)
  overrun.store_le32(100, 105)
  expect Image.open(with_checksum(overrun)) fails :malformed(105)
}

test "a forged kill is refused at the row that breaks a rule" {
  // src/pack.tests shows where each number of these kills is.
  bytes = loot.compile(
    "regions r\nlevels 1-9\nkill k\n1 gem x2-3 in r at 4-5\n999 @h x1000000000\nhelper h"
  )
  (at, value, refused_at) = each(
    (25, 3, 25),     // There are more helpers than rows.
    (25, 0, 37),     // The helper isn't there.
    (29, 0, 29),     // The row has no rolls.
    (29, 2, 37),     // The kill has 1,001.
    (30, 0, 29),     // The target is nothing,
    (30, 4, 29),     // or an item that isn't there,
    (30, 3, 29),     // or a table that isn't.
    (31, 4, 29),     // The sizes are backward,
    (45, 0x81, 37),  // or end at a billion and one.
    (33, 0, 29),     // The levels start too low,
    (33, 6, 29),     // or are backward,
    (34, 10, 29),    // or end too high.
    (36, 1, 29),     // The region isn't there.
    (53, 2, 53),     // Kills have more items than there are.
  )

  var forged = copy bytes[..bytes.size - 8]
  forged[at] = u8(value)
  expect Image.open(with_checksum(forged)) fails :malformed(offset) and offset == refused_at
}

test "a forged kill whose only size is 0 is refused" {
  bytes = loot.compile("regions r\nlevels 1-9\nkill k\n1 gem x0-3")
  expect bytes[31..33] == [0, 3]
  var forged = copy bytes[..bytes.size - 8]
  forged[32] = 0
  expect Image.open(with_checksum(forged)) fails :malformed(29)
}
