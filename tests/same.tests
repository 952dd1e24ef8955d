// The package against its plain version, for images in both versions of the format.

import crc
import loot { Coins, Image }
import random
import ./games { random_game, random_patchwork }
import ./model { Sketch }
import ./paths { rigged }
import ./plain { Flips, PlainGame }
import ../src/odds { Odds }

const demo_world: Str = embed "../demo/world.loot"

fn expect_same(source: Str) {
  game = PlainGame(source) catch expected {
    _ = loot.compile(source) catch refusal {
      expect refusal == expected
      return
    }

    panic("tables were accepted, though {expected}")
  }

  for bytes in [loot.compile(source), game.first_format()] {
    image = Image.open(bytes)
    expect image.bytes == bytes
    expect_same_places(image, game)
    outcomes = game.world.outcomes
    for outcome in 0..outcomes.size {
      if outcome % outcomes.size.ceil_div(6) != 0 and outcome != outcomes.size - 1 { continue }
      expect image.sources(outcomes.key_at(outcome)).map(found => "{found}")
        == game.sources(outcome)
    }
  }
}

// The same seed has to give the same drops, so that replays still work.
fn expect_same_places(image: Image, game: PlainGame) {
  names = game.world.outcomes
  var coins = Coins(random.new(1)), flips = Flips { rng: random.new(1) }, rng = random.new(2)
  for (table_id, region, level), odds in game.odds {
    if game.world.tables.value_at(table_id).is_helper { continue }
    drops =
      image.drops(game.world.tables.key_at(table_id), game.world.regions.key_at(region), level)
    for _ in 0..4 {
      expect (drops.draw(edit coins) else "nothing") == names.key_at(plain.draw(odds, edit flips))
      expect coins.flips == flips.count
      outcome = rng.below(names.size)
      expect drops.chance(names.key_at(outcome)) == plain.chance_of(odds, outcome)
    }

    if rng.below(game.odds.size) >= 20 { continue }
    expect drops.chances().map(row => "{row.item} {row.chance}") == odds.shares.map(share => {
      "{names.key_at(share.outcome)} {loot.Chance(share.ways, odds.total)}"
    })

    expect_same_deep_draws(drops, odds, names, edit rng)
  }
}

// A run of ones leads down the tree's right edge.
fn expect_same_deep_draws(drops: loot.Drops, odds: Odds, names: Set<Text>, edit rng: random.Rng) {
  for ones in [2, 4, 7, 10, 13, 16, 30, 70] {
    path = "1".repeat(ones) + rng.next().to_radix(2, 64)
    var coins = rigged(path), used = 0
    outcome = plain.follow(odds, () => {
      used += 1
      Int(path[used - 1] == '1')
    })

    expect (drops.draw(edit coins) else "nothing") == names.key_at(outcome) and coins.flips == used
  }
}

test "the demo's world gets the plain version's answers" { expect_same(demo_world) }

test "odds that differ only below their trees' tops are kept apart" {
  expect_same("""
    regions r
    levels 1-6
    table rising
      900000000000000+1/level a
      700000000000000 b
    table falling
      700000000000000 b
      900000000000005-1/level a
    """)
}

test "tables at the limits of what a recipe can hold get the same answers" {
  var text = "regions r\nlevels 1-40\nhelper pool\n"
  for item in 0..100 { text.add("{1_000_000_000_000 + item} item{item}\n") }

  // These have the most terms, one more, and a total that only fits once it's reduced.
  rows = each(
    "1+1/level gold\n" + "1 @pool\n".repeat(31),
    "1+1/level gold\n" + "1 @pool\n".repeat(32),
    "1000000+1000000/level gold\n1000000 @pool",
  )
  expect_same("{text}table t\n{rows}")
}

test "regions and levels that are beyond the shortcuts get the same answers" {
  regions = List.filled_by(67, number => "r{number}").join(" ")
  expect_same(
    each(
      "regions {regions}\nlevels 1-2\ntable t\n1+1/level a\n2 b in r0 r63\n3 épée in r62 r64 r66",
      "regions r\nlevels 9-140\ntable t\n1+1/level a\n65 b\n128 c at 70+",
    )
  )
}

test "the first table whose fractions are too large is named, whether or not it's nested" {
  rows = "9223372036854775807 a\n2 b in s at 2+\n"
  (first, second) = (each("table", "helper"), each("table", "helper"))
  source = "regions r s\nlevels 1-3\n{first} t\n{rows}{second} u\n{rows}"
  expect loot.compile(source) fails :fractions_too_large(_)
  expect_same(source)
}

test "a table whose large numbers cancel isn't blamed for a later one" {
  cancels = "9223372036854775807 a\n9223372036854775807 b\n"
  source = "regions r\nlevels 1\ntable t\n{cancels}table u\n{cancels}table v\n{cancels}1 c"
  expect loot.compile(source) fails :fractions_too_large(loot.Place { table_name: "v", .. })
}

test "small worlds get the plain version's answers" (seed: Int) {
  expect_same(Sketch.random(seed).source())
}

test "some fixed games get the plain version's answers" {
  set_time_limit(120s)
  expect_same(random_game(each(0..30)))
}

test "random games get the plain version's answers" (seed: Int) {
  set_time_limit(120s)
  expect_same(random_game(seed))
}

test "rows for scattered places get the plain version's answers" (seed: Int) {
  expect_same(random_patchwork(seed))
}

// This checksum is from an earlier release. The same answers could come from other bytes, if places
// were grouped or ordered another way.
test "the same text gives the same bytes as it did" {
  var sum = u32(0)
  for seed in 0..100 { sum = crc.crc32(sum, loot.compile(random_patchwork(seed))) }
  for seed in 1..=3 { sum = crc.crc32(sum, loot.compile(random_game(seed))) }
  expect sum == 1126886962
}

// These checksums are of images that the first release compiled.
test "the plain version writes the first format exactly" {
  demo_tables = demo_world.cut_text("\nkill ").0
  sources = [copy demo_tables, random_game(1), random_game(2), random_game(3)]
  expect sources.map(source => crc.crc32(0, PlainGame(source).first_format()))
    == [2212483361, 1865627298, 3298718033, 1339954932]
}

const second_source: Str = embed "golden/second.loot"
const second_image: [u8] = embed "golden/second.bin"

// `open` checks an image with code that `compile` shares, so only old bytes show that both changed.
test "an image that an earlier release wrote in the second format gives the same answers" {
  (image, game) = (Image.open(second_image), PlainGame(second_source))
  expect_same_places(image, game)
  for outcome, item in game.world.outcomes.keys() {
    expect image.sources(item).map(found => "{found}") == game.sources(outcome)
  }
}
