// Times a large game's tables, and then draws from single tables of several sizes.

import loot { Coins, Image }
import random

const region_count = 20
const pool_count = 200
const pool_size = 25
const monster_count = 2000
const draw_count = 10_000_000

fn main() {
  time_game()
  for size in [4, 50, 1000, 100_000] { time_table(size) }
}

// Each monster mixes three pools of items, which vary by region and level. One monster in ten also
// has a weight that changes at every level.
fn game_source() -> Text {
  var rng = random.new(1), text = "levels 1-60\n"
  for region in 0..region_count { text.add("regions region{region}\n") }
  for pool in 0..pool_count {
    text.add("helper pool{pool}\n")
    for slot in 0..pool_size {
      text.add("{1 + rng.below(50)} item{pool * pool_size + slot}")
      if slot < 2 { text.add(" in region{rng.below(region_count)}") }
      if slot >= pool_size - 3 { text.add(" at {10 + 10 * rng.below(5)}+") }
      text.add("\n")
    }
  }

  for monster in 0..monster_count {
    text.add("table monster{monster}\n{20 + rng.below(80)} nothing\n")
    if monster % 10 == 0 { text.add("1+1/level gold\n") }
    for _ in 0..3 {
      text.add("{1 + rng.below(20)} @pool{rng.below(pool_count)}\n")
    }
  }

  text
}

fn time_game() {
  source = game_source()
  var start = Clock.monotonic()
  bytes = loot.compile(source)
  Console.print("compile: {lap(edit start)} for an image of {bytes.size.with_commas()} bytes")
  image = Image.open(bytes)
  Console.print("open: {lap(edit start)}")
  sources = image.sources("item7")
  Console.print("sources: {lap(edit start)} for {sources.size} places")

  (tables, regions) = (image.tables(), image.regions())
  var rng = random.new(2), coins = Coins(random.new(3)), dropped = 0
  for _ in 0..draw_count {
    table_name = tables[rng.below(monster_count)]
    drops = image.drops(table_name, regions[rng.below(region_count)], 1 + rng.below(60))
    dropped += Int(drops.draw(edit coins) is not none)
  }

  Console.print("find a random place and draw: {per_draw(lap(edit start))} ({dropped} items)")
}

// Compares a draw with the usual way, which is a binary search of running totals.
fn time_table(size: Size) {
  var rng = random.new(4), source = "regions r\nlevels 1\ntable t\n"
  var names = List<Text>(), running = List<Int>(), total = 0
  for item in 0..size {
    weight = 1 + rng.below(100)
    total += weight
    names.push("item{item}")
    running.push(total)
    source.add("{weight} item{item}\n")
  }

  image = Image.open(loot.compile(source))
  drops = image.drops("t", "r", 1)
  var coins = Coins(random.new(5)), letters = 0, start = Clock.monotonic()
  for _ in 0..draw_count { letters += (drops.draw(edit coins) else "").size }
  tree_time = per_draw(lap(edit start))
  for _ in 0..draw_count {
    roll = rng.below(total)
    letters += names[running.partition_point(sum => sum <= roll)].size
  }

  search_time = per_draw(lap(edit start))
  bits = (F64(coins.flips) / F64(draw_count)).to_fixed(2)
  Console.print(
    "{size} items: {tree_time} and {bits} bits, or {search_time} by search ({letters} letters)"
  )
}

// Returns the time since `start`, and starts again.
fn lap(edit start: MonotonicTime) -> Duration {
  now = Clock.monotonic()
  now - replace(edit start, now)
}

fn per_draw(time: Duration) -> Text {
  "{(time.float_seconds() * 1e9 / F64(draw_count)).to_fixed(1)} ns"
}
