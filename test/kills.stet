// Kills at the size of a large game, and at their limits.

import loot { Bag, Coins, Image }
import random
import ../bench/game { game_source }
import ./growth { cpu_time }
import ./large { ensure }

fn main() {
  large_game(_ => "gold")
  large_game(monster => "trophy{monster}")
  close_chances("x1")
  close_chances("x0-1000000000")
}

fn within_ten_seconds<T, E>(job: Str, work: fn() -> T fails E) -> T fails E {
  start = cpu_time()
  answer = work()
  ensure(cpu_time() - start < 10s, "{job} takes under 10 seconds")
  answer
}

fn large_game(sure_item: fn(Int) -> Text) {
  var text = game_source()
  old_size = loot.compile(text).size
  for monster in 0..3000 {
    text.add("kill monster{monster}\n5 @monster{monster}\n1 {sure_item(monster)} x1-1000000000\n")
  }

  bytes = within_ten_seconds("compiling", () => loot.compile(text))
  ensure(100 * bytes.size < 102 * old_size, "kills add less than 2% to the image")
  image = within_ten_seconds("opening", () => Image.open(bytes))
  for item in ["gold", "rare0", "item3"] {
    sources = within_ten_seconds("ranking", () => image.kill_sources(item))
    ensure(sources.size == image.sources(item).size, "a kill is a source wherever its table is")
  }

  // The mean of these sizes has a standard deviation of 913,000.
  var coins = Coins(random.new(1)), bag = Bag(), sum = 0
  for _ in 0..100_000 {
    image.kill("monster7", "region3", 40).draw(edit coins, edit bag)
    sum += bag.stacks().last()?.count else panic("a sure item didn't drop")
  }

  ensure((sum / 100_000 - 500_000_000).abs() < 4_000_000, "a billion sizes are drawn evenly")
}

// These chances have 62,000 bits or more, and are all very near 0 or very near 1.
fn close_chances(sizes: Str) {
  image = Image.open(loot.compile("""
    regions r
    levels 1-3000
    helper vault
      1+1/level nothing
      4611686018427387904 relic
    kill first
      999 @vault {sizes}
    kill second
      1000 @vault {sizes}
    """))

  for (item, best) in [("relic", "second at 1"), ("nothing", "first at 3000")] {
    sources = within_ten_seconds("ranking huge fractions", () => image.kill_sources(item))
    ensure(sources.size == 6000, "each level has its own chance")
    ensure("{sources[0].kill_name} at {sources[0].levels}" == best, "the best is first")
  }
}
