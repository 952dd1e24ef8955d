// Times a large game: its tables are compiled and opened, and then serve kills and designers'
// questions. The times go to standard error, and a digest of the answers to standard output.

import loot { Coins, Image }
import random { Rng }

const region_count = 24
const level_count = 80
const pool_count = 300
const pool_size = 20
const mix_count = 100
const monster_count = 3000
const busy_count = 500

data Place { table_name: Str, region: Str, level: Int }

fn main() {
  source = game_source()
  bytes = timed("compile", () => loot.compile(source))
  Log.line("image: {bytes.size} bytes")
  image = timed("open", () => Image.open(bytes))

  (tables, regions, items) = (image.tables(), image.regions(), image.items())
  Console.print("{timed("kills", () => kill(image, tables, regions))}")
  Console.print("{timed("chances", () => ask_chances(image, tables, regions, items))}")

  var rng = random.new(5)
  pooled = List.filled_by(96, _ => "item{rng.below(pool_count * pool_size)}")
  Console.print("{timed("sources of 96 items", () => ask_sources(image, pooled))}")
  everywhere: List<Text> = ["gold", "rare0", "rare7", "rare19"]
  Console.print("{timed("sources of 4 common items", () => ask_sources(image, everywhere))}")
}

fn timed<T, E>(job: LogLine, work: fn() -> T fails E) -> T fails E {
  start = Clock.monotonic()
  answer = work()
  Log.line("{job}: {Clock.monotonic() - start}")
  answer
}

pub fn game_source() -> Text {
  var rng = random.new(1), text = "levels 1-{level_count}\n"
  for region in 0..region_count { text.add("regions region{region}\n") }
  for pool in 0..pool_count {
    text.add("helper pool{pool}\n")
    for slot in 0..pool_size {
      growth = if slot == 3 and pool % 10 == 0 { "+1/level" } else { "" }
      text.add("{1 + rng.below(10)}{growth} item{pool * pool_size + slot}")
      if slot == 0 { text.add(" in region{rng.below(region_count)}") }
      if slot is 1 | 2 { text.add(" at {2 + rng.below(level_count - 1)}+") }
      text.add("\n")
    }
  }

  for mix in 0..mix_count {
    text.add("helper mix{mix}\n")
    for _ in 0..2 {
      text.add("{1 + rng.below(10)} @pool{rng.below(pool_count)}\n")
    }
  }

  text.add("helper rare\n")
  for slot in 0..20 { text.add("{1 + rng.below(10)} rare{slot}\n") }
  for monster in 0..monster_count {
    (gold, rare) = (10 + rng.below(21), 1 + rng.below(3))
    (first, second) = (5 + rng.below(16), 5 + rng.below(16))
    text.add("table monster{monster}\n{100 - gold - rare - first - second} nothing\n")
    text.add("{gold} gold\n{rare} @rare\n")
    for weight in [first, second] { text.add("{weight} @mix{rng.below(mix_count)}\n") }
  }

  text
}

fn any_place(edit rng: Rng, tables: [Text], regions: [Text]) -> Place {
  from tables, regions

  Place {
    table_name: tables[rng.below(tables.size)],
    region: regions[rng.below(regions.size)],
    level: 1 + rng.below(level_count),
  }
}

fn kill(image: Image, tables: [Text], regions: [Text]) -> u64 {
  var rng = random.new(2), coins = Coins(random.new(3)), busy = List<Place>(), digest = u64(0)
  for _ in 0..busy_count { busy.push(any_place(edit rng, tables, regions)) }
  for _ in 0..20_000_000 {
    is_busy = rng.below(5) < 4
    place = if is_busy { busy[rng.below(busy_count)] } else { any_place(edit rng, tables, regions) }
    drops = image.drops(place.table_name, place.region, place.level)
    for _ in 0..1 + rng.below(5) {
      if drops.draw(edit coins) is some(item) { digest = stir(digest, item.size) }
    }
  }

  digest ^ coins.flips
}

fn ask_chances(image: Image, tables: [Text], regions: [Text], items: [Text]) -> u64 {
  var rng = random.new(4), digest = u64(0)
  for question in 0..100_000 {
    // Most items don't drop from a given monster, so half of the questions are about ones that do.
    asked = if question % 2 == 0 { items } else { items.last_items(21) }
    place = any_place(edit rng, tables, regions)
    drops = image.drops(place.table_name, place.region, place.level)
    chance = drops.chance(asked[rng.below(asked.size)])
    digest = stir(digest, chance.numerator ^ chance.denominator)
  }

  digest
}

fn ask_sources(image: Image, items: [Text]) -> u64 {
  var digest = u64(0)
  for item in items {
    for source in image.sources(item) {
      place = source.table_name.size + source.region.size + source.levels.first * source.levels.last
      digest = stir(digest, place ^ source.chance.numerator ^ source.chance.denominator)
    }
  }

  digest
}

fn stir(digest: u64, number: Int) -> u64 { digest *% 31 +% u64(number) }
