// Bytes that tables share, and an image that tasks share.

import cores
import loot { Coins, Image }
import random
import ./games { random_game }

// An image's size, without its list of tables or their directory entries.
fn size_of_odds(image: Image) -> Int {
  names = image.tables().join(" ").size
  image.bytes.size
    - names
    - Int(names >= 128)
    - 4 * image.tables().size * (image.regions().size + 1)
}

fn expect_free_copies(seed: Int) {
  var text = random_game(seed)
  original = Image.open(loot.compile(text) catch :fractions_too_large(_) { return })
  for name in original.tables() {
    text.add("table copy_{name}\n2+1/level @{name}\n7 @via_{name}\nhelper via_{name}\n5 @{name}\n")
  }

  doubled = Image.open(loot.compile(text))
  expect size_of_odds(doubled) == size_of_odds(original)
  (region, level) = (original.regions()[0], original.levels().last)
  for name in original.tables() {
    expect doubled.drops("copy_{name}", region, level).chances()
      == original.drops(name, region, level).chances()
  }
}

test "a copy of each table in a game takes no room, and has the same chances" (seed: Int) {
  expect_free_copies(seed)
}

test "copies that lengthen other odds' ids don't tip the choice between a recipe and a tail" {
  expect_free_copies(-14)
}

const demo_world: Str = embed "../demo/world.loot"

fn play(image: Image, seed: Int) -> List<Text> {
  var coins = Coins(random.new(seed))
  image.tables().map(name => {
    item =
      image.drops(name, image.regions()[0], image.levels().last).draw(edit coins) else "nothing"
    "{item}: {image.sources(item)[0]}"
  })
}

test "tasks that share an image get the answers that each would get alone" {
  image = Image.open(loot.compile(demo_world))
  seeds = [1, 2, 3]
  alone = seeds.map(seed => play(image, seed))
  simulate(only: [], () => { expect cores.map(seeds, seed => play(image, seed)) == alone })
}
