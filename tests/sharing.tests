// Bytes that tables share, and an image that tasks share.

import cores
import loot { Bag, Coins, Image }
import random
import ./games { random_game }

// An image's size, without its list of tables or their directory entries.
fn size_of_odds(image: Image) -> Int {
  names = image.tables().join(" ").size
  image.bytes.size
    - names
    - Int(names >= 128)
    - 4 * image.tables().size * (image.regions().size + 1)
}

fn expect_free_copies(seed: Int) {
  var text = random_game(seed)
  original = Image.open(loot.compile(text) catch :fractions_too_large(_) { return })
  for name in original.tables() {
    text.add("table copy_{name}\n2+1/level @{name}\n7 @via_{name}\nhelper via_{name}\n5 @{name}\n")
  }

  doubled = Image.open(loot.compile(text))
  expect size_of_odds(doubled) == size_of_odds(original)
  (region, level) = (original.regions()[0], original.levels().last)
  for name in original.tables() {
    expect doubled.drops("copy_{name}", region, level).chances()
      == original.drops(name, region, level).chances()
  }
}

test "a copy of each table in a game takes no room, and has the same chances" (seed: Int) {
  expect_free_copies(seed)
}

test "copies that lengthen other odds' ids don't tip the choice between a recipe and a tail" {
  expect_free_copies(-14)
}

test "each of many copies of a wide table is a source" {
  var text = "regions r\nlevels 1-20\nhelper wide\n1+1/level gold\n"
  for item in 0..200 { text.add("1 item{item}\n") }
  for number in 0..100 { text.add("table t{number}\n1 @wide\n") }
  image = Image.open(loot.compile(text + "table chest\n1 key"))
  expect image.sources("item7").map(source => "{source}") == List.filled_by(2000, rank => {
    "1/{201 + rank / 100} from t{rank % 100} in r at {1 + rank / 100}"
  })

  expect image.sources("key").map(source => "{source}") == ["1/1 from chest in r at 1-20"]
}

const demo_world: Str = embed "../demo/world.loot"

fn play(image: Image, seed: Int) -> List<Text> {
  var coins = Coins(random.new(seed))
  image.tables().map(name => {
    item =
      image.drops(name, image.regions()[0], image.levels().last).draw(edit coins) else "nothing"
    "{item}: {image.sources(item)[0]}"
  })
}

test "tasks that share an image get the answers that each would get alone" {
  image = Image.open(loot.compile(demo_world))
  seeds = [1, 2, 3]
  alone = seeds.map(seed => play(image, seed))
  simulate(only: [], () => { expect cores.map(seeds, seed => play(image, seed)) == alone })
}

fn slay(image: Image, seed: Int) -> List<Text> {
  var coins = Coins(random.new(seed)), bag = Bag()
  image.kill("dragon", "crypt", 45).draw(edit coins, edit bag)
  bag.stacks().map(stack => "{stack}: {image.kill_sources(stack.item)[0]}")
}

test "tasks that share an image get the kills that each would get alone" {
  image = Image.open(loot.compile(demo_world))
  seeds = [1, 2, 3]
  alone = seeds.map(seed => slay(image, seed))
  simulate(only: [], () => { expect cores.map(seeds, seed => slay(image, seed)) == alone })
}
