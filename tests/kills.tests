// Kills whose figures and draws were worked out by hand.

import loot { Bag, Image }
import random
import ./paths { rigged }

const header = "regions meadow crypt\nlevels 1-60\n"

const tables = """
  helper gem
    9 garnet
    1 diamond at 30+
  table goblin
    6 nothing
    3 copper
    1 @gem
    2 @gem in crypt
  table hoard
    49 nothing
    1 diamond
  """

const kills = """
  kill goblin
    1 @goblin
  kill dragon
    1 scale
    1 copper x100-250
    3 @hoard
    1 @gem x2 in crypt at 20+
  """

// A " / " separates lines.
fn compiled(text: Str) -> List<u8> { loot.compile(header + text.replace(" / ", "\n")) }

pub fn opened(text: Str) -> Image { Image.open(compiled(text)) }

fn lair() -> Image { opened("{tables}\n{kills}") }

test "an image lists its kills, and not the helpers that they roll on" {
  image = lair()
  expect image.kills() == ["goblin", "dragon"] and image.tables() == ["goblin", "hoard"]
  expect image.items() == ["garnet", "diamond", "copper", "scale"]
  expect image.drops("gem", "crypt", 35) fails :no_table("gem")
  expect image.drops("dragon", "crypt", 35) fails :no_table("dragon")
}

test "tables' sources list only tables" {
  (image, without) = (lair(), opened(tables))
  expect image.sources("diamond") == without.sources("diamond")
  expect image.sources("diamond").size == 4 and image.sources("scale").is_empty()
  expect image.drops("goblin", "crypt", 35).chance("scale").numerator == 0
}

test "loops and large fractions are still refused in a helper that only a kill rolls on" {
  expect compiled("kill k / 1 @h / helper h / 1 @h") fails :includes_itself(["h"])
  expect compiled(
    "kill k / 1 @h / helper h / 9223372036854775807 a / 2 b"
  ) fails :fractions_too_large(loot.Place { table_name: "h", .. })
}

const second_image: [u8] = embed "golden/second.bin"

test "an older image has no kills" { expect Image.open(second_image).kills().is_empty() }

test "an unknown kill, region, level or item fails" {
  image = lair()
  expect image.kill("dragon", "crypt", 35).payout("gem") fails :no_item("gem")
  expect image.kill_sources("gem") fails :no_item("gem")
  expect image.kill(each("hoard", "gem"), "crypt", 35) fails :no_kill(_)
  expect image.kill("dragon", "moon", 35) fails :no_region("moon")
  expect image.kill("dragon", "crypt", each(0, 61, 65_537, Int.min_value())) fails :no_level(_)
}

// Returns the stacks that some flips give at level 1, and how many are spent.
fn drawn(text: Str, kill_name: Str, region: Str, flips: Str) -> (Text, Int) {
  image = opened(text)
  var coins = rigged(flips.replace(" ", "")), bag = Bag()
  image.kill(kill_name, region, 1).draw(edit coins, edit bag)
  (bag.stacks().map(stack => "{stack}").join(", "), Int(coins.flips))
}

const thief = "helper purse / 1 nothing / 1 gold / kill thief / 1 dagger / 3 @purse x1-3 / 0 crown"

const spirits = "kill wisp / 1 dust x1-2 at 1-9 / 1 dust x8 at 10+ / kill ghost / 2 dust x4 in crypt / kill statue"

test drawn {
  thief, "thief", "crypt", "1 10 0 1 1101" => ("1 dagger, 3 gold, 2 gold", 9)
  thief, "thief", "crypt", "0 0 0"         => ("1 dagger", 3)
  spirits, "ghost", "crypt", ""            => ("4 dust, 4 dust", 0)
  spirits, "ghost", "meadow", ""           => ("", 0)
  spirits, "statue", "crypt", ""           => ("", 0)
  spirits, "wisp", "meadow", "1"           => ("2 dust", 1)
}

const imp = "kill imp / 1 horn / 1 opal / 1 @chest"
const chest = "table chest / 1 ruby / 1 opal"

test "a kill that names a table's items first doesn't change its drops" {
  expect opened("{imp} / {chest}").items() == ["ruby", "opal", "horn"]
  image = opened(each("{imp} / {chest}", "{chest}"))
  var coins = rigged("0")
  expect image.drops("chest", "crypt", 1).draw(edit coins) == "ruby"
}

test "a size spends the same flips, for the same result, as a table of those sizes" {
  first = each(0, 100)
  for count in List.filled_by(70, below => below + 1) + [151, 1023, 1024, 1025] {
    last = max(first, 1) + count - 1
    rows = List.filled_by(last - first + 1, above => "1 {first + above}").join(" / ")
    image = opened("kill k / 1 gold x{first}-{last} / table sizes / {rows}")
    var rng = random.new(count), bag = Bag()

    // A run of ones leads down the tree's right edge.
    for ones in 0..80 {
      path = "1".repeat(ones) + rng.next().to_radix(2, 64)
      var coins = rigged(path), table_coins = rigged(path)
      image.kill("k", "crypt", 1).draw(edit coins, edit bag)
      size = image.drops("sizes", "crypt", 1).draw(edit table_coins) else panic("no size")
      expect bag.stacks().map(stack => "{stack.count}") == if size == "0" { [] } else { [size] }
      expect coins.flips == table_coins.flips
    }
  }
}

test "the widest sizes reach both of their ends" {
  text = "kill k / 1 gold x1-1000000000"
  expect drawn(text, "k", "crypt", "0".repeat(30)) == ("1 gold", 30)
  expect drawn(text, "k", "crypt", Int(999_999_999).to_radix(2, 30)) == ("1000000000 gold", 30)

  // The next binary 1 of a billionth is its 34th digit.
  expect drawn(text, "k", "crypt", Int(1_000_000_000).to_radix(2, 30) + "0000") == ("1 gold", 34)
}

test "a bag holds the largest kill, and keeps nothing for the next" {
  image = opened("kill big / 400 gold / 600 @h / kill small / 1 bone / helper h / 1 gem")
  var coins = rigged(""), bag = Bag()
  image.kill("big", "crypt", 1).draw(edit coins, edit bag)
  expect bag.stacks().map(stack => "{stack}").join("") == "1 gold".repeat(400) + "1 gem".repeat(600)
  image.kill("small", "crypt", 1).draw(edit coins, edit bag)
  expect bag.stacks() == [loot.Stack { item: "bone", count: 1 }]
}

pub fn listed(text: Str, kill_name: Str, region: Str) -> List<Text> {
  image = opened(text)
  image.kill(kill_name, region, 35).payouts().map(row => "{row.item} {row.payout}")
}

test "a kill lists what it gives by chance, and then by mean" {
  expect listed("{tables}\n{kills}", "dragon", "crypt") == [
    "copper 1/1 (mean 175/1)",
    "scale 1/1 (mean 1/1)",
    "garnet 9/10 (mean 9/5)",
    "diamond 191159/1250000 (mean 13/50)",
  ]

  expect listed("{imp} / {chest}", "imp", "crypt")
    == ["opal 1/1 (mean 3/2)", "horn 1/1 (mean 1/1)", "ruby 1/2 (mean 1/2)"]
}

test "items that tie are in the image's order" {
  expect listed("kill k / 2 horn / 1 opal x2 / 1 ruby x1-3 / {chest}", "k", "crypt")
    == ["ruby 1/1 (mean 2/1)", "opal 1/1 (mean 2/1)", "horn 1/1 (mean 2/1)"]
}

test "an item with no chance isn't listed" {
  image = lair()
  dragon = image.kill("dragon", "meadow", 35)
  expect "{dragon.payout(each("garnet", "nothing"))}" == "0/1 (mean 0/1)"
  expect dragon.payouts().map(row => row.item) == ["copper", "scale", "diamond"]
  expect listed(thief, "thief", "crypt") == ["dagger 1/1 (mean 1/1)", "gold 7/8 (mean 3/1)"]
}

test "nothing has the chance of no stack at all" {
  expect listed(spirits, each("ghost", "statue"), "meadow") == ["nothing 1/1 (mean 0/1)"]
  expect listed("{thief} / kill k / 2 @purse", "k", "crypt")
    == ["gold 3/4 (mean 1/1)", "nothing 1/4 (mean 0/1)"]
  expect listed("{thief} / kill k / 1 @purse", "k", "crypt")
    == ["gold 1/2 (mean 1/2)", "nothing 1/2 (mean 0/1)"]
}

test "factors cancel between rows" {
  text = "table a / 1 gem / 2 nothing / table b / 1 gem / 3 nothing / kill k / 3 @a / 2 @b"
  expect listed(text, "k", "crypt") == ["gem 5/6 (mean 3/2)", "nothing 1/6 (mean 0/1)"]
}

const rivals = "table a / 4611686018427387904 nothing / 1 relic / "
  + "table b / 4611686018427387903 nothing / 1 relic / "
  + "kill first / 1000 @a x1000000000 / kill second / 1000 @b"

test "figures are exact beyond 64 bits" {
  image = opened("table rare / 12799 nothing / 1 relic / kill boss / 5 @rare")
  payout = image.kill("boss", "crypt", 1).payout("relic")
  expect "{payout}" == "134196758118336001/343597383680000000000 (mean 1/2560)"
  expect payout.mean.to_float() == 1.0 / 2560.0
}

test "a figure is a float too, even if its numbers are too large for one" {
  image = opened("{rivals} / table c / 1 nothing / 9 dust / kill third / 1000 @c")
  chance = image.kill(each("first", "second"), "crypt", 1).payout("relic").chance
  expect (chance.to_float() / 2.168404344971009e-16 - 1.0).abs() < 1e-15

  tiny = image.kill("third", "crypt", 1).payouts()[1]
  expect "{tiny.payout.chance}" == "1/1{"0".repeat(1000)}" and tiny.payout.chance.to_float() == 0.0
}

pub fn sources_of(item: Str, text: Str) -> List<Text> {
  image = opened(text)
  image.kill_sources(item).map(source => "{source}")
}

test "three rolls on a hoard rank above a goblin's one" {
  expect sources_of("diamond", "{tables}\n{kills}") == [
    "191159/1250000 (mean 13/50) from dragon in crypt at 30-60",
    "7351/125000 (mean 3/50) from dragon in meadow at 1-60",
    "7351/125000 (mean 3/50) from dragon in crypt at 1-29",
    "1/40 (mean 1/40) from goblin in crypt at 30-60",
    "1/100 (mean 1/100) from goblin in meadow at 30-60",
  ]
}

test "an item with no rolls has no sources, and nor does any in a world without kills" {
  expect sources_of("crown", thief).is_empty()
  expect sources_of(each("diamond", "nothing"), tables).is_empty()
}

test "sources with the same chance go by mean, and then by kill, region and level" {
  expect sources_of("dust", spirits) == [
    "1/1 (mean 8/1) from wisp in meadow at 10-60",
    "1/1 (mean 8/1) from wisp in crypt at 10-60",
    "1/1 (mean 8/1) from ghost in crypt at 1-60",
    "1/1 (mean 3/2) from wisp in meadow at 1-9",
    "1/1 (mean 3/2) from wisp in crypt at 1-9",
  ]
}

test "the sources of nothing are where a kill can give no stack" {
  expect sources_of("nothing", "{spirits} / {chest} / kill k / 1 @chest at 2+") == [
    "1/1 (mean 0/1) from ghost in meadow at 1-60",
    "1/1 (mean 0/1) from statue in meadow at 1-60",
    "1/1 (mean 0/1) from statue in crypt at 1-60",
    "1/1 (mean 0/1) from k in meadow at 1",
    "1/1 (mean 0/1) from k in crypt at 1",
  ]
}

test "a source spans different rows that come to the same figures, but not a gap" {
  rows = "2 gem in crypt at 1-9 / 1 gem x1-3 in crypt at 10-19 / 1 gem x2 in crypt at 21+"
  expect sources_of("gem", "kill k / {rows}")
    == ["1/1 (mean 2/1) from k in crypt at 1-19", "1/1 (mean 2/1) from k in crypt at 21-60"]
}

test "kills are ranked even where floats would tie" {
  image = opened(rivals)
  expect image.kill_sources("relic").map(source => source.kill_name)
    == ["second", "second", "first", "first"]
}

test "kills are ranked even where their chances differ by under 2^-180" {
  // (n + 1)(n + 2)(n + 6) is just 12 more than n(n + 4)(n + 5).
  n = 1 << 61
  helpers = List.filled_by(7, k => "helper h{k} / {n + k} nothing / {n - k} relic").join(" / ")
  image = opened(
    "{helpers} / kill worse / 1 @h1 x9 / 1 @h2 / 1 @h6 / kill better / 1 @h0 / 1 @h4 / 1 @h5"
  )
  expect image.kill_sources("relic").map(source => source.kill_name)
    == ["better", "better", "worse", "worse"]
}

// The size and the checksum are from the first release that had kills.
test "README.md's first example keeps its bytes and its answers" {
  bytes = compiled(
    tables.cut_text("table hoard").0 + "kill chief / 1 banner / 1 copper x100-250 / 3 @goblin"
  )
  expect bytes.size == 462 and bytes.load_le64(bytes.size - 8) == 17521250406803672533

  image = Image.open(bytes)
  var coins = loot.Coins(random.new(7)), bag = Bag()
  goblin = image.drops("goblin", "crypt", 35)
  expect goblin.draw(edit coins) == "copper" and "{goblin.chance("diamond")}" == "1/40"
  expect image.sources("diamond").map(source => "{source}")
    == ["1/40 from goblin in crypt at 30-60", "1/100 from goblin in meadow at 30-60"]

  chief = image.kill("chief", "crypt", 35)
  chief.draw(edit coins, edit bag)
  expect bag.stacks().map(stack => "{stack}") == ["1 banner", "208 copper", "1 garnet"]
  expect chief.payout("copper").mean.to_float() == 175.75
  expect image.kill_sources("diamond").map(source => "{source}") == [
    "4681/64000 (mean 3/40) from chief in crypt at 30-60",
    "29701/1000000 (mean 3/100) from chief in meadow at 30-60",
  ]
}
