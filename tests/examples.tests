// Small worlds whose odds were worked out by hand.

import loot { Chance, Coins, Image }
import random

const source = """
  regions fen crypt
  levels 1-20

  table goblin
    4 nothing
    3 coin
    0 crown
    1+1/level @gem at 10+
  table gem
    3 opal in crypt
    1 coin in crypt
  """

fn opened(text: Str) -> Image { Image.open(loot.compile(text)) }

fn listed(table_name: Str, region: Str, level: Int) -> Text {
  image = opened(source)
  image.drops(table_name, region, level).chances().map(row => "{row.item} {row.chance}").join(", ")
}

test listed {
  "goblin", "crypt", 9  => "nothing 4/7, coin 3/7"
  "goblin", "crypt", 10 => "nothing 1/2, coin 13/32, opal 3/32"
  "goblin", "crypt", 20 => "opal 11/24, coin 23/72, nothing 2/9"
}

test "a table with no weight drops nothing, even inside another" {
  expect listed("gem", "fen", 10) == "nothing 1/1"
  expect listed("goblin", "fen", 10) == "nothing 5/8, coin 3/8"
}

test "an item with no weight has no chance" {
  image = opened(source)
  expect image.drops("goblin", "crypt", 9).chance(each("crown", "opal")) == Chance(0, 1)
}

test "a certain result takes no flips" {
  image = opened("regions r\nlevels 0\ntable chest\n5 key\n7 key\ntable husk")
  var coins = Coins(random.new(1))
  expect image.drops("chest", "r", 0).draw(edit coins) == "key"
  expect image.drops("husk", "r", 0).draw(edit coins) is none
  expect coins.flips == 0
}

test "an image lists what it has, and names what it hasn't" {
  image = opened(source)
  expect image.regions() == ["fen", "crypt"] and "{image.levels()}" == "1-20"
  expect image.tables() == ["goblin", "gem"] and image.items() == ["coin", "crown", "opal"]
  expect image.drops("orc", "fen", 1) fails :no_table("orc")
  expect image.drops("gem", "moon", 1) fails :no_region("moon")
  expect image.drops("gem", "fen", each(0, 21, 65_537, Int.min_value())) fails :no_level(_)
  expect image.drops("gem", "fen", 1).chance("gem") fails :no_item("gem")
}

test "a world may have no tables, or no items" {
  expect opened("regions r\nlevels 1").tables().is_empty()
  image = opened("regions r\nlevels 0-65535\ntable husk\n1 nothing")
  expect image.drops("husk", "r", 65_535).chance("nothing") == Chance(1, 1)
}

fn sources_of(item: Str, tables: Str) -> List<Text> {
  image = opened("regions fen crypt\nlevels 1-20\n{tables}")
  image.sources(item).map(place => "{place}")
}

test "an item with no weight has no sources, and a misspelled one fails" {
  expect sources_of("crown", "table rat\n0 crown\n1 tail").is_empty()
  expect sources_of("crwon", "table rat\n1 crown") fails :no_item("crwon")
}

test "a source spans levels where only other items change, but not a gap" {
  tables = "table rat\n1 gem in fen at 1-9\n1 gem in fen at 15+\n1 tail at 1-5\n1 fang at 6+"
  expect sources_of("gem", tables) == ["1/2 from rat in fen at 1-9", "1/2 from rat in fen at 15-20"]
}

test "sources are ranked even where floats would tie" {
  expect sources_of(
    "gem",
    """
      table worse
        1 gem in fen
        4611686018427387904 nothing
      table better
        1 gem in fen
        4611686018427387903 nothing
      """,
  )
    == [
      "1/4611686018427387904 from better in fen at 1-20",
      "1/4611686018427387905 from worse in fen at 1-20",
    ]
}

test "a helper passes on its odds, but isn't a place to find anything" {
  tables = "helper gem\n1 opal in fen\ntable rat\n1 @gem\n3 tail"
  expect sources_of("opal", tables) == ["1/4 from rat in fen at 1-20"]
  expect opened("regions fen\nlevels 1\n{tables}").tables() == ["rat"]
}

test "a helper that includes itself is refused, even if nothing uses it" {
  expect loot.compile("regions fen\nlevels 1\nhelper gem\n1 @gem") fails :includes_itself(["gem"])
}

// A monster that mixes pools of twelve items, whose weights have these totals.
fn monster_with_pools(totals: [Int]) -> Text {
  var rows = "", pools = ""
  for pool, total in totals {
    rows.add("{pool + 1} @pool{pool}\n")
    pools.add("helper pool{pool}\n{total - 11 * 47} last{pool}\n")
    for item in 0..11 { pools.add("47 item{pool}_{item}\n") }
  }

  "regions fen\nlevels 1\ntable monster\n{rows}{pools}"
}

test "giving pools the same total weight brings their fractions under the limit" {
  uneven = monster_with_pools([569, 571, 577, 587, 593, 599, 601, 607])
  expect loot.compile(uneven) fails :fractions_too_large(loot.Place { table_name: "monster", .. })
  even = opened(monster_with_pools([600; 8]))
  expect even.drops("monster", "fen", 1).chance("item0_0") == Chance(47, 36 * 600)
}
