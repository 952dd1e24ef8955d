// Kills whose figures and draws were worked out by hand.

import loot { Image }

const header = "regions meadow crypt\nlevels 1-60\n"

const tables = """
  helper gem
    9 garnet
    1 diamond at 30+
  table goblin
    6 nothing
    3 copper
    1 @gem
    2 @gem in crypt
  table hoard
    49 nothing
    1 diamond
  """

const kills = """
  kill goblin
    1 @goblin
  kill dragon
    1 scale
    1 copper x100-250
    3 @hoard
    1 @gem x2 in crypt at 20+
  """

// A " / " separates lines.
fn compiled(text: Str) -> List<u8> { loot.compile(header + text.replace(" / ", "\n")) }

fn opened(text: Str) -> Image { Image.open(compiled(text)) }

fn lair() -> Image { opened("{tables}\n{kills}") }

test "an image lists its kills, and not the helpers that they roll on" {
  image = lair()
  expect image.kills() == ["goblin", "dragon"] and image.tables() == ["goblin", "hoard"]
  expect image.items() == ["garnet", "diamond", "copper", "scale"]
  expect image.drops("gem", "crypt", 35) fails :no_table("gem")
  expect image.drops("dragon", "crypt", 35) fails :no_table("dragon")
}

test "tables' sources list only tables" {
  (image, without) = (lair(), opened(tables))
  expect image.sources("diamond") == without.sources("diamond")
  expect image.sources("diamond").size == 4 and image.sources("scale").is_empty()
  expect image.drops("goblin", "crypt", 35).chance("scale").numerator == 0
}

test "loops and large fractions are still refused in a helper that only a kill rolls on" {
  expect compiled("kill k / 1 @h / helper h / 1 @h") fails :includes_itself(["h"])
  expect compiled(
    "kill k / 1 @h / helper h / 9223372036854775807 a / 2 b"
  ) fails :fractions_too_large(loot.Place { table_name: "h", .. })
}

const second_image: [u8] = embed "golden/second.bin"

test "an older image has no kills" { expect Image.open(second_image).kills().is_empty() }
