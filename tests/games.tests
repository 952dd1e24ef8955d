// Random games, which are larger than the model's worlds and shaped more like real ones.

import random { Rng }

type Scale { regions: Int, first_level: Int, last_level: Int, items: Int, max_weight: Int }

// Monsters include mixes, which include pools of items. A few games have fractions that are too
// large.
pub fn random_game(seed: Int) -> Text {
  var rng = random.new(seed)
  first_level = rng.below(3) * 30
  scale = Scale {
    regions: 1 + rng.below(3),
    first_level,
    last_level: first_level + [0, 3, 6, 9, 66][rng.below(5)],
    items: [8, 100, 5000][rng.below(3)],
    max_weight: [1, 10, 10, 100, 3000][rng.below(5)],
  }

  var text = "levels {scale.first_level}-{scale.last_level}\n"
  for region in 0..scale.regions { text.add("regions {name("r", region)}\n") }
  for pool in 0..4 {
    text.add("{if rng.below(8) == 0 { "table" } else { "helper" }} pool{pool}\n")
    for _ in 0..rng.below(50) {
      text.add(scale.row("item{rng.below(scale.items)}", edit rng))
    }
  }

  for mix in 0..2 {
    text.add("{if rng.below(8) == 0 { "table" } else { "helper" }} mix{mix}\n")
    for pool in [2 * mix, rng.below(4)] { text.add(scale.row("@pool{pool}", edit rng)) }
  }

  for monster in 0..1 + rng.below(6) {
    text.add("table {name("m", monster)}\n{rng.below(8) * scale.max_weight} nothing\n")
    for target in ["gold", "@mix0", "@mix1", "@pool3", "item0"] {
      if rng.below(6) > 0 { text.add(scale.row(target, edit rng)) }
    }
  }

  text
}

// Names are of many lengths.
fn name(letter: Str, number: Int) -> Text { "{letter.repeat(1 + 5 * number)}{number}" }

fn Scale.row(self, target: Str, edit rng: Rng) -> Text {
  growth = if rng.below(30) == 0 { "+1/level" } else { "" }
  var text = "{1 + rng.below(@max_weight)}{growth} {target}"
  if rng.below(15) == 0 { text.add(" in {name("r", rng.below(@regions))}") }
  if rng.below(10) == 0 {
    first = @first_level + rng.below(@last_level - @first_level + 1)
    last = if rng.below(2) == 0 { @last_level } else { first + rng.below(@last_level - first + 1) }
    text.add(" at {first}-{last}")
  }

  text + "\n"
}

// Small tables, nearly all of whose rows have regions and levels of their own. A row may name a
// region twice, or have no weight.
pub fn random_patchwork(seed: Int) -> Text {
  var rng = random.new(seed), text = "regions r0 r1 r2 r3 r4 r5 r6\nlevels 0-11\n"
  for number in 0..4 {
    text.add("{if rng.below(4) == 0 { "helper" } else { "table" }} t{number}\n")
    for _ in 0..rng.below(2 << rng.below(5)) {
      text.add("{rng.below(4)}{if rng.below(8) == 0 { "+1/level" } else { "" }}")
      is_nested = number > 0 and rng.below(4) == 0
      text.add(if is_nested { " @t{rng.below(number)}" } else { " item{rng.below(20)}" })
      regions = List.filled_by(rng.below(5), _ => "r{rng.below(7)}")
      if not regions.is_empty() { text.add(" in {regions.join(" ")}") }
      first = rng.below(12)
      if rng.below(4) > 0 { text.add(" at {first}-{first + rng.below(12 - first)}") }
      text.add("\n")
    }
  }

  text
}
