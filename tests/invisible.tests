// Text with characters that a builder can't see.

import loot { Chance, Coins, Image }
import random

// An earlier release made this from the rows "9 nothing" and "1 Iron\u{a0}Sword".
const old_image: [u8] = embed "golden/no_break_space.bin"

test "an old image with a no-break space in a name answers as it did" {
  (image, sword) = (Image.open(old_image), "Iron\u{a0}Sword")
  goblin = image.drops("goblin", "meadow", 1)
  expect goblin.chance(sword) == Chance(1, 10)
  expect image.sources(sword).map(source => "{source}")
    == ["1/10 from goblin in meadow at 1-60", "1/10 from goblin in crypt at 1-60"]

  var coins = Coins(random.new(1)), lucky_kills = List<Int>()
  for kill in 0..60 {
    if goblin.draw(edit coins) == sword { lucky_kills.push(kill) }
  }

  expect lucky_kills == [8, 18, 36, 49, 58]
}
