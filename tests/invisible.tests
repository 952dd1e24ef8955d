// Text with characters that a builder can't see.

import loot { Chance, Coins, Image }
import random

const header = "regions meadow crypt\nlevels 1-60\ntable goblin\n"

// Returns the goblin's chances, or else the refusal, cut down to its line and code if it has one.
fn answer_to(source: Str) -> Text {
  bytes = loot.compile(source) catch :bad_line(number, problem) {
    return "line {number}: {problem.words().first_where(word => word.starts_with("U+")) else problem}"
  }

  image = Image.open(bytes)
  image.drops("goblin", "meadow", 1).chances().map(row => "{row.item} {row.chance}").join(", ")
}

fn answer_to_rows(rows: Str) -> Text { answer_to("{header}{rows}\n") }

test answer_to_rows {
  "3 copper\n6 nothing\u{a0}\n1 gem\u{3000}"       => "line 5: U+00A0"
  "3 copper\n6 nothing\n1 gem\u{3000}"             => "line 6: U+3000"
  "3 copper\n6 nothing\n1 gem"                     => "nothing 3/5, copper 3/10, gem 1/10"
  "9 nothing\n1 gem\u{a0}in\u{a0}crypt"            => "line 5: U+00A0"
  "9 nothing\n1 Iron\u{a0}Sword"                   => "line 5: U+00A0"
  "9 nothing\n\u{a0}\u{a0}1 gem"                   => "line 5: U+00A0"
  "9 nothing\n\u{a0}"                              => "line 5: U+00A0"
  "9 nothing\n1 \u{200b}@rare\nhelper rare\n1 gem" => "line 5: U+200B"
  "9 nothing # usual\r1 gem"                       => "line 4: U+000D"
  "9 nothing # usual\u{2028}1 gem"                 => "line 4: U+2028"
  "1 @rare\noops\nhelper rare\u{ad}\n1 gem"        => "line 6: U+00AD"
  "1 @goblin\n1 gem\u{a0}"                         => "line 5: U+00A0"
  "1 gem\r \n"                                     => "line 4: U+000D"
  "1 gem\r\r\u{a0}"                                => "line 4: U+000D"
  "1 gem\u{a0}\r1 axe"                             => "line 4: U+00A0"
  "1 gem # \u{a0}\n\n1 axe\u{200b}# x"             => "line 6: U+200B"
  "1 a\u{200c}b\n1 a\u{200d}b"                     => "a\u{200c}b 1/2, a\u{200d}b 1/2"
}

test "a refusal says what's wrong" {
  problem = "the invisible character U+00A0 isn't allowed here"
  expect loot.compile("{header}6 nothing\u{a0}") fails :bad_line(4, given) and given == problem
}

test "a file from Windows may have a byte order mark, but only at its start" {
  lines = "\u{feff}{header}7 nothing # 70\u{a0}%\u{200b}\n2 épée\n1 剣\n"
  source = lines.replace("\n", each("\r\n", "\r\r\n"))
  expect answer_to(source) == "nothing 7/10, épée 1/5, 剣 1/10"
  expect answer_to(source.trim_suffix("\n")) == answer_to(source)
  expect answer_to(source.replace("table", "\u{feff}table")) == "line 3: U+FEFF"
  expect answer_to("\u{feff}{source}") == "line 1: U+FEFF"
}

// An earlier release made this from the rows "9 nothing" and "1 Iron\u{a0}Sword".
const old_image: [u8] = embed "golden/no_break_space.bin"

test "an old image with a no-break space in a name answers as it did" {
  (image, sword) = (Image.open(old_image), "Iron\u{a0}Sword")
  goblin = image.drops("goblin", "meadow", 1)
  expect goblin.chance(sword) == Chance(1, 10)
  expect image.sources(sword).map(source => "{source}")
    == ["1/10 from goblin in meadow at 1-60", "1/10 from goblin in crypt at 1-60"]

  var coins = Coins(random.new(1)), lucky_kills = List<Int>()
  for kill in 0..60 {
    if goblin.draw(edit coins) == sword { lucky_kills.push(kill) }
  }

  expect lucky_kills == [8, 18, 36, 49, 58]
}
