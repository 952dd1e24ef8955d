// Text with characters that a builder can't see.

import loot { Chance, Coins, Image }
import random

const header = "regions meadow crypt\nlevels 1-60\ntable goblin\n"

// Returns the goblin's chances, or else the refusal, cut down to its line and code if it has one.
fn answer_to(source: Str) -> Text {
  bytes = loot.compile(source) catch :bad_line(number, problem) {
    return "line {number}: {problem.words().first_where(word => word.starts_with("U+")) else problem}"
  }

  image = Image.open(bytes)
  image.drops("goblin", "meadow", 1).chances().map(row => "{row.item} {row.chance}").join(", ")
}

fn answer_to_rows(rows: Str) -> Text { answer_to("{header}{rows}\n") }

test answer_to_rows {
  "3 copper\n6 nothing\u{a0}\n1 gem\u{3000}"       => "line 5: U+00A0"
  "3 copper\n6 nothing\n1 gem\u{3000}"             => "line 6: U+3000"
  "3 copper\n6 nothing\n1 gem"                     => "nothing 3/5, copper 3/10, gem 1/10"
  "9 nothing\n1 gem\u{a0}in\u{a0}crypt"            => "line 5: U+00A0"
  "9 nothing\n1 Iron\u{a0}Sword"                   => "line 5: U+00A0"
  "9 nothing\n\u{a0}\u{a0}1 gem"                   => "line 5: U+00A0"
  "9 nothing\n\u{a0}"                              => "line 5: U+00A0"
  "9 nothing\n1 \u{200b}@rare\nhelper rare\n1 gem" => "line 5: U+200B"
  "9 nothing # usual\r1 gem"                       => "line 4: U+000D"
  "9 nothing # usual\u{2028}1 gem"                 => "line 4: U+2028"
  "1 @rare\noops\nhelper rare\u{ad}\n1 gem"        => "line 6: U+00AD"
  "1 @goblin\n1 gem\u{a0}"                         => "line 5: U+00A0"
  "1 gem\r \n"                                     => "line 4: U+000D"
  "1 gem\r\r\u{a0}"                                => "line 4: U+000D"
  "1 gem\u{a0}\r1 axe"                             => "line 4: U+00A0"
  "1 gem # \u{a0}\n\n1 axe\u{200b}# x"             => "line 6: U+200B"
  "\u{c}1\tgem\u{c}"                               => "gem 1/1"
  "1 a\u{200c}b\n1 a\u{200d}b"                     => "a\u{200c}b 1/2, a\u{200d}b 1/2"
}

test "a refusal says what's wrong" {
  problem = "the invisible character U+00A0 isn't allowed here"
  expect loot.compile("{header}6 nothing\u{a0}") fails :bad_line(4, given) and given == problem
}

test "a file from Windows may have a byte order mark, but only at its start" {
  lines = "\u{feff}{header}7 nothing # 70\u{a0}%\u{200b}\n2 épée\n1 剣\n"
  source = lines.replace("\n", each("\r\n", "\r\r\n"))
  expect answer_to(source) == "nothing 7/10, épée 1/5, 剣 1/10"
  expect answer_to(source.trim_suffix("\n")) == answer_to(source)
  expect answer_to(source.replace("table", "\u{feff}table")) == "line 3: U+FEFF"
  expect answer_to("\u{feff}{source}") == "line 1: U+FEFF"
}

// These are all the characters near those that are ruled out, and a sample of the rest.
fn many_chars() -> List<Char> {
  var chars = List<Char>()
  for code in 0..=0x10ffff {
    is_near = code >> 8 is 0x00 | 0x16 | 0x20 | 0x2f | 0x30 | 0xfe | 0xff
    if (is_near or code % 4099 == 0) and Char.of(u32(code)) is some(char) { chars.push(char) }
  }

  chars
}

fn refusal_of(char: Char) -> Text { "line 4: U+{Int(char).hex(4).upper_ascii()}" }

test "a character in a name is refused by its code, or else kept" {
  var refused = List<Int>()
  for char in many_chars() {
    // These can't be in one.
    if char is ' ' | '\t' | '\n' | '\u{c}' | '\r' | '#' | ',' { continue }
    answer = answer_to_rows("1 a{char}b")
    if answer == refusal_of(char) {
      refused.push(Int(char))
    } else {
      expect answer == "a{char}b 1/1"
    }
  }

  var expected = List<Int>()
  for run in "0-8 b e-1f 7f-a0 ad 1680 2000-200b 200e-200f 2028-202f 205f-206f 3000 feff".words() {
    ends = run.split('-').filter_map(code => code.parse_digits(16))
    for code in ends[0]..=ends[ends.size - 1] { expected.push(code) }
  }

  expect refused == expected
}

test "a comment leaves the image as it is, unless it seems to end its line" {
  bytes = loot.compile("{header}1 gem")
  for char in many_chars() {
    source = "{header}1 gem #{char}# more"
    if Int(char) is 0x0b | 0x0d | 0x85 | 0x2028 | 0x2029 {
      expect answer_to(source) == refusal_of(char)
    } else {
      expect loot.compile(source) == bytes
    }
  }
}

// An earlier release made this from the rows "9 nothing" and "1 Iron\u{a0}Sword".
const old_image: [u8] = embed "golden/no_break_space.bin"

test "an old image with a no-break space in a name answers as it did" {
  (image, sword) = (Image.open(old_image), "Iron\u{a0}Sword")
  goblin = image.drops("goblin", "meadow", 1)
  expect goblin.chance(sword) == Chance(1, 10)
  expect image.sources(sword).map(source => "{source}")
    == ["1/10 from goblin in meadow at 1-60", "1/10 from goblin in crypt at 1-60"]

  var coins = Coins(random.new(1)), lucky_kills = List<Int>()
  for kill in 0..60 {
    if goblin.draw(edit coins) == sword { lucky_kills.push(kill) }
  }

  expect lucky_kills == [8, 18, 36, 49, 58]
}
