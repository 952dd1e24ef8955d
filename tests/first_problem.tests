// Which of a text's problems is reported.

import loot
import random

const header = "regions meadow crypt\nlevels 1-60\n"

fn problem_in(source: Str) -> Text {
  _ = loot.compile(source) catch refusal { return "{refusal}".cut(',').0 }
  "no problem"
}

fn problem_in_tables(lines: Str) -> Text { problem_in(header + lines.replace(" / ", "\n")) }

test problem_in_tables {
  "table t / one gem / table u / 1 gem / table u / 1 gem" => "line 4: 'one' isn't a weight"
  "kill k / 1 gold x0 / kill k"                           => "line 4: 'x0' isn't a size"
  "table t / 1 @zz / table t"                             => "line 4: there's no table 'zz'"
  "table t / one gem / 1 potion#2"                        => "line 4: 'one' isn't a weight"
  "table t / one gem / 1 \u{a0}potion#2"                  => "line 5: the invisible character U+00A0 isn't allowed here"
  "table t / 1 @rare / helper rare gems / 1 gem"          => "line 5: a table's name has to be one word"
  "table t / 1 @rare / helper rare#gems / 1 gem"          => "line 5: a name can't hold '#'"
  "table t / 1 @in / table in"                            => "line 5: 'in' can't be a name"
  "table t / 1 @gems / helper rare gems"                  => "line 4: there's no table 'gems'"
  "table t / 1 @rare / helper #rare"                      => "line 4: there's no table 'rare'"
  "table t / 1 @rare / kill rare gems"                    => "line 4: there's no table 'rare'"
  "table t / 1 @rare in fen / helper rare gems"           => "line 4: there's no region 'fen'"
  "table t / 1 @t / table t"                              => "line 5: there's already a table 't'"
  "table t / 9223372036854775807 a / 2 b / kill"          => "line 6: a kill's name has to be one word"
}

test "a row can roll on a table that comes after a bad line" {
  expect problem_in_tables("table t / 1 @v / table u / 1 gem / table u / 1 gem / table v / 1 gem")
    == "line 7: there's already a table 'u'"
}

test problem_in {
  "regions a\ntable t#2"          => "line 1: a 'levels' line has to come before the tables"
  "levels 1\ntable t\none gem"    => "line 1: a 'regions' line has to come before the tables"
  "regions a\nregions a\ntable t" => "line 2: there's already a region 'a'"
}

// Each line of a sound world, and then some ways to spoil it that leave the other lines good.
const spellings: List<Text> = [
  "table t | table t u | table t#2",
  "1 @rare | one @rare | 1 @zz | 1 @rare#2 | 1 @rare at 61",
  "kill k | kill | kill k l | kill k# | kill @k",
  "2 @last x5 | 2 @last x0 | 1001 @t | 1 @k | 2 key#2",
  "table unused | table | table t | helper in",
  "1 @last | 1 | 1 @last in fen",
  "helper rare | helper rare gems | helper rare#gems",
  "1 gem | 1 gem# note | 1 a,b",
  "kill m | kill m n",
  "1 @t | 1 nothing",
  "table last | table last one | table last#",
]

fn problem_with(choices: [Int]) -> Text {
  var text: Text = header
  for index, choice in choices { text.add("{spellings[index].split('|').list()[choice]}\n") }
  problem_in(text)
}

test "of any bad lines, the earliest is reported, just as it is by itself" (seed: Int) {
  var rng = random.new(seed), choices = List.filled(spellings.size, 0)
  first = rng.below(spellings.size)
  choices[first] = 1 + rng.below(spellings[first].count("|"))
  alone = problem_with(choices)
  expect alone.starts_with("line {3 + first}: ")

  for later in first + 1..spellings.size {
    choices[later] = rng.below(1 + spellings[later].count("|"))
    expect problem_with(choices) == alone
  }
}
