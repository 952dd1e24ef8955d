// Which of a text's problems is reported.

import loot

const header = "regions meadow crypt\nlevels 1-60\n"

fn problem_in(source: Str) -> Text {
  _ = loot.compile(source) catch refusal { return "{refusal}".cut(',').0 }
  "no problem"
}

fn problem_in_tables(lines: Str) -> Text { problem_in(header + lines.replace(" / ", "\n")) }

test problem_in_tables {
  "table t / one gem / table u / 1 gem / table u / 1 gem" => "line 4: 'one' isn't a weight"
  "kill k / 1 gold x0 / kill k"                           => "line 4: 'x0' isn't a size"
  "table t / 1 @zz / table t"                             => "line 4: there's no table 'zz'"
  "table t / one gem / 1 potion#2"                        => "line 4: 'one' isn't a weight"
  "table t / one gem / 1 \u{a0}potion#2"                  => "line 5: the invisible character U+00A0 isn't allowed here"
  "table t / 1 @rare / helper rare gems / 1 gem"          => "line 5: a table's name has to be one word"
  "table t / 1 @rare / helper rare#gems / 1 gem"          => "line 5: a name can't hold '#'"
  "table t / 1 @in / table in"                            => "line 5: 'in' can't be a name"
  "table t / 1 @gems / helper rare gems"                  => "line 4: there's no table 'gems'"
  "table t / 1 @rare / helper #rare"                      => "line 4: there's no table 'rare'"
  "table t / 1 @rare / kill rare gems"                    => "line 4: there's no table 'rare'"
  "table t / 1 @rare in fen / helper rare gems"           => "line 4: there's no region 'fen'"
  "table t / 1 @t / table t"                              => "line 5: there's already a table 't'"
  "table t / 9223372036854775807 a / 2 b / kill"          => "line 6: a kill's name has to be one word"
}

test "a row can roll on a table that comes after a bad line" {
  expect problem_in_tables("table t / 1 @v / table u / 1 gem / table u / 1 gem / table v / 1 gem")
    == "line 7: there's already a table 'u'"
}

test problem_in {
  "regions a\ntable t#2"          => "line 1: a 'levels' line has to come before the tables"
  "levels 1\ntable t\none gem"    => "line 1: a 'regions' line has to come before the tables"
  "regions a\nregions a\ntable t" => "line 2: there's already a region 'a'"
}
