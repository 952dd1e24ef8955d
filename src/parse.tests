const header = "regions fen crypt peak\nlevels 1-60\n"

fn problem_in(source: Str) -> Text {
  _ = parse(source) catch refusal { return "{refusal}" }
  "no problem"
}

fn problem_in_row(row: Str) -> Text {
  problem_in("{header}table rat\n{row}").trim_prefix("line 4: ")
}

test "every kind of row" {
  world = parse("""
    # A comment.
    levels 1-60
    regions fen crypt
    regions peak

    table goblin  # Another.
      60 nothing
      5+2/level @gem in peak fen at 10+
      9-3/level dagger at 2-5 in crypt
    table gem
      0 ruby at 7
    """)

  expect world.regions.keys() == ["fen", "crypt", "peak"]
  expect world.outcomes.keys() == ["nothing", "dagger", "ruby"]
  expect world.tables["goblin"].rows == [
    Row { target: :outcome(0), regions: none, levels: world.levels, weight: 60, step: 0 },
    Row {
      target: :nested(1),
      regions: [2, 0],
      levels: Levels { first: 10, last: 60 },
      weight: 5,
      step: 2,
    },
    Row {
      target: :outcome(1),
      regions: [1],
      levels: Levels { first: 2, last: 5 },
      weight: 9,
      step: -3,
    },
  ]

  expect "{world.levels} {world.tables["gem"].rows[0].levels}" == "1-60 7"
}

test "a file that was saved on Windows" {
  expect parse("\u{feff}regions fen\r\nlevels 1\r\ntable rat\r\n\t1 épée\r\n")
    == parse("regions fen\nlevels 1\ntable rat\n1 épée")
}

test problem_in {
  ""                         => "line 1: a 'regions' line has to come before the tables"
  "regions a\ntable t"       => "line 1: a 'levels' line has to come before the tables"
  "regions a a"              => "line 1: there's already a region 'a'"
  "regions a, b"             => "line 1: 'a,' can't be a name"
  "levels 1\n\nlevels 2"     => "line 3: the levels have already been given"
  "levels 0-65536"           => "line 1: '0-65536' isn't a range of levels, such as 1-60, within 0-65535"
  "1 ruby"                   => "line 1: expected 'regions NAMES', 'levels FIRST-LAST' or 'table NAME'"
  "{header}table big rat"    => "line 3: a table's name has to be one word"
  "{header}table @rat"       => "line 3: '@rat' can't be a name"
  "{header}table t\ntable t" => "line 4: there's already a table 't'"
}

test problem_in_row {
  "ruby"                  => "a row needs a weight and something to drop"
  "1 @gem"                => "there's no table 'gem'"
  "1 in"                  => "'in' can't be a name"
  "1 red ruby"            => "didn't expect 'ruby' here"
  "1 ruby in"             => "'in' needs at least one region"
  "1 ruby in moon"        => "there's no region 'moon'"
  "1 ruby in fen in peak" => "didn't expect 'in' here"
  "1 ruby at 1 at 2"      => "didn't expect 'at' here"
  "1 ruby at 1 2"         => "'at' needs one range of levels, such as 7, 7-9 or 7+"
  "59-1/level ruby"       => "no problem"
  "58-1/level ruby"       => "the weight would reach -1 at level 60"
}

test "a weight has to be a whole number that fits" {
  weight = each("-1", "+1", "1.5", "1/level", "1+/level", "1+-1/level", "9223372036854775808")
  expect problem_in_row("{weight} ruby").starts_with("'{weight}' isn't a weight")
}

test "a weight can't grow past the largest Int" {
  expect problem_in_row("9223372036854775806+1/level ruby at 1-2") == "no problem"
  expect problem_in_row("9223372036854775806+1/level ruby at 1-3")
    == "the weight would reach 9223372036854775808 at level 3"
}

test "a row's levels have to be among the world's" {
  range = each("0", "61", "61+", "50-70", "9-7", "7-", "7-9+", "high")
  expect problem_in_row("1 ruby at {range}") == "'{range}' isn't a range of levels within 1-60"
}

test "every kind of row in a kill" {
  world = parse("{header}kill gem\n0 x5\n3 @gem x2-9 at 7+ in peak\n1 kill x1000000000\nhelper gem")
  expect world.outcomes.keys() == ["nothing", "x5", "kill"]
  usual = KillRow {
    rolls: 0,
    target: :outcome(1),
    sizes: StackSizes { first: 1, last: 1 },
    regions: none,
    levels: world.levels,
  }

  largest = StackSizes { first: 1_000_000_000, last: 1_000_000_000 }
  expect world.kills["gem"] == [
    usual,
    KillRow {
      rolls: 3,
      target: :nested(0),
      sizes: StackSizes { first: 2, last: 9 },
      regions: [2],
      levels: Levels { first: 7, last: 60 },
    },
    KillRow { ..usual, rolls: 1, target: :outcome(2), sizes: largest },
  ]
}

test "items that only kills name come after the others" {
  world = parse("{header}kill imp\n1 horn\n1 opal\n1 @chest\ntable chest\n1 ruby\n1 opal")
  expect world.outcomes.keys() == ["nothing", "ruby", "opal", "horn"]
  expect world.kills["imp"].map(row => row.target) == [:outcome(3), :outcome(2), :nested(0)]
}

fn problem_in_kill(rows: Str) -> Text { problem_in("{header}kill imp\n{rows}") }

test problem_in_kill {
  "gold"               => "line 4: a kill's row needs a number of rolls and something to drop"
  "6 nothing"          => "line 4: a kill's row can't drop 'nothing'"
  "0 nothing"          => "line 4: a kill's row can't drop 'nothing'"
  "1001 gold"          => "line 4: a kill can't have over 1000 rolls in all"
  "1 gold in crypt x5" => "line 4: there's no region 'x5'"
  "1 gold x5 x5"       => "line 4: didn't expect 'x5' here"
  "1 gold X5"          => "line 4: didn't expect 'X5' here"
  "1 gold at 61"       => "line 4: '61' isn't a range of levels within 1-60"
  "1 at"               => "line 4: 'at' can't be a name"
  "1 @imp"             => "line 4: there's no table 'imp'"
  "0 @imp"             => "line 4: there's no table 'imp'"
  "kill imp"           => "line 4: there's already a kill 'imp'"
  "kill"               => "line 4: a kill's name has to be one word"
  "kill big imp"       => "line 4: a kill's name has to be one word"
  "kill @orc"          => "line 4: '@orc' can't be a name"
  "1 gold\u{a0}x5"     => "line 4: the invisible character U+00A0 isn't allowed here"
}

test "rolls have to be a plain whole number" {
  rolls = each("1+1/level", "-1", "+1", "1.5", "1,000", "1-3", "9223372036854775808")
  expect problem_in_kill("{rolls} gold")
    == "line 4: '{rolls}' isn't a number of rolls, from 0 to 1000"
}

test "each kill has up to 1,000 rolls, even if they never apply together" {
  expect problem_in_kill("600 gold in fen\n401 gold in crypt")
    == "line 5: a kill can't have over 1000 rolls in all"
  expect problem_in_kill("600 gold in fen\n400 gold in crypt\n0 gem\nkill orc\n1000 gold")
    == "no problem"
}

test "sizes end from 1 to a billion, smallest first" {
  size = each("x0", "x5-2", "x1000000001", "x1-1000000001", "x", "x5-", "x-5", "x+5", "x5+")
  expect problem_in_kill("1 gold {size}").starts_with("line 4: '{size}' isn't a size")
}

test "sizes may start at 0, but not end there" {
  expect problem_in_kill("1 gold x0-1\n1 @h x0-1000000000\nhelper h") == "no problem"
  size = each("x0", "x0-0", "x2-0", "x-1-2", "x0-1000000001", "x0-")
  expect problem_in_kill("{each(1, 0)} gold {size}")
    == "line 4: '{size}' isn't a size, such as x5, x5-9 or x0-2, that ends within 1-1000000000"
}

test "a table's row takes no size, even after a kill" {
  expect problem_in("{header}table imp\n1 gold x5") == "line 4: didn't expect 'x5' here"
  expect problem_in("{header}table imp\n1 gold x0-2") == "line 4: didn't expect 'x0-2' here"
  expect problem_in_kill("table imp\n1 gold x5") == "line 5: didn't expect 'x5' here"
}

test "the first bad row is reported, whether it's a kill's or a table's" {
  expect problem_in_kill("1 @a\ntable t\n1 @b") == "line 4: there's no table 'a'"
  expect problem_in_row("1 @a\nkill k\n1 @b") == "there's no table 'a'"
}
