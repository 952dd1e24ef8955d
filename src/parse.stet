// Reads the text that world builders write. README.md describes it.

import ./invisible { refuse_invisible }
import ./refusal { Refusal }
import ./world {
  KillRow, Level, Levels, Row, StackSize, StackSizes, Table, Target, Weight, World, max_rolls,
}

// A line that isn't blank, up to its first `#`.
type Line { number: Int, words: List<Str>, has_hash_in_word: Bool }

pub fn parse(source: Str) -> World fails Refusal {
  // This comes first, since such a character is often the cause of other problems.
  refuse_invisible(source)

  lines = split_lines(source)
  header_size = lines.find_where(line => line.begins_table() or line.begins_kill()) else lines.size
  var world = parse_header(lines[..header_size])
  world.tables = named_tables(lines)

  var table_id = -1, kill_id = -1, is_in_kill = false, rolls = 0, kill_items = Set<Text>()
  for line in lines[header_size..] {
    line.check_comment()
    if line.begins_table() {
      table_id += 1
      check_table(world, line, table_id)
      is_in_kill = false
    } else if line.begins_kill() {
      kill_id += 1
      declare_kill(edit world, line)
      is_in_kill = true
      rolls = 0
    } else if is_in_kill {
      row = parse_kill_row(world, line, max_rolls - rolls, edit kill_items)
      rolls += row.rolls
      world.kills.value_at(kill_id).push(row)
    } else {
      row = parse_row(edit world, line)
      world.tables.value_at(table_id).rows.push(row)
    }
  }

  number_kill_items(edit world, kill_items)
  world
}

// Items' numbers break ties in a tree. So kills number theirs apart, in `items`, until all the
// tables have been read, or adding a kill could change a table's seeded drops.
fn number_kill_items(edit world: World, items: Set<Text>) {
  var numbers = List<u32>()
  for item in items {
    numbers.push(u32(world.outcomes.position(item) else world.outcomes.size))
    if world.outcomes.add(item) { world.kill_item_count += 1 }
  }

  for _, edit rows in world.kills {
    for edit row in rows {
      if row.target is :outcome(own) { row.target = :outcome(numbers[own]) }
    }
  }
}

// `lines` drops a byte order mark from the start of the text.
fn split_lines(source: Str) -> List<Line> {
  var lines = List<Line>()
  for index, text in source.lines() {
    (content, comment) = text.cut('#')
    words = content.words().list()
    if words.is_empty() { continue }
    has_hash_in_word = comment is not none and not content[content.size - 1].is_space()
    lines.push(Line { number: index + 1, words, has_hash_in_word })
  }

  lines
}

fn Line.begins_table(self) -> Bool { @words is ["table" | "helper", ..] }
fn Line.begins_kill(self) -> Bool { @words is ["kill", ..] }

fn Line.refusal(self, problem: Str) -> Refusal { :bad_line(@number, problem) }

// This comes before a line's other checks, which would see a word that's been cut short.
fn Line.check_comment(self) {
  if @has_hash_in_word {
    fail @refusal("a name can't hold '#', and a comment needs a space before it")
  }
}

fn Line.check_name(self, name: Str) {
  // A comma is refused so that "regions a, b" doesn't declare a region called "a,".
  if name is "in" | "at" or name.starts_with("@") or name.has(',') {
    fail @refusal("'{name}' can't be a name")
  }
}

// Returns a world that has no tables yet.
fn parse_header(lines: [Line]) -> World {
  var regions = Set<Text>(), levels: Levels? = none
  for line in lines {
    line.check_comment()
    match line.words {
      ["regions", _, ..] => for name in line.words[1..] {
        line.check_name(name)
        if not regions.add(name) { fail line.refusal("there's already a region '{name}'") }
      }
      ["levels", range] => {
        if levels is not none { fail line.refusal("the levels have already been given") }
        levels = parse_levels(range)
          else fail line.refusal("'{range}' isn't a range of levels, such as 1-60, within 0-65535")
      }
      else => fail line.refusal("expected 'regions NAMES', 'levels FIRST-LAST' or 'table NAME'")
    }
  }

  if regions.is_empty() { fail missing_header("regions") }
  World {
    levels: levels else fail missing_header("levels"),
    regions,
    tables: Map(),
    outcomes: Set<Text>.of(["nothing"]),
  }
}

fn missing_header(keyword: Str) -> Refusal {
  :bad_line(1, "a '{keyword}' line has to come before the tables")
}

// Tables are listed first, so that a row can name one that's further down. Even a bad line names
// one, and is refused in its turn, so that the earliest is reported and no row is blamed for it.
fn named_tables(lines: [Line]) -> Map<Text, Table> {
  var tables = Map<Text, Table>()
  for line in lines {
    if line.begins_table() and line.words is [keyword, name, ..] {
      tables[name] = Table { is_helper: keyword == "helper" }
    }
  }

  tables
}

// `table_id` counts the tables that are above this line.
fn check_table(world: World, line: Line, table_id: Int) {
  [_, name] = line.words else fail line.refusal("a table's name has to be one word")
  line.check_name(name)
  if world.tables.position(name) != table_id {
    fail line.refusal("there's already a table '{name}'")
  }
}

fn declare_kill(edit world: World, line: Line) {
  [_, name] = line.words else fail line.refusal("a kill's name has to be one word")
  line.check_name(name)
  if world.kills.has(name) { fail line.refusal("there's already a kill '{name}'") }
  world.kills[name] = []
}

// Reads "WEIGHT TARGET", and then where the row applies.
fn parse_row(edit world: World, line: Line) -> Row {
  [weight_word, target_word, ..] =
    line.words else fail line.refusal("a row needs a weight and something to drop")

  (weight, step) = parse_weight(weight_word)
    else fail line.refusal("'{weight_word}' isn't a weight, such as 5 or 5+2/level, below 2^63")

  (regions, levels) = parse_places(world, line, 2)
  last_weight = i128(step) * (levels.last - levels.first) + weight
  if not 0 <= last_weight <= Int.max_value() {
    fail line.refusal("the weight would reach {last_weight} at level {levels.last}")
  }

  target = parse_target(world.tables, edit world.outcomes, line, target_word)
  Row { target, regions, levels, weight, step }
}

// Reads "ROLLS TARGET", then "xSIZES" if it's there, and then where the row applies.
fn parse_kill_row(world: World, line: Line, rolls_left: Int, edit items: Set<Text>) -> KillRow {
  [rolls_word, target_word, ..] =
    line.words else fail line.refusal("a kill's row needs a number of rolls and something to drop")

  rolls = rolls_word.parse_digits(10)
    else fail line.refusal("'{rolls_word}' isn't a number of rolls, from 0 to {max_rolls}")
  if rolls > rolls_left {
    fail line.refusal("a kill can't have over {max_rolls} rolls in all")
  }

  if target_word == "nothing" { fail line.refusal("a kill's row can't drop 'nothing'") }

  var sizes = StackSizes { first: 1, last: 1 }, places_start = 2
  if line.words.get(2) is some(word) and word.strip_prefix("x") is some(range) {
    sizes = parse_sizes(range) else fail line.refusal(
      "'{word}' isn't a size, such as x5, x5-9 or x0-2, that ends within 1-1000000000"
    )
    places_start = 3
  }

  (regions, levels) = parse_places(world, line, places_start)
  target = parse_target(world.tables, edit items, line, target_word)
  KillRow { rolls, target, sizes, regions, levels }
}

// Reads a line's words from `start`: "in REGIONS" and "at LEVELS" if they're there, in either
// order.
fn parse_places(world: World, line: Line, start: Int) -> (List<Size>?, Levels) {
  var regions: List<Size>? = none, own_levels: Levels? = none
  var rest = line.words[start..]
  while rest is [keyword, ..] {
    decreases rest.size

    end = 1 + (rest[1..].find_where(word => word is "in" | "at") else (rest.size - 1))
    match keyword {
      "in" if regions is none => regions = parse_row_regions(world, line, rest[1..end])
      "at" if own_levels is none => own_levels = parse_row_levels(world, line, rest[1..end])
      else => fail line.refusal("didn't expect '{keyword}' here")
    }

    rest = rest[end..]
  }

  (regions, own_levels else world.levels)
}

fn parse_target(
  tables: Map<Text, Table>,
  edit outcomes: Set<Text>,
  line: Line,
  word: Str,
) -> Target {
  if word.strip_prefix("@") is some(name) {
    return :nested(tables.position(name) else fail line.refusal("there's no table '{name}'"))
  }

  if outcomes.position(word) is some(outcome) { return :outcome(u32(outcome)) }
  line.check_name(word)
  outcomes.add(word)
  :outcome(u32.of(outcomes.size - 1) else fail line.refusal("there are over 2^32 items"))
}

fn parse_row_regions(world: World, line: Line, names: [Str]) -> List<Size> {
  if names.is_empty() { fail line.refusal("'in' needs at least one region") }
  names.map(name => {
    Size(world.regions.position(name) else fail line.refusal("there's no region '{name}'"))
  })
}

// Reads levels as parse_levels does, or "10+" for level 10 and up.
fn parse_row_levels(world: World, line: Line, words: [Str]) -> Levels {
  [word] = words else fail line.refusal("'at' needs one range of levels, such as 7, 7-9 or 7+")
  range: Text = if word.strip_suffix("+") is some(first) {
    "{first}-{world.levels.last}"
  } else {
    word
  }

  if parse_levels(range) is some(levels)
      and world.levels.has(levels.first)
      and world.levels.has(levels.last) {
    return levels
  }

  fail line.refusal("'{word}' isn't a range of levels within {world.levels}")
}

// Reads "7" or "7-9".
fn parse_levels(word: Str) -> Levels? {
  (first_word, last_word) = word.cut('-')
  first = try Level.of(try first_word.parse_digits(10))
  last = try Level.of(try (last_word else first_word).parse_digits(10))
  if first <= last { Levels { first, last } } else { none }
}

// Reads "5", "100-250" or "0-2".
fn parse_sizes(word: Str) -> StackSizes? {
  (first_word, last_word) = word.cut('-')
  first = try StackSize.of(try first_word.parse_digits(10))
  last = try StackSize.of(try (last_word else first_word).parse_digits(10))
  if first <= last and last > 0 { StackSizes { first, last } } else { none }
}

// Reads "5", "5+2/level" or "5-2/level", as a weight and its step.
fn parse_weight(word: Str) -> (Weight, Int)? {
  ramp = word.strip_suffix("/level") else return (try word.parse_digits(10), 0)
  sign_at = try ramp.find_in(signs)
  (try ramp.bytes[..sign_at].parse_digits(10), try ramp.bytes[sign_at..].to_int())
}

const signs = ascii_set("+-")
