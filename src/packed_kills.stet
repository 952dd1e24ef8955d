// The kills that end a header in version 3. All the numbers here are varints.
//
//   a number       how many helpers the kills roll on
//   a list         the kills' names
//   each kill      its number of rows, and then each row that has any rolls
//   a row          its rolls, its target, its first and last sizes, its first and last levels, and
//                  then its number of regions, which is 0 if it applies everywhere, and each region
//   a number       how many items only kills name
//
// A target is twice an item's number, or twice a table's plus 1. The helpers have no names, and are
// numbered after the tables.

part of layout

import ./varints
import ./world { KillRow, Kills, StackSize, StackSizes, Target, max_rolls }

fn Header.put_kills(self, edit output: List<u8>) {
  varints.write(edit output, @helper_count)
  put_names(edit output, Set.of(@kills.keys()))
  for _, rows in @kills {
    varints.write(edit output, rows.size)
    for row in rows { put_row(edit output, row) }
  }

  varints.write(edit output, @kill_item_count)
}

fn put_row(edit output: List<u8>, row: KillRow) {
  target = match row.target {
    :outcome(outcome) => 2 * Int(outcome)
    :nested(table_id) => 2 * table_id + 1
  }

  (sizes, levels, regions) = (row.sizes, row.levels, row.regions else [])
  for number in [Int(row.rolls), target, sizes.first, sizes.last, levels.first, levels.last] {
    varints.write(edit output, number)
  }

  varints.write(edit output, regions.size)
  for region in regions { varints.write(edit output, region) }
}

pub spec fn Header.has_sound_kills(self) -> Bool {
  every kill_id in 0..@kills.size { @is_sound_kill(@kills.value_at(kill_id)) }
}

pub spec fn Header.is_sound_kill(self, rows: [KillRow]) -> Bool {
  rows.sum(row => row.rolls) <= max_rolls and every row in rows { @has_target(row.target) }
}

// Returns the header with its kills.
fn Header.with_kills(take self, edit input: Cursor) -> Header {
  claim if succeeds {
    result.has_sound_kills() and identical(result.outcomes, old @outcomes)
  }

  offset = input.position()
  header = Header { ..self, helper_count: input.varint_size() }
  var kills = Kills(), row_count = 0
  for name in read_names(edit input) {
    rows = header.read_rows(edit input)
    row_count += rows.size
    kills[name] = rows
  }

  // Each helper is there for some row, so a forged count can't cost more than its bytes do.
  if kills.is_empty() or header.helper_count > row_count { fail Damaged.malformed(offset) }

  count_offset = input.position()
  kill_item_count = input.varint_size()
  if kill_item_count >= header.outcomes.size { fail Damaged.malformed(count_offset) }
  Header { ..header, kills, kill_item_count }
}

fn Header.read_rows(self, edit input: Cursor) -> List<KillRow> {
  claim if succeeds { @is_sound_kill(result) }

  var rows = List<KillRow>(), rolls_left = max_rolls
  for _ in 0..input.varint_size() {
    offset = input.position()
    row = @read_row(edit input, rolls_left) else fail Damaged.malformed(offset)
    rolls_left -= row.rolls
    rows.push(row)
  }

  rows
}

// Returns none for a row that the compiler can't have written.
fn Header.read_row(self, edit input: Cursor, rolls_left: Int) -> KillRow? {
  claim if succeeds and result is some(row) { row.rolls <= rolls_left and @has_target(row.target) }

  rolls = input.varint_size()
  if not 1 <= rolls <= rolls_left { return none }

  code = input.varint_size()
  target: Target = if code % 2 == 0 { :outcome(try u32.of(code / 2)) } else { :nested(code / 2) }
  if not @has_target(target) { return none }

  (least, most) = (try StackSize.of(input.varint_size()), try StackSize.of(input.varint_size()))
  (first, last) = (input.varint_size(), input.varint_size())
  if least > most or most == 0 { return none }
  if not @levels.first <= first <= last <= @levels.last { return none }

  var regions = List<Size>()
  for _ in 0..input.varint_size() { regions.push(input.varint_size()) }
  if regions.any(region => region >= @regions.size) { return none }
  KillRow {
    rolls,
    target,
    sizes: StackSizes { first: least, last: most },
    regions: if regions.is_empty() { none } else { regions },
    levels: Levels { first, last },
  }
}

// Says whether a kill can roll on this. A draw keeps its table's number in 32 bits.
pub fn Header.has_target(self, target: Target) -> Bool {
  match target {
    :outcome(outcome) => outcome != nothing and outcome < @outcomes.size
    :nested(table_id) => table_id < @stored_count() and table_id <= u32.max_value()
  }
}
