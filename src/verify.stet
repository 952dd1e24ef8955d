// Checks each piece that a query could reach. The checksum catches accidents, but not an image that
// another tool wrote wrongly.

part of image

import parallel
import ./leaves { Leaves }

// This also checks that the directory is all there.
fn read_parts(bytes: [u8], header: Header, directory: Size) -> Parts fails Damaged {
  is_first = header.format is :first
  directory_end =
    directory + (if is_first { header.directory_size() } else { header.parts_entry() })
  if directory_end + layout.checksum_size > bytes.size { fail :malformed(directory) }
  if is_first { return Parts(header.outcomes.size) }

  offset = bytes.load_le32(directory_end)
  section = bytes.slice(offset, bytes.size - layout.checksum_size) else fail :malformed(offset)
  Parts.read(section, header.outcomes.size) else fail :malformed(offset)
}

fn Contents.verify(self) fails Damaged {
  var schedules = Set<u32>(), reached = Reached {}, bad_schedule: u32? = none
  for entry in @directory..@directory + @header.directory_size() by 4 {
    offset = @bytes.load_le32(entry)
    if not schedules.add(offset) { continue }
    schedule = PackedSchedule { bytes: @piece_at(offset), format: @header.format }
    if not schedule.is_sound(@header.levels) {
      bad_schedule = offset
      break
    }

    for index in 0..schedule.band_count() { reached.add(schedule.odds(index)) }
  }

  batch_size = max(reached.odds.size.ceil_div(64), 256)
  parallel.each_index(reached.odds.size.ceil_div(batch_size), batch => {
    var checker = Checker { sums: List.filled(@header.outcomes.size, 0) }
    for odds in reached.odds.chunk_up_to(batch, batch_size) { checker.check(self, odds) }
  })

  if bad_schedule is some(offset) { fail :malformed(offset) }
  if @header.format is :second {
    parallel.each_index(@header.tables.size, table_id => @verify_crown(table_id))
  }
}

fn Contents.verify_crown(self, table_id: Int) fails Damaged {
  expected = crown.encode(@bytes, @schedules_of(table_id).0, @label_width)
  offset = @crown_offset(table_id)
  if not @piece_at(offset).starts_with(expected) { fail :malformed(offset) }
}

// An offset that's past the end has no bytes, which no piece is sound with.
fn Contents.piece_at(self, offset: u32) -> [u8] { @bytes[min(Int(offset), @bytes.size)..] }

// The odds that schedules lead to. Each is listed at most twice, however often it's shared.
type Reached {
  odds: List<PackedOdds> = [],
  furthest: PackedOdds = PackedOdds { tree: 0, labels: 0, tail: 0 },
  others: Set<PackedOdds> = Set(),
}

fn Reached.add(edit self, odds: PackedOdds) {
  // Most have a piece that's further on than any so far, so they must be new, and need no hashing.
  furthest = PackedOdds {
    tree: max(odds.tree, @furthest.tree),
    labels: max(odds.labels, @furthest.labels),
    tail: max(odds.tail, @furthest.tail),
  }

  if furthest != @furthest or @others.add(odds) { @odds.push(odds) }
  @furthest = furthest
}

// `sums` is by outcome, and is all zeros between checks.
type Checker { sums: List<Int>, leaves: Leaves = Leaves(), ways: List<Int> = [] }

fn Checker.check(edit self, contents: Contents, odds: PackedOdds) fails Damaged {
  top = Tree.within(contents.piece_at(odds.tree), contents.header.format)
    else fail :malformed(odds.tree)
  labels = Labels { bytes: contents.piece_at(odds.labels), width: contents.header.label_width() }
  if contents.header.format is :second
      and Recipe.read(contents.piece_at(odds.tail), contents.parts) is some(recipe) {
    if not @find_ways(recipe, labels, top.size) { fail :malformed(odds.labels) }
    if not top.has_chances(@ways, recipe.total, tree.top_depth(top.size), edit @leaves) {
      fail :malformed(odds.tree)
    }

    return
  }

  whole = WholeTree.within(top, contents.piece_at(odds.tail)) else fail :malformed(odds.tail)
  if not whole.is_sound(edit @leaves) { fail :malformed(odds.tree) }
  if not @are_sound(labels, top.size) { fail :malformed(odds.labels) }
}

// Lists the numerator of each label. Returns false unless the labels are all of the recipe's
// outcomes, once each and likeliest first.
fn Checker.find_ways(edit self, recipe: Recipe, labels: Labels, count: Size) -> Bool {
  claim if result { @ways.size == count }

  if count > @sums.size or not labels.has_room_for(count) { return false }
  @ways.grow_to(count, 0)
  @ways.truncate(count)
  edit sums = @sums[..]
  recipe.add_to(edit sums)

  var left: Int = recipe.total, previous: Int = recipe.total
  for position, edit ways in @ways {
    edit sum = sums.get(labels.outcome(position)) else return false
    ways = replace(edit sum, 0)
    if not 0 < ways <= previous { return false }
    left -= ways
    previous = ways
  }

  left == 0
}

// Says whether there are `count` labels, each for a different outcome that exists.
fn Checker.are_sound(edit self, labels: Labels, count: Size) -> Bool {
  if not labels.has_room_for(count) { return false }
  for position in 0..count {
    edit mark = @sums.get(labels.outcome(position)) else return false
    if replace(edit mark, 1) != 0 { return false }
  }

  for position in 0..count { @sums[labels.outcome(position)] = 0 }
  true
}
