// Checks each piece that a query could reach. The checksum catches accidents, but not an image that
// another tool wrote wrongly.

part of image

import parallel
import ./bitmap { Width }
import ./leaves { Leaves }

// This also checks that the directory is all there.
fn read_parts(bytes: [u8], header: Header, directory: Size) -> Parts fails Damaged {
  is_first = header.format is :first
  directory_end =
    directory + (if is_first { header.directory_size() } else { header.parts_entry() })
  if directory_end + layout.checksum_size > bytes.size { fail :malformed(directory) }
  if is_first { return Parts(header.outcomes.size) }

  offset = bytes.load_le32(directory_end)
  section = bytes.slice(offset, bytes.size - layout.checksum_size) else fail :malformed(offset)
  Parts.read(section, header.outcomes.size) else fail :malformed(offset)
}

// Each schedule divides up the levels, and each of its bands has sound odds.
spec fn Contents.is_sound(self) -> Bool {
  opaque

  every table_id in 0..@header.stored_count() {
    every region in 0..@header.regions.size {
      @directory + 4 * (table_id * @header.regions.size + region) + 4 <= @bytes.size
        and @is_sound_schedule(@schedule_in(table_id, region))
    }
  }
}

spec fn Contents.is_sound_schedule(self, schedule: PackedSchedule) -> Bool {
  schedule.divides(@header.levels)
    and every index in 0..schedule.count() { @are_sound(schedule.odds_of(index)) }
}

// The top is that of the ideal tree, whose chances add up to 1, and each outcome that has a chance
// has one label.
spec fn Contents.are_sound(self, odds: PackedOdds) -> Bool {
  opaque

  top = @top(odds) else return false
  is_tail_sound = if @recipe(odds) is some(recipe) {
    every outcome in 0..@header.outcomes.size {
      recipe.numerator(outcome) == 0 or any found in @outcomes_in(odds) { found == outcome }
    }
  } else {
    @whole(odds) is some(whole) and whole.is_right()
  }

  is_tail_sound
    and top.is_top_of(@ideal(odds))
    and are_different(@labels_at(odds.labels), top.size, @header.outcomes.size)
}

// There are `count` labels, each for a different outcome that exists.
spec fn are_different(labels: Labels, count: Width, outcome_count: Int) -> Bool {
  labels.has_room_for(count)
    and labels.first(count).all_distinct(outcome => outcome)
    and every outcome in labels.first(count) { outcome < outcome_count }
}

fn Contents.verify(self) fails Damaged {
  claim if succeeds { @is_sound() }

  var schedules = Set<u32>(), reached = Reached {}, bad_schedule: u32? = none
  spec entry_count = @header.stored_count() * @header.regions.size
  for entry in 0..@header.stored_count() * @header.regions.size {
    invariant every done in 0..entry { @is_among(done, schedules) }

    offset = @schedule_offset(entry)
    if not schedules.add(offset) { continue }
    schedule = @schedule_at(offset)
    if not schedule.is_sound(@header.levels) {
      bad_schedule = offset
      break
    }

    reached.add_all(schedule)
  }

  @verify_odds(reached.odds)
  if bad_schedule is some(offset) { fail :malformed(offset) }
  proof all_that_is_reached_is_sound(self, schedules, reached)
}

fn Contents.verify_odds(self, all: [PackedOdds]) fails Damaged {
  claim if succeeds {
    every odds in all { @are_sound(odds) }
  }

  batch_size = max(all.size.ceil_div(64), 256)
  verdicts =
    parallel.filled_by(all.size.ceil_div(batch_size), batch => @judge_batch(all, batch, batch_size))
  for verdict in verdicts {
    if verdict is :damaged(damage) { fail damage }
  }

  prove every index, odds in all { @are_sound(odds) } by {
    prove verdicts[index / batch_size] is :sound
  }
}

type Verdict = sound | damaged(Damaged)

fn Contents.judge_batch(self, all: [PackedOdds], batch: Size, batch_size: Positive) -> Verdict {
  claim if result is :sound {
    every index, odds in all { index / batch_size != batch or @are_sound(odds) }
  }

  var checker = Checker { sums: List.filled(@header.outcomes.size, 0) }
  start = batch * batch_size
  for index in start..min(start + batch_size, all.size) {
    checker.check(self, all[index]) catch damage { return :damaged(damage) }
  }

  :sound
}

spec fn Contents.has_crown(self, table_id: Int, offset: u32) -> Bool {
  offset + crown.packed_size <= @bytes.size and every region in 0..@header.regions.size {
    crown.suits(
      @bytes[offset..offset + crown.packed_size],
      @bytes,
      @schedule_in(table_id, region),
      @label_width,
    )
  }
}

// Returns the offset of each table's crown, or zeros in the first format, which has none.
fn Contents.verify_crowns(self) -> List<u32> fails Damaged {
  claim if succeeds { result.size == @header.tables.size }
  claim if succeeds and @header.format is :second {
    every table_id, offset in result { @has_crown(table_id, offset) }
  }

  if @header.format is :first { return List.filled(@header.tables.size, u32(0)) }
  found = parallel.filled_by(@header.tables.size, table_id => @sound_crown(table_id))
  var offsets = List<u32>()
  for table_id, offset in found {
    offsets.push(offset else fail :malformed(@crown_offset(table_id)))
  }

  offsets
}

fn Contents.sound_crown(self, table_id: Int) -> u32? {
  claim if result is some(found) { @has_crown(table_id, found) }

  expected = crown.encode(@bytes, @schedules_of(table_id).0, @label_width)
  offset = @crown_offset(table_id)
  if not @piece_at(offset).starts_with(expected) { return none }
  prove @bytes[offset..offset + crown.packed_size] == expected
  offset
}

// The odds that schedules lead to. Each is listed at most twice, however often it's shared.
type Reached {
  odds: List<PackedOdds> = [],
  furthest: PackedOdds = PackedOdds { tree: 0, labels: 0, tail: 0 },
  others: Set<PackedOdds> = Set(),
}
  claim every other in @others { @odds.has(other) }

spec fn Reached.has_all_of(self, schedule: PackedSchedule, levels: Levels) -> Bool {
  schedule.divides(levels)
    and every index in 0..schedule.count() { @odds.has(schedule.odds_of(index)) }
}

fn Reached.add_all(edit self, schedule: PackedSchedule) {
  claim every odds: PackedOdds { @odds.has(odds) or not (old @odds).has(odds) }
  claim every index in 0..schedule.count() { @odds.has(schedule.odds_of(index)) }

  for index in 0..schedule.band_count() { @add(schedule.odds(index)) }
}

fn Reached.add(edit self, odds: PackedOdds) {
  claim @odds.has(odds)
    and every other: PackedOdds { @odds.has(other) or not (old @odds).has(other) }

  // Most have a piece that's further on than any so far, so they must be new, and need no hashing.
  furthest = PackedOdds {
    tree: max(odds.tree, @furthest.tree),
    labels: max(odds.labels, @furthest.labels),
    tail: max(odds.tail, @furthest.tail),
  }

  if furthest != @furthest or @others.add(odds) { @odds.push(odds) }
  @furthest = furthest
}

// `sums` is by outcome, and is all zeros between checks.
type Checker { sums: List<Int>, leaves: Leaves = Leaves(), ways: List<Int> = [] }

spec fn Checker.is_clear(self, outcome_count: Int) -> Bool {
  @sums.size == outcome_count and every sum in @sums { sum == 0 }
}

fn Checker.check(edit self, contents: Contents, odds: PackedOdds) fails Damaged {
  proved require @is_clear(contents.header.outcomes.size)
  claim if succeeds {
    contents.are_sound(odds) and @is_clear(contents.header.outcomes.size)
  }

  top = contents.top(odds) else fail :malformed(odds.tree)
  labels = contents.labels_at(odds.labels)
  if contents.recipe(odds) is some(recipe) {
    if not @find_ways(recipe, labels, top.size) { fail :malformed(odds.labels) }
    prove IdealTree { ways: @ways, total: recipe.total } == contents.ideal(odds)
    if not top.has_chances(@ways, recipe.total, tree.top_depth(top.size), edit @leaves) {
      fail :malformed(odds.tree)
    }

    return
  }

  whole = contents.whole(odds) else fail :malformed(odds.tail)
  if not whole.is_sound(edit @leaves) { fail :malformed(odds.tree) }
  if not has_different_labels(labels, top.size, edit @sums) { fail :malformed(odds.labels) }
}

// Lists the numerator of each label. Returns false unless the labels are all of the recipe's
// outcomes, once each.
fn Checker.find_ways(edit self, recipe: Recipe, labels: Labels, count: Width) -> Bool {
  spec outcomes = labels.first(count)

  proved require @is_clear(@sums.size)
  claim if result {
    @is_clear(old @sums.size) and are_different(labels, count, @sums.size)
  }

  claim if result { @ways == outcomes.map(outcome => recipe.numerator(outcome)) }
  claim if result {
    every outcome in 0..@sums.size {
      recipe.numerator(outcome) == 0 or any found in outcomes { found == outcome }
    }
  }

  if count > @sums.size or not labels.has_room_for(count) { return false }
  @ways.grow_to(count, 0)
  @ways.truncate(count)
  recipe.add_to(edit @sums)
  take_sums(labels, recipe.total, edit @sums, edit @ways)
}

fn take_sums(labels: Labels, total: Int, edit sums: [Int], edit ways: [Int]) -> Bool {
  spec outcomes = labels.first(old ways.size)

  proved require 0 < ways.size < 1 << 32, labels.has_room_for(ways.size)
  proved require sums.sum() == total, every sum in sums { sum >= 0 }
  claim if result {
    are_different(labels, ways.size, sums.size) and every sum in sums { sum == 0 }
  }

  claim if result {
    every position, outcome in outcomes { (old sums).get(outcome) == ways[position] }
  }

  claim if result {
    every outcome, sum in old sums {
      sum == 0 or any found in outcomes { found == outcome }
    }
  }

  var left = total
  for position in 0..ways.size {
    invariant left == sums.sum() and every sum in sums { sum >= 0 }
    invariant every done in 0..position {
      sums.get(outcomes[done]) == 0
        and (old sums).get(outcomes[done]) == ways[done]
        and every earlier in 0..done { outcomes[earlier] != outcomes[done] }
    }

    invariant every other, sum in sums {
      sum == (old sums)[other] or any done in 0..position { outcomes[done] == other }
    }

    proof layout.label_is_there(labels, ways.size, position)
    outcome = labels.outcome(position)
    if outcome >= sums.size or sums[outcome] == 0 { return false }
    ways[position] = replace(edit sums[outcome], 0)
    left -= ways[position]
  }

  left == 0
}

fn has_different_labels(labels: Labels, count: Width, edit marks: [Int]) -> Bool {
  spec outcomes = labels.first(count)

  proved require every mark in marks { mark == 0 }
  claim if result {
    are_different(labels, count, marks.size) and every mark in marks { mark == 0 }
  }

  if not labels.has_room_for(count) { return false }
  for position in 0..count {
    invariant every done in 0..position {
      marks.get(outcomes[done]) == 1
        and every earlier in 0..done { outcomes[earlier] != outcomes[done] }
    }

    proof layout.label_is_there(labels, count, position)
    outcome = labels.outcome(position)
    if outcome >= marks.size or replace(edit marks[outcome], 1) != 0 { return false }
  }

  for position in 0..count {
    invariant every other, mark in marks {
      mark == 0 or any left in position..count { outcomes[left] == other }
    }

    marks[labels.outcome(position)] = 0
  }

  true
}
