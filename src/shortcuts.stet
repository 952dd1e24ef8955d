// Finds a place's tree and labels without reading its schedule.
//
// A large game's schedules don't fit in the cache, and waiting for one would double the time that a
// seldom-used place takes. Where it can, the compiler puts a table's trees in a row at one size,
// with labels just before the first tree that needs them. Two bits for each level are then enough
// to find both.

import ./layout { PackedSchedule }
import ./world { Levels }

// The pieces of 64 levels, given those of the first. A mark shows a later level at which there's a
// new piece, counting from the highest bit. If the pieces aren't in a row, this is all zeros.
type Block { tree_marks: u64 = 0, label_marks: u64 = 0, tree: u32 = 0, labels: u32 = 0 }

const block_count = 2

// This covers a world's first 128 levels.
pub type Shortcut { tree_size: u16, labels_size: u16, blocks: [Block; block_count] }

// Returns the offsets of a tree and its labels, or none if only the schedule has them. `step` is
// how far the level is above the world's first.
pub inline fn Shortcut.find(self, step: Int) -> (u32, u32)? {
  block = try @blocks.get(step >> 6)
  if block.tree == 0 { return none }
  tree_marks = block.tree_marks >> (63 - (step & 63))
  label_marks = block.label_marks >> (63 - (step & 63))
  tree = block.tree + @tree_size * tree_marks.count_ones() + @labels_size * label_marks.count_ones()

  trees_since_labels = (tree_marks & ~label_marks & (label_marks -% 1)).count_ones()
  new_labels = tree - @tree_size * trees_since_labels - @labels_size

  // A branch here couldn't be predicted.
  labels = block.labels + ((new_labels - block.labels) & -Int(label_marks != 0))
  (try u32.of(tree), try u32.of(labels))
}

pub fn Shortcut.empty() -> Shortcut {
  Shortcut { tree_size: 0, labels_size: 0, blocks: [Block {}; block_count] }
}

// This guesses at the sizes, and then keeps only the blocks that agree with the schedule.
pub fn Shortcut.new(schedule: PackedSchedule, levels: Levels) -> Shortcut {
  var shortcut = Shortcut.empty()
  shortcut.guess_sizes(schedule)
  for number in 0..block_count {
    if not shortcut.try_block(number, schedule, levels.first) { shortcut.blocks[number] = Block {} }
  }

  shortcut
}

fn Shortcut.guess_sizes(edit self, schedule: PackedSchedule) {
  for index in 1..min(schedule.band_count(), 64 * block_count) {
    (before, after) = (schedule.odds(index - 1), schedule.odds(index))
    has_new_labels = after.labels != before.labels
    tree_end: Int = if has_new_labels { after.labels } else { after.tree }
    @tree_size = u16.of(tree_end - before.tree) else continue
    @labels_size = u16.of(after.tree - tree_end) else continue
    if has_new_labels { return }
  }
}

fn Shortcut.try_block(edit self, number: Int, schedule: PackedSchedule, first_level: Int) -> Bool {
  start = schedule.index_at(first_level + 64 * number)
  var before = schedule.odds(start)
  @blocks[number] = Block { tree: before.tree, labels: before.labels }
  for index in start + 1..schedule.band_count() {
    (step, odds) = (schedule.first_level(index) - first_level, schedule.odds(index))
    if step >> 6 != number { break }
    mark = u64(1) << (63 - (step & 63))
    if odds.tree != before.tree { @blocks[number].tree_marks |= mark }
    if odds.labels != before.labels { @blocks[number].label_marks |= mark }
    if @find(step) != (odds.tree, odds.labels) { return false }
    before = odds
  }

  true
}

// What a kill needs to know about its table. It's kept with the table's name, so that one wait for
// memory brings both.
pub data Card {
  table_id: u32 = 0,
  crown: u32 = 0,
  // This is where the unusual regions' shortcuts start in a list of them all.
  first_unusual: u32 = 0,
  unusual_regions: u64 = 0,
  usual: Shortcut = Shortcut.empty(),  // This is for the schedule that most regions have.
}

const max_regions = 64

// `classes` has the number of each region's schedule.
pub fn Card.new(
  table_id: u32,
  crown: u32,
  schedules: [PackedSchedule],
  classes: [Int],
  levels: Levels,
  edit unusual: List<Shortcut>,
) -> Card {
  var counts = List.filled(schedules.size, 0)
  for class in classes.first_items(max_regions) { counts[class] += 1 }
  usual = counts.find_max_by(count => count) else return Card { table_id, crown }

  var card = Card {
    table_id,
    crown,
    first_unusual: u32(unusual.size),
    usual: Shortcut(schedules[usual], levels),
  }

  for region, class in classes.first_items(max_regions) {
    if class == usual { continue }
    card.unusual_regions |= u64(1) << region
    unusual.push(Shortcut(schedules[class], levels))
  }

  card
}

pub inline fn Card.find(self, region: Int, step: Int, unusual: [Shortcut]) -> (u32, u32)? {
  if region >= max_regions { return none }
  if (@unusual_regions >> region) & 1 == 0 { return @usual.find(step) }
  earlier = @unusual_regions & ((u64(1) << region) - 1)
  unusual[@first_unusual + earlier.count_ones()].find(step)
}
