// Finds a place's tree and labels without reading its schedule.
//
// A large game's schedules don't fit in the cache, and waiting for one would double the time that a
// seldom-used place takes. The compiler spaces a table's trees and labels evenly where it can, so a
// bit for each level is enough to find them.

import ./layout { PackedSchedule }
import ./world { Levels }

// The offsets of one kind of piece over 64 levels. They start at `first`, and go up by `stride` at
// each level that's marked. If they aren't so regular, this is all zeros.
pub type Run { marks: u64 = 0, first: u32 = 0, stride: u32 = 0 }

// Returns 0, where no piece can be, if the offset isn't known.
pub inline fn Run.offset(self, level: Int) -> Int {
  Int(@first) + Int(@stride) * (@marks <<% (63 - (level & 63))).count_ones()
}

fn Run.add(edit self, level: Int, offset: u32) {
  step = Int(offset) - @offset(level)
  if @first == 0 or step == 0 { return }
  if step < 0 or (@marks != 0 and step != @stride) {
    self = Run {}
  } else {
    @marks |= u64(1) << (level & 63)
    @stride = u32(step)
  }
}

type Block { trees: Run, labels: Run }

// With more levels than this, blocks would often be much larger than their schedules.
const max_levels = 256

const no_class: u8 = 255

pub type Shortcuts {
  levels: Levels,
  block_count: Size,  // This is for each schedule.
  first_blocks: List<Size> = [],  // These are by table.
  classes: List<u8> = [],  // For each directory entry, this picks one of its table's schedules.
  blocks: List<Block> = [],
}

pub fn Shortcuts.new(levels: Levels) -> Shortcuts {
  Shortcuts { levels, block_count: (levels.last - levels.first) / 64 + 1 }
}

// Adds the next table, given its different schedules and the number of each region's.
pub fn Shortcuts.add_table(edit self, schedules: [PackedSchedule], classes: [Int]) {
  kept = if 64 * @block_count > max_levels { 0 } else { min(schedules.size, Int(no_class)) }
  @first_blocks.push(@blocks.size)
  for class in classes {
    @classes.push(if class < kept { u8(class) } else { no_class })
  }

  for schedule in schedules[..kept] {
    for number in 0..@block_count { @blocks.push(Block(schedule, @levels.first + 64 * number)) }
  }
}

fn Block.new(schedule: PackedSchedule, first_level: Int) -> Block {
  start = schedule.index_at(first_level)
  var trees = Run { first: schedule.odds(start).tree }
  var labels = Run { first: schedule.odds(start).labels }
  for index in start + 1..schedule.band_count() {
    level = schedule.first_level(index) - first_level
    if level >= 64 { break }
    trees.add(level, schedule.odds(index).tree)
    labels.add(level, schedule.odds(index).labels)
  }

  Block { trees, labels }
}

// Returns the offsets of a tree and its labels, or none if only the schedule has them.
pub inline fn Shortcuts.find(self, table_id: Int, entry: Int, level: Int) -> (Int, Int)? {
  class = @classes[entry]
  if class == no_class { return none }
  above_first = level - @levels.first
  block = @blocks[@first_blocks[table_id] + class * @block_count + (above_first >> 6)]
  (tree, labels) = (block.trees.offset(above_first), block.labels.offset(above_first))
  if tree == 0 or labels == 0 { none } else { (tree, labels) }
}
