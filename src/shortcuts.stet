// Finds a place's tree and labels without reading its schedule.
//
// A large game's schedules don't fit in the cache, and waiting for one would double the time that a
// seldom-used place takes. Where it can, the compiler puts a table's trees in a row at one size,
// with labels just before the first tree that needs them. Two bits for each level are then enough
// to find both.

part proofs/shortcuts

import ./bits { bit }
import ./layout { PackedOdds, PackedSchedule }
import ./world { Levels }

// The pieces of 64 levels, given those of the first. A mark shows a later level at which there's a
// new piece, counting from the highest bit. If the pieces aren't in a row, this is all zeros.
type Block { tree_marks: u64 = 0, label_marks: u64 = 0, tree: u32 = 0, labels: u32 = 0 }

type Sizes { tree_size: u16 = 0, labels_size: u16 = 0 }

const block_count = 2

// This covers a world's first 128 levels.
pub type Shortcut { sizes: Sizes, blocks: [Block; block_count] }

// Returns the offsets of a tree and its labels, or none if only the schedule has them. `step` is
// how far the level is above the world's first.
pub inline fn Shortcut.find(self, step: Int) -> (u32, u32)? {
  claim never panics

  block = try @blocks.get(step >> 6)
  @sizes.last_pieces(block.up_to(step & 63))
}

// Leaves out the marks of later levels.
inline fn Block.up_to(self, offset: Int) -> Block {
  require 0 <= offset < 64

  passed = u64.max_value() <<% (63 - offset)
  Block { ..self, tree_marks: @tree_marks & passed, label_marks: @label_marks & passed }
}

// Returns the pieces that come after all of a block's marks.
inline fn Sizes.last_pieces(self, block: Block) -> (u32, u32)? {
  claim never panics

  if block.tree == 0 { return none }
  (tree_marks, label_marks) = (block.tree_marks, block.label_marks)
  tree = block.tree + @tree_size * tree_marks.count_ones() + @labels_size * label_marks.count_ones()

  trees_since_labels = (tree_marks & ~label_marks & (label_marks -% 1)).count_ones()
  new_labels = tree - @tree_size * trees_since_labels - @labels_size

  // A branch here couldn't be predicted.
  labels = block.labels + ((new_labels - block.labels) & -Int(label_marks != 0))
  (try u32.of(tree), try u32.of(labels))
}

pub fn Shortcut.empty() -> Shortcut {
  Shortcut { sizes: Sizes {}, blocks: [Block {}; block_count] }
}

// Any answer that it gives is the schedule's own.
pub spec fn Shortcut.agrees_with(self, schedule: PackedSchedule, levels: Levels) -> Bool {
  opaque

  every step in 0..0x1_0000 { agrees(@find(step), schedule.odds_for(levels.first + step)) }
}

pub spec fn agrees(found: (u32, u32)?, odds: PackedOdds) -> Bool {
  found is none or found == (odds.tree, odds.labels)
}

// This guesses at the sizes, and then keeps only the blocks that agree with the schedule.
pub fn Shortcut.new(schedule: PackedSchedule, levels: Levels) -> Shortcut {
  claim if schedule.divides(levels) { result.agrees_with(schedule, levels) }

  sizes = Sizes.guess(schedule)
  blocks = [
    sizes.try_block(schedule, levels.first) else Block {},
    sizes.try_block(schedule, levels.first + 64) else Block {},
  ]

  shortcut = Shortcut { sizes, blocks }
  proof if schedule.divides(levels) { blocks_make_a_shortcut(shortcut, schedule, levels) }
  shortcut
}

fn Sizes.guess(schedule: PackedSchedule) -> Sizes {
  var sizes = Sizes {}
  for index in 1..min(schedule.band_count(), 64 * block_count) {
    (before, after) = (schedule.odds(index - 1), schedule.odds(index))
    has_new_labels = after.labels != before.labels
    tree_end: Int = if has_new_labels { after.labels } else { after.tree }
    sizes.tree_size = u16.of(tree_end - before.tree) else continue
    sizes.labels_size = u16.of(after.tree - tree_end) else continue
    if has_new_labels { break }
  }

  sizes
}

fn Sizes.try_block(self, schedule: PackedSchedule, first_level: Int) -> Block? {
  claim if schedule.count() > 0 and schedule.is_in_order() and result is some(found) {
    @block_agrees(found, schedule, first_level, schedule.count())
  }

  start = schedule.index_at(first_level)
  var before = schedule.odds(start)
  var block = Block { tree: before.tree, labels: before.labels }
  spec is_sound = schedule.is_in_order()
  spec var marked = 0
  for index in start + 1..schedule.band_count() {
    invariant if is_sound { @block_agrees(block, schedule, first_level, index) }
    invariant marked == 0 or first_level + marked == schedule.start_of(index - 1)

    (offset, odds) = (schedule.first_level(index) - first_level, schedule.odds(index))
    if offset >= 64 { break }
    spec earlier = block
    block = block.with_marks(offset, odds.tree != before.tree, odds.labels != before.labels)
    if @last_pieces(block) != (odds.tree, odds.labels) { return none }
    prove every other in 0..64 {
      if is_sound {
        block.up_to(other) == if other < offset { earlier.up_to(other) } else { block }
      }
    } by {
      marks_change_only_later_levels(
        earlier,
        marked,
        offset,
        odds.tree != before.tree,
        odds.labels != before.labels,
        other,
      )
    }

    spec marked = offset
    before = odds
  }

  block
}

fn Block.with_marks(self, offset: Int, has_new_tree: Bool, has_new_labels: Bool) -> Block {
  require 0 <= offset < 64

  Block {
    ..self,
    tree_marks: @tree_marks | (u64(has_new_tree) << (63 - offset)),
    label_marks: @label_marks | (u64(has_new_labels) << (63 - offset)),
  }
}

// What a draw needs to know about its table. It's kept with the table's name, so that one wait for
// memory brings both.
pub data Card {
  table_id: u32 = 0,
  crown: u32 = 0,
  // This is where the unusual regions' shortcuts start in a list of them all.
  first_unusual: u32 = 0,
  unusual_regions: u64 = 0,
  usual: Shortcut = Shortcut.empty(),  // This is for the schedule that most regions have.
}

const max_regions = 64

// `classes` has the number of each region's schedule.
pub fn Card.new(
  table_id: u32,
  crown: u32,
  schedules: [PackedSchedule],
  classes: [Int],
  levels: Levels,
  edit unusual: List<Shortcut>,
) -> Card {
  claim result.table_id == table_id
    and result.crown == crown
    and (old unusual).is_prefix_of(unusual)
  claim every region, class in classes {
    if schedules.get(class) is some(schedule) and schedule.divides(levels) {
      result.agrees_with(region, unusual, schedule, levels)
    }
  }

  count = min(classes.size, max_regions)
  var counts = List.filled(schedules.size, 0)
  for class in classes[..count] { counts[class] += 1 }
  usual = counts.find_max_by(regions => regions) else return Card { table_id, crown }

  var card = Card {
    table_id,
    crown,
    first_unusual: u32(unusual.size),
    usual: Shortcut(schedules[usual], levels),
  }

  for region in 0..count {
    invariant (old unusual).is_prefix_of(unusual)
      and unusual.size == card.first_unusual + card.unusual_regions.count_ones()
    invariant region == max_regions or card.unusual_regions >> region == 0
    invariant every done in 0..region {
      if schedules.get(classes[done]) is some(schedule) and schedule.divides(levels) {
        card.agrees_with(done, unusual, schedule, levels)
      }
    }

    if classes[region] == usual { continue }
    proof marking_a_later_region(card.unusual_regions, region)
    card.unusual_regions |= u64(1) << region
    unusual.push(Shortcut(schedules[classes[region]], levels))
  }

  card
}

pub spec fn Card.agrees_with(
  self,
  region: Int,
  unusual: [Shortcut],
  schedule: PackedSchedule,
  levels: Levels,
) -> Bool {
  if not 0 <= region < max_regions { return region >= 0 }
  if bit(@unusual_regions, region) == 0 { return @usual.agrees_with(schedule, levels) }
  number = @first_unusual + earlier_regions(@unusual_regions, region).count_ones()
  number < unusual.size and unusual[number].agrees_with(schedule, levels)
}

pub inline fn Card.find(self, region: Int, step: Int, unusual: [Shortcut]) -> (u32, u32)? {
  if region >= max_regions { return none }
  if (@unusual_regions >> region) & 1 == 0 { return @usual.find(step) }
  unusual[@first_unusual + earlier_regions(@unusual_regions, region).count_ones()].find(step)
}

pub proof fn a_card_finds_the_place(
  card: Card,
  region: Int,
  level: Int,
  unusual: [Shortcut],
  schedule: PackedSchedule,
  levels: Levels,
) {
  require card.agrees_with(region, unusual, schedule, levels), levels.has(level)
  claim agrees(card.find(region, level - levels.first, unusual), schedule.odds_for(level))
}

inline fn earlier_regions(regions: u64, region: Int) -> u64 {
  require 0 <= region < max_regions

  regions & ((u64(1) << region) - 1)
}
