// Why checking a shortcut at the start of each band is enough.

part of shortcuts

// The block gives the schedule's answers, if that were to end before the band `end`.
spec fn Sizes.block_agrees(
  self,
  block: Block,
  schedule: PackedSchedule,
  first_level: Int,
  end: Int,
) -> Bool {
  every offset in 0..64 {
    agrees(
      @last_pieces(block.up_to(offset)),
      schedule.odds_of(min(schedule.band_for(first_level + offset), end - 1)),
    )
  }
}

proof fn marks_change_only_later_levels(
  block: Block,
  marked: Int,
  offset: Int,
  has_new_tree: Bool,
  has_new_labels: Bool,
  other: Int,
) {
  spec later = block.with_marks(offset, has_new_tree, has_new_labels)

  require 0 <= marked < offset < 64, 0 <= other < 64, block.up_to(marked) == block

  claim later.up_to(other) == if other < offset { block.up_to(other) } else { later }

  one_more_mark(block.tree_marks, marked, offset, has_new_tree, other)
  one_more_mark(block.label_marks, marked, offset, has_new_labels, other)
}

proof fn one_more_mark(marks: u64, marked: Int, offset: Int, is_new: Bool, other: Int) {
  spec later = marks | (u64(is_new) <<% (63 - offset))
  spec passed = u64.max_value() <<% (63 - other)

  require 0 <= marked < offset < 64,
    0 <= other < 64,
    marks & (u64.max_value() <<% (63 - marked)) == marks

  claim later & passed == if other < offset { marks & passed } else { later } by bits
}

proof fn blocks_make_a_shortcut(shortcut: Shortcut, schedule: PackedSchedule, levels: Levels) {
  require schedule.count() > 0
  require every number, block in shortcut.blocks {
    block.tree == 0
      or shortcut.sizes.block_agrees(block, schedule, levels.first + 64 * number, schedule.count())
  }

  claim shortcut.agrees_with(schedule, levels)

  prove every step in 0..0x1_0000 {
    agrees(shortcut.find(step), schedule.odds_for(levels.first + step))
  } by {
    prove step == 64 * (step >> 6) + (step & 63)
  }
}

proof fn marking_a_later_region(regions: u64, region: Int) {
  spec marked = regions | (u64(1) <<% region)

  require 0 <= region < max_regions, regions >> region == 0

  claim bit(marked, region) == 1 and earlier_regions(marked, region) == regions by bits
  claim every other in 0..64 {
    other >= region
      or (bit(marked, other) == bit(regions, other)
        and earlier_regions(marked, other) == earlier_regions(regions, other))
  } by bits

  claim marked.count_ones() == regions.count_ones() + 1 by { cases region }
}
