// Why a packed tree reads as the ideal one.

part of tree

proof fn row_is_all_there(top: Tree, depth: Depth) {
  require top.is_all_there(), 1 <= depth <= top_depth(top.size)
  claim counts_size <= row_start(top.size, depth, top.format)
  claim row_start(top.size, depth, top.format)
      + bitmap.packed_size(row_width(top.size, depth, top.format))
      + bitmap.slack
    <= top.bytes.size
  claim top.size <= 64 or row_start(top.size, depth, top.format) + 16 <= top.bytes.size

  row_size = bitmap.packed_size(top.size)
  prove depth * row_size <= top_depth(top.size) * row_size
  prove 7 * row_size <= top_depth(top.size) * row_size
}

proof fn shifted_digits_fix_the_chance(ways: Positive, total: Positive, size: Width, digits: u64) {
  spec depth = stored_depth(total, size)

  require ways < total, size > 1, digits == digits_to(depth, ways, total)

  claim ways_from_digits(digits <<% (64 - depth), total) == ways

  exact = binary_digits(ways, total)
  prove exact == digits_to(64, ways, total)
  leaves.dropping_digits(exact, ways, total, 64, depth)
  shifting_back_loses_little(exact, 64 - depth)
  stored_digits_fix_the_chance(ways, total, size, digits <<% (64 - depth))
}

proof fn shifting_back_loses_little(word: u64, shift: Int) {
  require 0 <= shift < 64
  claim 0 <= word - ((word >> shift) <<% shift) < 1 << shift by bits
}

pub proof fn series_ends_at_the_leaf(top: Tree, tree: IdealTree, depth: Int, position: Int) {
  require top.is_top_of(tree), 0 <= depth <= quick_depth, 0 <= position < 64
  claim if top.series_of(depth, position) is some(series) {
    tree.has_leaf(depth, series, position) and position < top.size
  }

  unfold top.is_top_of(tree)
  ideal.root_is_a_leaf_if_alone(tree)
  if top.size > 1 and depth > 0 {
    row_is_all_there(top, depth)
    word = top.leaves_at(depth).word(0)
    bitmap.each_word_matches(top.leaves_at(depth), tree.leaves(depth), 0)
    prove bits.bit(word, position) == bits.digit_at(tree.leaves(depth), position)
    bits.counting_a_match(word, tree.leaves(depth), 0, position)
    bits.masking_counts_the_low_ones(word, position)
    prove top.ended_by(depth - 1) >> (quick_depth - depth) == 2 * tree.ended(depth - 1) by {
      cases depth
    }
  }
}
