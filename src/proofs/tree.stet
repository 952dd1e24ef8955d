// Why a packed tree reads as the ideal one.

part of tree

proof fn row_is_all_there(top: Tree, depth: Depth) {
  require top.is_all_there(), 1 <= depth <= top_depth(top.size)
  claim counts_size <= row_start(top.size, depth, top.format)
  claim row_start(top.size, depth, top.format)
      + bitmap.packed_size(row_width(top.size, depth, top.format))
      + bitmap.slack
    <= top.bytes.size
  claim top.size <= 64 or row_start(top.size, depth, top.format) + 16 <= top.bytes.size
}

proof fn shifted_digits_fix_the_chance(ways: Positive, total: Positive, size: Width, digits: u64) {
  spec depth = stored_depth(total, size)

  require ways < total, size > 1, digits == digits_to(depth, ways, total)

  claim ways_from_digits(digits <<% (64 - depth), total) == ways

  exact = binary_digits(ways, total)
  leaves.dropping_digits(exact, ways, total, 64, depth)
  shifting_back_loses_little(exact, 64 - depth)
  stored_digits_fix_the_chance(ways, total, size, digits <<% (64 - depth))
}

proof fn shifting_back_loses_little(word: u64, shift: Int) {
  require 0 <= shift < 64
  claim 0 <= word - ((word >> shift) <<% shift) < 1 << shift by bits
}

pub proof fn series_ends_at_the_leaf(top: Tree, tree: IdealTree, depth: Int, position: Int) {
  require top.is_top_of(tree), 0 <= depth <= quick_depth, 0 <= position < 64
  claim if top.series_of(depth, position) is some(series) {
    tree.has_leaf(depth, series, position) and position < top.size
  }

  if top.size > 1 and depth > 0 {
    word = top.leaves_at(depth).word(0)
    bitmap.each_word_matches(top.leaves_at(depth), tree.leaves(depth), 0)
    bits.counting_a_match(word, tree.leaves(depth), 0, position)
    bits.masking_counts_the_low_ones(word, position)
    prove top.ended_by(depth - 1) >> (quick_depth - depth) == 2 * tree.ended(depth - 1)
  }
}

pub proof fn top_has_its_counts(top: Tree, tree: IdealTree) {
  require top.is_top_of(tree)
  claim tree.is_whole() and tree.ways.size == top.size and top.bytes.size >= counts_size
  claim if top.size == 1 {
    tree.has_leaf(0, 0, 0)
  } else {
    tree.ended(0) == 0 and top.ended_by(quick_depth) == tree.ended(quick_depth)
  }

  ideal.root_is_a_leaf_if_alone(tree)
}

proof fn top_has_the_row(top: Tree, tree: IdealTree, depth: Depth) {
  require top.is_top_of(tree), 1 <= depth <= top_depth(top.size)
  claim top.is_all_there() and top.leaves_at(depth).holds(tree.leaves(depth))
}

proof fn count_is_of_15_flips(top: Tree, tree: IdealTree, depth: Int) {
  require top.is_top_of(tree),
    top.size > 1,
    0 <= depth <= quick_depth,
    top.bytes.size >= counts_size
  claim top.bytes[..counts_size].load_le16(2 * depth)
    == tree.ended(depth) * (1 << (quick_depth - depth))
}

proof fn counts_give_the_rank(top: Tree, tree: IdealTree, all_flips: u64, depth: Int) {
  spec counts = top.bytes[..counts_size]
  spec flips = first_flips(all_flips, quick_depth)

  require top.is_top_of(tree), top.size > 1, top.bytes.size >= counts_size, 0 <= depth <= 16
  require every lane in 0..16 { (lane < depth) == (counts.load_le16(2 * lane) <= flips) }

  claim depth > 0
    and if depth > quick_depth {
      flips >= tree.ended(quick_depth)
    } else {
      rank = (flips - counts.load_le16(2 * depth - 2)) >> (quick_depth - depth)
      0 <= rank < tree.leaf_count(depth)
        and first_flips(all_flips, depth) == 2 * tree.ended(depth - 1) + rank
    }

  top_has_its_counts(top, tree)
  if depth <= quick_depth { count_is_of_15_flips(top, tree, depth) }
}

proof fn remainders_multiply(a: Int, b: Int, total: Int) {
  require a >= 0, b >= 0, total > 0
  claim a * (b % total) % total == a * b % total
}
