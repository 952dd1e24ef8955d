// Why a packed tree reads as the ideal one.

part of tree

proof fn row_is_all_there(top: Tree, depth: Depth) {
  require top.is_all_there(), 1 <= depth <= top_depth(top.size)
  claim counts_size <= row_start(top.size, depth, top.format)
  claim row_start(top.size, depth, top.format)
      + bitmap.packed_size(row_width(top.size, depth, top.format))
      + bitmap.slack
    <= top.bytes.size
  claim top.size <= 64 or row_start(top.size, depth, top.format) + 16 <= top.bytes.size

  row_size = bitmap.packed_size(top.size)
  prove depth * row_size <= top_depth(top.size) * row_size
  prove 7 * row_size <= top_depth(top.size) * row_size
}

proof fn shifted_digits_fix_the_chance(ways: Positive, total: Positive, size: Width, digits: u64) {
  spec depth = stored_depth(total, size)

  require ways < total, size > 1, digits == digits_to(depth, ways, total)

  claim ways_from_digits(digits <<% (64 - depth), total) == ways

  exact = binary_digits(ways, total)
  prove exact == digits_to(64, ways, total)
  leaves.dropping_digits(exact, ways, total, 64, depth)
  shifting_back_loses_little(exact, 64 - depth)
  stored_digits_fix_the_chance(ways, total, size, digits <<% (64 - depth))
}

proof fn shifting_back_loses_little(word: u64, shift: Int) {
  require 0 <= shift < 64
  claim 0 <= word - ((word >> shift) <<% shift) < 1 << shift by bits
}
