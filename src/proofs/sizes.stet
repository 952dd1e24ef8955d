// Where the leaves are in a tree of equal chances.

part of sizes

import ../bits { is_nth_one, ones_before }

proof fn depth_has_all_or_none(sizes: StackSizes, depth: Int, width: Int, node: Int) {
  spec own = tree_of(sizes)
  spec count = sizes.last - sizes.first + 1

  require depth >= 0, width == (1 << depth) % (2 * count)

  claim own.leaf_count(depth) == if width >= count { count } else { 0 }
  claim if width >= count and 0 <= node < count { is_nth_one(own.leaves(depth), node, node) }
  claim (1 << (depth + 1)) % (2 * count) == 2 * (width - own.leaf_count(depth))

  last_digit(1 << depth, count)
  equal_digits_add_up(own.leaves(depth), Int(width >= count), count)

  // Each smaller size has a leaf before this one, so a leaf's place is its size's.
  if 0 <= node < count {
    equal_digits_add_up(own.leaves(depth), Int(width >= count), node)
  }
}

proof fn last_digit(number: Int, count: Int) {
  spec left = number % (2 * count)

  require number >= 0, count > 0

  claim number / count % 2 == Int(left >= count)
  claim 2 * number % (2 * count) == 2 * (if left >= count { left - count } else { left })
}

proof fn equal_digits_add_up(row: [Int], digit: Int, end: Int) {
  require 0 <= digit <= 1, 0 <= end <= row.size, every own in row { own == digit }
  claim ones_before(row, end) == digit * end

  if end > 0 { equal_digits_add_up(row, digit, end - 1) }
}
