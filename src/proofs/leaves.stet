// Why multiplying by a reciprocal gives the digits that dividing would.

part of leaves

// `exact` is the first 64 digits of ways / total, where the total has been scaled to 64 bits.
proof fn product_is_close(ways: Int, total: Int, reciprocal: Int, exact: Int) {
  require 0 <= ways < total < 1 << 64, reciprocal == ((1 << 127) - 1) / total
  require exact * total <= ways * (1 << 64) < (exact + 1) * total
  claim (exact - 2) * (1 << 63) <= ways * reciprocal < (exact + 1) * (1 << 63)
  claim 0 <= exact < 1 << 64

  prove ways * ((1 << 127) - total) <= ways * reciprocal * total <= ways * (1 << 127)
  prove ways * reciprocal * total < (exact + 1) * (1 << 63) * total
}

proof fn scaled_product_is_close(divisor: Divisor, ways: Int) {
  spec exact = digits_to(64, ways, divisor.total)

  require 0 <= ways < divisor.total

  claim (exact - 2) * (1 << 63)
    <= (u64(ways) <<% divisor.shift) * divisor.reciprocal
    < (exact + 1) * (1 << 63)
  claim exact < 1 << 64

  scale = 1 << divisor.shift
  product_is_close(ways * scale, divisor.total * scale, divisor.reciprocal, exact)
}

proof fn estimate_is_close(divisor: Divisor, ways: Int) {
  require 0 <= ways < divisor.total
  claim 0
    <= digits_to(64, ways, divisor.total)
      - ((u64(ways) <<% divisor.shift).mul_high(divisor.reciprocal) <<% 1)
    <= 4

  scaled_product_is_close(divisor, ways)
}

proof fn rough_estimate_is_close(divisor: Divisor, ways: Int) {
  require 0 <= ways < divisor.total
  claim 0 <= digits_to(64, ways, divisor.total) - divisor.rough_digits(ways) <= rough_error

  scaled_product_is_close(divisor, ways)
  high_halves_are_close(u64(ways) <<% divisor.shift, divisor.reciprocal)
}

proof fn high_halves_are_close(a: u64, b: u64) {
  claim 0 <= a * b - (a >> 32) * (b >> 32) * (1 << 64) < 1 << 97
}

proof fn no_carry_no_change(estimate: u64, error: u64, exact: u64, dropped: Int) {
  require 0 <= dropped < 64, error < 1 << 63, estimate <= exact <= estimate + error
  require (estimate ^ (estimate +% error)) & (u64.max_value() <<% dropped) == 0
  claim estimate >> dropped == exact >> dropped by bits
}

// Dropping the last of some digits leaves the first.
pub proof fn dropping_digits(digits: u64, ways: Int, total: Int, depth: Int, less: Int) {
  require 0 <= ways < total, 0 < less <= depth <= 64
  require digits >> (64 - depth) == digits_to(depth, ways, total)
  decreases depth - less
  claim digits >> (64 - less) == digits_to(less, ways, total)
  claim bit(digits, 64 - less) == digits_to(less, ways, total) % 2

  if less < depth {
    dropping_digits(digits, ways, total, depth, less + 1)
    ideal.digits_grow_by_one(less + 1, ways, total)
    shifting_once_more(digits, 63 - less)
  }
}

pub proof fn shifting_once_more(word: u64, shift: Int) {
  require 0 <= shift < 63
  claim word >> (shift + 1) == (word >> shift) / 2 by bits
}

proof fn close_digits_will_do(divisor: Divisor, ways: Int, estimate: u64, error: u64) {
  spec exact = digits_to(64, ways, divisor.total)

  require 0 <= ways < divisor.total, 0 <= exact - estimate <= error < 1 << 63

  claim if error == 0 or divisor.is_sure(estimate, error) { divisor.gives(estimate, ways) }

  if divisor.depth > 0 {
    dropping_digits(u64(exact), ways, divisor.total, 64, divisor.depth)
    if divisor.is_sure(estimate, error) {
      no_carry_no_change(estimate, error, u64(exact), 64 - divisor.depth)
    }
  }
}

// The word has, for each outcome, the digit that comes after `above` others.
spec fn has_digit(word: u64, digits: [u64; 64], above: Int) -> Bool {
  opaque

  every offset in 0..64 { bit(word, offset) == bit(digits[offset], 63 - above) }
}

spec fn shifted_byte(digits: u64, byte: Int, shift: Int) -> u8 {
  require 0 <= byte < 8

  if shift <= 0 { return u8.wrap(digits >> (56 - 8 * byte)) }
  shifted_byte(digits, byte, shift - 1) +% shifted_byte(digits, byte, shift - 1)
}

proof fn doubling_shifts(digits: u64, byte: Int, shift: Int) {
  require 0 <= byte < 8, 0 <= shift < 8
  claim shifted_byte(digits, byte, shift) == u8.wrap(digits >> (56 - 8 * byte)) <<% shift
  claim Int(u8.wrap(digits >> (56 - 8 * byte)) <<% shift >= 0x80)
    == bit(digits, 63 - 8 * byte - shift) by bits

  if shift > 0 { doubling_shifts(digits, byte, shift - 1) }
}

proof fn high_bits_are_a_digit(word: u64, digits: [u64; 64], byte: Int, shift: Int) {
  require 0 <= byte < 8, 0 <= shift < 8
  require every offset in 0..64 {
    bit(word, offset) == Int(shifted_byte(digits[offset], byte, shift) >= 0x80)
  }

  claim has_digit(word, digits, 8 * byte + shift)

  prove every offset in 0..64 {
    bit(word, offset) == bit(digits[offset], 63 - 8 * byte - shift)
  } by {
    doubling_shifts(digits[offset], byte, shift)
  }
}

proof fn digits_make_a_square(
  divisor: Divisor,
  tree: IdealTree,
  group: Int,
  ways: [Int],
  digits: [u64; 64],
  square: [u64; 64],
) {
  require 0 <= 64 * group < tree.ways.size, tree.total == divisor.total
  require ways == tree.ways[64 * group..min(64 * group + 64, tree.ways.size)]
  require every offset, count in ways {
    0 <= count < tree.total and divisor.gives(digits[offset], count)
  }

  require every offset in ways.size..64 { digits[offset] == 0 }
  require every above in 0..divisor.depth { has_digit(square[above], digits, above) }
  claim is_square_of(square, tree, group, divisor.depth)

  prove every depth in 1..divisor.depth + 1 {
    every offset in 0..64 {
      bit(square[depth - 1], offset) == bits.digit_at(tree.leaves(depth), 64 * group + offset)
    }
  } by {
    if offset < ways.size {
      dropping_digits(digits[offset], ways[offset], tree.total, divisor.depth, depth)
    }
  }
}
