// Finds the leaves of a Knuth-Yao tree, which are the binary ones of its outcomes' chances.

part proofs/leaves

import masks
import ./bits { bit }
import ./ideal { IdealTree, digits_to }
import ./odds { Positive }

pub type Depth = Int where 0 <= it <= 64

// For each 64 outcomes, and each depth from 1, a word with a bit for those that have a leaf there.
// One value can be used for many trees in turn.
pub type Leaves { squares: List<[u64; 64]> = [], group_count: Size = 0 }
  where group_count <= squares.size

pub fn Leaves.new() -> Leaves { Leaves {} }

// Says whether these are an ideal tree's leaves, down to some depth.
pub spec fn Leaves.are_of(self, tree: IdealTree, last_depth: Int) -> Bool {
  @group_count == (tree.ways.size + 63) / 64
    and every group in 0..@group_count { is_square_of(@squares[group], tree, group, last_depth) }
}

spec fn is_square_of(square: [u64; 64], tree: IdealTree, group: Int, last_depth: Int) -> Bool {
  every depth in 1..min(last_depth, 64) + 1 {
    bits.matches(square[depth - 1], tree.leaves(depth), 64 * group, 64)
  }
}

// Finds them down to `depth`, for the chances `ways[outcome] / total`. A chance of 1 needs depth 0.
pub simd fn Leaves.find(edit self, ways: [Int], total: Positive, depth: Depth) {
  spec tree = IdealTree { ways, total }
  spec are_below_one = every count in ways { 0 <= count < total }

  claim if depth == 0 or are_below_one { @are_of(tree, depth) }

  @squares.grow_to(ways.size.ceil_div(64), [u64(0); 64])
  @group_count = ways.size.ceil_div(64)
  if depth == 0 { return }

  divisor = Divisor(total, depth)
  for group in 0..@group_count {
    invariant if are_below_one {
      every done in 0..group { is_square_of(@squares[done], tree, done, depth) }
    }

    var digits = [u64(0); 64]
    divisor.divide_all(ways.chunk_up_to(group, 64), edit digits)
    list_by_depth(digits, depth, edit @squares[group])
    proof if are_below_one {
      digits_make_a_square(
        divisor,
        tree,
        group,
        ways.chunk_up_to(group, 64),
        digits,
        @squares[group],
      )
    }
  }
}

inline fn list_by_depth(digits: [u64; 64], depth: Depth, edit square: [u64; 64]) {
  claim every above in 0..depth { has_digit(square[above], digits, above) }

  for byte in 0..depth.ceil_div(8) {
    var bytes = [u8(0); 64]
    for offset in 0..64 { bytes[offset] = u8.wrap(digits[offset] >> (56 - 8 * byte)) }
    for shift in 0..8 {
      invariant every above in 0..8 * byte + shift { has_digit(square[above], digits, above) }
      invariant every offset in 0..64 { bytes[offset] == shifted_byte(digits[offset], byte, shift) }

      square[8 * byte + shift] = high_bits(bytes)
      proof high_bits_are_a_digit(square[8 * byte + shift], digits, byte, shift)
      double(edit bytes)
    }
  }
}

inline fn high_bits(bytes: [u8; 64]) -> u64 {
  claim every offset in 0..64 { bit(result, offset) == Int(bytes[offset] >= 0x80) }

  masks.bitmask_x64(offset => bytes[offset] >= 0x80)
}

inline fn double(edit bytes: [u8; 64]) {
  claim every offset in 0..64 { bytes[offset] == (old bytes)[offset] +% (old bytes)[offset] }

  for offset in 0..64 { bytes[offset] = bytes[offset] +% bytes[offset] }
}

pub inline fn Leaves.word(self, depth: Int, group: Int) -> u64 { @squares[group][depth - 1] }

pub inline fn Leaves.count_at(self, depth: Int, tree: ProofOnly<IdealTree>) -> Int {
  require 1 <= depth <= 64
  claim if @are_of(tree, depth) { result == tree.leaf_count(depth) }

  var count = 0
  for group, square in @all() {
    invariant if @are_of(tree, depth) { count == bits.ones_before(tree.leaves(depth), 64 * group) }

    proof if @are_of(tree, depth) {
      bits.counting_a_word(square[depth - 1], tree.leaves(depth), group)
    }

    count += square[depth - 1].count_ones()
  }

  count
}

pub inline fn Leaves.all(self) -> [[u64; 64]] { @squares[..@group_count] }

// Returns the first 64 binary digits of ways / total.
pub fn binary_digits(ways: Int, total: Positive) -> u64 {
  require 0 <= ways < total
  claim result * total <= ways * (1 << 64) < (result + 1) * total

  u64(ways).div_wide(0, u64(total)).0
}

// Divides by multiplying, when only the first few digits are wanted.
type Divisor { total: Positive, depth: Depth, shift: Int, reciprocal: u64, wanted: u64 }
  where 0 <= shift < 64
  claim @depth == 0 or @wanted == u64.max_value() <<% (64 - @depth)
  claim 1 << 63 <= @total * (1 << @shift) < 1 << 64
  claim @reciprocal == ((1 << 127) - 1) / (@total * (1 << @shift))

fn Divisor.new(total: Positive, depth: Depth) -> Divisor {
  claim result.total == total and result.depth == depth

  shift = u64(total).leading_zeros()
  reciprocal = (u64.max_value() >> 1).div_wide(u64.max_value(), u64(total) << shift).0
  wanted = if depth == 0 { u64(0) } else { u64.max_value() <<% (64 - depth) }
  Divisor { total, depth, shift, reciprocal, wanted }
}

// The wanted digits are those of `ways / total`.
spec fn Divisor.gives(self, digits: u64, ways: Int) -> Bool {
  @depth == 0 or digits >> (64 - @depth) == digits_to(@depth, ways, @total)
}

inline fn Divisor.digits(self, ways: Int) -> u64 {
  require 0 <= ways < @total
  claim @gives(result, ways)

  estimate = (u64(ways) <<% @shift).mul_high(@reciprocal) <<% 1
  proof estimate_is_close(self, ways)

  // The estimate is too low by 4 at most.
  proof close_digits_will_do(self, ways, estimate, 4)
  if @is_sure(estimate, 4) { return estimate }

  exact = binary_digits(ways, @total)
  proof close_digits_will_do(self, ways, exact, 0)
  exact
}

// An estimate that's a little too low will do, unless its error could carry into a wanted digit.
inline fn Divisor.is_sure(self, estimate: u64, error: u64) -> Bool {
  (estimate ^ (estimate +% error)) & @wanted == 0
}

// An estimate from just the high halves of its factors is too low by less than this.
const rough_error: u64 = (1 << 34) + 8

inline fn Divisor.rough_digits(self, ways: Int) -> u64 {
  high_half = u32.wrap((u64.wrap(ways) <<% @shift) >> 32)
  (u64(high_half) * u64(u32.wrap(@reciprocal >> 32))) <<% 1
}

// Does as `digits` for up to 64 numerators.
inline fn Divisor.divide_all(self, ways: [Int], edit digits: [u64; 64]) {
  require ways.size <= 64
  claim every offset, count in ways {
    if 0 <= count < @total { @gives(digits[offset], count) }
  }

  claim every offset in ways.size..64 { digits[offset] == (old digits)[offset] }

  if @depth > 24 {
    for offset, count in ways { digits[offset] = @digits(count) }

    return
  }

  // Vectors can multiply halves, and for a tree's top those are nearly always enough.
  for offset, count in ways { digits[offset] = @rough_digits(count) }

  var unsure = masks.bitmask_x64(at => not @is_sure(digits[at], rough_error))
  prove every at, count in ways {
    if 0 <= count < @total and bit(unsure, at) == 0 { @gives(digits[at], count) }
  } by {
    rough_estimate_is_close(self, count)
    close_digits_will_do(self, count, digits[at], rough_error)
  }

  while unsure != 0 {
    invariant every at, count in ways {
      if 0 <= count < @total and bit(unsure, at) == 0 { @gives(digits[at], count) }
    }

    offset = masks.first_set_bit(unsure)
    digits[offset] = @digits(ways[offset])
    unsure = masks.clear_first_set_bit(unsure)
  }
}
