// Finds the leaves of a Knuth-Yao tree, which are the binary ones of its outcomes' chances.

import masks
import ./odds { Positive }

pub type Depth = Int where 0 <= it <= 64

// For each 64 outcomes, and each depth from 1, a word with a bit for those that have a leaf there.
// One value can be used for many trees in turn.
pub type Leaves { squares: List<[u64; 64]> = [], group_count: Size = 0 }
  where group_count <= squares.size

pub fn Leaves.new() -> Leaves { Leaves {} }

// Finds them down to `depth`, for the chances `ways[outcome] / total`. A chance of 1 needs depth 0.
pub simd fn Leaves.find(edit self, ways: [Int], total: Positive, depth: Depth) {
  @squares.grow_to(ways.size.ceil_div(64), [u64(0); 64])
  @group_count = ways.size.ceil_div(64)
  if depth == 0 { return }

  divisor = Divisor(total, depth)
  for group in 0..@group_count {
    var digits = [u64(0); 64]
    divisor.divide_all(ways.chunk_up_to(group, 64), edit digits)

    edit square = @squares[group]
    for byte in 0..depth.ceil_div(8) {
      var bytes = [u8(0); 64]
      for offset in 0..64 { bytes[offset] = u8.wrap(digits[offset] >> (56 - 8 * byte)) }
      for bit in 0..8 {
        square[8 * byte + bit] = masks.bitmask_x64(offset => bytes[offset] >= 0x80)
        for offset in 0..64 { bytes[offset] = bytes[offset] +% bytes[offset] }
      }
    }
  }
}

pub inline fn Leaves.word(self, depth: Int, group: Int) -> u64 { @squares[group][depth - 1] }

pub inline fn Leaves.all(self) -> [[u64; 64]] { @squares[..@group_count] }

// Returns the first 64 binary digits of ways / total.
pub fn binary_digits(ways: Int, total: Positive) -> u64 {
  require 0 <= ways < total
  claim result * total <= ways * (1 << 64) < (result + 1) * total

  u64(ways).div_wide(0, u64(total)).0
}

// Divides by multiplying, when only the first few digits are wanted.
type Divisor { total: Positive, shift: Int, reciprocal: u64, wanted: u64 } where 0 <= shift < 64

fn Divisor.new(total: Positive, depth: Depth) -> Divisor {
  shift = u64(total).leading_zeros()
  reciprocal = (u64.max_value() >> 1).div_wide(u64.max_value(), u64(total) << shift).0
  wanted = if depth == 0 { u64(0) } else { u64.max_value() <<% (64 - depth) }
  Divisor { total, shift, reciprocal, wanted }
}

// The wanted digits are those of `binary_digits`.
inline fn Divisor.digits(self, ways: Int) -> u64 {
  require 0 <= ways < @total

  // This is too low by 4 at most, so it will do unless adding 4 would carry into a wanted digit.
  estimate = (u64(ways) <<% @shift).mul_high(@reciprocal) <<% 1
  if (estimate ^ (estimate +% 4)) & @wanted == 0 { estimate } else { binary_digits(ways, @total) }
}

// An estimate from just the high halves of its factors is too low by less than this.
const rough_error: u64 = (1 << 34) + 8

// Does as `digits` for up to 64 numerators.
inline fn Divisor.divide_all(self, ways: [Int], edit digits: [u64; 64]) {
  require ways.size <= 64

  if @wanted.trailing_zeros() < 40 {
    for offset, count in ways { digits[offset] = @digits(count) }
    return
  }

  // Vectors can multiply halves, and for a tree's top those are nearly always enough.
  for offset, count in ways {
    high_half = u32.wrap((u64.wrap(count) <<% @shift) >> 32)
    digits[offset] = (u64(high_half) * u64(u32.wrap(@reciprocal >> 32))) <<% 1
  }

  var unsure = masks.bitmask_x64(at => (digits[at] ^ (digits[at] +% rough_error)) & @wanted != 0)
  while unsure != 0 {
    offset = masks.first_set_bit(unsure)
    digits[offset] = @digits(ways[offset])
    unsure = masks.clear_first_set_bit(unsure)
  }
}
