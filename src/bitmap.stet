// A packed row of bits, which can count its ones and find the nth of them without reading them all.
//
//   4 bytes each   for each block of 512 bits after the first, the number of ones before it
//   the rest       the bits, lowest first, padded with zeros to a whole byte

part proofs/bitmap

import ./bits { bit, digit_at, is_nth_one, ones_below }

const block_words = 8

// Bits are read a word at a time, so this many bytes have to follow a row. Their values don't
// matter.
pub const slack = 8

// The number of bits in a row.
pub type Width = Int where 1 <= it <= 0xffff_ffff

// The row is at the start of `bytes`.
pub data Bitmap { bytes: [u8], width: Width }

pub fn packed_size(width: Width) -> Size { 4 * last_block(width) + (width + 7) / 8 }

// Says whether a row is just its bits, with no counts before them.
pub fn is_plain(width: Width) -> Bool { last_block(width) == 0 }

fn last_block(width: Width) -> Size { (width - 1) / (64 * block_words) }

// Writes a row at the start of `output`, given a function that returns each 64 of its bits. It may
// overwrite the slack with zeros.
pub inline fn write(edit output: [u8], width: Width, word_at: fn(Int) -> u64) {
  var ones = 0
  for block in 0..last_block(width) {
    for index in 0..block_words { ones += word_at(block * block_words + index).count_ones() }

    output.store_le32(4 * block, u32(ones))
  }

  for index in 0..width.ceil_div(64) {
    output.store_le64(4 * last_block(width) + 8 * index, word_at(index))
  }
}

// Says whether these are the bits and the counts of a row, which has no ones past the width.
pub spec fn Bitmap.holds(self, row: [Int]) -> Bool {
  opaque

  @is_all_there()
    and (every position in @width..row.size { digit_at(row, position) == 0 })
    and (every index in 0..(@width + 63) / 64 { @has_word_of(row, index) })
    and every block in 0..last_block(@width) + 1 {
      @ones_before(block) == bits.ones_before(row, 512 * block)
    }
}

pub spec fn Bitmap.is_all_there(self) -> Bool { packed_size(@width) + slack <= @bytes.size }

spec fn Bitmap.has_word_of(self, row: [Int], index: Int) -> Bool {
  require @is_all_there(), 0 <= 64 * index < @width

  bits.matches(@unmasked_word(index), row, 64 * index, min(64, @width - 64 * index))
}

// Says whether this is just what `write` makes of one of the words in each square.
pub inline fn Bitmap.has_words(
  self,
  squares: [[u64; 64]],
  number: Int,
  row: ProofOnly<List<Int>>,
) -> Bool {
  spec are_of_row = @is_all_there()
    and max(row.size, @width) <= 64 * squares.size
    and every index, square in squares { bits.matches(square[number], row, 64 * index, 64) }

  require 0 <= number < 64
  claim if result and are_of_row { @holds(row) }

  for index, square in squares {
    if @word_or_zero(index) != square[number] { return false }
  }

  var ones = 0
  for index in 0..last_block(@width) * block_words {
    invariant if are_of_row { ones == bits.ones_before(row, 64 * index) }
    invariant if are_of_row {
      every block in 0..index / block_words + 1 {
        @ones_before(block) == bits.ones_before(row, 512 * block)
      }
    }

    proof if are_of_row { bits.counting_a_word(squares[index][number], row, index) }
    ones += squares[index][number].count_ones()
    if (index + 1) % block_words == 0 and @ones_before((index + 1) / block_words) != ones {
      return false
    }
  }

  proof if are_of_row { same_words_hold_the_row(self, row, squares.size) }
  @width % 8 == 0 or @bytes[packed_size(@width) - 1] >> (@width % 8) == 0
}

pub fn Bitmap.count_ones(self, row: ProofOnly<List<Int>>) -> Int {
  proved require @holds(row)
  claim never panics
  claim result == bits.ones_before(row, row.size)

  block = last_block(@width)
  var ones = @ones_before(block)
  for index in block * block_words..@width.ceil_div(64) {
    invariant ones == bits.ones_before(row, 64 * index)

    proof masked_word_counts(self, row, index)
    ones += @word(index).count_ones()
  }

  ones
}

// Returns the position of the one that has `rank` ones before it.
pub inline fn Bitmap.select(self, rank: Int, row: ProofOnly<List<Int>>) -> Int {
  proved require @holds(row), 0 <= rank < bits.ones_before(row, row.size)
  claim never panics
  claim is_nth_one(row, rank, result)

  // Whatever lies past the row's end comes after that one, so it needn't be masked.
  if @width <= 64 {
    proof one_is_in_this_word(self, row, 0, rank)
    return select_in_word(@bytes.load_le64(0), rank)
  }

  if @width <= 128 { return select_in_pair(@bytes, rank, proof_only(@width), row) }
  @select_wide(rank, row)
}

// This is `select` for a row of up to 128 bits, which has 16 bytes that can be read.
pub inline fn select_in_pair(
  bytes: [u8],
  rank: Int,
  width: ProofOnly<Width>,
  row: ProofOnly<List<Int>>,
) -> Int {
  spec pair = Bitmap { bytes, width }

  require bytes.size >= 16
  proved require width <= 128, pair.holds(row), 0 <= rank < bits.ones_before(row, row.size)
  claim never panics
  claim is_nth_one(row, rank, result)

  proof {
    all_ones_are_inside(pair, row)
    if width > 64 { whole_word_counts(pair, row, 0) }
    one_is_in_this_word(pair, row, Int(width > 64 and bits.ones_before(row, 64) <= rank), rank)
  }

  ones = bytes.load_le64(0).count_ones()
  index = Int(ones <= rank)
  prove ones & -index == if index == 1 { ones } else { 0 }
  64 * index + select_in_word(bytes.load_le64(8 * index), rank - (ones & -index))
}

inline fn Bitmap.select_wide(self, rank: Int, row: ProofOnly<List<Int>>) -> Int {
  proved require @holds(row), 0 <= rank < bits.ones_before(row, row.size)
  claim never panics
  claim is_nth_one(row, rank, result)

  proof all_ones_are_inside(self, row)
  var block = 0, candidates = last_block(@width) + 1
  while candidates > 1 {
    invariant block >= 0 and candidates >= 1 and block + candidates <= last_block(@width) + 1
    invariant bits.ones_before(row, 512 * block)
      <= rank
      < bits.ones_before(row, min(512 * (block + candidates), @width))

    half = candidates / 2
    block += half * Int(@ones_before(block + half) <= rank)
    candidates -= half
  }

  // Reading all of the block is quicker than stopping at the right word, which can't be predicted.
  rank_in_block = rank - @ones_before(block)
  first = block * block_words
  last = min(first + block_words - 1, (@width - 1) / 64)
  spec base = bits.ones_before(row, 64 * first)
  var index = first, ones = 0, skipped = 0
  for earlier in first..last {
    invariant first <= index <= earlier and 0 <= skipped <= min(ones, rank_in_block)
    invariant base + ones == bits.ones_before(row, 64 * earlier)
    invariant base + skipped == bits.ones_before(row, 64 * index)
    invariant index == earlier
      or (rank_in_block < ones and rank < bits.ones_before(row, 64 * index + 64))

    proof whole_word_counts(self, row, earlier)
    ones += @unmasked_word(earlier).count_ones()
    is_passed = Int(ones <= rank_in_block)
    prove ones & -is_passed == if is_passed == 1 { ones } else { 0 }
    index += is_passed
    skipped = max(skipped, ones & -is_passed)
  }

  proof one_is_in_this_word(self, row, index, rank)
  64 * index + select_in_word(@unmasked_word(index), rank_in_block - skipped)
}

// Returns 64 of the bits, with zeros for any that are past the row's end.
pub fn Bitmap.word(self, index: Int) -> u64 {
  require 0 <= 64 * index < @width

  @unmasked_word(index) & (u64.max_value() >> max(64 * (index + 1) - @width, 0))
}

pub inline fn Bitmap.word_or_zero(self, index: Int) -> u64 {
  if 0 <= index <= (@width - 1) / 64 { @word(index) } else { 0 }
}

fn Bitmap.unmasked_word(self, index: Int) -> u64 {
  @bytes.load_le64(4 * last_block(@width) + 8 * index)
}

fn Bitmap.ones_before(self, block: Int) -> Int {
  if block == 0 { 0 } else { @bytes.load_le32(4 * (block - 1)) }
}

const each_byte: u64 = 0x0101_0101_0101_0101
const high_bits: u64 = 0x8080_8080_8080_8080

// Finds the right byte by comparing `rank` with all eight running counts at once, and then looks up
// the bit, so there's no branch to mispredict (Vigna, "Broadword implementation of rank/select").
inline fn select_in_word(word: u64, rank: Int) -> Int {
  require 0 <= rank < 64
  proved require rank < word.count_ones()
  claim never panics
  claim 0 <= result < 64 and bit(word, result) == 1 and ones_below(word, result) == rank

  running = running_counts(word)
  byte = count_passed(running, rank)
  start = 8 * byte
  left = rank - Int(((running <<% 8) >> start) & 0xff)
  proof shifting_gives_the_byte_before(running, byte)
  proof counting_into_a_byte(word, byte, 8)
  offset = select_in_byte((word >> start) & 0xff, left)
  proof counting_into_a_byte(word, byte, offset)
  start + offset
}

// Each byte of the result counts the word's ones up to the end of that byte.
inline fn running_counts(word: u64) -> u64 {
  claim never panics
  claim every byte in 0..8 { byte_of(result, byte) == ones_below(word, 8 * byte + 8) }
  claim every byte in 0..7 { byte_of(result, byte) <= byte_of(result, byte + 1) }

  counts = byte_counts(word)

  counts *% each_byte
}

inline fn byte_counts(word: u64) -> u64 {
  claim every byte in 0..8 {
    byte_of(result, byte) == byte_of(word, byte).count_ones() and byte_of(result, byte) <= 8
  } by bits

  pairs = word -% ((word >> 1) & 0x5555_5555_5555_5555)
  nibbles = (pairs & 0x3333_3333_3333_3333) +% ((pairs >> 2) & 0x3333_3333_3333_3333)
  (nibbles +% (nibbles >> 4)) & 0x0f0f_0f0f_0f0f_0f0f
}

// Returns how many of the running counts are at most `rank`.
inline fn count_passed(running: u64, rank: Int) -> Int {
  require 0 <= rank < 64
  proved require rank < byte_of(running, 7) <= 64,
    every byte in 0..7 { byte_of(running, byte) <= byte_of(running, byte + 1) }
  claim never panics
  claim 0 <= result < 8
    and every byte in 0..8 { (byte < result) == (byte_of(running, byte) <= rank) } by bits

  ((((u64(rank) *% each_byte) | high_bits) -% running) & high_bits).count_ones()
}

inline fn select_in_byte(byte: u64, rank: Int) -> Int {
  proved require byte < 256, 0 <= rank < ones_below(byte, 8)
  claim never panics
  claim 0 <= result < 8 and bit(byte, result) == 1 and ones_below(byte, result) == rank

  proof table_has_the_ones(byte, rank)
  table_entry(u8.wrap(byte), rank)
}

inline fn table_entry(byte: u8, rank: Int) -> u32 { (ones_in_byte[byte] >> (4 * rank)) & 7 }

// For each value of a byte, the positions of its ones, in four bits each.
const ones_in_byte = list_ones_in_bytes()

fn list_ones_in_bytes() -> [u32; 256] {
  var positions = [u32(0); 256]
  for byte in 0..256 {
    var rest = u8(byte)
    for rank in 0..u8(byte).count_ones() {
      positions[byte] |= u32(rest.trailing_zeros()) << (4 * rank)
      rest &= rest - 1
    }
  }

  positions
}

// Flips a square of bits over, so that bit j of word i becomes bit i of word j.
pub fn transpose(edit square: [u64; 64]) {
  swap_corners(edit square, 32, 0x0000_0000_ffff_ffff)
  swap_corners(edit square, 16, 0x0000_ffff_0000_ffff)
  swap_corners(edit square, 8, 0x00ff_00ff_00ff_00ff)
  swap_corners(edit square, 4, 0x0f0f_0f0f_0f0f_0f0f)
  swap_corners(edit square, 2, 0x3333_3333_3333_3333)
  swap_corners(edit square, 1, 0x5555_5555_5555_5555)
}

// In each tile whose side is twice `side`, swaps the two quarters that are off the diagonal.
inline fn swap_corners(edit square: [u64; 64], side: Int, low_columns: u64) {
  for tile in 0..32 / side {
    for row in 2 * side * tile..2 * side * tile + side {
      difference = ((square[row] >> side) ^ square[row + side]) & low_columns
      square[row] ^= difference <<% side
      square[row + side] ^= difference
    }
  }
}
