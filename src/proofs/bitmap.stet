// Why counting by blocks, words and bytes finds the right one.

part of bitmap

spec fn byte_of(word: u64, byte: Int) -> u64 {
  require 0 <= byte < 8

  (word >> (8 * byte)) & 0xff
}

proof fn shifting_gives_the_byte_before(word: u64, byte: Int) {
  require 0 <= byte < 8
  claim byte_of(word <<% 8, byte) == if byte == 0 { 0 } else { byte_of(word, byte - 1) } by bits
}

proof fn counting_into_a_byte(word: u64, byte: Int, end: Int) {
  require 0 <= byte < 8, 0 <= end <= 8
  claim ones_below(word, 8 * byte + end)
    == ones_below(word, 8 * byte) + ones_below(byte_of(word, byte), end)
  claim end == 8 or bit(word, 8 * byte + end) == bit(byte_of(word, byte), end) by bits

  if end > 0 { counting_into_a_byte(word, byte, end - 1) }
}

proof fn table_has_the_ones(byte: u64, rank: Int) {
  require byte < 256, 0 <= rank < ones_below(byte, 8)
  claim table_entry(u8(byte), rank) < 8 and bit(byte, table_entry(u8(byte), rank)) == 1
  claim ones_below(byte, table_entry(u8(byte), rank)) == rank

  bits.masking_counts_the_low_ones(byte, 8)
  table_entry_is_right(u8(byte), rank)
}

proof fn table_entry_is_right(byte: u8, rank: Int) {
  require 0 <= rank < 8
  claim is_right_entry(byte, rank, table_entry(byte, rank)) by bits
}

spec fn is_right_entry(byte: u64, rank: Int, position: u32) -> Bool {
  rank >= byte.count_ones()
    or (position < 8
      and (byte >> position) & 1 == 1
      and (byte & ((u64(1) <<% position) -% 1)).count_ones() == rank)
}

pub proof fn each_word_matches(bitmap: Bitmap, row: [Int], index: Size) {
  require bitmap.holds(row)
  claim bitmap.is_all_there() and bits.matches(bitmap.word_or_zero(index), row, 64 * index, 64)
}

proof fn same_words_hold_the_row(bitmap: Bitmap, row: [Int], count: Size) {
  require bitmap.is_all_there(), max(row.size, bitmap.width) <= 64 * count
  require every index in 0..count {
    bits.matches(bitmap.word_or_zero(index), row, 64 * index, 64)
  }

  require every block in 0..last_block(bitmap.width) + 1 {
    bitmap.ones_before(block) == bits.ones_before(row, 512 * block)
  }

  claim bitmap.holds(row)

  prove every position in bitmap.width..row.size { digit_at(row, position) == 0 } by {
    index = position / 64
    prove bit(bitmap.word_or_zero(index), position % 64) == digit_at(row, position)
  }

  prove every index in 0..(bitmap.width + 63) / 64 { bitmap.has_word_of(row, index) }
}

proof fn all_ones_are_inside(bitmap: Bitmap, row: [Int]) {
  require bitmap.holds(row)
  claim bitmap.is_all_there()
    and bits.ones_before(row, row.size) == bits.ones_before(row, bitmap.width)
  claim every position in bitmap.width..row.size { digit_at(row, position) == 0 }
  claim every block in 0..last_block(bitmap.width) + 1 {
    bitmap.ones_before(block) == bits.ones_before(row, 512 * block)
  }
}

proof fn whole_word_counts(bitmap: Bitmap, row: [Int], index: Int) {
  require bitmap.holds(row), 0 <= index, 64 * index + 64 <= bitmap.width
  claim bits.ones_before(row, 64 * index + 64)
    == bits.ones_before(row, 64 * index) + bitmap.unmasked_word(index).count_ones()

  bits.counting_a_match(bitmap.unmasked_word(index), row, 64 * index, 64)
}

proof fn masked_word_counts(bitmap: Bitmap, row: [Int], index: Int) {
  require bitmap.holds(row), 0 <= 64 * index < bitmap.width
  claim bits.ones_before(row, 64 * index + 64)
    == bits.ones_before(row, 64 * index) + bitmap.word(index).count_ones()

  bits.counting_a_match(bitmap.word(index), row, 64 * index, 64)
}

proof fn one_is_in_this_word(bitmap: Bitmap, row: [Int], index: Int, rank: Int) {
  spec word = bitmap.unmasked_word(index)
  spec left = rank - bits.ones_before(row, 64 * index)
  spec count = min(64, bitmap.width - 64 * index)

  require bitmap.holds(row), bitmap.is_all_there(), 0 <= 64 * index < bitmap.width
  require left >= 0, rank < bits.ones_before(row, 64 * index + count)

  claim left < word.count_ones()
  claim every offset in 0..64 {
    if bit(word, offset) == 1 and ones_below(word, offset) == left {
      is_nth_one(row, rank, 64 * index + offset)
    }
  } by {
    bits.low_ones_only_add_up(word, count, offset)
    bits.counting_a_match(word, row, 64 * index, offset)
  }

  bits.counting_a_match(word, row, 64 * index, count)
  bits.counting_all_the_ones(word)
}
