// Counting the ones of words and rows, for claims and proofs.

pub spec fn bit(word: u64, position: Int) -> Int {
  claim 0 <= result <= 1

  if 0 <= position < 64 { Int((word >> position) & 1) } else { 0 }
}

pub spec fn ones_below(word: u64, end: Int) -> Int {
  claim 0 <= result <= max(end, 0)

  if end <= 0 { 0 } else { ones_below(word, end - 1) + bit(word, end - 1) }
}

pub proof fn masking_counts_the_low_ones(word: u64, end: Int) {
  require 0 <= end < 64
  claim (word & ((u64(1) <<% end) -% 1)).count_ones() == ones_below(word, end)

  if end > 0 { masking_counts_the_low_ones(word, end - 1) }
}

pub proof fn counting_all_the_ones(word: u64) { claim word.count_ones() == ones_below(word, 64) }

// A row is a list of 0s and 1s, with zeros past its end.
pub spec fn digit_at(row: [Int], position: Int) -> Int { Int(row.get(position) == 1) }

pub spec fn ones_before(row: [Int], end: Int) -> Int {
  claim 0 <= result <= max(end, 0)

  if end <= 0 { 0 } else { ones_before(row, end - 1) + digit_at(row, end - 1) }
}

// This position has the one that has `rank` ones before it.
pub spec fn is_nth_one(row: [Int], rank: Int, position: Int) -> Bool {
  digit_at(row, position) == 1 and ones_before(row, position) == rank
}

// The word's first `count` bits are the row's from `start`.
pub spec fn matches(word: u64, row: [Int], start: Int, count: Int) -> Bool {
  every offset in 0..count { bit(word, offset) == digit_at(row, start + offset) }
}

pub proof fn counting_a_match(word: u64, row: [Int], start: Int, count: Int) {
  require start >= 0, count >= 0, matches(word, row, start, count)
  claim ones_before(row, start + count) == ones_before(row, start) + ones_below(word, count)

  if count > 0 { counting_a_match(word, row, start, count - 1) }
}

pub proof fn counting_a_word(word: u64, row: [Int], index: Int) {
  require index >= 0, matches(word, row, 64 * index, 64)
  claim ones_before(row, 64 * index + 64) == ones_before(row, 64 * index) + word.count_ones()

  counting_a_match(word, row, 64 * index, 64)
}

pub proof fn ones_only_add_up(row: [Int], start: Int, end: Int) {
  decreases max(end - start, 0)
  claim if start <= end { ones_before(row, start) <= ones_before(row, end) }

  if start < end { ones_only_add_up(row, start, end - 1) }
}

pub proof fn zeros_add_nothing(row: [Int], start: Int, end: Int) {
  require start <= end, every position in start..end { digit_at(row, position) == 0 }
  decreases end - start
  claim ones_before(row, start) == ones_before(row, end)

  if start < end { zeros_add_nothing(row, start, end - 1) }
}

pub proof fn low_ones_only_add_up(word: u64, start: Int, end: Int) {
  decreases max(end - start, 0)
  claim if start <= end { ones_below(word, start) <= ones_below(word, end) }

  if start < end { low_ones_only_add_up(word, start, end - 1) }
}
