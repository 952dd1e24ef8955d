// Counting a word's ones, for proofs.

pub spec fn bit(word: u64, position: Int) -> Int {
  claim 0 <= result <= 1

  if 0 <= position < 64 { Int((word >> position) & 1) } else { 0 }
}

pub spec fn ones_below(word: u64, end: Int) -> Int {
  claim 0 <= result <= max(end, 0)

  if end <= 0 { 0 } else { ones_below(word, end - 1) + bit(word, end - 1) }
}

pub proof fn masking_counts_the_low_ones(word: u64, end: Int) {
  require 0 <= end < 64
  claim (word & ((u64(1) <<% end) -% 1)).count_ones() == ones_below(word, end)

  if end > 0 {
    masking_counts_the_low_ones(word, end - 1)
    one_more_bit(word, end)
  }
}

proof fn one_more_bit(word: u64, end: Int) {
  require 0 < end < 64
  claim (word & ((u64(1) <<% end) -% 1)).count_ones()
      == (word & ((u64(1) <<% (end - 1)) -% 1)).count_ones() + bit(word, end - 1) by {
    cases end
  }
}

pub proof fn counting_all_the_ones(word: u64) {
  claim word.count_ones() == ones_below(word, 64)

  masking_counts_the_low_ones(word, 63)
  prove word.count_ones() == (word & ((u64(1) <<% 63) -% 1)).count_ones() + bit(word, 63)
}
