import random

fn has_bit(words: [u64], position: Int) -> Bool {
  (words[position / 64] >> (position % 64)) & 1 == 1
}

// Tests don't keep proof-only values.
fn unproved() -> ProofOnly<List<Int>> { proof_only([]) }

test "a word's ones are found in order" (word: u64) {
  ones = List.filled_by(64, bit => bit).filter(bit => has_bit([word], bit))
  expect List.filled_by(ones.size, rank => select_in_word(word, rank)) == ones
}

test "a row's ones are counted and found, at the edges of bytes, words and blocks" {
  width = each(1, 7, 8, 9, 63, 64, 65, 511, 512, 513, 1024, 1025, 3000)
  rarity = each(1, 2, 700)  // At 700, some blocks are empty.
  var rng = random.new(width), words = List.filled(width.ceil_div(64), u64(0)), ones = List<Int>()
  for position in 0..width {
    if rng.below(rarity) == 0 {
      words[position / 64] |= u64(1) << (position % 64)
      ones.push(position)
    }
  }

  var bytes = List.filled(packed_size(width) + slack, u8(0))
  write(edit bytes, width, index => words[index])
  expect bytes.split_off(packed_size(width)).all(byte => byte == 0)

  bytes.grow_by(slack, 0xff)
  row = Bitmap { bytes, width }
  expect row.count_ones(unproved()) == ones.size
  expect List.filled_by(ones.size, rank => row.select(rank, unproved())) == ones
  expect List.filled_by(words.size, index => row.word(index)) == words
}

test "transposing moves each bit across the diagonal" (before: [u64; 64]) {
  var after = before
  transpose(edit after)
  expect every i in 0..64 {
    every j in 0..64 { has_bit(after, 64 * i + j) == has_bit(before, 64 * j + i) }
  }
}
