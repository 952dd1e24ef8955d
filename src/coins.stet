// Random bits, handed out only as they're needed.

import random

// Anything that gives 64 fair, independent bits at a time.
pub trait Generator: Owned { next_word(edit self) -> u64 }

pub random.Rng is Generator {
  fn next_word(edit self) -> u64 { @next() }
}

// A generator's bits as a series of coin flips, from the highest bit of each word. What one draw
// doesn't use is left for the next. It's unique because a copy would repeat the same flips.
pub unique type Coins<G: Generator> {
  generator: G,
  current: u64,
  following: u64,
  pub readonly flips: u64 = 0,  // This counts the flips that have been used.
}

pub fn Coins.new(take generator: G) -> Coins<G> {
  var source = take generator
  current = source.next_word()
  following = source.next_word()
  Coins { generator: source, current, following }
}

// Returns the next 64 flips, with the first in the highest bit, and doesn't use them up.
internal fn Coins.peek(self) -> u64 { window(@current, @following, Int(@flips % 64)) }

internal fn Coins.spend(edit self, count: Int) {
  require 0 <= count <= 64
  claim @flips == old @flips + count

  if Int(@flips % 64) + count >= 64 {
    @current = @following
    @following = @generator.next_word()
  }

  @flips += u64(count)
}

// Returns 0 or 1.
internal fn Coins.flip(edit self) -> Int {
  side = Int(@peek() >> 63)
  @spend(1)
  side
}

// The first few of 64 flips, as a number.
pub spec fn first_flips(flips: u64, count: Int) -> Int {
  if 0 < count <= 64 { flips >> (64 - count) } else { 0 }
}

// Returns 64 bits of two joined words, after skipping the highest few.
fn window(high: u64, low: u64, skipped: Int) -> u64 {
  require 0 <= skipped < 64
  claim every i in 0..64 {
    bit(result, i) == if i >= skipped { bit(high, i - skipped) } else { bit(low, 64 + i - skipped) }
  } by bits

  (high <<% skipped) | (low >> 1 >> (63 - skipped))
}

spec fn bit(word: u64, position: Int) -> u64 {
  require 0 <= position < 64

  (word >> position) & 1
}
