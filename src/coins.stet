// Random bits, handed out only as they're needed.

import random

// Anything that gives 64 fair, independent bits at a time.
pub trait Generator: Owned { next_word(edit self) -> u64 }

pub random.Rng is Generator {
  fn next_word(edit self) -> u64 { @next() }
}

// A generator's bits as a series of coin flips, from the highest bit of each word. What one draw
// doesn't use is left for the next. It's unique because a copy would repeat the same flips.
pub unique type Coins<G: Generator> {
  generator: G,
  current: u64,
  following: u64,
  pub readonly flips: u64 = 0,  // This counts the flips that have been used.
  pub readonly drawn: ProofOnly<Series> = proof_only(Series {}),  // This draw has used these.
}

// Some flips, as a binary number with the first in its highest digit.
pub spec data Series { length: Int = 0, value: Int = 0 }

pub spec fn Series.plus(self, flips: u64, count: Int) -> Series {
  require count >= 0

  Series { length: @length + count, value: @value * (1 << count) + first_flips(flips, count) }
}

pub fn Coins.new(take generator: G) -> Coins<G> {
  var source = take generator
  current = source.next_word()
  following = source.next_word()
  Coins { generator: source, current, following }
}

// This is only for proofs, and does nothing when it's run.
internal inline fn Coins.start_draw(edit self) { @drawn = proof_only(Series {}) }

// How many flips had been used when this draw started.
pub spec fn Coins.start(self) -> Int { @flips - @drawn.length }

// Returns the next 64 flips, with the first in the highest bit, and doesn't use them up.
internal fn Coins.peek(self) -> u64 { window(@current, @following, Int(@flips % 64)) }

internal fn Coins.spend(edit self, count: Int) {
  require 0 <= count <= 64
  claim @flips == old @flips + count
  claim @drawn == (old @drawn).plus((old self).peek(), count)

  // The flips that were seen and not spent are the next ones.
  claim every i in 0..64 {
    i < count or bit(@peek(), i) == bit((old self).peek(), i - count)
  }

  @drawn = proof_only(@drawn.plus(@peek(), count))
  if Int(@flips % 64) + count >= 64 {
    @current = @following
    @following = @generator.next_word()
  }

  @flips += u64(count)
}

// Returns 0 or 1.
internal fn Coins.flip(edit self) -> Int {
  claim 0 <= result <= 1 and @start() == (old self).start()
  claim @drawn == Series { length: old @drawn.length + 1, value: 2 * old @drawn.value + result }

  side = Int(@peek() >> 63)
  @spend(1)
  side
}

// The first few of 64 flips, as a number.
pub spec fn first_flips(flips: u64, count: Int) -> Int {
  if 0 < count <= 64 { flips >> (64 - count) } else { 0 }
}

// Returns 64 bits of two joined words, after skipping the highest few.
fn window(high: u64, low: u64, skipped: Int) -> u64 {
  require 0 <= skipped < 64
  claim every i in 0..64 {
    bit(result, i) == if i >= skipped { bit(high, i - skipped) } else { bit(low, 64 + i - skipped) }
  } by bits

  (high <<% skipped) | (low >> 1 >> (63 - skipped))
}

spec fn bit(word: u64, position: Int) -> u64 {
  require 0 <= position < 64

  (word >> position) & 1
}
