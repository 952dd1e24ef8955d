// Maps out what a draw does for every series of flips, so that odds can be tested without sampling.

import random
import ../src/coins { Coins, Generator }

// Gives the flips that it's told to, as a text of 0s and 1s, and then random ones.
pub type Rigged { flips: Text, position: Int = 0, rest: random.Rng }

pub Rigged is Generator {
  fn next_word(edit self) -> u64 {
    var word = @rest.next()
    for bit in 0..min(64, @flips.size - @position) {
      mask = u64(1) << (63 - bit)
      word = if @flips[@position + bit] == '1' { word | mask } else { word & ~mask }
    }

    @position += 64
    word
  }
}

pub fn rigged(flips: Str) -> Coins<Rigged> { Coins(Rigged { flips, rest: random.new(flips.size) }) }

// Returns, for each number of flips up to `max_depth`, the results of the draws that use that many.
pub fn leaves_by_depth(max_depth: Int, draw: fn(edit Coins<Rigged>) -> Int) -> List<List<Int>> {
  var leaves = List<List<Int>>(), open: List<Text> = [""]
  for depth in 0..=max_depth {
    var ended = List<Int>(), deeper = List<Text>()
    for path in open {
      var coins = rigged(path)
      outcome = draw(edit coins)
      if coins.flips == depth { ended.push(outcome) } else { deeper += ["{path}0", "{path}1"] }
    }

    leaves.push(ended.sorted())
    open = deeper
  }

  leaves
}

// Returns the same for a Knuth-Yao tree, given each outcome's numerator and denominator.
pub fn ideal_leaves(max_depth: Int, chances: [(Int, Int)]) -> List<List<Int>> {
  var leaves = List.filled(max_depth + 1, List<Int>())
  for outcome, (numerator, denominator) in chances {
    var remainder = i128(numerator)
    for depth in 0..=max_depth {
      if remainder >= denominator { leaves[depth].push(outcome) }
      remainder = remainder % denominator * 2
    }
  }

  leaves
}
