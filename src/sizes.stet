// Draws a stack's size. There can be a billion sizes, so their tree isn't stored.

import ./coins { Coins, Generator }
import ./world { StackSizes }

// This walks the Knuth-Yao tree of equal chances. Those all have the same binary digits, so a depth
// has either a leaf for each size, or no leaves.
pub fn draw<G: Generator>(sizes: StackSizes, edit coins: Coins<G>) -> Int {
  count = sizes.last - sizes.first + 1
  coins.start_draw()
  var node = 0, width = 1
  loop {
    if width >= count {
      if node < count { return sizes.first + node }
      node -= count
      width -= count
    }

    node = 2 * node + coins.flip()
    width *= 2
  }
}
