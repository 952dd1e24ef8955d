// Draws a stack's size. There can be a billion sizes, so their tree isn't stored.

part proofs/sizes

import ./coins { Coins, Generator }
import ./ideal { IdealTree }
import ./tree { ends_at }
import ./world { StackSizes }

// The tree of a table that gives each size the same weight.
pub spec fn tree_of(sizes: StackSizes) -> IdealTree {
  opaque

  claim result.total == sizes.last - sizes.first + 1 and result.ways.size == result.total
  claim every ways in result.ways { ways == 1 }

  total = sizes.last - sizes.first + 1
  IdealTree { ways: range_list(0, total).map(_ => 1), total }
}

// This walks the Knuth-Yao tree of equal chances. Those all have the same binary digits, so a depth
// has either a leaf for each size, or no leaves.
pub fn draw<G: Generator>(sizes: StackSizes, edit coins: Coins<G>) -> Int {
  claim never panics except [Coins.spend]
  claim sizes.first <= result <= sizes.last

  // It spends just the flips that lead to the size's leaf.
  claim coins.flips == old coins.flips + coins.drawn.length
  claim ends_at(coins.drawn, tree_of(sizes), result - sizes.first)

  count = sizes.last - sizes.first + 1
  coins.start_draw()
  var node = 0, width = 1
  loop {
    // The flips so far lead to one of the `width` nodes at this depth.
    invariant 0 <= node < width < 2 * count and coins.start() == old coins.flips
    invariant node == coins.drawn.value - 2 * tree_of(sizes).ended(coins.drawn.length - 1)

    // `width` is also what long division has left, as it finds this digit of 1 / count.
    invariant coins.drawn.length >= 0 and width == (1 << coins.drawn.length) % (2 * count)

    proof depth_has_all_or_none(sizes, coins.drawn.length, width, node)
    if width >= count {
      if node < count { return sizes.first + node }
      node -= count
      width -= count
    }

    node = 2 * node + coins.flip()
    width *= 2
  }
}
