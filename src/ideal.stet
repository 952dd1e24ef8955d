// The endless Knuth-Yao tree of some chances, which draws are proved to follow.
//
// A series of flips is written as its length, or depth, and its value as a binary number. At each
// depth, the smallest series are those that have already ended, and the leaves come next.

part proofs/ideal

import ./bits { digit_at, is_nth_one, ones_before }

// The outcome at each position has the chance `ways[position] / total`.
pub spec data IdealTree { ways: List<Int>, total: Int }

pub spec fn IdealTree.is_whole(self) -> Bool {
  @total > 0 and @ways.sum() == @total and every ways in @ways { ways > 0 }
}

// The first binary digits of `ways / total`, down to this depth, as a whole number.
pub spec fn digits_to(depth: Int, ways: Int, total: Int) -> Int {
  opaque

  claim result >= 0

  if depth >= 0 and ways >= 0 and total > 0 { ways * (1 << depth) / total } else { 0 }
}

// An outcome has a leaf wherever its chance has a binary 1.
pub spec fn IdealTree.leaves(self, depth: Int) -> [Int] {
  opaque

  claim result.size == @ways.size
  claim every position, digit in result { digit == digits_to(depth, @ways[position], @total) % 2 }

  @ways.map(ways => digits_to(depth, ways, @total) % 2)
}

pub spec fn IdealTree.leaf_count(self, depth: Int) -> Int {
  ones_before(@leaves(depth), @ways.size)
}

// How many series of this length have reached a leaf.
pub spec fn IdealTree.ended(self, depth: Int) -> Int {
  decreases max(depth + 1, 0)
  claim result >= 0

  if depth < 0 { 0 } else { 2 * @ended(depth - 1) + @leaf_count(depth) }
}

// Says whether a series ends, with its last flip, at a leaf of this position.
pub spec fn IdealTree.has_leaf(self, depth: Int, series: Int, position: Int) -> Bool {
  depth >= 0 and is_nth_one(@leaves(depth), series - 2 * @ended(depth - 1), position)
}

// Says whether a series, or the start of it, ends at a leaf of this position.
pub spec fn IdealTree.leads_to(self, depth: Int, series: Int, position: Int) -> Bool {
  decreases max(depth + 1, 0)

  depth >= 0 and (@has_leaf(depth, series, position) or @leads_to(depth - 1, series / 2, position))
}

// Of all the series of any length, the share that leads to an outcome is its chance, rounded down
// to a whole series. So fair flips give it with exactly that chance.
pub proof fn fair_flips_give_each_chance(tree: IdealTree, depth: Int, position: Int) {
  require tree.is_whole(), depth >= 0, 0 <= position < tree.ways.size
  claim range_list(0, 1 << depth).count(series => tree.leads_to(depth, series, position))
    == tree.ways[position] * (1 << depth) / tree.total

  counting_all_series(tree, depth, position)
  counting_is_count(tree, depth, 1 << depth, position)
}

// No leaf is on the way to another, so a draw that has reached one couldn't have stopped sooner,
// and the flips leave it no choice.
pub proof fn flips_reach_only_one_leaf(
  tree: IdealTree,
  depth: Int,
  series: Int,
  position: Int,
  other: Int,
) {
  require tree.has_leaf(depth, series, position)
  claim not tree.leads_to(depth - 1, series / 2, other)
  claim other == position or not tree.has_leaf(depth, series, other)

  only_ended_series_lead_anywhere(tree, depth - 1, series / 2, other)
}

// At any depth, fewer series than there are outcomes have yet to end.
pub proof fn few_series_go_on(tree: IdealTree, depth: Int) {
  require tree.is_whole(), depth >= 0
  claim 0 <= (1 << depth) - tree.ended(depth) < tree.ways.size

  ended_is_all_the_digits(tree, depth)
  digits_are_nearly_exact(tree, depth, tree.ways.size)
}
