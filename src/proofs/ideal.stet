// Why the leaves of an ideal tree add up to its chances.

part of ideal

// Each step of long division gives a 1 if the remainder is at least half of the total.
pub proof fn next_digit(depth: Int, ways: Int, total: Int) {
  require depth >= 0, ways >= 0, total > 0
  claim digits_to(depth + 1, ways, total)
    == 2 * digits_to(depth, ways, total) + Int(2 * (ways * (1 << depth) % total) >= total)
}

pub proof fn digits_grow_by_one(depth: Int, ways: Int, total: Int) {
  require 0 <= ways <= total, total > 0
  claim digits_to(depth, ways, total) / 2 == digits_to(depth - 1, ways, total)
}

pub proof fn no_chance_is_over_one(tree: IdealTree) {
  require tree.is_whole()
  claim tree.ways.size > 0
  claim every position, ways in tree.ways {
    ways <= tree.total and (ways == tree.total) == (tree.ways.size == 1)
  } by {
    prove tree.ways.without(position).sum() >= tree.ways.size - 1
  }
}

spec fn digits_before(tree: IdealTree, depth: Int, end: Int) -> Int {
  require 0 <= end <= tree.ways.size

  if end == 0 { return 0 }
  digits_before(tree, depth, end - 1) + digits_to(depth, tree.ways[end - 1], tree.total)
}

proof fn digits_gain_the_leaves(tree: IdealTree, depth: Int, end: Int) {
  require tree.is_whole(), 0 <= end <= tree.ways.size
  claim digits_before(tree, depth, end)
    == 2 * digits_before(tree, depth - 1, end) + ones_before(tree.leaves(depth), end)
  claim depth >= 0 or digits_before(tree, depth, end) == 0

  if end > 0 {
    digits_gain_the_leaves(tree, depth, end - 1)
    digits_grow_by_one(depth, tree.ways[end - 1], tree.total)
  }
}

proof fn ended_is_all_the_digits(tree: IdealTree, depth: Int) {
  require tree.is_whole()
  decreases max(depth + 1, 0)
  claim tree.ended(depth) == digits_before(tree, depth, tree.ways.size)

  digits_gain_the_leaves(tree, depth, tree.ways.size)
  if depth >= 0 { ended_is_all_the_digits(tree, depth - 1) }
}

proof fn digits_are_nearly_exact(tree: IdealTree, depth: Int, end: Int) {
  require tree.is_whole(), depth >= 0, 0 <= end <= tree.ways.size
  claim 0
    <= tree.ways[..end].sum() * (1 << depth) - digits_before(tree, depth, end) * tree.total
    <= end * (tree.total - 1)

  if end > 0 { digits_are_nearly_exact(tree, depth, end - 1) }
}

pub proof fn only_ended_series_lead_anywhere(
  tree: IdealTree,
  depth: Int,
  series: Int,
  position: Int,
) {
  require series >= 0
  decreases max(depth + 1, 0)
  claim if tree.leads_to(depth, series, position) { series < tree.ended(depth) }

  if depth >= 0 {
    only_ended_series_lead_anywhere(tree, depth - 1, series / 2, position)
  }
}

spec fn count_leading_to(tree: IdealTree, depth: Int, end: Int, position: Int) -> Int {
  claim depth >= 0 or result == 0

  if end <= 0 { return 0 }
  count_leading_to(tree, depth, end - 1, position) + Int(tree.leads_to(depth, end - 1, position))
}

proof fn counting_is_count(tree: IdealTree, depth: Int, end: Int, position: Int) {
  require end >= 0
  claim range_list(0, end).count(series => tree.leads_to(depth, series, position))
    == count_leading_to(tree, depth, end, position)

  if end > 0 { counting_is_count(tree, depth, end - 1, position) }
}

// Each shorter series becomes two, and there may be one new leaf.
proof fn counting_one_flip_more(tree: IdealTree, depth: Int, end: Int, position: Int) {
  spec leaf = 2 * tree.ended(depth - 1) + ones_before(tree.leaves(depth), position)

  require depth >= 0, end >= 0

  claim count_leading_to(tree, depth, end, position)
    == count_leading_to(tree, depth - 1, end / 2, position)
      + count_leading_to(tree, depth - 1, (end + 1) / 2, position)
      + (if leaf < end { digit_at(tree.leaves(depth), position) } else { 0 })

  if end > 0 {
    counting_one_flip_more(tree, depth, end - 1, position)
    only_ended_series_lead_anywhere(tree, depth - 1, (end - 1) / 2, position)
  }
}

proof fn counting_all_series(tree: IdealTree, depth: Int, position: Int) {
  require tree.is_whole(), depth >= 0, 0 <= position < tree.ways.size
  claim count_leading_to(tree, depth, 1 << depth, position)
    == digits_to(depth, tree.ways[position], tree.total)

  if depth > 0 { counting_all_series(tree, depth - 1, position) }
  counting_one_flip_more(tree, depth, 1 << depth, position)
  few_series_go_on(tree, depth)
  digits_grow_by_one(depth, tree.ways[position], tree.total)
}

// Only a certain outcome needs no flips.
pub proof fn root_is_a_leaf_if_alone(tree: IdealTree) {
  require tree.is_whole()
  claim if tree.ways.size == 1 { tree.has_leaf(0, 0, 0) } else { tree.ended(0) == 0 }

  no_chance_is_over_one(tree)
  prove every ways in tree.ways { digits_to(0, ways, tree.total) == Int(tree.ways.size == 1) }
  if tree.ways.size > 1 { bits.zeros_add_nothing(tree.leaves(0), 0, tree.ways.size) }
}
