import random
import ../tests/paths { ideal_leaves, leaves_by_depth, rigged }

// Returns a tree, and then its tail.
fn packed(ways: [Int]) -> List<u8> {
  var leaves = Leaves(), bytes = List<u8>()
  leaves.find(ways, ways.sum(), stored_depth(ways.sum(), ways.size))
  write(edit bytes, leaves, ways.size, :second)
  write_tail(edit bytes, leaves, ways.sum(), ways.size)
  bytes + List.filled(bitmap.slack, u8(0xff))
}

type Unsound {}

fn opened(bytes: [u8]) -> WholeTree {
  top = Tree.within(bytes, :second) else fail Unsound {}
  tree = WholeTree.within(top, bytes[packed_size(top.size, :second)..]) else fail Unsound {}
  var leaves = Leaves()
  if not tree.is_sound(edit leaves) { fail Unsound {} }
  tree
}

fn WholeTree.draw<G: Generator>(self, edit coins: Coins<G>) -> Int {
  match @top.draw(edit coins, proof_only(@ideal())) {
    :leaf(outcome) => outcome
    :branch(branch) => @top.walk_unstored(branch, edit coins, @total, self, proof_only(@ideal()))
  }
}

// Follows every path to well below the stored depths.
fn expect_exact(counts: [Int], extra_depth: Int) {
  ways = counts.sorted().reversed()
  bytes = packed(ways)
  tree = opened(bytes)
  expect tree.all_ways() == ways
  expect List.filled_by(ways.size, outcome => tree.ways(outcome)) == ways

  (depth, total) = (tree.depth() + extra_depth, ways.sum())
  expect leaves_by_depth(depth, (edit coins) => tree.draw(edit coins))
    == ideal_leaves(depth, ways.map(count => (count, total)))
}

test "a tree, worked by hand" {
  // In binary, 3/6 is 0.1, 2/6 is 0.010101... and 1/6 is 0.001010...
  bytes = packed([3, 2, 1])
  expect bytes[header_size(:second)..][..5] == [0b001, 0b010, 0b100, 0b010, 0b100]

  (flips, outcome) = each(("0", 0), ("10", 1), ("110", 2), ("1110", 1), ("1".repeat(500) + "0", 2))
  var coins = rigged(flips)
  expect opened(bytes).draw(edit coins) == outcome and coins.flips == flips.size
}

type Count = Int where 1 <= it <= 1 << 59
type Counts = List<Count> where 1 <= it.size <= 12

test "each outcome's leaves are the binary digits of its chance" (counts: Counts) {
  expect_exact(counts.map(count => Int(count)), 20)
}

test "certain, finite and extreme odds" {
  most = Int.max_value()
  expect_exact([1], 3)
  expect_exact([1, 1], 3)
  for power in [14, 15, 16, 62] { expect_exact([(1 << power) - 1, 1], 3) }
  expect_exact([most - 1, 1], 140)
  expect_exact([most / 2, most / 3, most - most / 2 - most / 3], 140)
}

test "trees whose rows span words and blocks" {
  size = each(63, 64, 65, 513, 1100)
  var rng = random.new(size)
  expect_exact(List.filled_by(size, _ => 1 + rng.below(1000)), 4)
}

test "a tree with no leaves in its quick part" {
  bytes = packed(List.filled(1 << 16, 1))
  outcome = each(0, 511, 512, 40_000, 65_535)
  var coins = rigged(outcome.to_radix(2, 16))
  expect opened(bytes).draw(edit coins) == outcome and coins.flips == 16
}

test "a die takes 11/3 flips on average, as Knuth and Yao found" {
  bytes = packed([1, 1, 1, 1, 1, 1])
  var coins = Coins(random.new(1)), counts = [0; 6]
  for _ in 0..60_000 { counts[opened(bytes).draw(edit coins)] += 1 }
  expect 219_000 < coins.flips < 221_000 and counts.all(count => 9_700 < count < 10_300)
}
