// Knuth-Yao trees, packed into bytes.
//
// A draw starts at the root and flips a coin at each branch. An outcome has a leaf at depth d if
// the dth binary digit of its chance is 1, so its leaves add up to exactly that chance, and no
// other exact method takes fewer flips on average for one draw. At each depth the leaves are on the
// left, in order of outcome, and the branches are on the right. So the leaves describe the whole
// tree.
//
// A chance such as 1/3 has endless digits, so only the top of a tree is stored, in which nearly all
// draws end. One that goes deeper needs the exact numerators, and finds its leaves by long
// division.
//
//   16 * 2 bytes   for each depth from 0 to 15, how many series of 15 flips have ended by then
//   8 bytes        only in the first format: the total, which is now in the tail (see tail.stet)
//   4 bytes        the number of outcomes
//   the rest       for each of the top depths from 1, a Bitmap of the outcomes with a leaf there
//
// Outcomes come likeliest first, so only the first 2^d can have a leaf at depth d. In the second
// format, the first six Bitmaps of a tree with over 64 outcomes are only that wide.
//
// A tree with one outcome needs no flips, and has zeros for its counts and no Bitmaps. Outcomes are
// just positions here, so tables with different items can share a tree.

part tail, proofs/tree

import masks
import ./bitmap { Bitmap, Width }
import ./bits
import ./coins { Coins, Generator, Series, first_flips }
import ./format { Format }
import ./ideal { IdealTree, digits_to }
import ./leaves { Depth, Leaves, binary_digits }
import ./odds { Positive }

// Draws that end by this depth take all their flips in one step.
const quick_depth = 15

const counts_size = 2 * (quick_depth + 1)

const narrow_depth = 6

// Where each narrow Bitmap starts, and then the first that isn't narrow.
const narrow_starts: [u8; 7] = [0, 1, 2, 3, 5, 9, 17]

fn header_size(format: Format) -> Size {
  counts_size + (if format is :first { 12 } else { 4 })
}

// Fewer than size / 2^depth of the draws go deeper, and each of those visits every outcome, so the
// depth grows with size.
pub fn top_depth(size: Width) -> Depth {
  claim size == 1 or result >= quick_depth

  if size == 1 { 0 } else { (2 * u64(size).bit_width() + 6).clamp(quick_depth, 64) }
}

inline fn row_width(size: Width, depth: Int, format: Format) -> Width {
  if format is :second and size > 64 and depth <= narrow_depth { 1 << depth } else { size }
}

inline fn row_start(size: Width, depth: Int, format: Format) -> Int {
  row_size = bitmap.packed_size(size)
  if format is :first or size <= 64 { return header_size(format) + (depth - 1) * row_size }
  narrow_count = min(depth - 1, narrow_depth)
  header_size(format) + narrow_starts[narrow_count] + (depth - 1 - narrow_count) * row_size
}

fn packed_size(size: Width, format: Format) -> Int { row_start(size, top_depth(size) + 1, format) }

// Appends a tree whose leaves have been found, at least to its top depth. It leaves the first
// format's total as 0.
pub inline fn write(edit output: List<u8>, leaves: Leaves, size: Width, format: Format) {
  start = output.size
  output.grow_by(packed_size(size, format) + bitmap.slack, 0)
  edit bytes = output[start..]
  bytes.store_le32(header_size(format) - 4, u32(size))

  if size > 1 { write_rows(edit bytes, leaves, size, format) }
  output.truncate(output.size - bitmap.slack)
}

inline fn write_rows(edit bytes: [u8], leaves: Leaves, size: Width, format: Format) {
  var counts = [0; quick_depth], ended = 0
  for square in leaves.all() {
    for above in 0..quick_depth { counts[above] += square[above].count_ones() }
  }

  for depth in 1..=quick_depth {
    ended += counts[depth - 1] << (quick_depth - depth)
    bytes.store_le16(2 * depth, u16(ended))
  }

  if not bitmap.is_plain(size) or format is :first {
    for depth in 1..=top_depth(size) {
      edit row = bytes[row_start(size, depth, format)..]
      bitmap.write(edit row, row_width(size, depth, format), index => leaves.word(depth, index))
    }

    return
  }

  // It's quicker to go down all the rows for each word. A row's last word runs over the start of
  // the next row, so the last words go first.
  narrow_count = if size > 64 { narrow_depth } else { 0 }
  for above in 0..narrow_count {
    bytes.store_le64(header_size(format) + narrow_starts[above], leaves.word(above + 1, 0))
  }

  for group, square in reverse leaves.all() {
    var offset = row_start(size, narrow_count + 1, format) + 8 * group
    for word in square[narrow_count..top_depth(size)] {
      bytes.store_le64(offset, word)
      offset += bitmap.packed_size(size)
    }
  }
}

// A tree that's read where it lies. It's at the start of `bytes`, and `bitmap.slack` bytes follow
// it.
pub type Tree { bytes: [u8], format: Format, pub readonly size: Width }

// This is only for bytes that have been checked.
pub inline fn Tree.trusted(bytes: [u8], format: Format) -> Tree {
  Tree { bytes, format, size: bytes.load_le32(header_size(format) - 4) }
}

// Returns the tree at the start of `bytes` if it's all there. `has_chances` checks its contents.
pub fn Tree.within(bytes: [u8], format: Format) -> Tree? {
  claim never panics
  claim if result is some(top) {
    top.is_all_there() and identical(top, Tree.trusted(bytes, format))
  }

  top = Tree { bytes, format, size: try Width.of(try bytes.le32(header_size(format) - 4)) }
  if top.is_all_there() { top } else { none }
}

pub fn Tree.is_all_there(self) -> Bool {
  claim never panics

  packed_size(@size, @format) + bitmap.slack <= @bytes.size
}

// Says whether the counts and the rows are those of an ideal tree.
pub spec fn Tree.is_top_of(self, tree: IdealTree) -> Bool {
  opaque

  tree.is_whole()
    and tree.ways.size == @size
    and @is_all_there()
    and (@size == 1
      or (@has_counts_of(tree, quick_depth + 1) and @has_rows_of(tree, top_depth(@size) + 1)))
}

spec fn Tree.has_counts_of(self, tree: IdealTree, end: Int) -> Bool {
  @bytes.size >= counts_size and every depth in 0..min(end, quick_depth + 1) {
    @ended_by(depth) == tree.ended(depth) * (1 << (quick_depth - depth))
  }
}

spec fn Tree.has_rows_of(self, tree: IdealTree, end: Int) -> Bool {
  @is_all_there() and every depth in 1..min(end, top_depth(@size) + 1) {
    @leaves_at(depth).holds(tree.leaves(depth))
  }
}

// Says whether this is the top of the tree for these chances, which have to be likeliest first and
// add up to 1. If so, their leaves have been found down to `depth`.
pub fn Tree.has_chances(
  self,
  ways: [Int],
  total: Positive,
  depth: Depth,
  edit leaves: Leaves,
) -> Bool {
  spec tree = IdealTree { ways, total }

  proved require @is_all_there(),
    ways.size == @size,
    depth >= top_depth(@size),
    @size > 1 or depth == 0
  claim if result {
    @is_top_of(tree) and tree.is_whole() and leaves.are_of(tree, depth)
  }

  var left: Int = total, previous: Int = total
  for count in ways {
    if not 0 < count <= min(left, previous) { return false }
    left -= count
    previous = count
  }

  if left != 0 { return false }
  proof ideal.no_chance_is_over_one(tree)
  leaves.find(ways, total, depth)
  @has_leaves(leaves, proof_only(tree))
}

// Says whether the tree is just what `write` makes of these leaves. It reads the tree as a draw
// does, so it doesn't rely on `write`.
fn Tree.has_leaves(self, leaves: Leaves, tree: ProofOnly<IdealTree>) -> Bool {
  spec are_right = @is_all_there()
    and tree.is_whole()
    and tree.ways.size == @size
    and leaves.are_of(tree, top_depth(@size))

  claim if result and are_right { @is_top_of(tree) }

  if @size == 1 { return @bytes[..counts_size].all(byte => byte == 0) }
  for depth in 1..top_depth(@size) + 1 {
    invariant if are_right { @has_rows_of(tree, depth) }

    proof if are_right { row_is_all_there(self, depth) }
    if not @leaves_at(depth).has_words(leaves.all(), depth - 1, proof_only(tree.leaves(depth))) {
      return false
    }
  }

  @has_counts(leaves, tree)
}

fn Tree.has_counts(self, leaves: Leaves, tree: ProofOnly<IdealTree>) -> Bool {
  spec are_right = @bytes.size >= counts_size
    and tree.is_whole()
    and tree.ways.size > 1
    and leaves.are_of(tree, quick_depth)

  claim if result and are_right { @has_counts_of(tree, quick_depth + 1) }

  proof if are_right { ideal.root_is_a_leaf_if_alone(tree) }
  if @ended_by(0) != 0 { return false }
  var ended = 0
  for depth in 1..quick_depth + 1 {
    invariant if are_right {
      ended == tree.ended(depth - 1) and @has_counts_of(tree, depth)
    }

    ended = 2 * ended + leaves.count_at(depth, tree)
    if @ended_by(depth) != ended << (quick_depth - depth) { return false }
  }

  true
}

inline fn Tree.leaves_at(self, depth: Depth) -> Bitmap {
  Bitmap {
    bytes: @bytes[row_start(@size, depth, @format)..],
    width: row_width(@size, depth, @format),
  }
}

fn Tree.ended_by(self, depth: Int) -> Int { @bytes.load_le16(2 * depth) }

// Returns the series of flips that ends at an outcome's leaf at this depth, if it has one.
pub inline fn Tree.series_of(self, depth: Int, position: Int) -> Int? {
  require 0 <= depth <= quick_depth, 0 <= position < 64

  if @size == 1 or depth == 0 {
    return if @size == 1 and depth == 0 and position == 0 { 0 } else { none }
  }

  word = @leaves_at(depth).word(0)
  if (word >> position) & 1 == 0 { return none }
  (@ended_by(depth - 1) >> (quick_depth - depth))
    + (word & ((u64(1) <<% position) -% 1)).count_ones()
}

// A leaf has its outcome. Branches are at the top's last depth, and count from the left.
pub type Node = leaf(Int) | branch(Int)

pub spec fn ends_at(drawn: Series, tree: IdealTree, position: Int) -> Bool {
  tree.has_leaf(drawn.length, drawn.value, position)
}

// The series hasn't ended, and `branch` others that haven't are on its left.
pub spec fn is_at_branch(drawn: Series, tree: IdealTree, branch: Int) -> Bool {
  drawn.length >= 0
    and drawn.value < 1 << drawn.length
    and 0 <= branch
    and drawn.value == tree.ended(drawn.length) + branch
}

pub spec fn Tree.has_reached(self, drawn: Series, tree: IdealTree, node: Node) -> Bool {
  match node {
    :leaf(position) => ends_at(drawn, tree, position)
    :branch(branch) => drawn.length == top_depth(@size) and is_at_branch(drawn, tree, branch)
  }
}

// Goes as far as the top does, and spends just the flips that led there.
pub inline fn Tree.draw<G: Generator>(
  self,
  edit coins: Coins<G>,
  tree: ProofOnly<IdealTree>,
) -> Node {
  proved require @is_top_of(tree), coins.drawn == Series {}
  claim never panics except [Coins.spend]
  claim @has_reached(coins.drawn, tree, result) and coins.start() == (old coins).start()

  if @quick_leaf(coins.peek(), tree) is some((depth, outcome)) {
    coins.spend(depth)
    return :leaf(outcome)
  }

  @walk_stored(edit coins, tree)
}

// Returns the depth and the outcome of the leaf that some flips lead to, if it's by `quick_depth`.
pub inline fn Tree.quick_leaf(self, all_flips: u64, tree: ProofOnly<IdealTree>) -> (Int, Int)? {
  proved require @is_top_of(tree)
  claim never panics
  claim if result is some((found_depth, position)) {
    found_depth <= quick_depth
      and tree.has_leaf(found_depth, first_flips(all_flips, found_depth), position)
  } else {
    @size > 1 and first_flips(all_flips, quick_depth) >= tree.ended(quick_depth)
  }

  if @size == 1 { return (0, 0) }

  // Leaves are on the left, so as a number, the flips that end sooner are the smaller ones.
  flips = u16(all_flips >> (64 - quick_depth))
  counts = @bytes[..counts_size]
  depth = count_passed(counts, flips)
  proof counts_give_the_rank(self, tree, all_flips, depth)
  if depth > quick_depth { return none }
  rank = (Int(flips) - counts.load_le16(2 * depth - 2)) >> (quick_depth - depth)
  (depth, @select(depth, rank, tree))
}

// Returns how many of the counts, which are in order, are at most `flips`.
inline fn count_passed(counts: [u8], flips: u16) -> Int {
  require counts.size == counts_size
  proved require every lane in 0..quick_depth {
    counts.load_le16(2 * lane) <= counts.load_le16(2 * lane + 2)
  }

  claim never panics
  claim 0 <= result <= 16
    and every lane in 0..16 { (lane < result) == (counts.load_le16(2 * lane) <= flips) }

  passed = masks.bitmask_x16(lane => counts.load_le16(2 * lane) <= flips)
  passed.count_ones()
}

// Returns the outcome whose leaf has `rank` others on its left at this depth.
inline fn Tree.select(self, depth: Depth, rank: Int, tree: ProofOnly<IdealTree>) -> Int {
  proved require @is_top_of(tree),
    1 <= depth <= top_depth(@size),
    0 <= rank < tree.leaf_count(depth)
  claim never panics
  claim bits.is_nth_one(tree.leaves(depth), rank, result)

  // Reading a narrow row as if it were wide finds the same leaf, and saves a branch on the depth.
  if 64 < @size <= 128 {
    row = @bytes[row_start(@size, depth, @format)..]
    return bitmap.select_in_pair(
      row,
      rank,
      proof_only(row_width(@size, depth, @format)),
      proof_only(tree.leaves(depth)),
    )
  }

  @leaves_at(depth).select(rank, proof_only(tree.leaves(depth)))
}

// Goes on a flip at a time, for a draw that passes `quick_depth`.
fn Tree.walk_stored<G: Generator>(self, edit coins: Coins<G>, tree: ProofOnly<IdealTree>) -> Node {
  proved require @is_top_of(tree), @size > 1, coins.drawn == Series {}
  proved require first_flips(coins.peek(), quick_depth) >= tree.ended(quick_depth)
  claim never panics except [Coins.spend]
  claim @has_reached(coins.drawn, tree, result) and coins.start() == (old coins).start()

  var node = Int(coins.peek() >> (64 - quick_depth)) - @ended_by(quick_depth)
  coins.spend(quick_depth)
  for depth in quick_depth + 1..top_depth(@size) + 1 {
    invariant coins.drawn.length == depth - 1 and is_at_branch(coins.drawn, tree, node)

    proof top_has_the_row(self, tree, depth)
    proof ideal.few_series_go_on(tree, depth - 1)
    leaf_count = @leaves_at(depth).count_ones(proof_only(tree.leaves(depth)))
    node = 2 * node + coins.flip()
    if node < leaf_count { return :leaf(@select(depth, node, tree)) }
    node -= leaf_count
  }

  :branch(node)
}

// Gives a tree's numerators, 64 at a time.
pub trait Numerators {
  spec are_those_of(self, tree: IdealTree) -> Bool

  group(self, number: Size, tree: ProofOnly<IdealTree>) -> [Int; 64]
    proved require @are_those_of(tree), 64 * number < tree.ways.size
    claim every offset in 0..min(64, tree.ways.size - 64 * number) {
      result[offset] == tree.ways[64 * number + offset]
    }
}

// Goes on from a branch that `draw` returned, and finds the leaves by long division.
pub fn Tree.walk_unstored<G: Generator, N: Numerators>(
  self,
  branch: Int,
  edit coins: Coins<G>,
  total: Positive,
  numerators: N,
  tree: ProofOnly<IdealTree>,
) -> Int {
  proved require @is_top_of(tree), total == tree.total, numerators.are_those_of(tree)
  proved require @has_reached(coins.drawn, tree, :branch(branch))
  claim never panics except [Coins.spend]
  claim ends_at(coins.drawn, tree, result) and coins.start() == (old coins).start()

  var node = branch, power = u64((i128(1) << top_depth(@size)) % total)

  // Only an endless run of ones would keep this going, and that has no chance of happening.
  loop {
    invariant is_at_branch(coins.drawn, tree, node) and power == (1 << coins.drawn.length) % total

    spec above = coins.drawn
    proof ideal.few_series_go_on(tree, above.length)
    node = match @unstored_node(
      2 * node + coins.flip(),
      power,
      total,
      numerators,
      tree,
      proof_only(above),
    ) {
      :leaf(position) => return position
      :branch(next) => next
    }

    power = 2 * power % u64(total)
  }
}

// Returns the node that has `rank` others on its left, at the depth that's just below `above`.
fn Tree.unstored_node<N: Numerators>(
  self,
  rank: Int,
  power: u64,
  total: Positive,
  numerators: N,
  tree: ProofOnly<IdealTree>,
  above: ProofOnly<Series>,
) -> Node {
  spec row = tree.leaves(above.length + 1)

  proved require tree.is_whole(),
    tree.ways.size == @size,
    total == tree.total,
    numerators.are_those_of(tree)
  proved require rank >= 0, above.length >= 0, power == (1 << above.length) % total
  claim never panics
  claim match result {
    :leaf(position) => bits.is_nth_one(row, rank, position)
    :branch(branch) => branch >= 0 and branch == rank - bits.ones_before(row, @size)
  }

  proof ideal.no_chance_is_over_one(tree)
  var left = rank, group = [0; 64]
  for position in 0..@size {
    invariant position % 64 == 0 or every other in position..min(position / 64 * 64 + 64, @size) {
      group[other % 64] == tree.ways[other]
    }

    if position % 64 == 0 { group = numerators.group(position / 64, tree) }
    if not is_next_digit_one(group[position % 64], power, total, above) { continue }
    if left == 0 { return :leaf(position) }
    left -= 1
  }

  :branch(left)
}

// After d digits, dividing ways by total leaves the remainder ways * 2^d mod total, and the next
// digit is 1 if that's at least half of total.
inline fn is_next_digit_one(
  ways: Int,
  power: u64,
  total: Positive,
  above: ProofOnly<Series>,
) -> Bool {
  proved require 0 <= ways <= total, above.length >= 0, power == (1 << above.length) % total
  claim never panics
  claim Int(result) == digits_to(above.length + 1, ways, total) % 2

  remainder = power.mul_high(u64(ways)).div_wide(power *% u64(ways), u64(total)).1
  prove remainder == ways * power % total
  proof remainders_multiply(ways, 1 << above.length, total)
  proof ideal.next_digit(above.length, ways, total)
  2 * remainder >= total
}
