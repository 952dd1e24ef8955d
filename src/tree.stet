// Knuth-Yao trees, packed into bytes.
//
// A draw starts at the root and flips a coin at each branch. An outcome has a leaf at depth d if
// the dth binary digit of its chance is 1, so its leaves add up to exactly that chance, and no
// other exact method takes fewer flips on average for one draw. At each depth the leaves are on the
// left, in order of outcome, and the branches are on the right. So the leaves describe the whole
// tree.
//
// A chance such as 1/3 has endless digits, so only the top of a tree is stored. That's deep enough
// to fix each numerator, and the rare draw that goes deeper finds its leaves by long division.
//
//   16 * 2 bytes   for each depth from 0 to 15, how many series of 15 flips have ended by then
//   8 bytes        the chances' common denominator
//   4 bytes        the number of outcomes
//   the rest       for each stored depth from 1, a Bitmap of the outcomes that have a leaf there
//
// A tree with one outcome needs no flips, and has zeros for its counts and no Bitmaps. Outcomes are
// just positions here, so tables with different items can share a tree.

import ./bitmap { Bitmap, Width }
import ./coins { Coins, Generator }
import ./leaves { Depth, Leaves, binary_digits }
import ./odds { Positive }

// Draws that end by this depth take all their flips in one step.
const quick_depth = 15

const total_offset = 2 * (quick_depth + 1)
const size_offset = total_offset + 8
const header_size = size_offset + 4

// Packs the tree in which each outcome has the chance `ways[outcome] / total`.
pub fn encode(ways: [Int], total: Positive) -> List<u8> {
  require ways.all(count => count > 0), ways.sum() == total

  size = Width(ways.size)

  var leaves = Leaves()
  if size > 1 { leaves.find(ways, total, stored_depth(total, size)) }

  var output = List<u8>(), ended = 0
  output.put_le16(0)
  for depth in 1..=quick_depth {
    ended += leaves.count(depth) << (quick_depth - depth)
    output.put_le16(u16(ended))
  }

  output.put_le64(u64(total))
  output.put_le32(u32(size))
  for depth in 1..=stored_depth(total, size) {
    bitmap.write(edit output, size, index => leaves.word(depth, index))
  }

  output
}

// A numerator can be recovered from as many digits as the total has. Fewer than size / 2^depth of
// the draws go deeper, and each of those visits every outcome, so the depth also grows with size.
fn stored_depth(total: Positive, size: Width) -> Depth {
  claim size == 1 or (result >= quick_depth and total < 1 << result)

  if size == 1 { return 0 }
  max(max(u64(total).bit_width(), quick_depth), min(2 * u64(size).bit_width() + 6, 64))
}

// Returns the numerator of the first fraction over `total` that's at least `digits / 2^64`.
fn ways_from_digits(digits: u64, total: Positive) -> Int {
  claim (result - 1) * (1 << 64) < digits * total <= result * (1 << 64)

  Int((i128(digits) * total + u64.max_value()) >> 64)
}

// The digits that are stored are enough to give back any numerator exactly.
pub proof fn stored_digits_fix_the_chance(
  ways: Positive,
  total: Positive,
  size: Width,
  stored: u64,
) {
  require ways < total, size > 1
  require 0 <= binary_digits(ways, total) - stored < 1 << (64 - stored_depth(total, size))
  claim ways_from_digits(stored, total) == ways

  // The digits that are left out are worth less than 1 / total.
  depth = stored_depth(total, size)
  prove total * (1 << (64 - depth)) <= 1 << 64
}

// A tree that's read where it lies. It's at the start of `bytes`, and `bitmap.slack` bytes follow
// it.
pub type Tree { bytes: [u8], pub readonly size: Width }

// This is only for bytes that `checked` has accepted.
pub fn Tree.trusted(bytes: [u8]) -> Tree { Tree { bytes, size: bytes.load_le32(size_offset) } }

// Returns the tree at the start of `bytes` only if `encode` could have written it.
pub fn Tree.checked(bytes: [u8]) -> Tree? {
  size = try Width.of(try bytes.le32(size_offset))
  total = try Positive.of(try bytes.le_i64(total_offset))
  end = header_size + stored_depth(total, size) * bitmap.packed_size(size)
  if end + bitmap.slack > bytes.size { return none }

  tree = Tree { bytes, size }
  ways = tree.all_ways()
  var left: Int = total
  for count in ways {
    if not 0 < count <= left { return none }
    left -= count
  }

  if left == 0 and encode(ways, total) == bytes[..end] { tree } else { none }
}

pub fn Tree.total(self) -> Positive { Int(@bytes.load_le64(total_offset)) }

fn Tree.depth(self) -> Depth { stored_depth(@total(), @size) }

fn Tree.leaves_at(self, depth: Depth) -> Bitmap {
  Bitmap { bytes: @bytes[header_size + (depth - 1) * bitmap.packed_size(@size)..], width: @size }
}

fn Tree.ended_by(self, depth: Int) -> Int { @bytes.load_le16(2 * depth) }

// Returns an outcome, and spends just the flips that led to its leaf.
pub inline fn Tree.draw<G: Generator>(self, edit coins: Coins<G>) -> Int {
  if @size == 1 { return 0 }

  // Leaves are on the left, so as a number, the flips that end sooner are the smaller ones.
  flips = Int(coins.peek() >> (64 - quick_depth))
  depth = count_at_most(@bytes[..total_offset], flips)
  if depth > quick_depth {
    coins.spend(quick_depth)
    return @walk_stored(flips - @ended_by(quick_depth), edit coins)
  }

  coins.spend(depth)
  @leaves_at(depth).select((flips - @ended_by(depth - 1)) >> (quick_depth - depth))
}

// Counts how many of sixteen 2-byte numbers are at most `value`, four at a time and with no branch.
// None of them may be over 2^15.
inline fn count_at_most(numbers: [u8], value: Int) -> Int {
  require numbers.size == 32, 0 <= value < 0x8000

  lanes = u64(value + 0x8000) * 0x0001_0001_0001_0001
  var flags = u64(0)
  for word in 0..4 {
    flags |= ((lanes -% numbers.load_le64(8 * word)) & 0x8000_8000_8000_8000) >> word
  }

  flags.count_ones()
}

// Goes on a flip at a time from one of the branches at `quick_depth`, which count from the left.
fn Tree.walk_stored<G: Generator>(self, branch: Int, edit coins: Coins<G>) -> Int {
  var node = branch
  for depth in quick_depth + 1..=@depth() {
    leaves = @leaves_at(depth)
    leaf_count = leaves.count_ones()
    node = 2 * node + coins.flip()
    if node < leaf_count { return leaves.select(node) }
    node -= leaf_count
  }

  @walk_unstored(node, edit coins)
}

// Goes on from one of the branches at the last stored depth. After d digits, dividing ways by total
// leaves the remainder ways * 2^d mod total, and the next digit is 1 if that's at least half of
// total.
fn Tree.walk_unstored<G: Generator>(self, branch: Int, edit coins: Coins<G>) -> Int {
  total = @total()
  var node = branch, power = (i128(1) << @depth()) % total

  // Only an endless run of ones would keep this going, and that has no chance of happening.
  loop {
    node = 2 * node + coins.flip()
    for group in 0..@size.ceil_div(64) {
      for offset, ways in @group_ways(group) {
        if 2 * (power * ways % total) < total { continue }
        if node == 0 { return 64 * group + offset }
        node -= 1
      }
    }

    power = 2 * power % total
  }
}

// Returns the numerator of an outcome's chance, which is read from its leaves.
pub fn Tree.ways(self, outcome: Size) -> Int {
  require outcome < @size

  if @size == 1 { return @total() }
  var digits = u64(0)
  for depth in 1..=@depth() {
    digits |= ((@leaves_at(depth).word(outcome / 64) >> (outcome % 64)) & 1) << (64 - depth)
  }

  ways_from_digits(digits, @total())
}

pub fn Tree.all_ways(self) -> List<Int> {
  if @size == 1 { return [@total()] }
  var all = List<Int>()
  for group in 0..@size.ceil_div(64) { all.extend(@group_ways(group)) }
  all.truncate(@size)
  all
}

// Returns the numerators of 64 outcomes, with zeros for any that are past the last.
fn Tree.group_ways(self, group: Int) -> [Int; 64] {
  var square = [u64(0); 64]
  for depth in 1..=@depth() { square[64 - depth] = @leaves_at(depth).word(group) }
  bitmap.transpose(edit square)

  var ways = [0; 64]
  for offset, digits in square { ways[offset] = ways_from_digits(digits, @total()) }
  ways
}
