// A tail carries a tree on until its digits fix each numerator.
//
//   1 byte         0, which tells it from a recipe (see parts.stet)
//   8 bytes        the chances' common denominator
//   the rest       a Bitmap for each depth that's below the top
//
// In the first format, the denominator is in the tree's header, and these Bitmaps follow the top's.

part of tree

const tail_header_size = 9

// A numerator can be recovered from as many digits as the total has.
pub fn stored_depth(total: Positive, size: Width) -> Depth {
  claim size == 1 or (result >= quick_depth and total < 1 << result)

  if size == 1 { 0 } else { max(u64(total).bit_width(), top_depth(size)) }
}

// Returns the numerator of the first fraction over `total` that's at least `digits / 2^64`.
fn ways_from_digits(digits: u64, total: Positive) -> Int {
  claim (result - 1) * (1 << 64) < digits * total <= result * (1 << 64)

  Int((i128(digits) * total + u64.max_value()) >> 64)
}

// The digits that are stored are enough to give back any numerator exactly.
pub proof fn stored_digits_fix_the_chance(
  ways: Positive,
  total: Positive,
  size: Width,
  stored: u64,
) {
  require ways < total, size > 1
  require 0 <= binary_digits(ways, total) - stored < 1 << (64 - stored_depth(total, size))
  claim ways_from_digits(stored, total) == ways

  // The digits that are left out are worth less than 1 / total.
  depth = stored_depth(total, size)
  prove total * (1 << (64 - depth)) <= 1 << 64
}

pub fn tail_rows_size(total: Positive, size: Width) -> Int {
  (stored_depth(total, size) - top_depth(size)) * bitmap.packed_size(size)
}

// Appends the tail of a tree whose leaves have been found to its stored depth.
pub fn write_tail(edit output: List<u8>, leaves: Leaves, total: Positive, size: Width) {
  output.push(0)
  output.put_le64(u64(total))
  write_tail_rows(edit output, leaves, total, size)
}

fn write_tail_rows(edit output: List<u8>, leaves: Leaves, total: Positive, size: Width) {
  var offset: Int = output.size
  output.grow_by(tail_rows_size(total, size) + bitmap.slack, 0)
  for depth in top_depth(size) + 1..=stored_depth(total, size) {
    bitmap.write(edit output[offset..], size, index => leaves.word(depth, index))
    offset += bitmap.packed_size(size)
  }

  output.truncate(offset)
}

// A tree's top with its tail. It's read where it lies.
pub type WholeTree { pub readonly top: Tree, pub readonly total: Positive, tail_rows: [u8] }

// Returns none unless the tail is all there. In the first format, `tail` isn't used.
pub fn WholeTree.within(top: Tree, tail: [u8]) -> WholeTree? {
  from top, tail

  is_first = top.format is :first
  if not is_first and tail.first() != 0 { return none }
  stated = if is_first { top.bytes.le_i64(counts_size) } else { tail.le_i64(1) }
  total = try Positive.of(try stated)
  tail_rows = if is_first {
    top.bytes[packed_size(top.size, :first)..]
  } else {
    tail[tail_header_size..]
  }

  if tail_rows_size(total, top.size) + bitmap.slack > tail_rows.size { return none }
  WholeTree { top, total, tail_rows }
}

// Says whether the compiler could have written this tree.
pub fn WholeTree.is_sound(self, edit leaves: Leaves, edit scratch: List<u8>) -> Bool {
  ways = @all_ways()
  var left: Int = @total, previous: Int = @total
  for count in ways {
    if not 0 < count <= min(left, previous) { return false }
    left -= count
    previous = count
  }

  if left != 0 { return false }
  leaves.find(ways, @total, @depth())
  scratch.clear()
  write_tail_rows(edit scratch, leaves, @total, @top.size)
  @tail_rows.starts_with(scratch) and @top.has_leaves(leaves, edit scratch)
}

fn WholeTree.depth(self) -> Depth { stored_depth(@total, @top.size) }

// Calls `visit` with each stored depth, and a bit for each of 64 outcomes that has a leaf there.
inline fn WholeTree.each_word(self, group: Int, visit: fn(Int, u64)) {
  size = @top.size
  for depth in 1..=top_depth(size) {
    leaves = @top.leaves_at(depth)
    if 64 * group < leaves.width { visit(depth, leaves.word(group)) }
  }

  for row in 0..@depth() - top_depth(size) {
    leaves = Bitmap { bytes: @tail_rows[row * bitmap.packed_size(size)..], width: size }
    visit(top_depth(size) + 1 + row, leaves.word(group))
  }
}

// Returns the numerator of an outcome's chance, which is read from its leaves.
pub fn WholeTree.ways(self, outcome: Size) -> Int {
  require outcome < @top.size

  if @top.size == 1 { return @total }
  var digits = u64(0)
  @each_word(outcome / 64, (depth, word) => {
    digits |= ((word >> (outcome % 64)) & 1) << (64 - depth)
  })

  ways_from_digits(digits, @total)
}

pub fn WholeTree.all_ways(self) -> List<Int> {
  if @top.size == 1 { return [@total] }
  var all = List<Int>()
  for group in 0..@top.size.ceil_div(64) { all.extend(@group_ways(group)) }
  all.truncate(@top.size)
  all
}

// Returns the numerators of 64 outcomes, with zeros for any that are past the last.
fn WholeTree.group_ways(self, group: Int) -> [Int; 64] {
  var square = [u64(0); 64]
  @each_word(group, (depth, word) => { square[64 - depth] = word })
  bitmap.transpose(edit square)

  var ways = [0; 64]
  for offset, digits in square { ways[offset] = ways_from_digits(digits, @total) }
  ways
}

// Returns the outcome of a draw that left the top at this branch.
pub fn WholeTree.finish_draw<G: Generator>(self, branch: Int, edit coins: Coins<G>) -> Int {
  @top.walk_unstored(branch, edit coins, @total, group => @group_ways(group))
}
