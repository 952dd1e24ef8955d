// A tail carries a tree on until its digits fix each numerator.
//
//   1 byte         0, which tells it from a recipe (see parts.stet)
//   8 bytes        the chances' common denominator
//   the rest       a Bitmap for each depth that's below the top
//
// In the first format, the denominator is in the tree's header, and these Bitmaps follow the top's.

part of tree

const tail_header_size = 9

// A numerator can be recovered from as many digits as the total has.
pub fn stored_depth(total: Positive, size: Width) -> Depth {
  claim size == 1 or (result >= quick_depth and total < 1 << result)

  if size == 1 { 0 } else { max(u64(total).bit_width(), top_depth(size)) }
}

// Returns the numerator of the first fraction over `total` that's at least `digits / 2^64`.
fn ways_from_digits(digits: u64, total: Positive) -> Int {
  claim never panics
  claim (result - 1) * (1 << 64) < digits * total <= result * (1 << 64)

  Int((i128(digits) * total + u64.max_value()) >> 64)
}

// The digits that are stored are enough to give back any numerator exactly.
pub proof fn stored_digits_fix_the_chance(
  ways: Positive,
  total: Positive,
  size: Width,
  stored: u64,
) {
  require ways < total, size > 1
  require 0 <= binary_digits(ways, total) - stored < 1 << (64 - stored_depth(total, size))
  claim ways_from_digits(stored, total) == ways

  // The digits that are left out are worth less than 1 / total.
  depth = stored_depth(total, size)
  prove total * (1 << (64 - depth)) <= 1 << 64
}

pub fn tail_rows_size(total: Positive, size: Width) -> Int {
  (stored_depth(total, size) - top_depth(size)) * bitmap.packed_size(size)
}

// Appends the tail of a tree whose leaves have been found to its stored depth.
pub fn write_tail(edit output: List<u8>, leaves: Leaves, total: Positive, size: Width) {
  output.push(0)
  output.put_le64(u64(total))
  write_tail_rows(edit output, leaves, total, size)
}

fn write_tail_rows(edit output: List<u8>, leaves: Leaves, total: Positive, size: Width) {
  var offset: Int = output.size
  output.grow_by(tail_rows_size(total, size) + bitmap.slack, 0)
  for depth in top_depth(size) + 1..=stored_depth(total, size) {
    bitmap.write(edit output[offset..], size, index => leaves.word(depth, index))
    offset += bitmap.packed_size(size)
  }

  output.truncate(offset)
}

// A tree's top with its tail. It's read where it lies.
pub type WholeTree { pub readonly top: Tree, pub readonly total: Positive, tail_rows: [u8] }
  claim @top.is_all_there() and tail_rows_size(@total, @top.size) + bitmap.slack <= @tail_rows.size

// Returns none unless the tail is all there. In the first format, `tail` isn't used.
pub fn WholeTree.within(top: Tree, tail: [u8]) -> WholeTree? {
  from top, tail
  claim never panics
  claim if result is some(whole) { identical(whole.top, top) }

  if not top.is_all_there() { return none }
  is_first = top.format is :first
  if not is_first and tail.first() != 0 { return none }
  stated = if is_first { top.bytes.le_i64(counts_size) } else { tail.le_i64(1) }
  total = try Positive.of(try stated)
  tail_rows = if is_first {
    top.bytes[packed_size(top.size, :first)..]
  } else {
    tail[tail_header_size..]
  }

  if tail_rows_size(total, top.size) + bitmap.slack > tail_rows.size { return none }
  WholeTree { top, total, tail_rows }
}

// The tree of the numerators that the rows give.
pub spec fn WholeTree.ideal(self) -> IdealTree {
  opaque

  claim result.total == @total and result.ways.size == @top.size
  claim every position, ways in result.ways { ways == @numerator(position) }

  IdealTree { ways: range_list(0, @top.size).map(position => @numerator(position)), total: @total }
}

spec fn WholeTree.numerator(self, position: Int) -> Int {
  if @top.size > 1 and 0 <= position < @top.size {
    @group_ways(position / 64)[position % 64]
  } else {
    @total
  }
}

// Every stored row is that of the ideal tree.
pub spec fn WholeTree.is_right(self) -> Bool {
  @top.is_top_of(@ideal()) and @has_rows_before(@depth() + 1)
}

spec fn WholeTree.has_rows_before(self, end: Int) -> Bool {
  every depth in 1..min(end, @depth() + 1) { @leaves_at(depth).holds(@ideal().leaves(depth)) }
}

// Says whether the compiler could have written this tree.
pub fn WholeTree.is_sound(self, edit leaves: Leaves) -> Bool {
  claim if result { @is_right() }

  ways = @all_ways()
  if not @top.has_chances(ways, @total, @depth(), edit leaves) { return false }
  for depth in top_depth(@top.size) + 1..@depth() + 1 {
    invariant @has_rows_before(depth)

    if not @leaves_at(depth)
        .has_words(leaves.all(), depth - 1, proof_only(@ideal().leaves(depth))) {
      return false
    }
  }

  true
}

fn WholeTree.depth(self) -> Depth { stored_depth(@total, @top.size) }

inline fn WholeTree.leaves_at(self, depth: Depth) -> Bitmap {
  proved require 1 <= depth <= @depth()
  claim never panics
  claim result.is_all_there() and result.width <= @top.size

  row = depth - top_depth(@top.size) - 1
  if row < 0 { return @top.leaves_at(depth) }
  Bitmap { bytes: @tail_rows[row * bitmap.packed_size(@top.size)..], width: @top.size }
}

// Returns the numerator of an outcome's chance, which is read from its leaves.
pub fn WholeTree.ways(self, outcome: Size) -> Int {
  require outcome < @top.size
  claim never panics
  claim if @is_right() { result == @ideal().ways[outcome] }

  if @top.size == 1 { return @total }
  spec ways = @ideal().ways[outcome]
  prove if @is_right() { 0 < ways < @total }

  var digits = u64(0)
  for depth in 1..@depth() + 1 {
    invariant if @is_right() {
      digits == digits_to(depth - 1, ways, @total) and digits < 1 << (depth - 1)
    }

    word = @leaves_at(depth).word_or_zero(outcome / 64)
    prove if @is_right() {
      2 * digits + bits.bit(word, outcome % 64) == digits_to(depth, ways, @total)
    } by {
      bitmap.each_word_matches(@leaves_at(depth), @ideal().leaves(depth), outcome / 64)
      ideal.digits_grow_by_one(depth, ways, @total)
    }

    digits = digits +% digits +% ((word >> (outcome % 64)) & 1)
  }

  proof if @is_right() {
    shifted_digits_fix_the_chance(ways, @total, @top.size, digits)
  }

  ways_from_digits(digits <<% (64 - @depth()), @total)
}

pub fn WholeTree.all_ways(self) -> List<Int> {
  claim never panics
  claim result == @ideal().ways

  if @top.size == 1 { return [@total] }
  var all = List<Int>()
  for group in 0..@top.size.ceil_div(64) {
    invariant all.size == 64 * group
    invariant every position in 0..min(all.size, @top.size) {
      all[position] == @numerator(position)
    }

    all.extend(@group_ways(group))
  }

  all.truncate(@top.size)
  all
}

// Returns the numerators of 64 outcomes, with zeros for any that are past the last.
fn WholeTree.group_ways(self, group: Int) -> [Int; 64] {
  claim never panics
  claim terminates

  var square = [u64(0); 64]
  for depth in 1..@depth() + 1 { square[64 - depth] = @leaves_at(depth).word_or_zero(group) }
  bitmap.transpose(edit square)

  var ways = [0; 64]
  for offset, digits in square { ways[offset] = ways_from_digits(digits, @total) }
  ways
}

pub WholeTree is Numerators {
  spec fn are_those_of(self, tree: IdealTree) -> Bool { tree == @ideal() }

  fn group(self, number: Size, _tree: ProofOnly<IdealTree>) -> [Int; 64] {
    if @top.size == 1 { [Int(@total); 64] } else { @group_ways(number) }
  }
}
