// The first few leaves that all of a table's trees have in common.
//
// Those are usually where most draws end, as with "nothing" and gold. Such a draw has the same
// result at every place, so it needn't wait for that place's tree to come from memory.
//
//   8 * 1 byte     for each leaf, how many series of 7 flips end there or at an earlier leaf
//   8 * 1 byte     each leaf's depth
//   8 * 2 bytes    each leaf's outcome
//
// If there are fewer than 8 leaves, the rest repeat the last count, and are otherwise zeros.

import ./layout { LabelWidth, Labels, PackedSchedule }
import ./tree { Tree }

pub const packed_size = 32

const max_leaves = 8
const max_depth = 7

// No draw ends in this one.
pub const empty = [u8(0); packed_size]

pub data Leaf { depth: Int, outcome: Int }

// Returns the leaf that some flips lead to, if it's in the crown at the start of `bytes`.
pub inline fn leaf_at(bytes: [u8], flips: u64) -> Leaf? {
  require bytes.size >= packed_size

  first = flips >> (64 - max_depth)
  if first >= bytes[max_leaves - 1] { return none }

  // This compares the flips with the first seven counts at once.
  lanes = (first | 0x80) * 0x0001_0101_0101_0101
  number = ((lanes -% bytes.load_le64(0)) & 0x0080_8080_8080_8080).count_ones()
  Leaf { depth: bytes[max_leaves + number], outcome: bytes.load_le16(2 * (max_leaves + number)) }
}

// Returns the crown of a table whose schedules, trees and labels are in `image`, and are sound.
pub fn encode(image: [u8], schedules: [PackedSchedule], width: LabelWidth) -> [u8; packed_size] {
  var leaves = List<Leaf>()
  for number, schedule in schedules {
    for index in 0..schedule.band_count() {
      if index % 8 == 0 { prefetch_bands(image, schedule, index) }
      odds = schedule.odds(index)
      tree = Tree.trusted(image[odds.tree..], schedule.format)
      labels = Labels { bytes: image[odds.labels..], width }
      if number == 0 and index == 0 { leaves = first_leaves(tree, labels) }
      leaves.truncate(count_shared(leaves, tree, labels))

      // Asking a crown first only saves time if it usually has the answer.
      if leaves.sum(series_count) < 1 << (max_depth - 1) { return empty }
    }
  }

  var bytes = empty, ended = 0
  for number, leaf in leaves {
    ended += series_count(leaf)
    bytes[number..max_leaves].fill(u8(ended))
    bytes[max_leaves + number] = u8(leaf.depth)
    bytes.store_le16(2 * (max_leaves + number), u16(leaf.outcome))
  }

  bytes
}

fn prefetch_bands(image: [u8], schedule: PackedSchedule, first: Int) {
  for index in first..min(first + 12, schedule.band_count()) {
    odds = schedule.odds(index)
    for offset in [Int(odds.labels), odds.tree, Int(odds.tree) + 63] { image.prefetch(offset) }
  }
}

fn series_count(leaf: Leaf) -> Int { 1 << (max_depth - leaf.depth) }

fn first_leaves(tree: Tree, labels: Labels) -> List<Leaf> {
  var leaves = List<Leaf>(), ended = 0
  while leaves.size < max_leaves and ended < 1 << max_depth {
    leaf = leaf_after(ended, tree, labels) else break
    if leaf.depth > max_depth or leaf.outcome > u16.max_value() { break }
    leaves.push(leaf)
    ended += series_count(leaf)
  }

  leaves
}

fn count_shared(leaves: [Leaf], tree: Tree, labels: Labels) -> Int {
  var ended = 0
  for number, leaf in leaves {
    if leaf_after(ended, tree, labels) != leaf { return number }
    ended += series_count(leaf)
  }

  leaves.size
}

inline fn leaf_after(ended: Int, tree: Tree, labels: Labels) -> Leaf? {
  (depth, position) = try tree.quick_leaf(u64(ended) << (64 - max_depth))
  Leaf { depth, outcome: labels.outcome(position) }
}
