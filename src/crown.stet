// The first few leaves that all of a table's trees have in common.
//
// Those are usually where most draws end, as with "nothing" and gold. Such a draw has the same
// result at every place, so it needn't wait for that place's tree to come from memory.
//
//   8 * 1 byte     for each leaf, how many series of 7 flips end there or at an earlier leaf
//   8 * 1 byte     each leaf's depth
//   8 * 2 bytes    each leaf's outcome
//
// If there are fewer than 8 leaves, the rest repeat the last count, and are otherwise zeros.

part proofs/crown

import ./coins { first_flips }
import ./format { Format }
import ./ideal { IdealTree }
import ./layout { LabelWidth, Labels, PackedOdds, PackedSchedule }
import ./tree { Tree, series_ends_at_the_leaf }

pub const packed_size = 32

const max_leaves = 8
const max_depth = 7

// No draw ends in this one.
pub const empty = [u8(0); packed_size]

pub data Leaf { depth: Int, outcome: Int }

// Returns the leaf that some flips lead to, if it's in the crown at the start of `bytes`.
pub inline fn leaf_at(bytes: [u8], flips: u64) -> Leaf? {
  require bytes.size >= packed_size

  leaf_for(bytes, flips >> (64 - max_depth))
}

inline fn leaf_for(bytes: [u8], first: u64) -> Leaf? {
  require bytes.size >= packed_size, first < 1 << max_depth
  claim never panics

  if first >= bytes[max_leaves - 1] { return none }
  number = count_passed(bytes.load_le64(0), first)
  Leaf { depth: bytes[max_leaves + number], outcome: bytes.load_le16(2 * (max_leaves + number)) }
}

// This compares the flips with the first seven counts at once.
inline fn count_passed(counts: u64, first: u64) -> Int {
  claim 0 <= result < max_leaves by bits

  ((((first | 0x80) *% 0x0001_0101_0101_0101) -% counts) & 0x0080_8080_8080_8080).count_ones()
}

// The top and the labels of one band.
pub data Band { top: Tree, labels: Labels }

pub inline fn band_at(image: [u8], format: Format, odds: PackedOdds, width: LabelWidth) -> Band? {
  Band {
    top: try Tree.within(layout.piece_at(image, odds.tree), format),
    labels: Labels { bytes: layout.piece_at(image, odds.labels), width },
  }
}

// Wherever the crown has an answer, that's a leaf which each of the schedule's bands has too.
pub spec fn suits(bytes: [u8], image: [u8], schedule: PackedSchedule, width: LabelWidth) -> Bool {
  opaque

  bytes.size == packed_size and every index in 0..schedule.count() {
    if band_at(image, schedule.format, schedule.odds_of(index), width) is some(band) {
      band.has_crown(bytes)
    }
  }
}

// A draw that ends in a crown ends just where it would in the band's ideal tree.
pub proof fn a_crown_follows_the_tree(bytes: [u8], band: Band, tree: IdealTree, flips: u64) {
  require bytes.size == packed_size, band.has_crown(bytes), band.top.is_top_of(tree)
  claim if leaf_at(bytes, flips) is some(leaf) {
    0 <= leaf.depth <= max_depth and any position, outcome in band.labels.first(band.top.size) {
      outcome == leaf.outcome
        and tree.has_leaf(leaf.depth, first_flips(flips, leaf.depth), position)
    }
  }

  first = flips >> (64 - max_depth)
  if leaf_for(bytes, first) is some(found) {
    prove band.leads(first, found)
    prove first_flips(flips, found.depth) == first >> (max_depth - found.depth) by {
      cases found.depth
    }

    prove every position in 0..max_leaves {
      if band.has_leaf(found, position, first >> (max_depth - found.depth)) {
        band.labels.first(band.top.size).get(position) is some(outcome)
          and outcome == found.outcome
          and tree.has_leaf(found.depth, first_flips(flips, found.depth), position)
      }
    } by {
      series_ends_at_the_leaf(band.top, tree, found.depth, position)
    }
  }
}

// A leaf of a crown, with its position in a tree, and the series of flips that ends there.
data Entry { leaf: Leaf, position: Int, series: Int }
  where 0 <= leaf.depth <= max_depth
    and 0 <= position < max_leaves
    and 0 <= series < 1 << leaf.depth

fn Entry.start(self) -> Int { @series << (max_depth - @leaf.depth) }
fn Entry.end(self) -> Int { (@series + 1) << (max_depth - @leaf.depth) }

fn end_of(entries: [Entry]) -> Int {
  if entries.last() is some(last) { last.end() } else { 0 }
}

// Returns the crown of a table whose schedules, trees and labels are in `image`, and are sound.
pub fn encode(image: [u8], schedules: [PackedSchedule], width: LabelWidth) -> [u8; packed_size] {
  claim every schedule in schedules { suits(result, image, schedule, width) }

  entries = shared_entries(image, schedules, width)
  bytes = pack(entries)
  prove every schedule in schedules { suits(bytes, image, schedule, width) } by {
    shared_entries_make_a_crown(bytes, entries, image, schedule, width)
  }

  bytes
}

fn shared_entries(image: [u8], schedules: [PackedSchedule], width: LabelWidth) -> List<Entry> {
  claim are_in_a_row(result)
  claim every schedule in schedules { are_shared(result, image, schedule, schedule.count(), width) }

  first = schedules.first() else return []
  var entries = first_entries(band_at(image, first.format, first.odds(0), width) else return [])
  for number, schedule in schedules {
    invariant every done in schedules[..number] {
      are_shared(entries, image, done, done.count(), width)
    }

    keep_shared(edit entries, image, schedule, width)
  }

  entries
}

fn keep_shared(
  edit entries: List<Entry>,
  image: [u8],
  schedule: PackedSchedule,
  width: LabelWidth,
) {
  claim entries.is_prefix_of(old entries)
    and are_shared(entries, image, schedule, schedule.count(), width)

  if entries.is_empty() { return }
  for index in 0..schedule.band_count() {
    invariant entries.is_prefix_of(old entries)
      and are_shared(entries, image, schedule, index, width)

    if index % 8 == 0 { prefetch_bands(image, schedule, index) }
    band = band_at(image, schedule.format, schedule.odds(index), width)
      else panic("these trees are sound")
    entries.truncate(count_shared(entries, band))

    // Asking a crown first only saves time if it usually has the answer.
    if end_of(entries) < 1 << (max_depth - 1) { return entries.clear() }
  }
}

fn prefetch_bands(image: [u8], schedule: PackedSchedule, first: Int) {
  for index in first..min(first + 12, schedule.band_count()) {
    odds = schedule.odds(index)
    for offset in [Int(odds.labels), odds.tree, Int(odds.tree) + 63] { image.prefetch(offset) }
  }
}

// Outcomes are likeliest first, so the first few leaves belong to the first few positions.
fn first_entries(band: Band) -> List<Entry> {
  claim are_in_a_row(result)

  var entries = List<Entry>()
  for depth in 0..max_depth + 1 {
    for position in 0..min(band.top.size, max_leaves) {
      series = band.top.series_of(depth, position) else continue
      entry = Entry {
        leaf: Leaf { depth, outcome: band.labels.outcome(position) },
        position,
        series,
      }

      is_next = entries.size < max_leaves and entry.start() == end_of(entries)
      if not is_next or entry.leaf.outcome > u16.max_value() { return entries }
      entries.push(entry)
    }
  }

  entries
}

fn count_shared(entries: [Entry], band: Band) -> Int {
  claim 0 <= result <= entries.size and every entry in entries[..result] { band.has_entry(entry) }

  for number, entry in entries {
    invariant every done in entries[..number] { band.has_entry(done) }

    if band.top.series_of(entry.leaf.depth, entry.position) != entry.series { return number }
    if band.labels.outcome(entry.position) != entry.leaf.outcome { return number }
  }

  entries.size
}

fn pack(entries: [Entry]) -> [u8; packed_size] {
  require entries.size <= max_leaves
  claim every number in 0..max_leaves { has_packed(result, entries, number) }

  var bytes = empty
  for number in 0..max_leaves {
    bytes[number] = u8(end_of(entries.first_items(number + 1)))
    entry = entries.get(number) else continue
    bytes[max_leaves + number] = u8(entry.leaf.depth)
    bytes.store_le16(2 * (max_leaves + number), u16(entry.leaf.outcome))
  }

  bytes
}
