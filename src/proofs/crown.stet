// Why a crown's bytes lead to the leaves that it was made from.

part of crown

spec fn Band.has_leaf(self, leaf: Leaf, position: Int, series: Int) -> Bool {
  0 <= leaf.depth <= max_depth
    and 0 <= position < max_leaves
    and @top.series_of(leaf.depth, position) is some(own)
    and own == series
    and @labels.outcome_or_zero(position) == leaf.outcome
}

spec fn Band.has_entry(self, entry: Entry) -> Bool {
  @has_leaf(entry.leaf, entry.position, entry.series)
}

// Says whether a series of 7 flips leads to this leaf.
spec fn Band.leads(self, first: u64, leaf: Leaf) -> Bool {
  opaque

  0 <= leaf.depth <= max_depth and any position in 0..max_leaves {
    @has_leaf(leaf, position, first >> (max_depth - leaf.depth))
  }
}

pub spec fn Band.has_crown(self, bytes: [u8]) -> Bool {
  opaque

  bytes.size == packed_size and every first in 0..1 << max_depth {
    if leaf_for(bytes, u64(first)) is some(leaf) { @leads(u64(first), leaf) }
  }
}

spec fn are_in_a_row(entries: [Entry]) -> Bool {
  entries.size <= max_leaves and every number, entry in entries {
    entry.start() == if number == 0 { 0 } else { entries[number - 1].end() }
  }
}

spec fn are_shared(
  entries: [Entry],
  image: [u8],
  schedule: PackedSchedule,
  end: Int,
  width: LabelWidth,
) -> Bool {
  every entry in entries {
    every index in 0..end {
      band_at(image, schedule.format, schedule.odds_of(index), width) is some(band)
        and band.has_entry(entry)
    }
  }
}

spec fn has_packed(bytes: [u8; packed_size], entries: [Entry], number: Int) -> Bool {
  require 0 <= number < max_leaves, entries.size <= max_leaves

  entry = entries.get(number) else return bytes[number] == end_of(entries)
  bytes[number] == entry.end()
    and bytes[max_leaves + number] == entry.leaf.depth
    and bytes.load_le16(2 * (max_leaves + number)) == entry.leaf.outcome
}

proof fn entry_has_a_range(entry: Entry, first: u64) {
  claim 0 <= entry.start() < entry.end() <= 1 << max_depth
  claim if entry.start() <= first < entry.end() {
    first >> (max_depth - entry.leaf.depth) == entry.series
  }
}

spec fn count_at(counts: u64, number: Int) -> u64 {
  require 0 <= number < 8

  (counts >> (8 * number)) & 0xff
}

proof fn lanes_compare_the_counts(counts: u64, first: u64) {
  require first < count_at(counts, 7) <= 128
  require every number in 0..7 { count_at(counts, number) <= count_at(counts, number + 1) }
  claim every number in 0..8 {
    (number < count_passed(counts, first)) == (count_at(counts, number) <= first)
  }

  flags = (((first | 0x80) *% 0x0001_0101_0101_0101) -% counts) & 0x0080_8080_8080_8080
  each_lane_compares(counts, first)
  flags_are_counted(flags)
}

proof fn each_lane_compares(counts: u64, first: u64) {
  spec flags = (((first | 0x80) *% 0x0001_0101_0101_0101) -% counts) & 0x0080_8080_8080_8080

  require first < 128, every number in 0..7 { count_at(counts, number) <= 128 }

  claim every number in 0..7 {
    (count_at(flags, number) != 0) == (count_at(counts, number) <= first)
  }
}

proof fn flags_are_counted(flags: u64) {
  require flags & 0x0080_8080_8080_8080 == flags
  require every number in 0..6 {
    count_at(flags, number) != 0 or count_at(flags, number + 1) == 0
  }

  claim every number in 0..8 {
    (number < flags.count_ones()) == (count_at(flags, number) != 0)
  } by bits
}

proof fn bytes_lead_to_an_entry(bytes: [u8; packed_size], entries: [Entry], first: u64) {
  spec number = count_passed(bytes.load_le64(0), first)

  require first < 1 << max_depth,
    are_in_a_row(entries),
    every each in 0..max_leaves { has_packed(bytes, entries, each) }

  claim if leaf_for(bytes, first) is some(leaf) {
    number < entries.size
      and entries[number].leaf == leaf
      and entries[number].series == first >> (max_depth - leaf.depth)
  }

  counts = bytes.load_le64(0)
  prove every entry in entries { 0 <= entry.start() < entry.end() <= 128 }

  prove every each in 0..8 { count_at(counts, each) == bytes[each] }
  prove every each in 0..7 { bytes[each] <= bytes[each + 1] }

  if first < bytes[7] {
    lanes_compare_the_counts(counts, first)
    prove has_packed(bytes, entries, number) and first < bytes[number]
    if number > 0 {
      prove has_packed(bytes, entries, number - 1) and bytes[number - 1] <= first
    }

    entry_has_a_range(entries[number], first)
  }
}

proof fn entries_make_a_crown(bytes: [u8; packed_size], entries: [Entry], band: Band) {
  require are_in_a_row(entries),
    every number in 0..max_leaves { has_packed(bytes, entries, number) }
  require every entry in entries { band.has_entry(entry) }
  claim band.has_crown(bytes)

  prove every first in 0..1 << max_depth {
    if leaf_for(bytes, u64(first)) is some(leaf) { band.leads(u64(first), leaf) }
  } by {
    bytes_lead_to_an_entry(bytes, entries, u64(first))
  }
}

proof fn shared_entries_make_a_crown(
  bytes: [u8; packed_size],
  entries: [Entry],
  image: [u8],
  schedule: PackedSchedule,
  width: LabelWidth,
) {
  require are_in_a_row(entries),
    every number in 0..max_leaves { has_packed(bytes, entries, number) }
  require image.size <= Size.max_items()  // An importer's proof needs this (test/importer.sh).
  require are_shared(entries, image, schedule, schedule.count(), width)
  claim suits(bytes, image, schedule, width)

  prove every index in 0..schedule.count() {
    if band_at(image, schedule.format, schedule.odds_of(index), width) is some(band) {
      band.has_crown(bytes)
    }
  } by {
    if band_at(image, schedule.format, schedule.odds_of(index), width) is some(found) {
      entries_make_a_crown(bytes, entries, found)
    }
  }
}
