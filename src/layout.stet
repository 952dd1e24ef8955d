// How an image is laid out. Numbers are little-endian, and offsets count from the image's start.
//
//   4 bytes        "LOOT"
//   2 bytes        the format's version
//   2 * 2 bytes    the first and last levels
//   3 lists        the names of the regions, tables and outcomes: a varint size, and then words
//   the kills      only in version 3 (see packed_kills.stet)
//   4 bytes each   the directory: for each table, and each region in turn, a schedule's offset,
//                  and then the same for each helper that a kill rolls on
//   4 bytes each   for each table, the offset of its crown (see crown.stet)
//   4 bytes        the offset of the parts
//   the pieces     trees (see tree.stet), labels, tails or recipes, schedules and crowns, each once
//   the parts      the odds that recipes are mixed from (see parts.stet)
//   8 bytes        the CRC-64 of all that, which is also the slack for reading pieces by words
//
// The first format has no crowns, recipes or parts, and no offsets for them.

part packed_kills

import crc
import cursor { Cursor }
import parallel
import ./damaged { Damaged }
import ./format { Format }
import ./odds { Outcome, Positive, nothing }
import ./world { Level, Levels }

pub const magic = "LOOT"
pub const checksum_size = 8

// This is the second format with kills. An image that has none keeps that format's own version, so
// that earlier releases can still open it.
const version_with_kills: u16 = 3

// The number of a region, a table or an outcome is its position here.
pub data Header {
  format: Format,
  levels: Levels,
  regions: Set<Text>,
  tables: Set<Text>,
  outcomes: Set<Text>,
  kills: Kills = Map(),
  helper_count: Size = 0,
  kill_item_count: Size = 0,
}

// Counts the tables and helpers whose odds are in the image.
pub fn Header.stored_count(self) -> Int { @tables.size + @helper_count }

pub fn Header.encode(self) -> List<u8> {
  var output = copy magic.bytes
  output.put_le16(if @kills.is_empty() { @format.version } else { version_with_kills })
  output.put_le16(u16(@levels.first))
  output.put_le16(u16(@levels.last))
  put_names(edit output, @regions)
  put_names(edit output, @tables)
  put_names(edit output, @outcomes)
  if not @kills.is_empty() { @put_kills(edit output) }
  output
}

fn put_names(edit output: List<u8>, names: Set<Text>) {
  cursor.put_length_prefixed(edit output, names.keys().join(" "))
}

// This has the polynomial of `crc.crc64`.
const crc_joiner = crc.Crc64.of(0xc96c_5795_d787_0f42)

// Returns `crc.crc64(0, bytes)`, which it works out on all cores.
pub fn checksum(bytes: [u8], chunk_size: Positive = 1 << 20) -> u64 {
  chunks = bytes.chunks(chunk_size).list()
  var joined = u64(0)
  for index, sum in parallel.map(chunks, chunk => crc.crc64(0, chunk)) {
    joined = if index == 0 { sum } else { crc_joiner.combine(joined, sum, chunks[index].size) }
  }

  joined
}

// Tests the image's checksum, and returns its header and the offset of its directory.
pub fn read_header(image: [u8]) -> (Header, Size) fails Damaged {
  claim if succeeds { result.0.outcomes.position("nothing") == Int(nothing) }
  claim if succeeds { result.0.has_sound_kills() }

  if not image.starts_with(magic) { fail :not_an_image }
  version = image.le16(magic.size) else fail :bad_checksum
  has_kills = version == version_with_kills
  format: Format = if has_kills {
    :second
  } else {
    Format.all.first_where(known => known.version == version) else fail :unknown_version(version)
  }

  contents = image.slice(0, image.size - checksum_size) else fail :bad_checksum
  if image.le64(contents.size) != checksum(contents) { fail :bad_checksum }

  var input = cursor.new(contents)
  header = Header.decode(edit input, format, has_kills) catch cursor.Error(error) {
    fail :malformed(error.offset)
  }

  (header, input.position())
}

fn Header.decode(edit input: Cursor, format: Format, has_kills: Bool) -> Header {
  claim if succeeds { result.outcomes.position("nothing") == Int(nothing) }
  claim if succeeds { result.has_sound_kills() }

  levels_offset = input.bytes(magic.size + 2).size
  (first, last) = (input.le16(), input.le16())
  if first > last { fail Damaged.malformed(levels_offset) }
  regions = read_names(edit input)
  tables = read_names(edit input)
  outcomes_offset = input.position()
  outcomes = read_names(edit input)
  if outcomes.position("nothing") != nothing { fail Damaged.malformed(outcomes_offset) }
  header = Header { format, levels: Levels { first, last }, regions, tables, outcomes }
  if has_kills { header.with_kills(edit input) } else { header }
}

fn read_names(edit input: Cursor) -> Set<Text> {
  offset = input.position()
  text = input.length_prefixed().utf8() else fail Damaged.malformed(offset)
  var names = Set<Text>()
  for name in text.words() {
    if not names.add(name) { fail Damaged.malformed(offset) }
  }

  names
}

pub fn Header.directory_size(self) -> Int { 4 * @stored_count() * @regions.size }

// These two count from the directory's start.
pub fn Header.crown_entry(self, table_id: Int) -> Int { @directory_size() + 4 * table_id }
pub fn Header.parts_entry(self) -> Int { @crown_entry(@tables.size) }

// Returns the number of an entry in the directory.
pub fn Header.entry(self, table_id: Int, region: Int) -> Int { table_id * @regions.size + region }

// Items that only kills name are in no tree, so they don't widen its labels.
pub fn Header.label_width(self) -> LabelWidth {
  u64(@outcomes.size - @kill_item_count - 1).bit_width()
}

// The offsets of the pieces that make up some odds.
pub data PackedOdds { tree: u32, labels: u32, tail: u32 }

// A run of levels with the same odds.
pub data PackedBand { first_level: Level, odds: PackedOdds }

// A table's bands in one region: a 4-byte count, and then the fields of each, in order of level.
// In the first format, a tail is part of its tree, and has no field.
pub data PackedSchedule { bytes: [u8], format: Format }

pub fn encode_schedule(bands: [PackedBand]) -> List<u8> {
  var output = List<u8>()
  output.put_le32(u32(bands.size))
  for band in bands {
    output.put_le16(u16(band.first_level))
    output.put_le32(band.odds.tree)
    output.put_le32(band.odds.labels)
    output.put_le32(band.odds.tail)
  }

  output
}

// Returns a table's different schedules, and for each region, the number of its own.
pub fn schedules_of(
  image: [u8],
  header: Header,
  directory: Size,
  table_id: Int,
) -> (List<PackedSchedule>, List<Int>) {
  from image
  claim result.1.size == header.regions.size
  claim every class in 0..result.0.size { result.1.has(class) }
  claim every region, class in result.1 {
    0 <= class < result.0.size
      and result.0[class] == schedule_in(image, header, directory, table_id, region)
  }

  var schedules = List<PackedSchedule>(), classes = List<Int>(), offsets = Map<u32, Bool>()
  for region in 0..header.regions.size {
    invariant classes.size == region and schedules.size == offsets.size
    invariant every class, schedule in schedules {
      schedule == schedule_at(image, header.format, offsets.key_at(class))
    }

    offset = image.load_le32(directory + 4 * header.entry(table_id, region))
    classes.push(offsets.position_or_insert(offset, true))
    if offsets.size > schedules.size { schedules.push(schedule_at(image, header.format, offset)) }
  }

  (schedules, classes)
}

// The schedule that the directory has for a table in a region.
pub spec fn schedule_in(
  image: [u8],
  header: Header,
  directory: Int,
  table_id: Int,
  region: Int,
) -> PackedSchedule {
  opaque

  schedule_at(
    image,
    header.format,
    word_at(image, directory + 4 * (table_id * header.regions.size + region)),
  )
}

pub fn schedule_at(image: [u8], format: Format, offset: u32) -> PackedSchedule {
  PackedSchedule { bytes: piece_at(image, offset), format }
}

// An offset that's past the end has no bytes, which no piece is sound with.
pub inline fn piece_at(image: [u8], offset: u32) -> [u8] { image[min(Int(offset), image.size)..] }

pub spec fn PackedSchedule.count(self) -> Int { @bytes.le32(0) else 0 }

pub spec fn PackedSchedule.start_of(self, index: Int) -> Int {
  opaque

  if 0 <= index < 1 << 32 { @bytes.le16(@offset_of(index)) else 0 } else { 0 }
}

pub spec fn PackedSchedule.odds_of(self, index: Int) -> PackedOdds {
  opaque

  tree = word_at(@bytes, @offset_of(index) + 2)
  tail = if @format is :first { tree } else { word_at(@bytes, @offset_of(index) + 10) }
  PackedOdds { tree, labels: word_at(@bytes, @offset_of(index) + 6), tail }
}

spec fn PackedSchedule.offset_of(self, index: Int) -> Int {
  if @format is :first { 4 + 10 * index } else { 4 + 14 * index }
}

pub spec fn word_at(bytes: [u8], offset: Int) -> u32 {
  opaque

  if 0 <= offset <= bytes.size - 4 { bytes.load_le32(offset) } else { 0 }
}

// A level has the odds of the last band that has started by then.
pub spec fn PackedSchedule.odds_for(self, level: Int) -> PackedOdds { @odds_of(@band_for(level)) }

pub spec fn PackedSchedule.band_for(self, level: Int) -> Int { @last_started(level, @count() - 1) }

spec fn PackedSchedule.last_started(self, level: Int, index: Int) -> Int {
  claim 0 <= result <= max(index, 0) and (result == 0 or @start_of(result) <= level)
  claim every later in result + 1..index + 1 { @start_of(later) > level }

  if index <= 0 { return 0 }
  if @start_of(index) <= level { index } else { @last_started(level, index - 1) }
}

// The bands are all there, and divide up the levels.
pub spec fn PackedSchedule.divides(self, levels: Levels) -> Bool {
  @is_all_there()
    and @start_of(0) == levels.first
    and @start_of(@count() - 1) <= levels.last
    and @is_in_order()
}

pub spec fn PackedSchedule.is_all_there(self) -> Bool {
  @count() > 0 and @offset_of(@count()) + checksum_size <= @bytes.size
}

pub spec fn PackedSchedule.is_in_order(self) -> Bool {
  every later in 0..@count() {
    every earlier in 0..later { @start_of(earlier) < @start_of(later) }
  }
}

pub fn PackedSchedule.is_sound(self, levels: Levels) -> Bool {
  claim never panics
  claim result == @divides(levels)

  count = Int(@bytes.le32(0) else return false)
  if count == 0 or @band_offset(count) + checksum_size > @bytes.size { return false }
  for index in 1..count {
    invariant every later in 0..index {
      every earlier in 0..later { @start_of(earlier) < @start_of(later) }
    }

    if @first_level(index - 1) >= @first_level(index) { return false }
  }

  @first_level(0) == levels.first and @first_level(count - 1) <= levels.last
}

pub fn PackedSchedule.band_count(self) -> Int {
  claim result == @count()

  @bytes.load_le32(0)
}

pub fn PackedSchedule.odds(self, index: Int) -> PackedOdds {
  claim result == @odds_of(index)

  offset = @band_offset(index)
  tree = @bytes.load_le32(offset + 2)
  tail = if @format is :first { tree } else { @bytes.load_le32(offset + 10) }
  PackedOdds { tree, labels: @bytes.load_le32(offset + 6), tail }
}

pub fn PackedSchedule.levels_of(self, index: Int, world_levels: Levels) -> Levels {
  claim if @divides(world_levels) and 0 <= index < @count() {
    every level in 0..0x1_0000 {
      result.has(level) == (world_levels.has(level) and @band_for(level) == index)
    }
  }

  last = if index + 1 < @band_count() { @first_level(index + 1) - 1 } else { world_levels.last }
  Levels { first: @first_level(index), last }
}

// The level has to be one of the world's.
pub fn PackedSchedule.odds_at(self, level: Int) -> PackedOdds {
  claim if @is_in_order() { result == @odds_for(level) }

  @odds(@index_at(level))
}

pub fn PackedSchedule.index_at(self, level: Int) -> Int {
  claim 0 <= result < max(@count(), 1)
  claim if @is_in_order() { result == @band_for(level) }

  var index = 0, candidates = @band_count()
  while candidates > 1 {
    invariant 0 <= index and index + max(candidates, 1) <= max(@count(), 1)
    invariant if @is_in_order() { index <= @band_for(level) < index + max(candidates, 1) }

    half = candidates / 2
    index += half * Int(@first_level(index + half) <= level)
    candidates -= half
  }

  index
}

pub fn PackedSchedule.first_level(self, index: Int) -> Level {
  claim if 0 <= index < @count() { result == @start_of(index) }

  @bytes.load_le16(@band_offset(index))
}

fn PackedSchedule.band_offset(self, index: Int) -> Int {
  4 + index * (if @format is :first { 10 } else { 14 })
}

pub type LabelWidth = Int where 0 <= it <= 32

// The outcome that each position in a tree stands for, in `width` bits each, lowest first.
pub data Labels { bytes: [u8], width: LabelWidth }

pub fn write_labels(edit output: List<u8>, outcomes: [Outcome], width: LabelWidth) {
  var offset: Int = output.size, word = u64(0), filled = 0
  end = offset + (outcomes.size * width).ceil_div(8)
  output.grow_to(end + 8, 0)
  edit bytes = output[..]
  for outcome in outcomes {
    word |= u64(outcome) << filled
    filled += width
    bytes.store_le64(offset, word)
    offset += filled >> 3
    word >>= filled & ~7
    filled &= 7
  }

  output.truncate(end)
}

pub fn Labels.has_room_for(self, count: Size) -> Bool {
  (count * @width).ceil_div(8) + checksum_size <= @bytes.size
}

pub fn Labels.outcome(self, position: Size) -> Outcome {
  first_bit = position * @width
  u32((@bytes.load_le64(first_bit >> 3) >> (first_bit & 7)) & ((u64(1) << @width) - 1))
}

// The first few labels, or zeros if they aren't all there.
pub spec fn Labels.first(self, count: Size) -> [Outcome] {
  opaque

  claim result.size == count
  claim every position, found in result { found == @outcome_or_zero(position) }

  range_list(0, count).map(position => @outcome_or_zero(position))
}

pub spec fn Labels.outcome_or_zero(self, position: Int) -> Outcome {
  opaque

  if 0 <= position < 1 << 32 and position * @width / 8 + 8 <= @bytes.size {
    @outcome(position)
  } else {
    0
  }
}

pub proof fn label_is_there(labels: Labels, count: Size, position: Size) {
  require position < count <= 1 << 32, labels.has_room_for(count)
  claim position * labels.width / 8 + 8 <= labels.bytes.size
  claim labels.first(count)[position] == labels.outcome(position)
}
