test "labels of every width read back" (numbers: List<u32>, width: LabelWidth) {
  outcomes = numbers.map(number => u32(Int(number) % (1 << width)))
  var bytes = List<u8>()
  write_labels(edit bytes, outcomes, width)
  bytes.grow_by(checksum_size, 0xff)
  labels = Labels { bytes, width }
  expect List.filled_by(outcomes.size, position => labels.outcome(position)) == outcomes
}

test "a level belongs to the last band that starts by then" (starts: Set<Level>, level: Level) {
  levels = starts.union(Set<Level>.of([0])).keys().sorted()
  bands = levels.map(first => {
    PackedBand { first_level: first, odds: PackedOdds { tree: ~u32(first), labels: 7, tail: 9 } }
  })

  bytes = encode_schedule(bands)
  for probe in levels + [level] {
    expect PackedSchedule { bytes, format: :second }.odds_at(probe)
      == bands.last_where(band => band.first_level <= probe)?.odds
  }
}

test "a checksum is the same when it's joined from chunks" (bytes: List<u8>, extra: u8) {
  expect checksum(bytes, 1 + extra % 9) == crc.crc64(0, bytes)
}
