// Checks each piece that a query could reach. The checksum catches accidents, but not an image that
// another tool wrote wrongly.

part of image

// Pieces are shared, so the offsets of those that have been checked are remembered.
type Checked {
  schedules: Set<u32> = Set(),
  trees: Set<u32> = Set(),
  labels: Set<(u32, Int)> = Set(),  // The same bytes can label trees of different sizes.
}

fn Image.verify(self) fails Damaged {
  directory_end = @directory + @header.directory_size()
  if directory_end + layout.checksum_size > @bytes.size { fail :malformed(@directory) }

  var checked = Checked {}
  for entry in @directory..directory_end by 4 {
    offset = @bytes.load_le32(entry)
    if not checked.schedules.add(offset) { continue }
    schedule = PackedSchedule { bytes: @piece_at(offset) }
    if not schedule.is_sound(@header.levels) { fail :malformed(offset) }
    for index in 0..schedule.band_count() { @verify_band(schedule.band(index), edit checked) }
  }
}

fn Image.verify_band(self, band: PackedBand, edit checked: Checked) fails Damaged {
  if checked.trees.add(band.tree) {
    tree = Tree.checked(@piece_at(band.tree)) else fail :malformed(band.tree)

    // Drops.chances relies on the likeliest outcomes coming first.
    if not tree.all_ways().reversed().is_sorted() { fail :malformed(band.tree) }
  }

  count = Tree.trusted(@piece_at(band.tree)).size
  if not checked.labels.add((band.labels, count)) { return }
  labels = Labels { bytes: @piece_at(band.labels), width: @header.label_width() }
  if not labels.are_sound(count, @header.outcomes.size) { fail :malformed(band.labels) }
}

fn Image.piece_at(self, offset: u32) -> [u8] fails Damaged {
  @bytes.slice(offset, @bytes.size) else fail :malformed(offset)
}
