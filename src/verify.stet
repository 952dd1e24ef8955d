// Checks each piece that a query could reach. The checksum catches accidents, but not an image that
// another tool wrote wrongly.

part of image

import ./leaves { Leaves }

// Pieces are shared, so the offsets of those that have been checked are remembered.
type Checked {
  schedules: Set<u32> = Set(),
  odds: Set<PackedOdds> = Set(),
  leaves: Leaves = Leaves(),
  scratch: List<u8> = [],
}

fn Image.verify(self) fails Damaged {
  directory_end = @directory + @header.directory_size()
  if directory_end + layout.checksum_size > @bytes.size { fail :malformed(@directory) }

  var checked = Checked {}
  for entry in @directory..directory_end by 4 {
    offset = @bytes.load_le32(entry)
    if not checked.schedules.add(offset) { continue }
    schedule = PackedSchedule { bytes: @piece_at(offset), format: @header.format }
    if not schedule.is_sound(@header.levels) { fail :malformed(offset) }
    for index in 0..schedule.band_count() { @verify_odds(schedule.odds(index), edit checked) }
  }
}

fn Image.verify_odds(self, odds: PackedOdds, edit checked: Checked) fails Damaged {
  if not checked.odds.add(odds) { return }
  top = Tree.within(@piece_at(odds.tree), @header.format) else fail :malformed(odds.tree)
  whole = WholeTree.within(top, @piece_at(odds.tail)) else fail :malformed(odds.tail)
  if not whole.is_sound(edit checked.leaves, edit checked.scratch) { fail :malformed(odds.tree) }

  labels = Labels { bytes: @piece_at(odds.labels), width: @header.label_width() }
  if not labels.are_sound(top.size, @header.outcomes.size) { fail :malformed(odds.labels) }
}

fn Image.piece_at(self, offset: u32) -> [u8] fails Damaged {
  @bytes.slice(offset, @bytes.size) else fail :malformed(offset)
}
