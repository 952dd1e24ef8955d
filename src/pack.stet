// Writes flattened tables as an image.

import crc
import ./flatten { FlatWorld }
import ./layout { Header, LabelWidth, PackedBand, PackedOdds }
import ./leaves { Leaves }
import ./odds { Odds }
import ./plan { Schedule }
import ./refusal { Refusal }
import ./tree
import ./world { World }

pub fn pack(world: World, flat: FlatWorld) -> List<u8> fails Refusal {
  // A helper's odds are already mixed into the tables that include it.
  tables = Set.of(world.tables.keys().filter(name => not world.tables[name].is_helper))
  header = Header {
    format: :second,
    levels: world.levels,
    regions: world.regions,
    tables,
    outcomes: world.outcomes,
  }

  var packer = Packer { output: header.encode(), label_width: header.label_width() }
  directory = packer.output.size
  if directory + header.directory_size() > u32.max_value() { fail :image_too_large }
  packer.output.grow_by(header.directory_size(), 0)
  for position, plan in flat.plans {
    table_id = header.tables.position(world.tables.key_at(position)) else continue
    offsets = plan.schedules.map(schedule => packer.place_schedule(schedule, flat.odds))
    for region, class in plan.classes {
      offset = offsets[class]
      packer.output.store_le32(directory + header.directory_entry(table_id, region), offset)
    }
  }

  packer.output.put_le64(crc.crc64(0, packer.output))
  packer.output
}

type Packer {
  output: List<u8>,
  label_width: LabelWidth,
  piece_offsets: Map<List<u8>, u32> = Map(),
  odds_offsets: Map<Size, PackedOdds> = Map(),  // This saves encoding the same odds again.
}

fn Packer.place_schedule(edit self, schedule: Schedule, all_odds: Set<Odds>) -> u32 {
  var bands = List<PackedBand>()
  for band in schedule {
    odds = @place_odds(band.id, all_odds.key_at(band.id))
    bands.push(PackedBand { first_level: band.first_level, odds })
  }

  @place(layout.encode_schedule(bands))
}

// Shares are sorted by chance, so odds that differ
// only in their items get the same tree.
fn Packer.place_odds(edit self, odds_id: Size, odds: Odds) -> PackedOdds {
  if @odds_offsets.get(odds_id) is some(offsets) { return offsets }
  ways = odds.shares.map(share => Int(share.ways))
  outcomes = odds.shares.map(share => share.outcome)
  var leaves = Leaves(), top = List<u8>(), tail = List<u8>()
  leaves.find(ways, odds.total, tree.stored_depth(odds.total, ways.size))
  tree.write(edit top, leaves, ways.size, :second)
  tree.write_tail(edit tail, leaves, odds.total, ways.size)
  labels = layout.encode_labels(outcomes, @label_width)
  offsets = PackedOdds { tree: @place(top), labels: @place(labels), tail: @place(tail) }
  @odds_offsets[odds_id] = offsets
  offsets
}

// Returns the offset of these bytes, and appends them only if no earlier piece is the same.
fn Packer.place(edit self, take piece: List<u8>) -> u32 {
  if @piece_offsets.get(piece) is some(offset) { return offset }
  offset = u32.of(@output.size) else fail Refusal.image_too_large
  @output.extend(piece)
  @piece_offsets.put(piece, offset)
  offset
}
