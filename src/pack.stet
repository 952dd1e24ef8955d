// Writes tables and kills as an image.

import parallel
import ./crown
import ./encoder { Encoder, Shelf }
import ./flatten { FlatWorld, flatten_nested }
import ./layout { Header, PackedBand, PackedOdds }
import ./odds { TooLarge }
import ./parts
import ./pieces { PieceIndex, Pieces }
import ./plan { Schedule }
import ./recipes { Recipes }
import ./refusal { Refusal }
import ./world { Kills, World }

pub fn pack(world: World) -> List<u8> fails Refusal {
  write_image(world, flatten_nested(world)) catch problem {
    // Tables were mixed out of order, so go through them in order to find the first problem.
    _ = flatten_nested(world, checks_all: true)
    match problem {
      Refusal(refusal) => fail refusal
      TooLarge(_) => panic("flattening refuses any fractions that are too large")
    }
  }
}

fn write_image(world: World, flat: FlatWorld) -> List<u8> {
  // A helper's odds are mixed into the tables that include it.
  table_ids = List
    .filled_by(world.tables.size, id => Size(id))
    .filter(id => not world.tables.value_at(id).is_helper)
  var stored_ids = Set.of(table_ids)
  kills = stored_kills(world.kills, edit stored_ids)
  header = Header {
    format: :second,
    levels: world.levels,
    regions: world.regions,
    tables: Set.of(table_ids.map(id => copy world.tables.key_at(id))),
    outcomes: world.outcomes,
    kills,
    helper_count: stored_ids.size - table_ids.size,
    kill_item_count: world.kill_item_count,
  }

  var packer = Packer { output: header.encode(), is_used: List.filled(flat.odds.size, false) }

  directory = packer.output.size
  if directory + header.directory_size() > u32.max_value() { fail Refusal.image_too_large }
  packer.output.grow_by(header.parts_entry() + 4, 0)

  recipes = Recipes(world, stored_ids.keys(), flat)
  packer.place_recipes(recipes, flat, header)
  for table_id, plan in recipes.plans {
    offsets = plan.schedules.map(schedule => packer.place_schedule(schedule))
    for region, class in plan.classes {
      packer.output.store_le32(directory + 4 * header.entry(table_id, region), offsets[class])
    }
  }

  packer.place_crowns(header, directory)
  packer.output.store_le32(directory + header.parts_entry(), packer.end())
  parts.write(edit packer.output, recipes.part_ids, flat.odds, packer.is_used)
  packer.output.put_le64(layout.checksum(packer.output))
  packer.output
}

// Returns the rows that have any rolls, with their tables numbered by position in `stored_ids`. It
// adds the helpers that they roll on to those.
fn stored_kills(written: Kills, edit stored_ids: Set<Size>) -> Kills {
  var kills = copy written
  for _, edit rows in kills {
    rows.retain(row => row.rolls > 0)
    for edit row in rows {
      :nested(table_id) = row.target else continue
      number = stored_ids.position(table_id) else stored_ids.size
      stored_ids.add(table_id)
      row.target = :nested(number)
    }
  }

  kills
}

type Packer {
  output: List<u8>,
  is_used: List<Bool>,  // For each odds_id, this says whether a recipe in the image has it.
  index: PieceIndex = PieceIndex(),
  odds: List<PackedOdds> = [],  // These are by recipe.
}

// A job encodes about this many recipes, and this many jobs run at once.
const job_size = 64
const round_size = 24

// A table that has more recipes than this is divided among several shelves.
const max_shelf_size = 4096

// A job also ends once its recipes have this many outcomes, since a round's pieces are all in
// memory before the image's size is checked.
const max_job_width = 1 << 20

// Returns, for each job, the first recipe of each of its shelves, and then the end of its last.
fn divide_work(recipes: Recipes) -> List<List<Int>> {
  var jobs = List<List<Int>>(), bounds: List<Int> = [0], start = 0, width = 0
  for table_end in recipes.table_ends {
    for end in start + 1..=table_end {
      width += recipes.widths[end - 1]
      is_full = width >= max_job_width
      if not (is_full or end == table_end or (end - start) % max_shelf_size == 0) { continue }
      bounds.push(end)
      if is_full or end - bounds[0] >= job_size {
        jobs.push(replace(edit bounds, [end]))
        width = 0
      }
    }

    start = table_end
  }

  jobs.push(bounds)
  jobs
}

type Job { encoder: Encoder, shelves: List<Shelf> = [] }

// Places one round's pieces while the next round's are being encoded.
fn Packer.place_recipes(edit self, recipes: Recipes, flat: FlatWorld, header: Header) {
  count = recipes.encoded.count()
  @output.reserve_exact(likely_size(recipes, flat, header))
  @index.reserve(2 * count)
  @odds.reserve_exact(count)
  work = divide_work(recipes)
  var jobs = List.filled_by(min(work.size, round_size), _ => {
    Job { encoder: Encoder(header.outcomes.size, header.label_width()) }
  })

  var ready = List<Shelf>()
  for round in work.chunks(round_size) {
    parallel.both_complete(
      () => @place_shelves(ready),
      () => {
        jobs[..round.size].parallel_each(
          (number, edit job) => job.run(round[number], recipes, flat)
        )
      },
    )

    ready.clear()
    for edit job in jobs { ready.append(job.shelves.take()) }
  }

  @place_shelves(ready)

  // Only other kinds of piece are left, so this memory can go before they're added.
  @index = PieceIndex()
}

// Room that's never written takes no memory, but growing may copy the whole image. So this guesses
// high, as if nothing were shared, up to a size that any machine can set aside.
fn likely_size(recipes: Recipes, flat: FlatWorld, header: Header) -> Int {
  var shares = 0
  for odds_id, uses in recipes.uses { shares += uses * flat.odds.key_at(odds_id).shares.size }
  min(80 * recipes.encoded.count() + shares * (24 + header.label_width()) / 8, 1 << 29)
}

fn Job.run(edit self, bounds: [Int], recipes: Recipes, flat: FlatWorld) fails TooLarge {
  for shelf in 1..bounds.size {
    @shelves.push(@encoder.encode(recipes, bounds[shelf - 1], bounds[shelf], flat.odds))
  }
}

fn Packer.place_shelves(edit self, shelves: [Shelf]) {
  for shelf in shelves {
    @index.prefetch(shelf.tree_hashes)
    @index.prefetch(shelf.label_hashes)
    (tree_room, labels_room) = (even_size(shelf.trees), even_size(shelf.labels))
    for odds_id in shelf.used_odds { @is_used[odds_id] = true }
    for odds in shelf.odds {
      labels = @place(shelf.labels.piece(odds.labels), shelf.label_hashes[odds.labels], labels_room)
      tree = @place(shelf.trees.piece(odds.tree), shelf.tree_hashes[odds.tree], tree_room)
      tail = @place_tail(shelf.tails.piece(odds.tail))
      @odds.push(PackedOdds { tree, labels, tail })
    }
  }
}

// The piece may be a tail, or a recipe that replaces one.
fn Packer.place_tail(edit self, piece: [u8]) -> u32 {
  if piece[0] == 0 { return @place(piece, pieces.hash(piece)) }

  // No two recipes are the same.
  offset = @end()
  @output.extend(piece)
  offset
}

// Returns a size to pad these pieces to, for shortcuts.stet, or 0 if that would add over an eighth.
fn even_size(all: Pieces) -> Int {
  largest = all.largest_size()
  if 8 * largest * all.count() <= 9 * all.bytes.size { largest } else { 0 }
}

fn Packer.place_schedule(edit self, schedule: Schedule) -> u32 {
  var bands =
    schedule.map(band => PackedBand { first_level: band.first_level, odds: @odds[band.id] })
  bands.dedup_by(band => band.odds)
  piece = layout.encode_schedule(bands)
  @place(piece, pieces.hash(piece))
}

fn Packer.place_crowns(edit self, header: Header, directory: Size) {
  crowns = parallel.filled_by(header.tables.size, table_id => {
    (schedules, _) = layout.schedules_of(@output, header, directory, table_id)
    crown.encode(@output, schedules, header.label_width())
  })

  for table_id, piece in crowns {
    offset = @place(piece, pieces.hash(piece))
    @output.store_le32(directory + header.crown_entry(table_id), offset)
  }
}

// Returns the offset of these bytes, and appends them only if no earlier piece is the same.
fn Packer.place(edit self, piece: [u8], hash: u32, room: Int = 0) -> u32 {
  end = @end()
  offset = @index.find_or_add(hash, end, earlier => @output[earlier..].starts_with(piece))
  if offset == end {
    @output.extend(piece)
    @output.grow_to(end + room, 0)
  }

  offset
}

fn Packer.end(self) -> u32 { u32.of(@output.size) else fail Refusal.image_too_large }
