// A plain version of everything after parsing, for the tuned code to be compared with. It mixes
// every place by itself, draws by long division, and writes version 1 of the format a bit at a
// time.

import crc
import cursor
import graph { Graph }
import loot { Chance, Levels, Place, Refusal }
import random
import cursor/low_bits
import ../src/odds { Ingredient, Odds, Positive, mix, nothing }
import ../src/parse { parse }
import ../src/world { Level, World }

// The odds are by table, region and level.
pub data PlainGame { world: World, odds: Map<(Int, Int, Int), Odds> = Map() }

pub fn PlainGame.new(source: Str) -> PlainGame fails Refusal {
  world = parse(source)
  includes = Graph.filled_by(world.tables.size, (edit edges, table_id) => {
    for row in world.tables.value_at(table_id).rows {
      if row.target is :nested(inner) { edges.add(inner) }
    }
  })

  order = includes.reverse_toposort() catch cycle {
    fail Refusal.includes_itself(cycle.nodes.map(table_id => copy world.tables.key_at(table_id)))
  }

  var game = PlainGame { world }
  for table_id in order {
    for region_id, region in world.regions.keys() {
      for level in world.levels.first..=world.levels.last {
        place = Place { table_name: world.tables.key_at(table_id), region, level }
        odds = game.mixed(table_id, region_id, level) else fail Refusal.fractions_too_large(place)
        game.odds[(Int(table_id), region_id, level)] = odds
      }
    }
  }

  game
}

fn PlainGame.mixed(self, table_id: Int, region: Size, level: Level) -> Odds? {
  var rows = List<(Positive, Odds)>()
  for row in @world.tables.value_at(table_id).rows {
    weight = Positive.of(row.weight_at(region, level)) else continue
    match row.target {
      :outcome(outcome) => rows.push((weight, Odds.certain(outcome)))
      :nested(inner) => rows.push((weight, @odds[(inner, region, level)]))
    }
  }

  var ingredients = List<Ingredient>()
  for (weight, odds) in rows { ingredients.push(Ingredient { weight, odds }) }
  if rows.is_empty() { Odds.certain(nothing) } else { mix(ingredients) }
}

// Lists the numbers of the tables that aren't helpers.
pub fn PlainGame.table_ids(self) -> List<Int> {
  List
    .filled_by(@world.tables.size, id => id)
    .filter(id => not @world.tables.value_at(id).is_helper)
}

pub fn chance_of(odds: Odds, outcome: Int) -> Chance {
  Chance(
    odds.shares.sum(share => if share.outcome == outcome { share.ways } else { 0 }),
    odds.total,
  )
}

// A generator's bits, highest first.
pub data Flips { rng: random.Rng, word: u64 = 0, count: Int = 0 }

fn Flips.next(edit self) -> Int {
  if @count % 64 == 0 { @word = @rng.next() }
  @count += 1
  @word = @word.rotate_left(1)
  Int(@word & 1)
}

pub fn draw(odds: Odds, edit flips: Flips) -> Int { follow(odds, () => flips.next()) }

// Walks down the Knuth-Yao tree of these odds.
pub fn follow(odds: Odds, flip: fn() -> Int) -> Int {
  var remainders = odds.shares.map(share => i128(share.ways)), node = 0
  loop {
    for position, share in odds.shares {
      if remainders[position] >= odds.total {
        if node == 0 { return share.outcome }
        node -= 1
        remainders[position] -= odds.total
      }

      remainders[position] *= 2
    }

    node = 2 * node + flip()
  }
}

data Run { place: Text, levels: Levels, chance: Chance }

// Returns each source as it's printed.
pub fn PlainGame.sources(self, outcome: Int) -> List<Text> {
  var runs = List<Run>()
  for table_id in @table_ids() {
    for region_id, region in @world.regions.keys() {
      place = "{@world.tables.key_at(table_id)} in {region}"
      for level in @world.levels.first..=@world.levels.last {
        chance = chance_of(@odds[(table_id, region_id, level)], outcome)
        if edit runs.last() is some(run) and run.place == place and run.chance == chance {
          run.levels.last = level
        } else {
          runs.push(Run { place, levels: Levels { first: level, last: level }, chance })
        }
      }
    }
  }

  runs.retain(run => run.chance.numerator > 0)
  runs.sort_with((a, b) => a.chance.is_better_than(b.chance))
  runs.map(run => "{run.chance} from {run.place} at {run.levels}")
}

// Returns just the bytes that the package's first release compiled these tables to.
pub fn PlainGame.first_format(self) -> List<u8> {
  var output = copy "LOOT".bytes
  for number in [1, @world.levels.first, @world.levels.last] { output.put_le16(u16(number)) }
  tables = @table_ids().map(id => copy @world.tables.key_at(id))
  for names in [@world.regions.keys(), tables, @world.outcomes.keys()] {
    cursor.put_length_prefixed(edit output, names.join(" "))
  }

  var entry = output.size, writer = Writer { output }
  writer.output.grow_by(4 * tables.size * @world.regions.size, 0)
  for table_id in @table_ids() {
    for region in 0..@world.regions.size {
      offset = @place_schedule(table_id, region, edit writer)
      writer.output.store_le32(entry, offset)
      entry += 4
    }
  }

  concat([writer.output, crc.crc64(0, writer.output).le_bytes()])
}

type Writer { output: List<u8>, offsets: Map<List<u8>, u32> = Map() }

fn Writer.place(edit self, piece: [u8]) -> u32 {
  offset: u32 = copy @offsets.get_or_insert(piece, u32(@output.size))
  if offset == @output.size { @output.extend(piece) }
  offset
}

fn PlainGame.place_schedule(self, table_id: Int, region: Int, edit writer: Writer) -> u32 {
  var bands = List<u8>()
  for level in @world.levels.first..=@world.levels.last {
    odds = @odds[(table_id, region, level)]
    if @odds.get((table_id, region, level - 1)) == odds { continue }

    var labels = low_bits.Writer()
    for share in odds.shares {
      labels.put(share.outcome, u64(@world.outcomes.size - 1).bit_width())
    }

    bands.put_le16(u16(level))
    bands.put_le32(writer.place(tree_bytes(odds)))
    bands.put_le32(writer.place(labels.finish()))
  }

  writer.place(concat([u32(bands.size / 10).le_bytes(), bands]))
}

fn tree_bytes(odds: Odds) -> List<u8> {
  size = odds.shares.size
  depth_count = max(max(u64(odds.total).bit_width(), 15), 2 * u64(size).bit_width() + 6)
  var output = List.filled(32, u8(0)), ended = 0
  output.put_le64(u64(odds.total))
  output.put_le32(u32(size))
  if size == 1 { return output }
  for depth in 1..=depth_count {
    var row = low_bits.Writer(), leaves = 0
    for position, share in odds.shares {
      if position > 0 and position % 512 == 0 { output.put_le32(u32(leaves)) }
      digit = Int((i128(share.ways) << depth) / odds.total % 2)
      row.put(digit, 1)
      leaves += digit
    }

    output.extend(row.finish())
    if depth <= 15 {
      ended += leaves << (15 - depth)
      output.store_le16(2 * depth, u16(ended))
    }
  }

  output
}
