// What one kill drops in one region at one level.

part of image

import ./sizes
import ./world { KillRow, Rolls, Target, max_rolls }

// One kill in one region at one level. It borrows its image.
pub type Kill { image: read Image, rows: [KillRow], region: u32, level: Int }
  claim @image.header.is_sound_kill(@rows)
  claim @region < @image.header.regions.size and @image.header.levels.has(@level)

// Finds a kill in one region at one level.
pub fn Image.kill(self, kill_name: Str, region: Str, level: Int) -> Kill fails Unknown {
  from self
  claim never panics
  claim succeeds
    == (@header.kills.has(kill_name) and @header.regions.has(region) and @header.levels.has(level))
  claim if succeeds {
    identical(result.image, self)
      and result.rows == @header.kills[kill_name]
      and @header.regions.position(region) == Int(result.region)
      and result.level == level
  }

  rows = @header.kills.get(kill_name) else fail :no_kill(kill_name)
  region_id = @region_index.find(region, @header.regions) else fail :no_region(region)
  if not @header.levels.has(level) { fail :no_level(level) }
  Kill { image: self, rows, region: region_id, level }
}

pub data Stack { item: Str, count: Int }

pub Stack is Shown {
  fn text(self) -> Text { "{@count} {@item}" }
}

// The stacks of the last kill that was drawn into it. It has room for any kill's, so a server that
// uses one bag again and again allocates nothing.
pub type Bag { room: List<Stack>, filled: Rolls = 0 } where room.size == max_rolls

pub fn Bag.new() -> Bag {
  Bag { room: List.filled(max_rolls, Stack { item: "", count: 0 }) }
}

// These are in the order rolled, and are never merged. None has a count of 0.
pub fn Bag.stacks(self) -> [Stack] { @room[..@filled] }

// A size of 0 gives no stack.
inline fn Bag.add(edit self, take stack: Stack) {
  if stack.count == 0 { return }
  @room[@filled] = stack
  @filled += 1
}

// Empties the bag, and then makes all of the kill's rolls into it.
pub fn Kill.draw<G: Generator>(self, edit coins: Coins<G>, edit bag: Bag) {
  from self
  claim never panics except [Coins.spend]
  claim never allocates

  // The server is never handed a stack of 0.
  claim every stack in bag.stacks() { stack.count > 0 }

  // No stack is left from an earlier kill, or has an item or a size that the rows here can't give.
  claim every stack in bag.stacks() {
    any row in @rows { row.applies(@region, @level) and @can_give(row, stack) }
  }

  bag.filled = 0
  for index, row in @rows {
    invariant bag.filled <= @rows[..index].sum(done => done.rolls)

    if row.applies(@region, @level) { @draw_row(row, edit coins, edit bag) }
  }
}

spec fn Kill.can_give(self, row: KillRow, stack: Stack) -> Bool {
  outcome = @image.header.outcomes.position(stack.item) else return false
  contents = @image.contents()
  outcome != nothing and row.sizes.first <= stack.count <= row.sizes.last and match row.target {
    :outcome(sure) => outcome == sure
    :nested(table_id) => contents.outcomes_in(contents.odds_at(table_id, @region, @level))
      .any(found => found == outcome)
  }
}

fn Kill.draw_row<G: Generator>(self, row: KillRow, edit coins: Coins<G>, edit bag: Bag) {
  from self
  proved require @image.header.has_target(row.target), bag.filled + row.rolls <= max_rolls
  claim never panics except [Coins.spend]
  claim old bag.filled <= bag.filled <= old bag.filled + row.rolls
  claim every at in 0..old bag.filled { bag.room[at] == (old bag.room)[at] }
  claim every at in old bag.filled..bag.filled {
    bag.room[at].count > 0 and @can_give(row, bag.room[at])
  }

  match row.target {
    :outcome(outcome) => {
      item = @image.header.outcomes.key_at(outcome)
      for _ in 0..row.rolls {
        bag.add(Stack { item, count: sizes.draw(row.sizes, edit coins) })
      }
    }
    :nested(table_id) => {
      drops = @drops_of(table_id)
      for _ in 0..row.rolls {
        item = drops.draw(edit coins) else continue
        bag.add(Stack { item, count: sizes.draw(row.sizes, edit coins) })
      }
    }
  }
}

// This may be a helper, which has no card or crown.
fn Kill.drops_of(self, table_id: Size) -> Drops {
  proved require @image.header.has_target(:nested(table_id))
  claim never panics
  claim identical(result.image, @image)
    and result.packed_odds() == @image.contents().odds_at(table_id, @region, @level)

  odds = @image.look_up(u32(table_id), @region, @level)
  Drops {
    image: @image,
    table_id: u32(table_id),
    region: @region,
    level: @level,
    tree: odds.tree,
    labels: odds.labels,
    crown_bytes: crown.empty[..],
  }
}
