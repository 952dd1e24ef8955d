// Treasure tables and kills as their builders wrote them, with each name replaced by its number.

import ./odds { Outcome }

// An image stores a level in two bytes.
pub type Level = Int where 0 <= it <= 0xffff

// Both ends are included.
pub data Levels { first: Level, last: Level } where first <= last

pub fn Levels.has(self, level: Int) -> Bool { @first <= level <= @last }

pub Levels is Shown {
  fn text(self) -> Text {
    if @first == @last { "{@first}" } else { "{@first}-{@last}" }
  }
}

pub type Weight = Int where it >= 0

pub type Target = outcome(Outcome) | nested(Size)

pub data Row {
  target: Target,
  regions: List<Size>?,  // This is none if the row applies everywhere.
  levels: Levels,
  weight: Weight,  // This is the weight at the row's first level.
  step: Int,       // This is added for each level after that.
} where 0 <= weight + step * (levels.last - levels.first) <= Int.max_value()

pub fn Row.applies_in(self, region: Size) -> Bool { (@regions else return true).has(region) }

pub fn Row.weight_at(self, region: Size, level: Level) -> Weight {
  spec is_elsewhere = @regions is some(regions) and not regions.has(region)

  claim never panics
  claim if is_elsewhere or level < @levels.first or level > @levels.last {
    result == 0
  } else {
    result == @weight + @step * (level - @levels.first)
  }

  if not (@levels.has(level) and @applies_in(region)) { return 0 }
  @weight_where_it_applies(level)
}

pub inline fn Row.weight_where_it_applies(self, level: Level) -> Weight {
  require @levels.has(level)

  @weight + @step * (level - @levels.first)
}

// Says whether the row has no weight at any level.
pub fn Row.is_off(self) -> Bool { @weight == 0 and @step == 0 }

// A helper is only there for other tables to include.
pub data Table { is_helper: Bool, rows: List<Row> = [] }

// This limits all of a kill's rows together.
pub const max_rolls = 1000

pub type Rolls = Int where 0 <= it <= max_rolls
pub type StackSize = Int where 0 <= it <= 1_000_000_000

// Both ends are included. A size of 0 gives no stack.
pub data StackSizes { first: StackSize, last: StackSize } where first <= last and last > 0

pub data KillRow {
  rolls: Rolls,
  target: Target,
  sizes: StackSizes,
  regions: List<Size>?,  // This is none if the row applies everywhere.
  levels: Levels,
}

pub fn KillRow.applies(self, region: Size, level: Int) -> Bool {
  @levels.has(level) and (@regions else return true).has(region)
}

pub type Kills = Map<Text, List<KillRow>>

// The number of a region, a table or an outcome is its position here.
pub data World {
  levels: Levels,
  regions: Set<Text>,
  tables: Map<Text, Table>,
  outcomes: Set<Text>,
  kills: Kills = Map(),
  kill_item_count: Size = 0,  // Only kills name this many of the outcomes, which are the last.
} where not regions.is_empty()
