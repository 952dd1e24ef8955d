// Random worlds, and a slow, plain account of what their weights imply. It uses none of the
// package's code.

import big { Nat }
import random

pub const regions: List<Text> = ["fen", "crypt"]
pub const outcomes: List<Text> = ["nothing", "axe", "bow", "cap", "dart", "egg"]
pub const first_level = 3
pub const last_level = 7

pub data Entry {
  target: Text,  // This is an outcome, or "@" and a table.
  region: Text?,
  first: Int,
  last: Int,
  weight: Int,
  step: Int,
}

pub data Sketch { tables: Map<Text, List<Entry>> }

const helper_name = "t2"

// Most of these are valid. Some have a loop, and some have fractions that are too large.
pub fn Sketch.random(seed: Int) -> Sketch {
  var rng = random.new(seed)
  count = 1 + rng.below(6)
  var order = List.filled_by(count, number => number)
  rng.shuffle(edit order)

  var tables = Map<Text, List<Entry>>()
  for number in order {
    tables["t{number}"] = List.filled_by(rng.below(6), _ => random_entry(edit rng, number, count))
  }

  Sketch { tables }
}

fn random_entry(edit rng: random.Rng, owner: Int, table_count: Int) -> Entry {
  inner = rng.below(table_count)
  is_nested = if inner > owner { rng.below(4) > 0 } else { rng.below(50) == 0 }
  target: Text = if is_nested { "@t{inner}" } else { outcomes[rng.below(outcomes.size)] }
  region = if rng.below(3) == 0 { rng.choice(regions) } else { none }

  var first = first_level, last = last_level
  if rng.below(3) == 0 { first += rng.below(last - first + 1) }
  if rng.below(3) == 0 { last -= rng.below(last - first + 1) }

  weight = if rng.below(8) == 0 {
    rng.below(Int.max_value() >> rng.below(40))
  } else {
    rng.below(8)
  }

  step = if rng.below(3) > 0 { 0 } else if weight >= last - first { rng.below(3) - 1 } else { 2 }
  Entry { target, region, first, last, weight, step }
}

pub fn Sketch.source(self) -> Text {
  var text = "regions {regions.join(" ")}\nlevels {first_level}-{last_level}\n"
  for name, entries in @tables {
    text.add("{if name == helper_name { "helper" } else { "table" }} {name}\n")
    for entry in entries {
      text.add("{entry.weight}{if entry.step < 0 { "" } else { "+" }}{entry.step}/level")
      text.add(" {entry.target} at {entry.first}-{entry.last}")
      text.add(if entry.region is some(region) { " in {region}\n" } else { "\n" })
    }
  }

  text
}

pub data Spot { table_name: Text, region: Text, level: Int }

pub fn Sketch.spots(self) -> List<Spot> {
  var spots = List<Spot>()
  for table_name, _ in @tables {
    for region in regions {
      for level in first_level..=last_level { spots.push(Spot { table_name, region, level }) }
    }
  }

  spots
}

pub fn Sketch.playable_spots(self) -> List<Spot> {
  @spots().filter(spot => spot.table_name != helper_name)
}

pub fn Sketch.includes(self, outer: Str, inner: Str) -> Bool {
  @tables[outer].any(entry => entry.target == "@{inner}")
}

// There's a loop if a chain of tables can be longer than the number of tables.
pub fn Sketch.has_loop(self) -> Bool {
  var reached = @tables.keys()
  for _ in 0..@tables.size {
    reached = @tables.keys().filter(inner => reached.any(outer => @includes(outer, inner)))
  }

  not reached.is_empty()
}

pub data Ratio { top: Nat, bottom: Nat }

pub fn Ratio.new(top: Int, bottom: Int) -> Ratio { reduced(nat(top), nat(bottom)) }

pub fn Ratio.exceeds(self, other: Ratio) -> Bool {
  @top.mul(other.bottom).compare(other.top.mul(@bottom)) > 0
}

pub fn Ratio.plus(self, other: Ratio) -> Ratio {
  reduced(@top.mul(other.bottom).add(other.top.mul(@bottom)), @bottom.mul(other.bottom))
}

pub fn Ratio.times(self, other: Ratio) -> Ratio {
  reduced(@top.mul(other.top), @bottom.mul(other.bottom))
}

pub fn Ratio.opposite(self) -> Ratio {
  reduced(@bottom.checked_sub(@top) else panic("a chance is over 1"), @bottom)
}

// Adds up each entry's weight times its own chance of the outcome, and divides by the total weight.
pub fn Sketch.chance(self, spot: Spot, outcome: Str) -> Ratio {
  var sum = Ratio(0, 1), total = nat(0)
  for entry in @tables[spot.table_name] {
    if entry.region is some(region) and region != spot.region { continue }
    if spot.level < entry.first or spot.level > entry.last { continue }
    weight = nat(entry.weight + entry.step * (spot.level - entry.first))
    own = if entry.target.strip_prefix("@") is some(inner) {
      @chance(Spot { ..spot, table_name: inner }, outcome)
    } else {
      Ratio(Int(entry.target == outcome), 1)
    }

    top = sum.top.mul(own.bottom).add(weight.mul(own.top).mul(sum.bottom))
    sum = Ratio { top, bottom: sum.bottom.mul(own.bottom) }
    total = total.add(weight)
  }

  if total.is_zero() { return Ratio(Int(outcome == "nothing"), 1) }
  reduced(sum.top, sum.bottom.mul(total))
}

pub fn Sketch.is_too_large(self, spot: Spot) -> Bool {
  var common = nat(1)
  for outcome in outcomes {
    common = common.mul(reduced(common, @chance(spot, outcome).bottom).bottom)
  }

  common.bit_length() > 63
}

fn nat(number: Int) -> Nat { Nat.from_u64(u64(number)) }

fn reduced(top: Nat, bottom: Nat) -> Ratio {
  common = top.gcd(bottom)
  Ratio { top: quotient(top, common), bottom: quotient(bottom, common) }
}

fn quotient(a: Nat, b: Nat) -> Nat { (a.div_rem(b) else panic("division by zero")).quotient }
