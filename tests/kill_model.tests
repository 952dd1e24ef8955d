// Random kills, and a slow, plain account of what their rows imply. It uses none of the package's
// code.

import random { Rng }
import ./model { Ratio }

pub data Line {
  rolls: Int,
  target: Text,  // This is an item, or "@" and a table.
  least: Int,
  most: Int,
  regions: List<Text>,
  first: Int,
  last: Int,
}

// What a world's kills can name.
pub data Setting { targets: List<Text>, regions: List<Text>, first_level: Int, last_level: Int }

pub fn Setting.random_kills(self, edit rng: Rng) -> Map<Text, List<Line>> {
  var kills = Map<Text, List<Line>>()
  for number in reverse 0..1 + rng.below(4) {
    kills["t{number}"] = List.filled_by(rng.below(6), _ => @random_line(edit rng))
  }

  kills
}

fn Setting.random_line(self, edit rng: Rng) -> Line {
  least = if rng.below(10) == 0 { 999_999_996 } else { rng.below(3) }
  var first = @first_level, last = @last_level
  if rng.below(3) == 0 { first += rng.below(last - first + 1) }
  if rng.below(3) == 0 { last -= rng.below(last - first + 1) }
  Line {
    rolls: rng.below(4),
    target: @targets[rng.below(@targets.size)],
    least,
    most: max(least, 1) + rng.below(2) * rng.below(5),
    regions: @regions.filter(_ => rng.below(4) == 0),
    first,
    last,
  }
}

// Puts each kill, in order, just above one of the tables or at the end.
pub fn with_kills(tables: Str, kills: Map<Text, List<Line>>, edit rng: Rng) -> Text {
  var text = "", waiting = kills.map((name, lines) => kill_text(name, lines)).reversed()
  for line in tables.lines() {
    if line.words().first() is some("table" | "helper") and rng.below(2) == 0 {
      text.add(waiting.pop() else "")
    }

    text.add("{line}\n")
  }

  text + waiting.reversed().join("")
}

fn kill_text(name: Str, lines: [Line]) -> Text {
  var text = "kill {name}\n"
  for line in lines {
    text.add("{line.rolls} {line.target} x{line.least}-{line.most} at {line.first}-{line.last}")
    text.add(if line.regions.is_empty() { "\n" } else { " in {line.regions.join(" ")}\n" })
  }

  text
}

// Lists a line once for each roll that it makes in one place.
pub fn rolls_at(lines: [Line], region: Str, level: Int) -> List<Line> {
  var rolls = List<Line>()
  for line in lines {
    if not line.regions.is_empty() and not line.regions.any(own => own == region) { continue }
    if line.first <= level <= line.last { rolls.grow_by(line.rolls, line) }
  }

  rolls
}

pub data Figures { chance: Ratio, mean: Ratio }

// Adds up the chance that each roll is the first to give the item. `chance_in` has a table's chance
// of an item.
pub fn figures<E>(rolls: [Line], item: Str, chance_in: fn(Str, Str) -> Ratio fails E) -> Figures
    fails E {
  var chance = Ratio(0, 1), mean = Ratio(0, 1), always = Ratio(1, 1)
  for roll in rolls {
    own = if roll.target.strip_prefix("@") is some(name) {
      chance_in(name, item)
    } else {
      Ratio(Int(roll.target == item), 1)
    }

    // A size of 0 gives nothing, whatever was rolled.
    var given = Ratio(0, 1)
    share = Ratio(1, roll.most - roll.least + 1)
    for size in roll.least..=roll.most {
      given =
        given.plus(share.times(if size == 0 { Ratio(Int(item == "nothing"), 1) } else { own }))
      mean = mean.plus(own.times(Ratio(size, roll.most - roll.least + 1)))
    }

    chance = chance.plus(chance.opposite().times(given))
    always = always.times(given)
  }

  if item == "nothing" {
    Figures { chance: always, mean: Ratio(0, 1) }
  } else {
    Figures { chance, mean }
  }
}

pub Figures is Shown {
  fn text(self) -> Text {
    "{@chance.top}/{@chance.bottom} (mean {@mean.top}/{@mean.bottom})"
  }
}

// Prints those that have a chance. Each goes in before the first that's worse, so ties stay in
// order.
pub fn ranked(all: [(Figures, Text)]) -> List<Text> {
  var best = List<(Figures, Text)>()
  for (own, label) in all {
    if own.chance.top.is_zero() { continue }
    worse = best.count(((other, _)) => {
      if own.chance == other.chance {
        own.mean.exceeds(other.mean)
      } else {
        own.chance.exceeds(other.chance)
      }
    })

    best.insert(best.size - worse, (own, label))
  }

  best.map(((own, label)) => "{own} {label}")
}
