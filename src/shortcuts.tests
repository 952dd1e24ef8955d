import random
import ./layout { PackedBand, PackedOdds }

test "a shortcut agrees with its schedule, and there's one wherever pieces are even" (seed: Int) {
  var rng = random.new(seed), bands = List<PackedBand>(), tree = u32(5000), labels = u32(9000)
  levels = Levels { first: 5, last: 5 + rng.below(300) }
  is_even = rng.below(2) == 0
  for level in levels.first..=levels.last {
    if level > levels.first and rng.below(3) == 0 { continue }
    if rng.below(2) == 0 { (labels, tree) = (tree + 40, tree + 7) }
    tree += 40
    if not is_even and rng.below(100) == 0 { tree -= u32(rng.below(80)) }
    if not is_even and rng.below(100) == 0 { labels += 1 }
    bands.push(PackedBand { first_level: level, odds: PackedOdds { tree, labels, tail: 1 } })
  }

  bytes = layout.encode_schedule(bands)
  schedule = PackedSchedule { bytes, format: :second }
  shortcut = Shortcut(schedule, levels)
  for level in levels.first..=levels.last {
    if shortcut.find(level - levels.first) is some(found) {
      expect found == (schedule.odds_at(level).tree, schedule.odds_at(level).labels)
    } else {
      expect not is_even or level - levels.first >= 128
    }
  }
}
