// Finds the rows that apply at a place, without reading the rest of their table. A row's number is
// its position in the table.

part of plan

type RowIndex {
  general: List<Size> = [],  // These rows name no region. Those that are switched off are left out.
  by_region: Map<Size, List<Size>> = Map(),
}

spec fn RowIndex.is_for(self, rows: [Row]) -> Bool {
  every number: Size {
    @general.has(number)
        == (number < rows.size and rows[number].regions is none and not rows[number].is_off())
      and every region: Size {
        @naming(region).has(number) == (number < rows.size and names(rows[number], region))
      }
  }
}

spec fn names(row: Row, region: Size) -> Bool { row.regions is some(all) and all.has(region) }

fn RowIndex.new(rows: [Row]) -> RowIndex {
  claim result.is_for(rows)

  var index = RowIndex {}
  for number, row in rows {
    if row.regions is some(regions) {
      index.add(number, regions)
    } else if not row.is_off() {
      index.general.push(number)
    }
  }

  index
}

fn RowIndex.add(edit self, added: Size, regions: [Size]) {
  claim @general == old @general and every region: Size {
    every number: Size {
      @naming(region).has(number)
        == ((old self).naming(region).has(number) or (number == added and regions.has(region)))
    }
  }

  for at, named in regions {
    invariant every region: Size {
      every number: Size {
        @naming(region).has(number)
          == ((old self).naming(region).has(number)
            or (number == added and regions[..at].has(region)))
      }
    }

    // A row may name a region twice, which mustn't set that one apart from the others.
    edit numbers = @by_region.get_or_insert(named, [])
    if numbers.last() != added { numbers.push(added) }
  }
}

fn RowIndex.naming(self, region: Size) -> [Size] { @by_region.get(region) else [] }

// Two regions get the same key just if the same rows name them.
fn RowIndex.region_keys(self, region_count: Size) -> List<u32> {
  claim result.size == region_count and every a in 0..region_count {
    every b in 0..region_count { result[a] != result[b] or @naming(a) == @naming(b) }
  }

  var lists = Map<List<Size>, ()>(), keys = List<u32>()
  for region in 0..region_count {
    invariant keys.size == region
      and every done, key in keys { key < lists.size and lists.key_at(key) == @naming(done) }

    keys.push(u32(lists.position_or_insert(@naming(region), ())))
  }

  keys
}

// Goes up through the levels of one region.
type Sweep {
  waiting: List<Size>,      // These rows haven't started, and the next to start is last.
  active: List<Size> = [],  // These apply at the level that's been reached, in the order written.
}

// It has just this region's rows, including all that have any weight from this level on.
spec fn Sweep.has_reached(self, rows: [Row], region: Size, level: Int) -> Bool {
  (every number in @waiting { number < rows.size and rows[number].applies_in(region) })
    and (every number in @active {
      number < rows.size and rows[number].applies_in(region) and rows[number].levels.first <= level
    })
    and (every later, number in @waiting {
      every earlier in 0..later {
        rows[@waiting[earlier]].levels.first >= rows[number].levels.first
      }
    })
    and every number: Size {
      if number < rows.size and rows[number].applies_in(region) and not rows[number].is_off() {
        rows[number].levels.last < level or @waiting.has(number) or @active.has(number)
      }
    }
}

fn Sweep.new(rows: [Row], index: RowIndex, region: Size) -> Sweep {
  proved require index.is_for(rows)
  claim result.has_reached(rows, region, 0) and result.active.is_empty()

  var waiting = index.general + index.naming(region)
  waiting.sort_by_int(number => -rows[number].levels.first)
  Sweep { waiting }
}

// Returns the next level at which a row starts.
fn Sweep.advance(edit self, rows: [Row], region: ProofOnly<Size>, level: Level) -> Int {
  proved require @has_reached(rows, region, level), are_rising(@active)
  claim @has_reached(rows, region, level) and result > level
  claim are_all_that_apply(@active, rows, region, level, result)

  count = @active.size
  while @waiting.last() is some(number) and rows[number].levels.first <= level {
    invariant @has_reached(rows, region, level)

    @active.push(number)
    _ = @waiting.pop()
  }

  if @active.size > count { put_in_order(edit @active) }
  drop_ended(edit @active, rows, level)
  rows[@waiting.last() else return Int.max_value()].levels.first
}

fn put_in_order(edit numbers: List<Size>) {
  claim are_rising(numbers)
  claim every number: Size { numbers.has(number) == (old numbers).has(number) }

  numbers.sort()
  numbers.dedup()
}

inline fn drop_ended(edit numbers: List<Size>, rows: [Row], level: Level) {
  proved require are_rising(numbers), every number in numbers { number < rows.size }
  claim are_rising(numbers)
  claim every number: Size {
    numbers.has(number) == ((old numbers).has(number) and rows[number].levels.last >= level)
  }

  numbers.retain(number => rows[number].levels.last >= level)
}

// These rows apply at `level`, and no other has any weight from there up to `end`.
spec fn are_all_that_apply(
  numbers: [Size],
  rows: [Row],
  region: Size,
  level: Level,
  end: Int,
) -> Bool {
  are_rising(numbers)
    and (every number in numbers {
      number < rows.size and rows[number].applies_in(region) and rows[number].levels.has(level)
    })
    and every later in level..min(end, 0x1_0000) { have_all_weight(numbers, rows, region, later) }
}

spec fn have_all_weight(numbers: [Size], rows: [Row], region: Size, level: Level) -> Bool {
  every number: Size {
    number >= rows.size or numbers.has(number) or rows[number].weight_at(region, level) == 0
  }
}

spec fn are_rising(numbers: [Size]) -> Bool {
  every later, number in numbers {
    every earlier in 0..later { numbers[earlier] < number }
  }
}
