// The flat odds of nested tables, and recipes that give a tree's numerators in terms of them.
//
// A tail is often larger than its tree's top, though hardly any draw reaches it. So where many
// trees are mixed from the same few odds, those are stored once, as parts, and a recipe replaces
// each tail. All the numbers here are varints.
//
//   the parts      their count, and then each in turn
//   a part         its number of outcomes, which is 0 if it isn't used, and then for each in order,
//                  how many outcomes it skips, and its numerator
//   a recipe       its number of terms, which isn't 0, and then each one's weight and odds_id
//
// The first odds_ids are the outcomes themselves, and the parts have those that follow.

import leb128
import ./odds { Odds, Outcome, Positive }
import ./plan { Term }

// Finding a numerator visits every term, so odds that have more than this keep their tail.
pub const max_terms = 32

// About how many bytes a part takes for each outcome, in the image and once it's opened.
pub const share_size = 16

pub fn write_recipe(edit output: List<u8>, terms: [Term]) {
  output.push(u8(terms.size))
  plan.write_terms(edit output, terms)
}

// `odds_ids` has the position of each part in `all` and `is_used`.
pub fn write(edit output: List<u8>, odds_ids: [Size], all: Set<Odds>, is_used: [Bool]) {
  count = (odds_ids.find_last_where(odds_id => is_used[odds_id]) else -1) + 1
  leb128.put(edit output, u64(count))
  for odds_id in odds_ids[..count] {
    if not is_used[odds_id] {
      output.push(0)
      continue
    }

    var shares = copy all.key_at(odds_id).shares, next = 0
    shares.sort_by_int(share => share.outcome)
    leb128.put(edit output, u64(shares.size))
    for share in shares {
      leb128.put(edit output, u64(share.outcome - next))
      leb128.put(edit output, u64(share.ways))
      next = Int(share.outcome) + 1
    }
  }
}

// Each part has a range of `outcomes` and `ways`, in order of outcome.
pub type Parts {
  outcome_count: Size,
  parts: List<Part> = [],
  outcomes: List<Outcome> = [],
  ways: List<Int> = [],
}

// `filter` has a bit for the low byte of each outcome, which saves most searches for other ones.
type Part { start: Size, end: Size, total: Int, filter: [u64; 4] }

pub fn Parts.new(outcome_count: Size) -> Parts { Parts { outcome_count } }

// Returns none if the parts at the start of `bytes` are malformed.
pub fn Parts.read(bytes: [u8], outcome_count: Size) -> Parts? {
  var all = Parts(outcome_count), at = 0
  for _ in 0..try read_int(bytes, edit at) {
    start = all.ways.size
    var next = 0, total = 0, filter = [u64(0); 4]
    for _ in 0..try read_int(bytes, edit at) {
      skipped = try read_int(bytes, edit at)
      ways = try Positive.of(try read_int(bytes, edit at))
      if skipped >= outcome_count - next { return none }
      outcome = next + skipped
      all.outcomes.push(u32(outcome))
      all.ways.push(ways)
      filter[(outcome >> 6) & 3] |= u64(1) << (outcome & 63)
      total = try total.checked_add(ways)
      next = outcome + 1
    }

    all.parts.push(Part { start, end: all.ways.size, total, filter })
  }

  all
}

inline fn read_int(bytes: [u8], edit at: Int) -> Int? { Int.of(try leb128.read(bytes, edit at)) }

inline fn Parts.ways_in(self, part: Part, outcome: Int) -> Int {
  if (part.filter[(outcome >> 6) & 3] >> (outcome & 63)) & 1 == 0 { return 0 }
  at = part.start + @outcomes[part.start..part.end].partition_point(other => other < outcome)
  if at < part.end and @outcomes[at] == outcome { @ways[at] } else { 0 }
}

// The terms of a recipe that's known to be sound.
pub type Terms { bytes: [u8] }

// This is only for bytes that `Recipe.read` has accepted.
pub fn Terms.trusted(bytes: [u8]) -> Terms { Terms { bytes } }

// A recipe that's read where it lies. `common` is a multiple of each of its parts' totals.
pub type Recipe {
  pub readonly terms: Terms,
  parts: read Parts,
  common: Positive,
  pub readonly total: Positive,
}

// Returns none unless `bytes` starts with a sound recipe.
pub fn Recipe.read(bytes: [u8], parts: Parts) -> Recipe? {
  from bytes, parts

  // Any common multiple will do, and a product is far quicker to find than the least one.
  Recipe.read_with(bytes, parts, (a, b) => a.checked_mul(b))
    else Recipe.read_with(bytes, parts, (a, b) => (a / a.gcd(b)).checked_mul(b))
}

inline fn Recipe.read_with(bytes: [u8], parts: Parts, multiple: fn(Int, Int) -> Int?) -> Recipe? {
  from bytes, parts

  count = try bytes.first()
  if not 1 <= count <= max_terms { return none }
  var at = 1, common = 1, weights = 0
  for _ in 0..count {
    weights = try weights.checked_add(try Positive.of(try read_int(bytes, edit at)))
    number = (try read_int(bytes, edit at)) - parts.outcome_count
    if number < 0 { continue }
    common = try multiple(common, try Positive.of((try parts.parts.get(number)).total))
  }

  Recipe { terms: Terms { bytes }, parts, common, total: try weights.checked_mul(common) }
}

// Calls `visit` with the number, weight and odds_id of each term.
pub inline fn Terms.each_term(self, visit: fn(Int, Int, Int)) {
  var at = 1
  for number in 0..@bytes[0] {
    weight = next_int(@bytes, edit at)
    visit(number, weight, next_int(@bytes, edit at))
  }
}

// This is `read_int` for bytes that it has already accepted.
inline fn next_int(bytes: [u8], edit at: Int) -> Int {
  low = Int(bytes[at])
  if low < 0x80 {
    at += 1
    return low
  }

  high = Int(bytes[at + 1])
  if high >= 0x80 {
    return read_int(bytes, edit at) else panic("this recipe has been checked")
  }

  at += 2
  low - 0x80 + 0x80 * high
}

// Returns none for an odds_id that's just an outcome.
inline fn Parts.part(self, odds_id: Int) -> read Part? { @parts.get(odds_id - @outcome_count) }

// Returns the numerator of an outcome's chance.
pub fn Recipe.ways(self, outcome: Int) -> Int {
  var sum = 0
  @terms.each_term((_, weight, odds_id) => {
    if @parts.part(odds_id) is some(part) {
      ways = @parts.ways_in(part, outcome)
      if ways > 0 { sum += @common / part.total * weight * ways }
    } else if odds_id == outcome {
      sum += @common * weight
    }
  })

  sum
}

// Adds each outcome's numerator to its sum.
pub fn Recipe.add_to(self, edit sums: [Int]) {
  @terms.each_term((_, weight, odds_id) => {
    if @parts.part(odds_id) is some(part) {
      factor = @common / part.total * weight
      ways = @parts.ways[part.start..part.end]
      for at, outcome in @parts.outcomes[part.start..part.end] {
        sums[outcome] += factor * ways[at]
      }
    } else {
      sums[odds_id] += @common * weight
    }
  })
}

// Returns an outcome's chance in a sound recipe, as a numerator and a denominator. Only the parts
// that have the outcome go into those, which makes this quicker than reading a Recipe.
pub fn Parts.fraction(self, terms: Terms, outcome: Int) -> (Int, Int) {
  var sum = 0, common = 1, weights = 0
  terms.each_term((_, weight, odds_id) => {
    weights += weight
    if odds_id == outcome { sum += weight * common }
    part = @part(odds_id) else return
    ways = @ways_in(part, outcome)
    if ways == 0 { return }
    if common == 1 {
      (sum, common) = (sum * part.total + weight * ways, part.total)
    } else {
      factor = part.total / common.gcd(part.total)
      common *= factor
      sum = sum * factor + common / part.total * weight * ways
    }
  })

  (sum, weights * common)
}

// Adds the outcomes that some odds have, or just the first `limit` of them.
pub fn Parts.add_outcomes(self, odds_id: Int, limit: Int, edit found: Set<Outcome>) {
  if @part(odds_id) is some(part) {
    found.extend(@outcomes[part.start..part.end].first_items(limit))
  } else {
    found.add(u32(odds_id))
  }
}
