// The flat odds of nested tables, and recipes that give a tree's numerators in terms of them.
//
// A tail is often larger than its tree's top, though hardly any draw reaches it. So where many
// trees are mixed from the same few odds, those are stored once, as parts, and a recipe replaces
// each tail. All the numbers here are varints.
//
//   the parts      their count, and then each in turn
//   a part         its number of outcomes, which is 0 if it isn't used, and then for each in order,
//                  how many outcomes it skips, and its numerator
//   a recipe       its number of terms, which isn't 0, and then each one's weight and odds_id
//
// The first odds_ids are the outcomes themselves, and the parts have those that follow.

part recipe, proofs/parts

import ./chance
import ./mean { Weighted, is_mean }
import ./odds { Ingredient, Odds, Outcome, Positive, Share, ways_of }
import ./plan { Term }
import ./varints

// Finding a numerator visits every term, so odds that have more than this keep their tail.
pub const max_terms = 32

// About how many bytes a part takes for each outcome, in the image and once it's opened.
pub const share_size = 16

// `odds_ids` has the position of each part in `all` and `is_used`.
pub fn write(edit output: List<u8>, odds_ids: [Size], all: Set<Odds>, is_used: [Bool]) {
  // Each part that's used reads back as the odds that it was.
  claim every outcome_count: Size {
    if Parts.read(output[old output.size..], outcome_count) is some(parts) {
      every number, odds_id in odds_ids {
        if is_used.get(odds_id) == true {
          odds_id < all.size and parts.has_odds(outcome_count + number, all.key_at(odds_id))
        }
      }
    }
  }

  count = used_count(odds_ids, is_used)
  varints.write(edit output, count)
  spec var stored: List<List<Share>> = []
  for number in 0..count {
    invariant output == old output + varints.encoding([count] + numbers_of_parts(stored))
    invariant stored.size == number and are_stored(stored, odds_ids, all, is_used)

    odds_id = odds_ids[number]
    shares = if is_used[odds_id] { by_outcome(all.key_at(odds_id)) } else { List<Share>() }
    write_shares(edit output, shares)
    prove numbers_of_parts(stored + [shares]) == numbers_of_parts(stored) + numbers_of_part(shares)
    spec stored = stored + [shares]
  }

  prove every outcome_count: Size {
    if Parts.read(output[old output.size..], outcome_count) is some(parts) {
      parts.shares == stored
    }
  } by {
    if Parts.read(output[old output.size..], outcome_count) is some(found) {
      parts_read_back(output[old output.size..], stored, found.shares)
    }
  }
}

// Any parts after the last that's used are left out.
fn used_count(odds_ids: [Size], is_used: [Bool]) -> Int {
  claim 0 <= result <= odds_ids.size
    and every number in result..odds_ids.size { is_used.get(odds_ids[number]) != true }

  (odds_ids.find_last_where(odds_id => is_used.get(odds_id) == true) else -1) + 1
}

fn by_outcome(flat: Odds) -> List<Share> {
  claim are_shares_of(result, flat)

  var shares = copy flat.shares
  shares.sort_by_int(share => share.outcome)
  shares
}

fn write_shares(edit output: List<u8>, shares: [Share]) {
  claim output == old output + varints.encoding(numbers_of_part(shares))
  claim every value in numbers_of_part(shares) { 0 <= value <= Int.max_value() }

  varints.write(edit output, shares.size)
  var next = 0
  for index, share in shares {
    invariant output
      == old output + varints.encoding([Int(shares.size)] + numbers_of_shares(shares[..index]))
    invariant next == next_outcome(shares[..index])

    varints.write(edit output, Int(share.outcome) - next)
    varints.write(edit output, share.ways)
    next = Int(share.outcome) + 1
  }
}

// Each part has a range of `outcomes` and `ways`, in order of outcome.
pub type Parts {
  pub readonly outcome_count: Size,
  parts: List<Part> = [],
  outcomes: List<Outcome> = [],
  ways: List<Int> = [],
  pub readonly shares: ProofOnly<List<List<Share>>> = proof_only([]),  // These are by part.
}
  claim @shares.size == @parts.size and @outcomes.size == @ways.size
  claim every shares in @shares { are_in_order(shares, @outcome_count) }
  claim every number, part in @parts { part.holds(@shares[number], @outcomes, @ways) }

// `filter` has a bit for the low byte of each outcome, which saves most searches for other ones.
type Part { start: Size, end: Size, total: Int, filter: Filter }

type Filter { words: [u64; 4] = [u64(0); 4] }

inline fn Filter.may_have(self, outcome: Int) -> Bool {
  (@words[(outcome >> 6) & 3] >> (outcome & 63)) & 1 == 1
}

inline fn Filter.add(edit self, outcome: Int) {
  claim @may_have(outcome)
  claim every other: Outcome { @may_have(other) or not (old self).may_have(other) }

  @words[(outcome >> 6) & 3] |= u64(1) << (outcome & 63)
}

pub fn Parts.new(outcome_count: Size) -> Parts {
  claim result.outcome_count == outcome_count and result.shares.is_empty()

  Parts { outcome_count }
}

// Returns none if the parts at the start of `bytes` are malformed.
pub fn Parts.read(bytes: [u8], outcome_count: Size) -> Parts? {
  claim if result is some(parts) {
    parts.outcome_count == outcome_count and starts_with_parts(bytes, parts.shares)
  }

  var all = Parts(outcome_count), at = 0
  count = try varints.read(bytes, edit at)
  for number in 0..count {
    invariant all.shares.size == number and all.outcome_count == outcome_count
    invariant varints.numbers_from(bytes, 0)
      == [count] + numbers_of_parts(all.shares) + varints.numbers_from(bytes, at)

    (shares, total) = try read_shares(bytes, edit at, outcome_count)
    all.add(shares, total)
  }

  all
}

// Returns a part's shares and their total.
fn read_shares(bytes: [u8], edit at: Int, outcome_count: Size) -> (List<Share>, Int)? {
  claim if result is some((found, sum)) {
    are_in_order(found, outcome_count)
      and sum == found.sum(share => share.ways)
      and varints.numbers_from(bytes, old at)
        == numbers_of_part(found) + varints.numbers_from(bytes, at)
  }

  var shares = List<Share>(), next = 0, total = 0
  count = try varints.read(bytes, edit at)
  for index in 0..count {
    invariant shares.size == index and next == next_outcome(shares)
    invariant varints.numbers_from(bytes, old at)
      == [count] + numbers_of_shares(shares) + varints.numbers_from(bytes, at)

    skipped = try varints.read(bytes, edit at)
    ways = try Positive.of(try varints.read(bytes, edit at))
    if skipped >= outcome_count - next { return none }
    shares.push(Share { outcome: u32(next + skipped), ways })
    total = try total.checked_add(ways)
    next += skipped + 1
  }

  (shares, total)
}

fn Parts.add(edit self, shares: [Share], total: Int) {
  proved require are_in_order(shares, @outcome_count), total == shares.sum(share => share.ways)
  claim @shares == old @shares + [shares] and @outcome_count == old @outcome_count

  var filter = Filter {}
  for index, share in shares {
    invariant every done in shares[..index] { filter.may_have(done.outcome) }

    filter.add(share.outcome)
  }

  part = Part { start: @ways.size, end: @ways.size + shares.size, total, filter }
  @outcomes.append(shares.map(share => share.outcome))
  @ways.append(shares.map(share => Int(share.ways)))
  @parts.push(part)
  @shares = proof_only(@shares + [shares])
}

// Returns none for an odds_id that's just an outcome.
inline fn Parts.part(self, odds_id: Int) -> read Part? { @parts.get(odds_id - @outcome_count) }

// These two are the numerator and the denominator of an outcome's chance in some odds.
pub spec fn Parts.ways_for(self, odds_id: Int, outcome: Int) -> Int {
  claim result >= 0

  shares = @shares.get(odds_id - @outcome_count) else return Int(odds_id == outcome)
  ways_of(shares, outcome)
}

pub spec fn Parts.total_for(self, odds_id: Int) -> Int {
  if odds_id < @outcome_count { return 1 }
  shares = @shares.get(odds_id - @outcome_count) else return 0
  shares.sum(share => share.ways)
}

pub spec fn Parts.has_odds(self, odds_id: Int, flat: Odds) -> Bool {
  @total_for(odds_id) == flat.total
    and every outcome: Outcome { @ways_for(odds_id, outcome) == ways_of(flat.shares, outcome) }
}

inline fn Parts.ways_in(self, odds_id: Int, outcome: Int) -> Int {
  proved require 0 <= odds_id - @outcome_count < @parts.size
  claim never panics
  claim result == @ways_for(odds_id, outcome)

  part = @parts[odds_id - @outcome_count]
  if not part.filter.may_have(outcome) { return 0 }

  outcomes = @outcomes[part.start..part.end]
  at = outcomes.partition_point(other => other < outcome)
  if at < outcomes.size and outcomes[at] == outcome { return @ways[part.start + at] }

  0
}

// Says whether the set has each outcome that these odds can give.
pub spec fn Parts.has_only(self, odds_id: Int, outcomes: Set<Outcome>) -> Bool {
  every outcome: Outcome { @ways_for(odds_id, outcome) == 0 or outcomes.has(outcome) }
}

// Adds the outcomes that some odds have.
pub fn Parts.add_outcomes(self, odds_id: Int, edit found: Set<Outcome>) {
  claim every outcome: Outcome { found.has(outcome) or not (old found).has(outcome) }
  claim @has_only(odds_id, found)

  if @part(odds_id) is some(part) {
    found.extend(@outcomes[part.start..part.end])
  } else {
    found.add(u32(odds_id))
  }
}
