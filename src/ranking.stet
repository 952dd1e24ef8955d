// Ranks many things that have few different chances. Only those chances are sorted, and each thing
// then goes straight to its place.

part proofs/ranking

import ./chance { Chance }

pub spec data Entry<T: Plain> { thing: T, chance: Chance }

// Things and their chances, in the order that they were added.
pub type Ranking<T: Plain> {
  things: List<T> = [],
  numbers: List<u32> = [],  // These are the positions of the things' chances.
  chances: Map<Chance, ()> = Map(),
  pub readonly entries: ProofOnly<List<Entry<T>>> = proof_only([]),
}
  claim @things.size == @entries.size and @numbers.size == @entries.size
  claim every index, entry in @entries {
    identical(@things[index], entry.thing)
      and @numbers[index] < @chances.size
      and @chances.key_at(@numbers[index]) == entry.chance
  }

pub fn Ranking.new() -> Ranking<T> {
  claim result.entries.is_empty()

  Ranking {}
}

pub fn Ranking.add(edit self, thing: T, chance: Chance) {
  claim identical(@entries, old @entries + [Entry { thing, chance }])

  @things.push(thing)
  @numbers.push(u32(@chances.position_or_insert(chance, ())))
  @entries = proof_only(@entries + [Entry { thing, chance }])
}

pub fn Ranking.add_all(edit self, other: Ranking<T>) {
  claim identical(@entries, old @entries + other.entries)

  new_numbers = renumber(other.chances, edit @chances)
  @things.extend(other.things)
  @numbers.append(other.numbers.map(number => new_numbers[number]))
  @entries = proof_only(@entries + other.entries)
}

// Adds some chances to a map of them, and returns their positions there.
fn renumber(added: Map<Chance, ()>, edit all: Map<Chance, ()>) -> List<u32> {
  claim all.size >= old all.size
  claim every number in 0..old all.size { all.key_at(number) == (old all).key_at(number) }
  claim result.size == added.size
  claim every number, found in result {
    found < all.size and all.key_at(found) == added.key_at(number)
  }

  var numbers = List<u32>()
  for number in 0..added.size {
    numbers.push(u32(all.position_or_insert(added.key_at(number), ())))
  }

  numbers
}

pub inline fn Ranking.entry(self, index: Size) -> (T, Chance) {
  claim index < @entries.size
  claim identical(result.0, @entries[index].thing) and result.1 == @entries[index].chance

  (@things[index], @chances.key_at(@numbers[index]))
}

// Returns the entries' indexes. Those that tie stay in order.
pub fn Ranking.best_first(self) -> List<Size> {
  claim lists_each_index(result, @entries.size)
  claim every later in 0..result.size {
    every earlier in 0..later {
      (a, b) = (@entries[result[earlier]].chance, @entries[result[later]].chance)
      a.exceeds(b) or (a == b and result[earlier] < result[later])
    }
  }

  ranks = ranks_of(@chances)
  in_order_of_keys(@numbers.map(number => ranks[number]), ranks.size)
}

pub spec fn lists_each_index(indexes: [Size], count: Int) -> Bool {
  indexes.size == count
    and (every index in indexes { index < count })
    and every index in 0..count { indexes.has(index) }
}

// Returns, for each chance, how many of the others are better.
fn ranks_of(chances: Map<Chance, ()>) -> List<Size> {
  claim result.size == chances.size and every rank in result { rank < chances.size }
  claim every a in 0..chances.size {
    every b in 0..chances.size {
      if a != b and result[a] <= result[b] { chances.key_at(a).exceeds(chances.key_at(b)) }
    }
  }

  all = chances.keys()
  order = all.sorted_indexes((a, b) => a.is_better_than(b))
  prove every later in 0..order.size {
    every earlier in 0..later { all[order[earlier]].exceeds(all[order[later]]) }
  } by {
    chance.ties_are_equal(all[order[earlier]], all[order[later]])
  }

  var ranks = List<Size>.filled(order.size, 0)
  for rank, number in order {
    invariant every done in 0..rank { ranks[order[done]] == done }

    ranks[number] = rank
  }

  ranks
}

// A counting sort, which returns the indexes of the keys.
fn in_order_of_keys(keys: [Size], key_count: Size) -> List<Size> {
  proved require every key in keys { key < key_count }
  claim lists_each_index(result, keys.size)
  claim every later in 0..result.size {
    every earlier in 0..later { goes_before(keys, result[earlier], result[later]) }
  }

  var next_places = first_places(keys, key_count), order = List<Size>.filled(keys.size, 0)
  for index, key in keys {
    invariant every other in 0..key_count {
      next_places[other] == count_below(keys, other) + count_equal(keys[..index], other)
    }

    // No index is overwritten once it's in its place.
    invariant every done in 0..index { order.get(place_of(keys, done)) == done }

    prove next_places[key] == place_of(keys, index)
    prove every done in 0..index { place_of(keys, done) != place_of(keys, index) } by {
      places_are_in_order(keys, done, index)
      places_are_in_order(keys, index, done)
    }

    order[next_places[key]] = index
    next_places[key] += 1
  }

  proof places_give_the_order(keys, order)
  order
}

fn first_places(keys: [Size], key_count: Size) -> List<Int> {
  claim result.size == key_count
  claim every key in 0..key_count { result[key] == count_below(keys, key) }

  var places = List.filled(key_count, 0), below = 0
  for index, key in keys {
    invariant every other in 0..key_count { places[other] == count_equal(keys[..index], other) }

    places[key] += 1
  }

  for key in 0..key_count {
    invariant below == count_below(keys, key)

    below += replace(edit places[key], below)
  }

  places
}
