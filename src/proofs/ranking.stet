// Why a counting sort fills each place once, and in order.

part of ranking

spec fn goes_before(keys: [Size], a: Int, b: Int) -> Bool {
  require 0 <= a < keys.size, 0 <= b < keys.size

  keys[a] < keys[b] or (keys[a] == keys[b] and a < b)
}

spec fn count_below(keys: [Size], limit: Int) -> Int { keys.count(key => key < limit) }
spec fn count_equal(keys: [Size], wanted: Int) -> Int { keys.count(key => key == wanted) }

spec fn place_of(keys: [Size], index: Int) -> Int {
  opaque

  require 0 <= index < keys.size

  count_below(keys, keys[index]) + count_equal(keys[..index], keys[index])
}

proof fn place_is_among_its_equals(keys: [Size], index: Int) {
  require 0 <= index < keys.size
  claim count_below(keys, keys[index]) <= place_of(keys, index) < count_below(keys, keys[index] + 1)
}

proof fn places_are_in_order(keys: [Size], a: Int, b: Int) {
  require 0 <= a < keys.size, 0 <= b < keys.size
  claim if goes_before(keys, a, b) { place_of(keys, a) < place_of(keys, b) }

  place_is_among_its_equals(keys, a)
  if a < b {
    prove count_equal(keys[..a], keys[a]) < count_equal(keys[..b], keys[a])
  }
}

proof fn places_give_the_order(keys: [Size], order: [Size]) {
  require order.size == keys.size
  require every index in 0..keys.size { order.get(place_of(keys, index)) == index }
  claim lists_each_index(order, keys.size)
  claim every later in 0..order.size {
    every earlier in 0..later { goes_before(keys, order[earlier], order[later]) }
  }

  prove every place in 0..order.size {
    order[place] < keys.size and place_of(keys, order[place]) == place
  } by {
    no_place_is_empty(keys, order, place)
  }

  prove every later in 0..order.size {
    every earlier in 0..later { goes_before(keys, order[earlier], order[later]) }
  } by {
    places_are_in_order(keys, order[later], order[earlier])
  }
}

// Otherwise, with those that are filled, there'd be more places than keys.
proof fn no_place_is_empty(keys: [Size], order: [Size], place: Int) {
  require order.size == keys.size, 0 <= place < order.size
  require every index in 0..keys.size { order.get(place_of(keys, index)) == index }
  claim order[place] < keys.size and place_of(keys, order[place]) == place

  if every index in 0..keys.size { place_of(keys, index) != place } {
    pigeonhole_in_range(
      range_list(0, keys.size + 1),
      index => if 0 <= index < keys.size { place_of(keys, index) } else { place },
      0,
      keys.size,
    )
  }
}
