// Random worlds, from their text to their draws, against the plain model.

import loot { Chance, Image }
import ./model { Ratio, Sketch, Spot }
import ./paths { ideal_leaves, leaves_by_depth }

// Returns none only for a world that the model would refuse too.
fn compiled(sketch: Sketch) -> Image? {
  bytes = loot.compile(sketch.source()) catch _ {
    expect sketch.has_loop() or sketch.spots().any(spot => sketch.is_too_large(spot))
    return none
  }

  Image.open(bytes)
}

fn to_ratio(chance: Chance) -> Ratio { Ratio(chance.numerator, chance.denominator) }

test "every chance is the fraction that its nested weights imply" (seed: Int) {
  sketch = Sketch.random(seed)
  image = compiled(sketch) else return
  for spot in sketch.playable_spots() {
    drops = image.drops(spot.table_name, spot.region, spot.level)
    for item in image.items() + ["nothing"] {
      chance = drops.chance(item)
      expect to_ratio(chance) == sketch.chance(spot, item)
      expect drops.chances().filter(row => row.item == item).map(row => row.chance)
        == [chance].filter(listed => listed.numerator > 0)
    }
  }
}

test "over all series of up to 70 flips, each item drops with just its chance" (seed: Int) {
  sketch = Sketch.random(seed)
  image = compiled(sketch) else return
  names = image.items() + ["nothing"]

  // t0 is the table that includes the most others.
  drops = image.drops("t0", "crypt", model.first_level + seed.floor_mod(5))
  chances = names.map(name => drops.chance(name))
  leaves = leaves_by_depth(70, (edit coins) => {
    dropped = drops.draw(edit coins) else "nothing"
    names.find_where(name => name == dropped) else panic("an unknown item dropped")
  })

  expect leaves == ideal_leaves(70, chances.map(chance => (chance.numerator, chance.denominator)))
}

test "an item's sources are all the places where it drops, best first" (seed: Int) {
  sketch = Sketch.random(seed)
  image = compiled(sketch) else return
  for item in image.items() {
    // Each spot goes in before the first that's worse, so ties stay in order.
    var expected = List<(Spot, Ratio)>()
    for spot in sketch.playable_spots() {
      chance = sketch.chance(spot, item)
      if chance.top.is_zero() { continue }
      expected.insert(expected.count(((_, other)) => not chance.exceeds(other)), (spot, chance))
    }

    var found = List<(Spot, Ratio)>()
    for source in image.sources(item) {
      for level in source.levels.first..=source.levels.last {
        spot = Spot { table_name: source.table_name, region: source.region, level }
        found.push((spot, to_ratio(source.chance)))
      }
    }

    expect found == expected
  }
}
