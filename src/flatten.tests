import ../tests/model { Ratio, Sketch, Spot }
import ./parse { parse }

const header = "regions fen crypt\nlevels 1-60\n"

// Only a helper's odds are sure to be kept.
fn flatten(take world: World) -> FlatWorld {
  for table_id in 0..world.tables.size { world.tables.value_at(table_id).is_helper = true }
  flatten_nested(world)
}

fn flattened(tables: Str) -> FlatWorld { flatten(parse(header + tables)) }

fn refusal_of(tables: Str) -> Text {
  _ = flattened(tables) catch refusal { return "{refusal}" }
  "accepted"
}

test "a band starts only where the odds change" {
  flat = flattened("""
    table rat
      1+1/level @gem
    table gem
      1 opal at 1-9
      2 opal at 10+
      1 ruby at 20-29 in crypt
    """)

  expect flat.plans[0].schedule(0).map(band => Int(band.first_level)) == [1]
  expect flat.plans[0].schedule(1).map(band => Int(band.first_level)) == [1, 20, 30]
  expect flat.plans[0] == flat.plans[1]
}

test "a loop is refused by the names of the tables that are on it" {
  expect refusal_of("table a\n1 @a") == "a table includes itself: a -> a"
  expect refusal_of("table a\n1 @b\ntable b\n1 @c\ntable c\n1 @b")
    == "a table includes itself: b -> c -> b"
}

test "a loop is refused even if no roll could follow it" {
  expect flattened("table a\n0 @a") fails :includes_itself(_)
  expect flattened("table a\n1 @b in fen\ntable b\n1 @a in crypt") fails :includes_itself(_)
}

test "the table where the fractions first grow too large is named" {
  // Each table makes the ruby a third as likely, and 3^40 is the first power that's over 2^63.
  var tables = "table t0\n1 ruby in crypt at 30+\n"
  for depth in reverse 1..50 { tables.add("table t{depth}\n2 nothing\n1 @t{depth - 1}\n") }
  expect refusal_of(tables)
    == "the fractions of table 't40' grow too large in crypt at level 30: "
      + "their common denominator has to be below 2^63"
}

test "random worlds get the model's odds, or are refused for the model's reason" (seed: Int) {
  sketch = Sketch.random(seed)
  world = parse(sketch.source())
  flat = flatten(world) catch refusal {
    expect is_deserved(refusal, sketch)
    return
  }

  expect not sketch.has_loop()
  for spot in sketch.spots() {
    own = flat.plans[try world.tables.position(spot.table_name)]
    bands = own.schedule(try world.regions.position(spot.region))
    band = try bands.last_where(started => started.first_level <= spot.level)
    odds = flat.odds.key_at(band.id)

    // The shares add up to 1, so if each is right then none is missing.
    for share in odds.shares {
      expect Ratio(share.ways, odds.total)
        == sketch.chance(spot, world.outcomes.key_at(share.outcome))
    }
  }
}

fn is_deserved(refusal: Refusal, sketch: Sketch) -> Bool {
  match refusal {
    :includes_itself(names) => names.size > 0
      and every i in 0..names.size { sketch.includes(names[i], names[(i + 1) % names.size]) }
    :fractions_too_large(Place { table_name, region, level }) => {
      sketch.is_too_large(Spot { table_name, region, level })
    }
    else => false
  }
}

test "the random worlds include both kinds of refusal" {
  var loops = 0, too_large = 0
  for seed in 0..300 {
    sketch = Sketch.random(seed)
    _ = flatten(parse(sketch.source())) catch refusal {
      expect is_deserved(refusal, sketch)
      if refusal is :includes_itself(_) { loops += 1 } else { too_large += 1 }
      continue
    }
  }

  expect 5 <= loops <= 60 and 5 <= too_large <= 60
}
