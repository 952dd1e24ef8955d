import random
import ../tests/games { random_game, random_patchwork }
import ../tests/plain { PlainGame }
import ./pack { pack }
import ./parse { parse }

// Each table that's searched in vain slows every question about the outcome.
fn expect_exact_stock(source: Str) {
  game = PlainGame(source) catch :fractions_too_large(_) { return }
  (table_ids, outcome_count) = (game.table_ids(), game.world.outcomes.size)
  var expected = List.filled(outcome_count, Set<u32>())
  for (table_id, _, _), odds in game.odds {
    number = table_ids.find(table_id) else continue
    for share in odds.shares { expected[share.outcome].add(u32(number)) }
  }

  for bytes in [pack(parse(source)), game.first_format()] {
    image = Image.open(bytes)
    for outcome, tables in expected {
      expect image.stock.tables_for(outcome) == tables.keys().sorted()
    }
  }
}

// Many tables share a few pools of any width, everywhere or only in some places.
fn shared_pools(seed: Int) -> Text {
  var rng = random.new(seed), text = "regions r s\nlevels 1-2\n"
  for pool in 0..3 {
    text.add("helper p{pool}\n")
    for _ in 0..rng.below(4 << rng.below(8)) {
      text.add("{1 + rng.below(999)} item{rng.below(999)}\n")
    }
  }

  for number in 0..1 + rng.below(30) {
    text.add("table t{number}\n{1 + rng.below(999)} @p{rng.below(3)}\n")
    if ["", "in s", "at 2"].get(rng.below(6)) is some(place) { text.add("1 own{number} {place}\n") }
  }

  text
}

test "just the tables that can drop an outcome are searched, however wide or shared" (seed: Int) {
  set_time_limit(120s)
  expect_exact_stock(shared_pools(seed))
  expect_exact_stock(random_patchwork(seed))
  expect_exact_stock(random_game(seed))
}

test "what many tables share is listed once" {
  var text = "regions r s\nlevels 1-20\nhelper wide\n1+1/level gold\n"
  for item in 1..=500 { text.add("{item} item{item}\n") }
  has_own_rows = each(false, true)
  for number in 0..200 {
    text.add(
      "table t{number}\n1 @wide{if has_own_rows { " in r\n1 key{number} in s" } else { "" }}\n"
    )
  }

  stock = Image.open(pack(parse(text))).stock
  all = stock.families + stock.lots + stock.lot_families + stock.family_tables
  expect all.sum(list => list.size) < 2 * (500 + 200)
}

test "no more labels are listed than an image has room for" {
  image = Image.open(pack(parse("regions r\nlevels 1\ntable t\n1 gem\n1 coal\n1 opal")))
  overlapping = List.filled_by(100, offset => List<Roster>.filled(1, :labels(u32(offset), 200)))
  expect image.contents().affordable_lots(overlapping).count(is_listed => is_listed)
    == image.bytes.size / 50
}
