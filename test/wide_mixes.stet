// Tables that roll on thousands of others, so that their fractions are vast on the way.

import loot { Chance, Image, Place }
import ./growth { compile_time, cpu_time, ensure_comparable }
import ./large { ensure }

fn main() {
  late_overflow()
  ensure_quick_refusal(monsters(3000, 5000), rows(3000, m => "1 @m{m}"))
  ensure_quick_refusal(monsters(3000, 5000), rows(3000, m => "1 @m{m % 12}"))
  ensure_quick_refusal(monsters(100_000, 20), rows(100_000, m => "1 @m{m}"))
  weights_that_cancel()
  tables_that_cancel()
}

pub fn rows(count: Size, row: fn(Int) -> Text) -> Text {
  List.filled_by(count, number => "{row(number)}\n").join("")
}

// Each monster has a rare drop from one pool, and a total of its own.
fn monsters(count: Size, item_count: Size) -> Text {
  "regions r\nlevels 1-60\nhelper pool\n"
    + rows(item_count, item => "1 i{item}")
    + rows(count, m => "table m{m}\n{10_000 + m} nothing\n1 @pool")
}

// With its monster, each of these drops nothing just half the time.
fn opposites(count: Size) -> Text {
  rows(count, m => "table w{m}\n1 nothing\n{10_000 + m} @pool")
}

fn ensure_quick_refusal(world: Str, mixed_rows: Str) {
  start = cpu_time()
  _ = loot.compile("{world}table any\n{mixed_rows}") catch :fractions_too_large(place) {
    ensure(place == Place { table_name: "any", region: "r", level: 1 }, "the wide mix is named")
    return ensure_comparable(cpu_time() - start, compile_time(world), "refusing a wide mix")
  }

  panic("vast fractions were accepted")
}

// All but a few chances are vast only on the way. Those few may come anywhere, and may each fit,
// with no common denominator that does.
fn late_overflow() {
  (first_half, second_half) = (rows(500, m => "1 @m{m}"), rows(500, m => "1 @w{m}"))
  for weight in [1 << 40, 1 << 62] {
    world = monsters(500, 2000)
      + opposites(500)
      + "helper a\n1 axe\n{weight} bow\nhelper b\n1 cap\n{weight + 2} dart\n"
    for position in 0..=2 {
      var groups: List<Text> = [first_half, second_half]
      groups.insert(position, "1 @a\n1 @b\n")
      ensure_quick_refusal(world, groups.join(""))
    }
  }
}

fn weights_that_cancel() {
  text = monsters(3000, 5000) + "table any\n" + rows(3000, m => "{10_001 + m} @m{m}")
  image = Image.open(loot.compile(text))
  ensure(image.drops("any", "r", 1).chance("i0") == Chance(1, 57_502_500), "weights cancel totals")
}

fn tables_that_cancel() {
  mixed_rows = rows(100, m => "1 @m{m}") + rows(100, m => "1 @w{m}")
  image = Image.open(loot.compile("{monsters(100, 5000)}{opposites(100)}table any\n{mixed_rows}"))
  drops = image.drops("any", "r", 1)
  ensure(drops.chance("nothing") == Chance(1, 2), "opposite chances of nothing cancel")
  ensure(drops.chance("i0") == Chance(1, 10_000), "opposite chances of an item cancel")
}
