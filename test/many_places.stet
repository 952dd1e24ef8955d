// Tables that have rows for each of many places, of which few apply in any one.

import loot { Chance, Image }
import ./growth { compile_time, ensure_comparable }
import ./large { ensure }
import ./wide_mixes { rows }

fn main() {
  ensure_linear(20_000, rolls_by_region)
  ensure_linear(60_000, rolls_by_level)
  ensure_linear(60_000, long_list_of_regions)
  ensure_linear(20_000, rows_by_place)
  ensure_linear(40_000, rows_switched_off)
  ensure_linear(4000, rows_by_region)
  ensure_linear(10_000, rows_by_level)
  right_answers()
}

// One world should take about as long as 100 that are each a hundredth of its size.
fn ensure_linear(count: Size, world: fn(Size) -> Text) {
  small = world(count / 100)
  var ordinary = 0ms
  for _ in 0..100 { ordinary += compile_time(small) }
  ensure_comparable(compile_time(world(count)), ordinary, "compiling many places")
}

pub fn regions(count: Size) -> Text { List.filled_by(count, r => "r{r}").join(" ") }

fn rows_by_region(count: Size) -> Text {
  "regions {regions(count)}\nlevels 1-100\ntable t\n1+1/level gold\n"
    + rows(count, r => rows(30, j => "{j + 1} i{r}_{j} in r{r}"))
}

fn rows_by_level(count: Size) -> Text {
  "regions r\nlevels 1-{count}\ntable t\n"
    + rows(count, below => rows(30, j => "{j + 1} i{below + 1}_{j} at {below + 1}"))
}

fn rolls_by_region(count: Size) -> Text {
  "regions {regions(count)}\nlevels 1\nhelper h\n"
    + rows(count, r => "1 i{r} in r{r}")
    + "table t\n1 gold\n"
    + rows(count, r => "2 @h in r{r}")
}

// These rows overlap, and the highest levels come first.
fn rolls_by_level(count: Size) -> Text {
  "regions r\nlevels 0-{count + 5}\nhelper h\n"
    + rows(count, level => "1 i{level} at {level}")
    + "table t\n1 gold\n"
    + rows(count, above => "2 @h at {count - above}-{count - above + 5}")
}

fn long_list_of_regions(count: Size) -> Text {
  "regions town {regions(count)}\nlevels 1-4\ntable t\n1+1/level gold in {regions(count)}\n"
    + rows(count, r => "1 i{r} in r{r}")
}

fn rows_by_place(count: Size) -> Text {
  "regions {regions(count)}\nlevels 0-{count}\ntable t\n1 gold\n"
    + rows(count, r => "1 i{r} in r{r} r{r / 2} at {r}")
}

fn rows_switched_off(count: Size) -> Text {
  "regions {regions(count)}\nlevels 1\ntable t\n" + rows(count, r => "1 i{r} in r{r}\n0 old{r}")
}

fn right_answers() {
  zones = Image.open(loot.compile(rows_by_region(4000)))
  ensure(zones.drops("t", "r7", 35).chance("i7_29") == Chance(3, 50), "a region has its own rows")
  ensure(zones.drops("t", "r7", 35).chance("gold") == Chance(7, 100), "it has the general one too")
  ensure(zones.drops("t", "r8", 35).chance("i7_29") == Chance(0, 1), "it has no other region's")

  floors = Image.open(loot.compile(rows_by_level(10_000)))
  sources = floors.sources("i7_29").map(source => "{source}")
  ensure(sources == ["2/31 from t in r at 7"], "a level's rows apply only there")
}
