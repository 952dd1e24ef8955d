// A designer who exports a wiki asks for the sources of every item.

import loot { Image }
import ./growth { cpu_time, ensure_comparable, open_time }
import ./large { ensure }
import ./many_places { regions }
import ./wide_mixes { rows }

fn main() {
  right_answers()
  huge_labels()
  ordinary = time_per_source(monsters(16))
  for width in [17, 40, 100] { ensure_in_step(monsters(width), ordinary) }

  // Sharing very large odds mustn't use up the room that the other tables need in an index.
  wide = "helper wide\n" + rows(100_000, item => "1 w{item}")
  ensure_in_step(wide + sharers() + monsters(17), ordinary)
  ensure_comparable(
    open_time(world_of(wide + sharers())),
    open_time(world_of(wide + "table one\n1 @wide"))
      + open_time(world_of("helper wide\n" + sharers())),
    "opening shared odds",
  )
}

fn sharers() -> Text {
  rows(3000, n => "table copy{n}\n1 @wide\ntable own{n}\n1 @wide at 1-59\n1 key{n} at 60")
}

fn monsters(width: Size) -> Text {
  rows(3000, n => "table t{n}\n{rows(width, j => "{j + 1} i{3 * n + j}")}kill k{n}\n1 @t{n}")
}

fn world_of(tables: Str) -> Text { "regions {regions(24)}\nlevels 1-60\n{tables}" }

fn image_of(tables: Str) -> Image { Image.open(loot.compile(world_of(tables))) }

fn time_per_source(tables: Str) -> F64 {
  image = image_of(tables)
  start = cpu_time()
  var count = 0
  for item in 0..9000 {
    count += image.sources("i{item}").size + image.kill_sources("i{item}").size
  }

  (cpu_time() - start).float_seconds() / F64(count)
}

fn ensure_in_step(tables: Str, ordinary: F64) {
  ensure(time_per_source(tables) < 5.0 * ordinary, "finding sources takes time in step with them")
}

fn right_answers() {
  image = image_of(monsters(17))
  ensure(
    image.sources("i3").map(source => "{source}\n").join("")
      == rows(24, r => "4/153 from t0 in r{r} at 1-60")
        + rows(24, r => "1/153 from t1 in r{r} at 1-60"),
    "both tables are sources in every region",
  )
  ensure(
    image.kill_sources("i3").map(source => "{source}\n").join("")
      == rows(24, r => "4/153 (mean 4/153) from k0 in r{r} at 1-60")
        + rows(24, r => "1/153 (mean 1/153) from k1 in r{r} at 1-60"),
    "both kills are sources in every region",
  )
}

// Only some of these tables are in the index, and the rest have to be searched for every item.
fn huge_labels() {
  image = image_of(
    "helper pool\n"
      + rows(5000, item => "1 i{item}")
      + rows(400, n => "table t{n}\n1 @pool\n1 own{n}\nkill k{n}\n1 @t{n}")
  )

  for (item, table_count) in [("i7", 400), ("own0", 1), ("own399", 1)] {
    ensure(image.sources(item).size == 24 * table_count, "a huge table is a source")
    ensure(image.kill_sources(item).size == 24 * table_count, "a huge table's kill is a source")
  }
}
