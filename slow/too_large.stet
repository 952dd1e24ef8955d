// Worlds whose images would be over 4 GiB. Run this by `stet build`, and watch its peak memory,
// which should be about 5 GB.

import loot

fn main() {
  ensure_refused(many_tables())
  ensure_refused(one_wide_table())
}

fn ensure_refused(text: Str) {
  _ = loot.compile(text) catch :image_too_large { return }
  panic("a huge image was accepted")
}

fn world_with_pool(level_count: Int, item_count: Int) -> Text {
  var text = "regions r\nlevels 1-{level_count}\nhelper pool\n"
  for item in 0..item_count { text.add("1 item{item}\n") }
  text
}

fn many_tables() -> Text {
  var text = world_with_pool(80, 5000)
  for number in 0..6000 {
    text.add("table t{number}\n{100_003 + number} @pool\n1+1/level nothing\n")
  }

  text
}

fn one_wide_table() -> Text {
  world_with_pool(65_535, 80_000) + "table t\n1 @pool\n1+1/level nothing\n"
}
