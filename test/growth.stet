// Worlds that could easily take far longer than their size deserves. Each is timed against an
// ordinary one, by CPU time, so that neither the machine's speed nor its load matters.

import loot
import unix { Process }

fn main() {
  same_large_fractions()
  related_items()
  copies()
}

pub fn cpu_time() -> Duration {
  :ok(user, kernel, _) = Process.resource_usage() else panic("a process can read its own times")
  Duration.from_ms((user + kernel) / 1000)
}

pub fn compile_time(text: Str) -> Duration {
  start = cpu_time()
  _ = loot.compile(text) catch :fractions_too_large(_) {}
  cpu_time() - start
}

pub fn open_time(text: Str) -> Duration {
  bytes = loot.compile(text)
  start = cpu_time()
  _ = loot.Image.open(bytes)
  cpu_time() - start
}

pub fn ensure_comparable(time: Duration, ordinary: Duration, job: Str) {
  if time > ordinary * 10 + 500ms { panic("{job} took {time}, where {ordinary} is ordinary") }
}

// The outer table has the same odds at every level, by different weights.
fn two_pools(weight: Int) -> Text {
  "regions r\nlevels 1-8000\ntable t\n1+1/level @a\n1+1/level @b\n"
    + "helper a\n1 axe\n{weight} bow\nhelper b\n1 cap\n{weight + 2} dart"
}

fn same_large_fractions() {
  ensure_comparable(compile_time(two_pools(1 << 32)), compile_time(two_pools(4)), "a refusal")
}

// With each level, one item gains the weight that item 62 and "nothing" lose.
fn rising_item(number: Int) -> Text {
  unused = List.filled_by(62, index => "0 item{index + 1}\n").join("")
  "regions r\nlevels 1-8000\ntable t\n{unused}"
    + "2+2/level item{number}\n9000-1/level item62\n9000-1/level nothing"
}

fn related_items() {
  ensure_comparable(compile_time(rising_item(31)), compile_time(rising_item(30)), "a rising item")
}

// `rows` gives the rows of each table that includes it.
fn wide_table(item_count: Int, user_count: Int, rows: fn(Int) -> Text) -> Text {
  var text = "regions r\nlevels 1-400\ntable wide\n1+1/level gold\n"
  for item in 1..=item_count { text.add("{item} item{item}\n") }
  for number in 0..user_count { text.add("table t{number}\n{rows(number)}\n") }
  text
}

// Many users of a wide table should cost about as much as a few of it, and many of a narrow one.
fn shared_odds(rows: fn(Int) -> Text) {
  (wide, many) = (wide_table(2000, 8, rows), wide_table(2, 2000, rows))
  both = wide_table(2000, 2000, rows)
  ensure_comparable(open_time(both), open_time(wide) + open_time(many), "opening copies")
  ensure_comparable(compile_time(both), compile_time(wide) + compile_time(many), "compiling copies")
}

fn copies() {
  shared_odds(_ => "1 @wide")
  shared_odds(number => "1 @h{number}\nhelper h{number}\n{number + 1} @wide")
  shared_odds(number => "1 @wide\n{number} key at 400")               // Each has its own schedule.
  shared_odds(number => "1 @wide\n{(1 << 40) + number % 8} nothing")  // These have recipes.
}
