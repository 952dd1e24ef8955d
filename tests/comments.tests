// Where a comment may start.

import codec
import loot { Image }

const header = "regions meadow crypt\nlevels 1-60\n"
const hash_problem = "a name can't hold '#', and a comment needs a space before it"

// Returns the chances of the table t, or else the refusal, cut down if it's for a `#`.
fn answer_to(source: Str) -> Text {
  bytes = loot.compile(source) catch refusal { return "{refusal}".replace(hash_problem, "#") }
  image = Image.open(bytes)
  image.drops("t", "meadow", 1).chances().map(row => "{row.item} {row.chance}").join(", ")
}

fn answer_to_tables(tables: Str) -> Text { answer_to(header + tables) }

test answer_to_tables {
  "table t\n1 potion#2 in meadow"   => "line 4: #"
  "table t\n1 potion#1\n1 potion#2" => "line 4: #"
  "table t\n1 gem# note"            => "line 4: #"
  "kill k\n1 key#2 x5 in crypt"     => "line 4: #"
  "table boss#2\n1 gem"             => "line 3: #"
  "table t\n1 épée#2 # note"        => "line 4: #"
  "table t\n1 gem#\u{a0}"           => "line 4: #"
}

test "a region's name can't hold a #" {
  expect answer_to("regions zone#1 zone#2\nlevels 1-60") == "line 1: #"
}

test "a comment starts a line or follows white space, and may hold more #s" {
  (start, space) = (each("", "\u{feff}#world\n"), each(" ", "\t", "\u{c}"))
  tables = "#loot\ntable t # boss#2\n3 nothing{space}#usual\n1 gem ## rare"
  expect answer_to("{start}{header}{tables}") == "nothing 3/4, gem 1/4"
}

const every_kind_of_line = """
  regions meadow crypt
  levels 1-60

  helper rare
    5+2/level gem at 10+
  table t
    6 nothing
    12 @rare in meadow crypt at 1-20
  kill chief
    10 key x5-19 in crypt
    2 @t
  """

fn compiled(source: Str) -> Text {
  bytes = loot.compile(source) catch refusal { return "{refusal}" }
  codec.hex(bytes)
}

test "a # anywhere in any line either is refused, or hides only whole words" {
  (text, at) = (every_kind_of_line, each(0..=every_kind_of_line.size))
  (before, after) = (text.first_bytes(at), text.last_bytes(text.size - at))
  if before.bytes.last() is some(byte) and byte is not ' ' | '\n' {
    expect answer_to("{before}#{after}") == "line {1 + before.count("\n")}: #"
  } else {
    expect compiled("{before}#{after}") == compiled("{before}\n{after.cut('\n').1 else ""}")
  }
}
