import crc
import random
import ./parse { parse }

fn packed(source: Str) -> List<u8> { pack(parse(source)) }

test "the format, worked by hand" {
  image = packed("regions r\nlevels 1-9\ntable t\n1 nothing\n3 gem")
  expect image[..10] == ['L', 'O', 'O', 'T', 2, 0, 1, 0, 9, 0]
  expect image[10..26] == "\u{1}r\u{1}t\u{b}nothing gem".bytes
  expect image[26..38].load_le32s(offset => Int(offset)) == [99, 117, 149]  // The directory.
  expect image[38] == 0b01  // The labels: the gem, and then nothing.

  // The tree. In binary, its chances are 0.11 and 0.01.
  expect image[39..71].load_le16s(count => Int(count)) == [0, 0x4000] + List.filled(14, 0x8000)
  expect image.load_le32(71) == 2
  expect image[75..90] == [0b01, 0b11] + List.filled(13, u8(0))

  expect image[90] == 0 and image.load_le64(91) == 4  // The tail.

  // The schedule.
  expect image[99..117] == [1, 0, 0, 0, 1, 0, 39, 0, 0, 0, 38, 0, 0, 0, 90, 0, 0, 0]

  // The crown has all three leaves.
  expect image[117..133] == [64, 96, 128, 128, 128, 128, 128, 128, 1, 2, 2, 0, 0, 0, 0, 0]
  expect image[133..149].load_le16s(outcome => Int(outcome)) == [1, 1, 0, 0, 0, 0, 0, 0]

  expect image[149] == 0  // There are no parts.
  expect image[150..] == crc.crc64(0, image[..150]).le_bytes()
}

const base = "regions r\nlevels 1-9\ntable a\n3 axe\n2 bow\n1 cap\ntable b\n2 bow\n1 cap\n"

// Returns how many bytes a table adds to the image, apart from its name and its two directory
// entries.
fn cost_of(rows: Str) -> Int {
  packed("{base}table c\n{rows}").size - packed(base).size - 2 - 8
}

test "a table with the same odds as another takes no room, however it's written" {
  expect cost_of(each("1 @a", "10 cap\n20 bow\n30 axe", "1 axe\n1 @b", "1+1/level @a\n0 bow")) == 0
}

test "the same odds of other items take a schedule, labels and a crown, but no tree" {
  expect cost_of("3 cap\n1 nothing\n2 axe") == 18 + 1 + 32
}

test "a region with the same odds as another takes only its name and directory entries" {
  expect packed("regions s\n{base}").size - packed(base).size == 2 + 2 * 4
}

// The totals here are large, and each pool is in many tables, so those have recipes.
fn pooled_world() -> Text {
  var text = "regions r\nlevels 1\nhelper p\n"
  for item in 0..20 { text.add("{100_000 + item} p{item}\n") }
  text.add("helper q\n")
  for item in 0..20 { text.add("{70_000 + item} q{item}\n") }
  for weight in 1..=30 { text.add("table t{weight}\n{weight} @p\n31 @q\n") }
  text
}

fn pooled_cost_of(rows: Str) -> Int {
  packed("{pooled_world()}table c\n{rows}").size - packed(pooled_world()).size - 2 - 8
}

test "a table that's mixed from common parts has a recipe of a few bytes in place of a tail" {
  (top, labels, recipe, schedule) = (36 + 18 * 6, 31, 7, 18)
  expect pooled_cost_of("1 nothing\n1 @p\n1 @q") == top + labels + recipe + schedule
}

test "the same odds by another recipe take no room, and nor do that recipe's parts" {
  expect pooled_cost_of(
    each("31 @q\n1 @p", "2 @p\n62 @q", "1 @t1", "30 @q\n2 @h\nhelper h\n1 @p\n1 @q")
  ) == 0
}

// Each pool has a weight that grows, so a table that's mixed from them has new odds at each level.
fn growing_pools() -> Text {
  var text = "regions a b\nlevels 1-80\n"
  for pool in 0..3 {
    text.add("helper p{pool}\n1+1/level growing{pool}\n")
    for item in 1..30 { text.add("{item + pool} item{pool}_{item}\n") }
  }

  text + "helper h\n1 @p0\n2 @p1\n"
}

// Whether a recipe pays depends on how many share its parts, and these mustn't count as many.
test "a hundred tables with the same odds take no more room than one" {
  first = growing_pools() + "table t001\n50 nothing\n1 @p0\n2 @p1\n3 @p2\n"
  var text = copy first
  spelling = each(0..4)
  for n in 2..=101 {
    scaled = "{50 * n} nothing\n{n} @p0\n{2 * n} @p1\n{3 * n} @p2\n"
    split = "30 @p2\n{n} nothing\n20 @p1\n10 @p0\n{500 - n} nothing\n"
    nested = "{50 * n} nothing\n{3 * n} @h\n{3 * n} @p2\n"
    by_own_helper = "{500 - n} nothing\n{30 + n} @h{n}\n30 @p2\nhelper h{n}\n{n} nothing\n30 @h\n"
    text.add("table t{n.zero_pad(3)}\n{[scaled, split, nested, by_own_helper][spelling]}")
  }

  // The size of the list of names takes one more byte too.
  (name, directory_entries) = (5, 3 * 4)
  expect packed(text).size == packed(first).size + 100 * (name + directory_entries) + 1
}

test "the odds of a helper that no recipe uses take no room" {
  text = pooled_world().replace("helper p\n", "helper unused\n1 nothing\n1 p0\nhelper p\n")
  expect packed(text) == packed(pooled_world())
}

// A round's pieces are all in memory before any is placed, or the image's size is checked.
test "jobs have each recipe once, and go on only while they have few outcomes" (seed: Int) {
  var rng = random.new(seed), text = "regions r\nlevels 1-900\nhelper pool\n"
  width = 1 + rng.below(3000)
  for item in 0..width { text.add("1 item{item}\n") }
  var table_ids = List<Size>()
  for number in 1..=rng.below(4) {
    text.add("table t{number}\n1 @pool\n1+1/level own{number} at 1-{1 + rng.below(900)}\n")
    table_ids.push(number)
  }

  world = parse(text)
  recipes = Recipes(world, table_ids, flatten_nested(world))
  var next = 0
  for bounds in divide_work(recipes) {
    expect bounds[0] == next and bounds.is_sorted()
    next = try bounds.last()
    expect (next - 1 - bounds[0]) * width < 1 << 20
  }

  expect next == recipes.encoded.count()
}

test "pieces whose hashes collide are only shared if their bytes are the same" {
  var packer = Packer { output: [], is_used: [] }
  expect ["ab", "cd", "ab", "cd"].map(piece => Int(packer.place(piece, 7))) == [0, 2, 0, 2]
}

test "kills in the format, worked by hand" {
  image =
    packed("regions r\nlevels 1-9\nkill k\n1 gem x2-3 in r at 4-5\n999 @h x1000000000\nhelper h")
  expect image[..10] == ['L', 'O', 'O', 'T', 3, 0, 1, 0, 9, 0]
  expect image[10..25] == "\u{1}r\u{0}\u{b}nothing gem".bytes
  expect image[25..29] == [1, 1, 'k', 2]  // One helper, the kill's name, and its two rows.
  expect image[29..37] == [1, 2, 2, 3, 4, 5, 1, 0]

  billion: List<u8> = [0x80, 0x94, 0xeb, 0xdc, 3]
  expect image[37..40] == [0xe7, 7, 1] and image[40..50] == billion + billion
  expect image[50..53] == [1, 9, 0]
  expect image[53] == 1  // Only a kill names the gem.
}

test "another kill on a table or a helper takes only its name and its rows" {
  (text, rows) = ("{base}helper h\n5 axe\n4 @a\n", "3 @a\n2 @h\n")
  (name, count, row) = (2, 1, 7)
  expect packed("{text}kill k\n{rows}kill l\n{rows}").size
    == packed("{text}kill k\n{rows}").size + name + count + 2 * row
}

test "a kill's helper that has a table's odds takes only its directory entry" {
  expect packed("{base}helper h\n1 @a\nkill k\n1 @h").size == packed("{base}kill k\n1 @a").size + 4
}

test "a row with no rolls takes no room, and nor does its helper" {
  expect packed("{base}helper h\n5 axe\n4 @a\nkill k\n0 @h") == packed("{base}kill k")
}
