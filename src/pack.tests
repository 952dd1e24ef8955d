import crc
import ./parse { parse }

fn packed(source: Str) -> List<u8> { pack(parse(source)) }

test "the format, worked by hand" {
  image = packed("regions r\nlevels 1-9\ntable t\n1 nothing\n3 gem")
  expect image[..10] == ['L', 'O', 'O', 'T', 2, 0, 1, 0, 9, 0]
  expect image[10..26] == "\u{1}r\u{1}t\u{b}nothing gem".bytes
  expect image.load_le32(26) == 91  // The directory.

  // The tree. In binary, its chances are 0.11 and 0.01.
  expect image[30..62].load_le16s(count => Int(count)) == [0, 0x4000] + List.filled(14, 0x8000)
  expect image.load_le32(62) == 2
  expect image[66..81] == [0b01, 0b11] + List.filled(13, u8(0))

  expect image[81] == 0b01                            // The labels: the gem, and then nothing.
  expect image[82] == 0 and image.load_le64(83) == 4  // The tail.

  // The schedule.
  expect image[91..109] == [1, 0, 0, 0, 1, 0, 30, 0, 0, 0, 81, 0, 0, 0, 82, 0, 0, 0]
  expect image[109..] == crc.crc64(0, image[..109]).le_bytes()
}

const base = "regions r\nlevels 1-9\ntable a\n3 axe\n2 bow\n1 cap\ntable b\n2 bow\n1 cap\n"

// Returns how many bytes a table adds to the image, apart from its name and its directory entry.
fn cost_of(rows: Str) -> Int {
  packed("{base}table c\n{rows}").size - packed(base).size - 2 - 4
}

test "a table with the same odds as another takes no room, however it's written" {
  expect cost_of(each("1 @a", "10 cap\n20 bow\n30 axe", "1 axe\n1 @b", "1+1/level @a\n0 bow")) == 0
}

test "the same odds of other items take a schedule and labels, but no tree" {
  expect cost_of("3 cap\n1 nothing\n2 axe") == 18 + 1
}

test "a region with the same odds as another takes only its name and directory entries" {
  expect packed("regions s\n{base}").size - packed(base).size == 2 + 2 * 4
}
