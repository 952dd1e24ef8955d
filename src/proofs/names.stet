// Why a slot that matches a name is that name's own.

part of names

spec fn Slot.is_right(self, names: Set<Text>, values: [T]) -> Bool {
  if @size == no_size { return true }
  if not 0 <= @position < min(names.size, values.size) { return false }
  name = names.key_at(@position)
  name.size == @size
    and @size <= max_size
    and @words == Words(name)
    and identical(@value, values[@position])
}

proof fn words_fix_the_name(a: [u8], b: [u8]) {
  require a.size == b.size, a.size <= max_size, Words(a) == Words(b)
  claim a == b

  if a.size >= 4 {
    (step, last) = (4 * (a.size >> 3), a.size - 4)
    halves_fix_the_bytes(a, b, 0, step)
    halves_fix_the_bytes(a, b, last - step, last)
  } else {
    prove every at in 0..a.size { a[at] == b[at] } by { cases a.size }
  }
}

proof fn halves_fix_the_bytes(a: [u8], b: [u8], high: Int, low: Int) {
  require a.size == b.size, a.size <= max_size, 0 <= high <= a.size - 4, 0 <= low <= a.size - 4
  require (u64(a.load_le32(high)) <<% 32) | a.load_le32(low)
    == (u64(b.load_le32(high)) <<% 32) | b.load_le32(low)
  claim every at in high..high + 4 { a[at] == b[at] }
  claim every at in low..low + 4 { a[at] == b[at] }

  prove a.load_le32(high) == b.load_le32(high) and a.load_le32(low) == b.load_le32(low)
}

spec fn are_listed(text: [Ascii], bounds: [u32], names: Set<Text>) -> Bool {
  every position in 0..min(bounds.size - 1, names.size) {
    name = names.key_at(position)
    bounds[position] + name.size == bounds[position + 1]
      and bounds[position + 1] <= text.size
      and every at in 0..name.size { text[bounds[position] + at] == name[at] }
  }
}
