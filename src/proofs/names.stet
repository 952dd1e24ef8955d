// Why a slot that matches a name is that name's own.

part of names

spec fn Slot.is_right(self, names: Set<Text>, values: [T]) -> Bool {
  if @size == no_size { return true }
  if not 0 <= @position < min(names.size, values.size) { return false }
  name = names.key_at(@position)
  name.size == @size
    and @size <= max_size
    and @words == Words(name)
    and identical(@value, values[@position])
}

proof fn words_fix_the_name(a: [u8], b: [u8]) {
  require a.size == b.size, a.size <= max_size, Words(a) == Words(b)
  claim a == b
}

spec fn are_listed(text: [Ascii], bounds: [u32], names: Set<Text>) -> Bool {
  every position in 0..min(bounds.size - 1, names.size) {
    name = names.key_at(position)
    bounds[position] + name.size == bounds[position + 1]
      and bounds[position + 1] <= text.size
      and every at in 0..name.size { text[bounds[position] + at] == name[at] }
  }
}
