// Finds a name's position in a set faster than the set can.

part proofs/names

// A perfect hash table of the short names in a set, with a value for each. A name's hash picks a
// bucket, and each bucket has a salt that sends its names to slots of their own. Any name that's
// left out is found by the set, and its slot comes after those that a hash can pick.
pub type NameIndex<T: Plain> {
  salts: List<u8>,
  slots: List<Slot<T>>,
  hashed_count: Size,
  slot_numbers: List<u32>,  // These are by position in the set.
  pub readonly names: ProofOnly<Set<Text>>,
  pub readonly values: ProofOnly<List<T>>,
}
  claim @slot_numbers.size == @names.size and @values.size == @names.size
  claim @salts.size > 0 and 0 < @hashed_count <= @slots.size
  claim every position, number in @slot_numbers {
    number < @slots.size and identical(@slots[number].value, @values[position])
  }
  claim every slot in @slots { slot.is_right(@names, @values) }

// A name of up to 16 bytes is known by its size and these words.
type Words { head: u64, tail: u64 }

const max_size = 16

type Slot<T: Plain> { words: Words, size: u32, value: T, position: ProofOnly<Int> }

// No name matches a slot that has this size.
const no_size: u32 = max_size + 1

// The loads overlap as much as they need to, since a branch on the size couldn't be predicted.
inline fn Words.new(name: [u8]) -> Words {
  require name.size <= max_size
  claim never panics

  if name.size < 4 { return Words { head: name.load_le64_padded(), tail: 0 } }
  (step, last) = (4 * (name.size >> 3), name.size - 4)
  Words {
    head: (u64(name.load_le32(0)) << 32) | name.load_le32(step),
    tail: (u64(name.load_le32(last - step)) << 32) | name.load_le32(last),
  }
}

inline fn Words.hash(self, size: Int) -> u64 {
  (a, b) = (@head ^ 0xa076_1d64_78bd_642f ^ u64(size), @tail ^ 0xe703_7ed1_a0b4_28db)
  a.mul_high(b) ^ (a *% b)
}

// Scales a hash down to a number that's below `count`.
inline fn scaled(hash: u64, count: Size) -> Int {
  claim 0 <= result < max(count, 1)

  Int(hash.mul_high(u64(count)))
}

inline fn slot_of(hash: u64, salt: u8, slot_count: Size) -> Int {
  scaled((hash ^ salt) *% 0x9e37_79b9_7f4a_7c15, slot_count)
}

// `blank` is for the slots that have no name.
pub fn NameIndex.new(names: Set<Text>, blank: T, values: [T]) -> NameIndex<T> {
  require values.size == names.size
  claim identical(result.names, names) and identical(result.values, values)

  hashed_count = names.size + names.size / 4 + 1
  salts = find_salts(names, hashed_count)
  empty = Slot {
    words: Words { head: 0, tail: 0 },
    size: no_size,
    value: blank,
    position: proof_only(0),
  }

  var slots = List.filled(hashed_count, empty), slot_numbers = List<u32>()
  for position, value in values {
    invariant slot_numbers.size == position and hashed_count <= slots.size
    invariant every done, number in slot_numbers {
      number < slots.size
        and identical(slots[number].value, values[done])
        and (number >= hashed_count or slots[number].size != no_size)
    }

    name = names.key_at(position)
    at = if name.size <= max_size {
      slot_number(Words(name), name.size, salts, hashed_count)
    } else {
      none
    }

    if at is some(number) and slots[number].size == no_size {
      slot_numbers.push(u32(number))
      slots[number] = Slot {
        words: Words(name),
        size: u32(name.size),
        value,
        position: proof_only(position),
      }
    } else {
      slot_numbers.push(u32(slots.size))
      slots.push(Slot { ..empty, value })
    }
  }

  NameIndex {
    salts,
    slots,
    hashed_count,
    slot_numbers,
    names: proof_only(names),
    values: proof_only(values),
  }
}

fn find_salts(names: Set<Text>, slot_count: Size) -> List<u8> {
  claim result.size > 0

  var salts = List.filled(names.size / 2 + 1, u8(0)), is_taken = List.filled(slot_count, false)
  var buckets = List.filled(salts.size, List<u64>())
  for name in names {
    if name.size > max_size { continue }
    hash = Words(name).hash(name.size)
    buckets[scaled(hash, salts.size)].push(hash)
  }

  // The largest buckets go first, while there's most room.
  for number in buckets.sorted_indexes((a, b) => a.size > b.size) {
    for salt in 0..256 {
      salts[number] = u8(salt)
      if try_salt(buckets[number], u8(salt), edit is_taken) { break }
    }
  }

  salts
}

// Takes the slots of all of a bucket's names, or else none of them.
fn try_salt(bucket: [u64], salt: u8, edit is_taken: [Bool]) -> Bool {
  for count, hash in bucket {
    if replace(edit is_taken[slot_of(hash, salt, is_taken.size)], true) {
      for done in bucket[..count] { is_taken[slot_of(done, salt, is_taken.size)] = false }
      return false
    }
  }

  true
}

inline fn slot_number(words: Words, size: Size, salts: [u8], slot_count: Size) -> Int {
  hash = words.hash(size)
  slot_of(hash, salts[scaled(hash, salts.size)], slot_count)
}

// `names` has to be the set that the index was made from.
pub inline fn NameIndex.find(self, name: Str, names: Set<Text>) -> read T? {
  from self
  claim if identical(names, @names) { (result is not none) == names.has(name) }
  claim if identical(names, @names)
      and result is some(value)
      and names.position(name) is some(position) {
    identical(value, @values[position])
  }

  if name.size <= max_size {
    words = Words(name)
    number = slot_number(words, name.size, @salts, @hashed_count)
    @slots.prefetch(number)
    slot = @slots[number]
    if slot.words == words and slot.size == name.size {
      proof words_fix_the_name(name, @names.key_at(slot.position))
      prove @names.position(name) == slot.position
      return @slots[number].value
    }
  }

  @slots[@slot_numbers[try names.position(name)]].value
}

// A set's names with nothing between them, so that few cache lines hold them all.
pub type NameList {
  text: List<Ascii> = [],
  bounds: List<u32> = [],
  pub readonly names: ProofOnly<Set<Text>>,
}
  claim @bounds.size <= @names.size + 1 and are_listed(@text, @bounds, @names)

// Slicing other text has to read it, so the list is left empty unless the names are all ASCII.
pub fn NameList.new(names: Set<Text>) -> NameList {
  claim identical(result.names, names)

  empty = NameList { names: proof_only(names) }
  var text = List<Ascii>(), bounds: List<u32> = [0]
  for position in 0..names.size {
    invariant bounds.size == position + 1
      and bounds[position] == text.size
      and are_listed(text, bounds, names)

    text.extend(names.key_at(position).bytes.ascii() else return empty)
    bounds.push(u32.of(text.size) else return empty)
  }

  NameList { text, bounds, names: proof_only(names) }
}

pub inline fn NameList.name(self, position: Int, names: Set<Text>) -> Str {
  from self, names
  claim if identical(names, @names) {
    0 <= position < names.size and result == names.key_at(position)
  }

  if position + 1 >= @bounds.size { return names.key_at(position) }
  @text[@bounds[position]..@bounds[position + 1]].as_str()
}
