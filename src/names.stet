// Finds a name's position in a set faster than the set can.

// A perfect hash table of the short names in a set, with a value for each. A name's hash picks a
// bucket, and each bucket has a salt that sends its names to slots of their own. Any name that's
// left out is found by the set, and its slot comes after those that a hash can pick.
pub type NameIndex<T: Plain> {
  salts: List<u8>,
  slots: List<Slot<T>>,
  hashed_count: Size,
  slot_numbers: List<u32>,  // These are by position in the set.
}

// A name of up to 16 bytes is known by its size and these words.
type Words { head: u64, tail: u64 }

const max_size = 16

type Slot<T: Plain> { words: Words, size: u32, value: T }

// No name matches a slot that has this size.
const no_size: u32 = max_size + 1

// The loads overlap as much as they need to, since a branch on the size couldn't be predicted.
inline fn Words.new(name: [u8]) -> Words {
  require name.size <= max_size

  if name.size < 4 { return Words { head: name.load_le64_padded(), tail: 0 } }
  (step, last) = (4 * (name.size >> 3), name.size - 4)
  Words {
    head: (u64(name.load_le32(0)) << 32) | name.load_le32(step),
    tail: (u64(name.load_le32(last - step)) << 32) | name.load_le32(last),
  }
}

inline fn Words.hash(self, size: Int) -> u64 {
  (a, b) = (@head ^ 0xa076_1d64_78bd_642f ^ u64(size), @tail ^ 0xe703_7ed1_a0b4_28db)
  a.mul_high(b) ^ (a *% b)
}

// Scales a hash down to a number that's below `count`.
inline fn scaled(hash: u64, count: Size) -> Int { Int(hash.mul_high(u64(count))) }

inline fn slot_of(hash: u64, salt: u8, slot_count: Size) -> Int {
  scaled((hash ^ salt) *% 0x9e37_79b9_7f4a_7c15, slot_count)
}

// `blank` is for the slots that have no name.
pub fn NameIndex.new(names: Set<Text>, blank: T, value_at: fn(Int) -> T) -> NameIndex<T> {
  hashed_count = names.size + names.size / 4 + 1
  empty = Slot { words: Words { head: 0, tail: 0 }, size: no_size, value: blank }
  var index = NameIndex {
    salts: find_salts(names, hashed_count),
    slots: List.filled(hashed_count, empty),
    hashed_count,
    slot_numbers: [],
  }

  for position in 0..names.size {
    name = names.key_at(position)
    slot = Slot { ..empty, value: value_at(position) }
    at = if name.size <= max_size { index.slot_number(Words(name), name.size) } else { none }
    if at is some(number) and index.slots[number].size == no_size {
      index.slot_numbers.push(u32(number))
      index.slots[number] = Slot { ..slot, words: Words(name), size: u32(name.size) }
    } else {
      index.slot_numbers.push(u32(index.slots.size))
      index.slots.push(slot)
    }
  }

  index
}

fn find_salts(names: Set<Text>, slot_count: Size) -> List<u8> {
  var salts = List.filled(names.size / 2 + 1, u8(0)), is_taken = List.filled(slot_count, false)
  var buckets = List.filled(salts.size, List<u64>())
  for name in names {
    if name.size > max_size { continue }
    hash = Words(name).hash(name.size)
    buckets[scaled(hash, salts.size)].push(hash)
  }

  // The largest buckets go first, while there's most room.
  for number in buckets.sorted_indexes((a, b) => a.size > b.size) {
    for salt in 0..256 {
      salts[number] = u8(salt)
      if try_salt(buckets[number], u8(salt), edit is_taken) { break }
    }
  }

  salts
}

// Takes the slots of all of a bucket's names, or else none of them.
fn try_salt(bucket: [u64], salt: u8, edit is_taken: [Bool]) -> Bool {
  for count, hash in bucket {
    if replace(edit is_taken[slot_of(hash, salt, is_taken.size)], true) {
      for done in bucket[..count] { is_taken[slot_of(done, salt, is_taken.size)] = false }
      return false
    }
  }

  true
}

inline fn NameIndex.slot_number(self, words: Words, size: Int) -> Int {
  hash = words.hash(size)
  slot_of(hash, @salts[scaled(hash, @salts.size)], @hashed_count)
}

// `names` has to be the set that the index was made from.
pub inline fn NameIndex.find(self, name: Str, names: Set<Text>) -> read T? {
  from self

  if name.size <= max_size {
    words = Words(name)
    number = @slot_number(words, name.size)
    @slots.prefetch(number)
    slot = @slots[number]
    if slot.words == words and slot.size == name.size { return @slots[number].value }
  }

  @slots[@slot_numbers[try names.position(name)]].value
}

// A set's names with nothing between them, so that few cache lines hold them all.
pub type NameList { text: List<Ascii> = [], bounds: List<u32> = [] }

// Slicing other text has to read it, so the list is left empty unless the names are all ASCII.
pub fn NameList.new(names: Set<Text>) -> NameList {
  var list = NameList { bounds: [0] }
  for name in names {
    list.text.extend(name.bytes.ascii() else return NameList {})
    list.bounds.push(u32.of(list.text.size) else return NameList {})
  }

  list
}

// `names` has to be the set that the list was made from.
pub inline fn NameList.name(self, position: Int, names: Set<Text>) -> Str {
  from self, names

  if position + 1 >= @bounds.size { return names.key_at(position) }
  @text[@bounds[position]..@bounds[position + 1]].as_str()
}
