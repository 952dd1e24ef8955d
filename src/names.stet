// Finds a name's position in a set faster than the set can.

// A perfect hash table of the short names in a set. A name's hash picks a bucket, and each bucket
// has a salt that sends its names to slots of their own. Any name that's left out is found by the
// set.
pub type NameIndex { salts: List<u8>, slots: List<Slot> }

// A name of up to 16 bytes is known by its size and these words.
type Words { head: u64, tail: u64 }

const max_size = 16

type Slot { words: Words, size: u32, position: u32 }

const empty_slot = Slot { words: Words { head: 0, tail: 0 }, size: max_size + 1, position: 0 }

// The loads overlap as much as they need to, since a branch on the size couldn't be predicted.
inline fn Words.new(name: [u8]) -> Words {
  require name.size <= max_size

  if name.size < 4 { return Words { head: name.load_le64_padded(), tail: 0 } }
  (step, last) = (name.size / 3 - 1, name.size - 4)
  Words {
    head: (u64(name.load_le32(0)) << 32) | name.load_le32(step),
    tail: (u64(name.load_le32(last - step)) << 32) | name.load_le32(last),
  }
}

inline fn Words.hash(self, size: Int) -> u64 {
  (a, b) = (@head ^ 0xa076_1d64_78bd_642f ^ u64(size), @tail ^ 0xe703_7ed1_a0b4_28db)
  a.mul_high(b) ^ (a *% b)
}

// Scales a hash down to a number that's below `count`.
inline fn scaled(hash: u64, count: Size) -> Int { Int(hash.mul_high(u64(count))) }

inline fn slot_of(hash: u64, salt: u8, slot_count: Size) -> Int {
  scaled((hash ^ salt) *% 0x9e37_79b9_7f4a_7c15, slot_count)
}

pub fn NameIndex.new(names: Set<Text>) -> NameIndex {
  var index = NameIndex {
    salts: List.filled(names.size / 2 + 1, u8(0)),
    slots: List.filled(names.size + names.size / 4 + 1, empty_slot),
  }

  var buckets = List.filled(index.salts.size, List<Slot>())
  for position in 0..names.size {
    name = names.key_at(position)
    if name.size > max_size { continue }
    slot = Slot { words: Words(name), size: u32(name.size), position: u32(position) }
    buckets[scaled(slot.words.hash(name.size), index.salts.size)].push(slot)
  }

  // The largest buckets go first, while there's most room.
  var order = List.filled_by(buckets.size, number => number)
  order.sort_by_int(number => -buckets[number].size)
  for number in order {
    for salt in 0..256 {
      index.salts[number] = u8(salt)
      if index.try_salt(buckets[number], u8(salt)) { break }
    }
  }

  index
}

// Puts all of a bucket's names in their slots, or else none of them.
fn NameIndex.try_salt(edit self, bucket: [Slot], salt: u8) -> Bool {
  for count, slot in bucket {
    at = slot_of(slot.words.hash(slot.size), salt, @slots.size)
    if @slots[at] != empty_slot {
      for done in bucket[..count] {
        @slots[slot_of(done.words.hash(done.size), salt, @slots.size)] = empty_slot
      }

      return false
    }

    @slots[at] = slot
  }

  true
}

// `names` has to be the set that the index was made from.
pub inline fn NameIndex.position(self, name: Str, names: Set<Text>) -> Int? {
  if name.size <= max_size {
    words = Words(name)
    hash = words.hash(name.size)
    slot = @slots[slot_of(hash, @salts[scaled(hash, @salts.size)], @slots.size)]
    if slot.words == words and slot.size == name.size { return Int(slot.position) }
  }

  names.position(name)
}

// A set's names with nothing between them, so that few cache lines hold them all.
pub type NameList { text: List<Ascii> = [], bounds: List<u32> = [] }

// Slicing other text has to read it, so the list is left empty unless the names are all ASCII.
pub fn NameList.new(names: Set<Text>) -> NameList {
  var list = NameList { bounds: [0] }
  for name in names {
    list.text.extend(name.bytes.ascii() else return NameList {})
    list.bounds.push(u32.of(list.text.size) else return NameList {})
  }

  list
}

// `names` has to be the set that the list was made from.
pub inline fn NameList.name(self, position: Int, names: Set<Text>) -> Str {
  from self, names

  if position + 1 >= @bounds.size { return names.key_at(position) }
  @text[@bounds[position]..@bounds[position + 1]].as_str()
}
