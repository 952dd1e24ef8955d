// Varints that fit in an Int.

part proofs/varints

import leb128

pub spec fn is_at(bytes: [u8], at: Int) -> Bool {
  0 <= at <= bytes.size
    and leb128.end(bytes[at..], 0) > 0
    and value_at(bytes, at) <= Int.max_value()
}

pub spec fn value_at(bytes: [u8], at: Int) -> Int {
  opaque

  claim result >= 0

  if 0 <= at <= bytes.size { leb128.first(bytes[at..]) } else { 0 }
}

pub spec fn end_of(bytes: [u8], at: Int) -> Int {
  opaque

  if 0 <= at <= bytes.size { at + leb128.end(bytes[at..], 0) } else { at }
}

// All the numbers that can be read in a row from `at`.
pub spec fn numbers_from(bytes: [u8], at: Int) -> [Int] {
  opaque

  decreases bytes.size - at

  if is_at(bytes, at) {
    [value_at(bytes, at)] + numbers_from(bytes, end_of(bytes, at))
  } else {
    []
  }
}

pub spec fn encoding(numbers: [Int]) -> [u8] {
  numbers.flat_map(number => leb128.encoding(max(number, 0)))
}

pub proof fn reads_back(bytes: [u8], at: Int, numbers: [Int]) {
  require appears_at(bytes, encoding(numbers), at)
  require every number in numbers { 0 <= number <= Int.max_value() }
  decreases numbers.size
  claim numbers.is_prefix_of(numbers_from(bytes, at))

  if numbers.size > 0 {
    first_reads_back(bytes, at, numbers[0], encoding(numbers[1..]))
    reads_back(bytes, end_of(bytes, at), numbers[1..])
  }
}

pub fn size_of(number: Int) -> Int { max(u64(number).bit_width().ceil_div(7), 1) }

pub inline fn write(edit output: List<u8>, number: Int) {
  claim number >= 0 and output == old output + encoding([number])

  leb128.put(edit output, u64(number))
}

pub inline fn read(bytes: [u8], edit at: Int) -> Int? {
  claim never panics
  claim (result is not none) == is_at(bytes, old at)
  claim if result is some(value) {
    value == value_at(bytes, old at) and at == end_of(bytes, old at)
  }

  claim if result is some(value) {
    numbers_from(bytes, old at) == [value] + numbers_from(bytes, at)
  }

  Int.of(try leb128.read(bytes, edit at))
}

// This is `read` for bytes that it has already accepted.
pub inline fn read_again(bytes: [u8], edit at: Int) -> Int {
  claim if is_at(bytes, old at) {
    result == value_at(bytes, old at) and at == end_of(bytes, old at)
  }

  proof if is_at(bytes, at) { short_varints(bytes[at..]) }
  low = Int(bytes[at])
  if low < 0x80 {
    at += 1
    return low
  }

  high = Int(bytes[at + 1])
  if high >= 0x80 {
    return read(bytes, edit at) else panic("this varint has been checked")
  }

  at += 2
  low - 0x80 + 0x80 * high
}
