// Varints that fit in an Int.

import leb128

pub spec fn is_at(bytes: [u8], at: Int) -> Bool {
  0 <= at <= bytes.size
    and leb128.end(bytes[at..], 0) > 0
    and value_at(bytes, at) <= Int.max_value()
}

pub spec fn value_at(bytes: [u8], at: Int) -> Int {
  opaque

  claim result >= 0

  if 0 <= at <= bytes.size { leb128.first(bytes[at..]) } else { 0 }
}

pub spec fn end_of(bytes: [u8], at: Int) -> Int {
  opaque

  if 0 <= at <= bytes.size { at + leb128.end(bytes[at..], 0) } else { at }
}

pub inline fn read(bytes: [u8], edit at: Int) -> Int? {
  claim (result is not none) == is_at(bytes, old at)
  claim if result is some(value) {
    value == value_at(bytes, old at) and at == end_of(bytes, old at)
  }

  Int.of(try leb128.read(bytes, edit at))
}

// This is `read` for bytes that it has already accepted.
pub inline fn read_again(bytes: [u8], edit at: Int) -> Int {
  claim if is_at(bytes, old at) {
    result == value_at(bytes, old at) and at == end_of(bytes, old at)
  }

  proof if is_at(bytes, at) { short_varints(bytes[at..]) }
  low = Int(bytes[at])
  if low < 0x80 {
    at += 1
    return low
  }

  high = Int(bytes[at + 1])
  if high >= 0x80 {
    return read(bytes, edit at) else panic("this varint has been checked")
  }

  at += 2
  low - 0x80 + 0x80 * high
}

proof fn short_varints(bytes: [u8]) {
  require leb128.end(bytes, 0) > 0
  claim if bytes[0] < 0x80 {
    leb128.end(bytes, 0) == 1 and leb128.first(bytes) == bytes[0]
  } else {
    bytes.size > 1
      and (bytes[1] >= 0x80
        or (leb128.end(bytes, 0) == 2 and leb128.first(bytes) == bytes[0] - 0x80 + 0x80 * bytes[1]))
  }

  unfold leb128.value(bytes, 2) 3
  unfold leb128.end(bytes, 0) 2
}
