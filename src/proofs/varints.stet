// Facts about single varints.

part of varints

proof fn short_varints(bytes: [u8]) {
  require leb128.end(bytes, 0) > 0
  claim if bytes[0] < 0x80 {
    leb128.end(bytes, 0) == 1 and leb128.first(bytes) == bytes[0]
  } else {
    bytes.size > 1
      and (bytes[1] >= 0x80
        or (leb128.end(bytes, 0) == 2 and leb128.first(bytes) == bytes[0] - 0x80 + 0x80 * bytes[1]))
  }

  unfold leb128.value(bytes, 2) 3
}

proof fn first_reads_back(bytes: [u8], at: Int, number: Int, rest: [u8]) {
  require 0 <= number <= Int.max_value(), appears_at(bytes, leb128.encoding(number) + rest, at)
  claim is_at(bytes, at)
    and value_at(bytes, at) == number
    and appears_at(bytes, rest, end_of(bytes, at))
}
