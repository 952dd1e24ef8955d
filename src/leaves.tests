test "multiplying gives the digits that dividing does, even beside a carry" (
  total: Positive,
  depth: Depth,
  digits: u64,
) {
  divisor = Divisor(total, depth)
  nearest = Int((digits & divisor.wanted).mul_high(u64(total)))
  for ways in [0, 1, total / 2, total - 1, nearest - 1, nearest, nearest + 1] {
    if not 0 <= ways < total { continue }
    var found = [u64(0); 64]
    divisor.divide_all([ways], edit found)
    expected = binary_digits(ways, total) & divisor.wanted
    expect divisor.digits(ways) & divisor.wanted == expected
    expect found[0] & divisor.wanted == expected
  }
}
