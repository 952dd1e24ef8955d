test "multiplying gives the digits that dividing does, even beside a carry" (
  total: Positive,
  depth: Depth,
  digits: u64,
) {
  divisor = Divisor(total, depth)
  nearest = Int((digits & divisor.wanted).mul_high(u64(total)))
  for ways in [0, 1, total / 2, total - 1, nearest - 1, nearest, nearest + 1] {
    if not 0 <= ways < total { continue }
    expect divisor.digits(ways) & divisor.wanted == binary_digits(ways, total) & divisor.wanted
  }
}
