test "a chance is kept in lowest terms" {
  expect Chance(6, 8) == Chance(3, 4)
  expect "{Chance(6, 8)} {Chance(0, 8)} {Chance(8, 8)}" == "3/4 0/1 1/1"
  expect Chance(6, 8).to_float() == 0.75
}

test "chances that floats can't tell apart are still ordered" {
  most = Int.max_value()
  (better, worse) = (Chance(most - 1, most), Chance(most - 2, most - 1))
  expect better.to_float() == worse.to_float()
  expect better.is_better_than(worse)
  expect not worse.is_better_than(better) and not better.is_better_than(better)
}
