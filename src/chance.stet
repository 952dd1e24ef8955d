// Exact probabilities.

part proofs/chance

// A fraction from 0 to 1. It's always in lowest terms, so `==` compares values.
pub type Chance { pub readonly numerator: Int, pub readonly denominator: Int }
  where 0 <= numerator <= denominator and denominator > 0
  claim is_in_lowest_terms(@numerator, @denominator)

spec fn is_in_lowest_terms(numerator: Int, denominator: Int) -> Bool {
  opaque

  every factor in 2..denominator + 1 { numerator % factor != 0 or denominator % factor != 0 }
}

// Says whether this is `ways / total`.
pub spec fn Chance.equals(self, ways: Int, total: Int) -> Bool {
  total > 0 and @numerator * total == ways * @denominator
}

pub spec fn Chance.exceeds(self, other: Chance) -> Bool {
  @numerator * other.denominator > other.numerator * @denominator
}

// Returns the chance of `ways` out of `total` equally likely results.
pub fn Chance.new(ways: Int, total: Int) -> Chance {
  require 0 <= ways <= total, total > 0
  claim result.equals(ways, total)

  common = ways.gcd(total)
  proof dividing_leaves_no_factor(ways, total, common)
  Chance { numerator: ways / common, denominator: total / common }
}

// Compares exactly, even where both chances would round to the same float.
pub fn Chance.is_better_than(self, other: Chance) -> Bool {
  claim result == @exceeds(other)
  claim never panics

  i128(@numerator) * other.denominator > i128(other.numerator) * @denominator
}

// Two chances tie only if they're `==`, so a map of chances has one key for each value.
pub proof fn ties_are_equal(a: Chance, b: Chance) {
  require a.numerator * b.denominator == b.numerator * a.denominator
  claim a == b

  unit = common_unit(a.numerator, a.denominator, b.numerator, b.denominator)
  only_factor_is_one(a, unit.numerator, unit.denominator, unit.in_first)
  only_factor_is_one(b, unit.numerator, unit.denominator, unit.in_second)
}

// Returns a close float, for display.
pub fn Chance.to_float(self) -> F64 { F64(@numerator) / F64(@denominator) }

pub Chance is Shown {
  fn text(self) -> Text { "{@numerator}/{@denominator}" }
}
