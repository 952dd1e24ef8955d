// Exact probabilities.

// A fraction from 0 to 1. It's always in lowest terms, so `==` compares values.
pub type Chance { pub readonly numerator: Int, pub readonly denominator: Int }
  where 0 <= numerator <= denominator and denominator > 0

// Returns the chance of `ways` out of `total` equally likely results.
pub fn Chance.new(ways: Int, total: Int) -> Chance {
  require 0 <= ways <= total, total > 0
  claim result.numerator * total == ways * result.denominator

  common = ways.gcd(total)
  Chance { numerator: ways / common, denominator: total / common }
}

// Compares exactly, even where both chances would round to the same float.
pub fn Chance.is_better_than(self, other: Chance) -> Bool {
  claim result == (@numerator * other.denominator > other.numerator * @denominator)
  claim never panics

  i128(@numerator) * other.denominator > i128(other.numerator) * @denominator
}

// Returns a close float, for display.
pub fn Chance.to_float(self) -> F64 { F64(@numerator) / F64(@denominator) }

pub Chance is Shown {
  fn text(self) -> Text { "{@numerator}/{@denominator}" }
}
