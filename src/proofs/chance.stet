// Why a fraction has just one form in lowest terms.

part of chance

proof fn dividing_leaves_no_factor(ways: Int, total: Int, common: Int) {
  require 0 <= ways <= total <= Int.max_value(), total > 0, common == ways.gcd(total)
  claim is_in_lowest_terms(ways / common, total / common)

  prove every factor in 2..total / common + 1 {
    ways / common % factor != 0 or total / common % factor != 0
  } by {
    divides_in_turn(ways, common, factor)
    prove common < common * factor <= total
  }
}

proof fn divides_in_turn(number: Int, a: Int, b: Int) {
  require number >= 0, a > 0, b > 0, number % a == 0, number / a % b == 0
  claim number % (a * b) == 0
}

// A fraction, and what both its numbers are multiplied by to give each of two others.
spec data Unit { numerator: Int, denominator: Int, in_first: Int, in_second: Int }

// This is Euclid's algorithm, on the equal fractions a / b and c / d.
spec fn common_unit(a: Int, b: Int, c: Int, d: Int) -> Unit {
  require b > 0, d > 0, a * d == c * b
  decreases b + d
  claim result.denominator > 0 and result.in_first > 0 and result.in_second > 0
  claim a == result.in_first * result.numerator and b == result.in_first * result.denominator
  claim c == result.in_second * result.numerator and d == result.in_second * result.denominator

  if b == d {
    return Unit { numerator: a, denominator: b, in_first: 1, in_second: 1 }
  }

  if b > d {
    unit = common_unit(a - c, b - d, c, d)
    Unit { ..unit, in_first: unit.in_first + unit.in_second }
  } else {
    unit = common_unit(a, b, c - a, d - b)
    Unit { ..unit, in_second: unit.in_first + unit.in_second }
  }
}

proof fn only_factor_is_one(chance: Chance, numerator: Int, denominator: Int, factor: Int) {
  require factor > 0, denominator > 0
  require chance.numerator == factor * numerator, chance.denominator == factor * denominator
  claim factor == 1
}

pub proof fn lcm_divides_any_multiple(a: Int, b: Int, multiple: Int) {
  require 0 < a <= Int.max_value(),
    0 < b <= Int.max_value(),
    multiple > 0,
    multiple % a == 0,
    multiple % b == 0
  claim b / a.gcd(b) > 0 and multiple % (a * (b / a.gcd(b))) == 0

  (greatest, unit) = (a.gcd(b), common_unit(a, b, multiple / b, multiple / a))
  prove unit.in_first <= b and a % unit.in_first == 0 and b % unit.in_first == 0
}
