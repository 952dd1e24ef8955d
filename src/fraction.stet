// Fractions of any size, for kills, and for odds that overflow on their way to a small answer.
//
// `Nat.gcd` isn't proved, so each division by a common factor checks that it leaves no remainder.

import big { Nat, power }
import ./chance { Chance }
import ./mean
import ./odds { Positive }
import ./trials { Ratio }

// It's kept in lowest terms, so `==` compares values.
pub type Fraction { pub readonly numerator: Nat, pub readonly denominator: Nat }
  claim @denominator.value() > 0

pub spec fn Fraction.top(self) -> Int { @numerator.value() }
pub spec fn Fraction.bottom(self) -> Int { @denominator.value() }

internal spec fn Fraction.ratio(self) -> Ratio { Ratio { top: @top(), bottom: @bottom() } }

pub spec fn Fraction.equals(self, top: Int, bottom: Int) -> Bool {
  @top() * bottom == top * @bottom()
}

pub spec fn Fraction.exceeds(self, other: Fraction) -> Bool {
  opaque

  @top() * other.bottom() > other.top() * @bottom()
}

fn Fraction.new(numerator: Nat, denominator: Nat) -> Fraction {
  proved require denominator.value() > 0
  claim result.equals(numerator.value(), denominator.value())

  common = numerator.gcd(denominator)
  Fraction { numerator: divide(numerator, common), denominator: divide(denominator, common) }
}

internal fn Fraction.of(chance: Chance) -> Fraction {
  claim result.top() == chance.numerator and result.bottom() == chance.denominator

  Fraction { numerator: to_nat(chance.numerator), denominator: to_nat(chance.denominator) }
}

internal fn Fraction.of_product(weight: Positive, ways: Positive, total: Positive) -> Fraction {
  claim result.equals(weight * ways, total)

  Fraction(to_nat(weight).mul(to_nat(ways)), to_nat(total))
}

// Only a factor that both denominators have can cancel in a sum (Knuth, TAOCP 4.5.1). Looking just
// there keeps it cheap to add a small fraction to a huge one.
internal fn Fraction.plus(self, other: Fraction) -> Fraction {
  claim result.equals(@top() * other.bottom() + other.top() * @bottom(), @bottom() * other.bottom())

  shared_factor = @denominator.gcd(other.denominator)
  own_factor = divide(@denominator, shared_factor)
  other_factor = divide(other.denominator, shared_factor)
  sum = Fraction(@numerator.mul(other_factor).add(other.numerator.mul(own_factor)), shared_factor)
  Fraction { ..sum, denominator: sum.denominator.mul(other_factor).mul(own_factor) }
}

// Only one's numerator and the other's denominator can share a factor.
internal fn Fraction.times(self, other: Fraction) -> Fraction {
  claim result.equals(@top() * other.top(), @bottom() * other.bottom())

  (a, b) = (Fraction(@numerator, other.denominator), Fraction(other.numerator, @denominator))
  Fraction {
    numerator: a.numerator.mul(b.numerator),
    denominator: a.denominator.mul(b.denominator),
  }
}

internal fn Fraction.power(self, exponent: Size) -> Fraction {
  claim result.top() == power(@top(), exponent) and result.bottom() == power(@bottom(), exponent)

  Fraction { numerator: @numerator.pow(exponent), denominator: @denominator.pow(exponent) }
}

// Returns 1 minus this chance.
internal fn Fraction.complement(self) -> Fraction {
  claim result.top() == @bottom() - @top() and result.bottom() == @bottom()

  numerator = @denominator.checked_sub(@numerator) else panic("a chance is at most 1")
  Fraction { numerator, denominator: @denominator }
}

pub fn Fraction.is_zero(self) -> Bool { @numerator.is_zero() }

// Returns -1, 0 or 1, as this is less than, equal to or greater than the other.
pub fn Fraction.compare(self, other: Fraction) -> Int {
  claim (result > 0) == @exceeds(other) and (result < 0) == other.exceeds(self)

  if @denominator == other.denominator { return @numerator.compare(other.numerator) }
  @numerator.mul(other.denominator).compare(other.numerator.mul(@denominator))
}

// Returns 2^128 divided by this, rounded down, or none if this is 0.
internal fn Fraction.rarity(self) -> Nat? {
  claim is_rarity(result, @ratio())

  (try @denominator.shl(128).div_rem(@numerator)).quotient
}

pub spec fn is_rarity(rarity: Nat?, own: Ratio) -> Bool {
  found = rarity else return own.top == 0
  own.top > 0 and found.value() == own.bottom * power(2, 128) / own.top
}

// Returns the nearest float, which is 0 for a fraction that's too small for any other.
pub fn Fraction.to_float(self) -> F64 {
  @numerator.to_integer().divide_to_float(@denominator.to_integer())
    else panic("no chance or mean is too large for a float")
}

pub Fraction is Shown {
  fn text(self) -> Text { "{@numerator}/{@denominator}" }
}

// Divides by `whole`, and returns none if the answer's numbers don't fit in an Int.
internal fn Fraction.chance_out_of(self, whole: Nat) -> Chance? {
  proved require whole.value() > 0
  claim if result is some(chance) { chance.equals(@top(), @bottom() * whole.value()) }

  share = Fraction(@numerator, @denominator.mul(whole))
  chance =
    Chance(try share.numerator.to_integer().to_int(), try share.denominator.to_integer().to_int())
  chance
}

fn to_nat(number: Int) -> Nat { Nat.from_u64(u64(number)) }

fn divide(number: Nat, factor: Nat) -> Nat {
  claim factor.value() > 0 and number.value() == result.value() * factor.value()

  division = number.div_rem(factor) else panic("a factor of a denominator isn't 0")
  if not division.remainder.is_zero() { panic("a factor leaves no remainder") }
  division.quotient
}
