// Tells, from estimates, that a mix's fractions are too large.
//
// An exact sum grows with each ingredient, so thousands of them would take minutes for thousands of
// outcomes. Nor can it be given up once it's vast, since later ingredients may cancel it. But
// fractions whose denominators are below 2^63 are over 2^-126 apart, so an estimate that's much
// closer than that shows the only one of them that a chance could be.

import big { Nat, NatDivision }
import ./odds { Ingredient, Outcome }

const limb_count = 5
const precision = 64 * limb_count

// The first binary digits after a chance's point, with the lowest limb first.
type Digits = [u64; limb_count]

// An estimate is low by less than one unit for each of its outcome's ways. There are under 2^63 of
// those in each of up to 2^48 ingredients. So an error times a denominator has at most these bits.
const error_bits = 63 + 48 + 63

// If this returns true, the chances have no common denominator below 2^63. If not, they almost
// surely have one, but only exact sums can tell.
pub fn is_certain(ingredients: [Ingredient], total_weight: Nat) -> Bool {
  var common = 1
  for _, digits in estimates(ingredients, total_weight) {
    scaled = Nat.from_limbs(digits).mul(Nat.from_u64(u64(common))).low_bits(precision)
    factor = denominator_near(scaled) else return true
    common = common.checked_mul(factor) else return true
  }

  false
}

fn estimates(ingredients: [Ingredient], total_weight: Nat) -> Map<Outcome, Digits> {
  var sums = Map<Outcome, Digits>()
  for ingredient in ingredients {
    one_way = divide(
      Nat.from_u64(u64(ingredient.weight)).shl(precision),
      Nat.from_u64(u64(ingredient.odds.total)).mul(total_weight),
    ).quotient.low_limbs(limb_count)

    for share in ingredient.odds.shares {
      add_product(
        edit sums.get_or_insert(share.outcome, [u64(0); limb_count]),
        one_way,
        u64(share.ways),
      )
    }
  }

  sums
}

// The last carry is a whole number, which changes no denominator.
inline fn add_product(edit sum: Digits, limbs: [u64], factor: u64) {
  var carry = i128(0)
  for at in 0..limb_count {
    column = carry + sum[at] + i128(limbs[at] *% factor)
    sum[at] = u64.wrap(column)
    carry = (column >> 64) + limbs[at].mul_high(factor)
  }
}

// Returns the least factor that takes an estimate to within the error of a whole number, or none if
// that doesn't fit in an Int. Euclid's algorithm lists each factor that gets closer than all the
// smaller ones do (they're the denominators of the continued fraction), and the gap that it leaves.
fn denominator_near(take estimate: Nat) -> Int? {
  var gap = estimate, factor = 1
  var last_gap = Nat.from_u64(1).shl(precision), last_factor = 0
  while gap.bit_length() > error_bits {
    NatDivision { quotient, remainder } = divide(last_gap, gap)
    next = try Int.of(i128(try quotient.to_integer().to_int()) * factor + last_factor)
    last_factor = replace(edit factor, next)
    last_gap = replace(edit gap, remainder)
  }

  factor
}

fn divide(number: Nat, divisor: Nat) -> NatDivision {
  number.div_rem(divisor) else panic("no total is 0, and nor is a gap that's over the error")
}
