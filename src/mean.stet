// What weights imply: the weighted mean of some chances. Each way of mixing, and each way of
// reading a recipe, is proved against this one definition.

part proofs/mean

// A row's weight, and one outcome's chance in that row, which is `ways / total`.
pub spec data Weighted { weight: Int, ways: Int, total: Int }

spec data Ratio { numerator: Int, denominator: Int }

// Says whether `ways / total` is the sum of each weight times its chance, over the total weight.
pub spec fn is_mean(rows: [Weighted], ways: Int, total: Int) -> Bool {
  opaque

  total_weight(rows) > 0 and adds_up_to(rows, ways * total_weight(rows), total)
}

pub spec fn total_weight(rows: [Weighted]) -> Int { rows.sum(row => row.weight) }

pub spec fn adds_up_to(rows: [Weighted], numerator: Int, denominator: Int) -> Bool {
  opaque

  sum = weighted_sum(rows)
  denominator > 0
    and sum.denominator > 0
    and numerator * sum.denominator == sum.numerator * denominator
}

spec fn weighted_sum(rows: [Weighted]) -> Ratio {
  row = rows.last() else return Ratio { numerator: 0, denominator: 1 }
  sum = weighted_sum(rows[..rows.size - 1])
  Ratio {
    numerator: sum.numerator * row.total + row.weight * row.ways * sum.denominator,
    denominator: sum.denominator * row.total,
  }
}

// Any two answers are the same fraction.
pub proof fn there_is_one_mean(
  rows: [Weighted],
  ways: Int,
  total: Int,
  other_ways: Int,
  other_total: Int,
) {
  require is_mean(rows, ways, total)
  claim total > 0
  claim is_mean(rows, other_ways, other_total)
    == (other_total > 0 and ways * other_total == other_ways * total)

  weight = total_weight(rows)
  there_is_one_sum(rows, ways * weight, total, other_ways * weight, other_total)
}

// An outcome has a chance just when some row with a weight can give it.
pub proof fn only_weight_gives_a_chance(rows: [Weighted], ways: Int, total: Int) {
  require every row in rows { row.weight >= 0 and row.ways >= 0 and row.total > 0 }
  require is_mean(rows, ways, total)
  claim ways >= 0 and (ways > 0) == any row in rows { row.weight > 0 and row.ways > 0 }

  sign_of_sum(rows)
}
