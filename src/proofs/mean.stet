// The algebra of sums of fractions.

part of mean

pub proof fn cancels(a: Int, b: Int, factor: Int) {
  require factor > 0
  claim (a * factor == b * factor) == (a == b)
}

// If a / b is c / d, then any third fraction equals both or neither.
pub proof fn equal_fractions(a: Int, b: Int, c: Int, d: Int, e: Int, f: Int) {
  require b > 0, d > 0, a * d == c * b
  claim (a * f == e * b) == (c * f == e * d)
}

pub proof fn there_is_one_sum(rows: [Weighted], a: Int, b: Int, c: Int, d: Int) {
  require adds_up_to(rows, a, b)
  claim b > 0 and adds_up_to(rows, c, d) == (d > 0 and a * d == c * b)
}

// If all but the last row add up to a / b, this is what they add up to with it.
pub proof fn one_more_row(rows: [Weighted], a: Int, b: Int, c: Int, d: Int) {
  require rows.size > 0, adds_up_to(rows[..rows.size - 1], a, b), d > 0
  require rows.last() is some(row)
    and row.total > 0
    and (a * row.total + row.weight * row.ways * b) * d == c * (b * row.total)
  claim adds_up_to(rows, c, d)
}

pub proof fn sum_gives_the_mean(rows: [Weighted], sum: Int, common: Int) {
  require adds_up_to(rows, sum, common), total_weight(rows) > 0
  claim is_mean(rows, sum, total_weight(rows) * common)
}

// The rows' sum, as a numerator over a multiple of all their totals.
pub spec fn pooled(rows: [Weighted], common: Int) -> Int { rows.sum(row => row.over(common)) }

pub spec fn Weighted.over(self, common: Int) -> Int {
  if @total > 0 { common / @total * @weight * @ways } else { 0 }
}

pub proof fn pooling_gives_the_mean(rows: [Weighted], common: Int) {
  require common > 0, total_weight(rows) > 0
  require every row in rows { row.total > 0 and common % row.total == 0 }
  claim is_mean(rows, pooled(rows, common), total_weight(rows) * common)

  pooling_gives_the_sum(rows, common)
}

proof fn pooling_gives_the_sum(rows: [Weighted], common: Int) {
  require common > 0, every row in rows { row.total > 0 and common % row.total == 0 }
  claim adds_up_to(rows, pooled(rows, common), common)

  if rows.last() is some(last) {
    earlier = rows[..rows.size - 1]
    pooling_gives_the_sum(earlier, common)
  }
}

proof fn sign_of_sum(rows: [Weighted]) {
  require every row in rows { row.weight >= 0 and row.ways >= 0 and row.total > 0 }
  claim weighted_sum(rows).denominator > 0 and weighted_sum(rows).numerator >= 0
  claim (weighted_sum(rows).numerator > 0) == any row in rows { row.weight > 0 and row.ways > 0 }

  if rows.size > 0 { sign_of_sum(rows[..rows.size - 1]) }
}

pub proof fn only_row_is_the_mean(rows: [Weighted]) {
  require rows.size == 1, rows[0].weight > 0, rows[0].total > 0
  claim is_mean(rows, rows[0].ways, rows[0].total)
}
