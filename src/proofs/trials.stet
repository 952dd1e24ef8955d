// Why it doesn't matter how a fraction is written.

part of trials

pub proof fn equal_in_turn(a: Ratio, b: Ratio, c: Ratio) {
  require a.equals(b), b.equals(c)
  claim a.equals(c)
}

// Whatever equals `a` times `b` also equals the product of their equals.
pub proof fn same_product(product: Ratio, a: Ratio, b: Ratio, like_a: Ratio, like_b: Ratio) {
  require product.equals(a.times(b)), a.equals(like_a), b.equals(like_b)
  claim product.equals(like_a.times(like_b))
}

pub proof fn same_sum(sum: Ratio, a: Ratio, b: Ratio, like_a: Ratio, like_b: Ratio) {
  require sum.equals(a.plus(b)), a.equals(like_a), b.equals(like_b)
  claim sum.equals(like_a.plus(like_b))
}

pub proof fn same_power(a: Ratio, b: Ratio, exponent: Int) {
  require a.equals(b)
  decreases max(exponent, 0)
  claim a.to_power(exponent).equals(b.to_power(exponent))

  if exponent > 0 { same_power(a, b, exponent - 1) }
}

// These lists differ only in how their fractions are written.
pub proof fn alike_trials_agree(a: [Trial], b: [Trial]) {
  require a.size == b.size, every index in 0..a.size { a[index].is_like(b[index]) }
  decreases a.size
  claim no_hit(a).equals(no_hit(b)) and mean_count(a).equals(mean_count(b))

  if a.size > 0 {
    end = a.size - 1
    alike_trials_agree(a[..end], b[..end])
    same_power(a[end].hit().opposite(), b[end].hit().opposite(), a[end].rolls)
    same_product(no_hit(a), no_hit(a[..end]), a[end].no_hit(), no_hit(b[..end]), b[end].no_hit())
    same_sum(
      mean_count(a),
      mean_count(a[..end]),
      a[end].mean(),
      mean_count(b[..end]),
      b[end].mean(),
    )
  }
}
