// Why one recipe can stand for a run of levels, and for a class of regions.

part of plan

pub spec fn keeps_ids<N: Numbering>(earlier: N, later: N) -> Bool {
  every id: u32 {
    every recipe: List<Term> {
      if earlier.stands_for(id, recipe) { later.stands_for(id, recipe) }
    }
  }
}

spec fn are_numbered_in_order(classes: [u32]) -> Bool {
  every region in 0..classes.size { follows_a_smaller(classes, region) }
}

// This region's class is at most one more than some earlier region's.
spec fn follows_a_smaller(classes: [u32], region: Int) -> Bool {
  opaque

  require 0 <= region < classes.size

  classes[region] == 0 or any earlier in 0..region { classes[region] <= classes[earlier] + 1 }
}

spec fn tells_no_class_apart(row: Row, classes: [u32], plans: [Plan]) -> Bool {
  require classes.size <= 1 << 48

  every a in 0..classes.size {
    every b in 0..classes.size { classes[a] != classes[b] or is_alike_in(row, a, b, plans) }
  }
}

spec fn is_alike_in(row: Row, a: Size, b: Size, plans: [Plan]) -> Bool {
  row.applies_in(a) == row.applies_in(b)
    and if row.target is :nested(inner) and inner < plans.size {
      plans[inner].bands_in(a) == plans[inner].bands_in(b)
    }
}

proof fn same_terms_same_recipe(
  rows: [Row],
  region: Size,
  level: Level,
  plans: [Plan],
  other_region: Size,
  other_level: Level,
  other_plans: [Plan],
) {
  require every row in rows {
    term_of(row, region, level, plans) == term_of(row, other_region, other_level, other_plans)
  }

  claim terms_at(rows, region, level, plans)
    == terms_at(rows, other_region, other_level, other_plans)
  claim recipe_at(rows, region, level, plans)
    == recipe_at(rows, other_region, other_level, other_plans)

  if rows.size > 0 {
    same_terms_same_recipe(
      rows[..rows.size - 1],
      region,
      level,
      plans,
      other_region,
      other_level,
      other_plans,
    )
  }
}

// The terms of just the rows that have these numbers.
spec fn terms_among(
  numbers: [Size],
  rows: [Row],
  region: Size,
  level: Level,
  plans: [Plan],
) -> [Term] {
  last = numbers.last() else return []
  row = rows.get(last) else return []
  terms_among(numbers[..numbers.size - 1], rows, region, level, plans)
    + term_of(row, region, level, plans)
}

proof fn other_rows_have_no_terms(
  numbers: [Size],
  rows: [Row],
  end: Size,
  region: Size,
  level: Level,
  plans: [Plan],
) {
  require end <= rows.size, are_rising(numbers), every number in numbers { number < end }
  require have_all_weight(numbers, rows[..end], region, level)
  claim terms_among(numbers, rows, region, level, plans)
    == terms_at(rows[..end], region, level, plans)

  if end > 0 {
    earlier = if numbers.last() == end - 1 { numbers[..numbers.size - 1] } else { numbers }
    other_rows_have_no_terms(earlier, rows, end - 1, region, level, plans)
  }
}

proof fn recipe_is_short(rows: [Row], region: Size, level: Level, plans: [Plan]) {
  claim terms_at(rows, region, level, plans).size <= rows.size
  claim recipe_at(rows, region, level, plans).size <= max(rows.size, 1)

  if rows.size > 0 { recipe_is_short(rows[..rows.size - 1], region, level, plans) }
}

proof fn bands_still_follow<N: Numbering>(
  bands: [Band],
  rows: [Row],
  region: Size,
  first: Level,
  end: Int,
  plans: [Plan],
  earlier: N,
  later: N,
) {
  require rows.size <= 1 << 48,
    keeps_ids(earlier, later),
    bands_follow(bands, rows, region, first, end, plans, earlier)
  claim every level in first..min(end, 0x1_0000) {
    later.stands_for(band_id(bands, level), recipe_at(rows, region, level, plans))
  } by {
    recipe_is_short(rows, region, level, plans)
  }
}

// Planning other tables doesn't change what this one's plan means.
pub proof fn plan_still_follows<N: Numbering>(
  plan: Plan,
  rows: [Row],
  levels: Levels,
  plans: [Plan],
  earlier: N,
  later_plans: [Plan],
  later: N,
) {
  require rows.size <= 1 << 48,
    keeps_ids(earlier, later),
    plan.follows(rows, levels, plans, earlier)
  require every row in rows {
    if row.target is :nested(inner) { plans.get(inner) == later_plans.get(inner) }
  }

  claim every region in 0..plan.classes.size {
    bands_follow(
      plan.bands_in(region),
      rows,
      region,
      levels.first,
      levels.last + 1,
      later_plans,
      later,
    )
  } by {
    bands_still_follow(
      plan.bands_in(region),
      rows,
      region,
      levels.first,
      levels.last + 1,
      plans,
      earlier,
      later,
    )
    prove every level in 0..0x1_0000 {
      recipe_at(rows, region, level, plans) == recipe_at(rows, region, level, later_plans)
    }
  }
}
