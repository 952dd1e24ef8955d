// Why odds stay right as more are added.

part of flatten

spec fn extends(earlier: Set<Odds>, later: Set<Odds>) -> Bool {
  earlier.size <= later.size
    and every odds_id in 0..earlier.size { earlier.key_at(odds_id) == later.key_at(odds_id) }
}

proof fn new_odds_change_no_rows(earlier: Set<Odds>, later: Set<Odds>, recipe: [Term]) {
  require extends(earlier, later), every term in recipe { term.odds_id < earlier.size }
  claim every outcome: Outcome {
    plan.rows_of(recipe, earlier, outcome) == plan.rows_of(recipe, later, outcome)
  }
}

proof fn new_odds_change_no_mix(earlier: Set<Odds>, later: Set<Odds>) {
  require extends(earlier, later)
  claim every odds_id: u32 {
    every recipe: List<Term> {
      if is_mix(earlier, odds_id, recipe) { is_mix(later, odds_id, recipe) }
    }
  }
}

proof fn only_term_is_its_own_mix(all: Set<Odds>, recipe: [Term]) {
  require recipe.size == 1, recipe[0].odds_id < all.size
  claim is_mix(all, u32(recipe[0].odds_id), recipe)

  own = all.key_at(recipe[0].odds_id)
  prove every outcome: Outcome {
    is_mean(plan.rows_of(recipe, all, outcome), ways_of(own.shares, outcome), own.total)
  } by {
    mean.only_row_is_the_mean(plan.rows_of(recipe, all, outcome))
  }
}

spec fn is_right_if_planned(
  world: World,
  table_id: Int,
  plans: [Plan],
  flattener: Flattener,
) -> Bool {
  require 0 <= table_id < plans.size, plans.size == world.tables.size

  (own, rows) = (plans[table_id], world.tables.value_at(table_id).rows)
  not is_planned(own)
    or (own.covers(world)
      and plan.are_ready(rows, plans, world)
      and own.follows(rows, world.levels, plans, flattener))
}

proof fn one_more_table(
  world: World,
  table_id: Int,
  earlier_plans: [Plan],
  earlier: Flattener,
  plans: [Plan],
  flattener: Flattener,
) {
  require 0 <= table_id < plans.size,
    plans.size == world.tables.size,
    earlier_plans.size == plans.size
  require every other in 0..plans.size { other == table_id or plans[other] == earlier_plans[other] }
  require every other in 0..plans.size { is_right_if_planned(world, other, earlier_plans, earlier) }
  require not is_planned(earlier_plans[table_id]), plan.keeps_ids(earlier, flattener)
  require plan.are_ready(world.tables.value_at(table_id).rows, earlier_plans, world),
    plans[table_id].covers(world)
  require plans[table_id].follows(
    world.tables.value_at(table_id).rows,
    world.levels,
    earlier_plans,
    flattener,
  )
  claim every other in 0..plans.size { is_right_if_planned(world, other, plans, flattener) } by {
    numbering = if other == table_id { flattener } else { earlier }
    plan.plan_still_follows(
      plans[other],
      world.tables.value_at(other).rows,
      world.levels,
      earlier_plans,
      numbering,
      plans,
      flattener,
    )
  }
}
