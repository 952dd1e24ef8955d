// Works out the flat odds of tables, in every region and at every level.

part proofs/flatten

import graph { Graph }
import ./mean { Weighted, is_mean }
import ./mixer { Mixer, Scale }
import ./odds { Odds, Outcome, ways_of }
import ./plan { Numbering, Plan, Refused, Term }
import ./refusal { Place, Refusal }
import ./world { Row, World }

pub data FlatWorld {
  odds: Set<Odds>,    // An odds_id is a position here.
  plans: List<Plan>,  // These are by table, and their bands have odds_ids.
}

// An outcome's number is the odds_id of getting it for certain. And at every place, each table
// that's been flattened has the weighted mean of the odds of its rows there.
pub spec fn FlatWorld.is_exact(self, world: World) -> Bool {
  has_certainties(@odds, world.outcomes.size)
    and @plans.size == world.tables.size
    and every table_id, own in @plans {
      rows = world.tables.value_at(table_id).rows
      if is_planned(own) {
        own.covers(world)
          and plan.are_ready(rows, @plans, world)
          and every region in 0..world.regions.size {
            every level in world.levels.first..world.levels.last + 1 {
              is_mix(@odds, own.id_at(region, level), plan.recipe_at(rows, region, level, @plans))
            }
          }
      }
    }
}

spec fn has_certainties(all: Set<Odds>, count: Int) -> Bool {
  count <= all.size and every outcome in 0..count {
    all.key_at(outcome).shares is [only] and only.outcome == outcome
  }
}

fn is_planned(own: Plan) -> Bool { not own.classes.is_empty() }

// Flattens just the helpers, and the tables that others include. No other odds have to be kept.
// With `checks_all`, it goes through the other tables too, only to see that their fractions fit.
pub fn flatten_nested(world: World, checks_all: Bool = false) -> FlatWorld fails Refusal {
  claim if succeeds { result.is_exact(world) }

  // Flat odds take several times the room that they do in an image.
  claim if succeeds {
    every table_id, own in result.plans {
      is_planned(own) == is_inner(world, table_id, world.tables.size)
    }
  }

  is_wanted = inner_tables(world)
  var flattener = Flattener(world), plans = List.filled(world.tables.size, Plan {})
  var known = Set<List<Term>>()
  order = inner_tables_first(world)
  for index, table_id in order {
    // A table that's done stays right while later ones add more odds.
    invariant every other in 0..plans.size { is_right_if_planned(world, other, plans, flattener) }
    invariant every other, own in plans { is_wanted[other] or not is_planned(own) }
    invariant every done in order[..index] {
      done < plans.size and is_planned(plans[done]) == is_wanted[done]
    }

    if not is_wanted[table_id] {
      if checks_all {
        check_fractions(world, table_id, plans, flattener.odds, edit known)
      }

      continue
    }

    rows = world.tables.value_at(table_id).rows
    if not is_next(world, table_id, plans) {
      panic("each table comes once, after those it includes")
    }

    spec earlier = (plans, flattener)
    plans[table_id] = Plan(world, rows, plans, edit flattener) catch refused {
      fail too_large(world, table_id, refused)
    }

    proof one_more_table(world, table_id, earlier.0, earlier.1, plans, flattener)
  }

  prove every table_id, own in plans { is_planned(own) == is_wanted[table_id] } by {
    prove order.has(u32(table_id))
  }

  FlatWorld { odds: flattener.odds, plans }
}

fn check_fractions(
  world: World,
  table_id: Int,
  plans: [Plan],
  nested: Set<Odds>,
  edit known: Set<List<Term>>,
) fails Refusal {
  var gauge = Gauge { nested, known: replace(edit known, Set()) }
  _ = Plan(world, world.tables.value_at(table_id).rows, plans, edit gauge) catch refused {
    fail too_large(world, table_id, refused)
  }

  known = take gauge.known
}

// Refuses the recipes whose fractions are too large, and keeps no odds. Few have to be mixed to
// tell, and `known` has those.
type Gauge { nested: read Set<Odds>, known: Set<List<Term>> }

Gauge is Numbering {
  spec fn stands_for(self, _id: u32, _recipe: [Term]) -> Bool { true }

  fn id_of(edit self, recipe: [Term]) -> u32? {
    ingredients = plan.ingredients_of(recipe, @nested)
    if Scale.of(ingredients) is none and not @known.has(recipe) {
      _ = try odds.mix(ingredients)
      @known.add(recipe)
    }

    0
  }
}

fn too_large(world: World, table_id: Int, refused: Refused) -> Refusal {
  :fractions_too_large(Place {
    table_name: world.tables.key_at(table_id),
    region: world.regions.key_at(refused.region),
    level: refused.level,
  })
}

// Says whether a table is a helper, or one of the first few tables includes it.
spec fn is_inner(world: World, table_id: Int, outer_count: Int) -> Bool {
  any outer in 0..min(outer_count, world.tables.size) {
    written = world.tables.value_at(outer)
    (outer == table_id and written.is_helper) or includes(written.rows, table_id)
  }
}

spec fn includes(rows: [Row], table_id: Int) -> Bool {
  any row in rows { row.target is :nested(inner) and inner == table_id }
}

fn inner_tables(world: World) -> List<Bool> {
  claim result.size == world.tables.size
  claim every table_id, found in result { found == is_inner(world, table_id, world.tables.size) }

  var marks = List.filled(world.tables.size, false)
  for outer in 0..world.tables.size {
    // The marks are right for the tables that have been read so far.
    invariant every table_id, found in marks { found == is_inner(world, table_id, outer) }

    written = world.tables.value_at(outer)
    if written.is_helper { marks[outer] = true }
    mark_included(written.rows, edit marks)
  }

  marks
}

fn mark_included(rows: [Row], edit marks: [Bool]) {
  claim every table_id, found in marks {
    found == ((old marks)[table_id] or includes(rows, table_id))
  }

  for row in rows {
    if row.target is :nested(inner) { marks[inner] = true }
  }
}

fn is_next(world: World, table_id: Int, plans: [Plan]) -> Bool {
  not is_planned(plans[table_id]) and world.tables.value_at(table_id).rows.all(row => {
    if row.target is :nested(inner) {
      inner < plans.size and is_planned(plans[inner])
    } else {
      true
    }
  })
}

fn inner_tables_first(world: World) -> List<u32> {
  claim if succeeds {
    every table_id in 0..world.tables.size { result.has(u32(table_id)) }
  }

  inclusions = Graph.filled_by(world.tables.size, (edit edges, table_id) => {
    for row in world.tables.value_at(table_id).rows {
      if row.target is :nested(inner) { edges.add(inner) }
    }
  })

  inclusions.reverse_toposort() catch cycle {
    fail Refusal.includes_itself(cycle.nodes.map(table_id => copy world.tables.key_at(table_id)))
  }
}

// Says whether the odds that have this odds_id are the weighted mean of the recipe's.
pub spec fn is_mix(all: Set<Odds>, odds_id: u32, recipe: [Term]) -> Bool {
  opaque

  odds_id < all.size
    and (every term in recipe { term.odds_id < all.size })
    and every outcome: Outcome {
      is_mean(
        plan.rows_of(recipe, all, outcome),
        ways_of(all.key_at(odds_id).shares, outcome),
        all.key_at(odds_id).total,
      )
    }
}

// A recipe may come up in many places, and is mixed only once.
type Flattener {
  odds: Set<Odds>,
  mixer: Mixer,
  mixed: Map<List<Term>, u32> = Map(),
  outcome_count: ProofOnly<Size>,
}
  claim has_certainties(@odds, @outcome_count)
  claim every recipe, odds_id in @mixed { is_mix(@odds, odds_id, recipe) }

fn Flattener.new(world: World) -> Flattener {
  claim result.outcome_count == world.outcomes.size

  var odds = Set<Odds>()
  for outcome in 0..world.outcomes.size {
    invariant odds.size == outcome and has_certainties(odds, outcome)

    odds.put(Odds.certain(u32(outcome)))
  }

  Flattener {
    odds,
    mixer: Mixer(world.outcomes.size),
    outcome_count: proof_only(world.outcomes.size),
  }
}

Flattener is Numbering {
  spec fn stands_for(self, id: u32, recipe: [Term]) -> Bool { is_mix(@odds, id, recipe) }

  // Returns none if the fractions are too large.
  fn id_of(edit self, recipe: [Term]) -> u32? {
    if recipe is [only] and only.odds_id < @odds.size {
      proof only_term_is_its_own_mix(@odds, recipe)
      return u32(only.odds_id)
    }

    if @mixed.get(recipe) is some(odds_id) { return odds_id }

    odds_id = number_odds(try @mixer.odds_of(plan.ingredients_of(recipe, @odds)), edit @odds)
    proof new_odds_change_no_mix(old @odds, @odds)
    proof new_odds_change_no_rows(old @odds, @odds, recipe)
    prove is_mix(@odds, odds_id, recipe)
    @mixed[recipe] = odds_id
    odds_id
  }
}

fn number_odds(take odds: Odds, edit all: Set<Odds>) -> u32 {
  claim extends(old all, all) and result < all.size and all.key_at(result) == old odds

  odds_id = u32(all.position(odds) else all.size)
  if odds_id == all.size { all.put(odds) }
  odds_id
}
