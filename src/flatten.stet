// Works out the flat odds of tables, in every region and at every level.

import graph { Graph }
import ./mixer { Mixer }
import ./odds { Odds }
import ./plan { Plan, Term }
import ./refusal { Place, Refusal }
import ./world { World }

pub data FlatWorld {
  odds: Set<Odds>,    // An odds_id is a position here.
  plans: List<Plan>,  // These are by table, and their bands have odds_ids.
}

pub fn flatten(world: World) -> FlatWorld fails Refusal {
  flatten_some(world, List.filled(world.tables.size, true))
}

// Flattens just the helpers, and the tables that others include. No other odds have to be kept.
pub fn flatten_nested(world: World) -> FlatWorld fails Refusal {
  var is_wanted = world.tables.map((_, written) => written.is_helper)
  for _, written in world.tables {
    for row in written.rows {
      if row.target is :nested(inner) { is_wanted[inner] = true }
    }
  }

  flatten_some(world, is_wanted)
}

fn flatten_some(world: World, is_wanted: [Bool]) -> FlatWorld fails Refusal {
  var flattener = Flattener(world), plans = List.filled(world.tables.size, Plan {})
  for table_id in inner_tables_first(world) {
    if not is_wanted[table_id] { continue }
    plans[table_id] = Plan(world, table_id, plans, (recipe, region, level) => {
      flattener.odds_id_of(recipe) else {
        table_name = world.tables.key_at(table_id)
        place = Place { table_name, region: world.regions.key_at(region), level }
        fail Refusal.fractions_too_large(place)
      }
    })
  }

  FlatWorld { odds: flattener.odds, plans }
}

fn inner_tables_first(world: World) -> List<u32> {
  includes = Graph.filled_by(world.tables.size, (edit edges, table_id) => {
    for row in world.tables.value_at(table_id).rows {
      if row.target is :nested(inner) { edges.add(inner) }
    }
  })

  includes.reverse_toposort() catch cycle {
    fail Refusal.includes_itself(cycle.nodes.map(table_id => copy world.tables.key_at(table_id)))
  }
}

// A recipe may come up in many places, and is mixed only once.
type Flattener { odds: Set<Odds>, mixer: Mixer, mixed: Map<List<Term>, u32> = Map() }

fn Flattener.new(world: World) -> Flattener {
  var odds = Set<Odds>()
  for outcome in 0..world.outcomes.size { odds.put(Odds.certain(u32(outcome))) }
  Flattener { odds, mixer: Mixer(world.outcomes.size) }
}

// Returns none if the fractions are too large.
fn Flattener.odds_id_of(edit self, recipe: [Term]) -> u32? {
  if recipe is [only] { return u32(only.odds_id) }
  if @mixed.get(recipe) is some(odds_id) { return odds_id }

  odds = try @mixer.odds_of(plan.ingredients_of(recipe, @odds))
  odds_id = u32(@odds.position(odds) else @odds.size)
  if odds_id == @odds.size { @odds.put(odds) }
  @mixed[recipe] = odds_id
  odds_id
}
