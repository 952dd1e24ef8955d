// Works out the flat odds of every table, in every region and at every level.

import graph { Graph }
import ./mixer { Mixer }
import ./odds { Ingredient, Odds, Positive, nothing }
import ./refusal { Place, Refusal }
import ./world { Level, Row, World }

// A run of levels that have the same odds. It lasts until the next band, or the world's last level.
pub data Band { first_level: Level, odds_id: Size }

// A table's bands in one region. The first starts at the world's first level.
pub type Schedule = List<Band>

pub data FlatWorld {
  odds: Set<Odds>,                  // An odds_id is a position here.
  schedules: List<List<Schedule>>,  // These are by table, and then by region.
}

pub fn flatten(world: World) -> FlatWorld fails Refusal {
  var flattener = Flattener(world)
  for table_id in inner_tables_first(world) {
    for region in 0..world.regions.size {
      schedule = flattener.schedule(world, table_id, region)
      flattener.flat.schedules[table_id].push(schedule)
    }
  }

  flattener.flat
}

fn inner_tables_first(world: World) -> List<u32> {
  includes = Graph.filled_by(world.tables.size, (edit edges, table_id) => {
    for row in world.tables.value_at(table_id).rows {
      if row.target is :nested(inner) { edges.add(inner) }
    }
  })

  includes.reverse_toposort() catch cycle {
    fail Refusal.includes_itself(cycle.nodes.map(table_id => copy world.tables.key_at(table_id)))
  }
}

// The weight and the odds_id of each row that has any weight at some place.
type Recipe = List<(Positive, Size)>

// Most recipes come up in many regions, so each is mixed only once.
type Flattener { flat: FlatWorld, mixer: Mixer, mixed: Map<Recipe, Size> = Map() }

// An outcome's number is also the odds_id of getting it for certain, so that a recipe can treat
// items and nested tables alike.
fn Flattener.new(world: World) -> Flattener {
  var odds = Set<Odds>()
  for outcome in 0..world.outcomes.size { odds.put(Odds.certain(u32(outcome))) }
  Flattener {
    flat: FlatWorld { odds, schedules: List.filled(world.tables.size, List<Schedule>()) },
    mixer: Mixer(world.outcomes.size),
  }
}

// The tables that this one includes must have their schedules already.
fn Flattener.schedule(edit self, world: World, table_id: Size, region: Size) -> Schedule {
  rows = world.tables.value_at(table_id).rows
  var bands = Schedule()
  for level in @turning_points(world, rows, region) {
    odds_id = @odds_id_of(@recipe(rows, region, level)) else {
      table_name = world.tables.key_at(table_id)
      place = Place { table_name, region: world.regions.key_at(region), level }
      fail Refusal.fractions_too_large(place)
    }

    if bands.last()?.odds_id != odds_id { bands.push(Band { first_level: level, odds_id }) }
  }

  bands
}

// Returns the world's first level, and then each at which the odds may differ from the one before.
fn Flattener.turning_points(self, world: World, rows: [Row], region: Size) -> List<Level> {
  var points = Set<Level>.of([world.levels.first])
  for row in rows {
    if not row.applies_in(region) { continue }
    points.add(row.levels.first)
    if row.levels.last < world.levels.last { points.add(row.levels.last + 1) }
    if row.step != 0 {
      for level in row.levels.first..=row.levels.last { points.add(level) }
    }

    if row.target is :nested(inner) {
      for band in @flat.schedules[inner][region] {
        if row.levels.has(band.first_level) { points.add(band.first_level) }
      }
    }
  }

  points.keys().sorted()
}

fn Flattener.recipe(self, rows: [Row], region: Size, level: Level) -> Recipe {
  var recipe = Recipe()
  for row in rows {
    weight = Positive.of(row.weight_at(region, level)) else continue
    odds_id: Size = match row.target {
      :outcome(outcome) => outcome
      :nested(inner) => band_at(@flat.schedules[inner][region], level).odds_id
    }

    recipe.push((weight, odds_id))
  }

  recipe
}

// Returns none if the fractions are too large.
fn Flattener.odds_id_of(edit self, take recipe: Recipe) -> Size? {
  if recipe.is_empty() { return nothing }
  if @mixed.get(recipe) is some(odds_id) { return odds_id }

  var ingredients = List<Ingredient>()
  for (weight, odds_id) in recipe {
    ingredients.push(Ingredient { weight, odds: @flat.odds.key_at(odds_id) })
  }

  odds = try @mixer.odds_of(ingredients)
  odds_id = @flat.odds.position(odds) else @flat.odds.size
  if odds_id == @flat.odds.size { @flat.odds.put(odds) }
  @mixed.put(recipe, odds_id)
  odds_id
}

fn band_at(bands: [Band], level: Level) -> Band {
  bands[bands.partition_point(band => band.first_level <= level) - 1]
}
