// Divides a table's places into groups that have the same odds.

import leb128
import ./odds { Ingredient, Odds, Positive, nothing }
import ./varints
import ./world { Level, Row, World }

// A row that has some weight at a place. An outcome's number is also the odds_id of getting it for
// certain, so that items and nested tables are treated alike. A place's terms are its recipe.
pub data Term { weight: Positive, odds_id: Size }

pub fn ingredients_of(recipe: [Term], nested: Set<Odds>) -> List<Ingredient> {
  from nested

  var ingredients = List<Ingredient>()
  for term in recipe {
    ingredients.push(Ingredient { weight: term.weight, odds: nested.key_at(term.odds_id) })
  }

  ingredients
}

pub spec fn numbers_of(recipe: [Term]) -> [Int] {
  claim result.size == 2 * recipe.size and every number in result { 0 <= number <= Int.max_value() }
  claim every index, term in recipe {
    result[2 * index] == term.weight and result[2 * index + 1] == term.odds_id
  }

  last = recipe.last() else return []
  numbers_of(recipe[..recipe.size - 1]) + [Int(last.weight), last.odds_id]
}

pub fn write_terms(edit output: List<u8>, recipe: [Term]) {
  claim output == old output + varints.encoding(numbers_of(recipe))

  for index, term in recipe {
    invariant output == old output + varints.encoding(numbers_of(recipe[..index]))

    varints.write(edit output, term.weight)
    varints.write(edit output, term.odds_id)
    prove numbers_of(recipe[..index + 1])
      == numbers_of(recipe[..index]) + [Int(term.weight)] + [Int(term.odds_id)]
  }
}

pub inline fn each_term(bytes: [u8], visit: fn(Term)) {
  var at = 0
  while leb128.read(bytes, edit at) is some(weight) and leb128.read(bytes, edit at) is some(id) {
    visit(Term { weight: Int(weight), odds_id: Int(id) })
  }
}

// A run of levels that are alike. It lasts until the next band, or the world's last level.
pub data Band { first_level: u16, id: u32 }

// A table's bands in one region. The first starts at the world's first level.
pub type Schedule = List<Band>

// Regions that none of a table's rows tell apart are in one class, and each class has a schedule.
pub data Plan { classes: List<u32> = [], schedules: List<Schedule> = [] }

pub fn Plan.schedule(self, region: Size) -> [Band] { @schedules[@classes[region]] }

pub fn Plan.largest_classes_first(self) -> List<Int> {
  var sizes = List.filled(@schedules.size, 0)
  for class in @classes { sizes[class] += 1 }
  sizes.sorted_indexes((a, b) => a > b)
}

// `id_of` is given a recipe and its first region and level, and returns the id for its band. The
// tables that this one includes must be in `plans` already, with an odds_id for each band.
pub fn Plan.new<E>(
  world: World,
  table_id: Size,
  plans: [Plan],
  id_of: fn([Term], Size, Level) -> u32 fails E,
) -> Plan fails E {
  rows = world.tables.value_at(table_id).rows
  classes = region_classes(rows, world.regions.size, plans)
  var schedules = List<Schedule>(), recipe = List<Term>(), bands = Schedule()
  for region, class in classes {
    if class < schedules.size { continue }

    var level: Int = world.levels.first
    while level <= world.levels.last {
      decreases world.levels.last - level

      next_change = find_recipe(rows, region, level, plans, edit recipe)
      id = id_of(recipe, region, level)
      if bands.last()?.id != id { bands.push(Band { first_level: u16(level), id }) }
      level = next_change
    }

    schedules.push(copy bands)
    bands.clear()
  }

  Plan { classes, schedules }
}

// Classes are numbered in the order of their first regions.
fn region_classes(rows: [Row], region_count: Size, plans: [Plan]) -> List<u32> {
  var classes = List.filled(region_count, u32(0))
  for row in rows {
    if row.regions is not none { split(edit classes, region => u32(row.applies_in(region))) }
    if row.target is :nested(inner) and plans[inner].schedules.size > 1 {
      split(edit classes, region => plans[inner].classes[region])
    }
  }

  classes
}

fn split(edit classes: [u32], key_of: fn(Size) -> u32) {
  var numbers = Map<(u32, u32), Bool>()
  for region, edit class in classes {
    class = u32(numbers.position_or_insert((class, key_of(region)), true))
  }
}

// Sets the recipe to that of one place, and returns the next level at which it may differ.
fn find_recipe(
  rows: [Row],
  region: Size,
  level: Level,
  plans: [Plan],
  edit recipe: List<Term>,
) -> Int {
  claim result > level

  var next_change = Int.max_value()
  recipe.clear()
  for row in rows {
    if level > row.levels.last or not row.applies_in(region) { continue }
    if level < row.levels.first {
      next_change = min(next_change, row.levels.first)
      continue
    }

    next_change = min(next_change, 1 + (if row.step == 0 { row.levels.last } else { level }))
    weight = Positive.of(row.weight_at(region, level)) else continue
    match row.target {
      :outcome(outcome) => recipe.push(Term { weight, odds_id: outcome })
      :nested(inner) => {
        bands = plans[inner].schedule(region)
        started = bands.partition_point(band => band.first_level <= level)
        recipe.push(Term { weight, odds_id: bands[started - 1].id })
        if bands.get(started) is some(next) { next_change = min(next_change, next.first_level) }
      }
    }
  }

  if recipe.is_empty() { recipe.push(Term { weight: 1, odds_id: nothing }) }

  // The weight of an only row makes no difference.
  if recipe.size == 1 { recipe[0].weight = 1 }
  next_change
}
