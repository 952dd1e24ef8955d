// Divides a table's places into groups that have the same odds.

part sweep, proofs/plan

import leb128
import ./mean { Weighted }
import ./odds { Ingredient, Odds, Outcome, Positive, nothing }
import ./varints
import ./world { Level, Levels, Row, World }

// A row that has some weight at a place. An outcome's number is also the odds_id of getting it for
// certain, so that items and nested tables are treated alike. A place's terms are its recipe.
pub data Term { weight: Positive, odds_id: Size }

// Lists each term's weight, and its chance of one outcome.
pub spec fn rows_of(recipe: [Term], nested: Set<Odds>, outcome: Outcome) -> [Weighted] {
  recipe.map(term => term.row(nested, outcome))
}

spec fn Term.row(self, nested: Set<Odds>, outcome: Outcome) -> Weighted {
  if @odds_id >= nested.size { return Weighted { weight: @weight, ways: 0, total: 0 } }
  own = nested.key_at(@odds_id)
  Weighted { weight: @weight, ways: odds.ways_of(own.shares, outcome), total: own.total }
}

pub fn ingredients_of(recipe: [Term], nested: Set<Odds>) -> List<Ingredient> {
  from nested
  claim (every term in recipe { term.odds_id < nested.size }) and every outcome: Outcome {
    odds.rows_for(result, outcome) == rows_of(recipe, nested, outcome)
  }

  var ingredients = List<Ingredient>()
  for index, term in recipe {
    invariant ingredients.size == index and every number, done in ingredients {
      recipe[number].odds_id < nested.size
        and done.weight == recipe[number].weight
        and done.odds == nested.key_at(recipe[number].odds_id)
    }

    ingredients.push(Ingredient { weight: term.weight, odds: nested.key_at(term.odds_id) })
  }

  ingredients
}

pub spec fn numbers_of(recipe: [Term]) -> [Int] {
  claim result.size == 2 * recipe.size and every number in result { 0 <= number <= Int.max_value() }
  claim every index, term in recipe {
    result[2 * index] == term.weight and result[2 * index + 1] == term.odds_id
  }

  last = recipe.last() else return []
  numbers_of(recipe[..recipe.size - 1]) + [Int(last.weight), last.odds_id]
}

pub fn write_terms(edit output: List<u8>, recipe: [Term]) {
  claim output == old output + varints.encoding(numbers_of(recipe))

  for index, term in recipe {
    invariant output == old output + varints.encoding(numbers_of(recipe[..index]))

    varints.write(edit output, term.weight)
    varints.write(edit output, term.odds_id)
  }
}

pub inline fn each_term(bytes: [u8], visit: fn(Term)) {
  var at = 0
  while leb128.read(bytes, edit at) is some(weight) and leb128.read(bytes, edit at) is some(id) {
    visit(Term { weight: Int(weight), odds_id: Int(id) })
  }
}

// A run of levels that are alike. It lasts until the next band, or the world's last level.
pub data Band { first_level: u16, id: u32 }

// A table's bands in one region. The first starts at the world's first level.
pub type Schedule = List<Band>

// Regions that none of a table's rows tell apart are in one class, and each class has a schedule.
pub data Plan { classes: List<u32> = [], schedules: List<Schedule> = [] }

pub fn Plan.schedule(self, region: Size) -> [Band] { @schedules[@classes[region]] }

pub fn Plan.largest_classes_first(self) -> List<Int> {
  var sizes = List.filled(@schedules.size, 0)
  for class in @classes { sizes[class] += 1 }
  sizes.sorted_indexes((a, b) => a > b)
}

// Each region has a schedule, whose bands divide up the levels.
pub spec fn Plan.covers(self, world: World) -> Bool {
  @classes.size == world.regions.size
    and (every class in @classes { class < @schedules.size })
    and every bands in @schedules { divide_up(bands, world.levels) }
}

spec fn divide_up(bands: [Band], levels: Levels) -> Bool {
  bands.size > 0 and bands[0].first_level == levels.first and are_in_order(bands)
}

spec fn are_in_order(bands: [Band]) -> Bool {
  every later, band in bands {
    every earlier in 0..later { bands[earlier].first_level < band.first_level }
  }
}

pub spec fn Plan.id_at(self, region: Int, level: Int) -> u32 { band_id(@bands_in(region), level) }

spec fn Plan.bands_in(self, region: Int) -> [Band] {
  class = @classes.get(region) else return []
  @schedules.get(class) else []
}

// The id of the last band that has started by this level.
spec fn band_id(bands: [Band], level: Int) -> u32 {
  last = bands.last() else return 0
  if last.first_level <= level { last.id } else { band_id(bands[..bands.size - 1], level) }
}

// Says whether the tables that these rows include have been planned.
pub spec fn are_ready(rows: [Row], plans: [Plan], world: World) -> Bool {
  every row in rows {
    if row.target is :nested(inner) { inner < plans.size and plans[inner].covers(world) }
  }
}

// What a table's rows say at one place.
pub spec fn recipe_at(rows: [Row], region: Size, level: Level, plans: [Plan]) -> [Term] {
  opaque

  terms = terms_at(rows, region, level, plans)
  match terms {
    [] => [Term { weight: 1, odds_id: nothing }]
    [only] => [Term { ..only, weight: 1 }]
    else => terms
  }
}

spec fn terms_at(rows: [Row], region: Size, level: Level, plans: [Plan]) -> [Term] {
  last = rows.last() else return []
  terms_at(rows[..rows.size - 1], region, level, plans) + term_of(last, region, level, plans)
}

// A row that has no weight has no term.
spec fn term_of(row: Row, region: Size, level: Level, plans: [Plan]) -> [Term] {
  weight = row.weight_at(region, level)
  odds_id = match row.target {
    :outcome(outcome) => outcome
    :nested(inner) => if inner < plans.size { plans[inner].id_at(region, level) } else { nothing }
  }

  if weight > 0 { [Term { weight, odds_id }] } else { [] }
}

// Gives recipes the ids that a plan's bands have.
pub trait Numbering {
  spec stands_for(self, id: u32, recipe: [Term]) -> Bool

  // Returns none to refuse the recipe.
  id_of(edit self, recipe: [Term]) -> u32?
    claim if result is some(id) { @stands_for(id, recipe) }
    claim every id: u32 {
      every earlier: List<Term> {
        if (old self).stands_for(id, earlier) { @stands_for(id, earlier) }
      }
    }
}

// The first place whose recipe was refused.
pub data Refused { region: Size, level: Level }

// At every place, the plan has an id that stands for what the rows say there.
pub spec fn Plan.follows<N: Numbering>(
  self,
  rows: [Row],
  levels: Levels,
  plans: [Plan],
  numbering: N,
) -> Bool {
  every region in 0..@classes.size {
    bands_follow(@bands_in(region), rows, region, levels.first, levels.last + 1, plans, numbering)
  }
}

spec fn bands_follow<N: Numbering>(
  bands: [Band],
  rows: [Row],
  region: Size,
  first: Level,
  end: Int,
  plans: [Plan],
  numbering: N,
) -> Bool {
  every level in first..min(end, 0x1_0000) {
    numbering.stands_for(band_id(bands, level), recipe_at(rows, region, level, plans))
  }
}

// In `plans`, the bands of the tables that this one includes have odds_ids.
pub fn Plan.new<N: Numbering>(world: World, rows: [Row], plans: [Plan], edit numbering: N) -> Plan
    fails Refused {
  spec is_ready = are_ready(rows, plans, world)

  claim if succeeds { result.covers(world) }
  claim if succeeds and is_ready { result.follows(rows, world.levels, plans, numbering) }
  claim keeps_ids(old numbering, numbering)

  index = RowIndex(rows)
  classes = region_classes(world, rows, index, plans)
  var schedules = List<Schedule>(), recipe = List<Term>(), bands = Schedule()
  spec var first_regions: List<Int> = []
  for region, class in classes {
    invariant keeps_ids(old numbering, numbering) and first_regions.size == schedules.size
    invariant every done in 0..region { classes[done] < schedules.size }
    invariant every own in schedules { divide_up(own, world.levels) }
    invariant every number, first in first_regions {
      0 <= first < region
        and classes[first] == number
        and if is_ready {
          bands_follow(
            schedules[number],
            rows,
            first,
            world.levels.first,
            world.levels.last + 1,
            plans,
            numbering,
          )
        }
    }

    if class < schedules.size { continue }
    prove class == schedules.size by { unfold follows_a_smaller(classes, region) }
    spec earlier = numbering
    find_bands(world, rows, index, region, plans, edit numbering, edit recipe, edit bands)
    prove every number, first in first_regions {
      if is_ready {
        bands_follow(
          schedules[number],
          rows,
          first,
          world.levels.first,
          world.levels.last + 1,
          plans,
          numbering,
        )
      }
    } by {
      bands_still_follow(
        schedules[number],
        rows,
        first,
        world.levels.first,
        world.levels.last + 1,
        plans,
        earlier,
        numbering,
      )
    }

    schedules.push(copy bands)
    spec first_regions = first_regions + [region]
  }

  plan = Plan { classes, schedules }
  prove every region, class in plan.classes {
    if is_ready {
      bands_follow(
        plan.bands_in(region),
        rows,
        region,
        world.levels.first,
        world.levels.last + 1,
        plans,
        numbering,
      )
    }
  } by {
    prove every level in 0..0x1_0000 {
      recipe_at(rows, region, level, plans) == recipe_at(rows, first_regions[class], level, plans)
    } by {
      same_terms_same_recipe(rows, region, level, plans, first_regions[class], level, plans)
    }
  }

  plan
}

fn find_bands<N: Numbering>(
  world: World,
  rows: [Row],
  index: RowIndex,
  region: Size,
  plans: [Plan],
  edit numbering: N,
  edit recipe: List<Term>,
  edit bands: Schedule,
) fails Refused {
  spec is_ready = are_ready(rows, plans, world)

  proved require index.is_for(rows)
  claim keeps_ids(old numbering, numbering)
  claim if succeeds { divide_up(bands, world.levels) }
  claim if succeeds and is_ready {
    bands_follow(bands, rows, region, world.levels.first, world.levels.last + 1, plans, numbering)
  }

  bands.clear()
  var level: Int = world.levels.first, sweep = Sweep(rows, index, region)
  while level <= world.levels.last {
    decreases world.levels.last - level
    invariant if bands.is_empty() {
      level == world.levels.first
    } else {
      divide_up(bands, world.levels)
    }

    // The sweep still has each row that could apply from here on.
    invariant sweep.has_reached(rows, region, level) and are_rising(sweep.active)
    invariant every band in bands { band.first_level < level }
    invariant if is_ready {
      bands_follow(bands, rows, region, world.levels.first, level, plans, numbering)
    }

    next_change = find_recipe(world, rows, region, level, plans, edit sweep, edit recipe)
    spec earlier = numbering
    id = numbering.id_of(recipe) else fail Refused { region, level }
    proof if is_ready {
      bands_still_follow(bands, rows, region, world.levels.first, level, plans, earlier, numbering)
    }

    if bands.last()?.id != id { bands.push(Band { first_level: u16(level), id }) }

    level = next_change
  }
}

// Classes are numbered in the order of their first regions.
fn region_classes(world: World, rows: [Row], index: RowIndex, plans: [Plan]) -> List<u32> {
  spec is_ready = are_ready(rows, plans, world)

  proved require index.is_for(rows)
  claim result.size == world.regions.size and are_numbered_in_order(result)
  claim if is_ready {
    every row in rows { tells_no_class_apart(row, result, plans) }
  }

  var classes = List.filled(world.regions.size, u32(0)), split_by = Set<Size>()
  if not index.by_region.is_empty() { split(edit classes, index.region_keys(world.regions.size)) }
  for number, row in rows {
    invariant every a in 0..classes.size {
      every b in 0..classes.size {
        if classes[a] == classes[b] {
          index.naming(a) == index.naming(b) and every inner in split_by {
            inner < plans.size and plans[inner].bands_in(a) == plans[inner].bands_in(b)
          }
        }
      }
    }

    invariant if is_ready {
      every done in rows[..number] { tells_no_class_apart(done, classes, plans) }
    }

    if row.target is :nested(inner) and plans[inner].schedules.size > 1 and split_by.add(inner) {
      split(edit classes, plans[inner].classes)
    }

    prove if is_ready { tells_no_class_apart(row, classes, plans) }
  }

  classes
}

fn split(edit classes: [u32], keys: [u32]) {
  claim keys.size >= classes.size and are_numbered_in_order(classes)
  claim every a in 0..classes.size {
    every b in 0..classes.size {
      if classes[a] == classes[b] { (old classes)[a] == (old classes)[b] and keys[a] == keys[b] }
    }
  }

  var numbers = Map<(u32, u32), Bool>()
  spec var newest = 0
  for region in 0..classes.size {
    invariant every done in 0..region {
      classes[done] < numbers.size
        and numbers.key_at(classes[done]) == ((old classes)[done], keys[done])
    }

    invariant numbers.size == 0 or (0 <= newest < region and classes[newest] == numbers.size - 1)

    spec count = numbers.size
    classes[region] = u32(numbers.position_or_insert((classes[region], keys[region]), true))
    spec newest = if numbers.size > count { region } else { newest }
  }
}

// Sets the recipe to that of one place, and returns the next level at which it may differ.
fn find_recipe(
  world: World,
  rows: [Row],
  region: Size,
  level: Level,
  plans: [Plan],
  edit sweep: Sweep,
  edit recipe: List<Term>,
) -> Int {
  spec is_ready = are_ready(rows, plans, world)

  proved require sweep.has_reached(rows, region, level), are_rising(sweep.active)
  claim result > level and sweep.has_reached(rows, region, result) and are_rising(sweep.active)
  claim if is_ready {
    every later in level..min(result, 0x1_0000) { recipe_at(rows, region, later, plans) == recipe }
  }

  next_start = sweep.advance(rows, proof_only(region), level)
  var next_change = next_start
  recipe.clear()
  for at, number in sweep.active {
    invariant level < next_change <= next_start
    invariant if is_ready {
      every later in level..min(next_change, 0x1_0000) {
        terms_among(sweep.active[..at], rows, region, later, plans) == recipe
      }
    }

    next_change = min(next_change, add_term(rows[number], region, level, plans, edit recipe))
  }

  prove every later in level..min(next_change, 0x1_0000) {
    terms_among(sweep.active, rows, region, later, plans) == terms_at(rows, region, later, plans)
  } by {
    other_rows_have_no_terms(sweep.active, rows, rows.size, region, later, plans)
  }

  if recipe.is_empty() { recipe.push(Term { weight: 1, odds_id: nothing }) }

  // The weight of an only row makes no difference.
  if recipe.size == 1 { recipe[0].weight = 1 }
  next_change
}

// Adds a row's term if it has weight here, and returns the next level at which that may differ.
inline fn add_term(
  row: Row,
  region: Size,
  level: Level,
  plans: [Plan],
  edit recipe: List<Term>,
) -> Int {
  spec is_ready = if row.target is :nested(inner) {
    inner < plans.size and every bands in plans[inner].schedules { are_in_order(bands) }
  }

  proved require row.applies_in(region), row.levels.has(level)
  claim result > level
  claim if is_ready {
    every later in level..min(result, 0x1_0000) {
      recipe == old recipe + term_of(row, region, later, plans)
    }
  }

  next_change = 1 + (if row.step == 0 { row.levels.last } else { level })
  weight = Positive.of(row.weight_where_it_applies(level)) else return next_change
  match row.target {
    :outcome(outcome) => recipe.push(Term { weight, odds_id: outcome })
    :nested(inner) => {
      bands = plans[inner].schedule(region)
      started = bands.partition_point(band => band.first_level <= level)
      recipe.push(Term { weight, odds_id: bands[started - 1].id })
      if bands.get(started) is some(next) { return min(next_change, next.first_level) }
    }
  }

  next_change
}
