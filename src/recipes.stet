// Lists one recipe for each of the different odds that go in an image, so that those are mixed and
// stored only once.

import parallel
import ./flatten { FlatWorld }
import ./odds { Odds, TooLarge }
import ./pieces { PieceIndex, Pieces }
import ./plan { Numbering, Plan, Term }
import ./twins { Fingerprints, Twins }
import ./varints
import ./world { World }

pub data Recipes {
  outcome_count: Size,
  encoded: Pieces = Pieces(),
  widths: List<Int> = [],  // Each recipe has at most this many outcomes.
  plans: List<Plan> = [],  // These are by table, and their bands have the numbers of recipes.

  // A table's new recipes are numbered in a row. This has the number after the last of them.
  table_ends: List<Int> = [],
  uses: List<Int> = [],  // For each odds_id, this counts the terms that have it.

  // An image numbers just the odds that its recipes use, so that no others take up room there.
  image_ids: List<Size> = [],  // These are by odds_id.
  part_ids: List<Size> = [],   // These are the odds_ids of the image's parts.
}

// This many tables are drafted at once, on all cores.
const batch_size = 256

pub fn Recipes.new(world: World, table_ids: [Size], flat: FlatWorld) -> Recipes fails TooLarge {
  var recipes = Recipes {
    uses: List.filled(flat.odds.size, 0),
    image_ids: List.filled_by(flat.odds.size, odds_id => Size(odds_id)),
    outcome_count: world.outcomes.size,
  }

  var index = PieceIndex(), twins = Twins(world.outcomes.size)
  fingerprints = Fingerprints(flat.odds)
  for batch in table_ids.chunks(batch_size) {
    drafts = parallel.map(batch, table_id => Draft(world, table_id, flat, fingerprints))
    for draft in take drafts { recipes.add(draft, flat, edit index, edit twins) }
  }

  recipes
}

// One table's plan, with its own numbers for its recipes.
type Draft { plan: Plan, encoded: Pieces, hashes: List<u32> }

fn Draft.new(world: World, table_id: Size, flat: FlatWorld, fingerprints: Fingerprints) -> Draft {
  var drafter = Drafter { nested: flat.odds, fingerprints }
  own = Plan(world, world.tables.value_at(table_id).rows, flat.plans, edit drafter) catch _ {
    panic("a drafter refuses no recipe")
  }

  Draft { plan: own, hashes: drafter.hashes, encoded: drafter.encoded }
}

type Drafter {
  nested: read Set<Odds>,
  fingerprints: read Fingerprints,
  encoded: Pieces = Pieces(),
  hashes: List<u32> = [],
}
  claim @encoded.is_tidy()

Drafter is Numbering {
  spec fn stands_for(self, id: u32, recipe: [Term]) -> Bool {
    @encoded.has_piece(id, varints.encoding(plan.numbers_of(recipe)))
  }

  fn id_of(edit self, recipe: [Term]) -> u32? {
    number = add_recipe(edit @encoded, recipe)
    if number == @hashes.size { @hashes.push(@fingerprints.hash(recipe, @nested)) }
    number
  }
}

fn add_recipe(edit encoded: Pieces, recipe: [Term]) -> u32 {
  proved require encoded.is_tidy()
  claim encoded.is_tidy() and encoded.extends(old encoded)
  claim encoded.has_piece(result, varints.encoding(plan.numbers_of(recipe)))

  plan.write_terms(edit encoded.bytes, recipe)
  encoded.end_piece()
}

// The class that's numbered first shares nothing with the others, so its pieces lie most evenly.
fn Recipes.add(
  edit self,
  take draft: Draft,
  flat: FlatWorld,
  edit index: PieceIndex,
  edit twins: Twins,
) {
  index.reserve(draft.hashes.size)
  index.prefetch(draft.hashes)
  for class in draft.plan.largest_classes_first() {
    for edit band in draft.plan.schedules[class] {
      recipe = draft.encoded.piece(band.id)
      next = u32(@encoded.count())
      band.id = index.find_or_add(draft.hashes[band.id], next, known => {
        earlier = @encoded.piece(known)
        recipe == earlier
          or twins.are_same(terms_of(recipe), () => terms_of(earlier), known, flat.odds)
      })

      if band.id == next { @add_new(recipe, flat.odds) }
    }
  }

  @plans.push(draft.plan)
  @table_ends.push(@encoded.count())
}

fn terms_of(recipe: [u8]) -> List<Term> {
  var terms = List<Term>()
  plan.each_term(recipe, term => terms.push(term))
  terms
}

fn Recipes.add_new(edit self, recipe: [u8], nested: Set<Odds>) {
  @encoded.bytes.extend(recipe)
  _ = @encoded.end_piece()
  var width = 0
  plan.each_term(recipe, term => {
    width += nested.key_at(term.odds_id).shares.size
    @uses[term.odds_id] += 1
    if @uses[term.odds_id] == 1 and term.odds_id >= @outcome_count {
      @image_ids[term.odds_id] = @outcome_count + @part_ids.size
      @part_ids.push(term.odds_id)
    }
  })

  @widths.push(min(width, @outcome_count))
}

pub inline fn Recipes.each_term(self, number: Int, visit: fn(Term)) {
  plan.each_term(@encoded.piece(number), visit)
}
