// Turns recipes into the pieces of an image. Each encoder has its own buffers, so that several can
// run at once.

import ./layout { LabelWidth, PackedOdds }
import ./leaves { Leaves }
import ./mixer { Mixer, Scale }
import ./odds { Ingredient, Odds, Outcome, TooLarge }
import ./parts
import ./pieces { Pieces }
import ./plan { Term }
import ./recipes { Recipes }
import ./tree
import ./varints

// The pieces of some recipes of one table, which are placed together.
pub data Shelf {
  trees: Pieces = Pieces(),
  labels: Pieces = Pieces(),
  tails: Pieces = Pieces(),
  odds: List<PackedOdds> = [],  // For each recipe, this has the numbers of its pieces.
  used_odds: List<u32> = [],    // These are in recipes that replace tails.
  tree_hashes: List<u32> = [],
  label_hashes: List<u32> = [],
}

pub type Encoder {
  label_width: LabelWidth,
  mixer: Mixer,
  leaves: Leaves = Leaves(),
  last_outcomes: List<Outcome> = [],
}

pub fn Encoder.new(outcome_count: Size, label_width: LabelWidth) -> Encoder {
  Encoder { label_width, mixer: Mixer(outcome_count) }
}

// Encodes the recipes from `first` up to `end`.
pub fn Encoder.encode(edit self, recipes: Recipes, first: Int, end: Int, nested: Set<Odds>) -> Shelf
    fails TooLarge {
  var shelf = Shelf {}
  var ingredients = List<Ingredient>()
  var terms = List<Term>()
  var odds_ids = List<u32>()
  @last_outcomes.clear()
  for number in first..end {
    ingredients.clear()
    odds_ids.clear()
    terms.clear()
    recipes.each_term(number, term => {
      odds_ids.push(u32(term.odds_id))
      terms.push(Term { ..term, odds_id: recipes.image_ids[term.odds_id] })
      ingredients.push(Ingredient { weight: term.weight, odds: nested.key_at(term.odds_id) })
    })

    scale = Scale.of(ingredients)
    if scale is some(small) {
      @mixer.mix_at(ingredients, small)
    } else if not @mixer.mix(ingredients) {
      fail TooLarge {}
    }

    size = @mixer.ways.size
    if scale is not none
        and ingredients.size <= parts.max_terms
        and recipe_cost(recipes, terms, odds_ids, nested)
          < tree.tail_rows_size(@mixer.total, size) {
      @leaves.find(@mixer.ways, @mixer.total, tree.top_depth(size))
      parts.write_recipe(edit shelf.tails.bytes, terms)
      shelf.used_odds.extend(odds_ids)
    } else {
      @mixer.reduce()
      @leaves.find(@mixer.ways, @mixer.total, tree.stored_depth(@mixer.total, size))
      tree.write_tail(edit shelf.tails.bytes, @leaves, @mixer.total, size)
    }

    @finish_odds(edit shelf)
  }

  shelf.tree_hashes = shelf.trees.hashes()
  shelf.label_hashes = shelf.labels.hashes()
  shelf
}

// Returns a recipe's bytes, with its share of its parts' bytes.
fn recipe_cost(recipes: Recipes, terms: [Term], odds_ids: [u32], nested: Set<Odds>) -> Int {
  own_size = 1 + terms.sum(term => varints.size_of(term.weight) + varints.size_of(term.odds_id))
  own_size + odds_ids.sum(odds_id => {
    parts.share_size * (nested.key_at(odds_id).shares.size - 1) / recipes.uses[odds_id]
  })
}

// Adds the top and the labels that go with the tail that was just written. Outcomes are sorted by
// chance, so odds that differ only in their items get the same tree.
fn Encoder.finish_odds(edit self, edit shelf: Shelf) {
  tree.write(edit shelf.trees.bytes, @leaves, @mixer.ways.size, :second)
  if @mixer.outcomes != @last_outcomes {
    layout.write_labels(edit shelf.labels.bytes, @mixer.outcomes, @label_width)
    _ = shelf.labels.end_piece()
    @last_outcomes.clear()
    @last_outcomes.extend(@mixer.outcomes)
  }

  shelf.odds.push(PackedOdds {
    tree: shelf.trees.end_piece(),
    labels: u32(shelf.labels.count() - 1),
    tail: shelf.tails.end_piece(),
  })
}
