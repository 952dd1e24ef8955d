// Turns recipes into the pieces of an image. Each encoder has its own buffers, so that several can
// run at once.

import ./layout { LabelWidth, PackedOdds }
import ./leaves { Leaves }
import ./mixer { Mixer }
import ./odds { Ingredient, Odds, Outcome }
import ./pieces { Pieces }
import ./recipes { Recipes }
import ./tree

// The pieces of some recipes of one table, which are placed together.
pub data Shelf {
  trees: Pieces = Pieces(),
  labels: Pieces = Pieces(),
  tails: Pieces = Pieces(),
  odds: List<PackedOdds> = [],  // For each recipe, this has the numbers of its pieces.
  tree_hashes: List<u32> = [],
  label_hashes: List<u32> = [],
  tail_hashes: List<u32> = [],
}

pub data TooLarge {}

pub type Encoder {
  label_width: LabelWidth,
  mixer: Mixer,
  leaves: Leaves = Leaves(),
  last_outcomes: List<Outcome> = [],
}

pub fn Encoder.new(outcome_count: Size, label_width: LabelWidth) -> Encoder {
  Encoder { label_width, mixer: Mixer(outcome_count) }
}

// Encodes the recipes from `first` up to `end`.
pub fn Encoder.encode(edit self, recipes: Recipes, first: Int, end: Int, nested: Set<Odds>) -> Shelf
    fails TooLarge {
  var shelf = Shelf {}, ingredients = List<Ingredient>()
  @last_outcomes.clear()
  for number in first..end {
    ingredients.clear()
    recipes.each_term(number, term => {
      ingredients.push(Ingredient { weight: term.weight, odds: nested.key_at(term.odds_id) })
    })

    if not @mixer.mix(ingredients) { fail TooLarge {} }
    @add_mixed(edit shelf)
  }

  shelf.tree_hashes = shelf.trees.hashes()
  shelf.label_hashes = shelf.labels.hashes()
  shelf.tail_hashes = shelf.tails.hashes()
  shelf
}

// Outcomes are sorted by chance, so odds that differ only in their items get the same tree.
fn Encoder.add_mixed(edit self, edit shelf: Shelf) {
  @mixer.reduce()
  size = @mixer.ways.size
  @leaves.find(@mixer.ways, @mixer.total, tree.stored_depth(@mixer.total, size))
  tree.write_tail(edit shelf.tails.bytes, @leaves, @mixer.total, size)
  tree.write(edit shelf.trees.bytes, @leaves, size, :second)
  if @mixer.outcomes != @last_outcomes {
    layout.write_labels(edit shelf.labels.bytes, @mixer.outcomes, @label_width)
    _ = shelf.labels.end_piece()
    @last_outcomes.clear()
    @last_outcomes.extend(@mixer.outcomes)
  }

  shelf.odds.push(PackedOdds {
    tree: shelf.trees.end_piece(),
    labels: u32(shelf.labels.count() - 1),
    tail: shelf.tails.end_piece(),
  })
}
