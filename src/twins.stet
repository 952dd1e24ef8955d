// Finds recipes that are written differently but have the same odds.

import ./layout { PackedOdds }
import ./odds { Odds }

// Twins have the same tree and labels, which is rare, so only those are mixed again and compared.
pub type Twins {
  // For each recipe, this has the last tree that was placed by then.
  furthest_trees: List<u32> = [],
  by_pieces: Map<(u32, u32), Int> = Map(),
  by_odds: Map<Odds, Int> = Map(),
}

pub fn Twins.new() -> Twins { Twins {} }

// Call this for each recipe in turn, with the pieces of those before it. It returns the number of
// an earlier one that has the same odds.
pub fn Twins.find<E>(
  edit self,
  tree: u32,
  labels: u32,
  earlier: [PackedOdds],
  odds_of: fn(Int) -> Odds fails E,
) -> Int? fails E {
  furthest = @furthest_trees.last() else 0
  @furthest_trees.push(max(tree, furthest))
  if tree > furthest { return none }

  number = earlier.size
  var alike: Int = @furthest_trees.partition_point(placed => placed < tree)
  if earlier[alike].labels != labels { alike = @by_pieces.get_or_insert((tree, labels), number) }
  if alike == number { return none }

  _ = @by_odds.get_or_insert(odds_of(alike), alike)
  twin = @by_odds.get_or_insert(odds_of(number), number)
  if twin == number { none } else { twin }
}
