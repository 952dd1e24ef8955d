test "a ranking is a stable sort, however its chances were written" (
  batches: List<List<(u8, u8)>>,
) {
  var whole = Ranking<Int>(), chances = List<Chance>()
  for batch in batches {
    var more = Ranking<Int>()
    for (wins, losses) in batch {
      chance = Chance(wins % 5, 1 + wins % 5 + losses % 5)
      more.add(chances.size, chance)
      chances.push(chance)
    }

    whole.add_all(more)
  }

  expect whole.best_first().map(index => whole.entry(index))
    == chances.sorted_indexes((a, b) => a.is_better_than(b)).map(index => (index, chances[index]))
}
