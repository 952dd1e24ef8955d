import leb128

// There are three outcomes. The parts have the odds_ids 3, 4 and 5, and the second isn't used.
const three_parts: [u8] = [3, 2, 0, 1, 1, 2, 0, 2, 1, 3, 0, 1]

test "a recipe, worked by hand" {
  parts = try Parts.read(three_parts, 3)
  bytes: List<u8> = [3, 1, 0, 2, 3, 1, 5]
  recipe = try Recipe.read(bytes, parts)

  // The last outcome has 2/4 * 2/3 + 1/4 * 1/4.
  var sums = [0; 3]
  recipe.add_to(edit sums)
  expect recipe.total == 48 and sums == [20, 9, 19]
  expect every outcome in 0..3 { recipe.ways(outcome) == sums[outcome] }
  expect [0, 1, 2].map(outcome => parts.fraction(recipe.terms, outcome))
    == [(5, 12), (3, 16), (19, 48)]
}

fn varints(numbers: [Int]) -> List<u8> {
  var bytes = List<u8>()
  for number in numbers { leb128.put(edit bytes, u64(number)) }
  bytes
}

const most = Int.max_value()

fn are_sound_parts(numbers: [Int]) -> Bool { Parts.read(varints(numbers), 3) is not none }

test are_sound_parts {
  [1, 1, 2, most]       => true
  [1, 1, 3, 1]          => false  // There's no such outcome.
  [1, 1, 0, 0]          => false
  [1, 2, 0, most, 0, 1] => false
  [most, 0]             => false
}

fn is_sound_recipe(numbers: [Int]) -> Bool {
  parts = Parts.read(three_parts, 3) else panic("these parts are sound")
  Recipe.read(varints(numbers), parts) is not none
}

test is_sound_recipe {
  [2, most / 3 - 1, 3, 1, 3] => true  // Only the least common multiple fits.
  [2, most / 3, 3, 1, 3]     => false
  [2, most, 0, 1, 1]         => false
  [1, 1, 4]                  => false
  [1, 1, 6]                  => false
  [1, 0, 3]                  => false
  [2, 1, 3]                  => false
  [0]                        => false
}
