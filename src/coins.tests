type Count = Int where 0 <= it <= 64

test "flips are the generator's bits in order, with none lost or repeated" (
  seed: Int,
  counts: List<Count>,
) {
  var rng = random.new(seed), stream = ""
  for _ in 0..2 * counts.size + 1 { stream.add(rng.next().to_radix(2, 64)) }

  var coins = Coins(random.new(seed)), used = 0
  for count in counts {
    expect "{coins.flip()}" == stream[used..used + 1]
    coins.spend(count)
    used += 1 + count
    expect coins.flips == used and coins.peek().to_radix(2, 64) == stream[used..used + 64]
  }
}
