// Compiles a small world, draws from it as a server would, and asks it a designer's questions.

import loot { Bag, Chance, Coins, Image }
import random

const world: Str = embed "world.loot"

fn main() {
  // A real game would save these bytes when it's built, and open them when its server starts.
  bytes = loot.compile(world)
  image = Image.open(bytes)

  slay_goblins(image)
  print_chances(image)
  for item in ["diamond", "moonblade", "frost_axe"] { print_sources(image, item) }

  slay_dragons(image)
  print_payouts(image)
  Console.print("\nThe best kills for a diamond:")
  for source in image.kill_sources("diamond").first_items(4) { Console.print("  {source}") }

  Console.print("\nA mimic that holds a hoard that holds a mimic:")
  _ = loot.compile("{world}\ntable mimic\n1 @hoard\ntable hoard\n1 @mimic") catch refusal {
    Console.print("  {refusal}")
  }
}

fn slay_goblins(image: Image) {
  // Make the coins once, and use them for every draw. A fixed seed repeats the same drops.
  var coins = Coins(random.new(2027))
  goblin = image.drops("goblin", "crypt", 45)
  Console.print("Eight goblins in the crypt, at level 45:")
  for _ in 0..8 {
    Console.print("  {goblin.draw(edit coins) else "(nothing)"}")
  }

  Console.print("That took {coins.flips} random bits.")
}

fn print_chances(image: Image) {
  Console.print("\nWhat such a goblin can drop:")
  for row in image.drops("goblin", "crypt", 45).chances() {
    Console.print("{columns(row.chance)}{row.item}")
  }
}

fn print_sources(image: Image, item: Str) {
  Console.print("\nThe best places to find a {item}:")
  sources = image.sources(item)
  if sources.is_empty() { Console.print("  It never drops.") }
  for source in sources.first_items(3) {
    place = "{source.table_name} in the {source.region}, at levels {source.levels}"
    Console.print("{columns(source.chance)}{place}")
  }
}

fn columns(chance: Chance) -> Text {
  percent = (100.0 * chance.to_float()).to_fixed(2)
  "{percent.pad_start(7)}%  {chance.text().pad_end(7)}"
}

fn slay_dragons(image: Image) {
  // Make the bag once too, and then no kill allocates memory.
  var coins = Coins(random.new(2027)), bag = Bag()
  dragon = image.kill("dragon", "crypt", 45)
  Console.print("\nThree dragons in the crypt, at level 45:")
  for _ in 0..3 {
    dragon.draw(edit coins, edit bag)
    Console.print("  {bag.stacks().map(stack => "{stack}").join(", ")}")
  }
}

fn print_payouts(image: Image) {
  Console.print("\nWhat such a dragon gives, and how many on average:")
  for row in image.kill("dragon", "crypt", 45).payouts() {
    percent = (100.0 * row.payout.chance.to_float()).to_fixed(2)
    mean = row.payout.mean.to_float().to_fixed(2)
    Console.print("{percent.pad_start(8)}%{mean.pad_start(8)}  {row.item}")
  }
}
