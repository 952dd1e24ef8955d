// Kills whose sizes start at 0, worked out by hand.

import loot { Bag, Coins, Kill }
import ./kills { listed, opened, sources_of }
import ./paths { Rigged, ideal_leaves, leaves_by_depth, rigged }

const skeleton = "kill k / 1 bone x0-2"
const archer = "kill k / 3 arrow x0-1 / 1 bow"
const thief = "helper purse / 1 nothing / 1 gold / kill k / 3 @purse x0-3"
const ghoul = "kill k / 1 bone / 1 bone x0-2 in crypt at 20+"
const king = "kill k / 1 gold x0-1000000000"

// Returns the kill's stacks, and how many flips have been spent so far.
fn next_stacks(kill: Kill, edit coins: Coins<Rigged>) -> (Text, Int) {
  var bag = Bag()
  kill.draw(edit coins, edit bag)
  (bag.stacks().map(stack => "{stack}").join(", "), Int(coins.flips))
}

fn drawn(text: Str, region: Str, level: Int, flips: Str) -> (Text, Int) {
  image = opened(text)
  var coins = rigged(flips.replace(" ", ""))
  next_stacks(image.kill("k", region, level), edit coins)
}

test drawn {
  skeleton, "crypt", 1, "00"                         => ("", 2)
  skeleton, "crypt", 1, "01"                         => ("1 bone", 2)
  skeleton, "crypt", 1, "10"                         => ("2 bone", 2)
  skeleton, "crypt", 1, "1100"                       => ("", 4)
  thief, "crypt", 1, "1 00 0 1 11"                   => ("3 gold", 7)
  ghoul, "crypt", 20, "10"                           => ("1 bone, 2 bone", 2)
  ghoul, "crypt", 20, "00"                           => ("1 bone", 2)
  ghoul, "crypt", 19, ""                             => ("1 bone", 0)
  ghoul, "meadow", 20, ""                            => ("1 bone", 0)
  king, "crypt", 1, "000000000000000000000000000000" => ("", 30)
  king, "crypt", 1, "111011100110101100101000000000" => ("1000000000 gold", 30)
}

test "a size of 0 isn't drawn again, and the kill goes on" {
  image = opened(archer)
  kill = image.kill("k", "crypt", 1)
  var coins = rigged("101000")
  expect next_stacks(kill, edit coins) == ("1 arrow, 1 arrow, 1 bow", 3)
  expect next_stacks(kill, edit coins) == ("1 bow", 6)
}

test "0 is exactly as likely as each other size" {
  last = each(1..=12)
  image = opened("kill k / 1 {each("bone", "@grave")} x0-{last} / table grave / 1 bone")
  kill = image.kill("k", "crypt", 1)
  leaves = leaves_by_depth(20, (edit coins) => {
    var bag = Bag()
    kill.draw(edit coins, edit bag)
    bag.stacks().sum(stack => stack.count)
  })

  expect leaves == ideal_leaves(20, List.filled(last + 1, (1, last + 1)))
}

fn payouts(text: Str) -> Text { listed(text, "k", "crypt").join(", ") }

// A size of 0 counts toward the mean, but isn't a drop.
test payouts {
  skeleton => "bone 2/3 (mean 1/1), nothing 1/3 (mean 0/1)"
  archer   => "bow 1/1 (mean 1/1), arrow 7/8 (mean 3/2)"
  thief    => "gold 387/512 (mean 9/4), nothing 125/512 (mean 0/1)"
  ghoul    => "bone 1/1 (mean 2/1)"
  king     => "gold 1000000000/1000000001 (mean 500000000/1), nothing 1/1000000001 (mean 0/1)"
}

test "one roll's chance is exact beyond 64 bits" {
  image =
    opened("table rare / 4611686018427387902 nothing / 1 relic / kill k / 1 @rare x0-1000000000")
  expect "{image.kill("k", "crypt", 1).payout("relic").chance}"
    == "1000000000/4611686023039073921427387903"
}

test "a size of 0 lowers a source's rank, and makes it a source of nothing" {
  text = "kill k / 1 bone x0-2 at 1-9 / 1 bone at 10-19 / 1 bone x0-9 at 20+"
  expect sources_of("bone", text) == [
    "1/1 (mean 1/1) from k in meadow at 10-19",
    "1/1 (mean 1/1) from k in crypt at 10-19",
    "9/10 (mean 9/2) from k in meadow at 20-60",
    "9/10 (mean 9/2) from k in crypt at 20-60",
    "2/3 (mean 1/1) from k in meadow at 1-9",
    "2/3 (mean 1/1) from k in crypt at 1-9",
  ]

  expect sources_of("nothing", text) == [
    "1/3 (mean 0/1) from k in meadow at 1-9",
    "1/3 (mean 0/1) from k in crypt at 1-9",
    "1/10 (mean 0/1) from k in meadow at 20-60",
    "1/10 (mean 0/1) from k in crypt at 20-60",
  ]
}
