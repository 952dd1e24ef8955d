# loot
Compiles nested treasure tables into a packed image of Knuth-Yao trees. A game server draws straight from the image, with exact odds and as few random bits as one draw can take: on average, under two more than the table's entropy. Designers can ask the same image for an item's true chance, and for the best places to find it. An image can hold whole kills too, with sure drops, several rolls and stacks.

Add it with `stet add PATH games/loot`, where PATH is this folder.

```stet
import games/loot
import random

const tables = """
  regions meadow crypt
  levels 1-60

  helper gem
    9 garnet
    1 diamond at 30+

  table goblin
    6 nothing
    3 copper
    1 @gem
    2 @gem in crypt

  kill chief
    1 banner
    1 copper x100-250
    3 @goblin
  """

fn main() {
  bytes = loot.compile(tables)  // Do this when the game is built, and save the bytes.
  image = loot.Image.open(bytes)

  var coins = loot.Coins(random.new(7))  // Make these once, and use them for every draw.
  goblin = image.drops("goblin", "crypt", 35)
  if goblin.draw(edit coins) is some(item) { Console.print("dropped {item}") }

  Console.print("{goblin.chance("diamond")}")
  for source in image.sources("diamond") { Console.print("{source}") }

  var bag = loot.Bag()  // Make this once too, and then no kill allocates memory.
  chief = image.kill("chief", "crypt", 35)
  chief.draw(edit coins, edit bag)
  for stack in bag.stacks() { Console.print("looted {stack.count} {stack.item}") }

  Console.print("{chief.payout("copper").mean.to_float()}")
  for source in image.kill_sources("diamond") { Console.print("{source}") }
}
```
```text
dropped copper
1/40
1/40 from goblin in crypt at 30-60
1/100 from goblin in meadow at 30-60
looted 1 banner
looted 208 copper
looted 1 garnet
175.75
4681/64000 (mean 3/40) from chief in crypt at 30-60
29701/1000000 (mean 3/100) from chief in meadow at 30-60
```
demo/ has a larger world to start from. Build it with `stet build demo/main.stet -o tmp/demo`, and run `tmp/demo`.

## Writing tables
The text begins with the world's `regions` and `levels`. Each `table` then has rows, and a roll picks one of them in proportion to its weight. A `helper` is a table that's only there for other tables and kills to roll on, so it isn't listed, drawn directly or among an item's sources. Names are single words, so write `Iron_Sword` for one of two words. Indentation doesn't matter.

`#` starts a comment at the start of a line or after white space, and the comment may hold more of them. A line whose first `#` directly follows anything else is refused, as `1 potion#2` and `1 gem# note` are, so a name can't hold one. An image that an earlier release made from such text still opens.

| Row | Meaning |
|-|-|
| `3 copper` | An item, with a weight of 3 |
| `6 nothing` | No drop |
| `1 @gem` | A roll on another table, which may be further down |
| `1 opal in fen crypt` | Only in those regions |
| `1 opal at 10-20` | Only at those levels. `at 10` and `at 10+` work too, and `in` can go with `at` |
| `5+2/level sword at 10+` | A weight of 5 at the row's first level, and 2 more at each one after it. `39-1/level` falls |

### Kills
A `kill` is all that one monster gives, and may stand wherever a table may. It may share a table's name, but not another kill's. Every row of it that applies happens, so a row starts with a number of rolls, and not a weight.

| Row | Meaning |
|-|-|
| `1 scale` | A sure item |
| `3 @hoard` | Three independent rolls on a table or a helper. `@` never means a kill |
| `2 arrow x5` | Two stacks of five |
| `1 copper x100-250` | A stack of any of those sizes, all equally likely |
| `1 bone x0-2` | No stack, one bone or two, all equally likely |
| `1 @gem x2 in crypt at 20+` | Two of whatever the roll gives. The size comes before `in` and `at` |

Rolls are plain whole numbers, and may be 0. A kill's rows add up to 1,000 rolls at most, even if they never apply together. Sizes run from 1 to 1,000,000,000, and a range may also start at 0. `x0` and `x0-0` are refused, so switch a row off by giving it 0 rolls. A kill's row can't name `nothing`, and a table's row takes no size.

Rolls are made in the order written, and stacks are never merged. Each roll is an ordinary draw on its table, and then, unless that gave nothing, a draw of the size. That spends the same flips, for the same result, as a table of those sizes with equal weights, smallest first. A sure item or a fixed size spends none. A size of 0 gives no stack and isn't drawn again, so it doesn't count as a drop in the chances that a designer is told.

Adding kills changes no table's chances, sources or seeded drops. Items that only kills name come after the others, in the order first written.

### Invisible characters
A row that's pasted from a wiki, a chat or a spreadsheet can hold invisible characters that would change its meaning. So these are refused:
- **Outside a comment:** U+0000 to U+001F (but for tab, LF, form feed and CR), U+007F to U+00A0, U+00AD, U+1680, U+2000 to U+200B, U+200E, U+200F, U+2028 to U+202F, U+205F to U+206F, U+3000 and U+FEFF. One U+FEFF at the very start of the text is skipped.
- **Anywhere, even in a comment,** what looks like a line's end and isn't: U+000B, U+0085, U+2028, U+2029, and a CR that has anything but more CRs between it and the next LF or the end of the text.

The first one is reported before any other problem, with lines counted by LFs, as in `line 5: the invisible character U+00A0 isn't allowed here`. An image that an earlier release made from such text still opens.

Accented and non-Latin letters are allowed, and so are U+200C and U+200D, which some languages need. Letters that merely look alike still make different names, such as a Latin and a Cyrillic `a`, or an `é` written as one character and as two.

### Fractions that grow too large
A table is refused if its chances, in some region and at some level, have no common denominator below 2^63. Ordinary tables can reach that. The totals of the pools that a table mixes multiply where they share no factor, so eight pools whose weights each add up to about 600 are often too many.

To get under the limit, give those pools the same total weight, such as 1,000, by adjusting their weights or filling the gap with a `nothing` row. Either changes the odds, so choose a total that suits them. For pools of plain items, the denominator is then at most that total times the table's own, however many pools there are. Totals that all divide one small number, such as 100, 250 and 1,000, do as well. Only the rows that apply count, so check the totals in the region and at the level that the refusal names. Each further layer of nesting multiplies the denominator again, so fewer layers help too.

## Calls
| Call | What it gives |
|-|-|
| `compile(text)` | An image's bytes. It fails with a `Refusal`, which names the earliest bad line, the tables on a loop, or the table, region and level whose chances have no common denominator below 2^63 |
| `Image.open(bytes)` | An `Image`, once all of it has been checked. It fails with `Damaged` |
| `image.drops(table, region, level)` | The `Drops` there, which borrow the image |
| `drops.draw(edit coins)` | An item's name, or none |
| `drops.chance(item)` | A `Chance`, with a `numerator` and `denominator` in lowest terms, and `to_float()` |
| `drops.chances()` | All that can drop there, likeliest first |
| `image.sources(item)` | Each table, region and run of levels where the item drops, best first |
| `image.kill(kill, region, level)` | The `Kill` there, which borrows the image |
| `kill.draw(edit coins, edit bag)` | It empties the `Bag`, and rolls into it. `bag.stacks()` then has each `item` and `count`, in the order rolled |
| `kill.payout(item)` | A `Payout`: the item's `chance` of dropping at all, and its `mean` count per kill. For "nothing", those are the chance of no stack at all, and 0 |
| `kill.payouts()` | Each `item` that has a chance there, with its `payout` |
| `image.kill_sources(item)` | Each kill, region and longest run of levels over which the item has a chance and the same `payout` |
| `image.tables()`, `kills()`, `regions()`, `items()`, `levels()` | What the image has. Asking about anything else fails with `Unknown` |

Both of a payout's figures are a `Fraction` of any size, whose `numerator` and `denominator` are `big.Nat`s in lowest terms. `to_float()` gives the nearest float, which is 0 for a chance below about 10^-324. The two lists of payouts go by higher chance, and then by higher mean. Further ties go by the image's order of items, or by kill, region and level.

An Image never changes, so tasks can share one, each with its own `Coins` and `Bag`. `coins.flips` counts the bits that have been used. A seeded generator suits replays and tests. Where players mustn't be able to predict drops, use `loot.Coins(SecureBits {})`, with:
```stet
type SecureBits {}

SecureBits is loot.Generator {
  fn next_word(edit self) -> u64 { Random.bytes(8).load_le64(0) }
}
```

## The image
An item has a leaf at each depth where its chance has a binary 1, so a tree is stored as a row of bits for each depth. Only its top is stored that way for draws, 20 depths for 100 items, and nearly every draw ends there. The rare one that goes below carries on by long division, so nothing is rounded. That needs the exact numerators, as a reported chance does. They come from further rows, or where it's smaller, from a recipe of a few bytes that weighs the flat odds of nested tables. Tables with the same odds share one tree, even if their items differ.

The first few leaves that all of a table's trees have in common are also kept together, so that a draw of "nothing" or gold seldom waits for memory. src/layout.stet describes the bytes. The format allows levels from 0 to 65,535, and about 4 GiB in all, since each piece has to start within that. `compile` writes version 2 of it, or version 3 if there are kills, which earlier releases can't open. A release that has kills, but no sizes from 0, refuses an image with such a size as malformed, so update servers first. A kill takes its name and about ten bytes a row, and shares the trees of the tables that it rolls on. Images in version 1 still open, have no kills, and give the same drops from the same seed, but compiling them again makes a large game's draws faster.

## Speed
`compile`, `open` and `sources` use all the cores that are free, and their answers don't depend on how many there are. These times are from four cores of a shared Intel Xeon, and vary with its load.

bench/game.stet has 3,000 tables of about 100 outcomes each, 24 regions and 80 levels. Its image is 136 MB, and the whole run takes about 190 MB of memory.

| Job | Time |
|-|-|
| Compile the game | 0.2 to 0.3 s, or 0.7 s on one core |
| Open its image | 0.1 s, or 0.3 s on one core |
| Find a table's place by name and draw one to five times, 20 million times over | 2.3 to 4.6 s |
| 100,000 single chances | 0.04 to 0.12 s |
| Rank the sources of 100 items | 0.1 s |

test/kills.stet gives each of those tables a kill, with five rolls on it and a sure stack. The image grows by about 0.1%, a kill takes about 0.4 µs to find and draw, and ranking one item's sources among kills takes up to 0.3 s. `kill_sources` reads the places on one core, so with ten such rows in each kill, an item that every table has takes about 4 s. A chance can have 93,000 bits, and one that comes from 1,000 different tables takes 10 to 25 ms. Nothing limits the memory of a list of payouts, at up to about 48 KB for each different one.

`compile` reads just the rows that apply at each place, so a table with 30 rows for each of 4,000 regions takes 0.6 s, and one with 30 for each of 10,000 levels takes 0.2 s. A table that rolls on 3,000 others of 5,000 items each is refused for its fractions in 0.7 s. But if such a table's fractions are vast on the way and then cancel, or all but cancel to within about 2^-200, they're added up exactly, which can take minutes.

`open` indexes which tables can drop each item, and only those are searched for its sources. With 3,000 tables of 17 items in 24 regions, asking about 9,000 items takes 0.05 s among tables and 0.25 s among kills. With 100 items a table, there are six times the answers, and it takes 0.2 s and 1 s. Odds that tables share are indexed once. Tables of over 1,024 items may be left out once their different lists of items add up to about a million, and those are then searched for every item.

Besides the image, `compile` keeps about 16 bytes for each item of a helper or nested table, and 4 for each row of a table, at every place where their odds differ. Nothing limits those, so 80,000 rows whose odds change at each of 65,535 levels run out of memory before they can be refused. And tables that reach the same odds by different weights are mixed and compared on one core.

bench/main.stet draws again and again from one table.

| Items | Time | Bits |
|-|-|-|
| 50 | 14 to 17 ns | 6.5 |
| 1,000 | 35 to 50 ns | 10.9 |
| 100,000 | 105 to 210 ns | 17.4 |

With a cheap generator, a binary search of unpacked running totals is about two to three times as fast as those. It takes 64 bits for each draw, and more memory.

## What's proved
These are about the code that runs. Unless they say otherwise, they hold for calls that return. No one proof goes from the text to the drops. The main steps of compiling are proved one by one, and the other proofs start from whatever odds and kills an image has. So it's only tested that an image has the odds and kills that were written.

**Compiling**
- `compile` refuses any text that has an invisible character where it's ruled out, for the first such character and at its line, whatever else is wrong. The check that does so passes all other text, and never panics. How the character's code is written is only tested.
- A row has no weight outside its regions and levels, and inside them has its starting weight plus its steps.
- When a table is divided into regions and runs of levels, no change in its rows or its nested tables is missed. Finding the tables and places that can then share one tree is only tested.
- Mixing rows gives each item exactly the weighted mean of its chances in them, even if the numbers on the way are over 64 bits. The mean is 0 just when no row that has a weight can give the item.
- The odds that a helper or nested table passes to other tables are that mean of its rows, in every region and at every level.
- The leaves that are found for a tree are the binary digits of its chances.
- Neither way of storing chances rounds them. A tree's further rows go deep enough to recover each one. So does a recipe, if it names the right nested odds and `open` accepts it.

**Any image that `open` accepts,** in any version, and even if it was forged
- `drops` finds the odds that the image has for the table, region and level that were asked for. It fails just when one of those is unknown.
- Those odds add up to 1.
- A draw gives the item at the leaf that its flips reach in the endless Knuth-Yao tree of those odds, however deep that is. It spends just the flips on the way there.
- Fair flips reach each item in that tree with exactly its chance: of all 2^n series of n flips, the number that reach it is its chance times 2^n, rounded down. That `Coins` hands out each of its generator's bits once, and in order, is only tested.
- `chance` and `chances` report those same chances, in lowest terms. An item whose chance is 0 never drops.
- `sources` has each place where the item has a chance, once, with that chance, and has no other. They're best first, and ties are in order of table, region and level.
- `drops`, `chance` and `chances` never panic. Nor does `draw`, apart from the step that spends flips, which is only tested. That calls the generator, and can count 2^64 flips.
- A draw doesn't allocate, unless its generator does.

**The kills of any such image**
- `kill` finds the rows that the image has under that name. It fails just when the kill, region or level is unknown, and never panics.
- `payout` gives exactly the chance and mean that the rows which apply there imply, if each roll is independent and has the chances of its table's tree, its sizes are equally likely, and a size of 0 gives no stack.
- `payouts` has each item that has a chance, once, with those figures, and has no other. `kill_sources` has the same for each place.
- Payouts are compared exactly, by chance and then by mean. That the sort put both lists in that order is checked on every call. Ties are in order of item, or of kill, region and level.
- The step that picks a size follows a tree in which every size of the range is equally likely, including 0. It spends just the flips on the way to its leaf.
- After a kill's `draw`, no stack in the bag has a count of 0, and each has an item and a size that some row which applies there can give. That a kill drops as often and as much as `payout` says is only tested. No proof says that it makes every roll, in order, and keeps the item and the size that each one picked.
- A kill's `draw` never panics or allocates, with the same exceptions as a table's.

src/mean.stet defines the mean of a table's rows, src/trials.stet a kill's figures, and src/ideal.stet the tree. The claims share a few small readers with the code, such as those that find a leaf's item or a kill's row in the bytes, so they take the format from those. Draws are proved with `random.Rng` as their generator. Lemmas are in src/proofs/.

A program that imports the package can prove all this again by `stet prove deps`. But a `claim never panics` of its own, on a function that calls `drops` and `chance`, isn't proved from it.

## What's checked at run time
- `open` checks all that the proofs above rely on: that each table has odds in every region and at every level, that those name real items once each and add up to 1, and that the stored leaves are just those of the chances. For kills, it checks each row's rolls, target, sizes, regions and levels.
- `payouts` and `kill_sources` check that each payout they've sorted is no better than the one before it. They and `payout` check that each common factor divides exactly.
- `compile` checks that each table comes after those that it includes, that a nested table's chances add up to 1, and that a factor of a number over 64 bits divides it exactly.

## What's only tested
- Reading the text's words, and putting the image together so that each table, region and level gets its own odds. Random worlds are compared with a plain model that uses fractions of any size, from their text to every series of flips.
- That a `#` inside a word is refused, and that the earliest bad line is the one reported.
- That the estimates which refuse a wide table early never refuse one whose fractions fit. They're compared with exact sums, and no odds come from them.
- That `compile` accepts what it should, both kinds of refusal by name, and that `open` accepts what `compile` wrote.
- That the tuned code agrees with the plain version in tests/plain.tests, on every draw, chance, source and refusal that's tried. That covers the order of `chances`, and that a source's run of levels is as long as it can be.
- That kills are read and stored as written, that a kill's stacks and flips are those of its rolls in order, that its figures are in lowest terms, and that its sources' runs are as long as they can be. Random kills are compared with a plain model for those.
- That adding kills changes no table's answers, and that a figure's float is right.
- That images from earlier releases still open and give the same drops. test/game.sh checks the large game against its answers from before the tuning.
- That the same odds share their bytes, however many tables have them and however they're written.
- That a program which imports the package can be proved, as it must be for a release.
- That copied tables, refusals, tables with rows for many places, and searches for sources take no undue time.
- That accidental damage is refused, and that `open`, `sources` and a designer's questions about kills don't panic on a forged image.

`compile` isn't proved never to panic. The gate doesn't run slow/, which has the refusal of trees over 4 GiB, and an importer of each call. Images of just about 4 GiB have been compiled, opened and searched only by hand.
