// Compiles nested treasure tables into Knuth-Yao trees, which draw items with exact odds.
//
//   image = loot.Image.open(loot.compile(source))
//   var coins = loot.Coins(random.new(seed))
//   item = image.drops("goblin", "crypt", 12).draw(edit coins)

pub module

import ./src/chance
import ./src/coins
import ./src/damaged
import ./src/fraction
import ./src/ideal
import ./src/image
import ./src/invisible { is_first_ruled_out, points_to }
import ./src/pack { pack }
import ./src/parse { parse }
import ./src/payout
import ./src/refusal
import ./src/world

pub type Level = world.Level

pub type Image = image.Image
pub type Drops = image.Drops
pub type ItemChance = image.ItemChance
pub type Source = image.Source
pub type Chance = chance.Chance
pub type Levels = world.Levels

pub type Kill = image.Kill
pub type Stack = image.Stack
pub type Bag = image.Bag
pub type ItemPayout = image.ItemPayout
pub type KillSource = image.KillSource
pub type Payout = payout.Payout
pub type Fraction = fraction.Fraction

pub trait Generator = coins.Generator
pub type Coins<G: Generator> = coins.Coins<G>

pub type Refusal = refusal.Refusal
pub type Place = refusal.Place
pub type Damaged = damaged.Damaged
pub type Unknown = image.Unknown

// Only claims use these two.
pub type IdealTree = ideal.IdealTree
pub type Series = coins.Series

// Turns the text of some tables and kills into the bytes of an image, which `Image.open` reads. The
// same text always gives the same bytes.
pub fn compile(source: Str) -> List<u8> fails Refusal {
  spec text = source.char_list()

  // A character that's ruled out never reaches an image, and no other problem hides it.
  claim every at in 0..text.size {
    if is_first_ruled_out(text, at) { fails reason and points_to(reason, text, at) }
  }

  pack(parse(source))
}
