// What a kill's rows imply for one outcome. All that a designer is told is proved against this.

part proofs/trials

import big { power }
import ./odds { nothing }
import ./world { StackSizes }

// A row in one place. Each of its rolls has this chance of picking the item in question, or where
// "nothing" is in question, any item.
pub spec data Trial { rolls: Int, sizes: StackSizes, chance: Ratio }

pub spec fn chance_of(trials: [Trial], outcome: Int) -> Ratio {
  if outcome == nothing { no_hit(trials) } else { no_hit(trials).opposite() }
}

pub spec fn mean_of(trials: [Trial], outcome: Int) -> Ratio {
  if outcome == nothing { Ratio { top: 0, bottom: 1 } } else { mean_count(trials) }
}

// Rolls are independent, so their chances of missing multiply.
pub spec fn no_hit(trials: [Trial]) -> Ratio {
  last = trials.last() else return Ratio { top: 1, bottom: 1 }
  no_hit(trials[..trials.size - 1]).times(last.no_hit())
}

pub spec fn Trial.no_hit(self) -> Ratio { @hit().opposite().to_power(@rolls) }

// A roll hits, and gives a stack, if it picks the item and then one of the sizes from 1 up.
pub spec fn Trial.hit(self) -> Ratio {
  (first, last) = (@sizes.first, @sizes.last)
  @chance.times(Ratio { top: last - max(first, 1) + 1, bottom: last - first + 1 })
}

pub spec fn mean_count(trials: [Trial]) -> Ratio {
  last = trials.last() else return Ratio { top: 0, bottom: 1 }
  mean_count(trials[..trials.size - 1]).plus(last.mean())
}

// A stack's mean size is halfway between its first and its last.
pub spec fn Trial.mean(self) -> Ratio {
  @chance.times(Ratio { top: @rolls * (@sizes.first + @sizes.last), bottom: 2 })
}

pub spec fn Trial.is_like(self, other: Trial) -> Bool {
  @rolls == other.rolls and @sizes == other.sizes and @chance.equals(other.chance)
}

// This needn't be in lowest terms.
pub spec data Ratio { top: Int, bottom: Int }

pub spec fn Ratio.equals(self, other: Ratio) -> Bool {
  @bottom > 0 and other.bottom > 0 and @top * other.bottom == other.top * @bottom
}

pub spec fn Ratio.opposite(self) -> Ratio { Ratio { top: @bottom - @top, bottom: @bottom } }

pub spec fn Ratio.plus(self, other: Ratio) -> Ratio {
  Ratio { top: @top * other.bottom + other.top * @bottom, bottom: @bottom * other.bottom }
}

pub spec fn Ratio.times(self, other: Ratio) -> Ratio {
  Ratio { top: @top * other.top, bottom: @bottom * other.bottom }
}

pub spec fn Ratio.to_power(self, exponent: Int) -> Ratio {
  Ratio { top: power(@top, exponent), bottom: power(@bottom, exponent) }
}
