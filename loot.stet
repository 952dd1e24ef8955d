// Compiles nested treasure tables into Knuth-Yao trees, which draw items with exact odds.

pub module

import ./src/chance

pub type Chance = chance.Chance
