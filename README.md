# loot
Compiles nested treasure tables into Knuth-Yao trees, which draw items with exact odds from few random bits.
