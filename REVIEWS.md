# Reviews

## 2027-01-08, at e7d1f7f
No wrong chance, drop or ranking was found, and no panic. There are two bugs: a slow compile, and a minor one in which problem is reported.

### What was tried
All of it went through a program that imports the package.
- About 10,000 random worlds were compared with an independent model in exact fractions: chances, sources, payouts and their floats, refusals for large fractions, and each draw's items and flips. They had many ties, weights up to 2^63 - 1, 70 regions, levels up to 65,535, sizes from 0, and long runs of ones for deep draws. All agreed.
- About 90 odd texts, at the edges of weights, levels, sizes, rolls and names, and one world pasted into another.
- 33,000 forged images with a right checksum, of which 7,000 opened and were queried. None panicked or hung. Images that were cut short or doubled were refused.
- Images from three earlier releases, in versions 1 to 3, give the same answers. One core gives the same bytes as four. A bag that's read after its image is replaced doesn't compile.
- About 20 large worlds were timed, once each, on four cores.

### Bugs
**1. A table with rows of its own for each of many regions takes minutes to compile.** This Python prints a 2.4 MB world, with one world-drop table that has 30 items for each of 4,000 zones:
```python
n = 4000
print("regions", *(f"r{r}" for r in range(n)))
print("levels 1-100\ntable t\n1+1/level gold")
for r in range(n):
    for j in range(30): print(f"{j + 1} i{r}_{j} in r{r}")
```
It should take about a second. Only 31 rows apply in any place, and the same odds, written as 4,000 tables in one region, compile in 0.8 s to an image of the same size, 14.6 MB. `compile` took 172 s. With 500, 1,000 and 2,000 regions it took 2, 10 and 41 s, so it only hurts a world with a great many. README.md gives no such limit or warning.

**2. A bad `table`, `helper` or `kill` line is reported ahead of an earlier bad row.**
```text
regions meadow crypt
levels 1-60
table t
one gem
table u
1 gem
table u
1 gem
```
This should be refused at line 4, since NOTES.md says "Only the first problem is reported". It gave `line 7: there's already a table 'u'`. Likewise, `kill k`, `1 gold x0` and `kill k` after that header gave line 5 and not line 4. The problem that's named is a real one, so the harm is small.

### For the owner to decide
These follow README.md and NOTES.md, but could hurt a user.
- **Some invisible characters still change a row without warning.** With U+061C (the Arabic mark of direction), U+034F, U+180E, U+3164, U+FE0F or U+200D after it, `6 nothing` drops an item that looks like "nothing". With U+061C or U+200C before its `@`, `1 @t` drops an item that looks like "@t". The marks of direction U+200E and U+200F are refused.
- **A typo makes a new item, since items aren't declared.** `1 gem` beside `table gem`, `6 Nothing`, and a kill's `1 x0-2` with its item left out all compile, and drop `gem`, `Nothing` and `x0-2`.
- **A `#` within a word starts a comment.** `1 potion#2 in meadow` drops `potion` in every region.
- **Nothing limits a list of payouts.** `payouts` for `1000 @p x0-1000000000`, where p has 100,000 items, took 21 s and 2.8 GB. That matters if a live server answers designers.
- **Large weights cost more for the same odds.** Multiplying the weights of 3,000 tables by 1,000,000 took `compile` from 0.9 s to 11 s, and the image from 348 MB to 697 MB.
