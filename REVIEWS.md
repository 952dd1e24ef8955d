# Reviews
Each review describes the commit that it names. Bugs 1 to 3 have since been fixed, along with the `#` within a word, the slow sources and the slow rows for many levels.

## 2027-01-08, at e7d1f7f
No wrong chance, drop or ranking was found, and no panic. There are two bugs: a slow compile, and a minor one in which problem is reported.

### What was tried
All of it went through a program that imports the package.
- About 10,000 random worlds were compared with an independent model in exact fractions: chances, sources, payouts and their floats, refusals for large fractions, and each draw's items and flips. They had many ties, weights up to 2^63 - 1, 70 regions, levels up to 65,535, sizes from 0, and long runs of ones for deep draws. All agreed.
- About 90 odd texts, at the edges of weights, levels, sizes, rolls and names, and one world pasted into another.
- 33,000 forged images with a right checksum, of which 7,000 opened and were queried. None panicked or hung. Images that were cut short or doubled were refused.
- Images from three earlier releases, in versions 1 to 3, give the same answers. One core gives the same bytes as four. A bag that's read after its image is replaced doesn't compile.
- About 20 large worlds were timed, once each, on four cores.

### Bugs
**1. A table with rows of its own for each of many regions takes minutes to compile.** This Python prints a 2.4 MB world, with one world-drop table that has 30 items for each of 4,000 zones:
```python
n = 4000
print("regions", *(f"r{r}" for r in range(n)))
print("levels 1-100\ntable t\n1+1/level gold")
for r in range(n):
    for j in range(30): print(f"{j + 1} i{r}_{j} in r{r}")
```
It should take about a second. Only 31 rows apply in any place, and the same odds, written as 4,000 tables in one region, compile in 0.8 s to an image of the same size, 14.6 MB. `compile` took 172 s. With 500, 1,000 and 2,000 regions it took 2, 10 and 41 s, so it only hurts a world with a great many. README.md gives no such limit or warning.

**2. A bad `table`, `helper` or `kill` line is reported ahead of an earlier bad row.**
```text
regions meadow crypt
levels 1-60
table t
one gem
table u
1 gem
table u
1 gem
```
This should be refused at line 4, since NOTES.md says "Only the first problem is reported". It gave `line 7: there's already a table 'u'`. Likewise, `kill k`, `1 gold x0` and `kill k` after that header gave line 5 and not line 4. The problem that's named is a real one, so the harm is small.

### For the owner to decide
These follow README.md and NOTES.md, but could hurt a user.
- **Some invisible characters still change a row without warning.** With U+061C (the Arabic mark of direction), U+034F, U+180E, U+3164, U+FE0F or U+200D after it, `6 nothing` drops an item that looks like "nothing". With U+061C or U+200C before its `@`, `1 @t` drops an item that looks like "@t". The marks of direction U+200E and U+200F are refused.
- **A typo makes a new item, since items aren't declared.** `1 gem` beside `table gem`, `6 Nothing`, and a kill's `1 x0-2` with its item left out all compile, and drop `gem`, `Nothing` and `x0-2`.
- **A `#` within a word starts a comment.** `1 potion#2 in meadow` drops `potion` in every region.
- **Nothing limits a list of payouts.** `payouts` for `1000 @p x0-1000000000`, where p has 100,000 items, took 21 s and 2.8 GB. That matters if a live server answers designers.
- **Large weights cost more for the same odds.** Multiplying the weights of 3,000 tables by 1,000,000 took `compile` from 0.9 s to 11 s, and the image from 348 MB to 697 MB.

## 2027-01-08, second review, at 55760ee
This looked where the first review didn't. It found no wrong answer and no panic, and one more bug, which is a slow refusal. The code hasn't changed, so the two bugs above are still open.

### What was tried
All of it went through programs that import the package, and times are from single runs on four cores.
- 3,000 random graphs of tables, of which 1,058 had loops. Just those were refused, and each refusal named a true loop, in order.
- 692 tables of 2 to 131,073 items, at every width below 140 and around each power of two. Their chances, draws and flips agreed with an independent exact model, even for very deep draws.
- 1,500 nested tables were written again as flat ones, with their rows split, scaled and shuffled. Each copy added only its name and directory entries.
- A 3.1 GB image agreed with the model on chances and draws from 40 tables spread through it, and on one item's 368,000 sources, among both tables and kills.
- Eight tasks compiled and searched at once, one ran past its deadline, and seven were stopped midway by a CPU limit. No answer changed, then or afterward. README.md's `SecureBits` gave the expected counts, even past a deadline.
- README.md's first example prints the same with `compile` in a constant, and as a release. `stet prove deps` passes there.

### Bugs
**3. Refusing a table that rolls on many others takes minutes.** This Python prints a 166 KB world, in which 3,000 monsters each have a rare drop from one pool, and `any` gives the loot of a random monster:
```python
n = 3000
print("regions r\nlevels 1-60\nhelper pool")
for i in range(5000): print(f"1 i{i}")
for m in range(n): print(f"table m{m}\n{10000 + m} nothing\n1 @pool")
print("table any")
for m in range(n): print(f"1 @m{m}")
```
`any` should be refused for its fractions in about a second. The world compiles in 0.1 s without it, and is refused in 0.1 s with just its first ten rows. README.md also lists "refusals take no undue time" as tested. `compile` gave the right refusal after 133 s. With 750 and 1,500 monsters it took 13 and 42 s. Smaller numbers are slow too: 3,000 monsters with random weights up to 1,000, and a pool of 1,000 items, took 10 s, against 0.03 s without `any`.

### For the owner to decide
- **Editing one table can change another's seeded drops.** Put `helper unused` and `0 shield` above a goblin that has `1 sword` and `1 shield`, and the same flips give a shield wherever they gave a sword. Its odds are the same, but a saved replay breaks, and README.md doesn't warn of it.
- **Finding sources is 40 to 100 times slower once plain tables have 17 items.** Take 3,000 tables that each pick their items from 10,000, with one kill each, in 24 regions. With 16 items a table, asking about every item took 0.08 s by `sources` and 0.5 s by `kill_sources`. With 17 it took 3 s and 51 s. One call is still within README.md's times, so it matters for a job such as exporting a wiki.
- **A small text can take gigabytes, and more than README.md says.** An unused helper with `1+1/level gold` and 2,000 other items, over 65,535 levels, took 4.0 GB to give an 11 KB image. README.md's figures come to 2.6 GB at most.
- **Rows for each of many levels slow `compile` as bug 1's regions do.** One table with 30 rows for each level took 0.7, 2.5 and 9.4 s for 2,500, 5,000 and 10,000 levels.
- **Two spellings of an accent split an item's sources,** as README.md allows. With `épée` written both ways in two tables, `sources` lists only one of them.
