# Notes

## Open questions about the spec
None.

## Rules that must always hold
1. An item drops with exactly the chance that its nested weights imply, and that's the chance that a designer is told.
2. An item with no weight never drops.
3. A draw wastes no random bits, and never uses one twice.
4. An item's sources are all the places where it drops, best first by exact odds.
5. A table that includes itself, or whose fractions grow too large, is refused by name, and no other table is refused for those reasons.
6. Tables with the same odds share their bits.
7. A damaged image, or one with damaged kills, is refused when it's opened, and never crashes the server later.
8. An image from an earlier release still opens and answers as before. The same tables and seed give the same drops in every version, except that text which rule 9 or 14 refuses no longer compiles.
9. Text with an invisible character where README.md rules it out is refused, by the first one's line and code, before any other problem. No other text is refused for that reason.
10. A kill drops each item with exactly the chance and mean count that its rows imply. Those are what a designer is told, and its sources are complete and ranked by them exactly.
11. Adding kills anywhere among the tables changes no table's chances, sources or seeded drops.
12. The server is never handed a stack of 0.
13. Every size in a range is exactly as likely as the others, and that includes 0.
14. No word is ever cut short by a `#` without a refusal.

## Other rules
- A table's rows that name the same item or table add up. A row for one region doesn't replace a general one.
- A table drops nothing where none of its rows has any weight, and so does a roll that reaches it from another table.
- A weight is a whole number below 2^63. A row whose step would take it below 0, or past that, at any of its levels is refused.
- A row's levels have to lie within the world's.
- A name is case-sensitive, and can't be `in` or `at`, start with `@`, or hold a comma.
- A line with a `#` inside a word is refused for that, whatever else is wrong with it. But what follows the `#` counts as a comment in the search for invisible characters.
- Items aren't declared, and one may have a table's name. So `1 gem` drops an item called gem, and only `1 @gem` rolls on the table.
- A loop is refused even if no roll could follow it, because one of its rows has no weight, or its rows apply in different regions.
- Fractions are too large when the lowest common denominator of one table's chances, in some region and at some level, is 2^63 or more. Larger numbers on the way to that answer don't count.
- A helper that nothing uses is still refused for a loop or for large fractions.
- Only the first problem is reported: an invisible character, or else the earliest bad line, or else a loop, or else large fractions. For those, it's a table whose own nested tables all fit.
- A missing `regions` or `levels` line is reported as line 1. It comes after any bad line above the first table or kill, and before the others.
- A row isn't blamed for rolling on a table whose own `table` or `helper` line is bad. Such a line names its second word, up to any `#`.
- A table with the same odds as an earlier one adds only its name and its directory entries.
- Shared odds are stored once, in the way that suits the first table written with them, which needn't be their smallest form. So a table that's just `1 @goblin` can make the image larger above goblin than below it.
- `compile` has no limit on its memory, so a vast world can run out before it's refused.
- `chance`, `sources`, `payout` and `kill_sources` accept "nothing" as an item, and `chances` and `payouts` list it, but `items` doesn't.
- Sources that tie are in the order that their tables were written, then by region, and then by level. Items that tie are in the order that they were first written, after "nothing".
- An item that only kills name is known to tables too, where it has a chance of 0 and no sources. So is one whose only row has 0 rolls.
- A size is only the word just after a kill's target. So `1 x5` drops an item called x5, and `1 gold in crypt x5` is accepted if there's a region called x5.
- A roll whose size is 0 isn't a drop. So `1 bone x0-2` gives bone a chance of 2/3 and a mean of 1, and "nothing" a chance of 1/3.
- A helper takes room in the image as a table does, once, if a kill has at least one roll on it.
- A whole number prints as a fraction, as in `1/1 (mean 175/1)`, which is how a sure chance from a table prints.
