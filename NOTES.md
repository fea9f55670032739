# Notes

## Open questions about the spec
- **Does a search have to notice damage that can't affect it?** We take "refused before it can mislead" to mean no. Every command checks the file's size, its header, its directory and the whole of each posting list that it reads. Damage in another ingredient's list is refused by the first command that reads that list, and by `check`.
- **Is a formula with none of the wishes ranked?** We take "exactly what scoring every formula would give" to mean yes. It scores 0, and so appears only when too few formulas have any of the wishes.

## Rules that must always hold
1. I get exactly the ranking that scoring every formula would give, and a tie goes to the earlier formula.
2. No block's ceiling is lower than a strength inside it.
3. A truncated or damaged index never gives me a wrong answer, or a crash. It's refused before anything is printed.
4. Each contribution that I'm shown is my weight times that ingredient's strength in the formula, and they add up to its score.
5. A block that's reported as never unpacked really wasn't.
6. A build that fails or is interrupted leaves the index that I had.

## Other rules
- Formulas are numbered from 1. With the same seed, a smaller collection is the start of a larger one.
- An index holds at most 4,294,967,295 formulas, since their numbers have 32 bits. A build keeps the whole index in memory, at about 22 bytes a formula.
- A weight is at most 1,000,000,000,000, so that every score fits in 64 bits.
- A wish list can be in any letter case. It's refused if it names an ingredient twice, or one that the index doesn't have.
- The report of blocks counts only those of the wished-for ingredients, and its shares are rounded down.
