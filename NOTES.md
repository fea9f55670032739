# Notes

## Open questions about the spec
- **Does a search have to notice damage that can't affect it?** We take "refused before it can mislead" to mean no. Every command checks the file's size, its header, its directory and every other part that it uses. `find` uses the wished-for lists in the segments that could hold a winner, and `show` uses the lists in its formula's segment. Damage elsewhere can't change their answers, and is refused by the first command that uses that part, and by `check`. In an index of format 1, `find` checks each wished-for ingredient's whole list, and `show` checks every list.
- **Does a search have to notice an index that's wrong under right checksums?** We take damage to mean no, since only a forger or a faulty build could make one. `find` trusts the ceilings of the blocks and tiers that it skips, that no formula is in two segments, and that the directory doesn't count too many blocks. If one of those is false, it can miss a winner, list a formula twice or report blocks that don't exist, and still exit with 0. `check` verifies all of them. For `find` to do so too, it would have to read the whole index, which takes about 60 ms in place of 1.
- **Does a search of an index in format 1 have to skip blocks?** We take it that the same answers are enough, since building again takes under a second. For the spec's wish list it unpacks every block, where the version that saved it left most of them packed.
- **Is a formula with none of the wishes ranked?** We take "exactly what scoring every formula would give" to mean yes. It scores 0, and so appears only when too few formulas have any of the wishes.

## Rules that must always hold
1. I get exactly the ranking that scoring every formula would give, and a tie goes to the earlier formula.
2. No block's ceiling is lower than a strength inside it, and no tier's is lower than the boldness of a formula inside it.
3. A truncated or damaged index never gives me a wrong answer, or a crash. It's refused before anything is printed.
4. Each contribution that I'm shown is my weight times that ingredient's strength in the formula, and they add up to its score.
5. A block that's reported as never unpacked really wasn't.
6. A build that fails or is interrupted leaves the index that I had.
7. An index that an earlier version saved still gives me the same answers.

## Other rules
- Formulas are numbered from 1. With the same seed, a smaller collection is the start of a larger one.
- An index holds at most 4,294,967,295 formulas, since their numbers have 32 bits. It takes about 23 bytes a formula on disk.
- A build into /dev/null makes the index and keeps none of it.
- A build that's killed can leave a hidden, partial file beside the index. The next build of that index clears it away.
- A weight is at most 1,000,000,000,000, so that every score fits in 64 bits.
- A wish list can be in any letter case. It's refused if it names an ingredient twice, or one that the index doesn't have.
- The report of blocks counts only those of the wished-for ingredients, and its shares are rounded down. A block that was never read counts as never unpacked. The report is the same on any number of cores.
