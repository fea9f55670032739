# Notes

## Open questions about the spec
None.

## Rules that must always hold
1. I get exactly the ranking that scoring every formula, and striking out those that break a condition, would give. A tie goes to the earlier formula.
2. No block's ceiling is lower than a strength inside it, and no tier's is lower than the boldness of a formula inside it.
3. A truncated or damaged index never gives me a wrong answer, or a crash. It never gets a formula past a condition, or hides one that meets them all. It's refused before anything is printed.
4. Each contribution that I'm shown is my weight times that ingredient's strength in the formula, and they add up to its score.
5. A block that's reported as never unpacked really wasn't, for a wish or for a condition.
6. A build that exits with an error has left the index that I had, unless the error says that it was replaced. With `--backup` too, that index stays at INDEX until the new one is complete, so an interrupted build leaves one or the other.
7. An index that an earlier version saved still gives me the same answers, and takes conditions too.
8. A condition never changes a formula's score.
9. If a build with `--backup` replaces an index, the file that it keeps is that index, byte for byte. README.md gives the one limit, which is a file that arrives at the last instant.
10. The new index is the same with `--backup` as without it.
11. An ingredient that's joined to a condition by `and`, with no amount or weight, is never taken as a wish.
12. A build changes only the index, its backup and its own hidden files. No other command changes a file.
13. If I may build an index and write its backup, nothing that another user's finished build left behind stops me. README.md gives the one limit, which is a lock file that I've been kept from reading.
14. Two builds with `--backup` of one index take turns, whoever runs them and by whichever paths, so the later one keeps the earlier one's index.

## Other rules
- A search doesn't have to notice damage that can't affect it. Every command checks the file's size, its header, its directory and every other part that it uses. `find` uses the lists of the ingredients that wishes or conditions name, in the segments that could hold a winner, and `show` uses the lists in its formula's segment. Damage elsewhere can't change their answers, and is refused by the first command that uses that part, and by `check`. In an index of format 1, `find` checks each named ingredient's whole list, and `show` checks every list.
- A search doesn't have to notice an index that's wrong under right checksums, which only a forger or a faulty build could make. `find` trusts the ceilings of the blocks and tiers that it skips, that no formula is in two segments, and that the directory doesn't count too many blocks. If one of those is false, it can miss a winner, list a formula twice or report blocks that don't exist, and still exit with 0. `check` verifies all of them.
- A search of an index in format 1 gives the same answers, but doesn't have to skip blocks.
- A formula with none of the wishes is ranked, if it meets the conditions. It scores 0, and so appears only when too few others qualify.
- Formulas are numbered from 1. With the same seed, a smaller collection is the start of a larger one.
- An index holds at most 4,294,967,295 formulas, since their numbers have 32 bits. It takes about 23 bytes a formula on disk.
- If the disk fails as the new index is renamed, and again when the build looks to see whether that worked, the error says to assume that the index was replaced.
- A build into /dev/null makes the index and keeps none of it.
- A build that's killed can leave a hidden, partial file beside the index. The next build of that index clears it away. If it was a partial backup, the next build that keeps one in the same way, by a hard link or by a copy, does. One that the next user may not remove stays, and doesn't stop them.
- An earlier INDEX.old is replaced only once the new index is complete. If a build fails or is killed between that and its last step, INDEX and INDEX.old are both the index that I had.
- If the file at INDEX can't be kept, the build exits with 3 and leaves it there. That's so if INDEX.old is a folder, a pipe or a device, or a file that I may not replace. A read-only index is refused with `--backup`, as it is without.
- If INDEX is a symbolic link, a build replaces the file that it leads to, and `--backup` keeps a copy of that file beside the link. That's refused if INDEX.old leads to the same place. Any other link at INDEX.old is replaced, and what it led to is left alone.
- Builds with `--backup` of different indexes also take turns to finish, if the files that they replace are in one folder. A build without it never waits, so its index isn't kept if it lands at the other's last instant.
- In a folder of mode 1777, a build with `--backup` also waits for a turn as it starts. An index that has a second hard link there is refused with 3, so a build without `--backup` is refused if it starts while another is keeping that index. So is any build after one was killed at that step, until the second name, .partial-backup-N or INDEX.old, is removed.
- A lock file is made before any formula is, with mode 644 if the disk allows, and its permissions are never changed again. Any of them can be removed while no build is running. A build that's killed or fails as it makes one can leave an empty draft, which the next build to make that lock clears away, if it may.
- A weight is at most 1,000,000,000,000, so that every score fits in 64 bits.
- A wish list can be in any letter case. It's refused if it wishes for an ingredient twice, or names one that the index doesn't have.
- A comma or `and` can't come inside a condition, just as it can't follow an amount. So `no, musk` is unfinished.
- A condition that every strength meets, such as `at least 0 rose`, still counts as one. It gets its column, and the line that says how few formulas qualify. So do those that `--all` adds.
- The report of blocks has a row for each ingredient that's named: the wishes, and then the others in the order first named. A block that's unpacked for both a wish and a condition counts once, and one that was never read counts as never unpacked. The shares are rounded down, and the report is the same on any number of cores.
