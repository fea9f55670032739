# Notes

## Open questions about the spec
None.

## Rules that must always hold
1. I get exactly the ranking that scoring every formula, and striking out those that break a condition, would give. A tie goes to the earlier formula.
2. A formula's score is the sum of the contributions that I'm shown, and each is my weight times that ingredient's strength. A condition never changes it.
3. An ingredient that's joined to a condition by `and`, with no amount or weight, is never taken as a wish.
4. No block's ceiling is lower than a strength inside it, and no tier's is lower than the boldness of a formula inside it.
5. A block that's reported as never unpacked really wasn't, for a wish or for a condition.
6. A truncated or damaged index never gives me a wrong answer, with or without conditions, or a crash. It's refused before anything is printed.
7. An index that an earlier version saved gives me the same answers as a new one, with or without conditions.
8. A build changes only the index, its backup and its own hidden files. No other command changes a file.
9. The index that I had stays at INDEX until the new one is complete, so an interrupted build leaves one or the other. A build that exits with an error has left the one that I had, unless the error says that it was replaced.
10. A build with `--backup` keeps the index that it replaces, byte for byte, and makes the same new one as any other build. Two of them take turns, whoever runs them and by whichever paths, so the later one keeps the earlier one's index. The one exception is a file that arrives at the last instant (see Backups).
11. If I may build an index and write its backup, nothing that another user's finished build left behind stops me. The two exceptions are a lock file that I've been kept from reading, and a second name for the index in a folder of mode 1777 (see Taking turns and Builds).

## Other rules

### Formulas and searches
- Formulas are numbered from 1. With the same seed, a smaller collection is the start of a larger one.
- An index holds at most 4,294,967,295 formulas, since their numbers have 32 bits. It takes about 23 bytes a formula on disk.
- A weight is at most 1,000,000,000,000, so that every score fits in 64 bits.
- A wish list can be in any letter case. It's refused if it wishes for an ingredient twice, or names one that the index doesn't have.
- A comma or `and` can't come inside a condition, or after an amount. So `no, musk` is unfinished.
- A condition that every strength meets, such as `at least 0 rose`, still counts as one. It gets its column, and the line that says how few formulas qualify. So do those that `--all` adds.
- A formula with none of the wishes is ranked, if it meets the conditions. It scores 0, and so appears only when too few others qualify.
- The report of blocks has the wishes first, and then the other ingredients in the order first named. A block that's unpacked for both a wish and a condition counts once, and one that was never read counts as never unpacked. The shares are rounded down, and the report is the same on any number of cores.

### Damage
- A command doesn't have to notice damage that can't change its answer. Each checks the file's size, its header, its directory and every other part that it uses. `find` uses the lists of the ingredients that are named, in the segments that could hold a winner, and `show` uses the lists in its formula's segment. In an index of format 1, `find` checks each named ingredient's whole list, and `show` checks every list.
- `find` trusts the ceilings of the blocks and tiers that it skips, that no formula is in two segments, and that the directory doesn't count too many blocks. Only a forger or a faulty build could make one of those false under right checksums. `find` can then miss a winner, list a formula twice or report blocks that don't exist, and still exit with 0. `check` verifies all of them.

### Builds
- A build into /dev/null makes the index and keeps none of it.
- A read-only index is refused. So is a folder, a pipe or any other device, which is never moved.
- If INDEX is a symbolic link, a build replaces the file that it leads to.
- If only its summary can't be written, a build exits with 0, and says on standard error that the index was saved.
- If the disk fails once the new index is in place, the error says that the index was replaced. If it fails as the new index is renamed, and again when the build looks to see whether that worked, the error says to assume that the index was replaced.
- A build that's killed can leave a hidden, partial file. The next build of that index usually clears it away, or for a partial backup, the next that keeps one in the same way, by a hard link or by a copy. One that the next user may not remove stays.
- A build that's stopped while another of the same index runs can leave a partial file that later builds don't clear.
- In a folder of mode 1777, an index that has a second name is refused with 3 until that name is removed. It has one for a moment as it's kept, so a build without `--backup` that starts then is refused. A build that's killed or fails at that step can leave the name, which is .partial-backup-N or INDEX.old.

### Backups
- Keeping a file copies nothing, unless INDEX is a symbolic link, the disk has no hard links, or another user's partial backup is in the way.
- An earlier INDEX.old is replaced only once the new index is complete. If a build fails or is killed between that and its last step, INDEX and INDEX.old are both the index that I had.
- If the file at INDEX can't be kept, the build exits with 3 and leaves it there. That's so if INDEX.old is a folder, a pipe or a device, or if the folder doesn't let me replace it.
- `--backup` replaces a read-only INDEX.old, and a plain build through a link to INDEX.old overwrites that backup. Otherwise a plain build leaves INDEX.old alone.
- If INDEX is a symbolic link, the backup is a copy beside the link. That's refused if INDEX.old leads to the same place. Any other link at INDEX.old is replaced, and the backup isn't written through it.
- If INDEX is a link that leads through a link at INDEX.old, `--backup` leaves it broken.
- If INDEX comes to lead elsewhere during the build, because a folder was renamed or a link was changed, the build exits with 3 and changes no index or backup. If it has begun to keep the file by then, or has none to keep, it finishes in the folders where it started. So the backup may be under a folder's new name.
- If another file is put at INDEX during the build, that's the one that's kept. The build looks for the last time just before it renames the new index into place, and a file that arrives between those two steps is replaced without being kept.
- The "Kept" line misspells a path that isn't UTF-8.

### Taking turns
- Builds with `--backup` of different indexes also take turns to finish, if the files that they replace are in one folder. In a folder of mode 1777, they wait for a turn as they start too. A build without `--backup` never waits.
- A build waits for no lock on a folder, an index or a backup, so `flock . fragrance build …` can keep scheduled jobs apart. But anyone who can read a lock file can hold it, and so keep builds waiting.
- The first lock file is .fragrance-lock-1, and in a shared folder each user may add one more. If a later `chmod` or an access list keeps me from reading one, my build exits with 3 before it makes any formula. Its owner can put that right with `chmod a+r`.
- Earlier versions locked .fragrance-lock, which never stops a build now. A build takes turns with one of those versions only if that file is already there and it may read it.
- A lock file is made before any formula is, with mode 644 if the disk allows, and its permissions are never changed again. Any of them can be removed while no build is running. A build that's killed or fails as it makes one can leave an empty draft, which the next build to make that lock clears away, if it may.
