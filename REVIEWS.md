# Reviews

## 2027-01-06, at b1ce3fd
I found no wrong ranking, no crash, and no damage that got past the checksums. I found four bugs in `build`. The first two lose an index with no warning, and both need a symbolic link.

### Bugs, worst first
**1. If a link at INDEX is pointed elsewhere during a build, `--backup` overwrites one index and keeps another.**

    fragrance build spring --formulas 1000
    fragrance build autumn --formulas 2000
    ln -s spring cur
    fragrance build cur --formulas 100000000 --seed 2 --backup &
    sleep 1; ln -sfn autumn cur; wait

- Right: whichever index is replaced is at cur.old, or the build exits with 3 and replaces none. NOTES.md says that a build replaces the file that the link leads to, "and `--backup` keeps a copy of that file".
- Seen, in 2 runs of 2: it prints "Kept the previous index as cur.old." and exits with 0. `check` then counts 100,000,000 formulas in spring, and 2,000 in both autumn and cur.old. The index of 1,000 is gone.

**2. Two builds with `--backup` don't take turns if one reaches the index by a link in another folder.**

    mkdir store desk
    fragrance build store/i
    ln -s ../store/i desk/i
    fragrance build desk/i --formulas 10000001 --seed 2 --backup &
    fragrance build store/i --formulas 10000002 --seed 3 --backup; wait

- Right: one new index is at store/i, and the other is in one of the two backups. NOTES.md says that they "take turns to finish, so the later one keeps the earlier one's index".
- Seen, in 4 runs of 6: both exit with 0. store/i has 10,000,001 formulas, and store/i.old and desk/i.old both have the original 10,000,000. The index of 10,000,002 is nowhere. With a link in each of two folders, and new indexes of 1,000 and 2,000 formulas, one was lost in 5 runs of 5.

**3. If a build is stopped while another of the same index is running, later builds don't clear its partial file.**

    fragrance build i --formulas 100000000 &
    sleep 0.3; timeout -s INT 1 fragrance build i --formulas 300000000; wait
    fragrance build i --formulas 1000; ls -lA

- Right: only i is left. NOTES.md says of a partial file that "the next build of that index clears it away".
- Seen: a hidden file of 274 MB, `.i.af63e44c8601fa24-2.saving~`, is still there. After three builds were killed together, two such files outlasted both a plain build and one with `--backup`.

**4. The "Kept" line names a file that doesn't exist, if INDEX isn't UTF-8.** Nothing is lost.

    p=$(printf '\351t\351.idx')    # "été.idx" in Latin-1
    fragrance build "$p" --formulas 10
    fragrance build "$p" --formulas 10 --backup | od -c

- Right: the line has `\351t\351.idx.old`. The ticket asks for "the path as I gave it, with `.old` added".
- Seen: the backup has that name, but the line has the four bytes `\364\217\273\251` for each `\351`.

### For the owner to decide
README.md, NOTES.md or the ticket allows each of these, or can be read to. I tried them all, and each could hurt.
- **A wrong index with right checksums misleads `find`.** In an index of 20,000 formulas, I lowered the ceilings of the 12 boldest tiers and mended the checksums. `find rose --top 1` gave formula 4944 (236) in place of 19490 (252), and exited with 0. `check` refused the file. Is that enough for "a damaged index is refused before it can mislead"?
- **A build can exit with 3 after it has replaced the index.** It does if its summary can't be written, as with `> /dev/full`, or if the last sync fails. Rule 6 says that a failed build leaves the old index, so a user may just run it again. With `--backup`, that second run replaces the only copy of the original.
- **A damaged index replaces a sound backup.** With INDEX cut short and INDEX.old sound, `build INDEX --backup` leaves the cut file at INDEX.old, and gives no warning.
- **A build without `--backup` can overwrite INDEX.old.** It does if the user went back by `ln -s INDEX.old INDEX`. With `--backup`, that's refused.
- **A build without `--backup` is lost if it lands while one with it is finishing.** Both exit with 0. Through a link, that lasts as long as the copy, which is about 0.2 s for ten million formulas.
- **A build replaces any file,** even a text file that was named by mistake.

### What I tried that held
- **Rankings.** I compared every printed cell with a separate program that scores every formula. That covered 3,000 random wish lists on ten indexes of 0 to 10,000,000 formulas, and 300 on an index of format 1 that the first version built. They had 1 to 160 wishes, weights from 1 to 10^12, many ties, conditions at 0, 1, 254 and 255, `--all`, and `--top` from 1 to 40,000. `show` agreed too.
- **Odd text.** Wish lists with stray commas and signs, unfinished conditions, control characters and bytes that aren't UTF-8. Paths with spaces, a line feed, `..` after a link, and names of up to 255 bytes.
- **Damage.** About 500 files of each format, with a flipped bit, a zeroed or misplaced page, a cut or extra bytes. `check` refused them all, and the other commands either refused or gave the same answer.
- **Files.** Hard links, dangling and looping links, pipes, and `build` piped into `check`. A kill and a disk error at each sync, link, rename and removal of a build with `--backup` never lost the old index. Each of 762 searches during 100 rebuilds gave one index's answer. 24 builds with `--backup` at once, by one path, all succeeded.
- **Size.** `--top 10000000` took 6 s and 1.3 GB. Building 4,294,967,295 formulas into /dev/null took 150 s.

I didn't search an index of that size, since its 97 GB didn't fit on the disk. Nor did I try file permissions, since I ran as root.

## 2027-01-06, a second review, at 47a2f3d
I looked where the first review didn't, and again found no wrong ranking and no crash. I found four more bugs, all in `build --backup`, and numbered them on from those above. Only bug 5 loses data. The code hasn't changed, so bugs 1 to 4 are still open.

### Bugs, worst first
**5. If the index's folder is renamed during a build, and another takes its name, `--backup` replaces the index and doesn't keep it.** It's like bug 1, but it needs no link, so the warning in README.md doesn't cover it.

    mkdir work
    fragrance build work/i --formulas 1000
    fragrance build work/i --formulas 100000000 --seed 2 --backup &
    sleep 1; mv work archive; mkdir work; wait

- Right: the index of 1,000 is still at archive/i, or is kept as a backup. The ticket's purpose is that a rebuild with `--backup` leaves "a way back".
- Seen, in 4 runs of 4: it exits with 0, with no warning and no "Kept" line. archive/i has 100,000,000 formulas, work is empty, and there's no i.old anywhere.
- If the folder that takes the name has its own i and i.old, two indexes are lost (3 runs of 3). archive/i is replaced as above, and the other folder's i.old is replaced by its i, which was never rebuilt. It prints "Kept the previous index as work/i.old." The same happens to `cur/i` if cur is a link to a folder, and is pointed at another.

**6. A build with `--backup` never ends if it's run under a lock on its folder.** That's a usual way to keep scheduled jobs from overlapping.

    fragrance build i --formulas 1000
    flock . fragrance build i --formulas 2000 --backup

- Right: it builds in a few milliseconds, as it does without `--backup`, or exits with 3. NOTES.md has it wait only for another build, and there's none.
- Seen: it was still waiting when I stopped it after 150 s. All that it printed was "waiting for the lock on ./: end the run that has it…", with advice about WASI. The old index was unharmed.
- It also waits under `flock -s`, and when there's nothing at INDEX, where the ticket says that "the build goes ahead as usual". A lock on a separate file works.

**7. `--backup` fails in a folder that can be written but not listed, even with nothing to keep.** Run this without root's power to override permissions.

    mkdir -m 333 d
    fragrance build d/new --formulas 10 --backup

- Right: it builds d/new, as it does without `--backup`. The ticket says "If there's nothing at INDEX yet, the build goes ahead as usual".
- Seen: it prints `"d/": access is denied`, exits with 3 and saves no index.

**8. If a link at INDEX leads through a link at INDEX.old, a build succeeds and leaves INDEX unusable.** It's an unlikely layout, and nothing is lost.

    mkdir store
    fragrance build store/x --formulas 1000
    ln -s store i.old; ln -s i.old/x i
    fragrance build i --formulas 2000 --backup
    fragrance check i

- Right: i is the new index, or the build is refused, as it is when i leads straight to i.old. The ticket has the new index built "in its place".
- Seen: the build exits with 0, and `check` then prints `"i": it isn't a folder` and exits with 3. The new index is at store/x, and the old one at i.old.

### For the owner to decide
- **`rose, no musk and amber` ranks by amber.** Its best formula has amber at 244. NOTES.md says that this is meant, but a perfumer who wanted neither gets the opposite, with no warning. In the same way, `must have oud and tar` doesn't require tar, and `plenty of rose and iris` gives iris a weight of 1.
- **`--backup` replaces a read-only INDEX.old.** The ticket says that an earlier one is replaced. But `chmod 444` protects INDEX from every build, and INDEX.old from `build INDEX.old`, so a user may trust it here too.

### What I tried that held
- **Other processors.** The index and the whole output, but for the time, were the same with AVX-512, with only AVX2, and in a copy that was made to see no AVX, with `STET_CORES` from 1 to 64. That covered 640 wish lists on 16 indexes, with seeds from the whole 64-bit range and sizes at the edges of batches and rounds. The rankings, and the counts that `ingredients` gives, matched a separate program that generates and scores every formula.
- **Numbers past 2^31.** An index of 2,300,000,000 formulas (52 GB) took 73 s to build and 28 s to check. The top 200 for eight wish lists, and `ingredients`, matched that program, and `show` agreed for each winner past 2^31. The slowest search took 6 s.
- **The report of blocks.** For 40 wish lists, I spoiled each named ingredient's blocks one at a time, and mended the checksums (14,327 files). In all 118 rows, the number of spoiled blocks that `find` didn't notice was exactly its "never unpacked", and none of those changed the answer.
- **A file overwritten in place.** Of 2,460 commands that ran while `cp` and `dd` wrote one index over another, each refused the file or gave the answer of one of the two.
- **Failing reads and writes.** About 200 runs with a read that failed or met an early end all exited with 3 or 1, and printed no answer. A full disk at each write or copy of a build with `--backup`, or a limit on file size, left INDEX and INDEX.old as they were, and no partial file.
- **Permissions.** A read-only index or folder is refused, and a private index and its backup stay private.
- **Backups.** Through a chain of links, through a link to another disk, of INDEX.old itself, of 16 indexes in one folder at once, by two first builds at once, and with INDEX moved away during the build.
- **The command line and the output.** About 50 odd options and paths, a table of 4.8 GB, and a slow reader on a pipe that doesn't block.

I didn't try format 1 again, a processor other than x86-64, or a network disk. The largest index that's allowed still hasn't been searched, since it doesn't fit on the disk.
