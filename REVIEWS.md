# Reviews

## 2027-01-07, of 8d8d9ef

### Bug: a withdrawal that names two stretches of hours takes only the second, and says `withdrawn`

    historian create mill
    historian load mill <<END
    7,2027-01-06T08:00:00Z,41.9,104
    7,2027-01-06T10:00:00Z,6.4,104
    7,2027-01-06T12:00:00Z,43,104
    END
    historian withdraw mill --since 2027-01-06T07:00:00Z --until 2027-01-06T09:00:00Z \
                            --since 2027-01-06T11:00:00Z --until 2027-01-06T13:00:00Z
    historian read mill

- **The right answer** is to take both the 08:00 and the 12:00 scan, or else to exit with 2 and
  change nothing. By rule 10, a withdrawal takes the readings that it names. A repeated `--only`
  takes both sensors, so an engineer whose sensor failed twice could well write this.
- **The program** prints `withdrawn`, warns of nothing and exits with 0. The read still shows the
  faulty 41.9 at 08:00.
- It can also take too much, for good. `withdraw mill 7 --until A --until B`, a slip for
  `--since A --until B`, succeeds and takes the reel's scans before A too.

### For the owner to decide

README.md or NOTES.md names each of these. All behave as described, and could hurt a user.
1. **Loading an old export again brings withdrawn readings back,** with no warning. Load a file,
   withdraw its reel and load the same file, and the faulty values are read again. Retrying a load
   that was cut short would do the same, if a withdrawal came in between.
2. **A damaged run with no good copy blocks its range for good.** Even after that whole range is
   withdrawn, a read of it and a full `compact` exit with 3. That includes sound scans that were
   loaded there later. The only way back is a backup of the whole folder.
3. **Restoring an older manifest alone brings withdrawn readings back.** The read exits with 0.
4. **The numbers of `--count` are lost** if a run is damaged, or the command is killed after
   `withdrawn`. After such a kill, the same command reports 0 and 0, just as a mistyped year does.
5. **A writer deletes a user's file with a name like `20270106.run`** from the store's folder, and
   says nothing.
6. **Memory and disk can grow.** With a run damaged at level 0, catching up on three million
   scattered scans took 650 MB. With one read stalled, three compactions grew a store from 72 MB to
   287 MB.

Neither file names these. Each needs an unusual setup, so they aren't counted as bugs.

7. **With a small `--run-size`, loads get slower as the store grows,** and the size can't be changed
   later. Five million scans in time order took 5 s by default, and 95 s with `--run-size 1000`: 7 s
   for the first million, and 29 s for the fifth. With `--run-size 100`, 520,000 scans took 100 s.
8. **Many thousands of withdrawals close together slow a read.** After 10,000 single readings among
   60,000 neighboring scans were withdrawn by `--only`, reading a million scans took 3.5 s, not
   0.3 s. After 20,000 it took 13 s. Spread over the whole store, 20,000 made it 1 s.
9. **A copy made of hard links isn't a separate store.** After `cp -al mill copy`, a withdrawal from
   `mill` and then a load into `copy` left `mill` with a damaged log. That's reported, with exit
   code 3, but the store then has to be restored.

### What else was tried, with nothing wrong

- About 28,000 random commands against an independent model: loads, withdrawals of every kind with
  their counts, reads and compactions, while runs were damaged, removed and put back.
- 450 kills at random moments, in loads, counted withdrawals and compactions. A load that hit a limit
  on file size. Closed and full outputs.
- 510 counted withdrawals, three at a time, beside a load, reads and compactions. The counts and
  what was left added up to exactly what was loaded.
- A manifest, a log and a run, each cut and changed at every byte. Each was reported by name.
- Odd times, numbers, reels, quotes, line endings and command lines, and the largest sizes.
- Three million scans in order, reversed, shuffled, and piped from a store into itself. They read
  the same each time.
- A store reached through a link, one inside another, and one replaced during a live feed. A run
  that's a link to another folder is refused, and named.

Power cuts and stores shared between accounts weren't tried.

## 2027-01-07, of 0cd1d3c

A second review, of what the first didn't try. The code is the same, so the bug above still stands.

### Bug, a small one: a full `compact` succeeds when the store's only run is missing or damaged

    historian create mill
    echo 7,2027-01-06T08:00:00Z,6.4,104 | historian load mill
    historian compact mill
    rm mill/000002.run
    historian compact mill

- **The right answer** is to name the file and exit with 3. README.md says that a full `compact`
  fails until a damaged run is put back. NOTES.md excuses a merge that only moves a run down a level,
  but this run is at level 1 and stays there.
- **The program** prints nothing and exits with 0, though every scan is gone. It does the same if the
  file is overwritten. An engineer could take that to mean that the store is sound, or has been
  mended. A read does report the file, so no wrong reading is given.

### For the owner to decide

These go on from the list above.

10. **Deleting `lock` while a writer is at work can ruin the store.** The file is always there, so it
    looks stale, and a writer that has waited for 10 s names it. With ten million scans, I started
    `compact`, removed `lock` 0.3 s later, and withdrew a reel. Both succeeded. The reel's 3,000 scans
    then came back, and about 20 runs were gone, with no copy. Three tries of four left runs
    missing. Neither README.md nor NOTES.md says to leave the file alone.
11. **A lost run can go unnoticed until no backup has it.** Loads in time order only move old runs
    down, as NOTES.md allows. After a run was deleted, five million more scans loaded with exit
    code 0, and `status` still counted it. Reading everything is the only sure check.
12. **A feed without `--batch 1` holds up to 9,999 scans that a withdrawal misses.** I piped in two
    faulty scans of reel 7, and kept the pipe open. A second later, `withdraw mill 7 --count` took
    0 and 0, and both scans appeared when the feed ended. Stopping such a feed with SIGTERM drops
    what it holds. None of that was acknowledged, so no rule is broken.
13. **Reads that keep overlapping stop all freeing of disk,** though none stalls for long. Two loops
    of reads, of about 2 s each, ran beside a load of nine million scans. The folder grew to 3.6 GB
    for 249 MB of scans, and shrank at the first write after the loops stopped. NOTES.md only warns
    of a stalled read.
14. **At the default sizes, loads that are in time order can still slow down as the store grows.**
    Fifty million scans from one machine took 68 s. From three machines, each with its own series of
    reel numbers, they took 449 s: 12 s for the first five million, and 74 s for the last. One
    machine, with one correction to an old reel in every 50,000 scans, took 472 s. The three loads
    ran side by side. README.md warns only of scattered scans.
15. **A very large `--batch` makes one run of that size, whatever `--run-size` is.** After ten million
    scans in one batch, reading one reel took 0.8 s and 630 MB, not 0.02 s and 13 MB. A full
    `compact` left that run whole.

### What else was tried, with nothing wrong

- 4,178 faults in the built program, injected by strace at each file operation in turn, in a load,
  both kinds of withdrawal, a compaction and a read. They were disk errors, a disk that's full once
  or from then on, too many open files, interrupted calls and kills. Nothing acknowledged was lost,
  nothing false was printed, and the next `compact` always succeeded and cleared up.
- 150 random stores begun by the program as of 3c938a4 and carried on by today's, 7,500 commands in
  all, against a model. The older program refused each store or read it rightly.
- Empty and misplaced options and operands, as from an unset shell variable. Store paths with `.`,
  `..`, a newline or bytes that aren't UTF-8. Closed standard streams. Times whose offset carries
  them out of the years 0 to 9999, and a line of 200 MB.
- A live feed whose lines arrive in pieces, and one that's silent for over a minute. An input file
  that's cut short during its load, which exits with 3.
- Withdrawals beside a bulk load and beside a fast `--batch 1` feed. None took over 0.2 s.
- Counted withdrawals with two runs damaged, and a backup copied over a newer store.

Real power cuts, and stores shared between accounts, still weren't tried.
