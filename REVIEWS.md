# Reviews

## 2027-01-07, of 8d8d9ef

### Bug: a withdrawal that names two stretches of hours takes only the second, and says `withdrawn`

    historian create mill
    historian load mill <<END
    7,2027-01-06T08:00:00Z,41.9,104
    7,2027-01-06T10:00:00Z,6.4,104
    7,2027-01-06T12:00:00Z,43,104
    END
    historian withdraw mill --since 2027-01-06T07:00:00Z --until 2027-01-06T09:00:00Z \
                            --since 2027-01-06T11:00:00Z --until 2027-01-06T13:00:00Z
    historian read mill

- **The right answer** is to take both the 08:00 and the 12:00 scan, or else to exit with 2 and
  change nothing. By rule 10, a withdrawal takes the readings that it names. A repeated `--only`
  takes both sensors, so an engineer whose sensor failed twice could well write this.
- **The program** prints `withdrawn`, warns of nothing and exits with 0. The read still shows the
  faulty 41.9 at 08:00.
- It can also take too much, for good. `withdraw mill 7 --until A --until B`, a slip for
  `--since A --until B`, succeeds and takes the reel's scans before A too.

### For the owner to decide

README.md or NOTES.md names each of these. All behave as described, and could hurt a user.
1. **Loading an old export again brings withdrawn readings back,** with no warning. Load a file,
   withdraw its reel and load the same file, and the faulty values are read again. Retrying a load
   that was cut short would do the same, if a withdrawal came in between.
2. **A damaged run with no good copy blocks its range for good.** Even after that whole range is
   withdrawn, a read of it and a full `compact` exit with 3. That includes sound scans that were
   loaded there later. The only way back is a backup of the whole folder.
3. **Restoring an older manifest alone brings withdrawn readings back.** The read exits with 0.
4. **The numbers of `--count` are lost** if a run is damaged, or the command is killed after
   `withdrawn`. After such a kill, the same command reports 0 and 0, just as a mistyped year does.
5. **A writer deletes a user's file with a name like `20270106.run`** from the store's folder, and
   says nothing.
6. **Memory and disk can grow.** With a run damaged at level 0, catching up on three million
   scattered scans took 650 MB. With one read stalled, three compactions grew a store from 72 MB to
   287 MB.

Neither file names these. Each needs an unusual setup, so they aren't counted as bugs.

7. **With a small `--run-size`, loads get slower as the store grows,** and the size can't be changed
   later. Five million scans in time order took 5 s by default, and 95 s with `--run-size 1000`: 7 s
   for the first million, and 29 s for the fifth. With `--run-size 100`, 520,000 scans took 100 s.
8. **Many thousands of withdrawals close together slow a read.** After 10,000 single readings among
   60,000 neighboring scans were withdrawn by `--only`, reading a million scans took 3.5 s, not
   0.3 s. After 20,000 it took 13 s. Spread over the whole store, 20,000 made it 1 s.
9. **A copy made of hard links isn't a separate store.** After `cp -al mill copy`, a withdrawal from
   `mill` and then a load into `copy` left `mill` with a damaged log. That's reported, with exit
   code 3, but the store then has to be restored.

### What else was tried, with nothing wrong

- About 28,000 random commands against an independent model: loads, withdrawals of every kind with
  their counts, reads and compactions, while runs were damaged, removed and put back.
- 450 kills at random moments, in loads, counted withdrawals and compactions. A load that hit a limit
  on file size. Closed and full outputs.
- 510 counted withdrawals, three at a time, beside a load, reads and compactions. The counts and
  what was left added up to exactly what was loaded.
- A manifest, a log and a run, each cut and changed at every byte. Each was reported by name.
- Odd times, numbers, reels, quotes, line endings and command lines, and the largest sizes.
- Three million scans in order, reversed, shuffled, and piped from a store into itself. They read
  the same each time.
- A store reached through a link, one inside another, and one replaced during a live feed. A run
  that's a link to another folder is refused, and named.

Power cuts and stores shared between accounts weren't tried.
