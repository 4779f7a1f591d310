# Notes

## Rules that must always hold
1. A reading that I withdrew never comes back, unless I load it again. No compaction, kill or other
   command brings it back, and nor does loading the other measurement or putting back a damaged run.
2. Whatever I load after a withdrawal stays visible, even within its hours, and even if it has the
   values that were withdrawn.
3. I lose no scan and no withdrawal that was acknowledged, whenever the process is killed, or if it
   then fails while it compacts. If a run is damaged, they're all there once I put that file back.
4. A read gives me the latest of each measurement for each reel and time in my range and hours, in
   one row each and in order. Compaction never changes what I read.
5. A load or a withdrawal changes just the readings that it names. If that's one measurement, the
   other is left alone. A withdrawal that succeeds has ignored none of the times that I gave it.
6. The numbers that `withdraw --count` gives me are exactly the readings that this withdrawal took.
7. Commands that run at the same time don't lose or mix up each other's work, even if `lock` is
   deleted.
8. If a command meets a damaged file, I'm told so, and never given wrong readings. If `status` or a
   full `compact` exits with 0, no run in use was missing or damaged.
9. A damaged run never stops me from storing new scans, or from making a withdrawal.

## Other rules

### Loading
- A scan has no profile across the sheet, so for each reel, time and measurement the latest value
  wins, within a batch too.
- A row with one empty cell counts as one scan. A row with both measurements empty is a bad line.
- A reel is a whole number from 0 up. Measurements have no set unit or plausible range, since a faulty
  sensor's values have to be stored too.
- Nothing is rounded. A measurement with more than six decimals is refused, and so is a time that's
  finer than a microsecond, or in a leap second. A time needs its offset or a Z, and is printed in
  UTC.
- The columns are always in the same order. The header is optional. It, blank lines, and a
  byte-order mark that begins a line are skipped wherever they are, so files can be joined.
- A load stops at its first bad line, after storing and acknowledging all the scans before it.
- An input that's cut between two lines looks complete, and is loaded without a warning.
- Each batch is stored wholly or not at all, and so is each withdrawal, on all its reels. A load of
  several batches may be stored in part.
- A write that wasn't acknowledged may still have been stored.
- However large its batch, a load leaves no run that's more than 9,999 scans over the run size. So
  reading a reel costs about the same afterward.

### Withdrawing
- A command line that's refused prints nothing on standard output, and changes nothing. That includes
  a bad time, `--since` later than `--until`, and an unknown word after `--only`. A second `--since`
  or `--until` is refused even with the same time, and is named on standard error.
- A range is a stretch of the store's order, from one reel and time to another. Hours are a stretch
  of time, on whichever reels. Given both, a scan has to be in both.
- `--only moisture --only thickness` takes both measurements.
- Withdrawing a range or hours that have no scans succeeds.
- A scan that has lost both its measurements is gone.
- `--count` leaves out empty cells and what was already withdrawn, and counts a reading once however
  often it was loaded. It always gives both numbers, moisture first, even if they're 0.
- The count is made after `withdrawn` is printed. If the command is killed before it prints the
  numbers, they're lost: the same withdrawal again takes nothing more.

### The store's folder
- Only `create` makes a store, and it refuses a folder that has a manifest, runs or a log. The
  store's sizes are fixed then.
- Every `compact` first flushes the log. A full one needs room for a second copy of the live scans.
  It leaves no withdrawal and no hidden reading, so `status` then counts a scan for each row. It also
  leaves no run with more scans than the run size.
- If `lock` is deleted, the next writer makes it again. That writer may then get its turn between two
  merges of a compaction, and not only after the last.
- A store has one writing account, unless its owner shares the lock. The file `lock` is private to
  the account that made it, so to share a store, give the others write access to that too.
- In a store's folder, any name of six or more digits and then .run or .wal is taken as the store's
  own. A writer removes such a file if it isn't in use, whoever put it there.

### Damage
- A run that can't be read, as on a bad sector, counts as damaged. A damaged log or manifest, or a
  full disk, stops a load.
- A run with bytes added at its end counts as damaged too, for `status` and for merges. A read never
  comes to those bytes, and still gives its scans. Extra bytes at the end of the log aren't damage,
  since a killed writer leaves them.
- A read that meets a damaged file stops there, and what it printed before is right. A read or a
  count needs each run whose range overlaps its own, even where the scans are outside its hours.
- A `compact` whose merge meets a damaged run fails with 3. So does a withdrawal, after it has printed
  `withdrawn`. A merge that only moves a run down a level doesn't read it, but a full `compact` checks
  every run, even a lone one.
- A withdrawal whose count meets a damaged run names the file, and still does the merges that don't
  need that run.
- A load names each damaged run at once, and only once. It doesn't try that run again, so beside a
  live feed, run `compact` once you've put the file back. If a bad line stops such a load, both are
  reported, and the exit code is 1.
- A run never changes, so an old copy of it will do to mend it. Until then the run stays in the
  store, and so does whatever hides its scans.
- Only if there's no such copy, or the log or the manifest is damaged, restore the whole folder from
  a copy that was made while nothing was writing. That loses everything newer than the copy, so
  repeat the withdrawals and loads since. Never restore the manifest alone: that can bring withdrawn
  scans back with no warning, and the next writer removes the newer runs.
