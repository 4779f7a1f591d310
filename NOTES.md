# Notes

## Rules that must always hold
1. A reading that I withdrew never comes back.
2. A corrected scan that I load after a withdrawal stays visible.
3. Whenever the process is killed, I lose no scan and no withdrawal that was acknowledged.
4. A read gives me the latest of each measurement for each reel and time in my range and hours, in
   one row each and in order.
5. Compaction never changes what I read.
6. Commands that run at the same time don't lose or mix up each other's work, or bring back a
   withdrawn reading, even if `lock` is deleted.
7. If a file is damaged, I'm told so, and never given wrong readings.
8. A damaged run never stops me from storing new scans, and I'm told of it when a merge meets it.
9. Once I put that file back, every acknowledged scan is there, unless I replaced or withdrew it,
   and no withdrawn reading has come back.
10. A withdrawal takes just the readings that it names, for good, and a damaged run never stops me
    from making it.
11. Loading or withdrawing one measurement never changes, loses or brings back the other.
12. The numbers that `withdraw --count` gives me are exactly the readings that this withdrawal took.
13. A withdrawal that succeeds has ignored none of the times that I gave it.
14. If `status` or a full `compact` exits with 0, no run in use was missing or damaged.

## Other rules
- A scan is a moisture, a thickness or both, for a reel's number and a time. It has no profile across
  the sheet, so for each reel, time and measurement the latest value wins, within a batch too.
- A row with an empty cell leaves that measurement as it stands, whether stored or withdrawn, and
  counts as one scan. A row with both measurements empty is a bad line.
- A read prints an empty cell for a measurement that a scan lacks. A scan that has lost both is gone.
- A reel is a whole number from 0 up. Measurements have no set unit or plausible range, since a faulty
  sensor's values have to be stored too.
- Nothing is rounded. A measurement with more than six decimals is refused, and so is a time that's
  finer than a microsecond, or in a leap second. A time needs its offset or a Z, and is printed in
  UTC.
- The columns are always in the same order. The header is optional. It, blank lines, and a
  byte-order mark that begins a line are skipped wherever they are, so files can be joined.
- A load stops at its first bad line, after storing and acknowledging all the scans before it.
- A last line with no newline is a bad line, since a row that was cut short at 104.5 would be stored
  as 104 or 10. An input that's cut between two lines still looks complete.
- Each batch is stored wholly or not at all, but a load of several batches may be stored in part.
- A write that wasn't acknowledged may still have been stored. One that was stays stored, even if the
  command then fails while it compacts.
- A range is a stretch of the store's order, from one reel and time to another. Hours are a stretch
  of time, on whichever reels. Given both, a scan has to be in both.
- A withdrawal needs FROM, or else both `--since` and `--until`. One that has neither, a bad time,
  `--since` later than `--until`, and an unknown word after `--only` each exit with 2, print nothing
  on standard output and change nothing.
- `read` and `withdraw` refuse a second `--since` or `--until` in the same way, even with the same
  time, and name it on standard error.
- `--only moisture --only thickness` takes both measurements.
- A withdrawal is stored wholly or not at all, on all its reels.
- `--count` counts a reading if a read would have shown it just before the withdrawal, and wouldn't
  just after. So it leaves out empty cells and what was already withdrawn, and counts a reading once
  however often it was loaded. It always gives both numbers, moisture first, even if they're 0.
- The count is made after `withdrawn` is printed, and holds no other command up. What they write
  meanwhile doesn't change it. If the command is killed before it prints the numbers, they're lost:
  the same withdrawal again takes nothing more.
- The count needs the runs that a read of the same range and hours would. If one is damaged, the
  command prints `withdrawn` and no numbers, names the file on standard error, does the merges that
  don't need that run, and exits with 3. The numbers can't be had later, even once it's put back.
- Withdrawing a range or hours that have no scans succeeds. No withdrawal hides what's loaded later,
  even within its hours.
- Whatever is loaded after a withdrawal is visible, even if it has the values that were withdrawn.
- Only `create` makes a store, and it refuses a folder that has a manifest, runs or a log. The
  store's sizes are fixed then.
- Every `compact` first flushes the log. A full one needs room for a second copy of the live scans.
  It leaves no withdrawal and no hidden reading, so `status` then counts a scan for each row. It also
  leaves no run with more scans than the run size, even in a store from an older version.
- However large its batch, a load leaves no larger run than the default batch can, which is 9,999
  scans over the run size. So reading a reel costs about the same afterward.
- A stalled read or `status` may keep replaced files on the disk, even those that it doesn't need.
  They stay until the first write or compaction after it ends.
- If `lock` is deleted, the next writer makes it again. That writer may then get its turn between two
  merges of a compaction, and not only after the last.
- A store has one writing account, unless its owner shares the lock. The file `lock` is private to
  the account that made it, so to share a store, give the others write access to that too.
- In a store's folder, any name of six or more digits and then .run or .wal is taken as the store's
  own. A writer removes such a file if it isn't in use, whoever put it there.
- A read that meets a damaged file stops there with exit code 3, and what it printed before is
  right. It needs each run whose range overlaps its own, even where the scans were withdrawn or
  are outside its hours.
- A `compact` that meets a damaged file fails with 3. So does a withdrawal, after it has printed
  `withdrawn`. A merge that only moves a run down a level doesn't read it, but a full `compact` checks
  every run, even a lone one.
- When a load's merge meets a damaged run, the load names the file at once on standard error, once
  for each file. It stores all its input, does the merges that don't need that run, and exits
  with 3. If a bad line stops it, both are reported, and the exit code is 1.
- A run that's missing or can't be read, as on a bad sector, counts as damaged. A damaged log or
  manifest, or a full disk, stops a load.
- A run with bytes added at its end counts as damaged too, for `status` and for merges. A read never
  comes to those bytes, and still gives its scans. Extra bytes at the end of the log aren't damage,
  since a killed writer leaves them.
- To mend a damaged run, put back a good copy of that one file. A run never changes, so an old copy
  will do. Until then the run stays in the store, and so does whatever hides its scans. The next
  withdrawal, compaction or load of any scans catches up on the merges. A load that has already
  named the file doesn't try it again, so beside a live feed, run `compact`.
- Only if there's no such copy, or the log or the manifest is damaged, restore the whole folder from
  a copy that was made while nothing was writing. That loses everything newer than the copy, so
  repeat the withdrawals and loads since. Never restore the manifest alone: that can bring withdrawn
  scans back with no warning, and the next writer removes the newer runs.
