# Notes

## Open questions about the spec
- **What is a range?** Here it's a stretch of the store's order, from one reel and time to another,
  with both ends included. There's no "these hours, on whichever reels".
- **What does a withdrawal take?** Whole scans, with both their moisture and their thickness, even if
  only one of the two sensors was faulty. To keep the good value, load it again in a corrected scan.
- **Is loading a faulty file again a correction?** Here it is. Whatever is loaded after a withdrawal
  is visible, even if it has the values that were withdrawn.
- **What is a scan?** One moisture and one thickness, for a reel's number and a time. It has no
  profile across the sheet, so a second scan with the same reel and time replaces the first.

## Rules that must always hold
1. A reading that I withdrew never comes back.
2. A corrected scan that I load after a withdrawal stays visible.
3. Whenever the process is killed, I lose no scan and no withdrawal that was acknowledged.
4. A read gives me the latest scan for each reel and time in my range, once each and in order.
5. Compaction never changes what I read.
6. Commands that run at the same time don't lose or mix up each other's work.
7. If a file is damaged, I'm told so, and never given wrong readings.
