// The manifest says which files make up the store. Saving it is the one step that changes what a
// reader sees, so bytes that it doesn't account for were never acknowledged.
import bytes { Bytes }
import cli
import ./keys { Range }
import ./withdrawals { Withdrawal }

// The first `size` bytes of a numbered file, and their CRC-32C.
pub data Extent { number: Size, size: Size = 0, checksum: u32 = 0 }

// A file that holds one layer, and never changes. All its scans and withdrawals lie in `range`.
pub data Run { file: Extent, level: Size, range: Range, scan_count: Size, withdrawal_count: Size }

// Runs are listed oldest first, so the deepest level leads. Those at level 0 may overlap. At any
// other level they don't, and they're in order of their keys.
pub type Runs = List<Run> where every at in 1..it.size { may_precede(it[at - 1], it[at]) }

fn may_precede(run: Run, next: Run) -> Bool {
  if run.level != next.level { return run.level > next.level }
  run.level == 0 or run.range.end <= next.range.start
}

// A selective withdrawal that has left the log. It may reach every reel, so a run that held it
// would overlap all the others, and draw them into its merges. The manifest keeps it instead, and
// it's applied whenever an older run is read. Those are the runs with numbers below `first_spared`.
pub data Pending { withdrawal: Withdrawal, first_spared: Size }

pub fn Pending.applies_to(self, run: Run) -> Bool {
  run.file.number < @first_spared and run.range.overlaps(@withdrawal.range)
}

pub type RunSize = Int where it >= 1
pub type Growth = Int where it >= 2

pub data Sizes {
  run_size: RunSize = 65_536,  // how many scans fill the log, or a run
  growth: Growth = 8,          // how many times larger each level is than the last
}

pub Sizes is cli.Cli

pub data Manifest {
  sizes: Sizes,
  log: Extent = Extent { number: 1 },
  logged_entries: Size = 0,
  runs: Runs = [],
  next_number: Size = 2,
  pending: List<Pending> = [],
}

pub Manifest is Bytes { is_saved = true }

pub spec fn Manifest.lists(self, number: Int) -> Bool {
  @log.number == number or any run in @runs { run.file.number == number }
}

// True if no file that's listed has a number that's still to be given out, and no pending
// withdrawal would apply to a run with such a number.
pub spec fn Manifest.is_well_numbered(self) -> Bool {
  @log.number < @next_number
    and (every run in @runs { run.file.number < @next_number })
    and every pending in @pending { pending.first_spared <= @next_number }
}

pub fn Manifest.check_numbers(self) -> Bool {
  claim result == @is_well_numbered()

  @log.number < @next_number
    and @runs.all(run => run.file.number < @next_number)
    and @pending.all(pending => pending.first_spared <= @next_number)
}

// Returns a number for a new file, which no saved manifest has listed.
pub fn Manifest.take_number(edit self) -> Size {
  @next_number += 1
  @next_number - 1
}

pub proof fn a_saved_manifest_reads_back(manifest: Manifest) {
  claim bytes.try_decode<Manifest>(bytes.encode(manifest)) == manifest
}
