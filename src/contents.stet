// What a store means, for proofs: the reading that a read should give for each cell.
//
// A proof can't see the disk. So a claim is made for every `Contents`, under the condition that it
// `matches_files`. That's all it takes on trust: a file reads back as the layer that was put there.
import ./folder
import ./keys { Hours, Range }
import ./layer { Entry, Layer }
import ./manifest { Extent, Manifest, Pending, Run }
import ./scans { Cell, Measurement, Scan, reading_in }
import ./tally { Cells, Tally }

// The layer that each run and each log holds. A log has a new extent after every write. The runs
// are seen through some pending withdrawals.
pub spec data Contents { layers: SpecMap<Extent, Layer>, pending: List<Pending> }

pub spec fn Contents.seen_by(self, manifest: Manifest) -> Contents {
  Contents { layers: @layers, pending: manifest.pending }
}

// True if all the reads and writes so far agree with these contents.
pub spec fn Contents.matches_files(self) -> Bool {
  (every folder.read_run(_, run) returned layer { @layers.get(run.file) == layer })
    and (every folder.write_run(_, _, _, layer) returned run { @layers.get(run.file) == layer })
    and (every folder.read_log(_, log) returned layer { @layers.get(log) == layer })
    and every folder.append_to_log(_, log, layer) returned grown {
      every cell: Cell {
        @of_log(grown, cell) == layer.entry(cell).over(@of_log(log, cell))
      }
    }
}

pub spec fn Contents.of_file(self, file: Extent, cell: Cell) -> Entry {
  if @layers.get(file) is some(layer) { layer.entry(cell) } else { :nothing }
}

pub spec fn is_erased(pending: [Pending], run: Run, cell: Cell) -> Bool {
  any one in pending {
    run.file.number < one.first_spared and one.withdrawal.takes(cell)
  }
}

pub spec fn Contents.of_run(self, run: Run, cell: Cell) -> Entry {
  if not run.range.has(cell.key) { return :nothing }
  layer = @layers.get(run.file) else return :nothing
  if is_erased(@pending, run, cell) { layer.entry_if_erased(cell) } else { layer.entry(cell) }
}

// The entry of the newest run that has one. The runs are listed oldest first.
pub spec fn Contents.of_runs(self, runs: [Run], cell: Cell) -> Entry {
  claim (result is :nothing) == every run in runs { @of_run(run, cell) is :nothing }
  claim result is :nothing or any run in runs { @of_run(run, cell) == result }

  newest = runs.last() else return :nothing
  @of_run(newest, cell).over(@of_runs(runs[..runs.size - 1], cell))
}

pub spec fn Contents.of_log(self, log: Extent, cell: Cell) -> Entry {
  if log.size == 0 { :nothing } else { @of_file(log, cell) }
}

// The reading that the store has for a cell. The log is newer than every run.
pub spec fn Contents.reading_at(self, manifest: Manifest, cell: Cell) -> Measurement? {
  @of_log(manifest.log, cell).over(@seen_by(manifest).of_runs(manifest.runs, cell)).shown()
}

// The rule for a flush or a compaction: every cell has the reading that it had, or still has none,
// and every run that's listed is safely on the disk.
pub spec fn only_rearranges(now: Manifest, was: Manifest) -> Bool {
  (every run in now.runs { folder.is_durable(run, was.runs) }) and every contents: Contents {
    if contents.matches_files() {
      every cell: Cell {
        contents.reading_at(now, cell) == contents.reading_at(was, cell)
      }
    }
  }
}

// True if the change's readings can be read, what else it withdrew is gone, and every other cell is
// as it was.
pub spec fn Contents.has_change(self, now: Manifest, was: Manifest, change: Layer) -> Bool {
  every cell: Cell {
    if change.reading(cell) is some(value) {
      @reading_at(now, cell) == value
    } else if change.withdraws(cell) {
      @reading_at(now, cell) is none
    } else {
      @reading_at(now, cell) == @reading_at(was, cell)
    }
  }
}

// True if the tally counts each reading that the store had and no longer has, and nothing else.
pub spec fn Contents.has_lost(self, now: Manifest, was: Manifest, tally: Tally) -> Bool {
  any lost: Cells {
    tally.counts(lost) and every cell: Cell {
      lost.all.has(cell) == (@reading_at(was, cell) is not none and @reading_at(now, cell) is none)
    }
  }
}

// True if the scans have all the store's readings in both the window and the hours, and no others.
pub spec fn Contents.shows(
  self,
  manifest: Manifest,
  window: Range,
  hours: Hours,
  scans: [Scan],
) -> Bool {
  every cell: Cell {
    is_wanted = window.has(cell.key) and hours.has(cell.key.time)
    reading_in(scans, cell) == if is_wanted { @reading_at(manifest, cell) } else { none }
  }
}

pub proof fn Contents.joins(self, older: [Run], newer: [Run], cell: Cell) {
  claim @of_runs(older + newer, cell) == @of_runs(newer, cell).over(@of_runs(older, cell))

  if not newer.is_empty() { @joins(older, newer[..newer.size - 1], cell) }
}

pub proof fn Contents.agrees_with(self, other: Contents, runs: [Run], cell: Cell) {
  require every run in runs { @of_run(run, cell) == other.of_run(run, cell) }
  claim @of_runs(runs, cell) == other.of_runs(runs, cell)

  if not runs.is_empty() { @agrees_with(other, runs[..runs.size - 1], cell) }
}
