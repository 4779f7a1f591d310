// The life of a pending withdrawal: a flush adds it to the manifest, reads and merges apply it to
// the older runs, and it's discarded once they've all been rewritten.
import ./contents { Contents, is_erased }
import ./manifest { Manifest, Pending, Run }
import ./scans { Cell }
import ./withdrawals { Withdrawal, any_takes }

// Makes the withdrawals apply to every run that's listed now, and to none that's written later.
pub fn add_pending(edit manifest: Manifest, withdrawals: [Withdrawal]) {
  proved require manifest.is_well_numbered()
  claim manifest == Manifest { ..old manifest, pending: manifest.pending }
    and manifest.is_well_numbered()
  claim every contents: Contents {
    every cell: Cell {
      now = contents.seen_by(manifest).of_runs(manifest.runs, cell)
      if any_takes(withdrawals, cell) {
        now.shown() is none
      } else {
        now == contents.seen_by(old manifest).of_runs(manifest.runs, cell)
      }
    }
  }

  added = withdrawals.map(withdrawal => Pending { withdrawal, first_spared: manifest.next_number })
  manifest.pending.extend(added)
}

// Returns the withdrawals that have to be applied to this run.
pub fn withdrawals_for(pending: [Pending], run: Run) -> List<Withdrawal> {
  claim every cell: Cell {
    if run.range.has(cell.key) { any_takes(result, cell) == is_erased(pending, run, cell) }
  }

  pending.filter(one => one.applies_to(run)).map(one => one.withdrawal)
}

// Discards the pending withdrawals that apply to no run, at any level.
pub fn discard_spent_pending(edit manifest: Manifest) {
  claim manifest == Manifest { ..old manifest, pending: manifest.pending }
  claim if (old manifest).is_well_numbered() { manifest.is_well_numbered() }
  claim every contents: Contents {
    every cell: Cell {
      contents.reading_at(manifest, cell) == contents.reading_at(old manifest, cell)
    }
  }

  needed = manifest.pending.filter(one => manifest.runs.any(run => one.applies_to(run)))
  manifest.pending = needed

  prove every contents: Contents {
    every cell: Cell {
      contents.seen_by(manifest).of_runs(manifest.runs, cell)
        == contents.seen_by(old manifest).of_runs(manifest.runs, cell)
    }
  } by {
    prove every run in manifest.runs {
      if run.range.has(cell.key) {
        is_erased(manifest.pending, run, cell) == is_erased(old manifest.pending, run, cell)
      }
    }

    contents.seen_by(manifest).agrees_with(contents.seen_by(old manifest), manifest.runs, cell)
  }
}
