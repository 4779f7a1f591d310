// Flushes and merges, as they fall due or when they're asked for. They change no reading.
import ./compaction
import ./contents { only_rearranges }
import ./flushing { flush }
import ./folder
import ./manifest { Extent, Manifest }
import ./planning
import ./store

// Makes the one flush or merge that's due next. Returns false if there's none.
fn flush_or_merge_if_due(dir: Path, edit manifest: Manifest, damaged: [Extent]) -> Bool {
  proved require manifest.is_well_numbered()
  claim before folder.save_manifest(_, saved) { only_rearranges(saved, old manifest) }
  claim before folder.use_run(file, _) { not damaged.has(file) }

  if manifest.logged_entries >= manifest.sizes.run_size {
    flush(dir, edit manifest)
  } else {
    plan = planning.next_due(manifest.runs, manifest.sizes, damaged) else return false
    compaction.carry_out(dir, edit manifest, plan)
  }

  true
}

// Each change begins by removing the files that the one before it replaced. So the last, which
// finds nothing due, leaves no unused file behind.
fn flush_and_merge_while_due(dir: Path, damaged: [Extent] = []) {
  claim before folder.save_manifest(_, saved) {
    last folder.read_manifest returned was and only_rearranges(saved, was)
  }

  claim before folder.use_run(file, _) { not damaged.has(file) }

  var was_due = true
  while was_due {
    was_due = store.change_under_lock(dir, (edit manifest) => {
      flush_or_merge_if_due(dir, edit manifest, damaged)
    })
  }
}

// The runs that a failed flush or merge had written may have filled the disk.
fn free_disk_on_failure<E>(dir: Path, work: fn() fails E) {
  work() catch e {
    store.free_disk_space(dir) catch _ {}  // The first failure is the one to report.
    fail e
  }
}

// Waits for a turn, flushes the log if it's full, and merges the levels that are. Call this once a
// write has been acknowledged. Merges that need one of the `damaged` runs are left for later.
pub fn catch_up(dir: Path, damaged: [Extent] = []) {
  claim before folder.save_manifest(_, saved) {
    last folder.read_manifest returned was and only_rearranges(saved, was)
  }

  // A run that's known to be damaged is never tried again.
  claim before folder.use_run(file, _) { not damaged.has(file) }

  _turn = folder.wait_for_turn(dir)
  free_disk_on_failure(dir, () => flush_and_merge_while_due(dir, damaged))
}

// Flushes the log, and merges `level` into the next. With no level it merges them all, which leaves
// no withdrawal, no scan that's hidden, and no run that's over the store's size.
pub fn compact(dir: Path, level: Size? = none) {
  claim before folder.save_manifest(_, saved) {
    last folder.read_manifest returned was and only_rearranges(saved, was)
  }

  // A full one has checked every run that the store had once its log was flushed.
  claim if succeeds and level is none {
    any planning.all_levels(runs) returned _ {
      every run in runs { folder.check_run(dir, run) returned _ }
    }
  }

  claim before planning.all_levels(runs) {
    last folder.read_manifest returned was and runs == was.runs
  }

  _turn = folder.wait_for_turn(dir)
  free_disk_on_failure(dir, () => {
    store.change_under_lock(dir, (edit manifest) => flush(dir, edit manifest))
    store.change_under_lock(dir, (edit manifest) => {
      requested = match level {
        some(source) => planning.whole_level(manifest.runs, source)
        none => planning.all_levels(manifest.runs)
      }

      if requested is some(plan) { compaction.carry_out(dir, edit manifest, plan) }
    })

    flush_and_merge_while_due(dir)
  })
}
