// Flushes and merges, as they fall due or when they're asked for. They change no reading.
import ./compaction
import ./contents { only_rearranges }
import ./flushing { flush }
import ./folder
import ./manifest { Extent, Manifest }
import ./planning
import ./store

// Makes one flush or merge. The files that it replaces are removed by the next change.
fn rearrange<T: Owned, E>(dir: Path, work: fn(edit Manifest) -> T fails E) -> T {
  store.change_alone(dir, work) catch e {
    // What it wrote may have filled the disk. The first failure is the one to report.
    store.tidy(dir) catch _ {}
    fail e
  }
}

// Makes the flush or the merge that's due next. If there's none, it only tidies, and returns false.
fn do_next_due(dir: Path, damaged: [Extent] = []) -> Bool {
  claim before folder.save_manifest(_, saved) {
    last folder.read_manifest returned was and only_rearranges(saved, was)
  }

  claim before folder.use_run(file, _) { not damaged.has(file) }

  rearrange(dir, (edit manifest) => {
    if manifest.logged_entries >= manifest.sizes.run_size {
      flush(dir, edit manifest)
    } else {
      plan = planning.next_due(manifest.runs, manifest.sizes, damaged) else return false
      compaction.carry_out(dir, edit manifest, plan)
    }

    true
  })
}

// Flushes the log if it's full, and compacts the levels that are. Call this after a write, once
// that has been acknowledged. Merges that need one of the `damaged` runs are left for later.
pub fn maintain(dir: Path, damaged: [Extent] = []) {
  claim before folder.read_manifest(_) { folder.lock_for_writing(dir) returned _ }
  claim before folder.save_manifest(_, saved) {
    last folder.read_manifest returned was and only_rearranges(saved, was)
  }

  // A run that's known to be damaged is never tried again.
  claim before folder.use_run(file, _) { not damaged.has(file) }

  _lock = folder.lock_for_writing(dir)
  while do_next_due(dir, damaged) {}
}

// Flushes the log, and merges `level` into the next. With no level it merges them all, which leaves
// no withdrawal, no scan that's hidden, and no run that's over the store's size.
pub fn compact(dir: Path, level: Size? = none) {
  claim before folder.read_manifest(_) { folder.lock_for_writing(dir) returned _ }
  claim before folder.save_manifest(_, saved) {
    last folder.read_manifest returned was and only_rearranges(saved, was)
  }

  // A full one has checked every run that the store had once its log was flushed.
  claim if succeeds and level is none {
    any planning.all_levels(runs) returned _ {
      every run in runs { folder.check_run(dir, run) returned _ }
    }
  }

  claim before planning.all_levels(runs) {
    last folder.read_manifest returned was and runs == was.runs
  }

  _lock = folder.lock_for_writing(dir)
  rearrange(dir, (edit manifest) => flush(dir, edit manifest))
  rearrange(dir, (edit manifest) => {
    requested = match level {
      some(source) => planning.whole_level(manifest.runs, source)
      none => planning.all_levels(manifest.runs)
    }

    if requested is some(plan) { compaction.carry_out(dir, edit manifest, plan) }
  })

  while do_next_due(dir) {}
}
