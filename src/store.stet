// The storage engine. A store is a folder, and each call here starts from that folder's manifest.
// So there's no separate recovery, and any number of processes can use a store together.
import ./compaction
import ./contents { Contents, only_rearranges }
import ./folder { is_free, is_numbered_between }
import ./keys { Hours, Key, Range }
import ./layer { Layer }
import ./manifest { Extent, Manifest, Sizes }
import ./new_runs { NewRuns }
import ./pending { add_pending, discard_spent_pending }
import ./planning
import ./reading { Walk }
import ./scans { Cell, Scan, in_order, reading_in }
import ./tally { Cells, Tally, cells_in }
import ./withdrawals { Withdrawal }

pub fn create(dir: Path, sizes: Sizes = Sizes {}) { folder.create(dir, Manifest { sizes }) }

// Makes one change to the store while no other writer can, even if `lock` has been deleted. Saving
// the manifest lets the next one in, so that has to be the last thing that `work` does.
fn change_alone<T: Owned, E>(dir: Path, work: fn(edit Manifest) -> T fails E) -> T {
  claim before folder.read_manifest(_) { folder.lock_manifest(dir) returned _ } except [work]

  _lock = folder.lock_manifest(dir)
  var manifest = folder.read_manifest(dir)
  folder.remove_unused_files(dir, manifest)  // What was replaced or cut short may fill the disk.
  work(edit manifest)
}

// Removes the unused files, as every change does first.
fn tidy(dir: Path) {
  change_alone(dir, (edit _manifest) => {})
}

// Logs a change, and returns the manifest from just before it.
fn commit(dir: Path, change: Layer) -> Manifest {
  change_alone(dir, (edit manifest) => {
    was = copy manifest
    manifest.log = folder.append_to_log(dir, manifest.log, change)
    manifest.logged_entries += change.entry_count()
    folder.save_manifest(dir, manifest)
    was
  })
}

// Logs a batch of scans or a withdrawal. It's durable once this returns. After a kill or a failure,
// the store has all of it or none.
pub fn write(dir: Path, change: Layer) {
  claim before folder.save_manifest(_, saved) {
    last folder.append_to_log(_, _, _) returned log and saved.log == log
  }

  claim if succeeds { folder.save_manifest returned _ }
  claim before folder.read_manifest(_) { folder.lock_for_writing(dir) returned _ }
  claim before folder.save_manifest(_, saved) {
    last folder.read_manifest returned was and saved.runs == was.runs and every contents: Contents {
      if contents.matches_files() { contents.has_change(saved, was, change) }
    }
  }

  _lock = folder.lock_for_writing(dir)
  _ = commit(dir, change)
}

// Counts the readings that this manifest has, and that the withdrawal names. The caller has to keep
// the manifest's files, by a reader's lock.
fn count_readings(dir: Path, manifest: Manifest, withdrawal: Withdrawal) -> Tally {
  claim every contents: Contents {
    if succeeds and contents.matches_files() {
      any counted: Cells {
        result.counts(counted) and every cell: Cell {
          counted.all.has(cell)
            == (withdrawal.takes(cell) and contents.reading_at(manifest, cell) is not none)
        }
      }
    }
  }

  var walk = Walk.new(dir, manifest, withdrawal.range, withdrawal.hours), tally = Tally {}
  spec var counted = Cells { all: [] }
  while not walk.is_done() {
    invariant walk.is_of(manifest, withdrawal.range, withdrawal.hours)
    invariant every contents: Contents {
      if contents.matches_files() {
        tally.counts(counted) and every cell: Cell {
          counted.all.has(cell)
            == (cell.key < walk.merge.start
              and withdrawal.takes(cell)
              and contents.reading_at(manifest, cell) is not none)
        }
      }
    }

    (window, scans) = walk.next(dir)
    prove every contents: Contents {
      if contents.matches_files() { contents.shows(manifest, window, withdrawal.hours, scans) }
    }

    prove every contents: Contents {
      if contents.matches_files() {
        every cell in counted.all { reading_in(scans, cell) is none }
      }
    }

    tally.add(scans, withdrawal.only)
    spec counted = Cells { all: counted.all + cells_in(scans, withdrawal.only) }
  }

  tally
}

// Writes a withdrawal, calls `acknowledge` once that's durable, and returns how many readings it
// took. It counts them afterward, from the manifest that the withdrawal replaced. So a damaged run
// can't stop the withdrawal, and other writers neither wait for the count nor change it.
pub fn withdraw_and_count<E>(
  dir: Path,
  withdrawal: Withdrawal,
  acknowledge: fn() fails E,
) -> Tally {
  // It writes as `write` does.
  claim before folder.save_manifest(_, saved) {
    last folder.append_to_log(_, _, _) returned log and saved.log == log
  }

  claim if succeeds { folder.save_manifest returned _ }
  claim before folder.read_manifest(_) { folder.lock_for_writing(dir) returned _ }
  claim before folder.save_manifest(_, saved) {
    last folder.read_manifest returned was and saved.runs == was.runs and every contents: Contents {
      if contents.matches_files() {
        contents.has_change(saved, was, Layer.of_withdrawal(withdrawal))
      }
    }
  }

  // No run is read until the withdrawal is safe, and a reader's lock keeps the old ones.
  claim before folder.use_run(_, _) { folder.save_manifest returned _ }
  claim before folder.save_manifest(_, _) { folder.lock_for_reading(dir) returned _ }

  // The numbers are of the readings that were there just before its one save, and not just after.
  claim folder.save_manifest.calls.size <= 1
  claim if succeeds {
    last folder.read_manifest returned was
      and last folder.save_manifest(_, saved) returned _
      and every contents: Contents {
        if contents.matches_files() { contents.has_lost(saved, was, result) }
      }
  }

  turn = folder.lock_for_writing(dir)
  tidy(dir)  // The commit will remove nothing, since by then we're a reader.
  _lock = folder.lock_for_reading(dir)
  was = commit(dir, Layer.of_withdrawal(withdrawal))
  _ = take turn
  acknowledge()
  taken = count_readings(dir, was, withdrawal)
  prove last folder.save_manifest(_, saved) returned _ and every contents: Contents {
    if contents.matches_files() {
      every cell: Cell {
        contents.reading_at(saved, cell)
          == if withdrawal.takes(cell) { none } else { contents.reading_at(was, cell) }
      }
    }
  }

  taken
}

// A read holds whole runs in memory, so a log that has this many scans over the run size is cut.
// One with fewer stays whole, since more runs would be merged more often. This mustn't be less than
// a load's usual batch, which overfills the log nearly every time.
const excess_to_cut = 10_000

// Writes a layer as the newest runs. No withdrawal that's pending applies to them.
fn add_to_level_0(dir: Path, edit manifest: Manifest, layer: Layer) {
  proved require manifest.is_well_numbered()
  claim manifest.is_well_numbered()
  claim is_numbered_between(old manifest, manifest)
  claim every contents: Contents {
    if succeeds and contents.matches_files() {
      every cell: Cell {
        older = contents.seen_by(old manifest).of_runs(old manifest.runs, cell)
        contents.seen_by(manifest).of_runs(manifest.runs, cell) == layer.entry(cell).over(older)
      }
    }
  }

  var output = NewRuns.new(0)
  if layer.scans.size - excess_to_cut >= manifest.sizes.run_size {
    last_piece = output.write_full_pieces(dir, edit manifest, layer)
    output.write_whole(dir, edit manifest, last_piece)
  } else {
    output.write_whole(dir, edit manifest, layer)
  }

  prove every contents: Contents {
    every cell: Cell {
      seen = contents.seen_by(manifest)
      seen.of_runs(manifest.runs + output.runs, cell)
        == seen.of_runs(output.runs, cell).over(seen.of_runs(manifest.runs, cell))
    }
  } by {
    contents.seen_by(manifest).joins(manifest.runs, output.runs, cell)
  }

  // allow(slow-guard): one pass over the list costs far less than saving it.
  manifest.runs = manifest.runs + output.runs
}

// Writes the log out to level 0, and starts an empty log. Its selective withdrawals go to the
// manifest instead.
fn flush(dir: Path, edit manifest: Manifest) {
  proved require manifest.is_well_numbered()
  claim if succeeds { manifest.is_well_numbered() }
  claim before folder.save_manifest(_, saved) { only_rearranges(saved, old manifest) }
  claim if succeeds { only_rearranges(manifest, old manifest) }
  claim before folder.write_run(_, number, _, _) { is_free(number, old manifest) }
  claim before folder.save_manifest(_, saved) { is_free(saved.log.number, old manifest) }

  if manifest.logged_entries == 0 { return }
  logged = folder.read_log(dir, manifest.log)
  add_pending(edit manifest, logged.selective)
  add_to_level_0(dir, edit manifest, logged.without_selective())
  manifest.log = Extent { number: manifest.take_number() }
  manifest.logged_entries = 0
  prove only_rearranges(manifest, old manifest)
  discard_spent_pending(edit manifest)
  folder.save_manifest(dir, manifest)
}

// Makes one flush or merge. The files that it replaces are removed by the next change.
fn rearrange<T: Owned, E>(dir: Path, work: fn(edit Manifest) -> T fails E) -> T {
  change_alone(dir, work) catch e {
    // What it wrote may have filled the disk. The first failure is the one to report.
    tidy(dir) catch _ {}
    fail e
  }
}

// Makes the flush or the merge that's due next. If there's none, it only tidies, and returns false.
fn do_next_due(dir: Path, damaged: [Extent] = []) -> Bool {
  claim before folder.save_manifest(_, saved) {
    last folder.read_manifest returned was and only_rearranges(saved, was)
  }

  claim before folder.use_run(file, _) { not damaged.has(file) }

  rearrange(dir, (edit manifest) => {
    if manifest.logged_entries >= manifest.sizes.run_size {
      flush(dir, edit manifest)
    } else {
      plan = planning.next_due(manifest.runs, manifest.sizes, damaged) else return false
      compaction.carry_out(dir, edit manifest, plan)
    }

    true
  })
}

// Flushes the log if it's full, and compacts the levels that are. Call this after a write, once
// that has been acknowledged. Merges that need one of the `damaged` runs are left for later.
pub fn maintain(dir: Path, damaged: [Extent] = []) {
  claim before folder.read_manifest(_) { folder.lock_for_writing(dir) returned _ }
  claim before folder.save_manifest(_, saved) {
    last folder.read_manifest returned was and only_rearranges(saved, was)
  }

  // A run that's known to be damaged is never tried again.
  claim before folder.use_run(file, _) { not damaged.has(file) }

  _lock = folder.lock_for_writing(dir)
  while do_next_due(dir, damaged) {}
}

// Flushes the log, and merges `level` into the next. With no level it merges them all, which leaves
// no withdrawal, no scan that's hidden, and no run that's over the store's size.
pub fn compact(dir: Path, level: Size? = none) {
  claim before folder.read_manifest(_) { folder.lock_for_writing(dir) returned _ }
  claim before folder.save_manifest(_, saved) {
    last folder.read_manifest returned was and only_rearranges(saved, was)
  }

  // A full one has checked every run that the store had once its log was flushed.
  claim if succeeds and level is none {
    any planning.all_levels(runs) returned _ {
      every run in runs { folder.check_run(dir, run) returned _ }
    }
  }

  claim before planning.all_levels(runs) {
    last folder.read_manifest returned was and runs == was.runs
  }

  _lock = folder.lock_for_writing(dir)
  rearrange(dir, (edit manifest) => flush(dir, edit manifest))
  rearrange(dir, (edit manifest) => {
    requested = match level {
      some(source) => planning.whole_level(manifest.runs, source)
      none => planning.all_levels(manifest.runs)
    }

    if requested is some(plan) { compaction.carry_out(dir, edit manifest, plan) }
  })

  while do_next_due(dir) {}
}
