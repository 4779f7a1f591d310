// Makes a withdrawal, and counts the readings that it took.
import ./contents { Contents }
import ./folder
import ./layer { Layer }
import ./manifest { Manifest }
import ./reading { Walk }
import ./scans { Cell, reading_in }
import ./store
import ./tally { Cells, Tally, cells_in }
import ./withdrawals { Withdrawal }

// Counts the readings that this manifest has, and that the withdrawal names. The caller has to keep
// the manifest's files, by a reader's lock.
fn count_readings(dir: Path, manifest: Manifest, withdrawal: Withdrawal) -> Tally {
  claim every contents: Contents {
    if succeeds and contents.matches_files() {
      any counted: Cells {
        result.counts(counted) and every cell: Cell {
          counted.all.has(cell)
            == (withdrawal.takes(cell) and contents.reading_at(manifest, cell) is not none)
        }
      }
    }
  }

  var walk = Walk.new(dir, manifest, withdrawal.range, withdrawal.hours), tally = Tally {}
  spec var counted = Cells { all: [] }
  while not walk.is_done() {
    invariant walk.is_of(manifest, withdrawal.range, withdrawal.hours)
    invariant every contents: Contents {
      if contents.matches_files() {
        tally.counts(counted) and every cell: Cell {
          counted.all.has(cell)
            == (cell.key < walk.merge.start
              and withdrawal.takes(cell)
              and contents.reading_at(manifest, cell) is not none)
        }
      }
    }

    (window, scans) = walk.next(dir)
    prove every contents: Contents {
      if contents.matches_files() { contents.shows(manifest, window, withdrawal.hours, scans) }
    }

    prove every contents: Contents {
      if contents.matches_files() {
        every cell in counted.all { reading_in(scans, cell) is none }
      }
    }

    tally.add(scans, withdrawal.only)
    spec counted = Cells { all: counted.all + cells_in(scans, withdrawal.only) }
  }

  tally
}

// Writes a withdrawal, calls `acknowledge` once that's durable, and returns how many readings it
// took. It counts them afterward, from the manifest that the withdrawal replaced. So a damaged run
// can't stop the withdrawal, and other writers neither wait for the count nor change it.
pub fn withdraw_and_count<E>(
  dir: Path,
  withdrawal: Withdrawal,
  acknowledge: fn() fails E,
) -> Tally {
  claim before folder.save_manifest(_, saved) {
    store.commits_just(saved, Layer.of_withdrawal(withdrawal))
  }

  // No run is read until the withdrawal is safe, and a reader's lock keeps the old ones.
  claim before folder.use_run(_, _) { folder.save_manifest returned _ }
  claim before folder.save_manifest(_, _) { folder.lock_for_reading(dir) returned _ }

  // The numbers are of the readings that were there just before its one save, and not just after.
  claim folder.save_manifest.calls.size <= 1
  claim if succeeds {
    last folder.read_manifest returned was
      and last folder.save_manifest(_, saved) returned _
      and every contents: Contents {
        if contents.matches_files() { contents.has_lost(saved, was, result) }
      }
  }

  turn = folder.wait_for_turn(dir)
  store.free_disk_space(dir)  // The commit will remove nothing, since by then we're a reader.
  _lock = folder.lock_for_reading(dir)
  was = store.commit(dir, Layer.of_withdrawal(withdrawal))
  _ = take turn
  acknowledge()
  taken = count_readings(dir, was, withdrawal)
  prove last folder.save_manifest(_, saved) returned _ and every contents: Contents {
    if contents.matches_files() {
      every cell: Cell {
        contents.reading_at(saved, cell)
          == if withdrawal.takes(cell) { none } else { contents.reading_at(was, cell) }
      }
    }
  }

  taken
}
