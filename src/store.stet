// The storage engine. A store is a folder, and each call here starts from that folder's manifest.
// So there's no separate recovery, and any number of processes can use a store together.
import ./folder
import ./keys { Range }
import ./layer { Layer, Scan }
import ./manifest { Extent, Manifest, Sizes }
import ./merging

pub fn create(dir: Path, sizes: Sizes = Sizes {}) { folder.create(dir, Manifest { sizes }) }

// Logs a batch of scans or a withdrawal. It's durable once this returns. After a kill or a failure,
// the store has all of it or none.
pub fn write(dir: Path, change: Layer) {
  claim before folder.save_manifest(_, saved) {
    last folder.append_to_log(_, _, _) returned log and saved.log == log
  }

  claim if succeeds { folder.save_manifest returned _ }

  _lock = folder.lock_for_writing(dir)
  var manifest = folder.read_manifest(dir)
  manifest.log = folder.append_to_log(dir, manifest.log, change)
  manifest.logged_entries += change.entry_count()
  folder.save_manifest(dir, manifest)
}

// Passes the range's scans to `receive`, in order, some at a time. They're as the store had them at
// one moment, whatever is written meanwhile.
pub fn read<E>(dir: Path, range: Range, receive: fn([Scan]) fails E) {
  _lock = folder.lock_for_reading(dir)
  manifest = folder.read_manifest(dir)
  logged = folder.read_log(dir, manifest.log)
  merging.each_window(dir, manifest.runs, range, (window, merged) => {
    receive(logged.within(window).over(merged).scans)
  })
}

// Writes the log out as a run at level 0, and starts an empty log.
fn flush(dir: Path, edit manifest: Manifest) {
  logged = folder.read_log(dir, manifest.log)
  if logged.entry_count() == 0 { return }
  run = folder.write_run(dir, manifest.take_number(), 0, logged)
  manifest.runs = manifest.runs + [run]
  manifest.log = Extent { number: manifest.take_number() }
  manifest.logged_entries = 0
  folder.save_manifest(dir, manifest)
}

// Flushes the log if it's full. Call this after a write, once that has been acknowledged.
pub fn maintain(dir: Path) {
  _lock = folder.lock_for_writing(dir)
  var manifest = folder.read_manifest(dir)
  if manifest.logged_entries >= manifest.sizes.run_size { flush(dir, edit manifest) }
  folder.remove_unused_files(dir)
}
