// The storage engine. A store is a folder, and each call here starts from that folder's manifest.
// So there's no separate recovery, and any number of processes can use a store together.
import ./folder
import ./keys { Range }
import ./layer { Layer, Scan }
import ./manifest { Manifest }

pub fn create(dir: Path) { folder.create(dir, Manifest {}) }

// Logs a batch of scans or a withdrawal. It's durable once this returns. After a kill or a failure,
// the store has all of it or none.
pub fn write(dir: Path, change: Layer) {
  claim before folder.save_manifest(_, saved) {
    last folder.append_to_log(_, _, _) returned log and saved.log == log
  }

  claim if succeeds { folder.save_manifest returned _ }

  _lock = folder.lock_for_writing(dir)
  var manifest = folder.read_manifest(dir)
  manifest.log = folder.append_to_log(dir, manifest.log, change)
  manifest.logged_entries += change.entry_count()
  folder.save_manifest(dir, manifest)
}

// Passes the range's scans to `receive`, in order, some at a time.
pub fn read<E>(dir: Path, range: Range, receive: fn([Scan]) fails E) {
  manifest = folder.read_manifest(dir)
  receive(folder.read_log(dir, manifest.log).within(range).scans)
}
