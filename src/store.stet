// Creates a store, and changes it. A store is a folder, and every call starts from that folder's
// manifest. So there's no separate recovery, and any number of processes can use a store together.
//
// They share three locks, of which only the second keeps a change safe:
// 1. `folder.wait_for_turn` is a queue. A writer keeps its turn for a whole write, or a whole round
//    of flushes and merges. It's a lock on the file `lock`, which anyone may delete.
// 2. `folder.lock_manifest` lets in one writer at a time. Within its turn, a writer takes it afresh
//    for each write, flush or merge, by calling `change_under_lock`.
// 3. `folder.lock_for_reading` is shared by readers. It holds up no writer, and only puts off the
//    removal of files that a reader may still need.
import ./contents { Contents }
import ./folder
import ./layer { Layer }
import ./manifest { Manifest, Sizes }

pub fn create(dir: Path, sizes: Sizes = Sizes {}) { folder.create(dir, Manifest { sizes }) }

// Locks the manifest, removes the files that it doesn't list, and passes it to `work`. Saving the
// manifest lets the next writer in, so that has to be the last thing that `work` does.
pub fn change_under_lock<T: Owned, E>(dir: Path, work: fn(edit Manifest) -> T fails E) -> T {
  claim before folder.read_manifest(_) { folder.lock_manifest(dir) returned _ } except [work]

  _lock = folder.lock_manifest(dir)
  var manifest = folder.read_manifest(dir)
  folder.remove_unused_files(dir, manifest)  // What was replaced or cut short may fill the disk.
  work(edit manifest)
}

// Removes the files that the manifest doesn't list, and changes nothing else.
pub fn free_disk_space(dir: Path) {
  change_under_lock(dir, (edit _manifest) => {})
}

// The rule for a write: the manifest that's saved has the log that was just added to, and holds
// what the last one did, with this change and no other.
pub spec fn commits_just(saved: Manifest, change: Layer) -> Bool {
  (last folder.append_to_log(_, _, _) returned log and saved.log == log)
    and last folder.read_manifest returned was
    and saved.runs == was.runs
    and every contents: Contents {
      if contents.matches_files() { contents.has_change(saved, was, change) }
    }
}

// Logs a change, and returns the manifest from just before it. The caller has to have its turn.
pub fn commit(dir: Path, change: Layer) -> Manifest {
  change_under_lock(dir, (edit manifest) => {
    was = copy manifest
    manifest.log = folder.append_to_log(dir, manifest.log, change)
    manifest.logged_entries += change.entry_count()
    folder.save_manifest(dir, manifest)
    was
  })
}

// Logs a batch of scans or a withdrawal. It's durable once this returns. After a kill or a failure,
// the store has all of it or none.
pub fn write(dir: Path, change: Layer) {
  claim before folder.save_manifest(_, saved) { commits_just(saved, change) }
  claim if succeeds { folder.save_manifest returned _ }

  _turn = folder.wait_for_turn(dir)
  _ = commit(dir, change)
}
