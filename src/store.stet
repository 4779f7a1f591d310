// The storage engine. A store is a folder, and each call here starts from that folder's manifest.
// So there's no separate recovery, and any number of processes can use a store together.
import ./contents { Contents }
import ./folder
import ./layer { Layer }
import ./manifest { Manifest, Sizes }

pub fn create(dir: Path, sizes: Sizes = Sizes {}) { folder.create(dir, Manifest { sizes }) }

// Makes one change to the store while no other writer can, even if `lock` has been deleted. Saving
// the manifest lets the next one in, so that has to be the last thing that `work` does.
pub fn change_alone<T: Owned, E>(dir: Path, work: fn(edit Manifest) -> T fails E) -> T {
  claim before folder.read_manifest(_) { folder.lock_manifest(dir) returned _ } except [work]

  _lock = folder.lock_manifest(dir)
  var manifest = folder.read_manifest(dir)
  folder.remove_unused_files(dir, manifest)  // What was replaced or cut short may fill the disk.
  work(edit manifest)
}

// Removes the unused files, as every change does first.
pub fn tidy(dir: Path) {
  change_alone(dir, (edit _manifest) => {})
}

// Logs a change, and returns the manifest from just before it.
pub fn commit(dir: Path, change: Layer) -> Manifest {
  change_alone(dir, (edit manifest) => {
    was = copy manifest
    manifest.log = folder.append_to_log(dir, manifest.log, change)
    manifest.logged_entries += change.entry_count()
    folder.save_manifest(dir, manifest)
    was
  })
}

// Logs a batch of scans or a withdrawal. It's durable once this returns. After a kill or a failure,
// the store has all of it or none.
pub fn write(dir: Path, change: Layer) {
  claim before folder.save_manifest(_, saved) {
    last folder.append_to_log(_, _, _) returned log and saved.log == log
  }

  claim if succeeds { folder.save_manifest returned _ }
  claim before folder.read_manifest(_) { folder.lock_for_writing(dir) returned _ }
  claim before folder.save_manifest(_, saved) {
    last folder.read_manifest returned was and saved.runs == was.runs and every contents: Contents {
      if contents.matches_files() { contents.has_change(saved, was, change) }
    }
  }

  _lock = folder.lock_for_writing(dir)
  _ = commit(dir, change)
}
