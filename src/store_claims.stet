// Claims on the whole program. The other modules say what each of their functions may do to the
// store, and these say that no command has a way around those functions. The claims on
// locking are at the end of main.stet, and use the terms that are defined here.
part of main

import ./compaction
import ./counting
import ./flushing
import ./manifest { Manifest }

// A manifest is only replaced by a write, which makes just its own change, or by upkeep, which
// changes no reading.
claim never uses folder.save_manifest except [
  store.write,
  counting.withdraw_and_count,
  upkeep.catch_up,
  upkeep.compact,
]

// A run is only written by a flush or a merge, and the log is only added to by a write.
claim never uses folder.write_run except [flushing.flush, compaction.write_outputs]
claim never uses folder.append_to_log except [store.write, counting.withdraw_and_count]

// Files are only changed by the functions of folder.stet, whose claims say how.
claim never uses files except [
  files.read,
  io.lock,
  folder.lock_manifest,
  folder.create,
  folder.save_manifest,
  folder.append_to_log,
  folder.write_run,
  folder.remove_unused_files,
]

// The manifest is only read by functions which claim that they take a lock first.
claim never uses folder.read_manifest except [
  store.change_under_lock,
  reading.read,
  status.show_and_check,
]

// True if the manifest that was locked hasn't been replaced, which would let another writer in.
spec fn is_alone() -> Bool {
  folder.lock_manifest returned _ and folder.save_manifest never called
}

// True of the manifest that was read last. Under the lock, that's also the one that a reader gets.
spec fn is_current(manifest: Manifest) -> Bool {
  last folder.read_manifest returned current and manifest == current
}
