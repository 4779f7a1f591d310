// Reads scans from the store: the log, laid over all the runs.
import ./contents { Contents }
import ./folder
import ./keys { Hours, Key, Range }
import ./layer { Layer }
import ./manifest { Manifest }
import ./merging { Merge }
import ./scans { Cell, Scan, in_order }

// Goes through the scans that one manifest has in a range and some hours, a window of keys at a
// time. The caller has to keep that manifest's files, by a reader's lock.
pub type Walk { logged: Layer, pub readonly merge: Merge, hours: Hours }

pub fn Walk.new(dir: Path, manifest: Manifest, range: Range, hours: Hours) -> Walk {
  claim if succeeds {
    result.is_of(manifest, range, hours) and result.merge.start == range.start
  }

  logged = folder.read_log(dir, manifest.log)
  Walk { logged, merge: Merge.new(manifest.runs, manifest.pending, range), hours }
}

pub fn Walk.is_done(self) -> Bool { @merge.is_done() }

// True if the walk was made from these, and what it has in memory came from the manifest's files.
pub spec fn Walk.is_of(self, manifest: Manifest, range: Range, hours: Hours) -> Bool {
  @merge.runs == manifest.runs
    and range.start <= @merge.start
    and @merge.end == range.end
    and @hours == hours
    and every contents: Contents {
      if contents.matches_files() {
        @merge.is_from(contents.seen_by(manifest))
          and every cell: Cell { @logged.entry(cell) == contents.of_log(manifest.log, cell) }
      }
    }
}

// Returns the next window, and the scans that a read gives there.
pub fn Walk.next(edit self, dir: Path) -> (Range, List<Scan>) {
  require not @is_done()

  (window, merged) = @merge.next(dir)
  (window, @logged.within(window).over(merged).into_scans(@hours))
}

// A claim can't name a callback's calls, so they all go through here.
fn deliver<E>(_window: Range, scans: [Scan], receive: fn([Scan]) fails E) { receive(scans) }

// True if the windows that were delivered so far end at this key.
spec fn is_delivered_up_to(key: Key, range: Range) -> Bool {
  (deliver never called and key == range.start)
    or (last deliver(window, _, _) returned _ and key == window.end)
}

// Passes the scans that are in both the range and the hours to `receive`, in order, some at a time.
// They're as the store had them at one moment, whatever is written meanwhile.
pub fn read<E>(dir: Path, range: Range, hours: Hours, receive: fn([Scan]) fails E) {
  claim never uses files except [files.read, folder.lock_for_reading, receive]

  // The windows follow each other, from one end of the range to the other.
  claim before deliver(window, _, _) {
    is_delivered_up_to(window.start, range) and window.end <= range.end
  }

  claim if succeeds { is_delivered_up_to(range.end, range) }

  // Each comes with all the scans that one manifest has there, and no others, once and in order.
  claim folder.read_manifest.calls.size <= 1
  claim before folder.read_manifest(_) { folder.lock_for_reading(dir) returned _ }
  claim before deliver(_, scans, _) { in_order(scans) }
  claim before deliver(window, scans, _) {
    last folder.read_manifest returned manifest and every contents: Contents {
      if contents.matches_files() { contents.shows(manifest, window, hours, scans) }
    }
  }

  _lock = folder.lock_for_reading(dir)
  manifest = folder.read_manifest(dir)
  var walk = Walk.new(dir, manifest, range, hours)
  while not walk.is_done() {
    invariant is_delivered_up_to(walk.merge.start, range)  // So no key is skipped or repeated.
    invariant walk.is_of(manifest, range, hours)

    (window, scans) = walk.next(dir)
    deliver(window, scans, receive)
  }
}
