// What a store means, for proofs: the scan that a read should give for each key.
//
// A proof can't see the disk. So a claim is made for every `Contents`, under the condition that it
// `matches_files`. That's all it takes on trust: a file reads back as the layer that was put there.
import ./folder
import ./keys { Key, Range }
import ./layer { Entry, Layer, Scan }
import ./manifest { Extent, Manifest, Run }

// The layer that each run and each log holds. A log has a new extent after every write.
pub spec data Contents { layers: SpecMap<Extent, Layer> }

// True if all the reads and writes so far agree with these contents.
pub spec fn Contents.matches_files(self) -> Bool {
  (every folder.read_run(_, run) returned layer { @layers.get(run.file) == layer })
    and (every folder.write_run(_, _, _, layer) returned run { @layers.get(run.file) == layer })
    and (every folder.read_log(_, log) returned layer { @layers.get(log) == layer })
    and every folder.append_to_log(_, log, layer) returned grown {
      every key: Key {
        @of_log(grown, key) == layer.entry(key).over(@of_log(log, key))
      }
    }
}

pub spec fn Contents.of_file(self, file: Extent, key: Key) -> Entry {
  if @layers.get(file) is some(layer) { layer.entry(key) } else { :nothing }
}

pub spec fn Contents.of_run(self, run: Run, key: Key) -> Entry {
  if run.range.has(key) { @of_file(run.file, key) } else { :nothing }
}

// The entry of the newest run that has one. The runs are listed oldest first.
pub spec fn Contents.of_runs(self, runs: [Run], key: Key) -> Entry {
  claim (result is :nothing) == every run in runs { @of_run(run, key) is :nothing }
  claim result is :nothing or any run in runs { @of_run(run, key) == result }

  newest = runs.last() else return :nothing
  @of_run(newest, key).over(@of_runs(runs[..runs.size - 1], key))
}

pub spec fn Contents.of_log(self, log: Extent, key: Key) -> Entry {
  if log.size == 0 { :nothing } else { @of_file(log, key) }
}

// The scan that the store has for a key. The log is newer than every run.
pub spec fn Contents.scan_at(self, manifest: Manifest, key: Key) -> Scan? {
  @of_log(manifest.log, key).over(@of_runs(manifest.runs, key)).shown()
}

// The rule for a flush or a compaction: every key has the scan that it had, or still has none, and
// every run that's listed is safely on the disk.
pub spec fn only_rearranges(now: Manifest, was: Manifest) -> Bool {
  (every run in now.runs { folder.is_durable(run, was.runs) }) and every contents: Contents {
    if contents.matches_files() {
      every key: Key { contents.scan_at(now, key) == contents.scan_at(was, key) }
    }
  }
}

// True if the change's scans can be read, what else it withdrew is gone, and the rest is as it was.
pub spec fn Contents.has_change(self, now: Manifest, was: Manifest, change: Layer) -> Bool {
  (every scan in change.scans { @scan_at(now, scan.key) == scan }) and every key: Key {
    if not change.scans.any(scan => scan.key == key) {
      if change.withdraws(key) {
        @scan_at(now, key) is none
      } else {
        @scan_at(now, key) == @scan_at(was, key)
      }
    }
  }
}

// True if these are all the scans that the store has in the window, and no others.
pub spec fn Contents.shows(self, manifest: Manifest, window: Range, scans: [Scan]) -> Bool {
  every scan: Scan {
    scans.has(scan) == (window.has(scan.key) and @scan_at(manifest, scan.key) == scan)
  }
}

pub proof fn Contents.joins(self, older: [Run], newer: [Run], key: Key) {
  claim @of_runs(older + newer, key) == @of_runs(newer, key).over(@of_runs(older, key))

  if not newer.is_empty() { @joins(older, newer[..newer.size - 1], key) }
}
