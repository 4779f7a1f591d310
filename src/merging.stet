// Merges runs a window of keys at a time, for reads and compactions alike. A window ends wherever a
// run does, so below level 0 only one run of each level is in memory at once.
import ./contents { Contents }
import ./folder
import ./keys { Key, Range }
import ./layer { Layer, flatten, newest_entry }
import ./manifest { Pending, Run }
import ./pending { withdrawals_for }
import ./scans { Cell }

// Returns the first window of `rest`.
fn first_window(runs: [Run], rest: Range) -> Range {
  claim result.start == rest.start and result.end <= rest.end

  var end = rest.end
  for run in runs {
    if rest.start < run.range.end and run.range.end < end { end = run.range.end }
  }

  Range { start: rest.start, end }
}

// A merge in progress. The runs are listed oldest first, and the keys from `start` to `end` are
// left.
pub type Merge {
  pub readonly runs: [Run],
  pub readonly pending: [Pending],
  pub readonly start: Key,
  pub readonly end: Key,
  loaded: Map<Size, Layer>,  // By position in `runs`.
}
  claim @start <= @end
  claim every at, layer in @loaded { at < @runs.size and layer.lies_in(@runs[at].range) }

pub fn Merge.new(runs: [Run], pending: [Pending], range: Range) -> Merge {
  Merge { runs, pending, start: range.start, end: range.end, loaded: Map() }
}

pub fn Merge.is_done(self) -> Bool { @start == @end }

// The layers that are in memory are those of their runs, and the same withdrawals are pending.
pub spec fn Merge.is_from(self, contents: Contents) -> Bool {
  contents.pending == @pending
    and every at, layer in @loaded { contents.layers.get(@runs[at].file) == layer }
}

// Returns the next window, and the layer that the runs make there.
pub fn Merge.next(edit self, dir: Path) -> (Range, Layer) {
  require not @is_done()
  claim before folder.use_run(file, _) {
    any run in old @runs { run.file == file }
  }

  claim @runs == old @runs and @end == old @end
  claim if succeeds { result.0.start == old @start and result.0.end == @start }
  claim every contents: Contents {
    if succeeds and contents.matches_files() and (old self).is_from(contents) {
      @is_from(contents) and every cell: Cell {
        result.1.entry(cell)
          == if result.0.has(cell.key) { contents.of_runs(@runs, cell) } else { :nothing }
      }
    }
  }

  window = first_window(@runs, Range { start: @start, end: @end })
  var parts = List<Layer>()
  for at, run in @runs {
    invariant every i, layer in @loaded { i < @runs.size and layer.lies_in(@runs[i].range) }
    invariant every contents: Contents {
      if contents.matches_files() and (old self).is_from(contents) {
        @is_from(contents) and every cell: Cell {
          newest_entry(parts, cell)
            == if window.has(cell.key) { contents.of_runs(@runs[..at], cell) } else { :nothing }
        }
      }
    }

    if not run.range.overlaps(window) { continue }
    layer = @loaded.get_or_insert_by(at, () => folder.read_run(dir, run))
    parts.push(layer.within(window).erased_by(withdrawals_for(@pending, run)))
    if run.range.end <= window.end { _ = @loaded.swap_remove(at) }
  }

  @start = window.end
  (window, flatten(parts))
}
