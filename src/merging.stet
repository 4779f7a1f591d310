// Merges runs a window of keys at a time, for reads and compactions alike. A window ends wherever a
// run does, so below level 0 only one run of each level is in memory at once.
import ./folder
import ./keys { Key, Range }
import ./layer { Layer, flatten }
import ./manifest { Run }

// Returns the first window of `rest`.
fn first_window(runs: [Run], rest: Range) -> Range {
  claim result.start == rest.start and result.end <= rest.end

  var end = rest.end
  for run in runs {
    if rest.start < run.range.end and run.range.end < end { end = run.range.end }
  }

  Range { start: rest.start, end }
}

// Splits `range` into windows, and passes each in turn to `receive`, with the layer that the runs
// make there. The runs are listed oldest first.
pub fn each_window<E>(dir: Path, runs: [Run], range: Range, receive: fn(Range, Layer) fails E) {
  var loaded = Map<Size, Layer>(), start = range.start
  while start < range.end {
    window = first_window(runs, Range { start, end: range.end })
    var parts = List<Layer>()
    for run in runs {
      if not run.range.overlaps(window) { continue }
      layer = loaded.get_or_insert_by(run.file.number, () => folder.read_run(dir, run))
      parts.push(layer.within(window))
      if run.range.end <= window.end { _ = loaded.swap_remove(run.file.number) }
    }

    receive(window, flatten(parts))
    start = window.end
  }
}
