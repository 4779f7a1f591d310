// Writes layers out as new runs, for flushes and merges alike.
import ./contents { Contents }
import ./folder { is_durable, is_numbered_between }
import ./keys { Range }
import ./layer { Layer }
import ./manifest { Manifest, Run }
import ./scans { Cell }

// The runs that were written for one level. They join the store when a saved manifest lists them.
pub type NewRuns { pub readonly level: Size, pub readonly runs: List<Run> }
  claim every run in @runs { run.level == @level }

pub fn NewRuns.new(level: Size) -> NewRuns { NewRuns { level, runs: [] } }

// Writes the layer as one run, unless it's empty. No withdrawal that's pending applies to it.
pub fn NewRuns.write_whole(edit self, dir: Path, edit manifest: Manifest, layer: Layer) {
  proved require manifest.is_well_numbered()
  claim every run in @runs { is_durable(run, old @runs) }
  claim every run in @runs {
    (old @runs).has(run) or run.file.number < manifest.next_number
  }

  claim is_numbered_between(old manifest, manifest)
  claim every contents: Contents {
    if succeeds and contents.matches_files() and contents.pending == old manifest.pending {
      every cell: Cell {
        contents.of_runs(@runs, cell) == layer.entry(cell).over(contents.of_runs(old @runs, cell))
      }
    }
  }

  if layer.entry_count() == 0 { return }
  @runs.push(folder.write_run(dir, manifest.take_number(), @level, layer))
}

// Cuts the layer into pieces of the store's run size, and writes all but the last. It returns that
// one, which may have room for more.
pub fn NewRuns.write_full_pieces(
  edit self,
  dir: Path,
  edit manifest: Manifest,
  layer: Layer,
) -> Layer {
  proved require manifest.is_well_numbered()
  claim every run in @runs { is_durable(run, old @runs) }
  claim every run in @runs {
    (old @runs).has(run) or run.file.number < manifest.next_number
  }

  claim is_numbered_between(old manifest, manifest)
  claim every contents: Contents {
    if succeeds and contents.matches_files() and contents.pending == old manifest.pending {
      every cell: Cell {
        result.entry(cell).over(contents.of_runs(@runs, cell))
          == layer.entry(cell).over(contents.of_runs(old @runs, cell))
      }
    }
  }

  span = layer.span() else return Layer.empty()
  var start = span.start
  for end in layer.cut_points(manifest.sizes.run_size) {
    invariant span.start <= start and is_numbered_between(old manifest, manifest)
    invariant every contents: Contents {
      if contents.matches_files() and contents.pending == old manifest.pending {
        every cell: Cell {
          earlier = contents.of_runs(old @runs, cell)
          contents.of_runs(@runs, cell)
            == if cell.key < start { layer.entry(cell).over(earlier) } else { earlier }
        }
      }
    }

    @write_whole(dir, edit manifest, layer.within(Range { start, end }))
    start = end
  }

  layer.within(Range { start, end: span.end })
}
