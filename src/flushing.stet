// Empties the log into the newest runs.
import ./contents { Contents, only_rearranges }
import ./folder { is_free, is_numbered_between }
import ./layer { Layer }
import ./manifest { Extent, Manifest }
import ./new_runs { NewRuns }
import ./pending { add_pending, discard_spent_pending }
import ./scans { Cell }

// A read holds whole runs in memory, so a log that has this many scans over the run size is cut.
// One with fewer stays whole, since more runs would be merged more often. This mustn't be less than
// a load's usual batch, which overfills the log nearly every time.
const excess_to_cut = 10_000

// Writes a layer as the newest runs. No withdrawal that's pending applies to them.
fn add_to_level_0(dir: Path, edit manifest: Manifest, layer: Layer) {
  proved require manifest.is_well_numbered()
  claim manifest.is_well_numbered()
  claim is_numbered_between(old manifest, manifest)
  claim every contents: Contents {
    if succeeds and contents.matches_files() {
      every cell: Cell {
        older = contents.seen_by(old manifest).of_runs(old manifest.runs, cell)
        contents.seen_by(manifest).of_runs(manifest.runs, cell) == layer.entry(cell).over(older)
      }
    }
  }

  var output = NewRuns.new(0)
  if layer.scans.size - excess_to_cut >= manifest.sizes.run_size {
    last_piece = output.write_full_pieces(dir, edit manifest, layer)
    output.write_whole(dir, edit manifest, last_piece)
  } else {
    output.write_whole(dir, edit manifest, layer)
  }

  prove every contents: Contents {
    every cell: Cell {
      seen = contents.seen_by(manifest)
      seen.of_runs(manifest.runs + output.runs, cell)
        == seen.of_runs(output.runs, cell).over(seen.of_runs(manifest.runs, cell))
    }
  } by {
    contents.seen_by(manifest).joins(manifest.runs, output.runs, cell)
  }

  // allow(slow-guard): one pass over the list costs far less than saving it.
  manifest.runs = manifest.runs + output.runs
}

// Writes the log out to level 0, and starts an empty log. Its selective withdrawals go to the
// manifest instead.
pub fn flush(dir: Path, edit manifest: Manifest) {
  proved require manifest.is_well_numbered()
  claim if succeeds { manifest.is_well_numbered() }
  claim before folder.save_manifest(_, saved) { only_rearranges(saved, old manifest) }
  claim if succeeds { only_rearranges(manifest, old manifest) }
  claim before folder.write_run(_, number, _, _) { is_free(number, old manifest) }
  claim before folder.save_manifest(_, saved) { is_free(saved.log.number, old manifest) }

  if manifest.logged_entries == 0 { return }
  logged = folder.read_log(dir, manifest.log)
  add_pending(edit manifest, logged.selective)
  add_to_level_0(dir, edit manifest, logged.without_selective())
  manifest.log = Extent { number: manifest.take_number() }
  manifest.logged_entries = 0
  prove only_rearranges(manifest, old manifest)
  discard_spent_pending(edit manifest)
  folder.save_manifest(dir, manifest)
}
