// Carries out a compaction's plan: merges its runs, and writes the result as new ones.
import ./contents { Contents, only_rearranges }
import ./folder { is_durable, is_free, is_numbered_between }
import ./keys { Range }
import ./layer { Entry, Layer }
import ./manifest { Manifest, Run }
import ./merging { Merge }
import ./pending { discard_spent_pending }
import ./planning { Plan }
import ./range_set { covers }
import ./scans { Cell }

// Cuts the merged data into runs. `pending` is what doesn't fill one yet.
type Output { level: Size, pending: Layer = Layer.empty(), runs: List<Run> = [] }
  claim every run in @runs { run.level == @level }

// What all that was added says of a cell.
spec fn Output.entry(self, contents: Contents, cell: Cell) -> Entry {
  @pending.entry(cell).over(contents.of_runs(@runs, cell))
}

fn Output.write(edit self, dir: Path, edit manifest: Manifest, layer: Layer) {
  proved require manifest.is_well_numbered()
  claim every run in @runs { is_durable(run, old @runs) }
  claim every run in @runs {
    (old @runs).has(run) or run.file.number < manifest.next_number
  }

  claim is_numbered_between(old manifest, manifest)
  claim every contents: Contents {
    if succeeds and contents.matches_files() and contents.pending == old manifest.pending {
      every cell: Cell {
        contents.of_runs(@runs, cell) == layer.entry(cell).over(contents.of_runs(old @runs, cell))
      }
    }
  }

  if layer.entry_count() == 0 { return }
  @runs.push(folder.write_run(dir, manifest.take_number(), @level, layer))
}

// The layer's keys have to come after all that were added before.
fn Output.add(edit self, dir: Path, edit manifest: Manifest, layer: Layer) {
  proved require manifest.is_well_numbered()
  claim every run in @runs { is_durable(run, old @runs) }
  claim every run in @runs {
    (old @runs).has(run) or run.file.number < manifest.next_number
  }

  claim is_numbered_between(old manifest, manifest)
  claim every contents: Contents {
    if succeeds and contents.matches_files() and contents.pending == old manifest.pending {
      every cell: Cell {
        @entry(contents, cell) == layer.entry(cell).over((old self).entry(contents, cell))
      }
    }
  }

  joined = layer.over(@pending)
  span = joined.span() else return
  var start = span.start
  for end in joined.cut_points(manifest.sizes.run_size) {
    invariant span.start <= start and is_numbered_between(old manifest, manifest)
    invariant every contents: Contents {
      if contents.matches_files() and contents.pending == old manifest.pending {
        every cell: Cell {
          earlier = contents.of_runs(old @runs, cell)
          contents.of_runs(@runs, cell)
            == if cell.key < start { joined.entry(cell).over(earlier) } else { earlier }
        }
      }
    }

    @write(dir, edit manifest, joined.within(Range { start, end }))
    start = end
  }

  @pending = joined.within(Range { start, end: span.end })
}

// Writes the runs that replace the plan's inputs, and returns them.
fn write_outputs(dir: Path, edit manifest: Manifest, plan: Plan) -> List<Run> {
  proved require manifest.is_well_numbered()
  claim before folder.write_run(_, number, _, _) { is_free(number, old manifest) }
  claim before folder.use_run(file, _) { plan.takes_any(old manifest.runs, [file]) }
  claim if succeeds and plan.is_full {
    every run in old manifest.runs { not plan.takes(run) or folder.check_run(dir, run) returned _ }
  }

  claim manifest == Manifest { ..old manifest, next_number: manifest.next_number }
  claim manifest.next_number >= old manifest.next_number
  claim if succeeds {
    every run in result { run.file.number < manifest.next_number }
  }

  claim if succeeds {
    every run in result {
      run.level == plan.target and is_durable(run, old manifest.runs)
    }
  }

  claim every contents: Contents {
    if succeeds and contents.matches_files() and contents.pending == old manifest.pending {
      every cell: Cell { plan.is_met_by(result, old manifest.runs, contents, cell) }
    }
  }

  inputs = manifest.runs.filter(run => plan.takes(run))
  span = planning.span_of(inputs) else panic("a plan takes at least one run")

  // A lone run goes down a level without being rewritten, unless it has withdrawals to discard.
  // It keeps its number, so the pending ones still apply to it.
  if inputs is [only] and only.withdrawal_count == 0 {
    moved = Run { ..only, level: plan.target }
    if not plan.is_full { return [moved] }

    // A full compaction only spares one that's sound, and that a rewrite would leave as it is.
    if manifest.pending.is_empty() and only.scan_count <= manifest.sizes.run_size {
      folder.check_run(dir, only)
      return [moved]
    }
  }

  // Every load tries a merge that was put off, and it mustn't spend much time, memory or disk on
  // one that's bound to fail.
  for run in inputs { folder.check_run(dir, run) }

  below = plan.ranges_below(manifest.runs)
  pending = copy manifest.pending
  var output = Output { level: plan.target }, merge = Merge.new(inputs, pending, span)
  while not merge.is_done() {
    // The merge goes through all the inputs' keys, and those before its start are done.
    invariant merge.runs == inputs and merge.end == span.end and span.start <= merge.start
    invariant is_numbered_between(old manifest, manifest)
    invariant every run in output.runs { is_durable(run, old manifest.runs) }
    invariant every run in output.runs { run.file.number < manifest.next_number }
    invariant every contents: Contents {
      if contents.matches_files() and contents.pending == old manifest.pending {
        merge.is_from(contents) and every cell: Cell {
          done = if cell.key < merge.start { contents.of_runs(inputs, cell) } else { Entry.nothing }
          output.entry(contents, cell).may_replace(done, covers(below, cell.key))
        }
      }
    }

    (_, merged) = merge.next(dir)
    output.add(dir, edit manifest, merged.without_spent_withdrawals(below))
  }

  output.write(dir, edit manifest, output.pending)
  output.runs
}

// Lists the outputs in place of the plan's inputs. Inside `carry_out`, this is very slow to prove.
fn with_outputs(take manifest: Manifest, plan: Plan, outputs: [Run]) -> Manifest {
  proved require plan.keeps_order(manifest.runs)
  proved require every run in outputs { run.level == plan.target }

  Manifest { ..manifest, runs: plan.apply(manifest.runs, outputs) }
}

// The store changes only at the end, when the manifest is saved.
pub fn carry_out(dir: Path, edit manifest: Manifest, plan: Plan) {
  proved require plan.keeps_order(manifest.runs) and manifest.is_well_numbered()
  claim if succeeds {
    manifest.is_well_numbered() and only_rearranges(manifest, old manifest)
  }

  claim before folder.save_manifest(_, saved) { only_rearranges(saved, old manifest) }
  claim before folder.use_run(file, _) { plan.takes_any(old manifest.runs, [file]) }

  outputs = write_outputs(dir, edit manifest, plan)
  manifest = with_outputs(manifest, plan, outputs)
  discard_spent_pending(edit manifest)
  folder.save_manifest(dir, manifest)
}
