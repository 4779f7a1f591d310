// Carries out a compaction's plan: merges its runs, and writes the result as new ones.
import ./contents { Contents, only_rearranges }
import ./folder { is_durable, is_free, is_numbered_between }
import ./layer { Entry, Layer }
import ./manifest { Manifest, Run }
import ./merging { Merge }
import ./new_runs { NewRuns }
import ./pending { discard_spent_pending }
import ./planning { Plan }
import ./range_set { covers }
import ./scans { Cell }

// Returns the plan's input if it has just one, and that can go down a level without being
// rewritten. Its file keeps its number, so the pending withdrawals still apply to it.
fn run_to_move(manifest: Manifest, plan: Plan) -> Run? {
  claim if result is some(only) { manifest.runs.filter(run => plan.takes(run)) == [only] }

  [only] = manifest.runs.filter(run => plan.takes(run)) else return none
  if only.withdrawal_count > 0 { return none }  // A merge may be able to discard them.

  // A full compaction only spares a run that a merge would leave as it is.
  is_finished = manifest.pending.is_empty() and only.scan_count <= manifest.sizes.run_size
  if plan.is_full and not is_finished { none } else { only }
}

// Merges the plan's inputs into new runs, and returns those.
fn write_outputs(dir: Path, edit manifest: Manifest, plan: Plan) -> List<Run> {
  proved require manifest.is_well_numbered()
  claim before folder.write_run(_, number, _, _) { is_free(number, old manifest) }
  claim before folder.use_run(file, _) { plan.takes_any(old manifest.runs, [file]) }
  claim if succeeds {
    every run in old manifest.runs { not plan.takes(run) or folder.check_run(dir, run) returned _ }
  }

  claim manifest == Manifest { ..old manifest, next_number: manifest.next_number }
  claim manifest.next_number >= old manifest.next_number
  claim if succeeds {
    every run in result { run.file.number < manifest.next_number }
  }

  claim if succeeds {
    every run in result {
      run.level == plan.target and is_durable(run, old manifest.runs)
    }
  }

  claim every contents: Contents {
    if succeeds and contents.matches_files() and contents.pending == old manifest.pending {
      every cell: Cell { plan.is_met_by(result, old manifest.runs, contents, cell) }
    }
  }

  inputs = manifest.runs.filter(run => plan.takes(run))
  span = planning.span_of(inputs) else panic("a plan takes at least one run")

  // Every load tries a merge that was put off, and it mustn't spend much time, memory or disk on
  // one that's bound to fail.
  for run in inputs { folder.check_run(dir, run) }

  below = plan.ranges_below(manifest.runs)
  withdrawals = copy manifest.pending
  var merge = Merge.new(inputs, withdrawals, span), output = NewRuns.new(plan.target)
  var unwritten = Layer.empty()  // What has been merged, but doesn't fill a run yet.
  while not merge.is_done() {
    // The merge goes through all the inputs' keys, and those before its start are done.
    invariant merge.runs == inputs and merge.end == span.end and span.start <= merge.start
    invariant is_numbered_between(old manifest, manifest)
    invariant every contents: Contents {
      if contents.matches_files() and contents.pending == old manifest.pending {
        merge.is_from(contents) and every cell: Cell {
          done = if cell.key < merge.start { contents.of_runs(inputs, cell) } else { Entry.nothing }
          made = unwritten.entry(cell).over(contents.of_runs(output.runs, cell))
          made.may_replace(done, covers(below, cell.key))
        }
      }
    }

    (_, merged) = merge.next(dir)
    joined = merged.without_spent_withdrawals(below).over(unwritten)
    unwritten = output.write_full_pieces(dir, edit manifest, joined)
  }

  output.write_whole(dir, edit manifest, unwritten)
  output.runs
}

// Lists the outputs in place of the plan's inputs. Inside `carry_out`, this is very slow to prove.
fn with_outputs(take manifest: Manifest, plan: Plan, outputs: [Run]) -> Manifest {
  proved require plan.keeps_order(manifest.runs)
  proved require every run in outputs { run.level == plan.target }

  Manifest { ..manifest, runs: plan.apply(manifest.runs, outputs) }
}

// Moves or merges the plan's inputs. The store changes only at the end, when the manifest is saved.
pub fn carry_out(dir: Path, edit manifest: Manifest, plan: Plan) {
  proved require plan.keeps_order(manifest.runs) and manifest.is_well_numbered()
  claim if succeeds {
    manifest.is_well_numbered() and only_rearranges(manifest, old manifest)
  }

  claim before folder.save_manifest(_, saved) { only_rearranges(saved, old manifest) }
  claim before folder.use_run(file, _) { plan.takes_any(old manifest.runs, [file]) }
  claim if succeeds and plan.is_full {
    every run in old manifest.runs { not plan.takes(run) or folder.check_run(dir, run) returned _ }
  }

  outputs: List<Run> = if run_to_move(manifest, plan) is some(only) {
    if plan.is_full { folder.check_run(dir, only) }
    [Run { ..only, level: plan.target }]
  } else {
    write_outputs(dir, edit manifest, plan)
  }

  prove every contents: Contents {
    if contents.matches_files() {
      every cell: Cell {
        plan.is_met_by(outputs, manifest.runs, contents.seen_by(manifest), cell)
      }
    }
  }

  manifest = with_outputs(manifest, plan, outputs)
  discard_spent_pending(edit manifest)
  folder.save_manifest(dir, manifest)
}
