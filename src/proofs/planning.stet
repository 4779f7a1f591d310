// The lemmas behind the claims on plans.
part of planning

// What `Runs` says of neighbors holds for every pair.
proof fn all_pairs_in_order(runs: Runs, count: Size) {
  require count <= runs.size
  claim every j in 0..count {
    every i in 0..j {
      runs[i].level > runs[j].level
        or (runs[i].level == runs[j].level
          and (runs[i].level == 0 or runs[i].range.end <= runs[j].range.start))
    }
  }

  if count > 0 { all_pairs_in_order(runs, count - 1) }
}

proof fn one_run_per_level_has_key(runs: Runs, level: Size, key: Key) {
  require level > 0
  claim every a in runs {
    every b in runs {
      if a.level == level and b.level == level and a.range.has(key) and b.range.has(key) { a == b }
    }
  }
}

// Where a run stands to a plan. Among the runs that share a key, this is also their order of age.
spec type Place = below | beside | taken | above

spec fn Plan.place_of(self, run: Run) -> Place {
  if @takes(run) { return :taken }
  if run.level > @target { :below } else if run.level == @target { :beside } else { :above }
}

spec fn Plan.runs_at(self, place: Place, runs: [Run]) -> [Run] {
  runs.filter(run => @place_of(run) == place)
}

spec fn Plan.entry_at(self, place: Place, runs: [Run], contents: Contents, cell: Cell) -> Entry {
  opaque

  claim (result is :nothing) == every run in runs {
    @place_of(run) != place or contents.of_run(run, cell) is :nothing
  }

  contents.of_runs(@runs_at(place, runs), cell)
}

proof fn one_more_run(
  plan: Plan,
  place: Place,
  runs: [Run],
  at: Size,
  contents: Contents,
  cell: Cell,
) {
  require at < runs.size

  spec added = if plan.place_of(runs[at]) == place {
    contents.of_run(runs[at], cell)
  } else {
    Entry.nothing
  }

  claim plan.entry_at(place, runs[..at + 1], contents, cell)
    == added.over(plan.entry_at(place, runs[..at], contents, cell))
}

proof fn splits_by_place(plan: Plan, runs: Runs, count: Size, contents: Contents, cell: Cell) {
  require plan.keeps_order(runs), count <= runs.size

  spec above = plan.entry_at(:above, runs[..count], contents, cell)
  spec taken = plan.entry_at(:taken, runs[..count], contents, cell)
  spec beside = plan.entry_at(:beside, runs[..count], contents, cell)
  spec below = plan.entry_at(:below, runs[..count], contents, cell)
  claim contents.of_runs(runs[..count], cell) == above.over(taken).over(beside).over(below)
  claim taken is :nothing or beside is :nothing

  if count == 0 { return }
  at = count - 1
  splits_by_place(plan, runs, at, contents, cell)
  one_more_run(plan, :above, runs, at, contents, cell)
  one_more_run(plan, :taken, runs, at, contents, cell)
  one_more_run(plan, :beside, runs, at, contents, cell)
  one_more_run(plan, :below, runs, at, contents, cell)
  prove contents.of_runs(runs[..count], cell)
    == contents.of_run(runs[at], cell).over(contents.of_runs(runs[..at], cell))
  if contents.of_run(runs[at], cell) is :nothing { return }

  all_pairs_in_order(runs, count)
  place = plan.place_of(runs[at])

  // The new run has the key, so no earlier one with that key stands in a higher place.
  prove if place is not :above {
    plan.entry_at(:above, runs[..at], contents, cell) is :nothing
  }

  // A run that's left at the target or below it is never newer than an input with the same key.
  prove if place is :beside | :below {
    plan.entry_at(:taken, runs[..at], contents, cell) is :nothing
  }

  // Nor can a run that's left at the target be older than such an input, or than a deeper run.
  prove if place is :taken | :below {
    plan.entry_at(:beside, runs[..at], contents, cell) is :nothing
  }
}

proof fn outputs_stand_in_for_inputs(
  plan: Plan,
  runs: Runs,
  outputs: [Run],
  at_target: [Run],
  applied: Runs,
) {
  spec (below, beside, above) =
    (plan.runs_at(:below, runs), plan.runs_at(:beside, runs), plan.runs_at(:above, runs))

  require plan.keeps_order(runs)
  require every run in outputs { run.level == plan.target }
  require is_permutation(at_target, beside + outputs), applied == below + at_target + above

  claim every contents: Contents {
    every cell: Cell {
      if plan.is_met_by(outputs, runs, contents, cell) {
        contents.of_runs(applied, cell).shown() == contents.of_runs(runs, cell).shown()
      }
    }
  } by {
    // At most one run at the target has the key, so sorting them doesn't change its entry.
    one_run_per_level_has_key(applied, plan.target, cell.key)
    prove every run in at_target { applied.has(run) and run.level == plan.target }
    prove contents.of_runs(at_target, cell) == contents.of_runs(beside + outputs, cell)

    splits_by_place(plan, runs, runs.size, contents, cell)
    prove plan.runs_at(:taken, runs) == runs.filter(run => plan.takes(run))
    contents.joins(beside, outputs, cell)
    contents.joins(below, at_target, cell)
    contents.joins(below + at_target, above, cell)
  }
}
