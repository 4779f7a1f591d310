// The lemmas behind the claims on plans.
part of planning

// What `Runs` says of neighbors holds for every pair.
proof fn all_pairs_in_order(runs: Runs, count: Size) {
  require count <= runs.size
  claim every j in 0..count {
    every i in 0..j {
      runs[i].level > runs[j].level
        or (runs[i].level == runs[j].level
          and (runs[i].level == 0 or runs[i].range.end <= runs[j].range.start))
    }
  }

  if count > 0 { all_pairs_in_order(runs, count - 1) }
}

proof fn one_run_per_level_has_key(runs: Runs, level: Size, key: Key) {
  require level > 0
  claim every a in runs {
    every b in runs {
      if a.level == level and b.level == level and a.range.has(key) and b.range.has(key) { a == b }
    }
  }
}

// Where a run stands to a plan. Among the runs that share a key, this is also their order of age.
spec type Place = below | beside | taken | above

spec fn Plan.place_of(self, run: Run) -> Place {
  if @takes(run) { return :taken }
  if run.level > @target { :below } else if run.level == @target { :beside } else { :above }
}

spec fn Plan.runs_at(self, place: Place, runs: [Run]) -> [Run] {
  runs.filter(run => @place_of(run) == place)
}

spec fn Plan.entry_at(self, place: Place, runs: [Run], contents: Contents, key: Key) -> Entry {
  opaque

  claim (result is :nothing) == every run in runs {
    @place_of(run) != place or contents.of_run(run, key) is :nothing
  }

  contents.of_runs(@runs_at(place, runs), key)
}

proof fn one_more_run(
  plan: Plan,
  place: Place,
  runs: [Run],
  at: Size,
  contents: Contents,
  key: Key,
) {
  require at < runs.size

  spec added = if plan.place_of(runs[at]) == place {
    contents.of_run(runs[at], key)
  } else {
    Entry.nothing
  }

  claim plan.entry_at(place, runs[..at + 1], contents, key)
    == added.over(plan.entry_at(place, runs[..at], contents, key))
}

proof fn splits_by_place(plan: Plan, runs: Runs, count: Size, contents: Contents, key: Key) {
  require plan.keeps_order(runs), count <= runs.size

  spec above = plan.entry_at(:above, runs[..count], contents, key)
  spec taken = plan.entry_at(:taken, runs[..count], contents, key)
  spec beside = plan.entry_at(:beside, runs[..count], contents, key)
  spec below = plan.entry_at(:below, runs[..count], contents, key)
  claim contents.of_runs(runs[..count], key) == above.over(taken).over(beside).over(below)
  claim taken is :nothing or beside is :nothing

  if count == 0 { return }
  at = count - 1
  splits_by_place(plan, runs, at, contents, key)
  one_more_run(plan, :above, runs, at, contents, key)
  one_more_run(plan, :taken, runs, at, contents, key)
  one_more_run(plan, :beside, runs, at, contents, key)
  one_more_run(plan, :below, runs, at, contents, key)
  prove contents.of_runs(runs[..count], key)
    == contents.of_run(runs[at], key).over(contents.of_runs(runs[..at], key))
  if contents.of_run(runs[at], key) is :nothing { return }

  all_pairs_in_order(runs, count)
  place = plan.place_of(runs[at])

  // The new run has the key, so no earlier one with that key stands in a higher place.
  prove if place is not :above { plan.entry_at(:above, runs[..at], contents, key) is :nothing }

  // A run that's left at the target or below it is never newer than an input with the same key.
  prove if place is :beside | :below {
    plan.entry_at(:taken, runs[..at], contents, key) is :nothing
  }

  // Nor can a run that's left at the target be older than such an input, or than a deeper run.
  prove if place is :taken | :below {
    plan.entry_at(:beside, runs[..at], contents, key) is :nothing
  }
}

proof fn outputs_stand_in_for_inputs(
  plan: Plan,
  runs: Runs,
  outputs: [Run],
  at_target: [Run],
  applied: Runs,
) {
  spec (below, beside, above) =
    (plan.runs_at(:below, runs), plan.runs_at(:beside, runs), plan.runs_at(:above, runs))

  require plan.keeps_order(runs)
  require every run in outputs { run.level == plan.target }
  require is_permutation(at_target, beside + outputs), applied == below + at_target + above

  claim every contents: Contents {
    every key: Key {
      if plan.is_met_by(outputs, runs, contents, key) {
        contents.of_runs(applied, key).shown() == contents.of_runs(runs, key).shown()
      }
    }
  } by {
    // At most one run at the target has the key, so sorting them doesn't change its entry.
    one_run_per_level_has_key(applied, plan.target, key)
    prove every run in at_target { applied.has(run) and run.level == plan.target }
    prove contents.of_runs(at_target, key) == contents.of_runs(beside + outputs, key)

    splits_by_place(plan, runs, runs.size, contents, key)
    prove plan.runs_at(:taken, runs) == runs.filter(run => plan.takes(run))
    contents.joins(beside, outputs, key)
    contents.joins(below, at_target, key)
    contents.joins(below + at_target, above, key)
  }
}
