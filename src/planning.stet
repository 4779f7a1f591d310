// Chooses what to merge next, and works out the list of runs that follows from it.
part proofs/planning

import ./contents { Contents }
import ./keys { Key, Range }
import ./layer { Entry }
import ./manifest { Extent, Run, Runs, Sizes }
import ./range_set { covers }
import ./scans { Cell }

// A read looks at every run of level 0, so they're merged down once there are this many.
const max_top_runs = 4

// A compaction. It takes the runs that overlap `range` at the levels from `source` to `target`, and
// replaces them with new runs at `target`. A full one has to leave no hidden reading.
pub data Plan { source: Size, target: Size, range: Range, is_full: Bool = false }
  where source < target

pub fn Plan.takes(self, run: Run) -> Bool {
  @source <= run.level <= @target and run.range.overlaps(@range)
}

// Wherever two runs overlap and the plan takes just one, the merged data stays on the same side of
// the other. So nothing old is lifted over a withdrawal, and no withdrawal sinks below what it
// hides.
pub spec fn Plan.keeps_order(self, runs: [Run]) -> Bool {
  every j in 0..runs.size {
    every i in 0..j {
      (older, newer) = (runs[i], runs[j])
      if older.range.overlaps(newer.range) {
        (not @takes(newer) or @takes(older) or older.level > @target)
          and (not @takes(older) or @takes(newer) or newer.level < @target)
      }
    }
  }
}

// Returns a range around all the runs, or none if there aren't any.
pub fn span_of(runs: [Run]) -> Range? {
  claim (result is none) == runs.is_empty()
  claim if result is some(span) {
    every run in runs { span.start <= run.range.start and run.range.end <= span.end }
  }

  var span = (try runs.first()).range
  for run in runs { span = span.hull(run.range) }
  span
}

// Plans to merge a whole level into the next. Returns none if it's empty.
pub fn whole_level(runs: Runs, level: Size) -> Plan? {
  claim if result is some(plan) { plan.keeps_order(runs) }

  range = try span_of(runs.filter(run => run.level == level))
  Plan { source: level, target: level + 1, range }
}

// Plans to merge every run into the deepest level. Returns none if there are no runs.
pub fn all_levels(runs: Runs) -> Plan? {
  claim if result is some(plan) {
    every run in runs { plan.takes(run) }
  }

  range = try span_of(runs)
  Plan { source: 0, target: max(runs[0].level, 1), range, is_full: true }
}

// Each level below 0 has room for `growth` times as much as the one above it.
fn is_overfull(runs: Runs, level: Size, sizes: Sizes) -> Bool {
  // A level whose room doesn't fit in an Int can never fill.
  room = sizes.growth.checked_pow(level)?.checked_mul(sizes.run_size) else return false
  runs.sum(run => if run.level == level { run.scan_count + run.withdrawal_count } else { 0 }) > room
}

pub fn Plan.takes_any(self, runs: [Run], files: [Extent]) -> Bool {
  runs.any(run => @takes(run) and files.has(run.file))
}

// Returns the compaction that's due, if any. An overfull level gives up the run that was written
// longest ago, which usually has reels that are finished. A compaction that would take one of the
// `damaged` runs is put off, and the other levels go on without it.
pub fn next_due(runs: Runs, sizes: Sizes, damaged: [Extent] = []) -> Plan? {
  claim if result is some(plan) { plan.keeps_order(runs) and not plan.takes_any(runs, damaged) }

  proof all_pairs_in_order(runs, runs.size)

  if runs.count(run => run.level == 0) >= max_top_runs and whole_level(runs, 0) is some(plan) {
    if not plan.takes_any(runs, damaged) { return plan }
  }

  for level in 1..=(try runs.first()).level {
    if not is_overfull(runs, level, sizes) { continue }
    oldest = runs.filter(run => run.level == level).min_by(run => run.file.number)
      else panic("an overfull level has runs")
    plan = Plan { source: level, target: level + 1, range: oldest.range }
    if not plan.takes_any(runs, damaged) { return plan }
  }

  none
}

pub spec fn Plan.has_below(self, runs: [Run], key: Key) -> Bool {
  any run in runs { run.level > @target and run.range.has(key) }
}

// Returns where older scans may survive this compaction: the ranges of all the deeper runs.
pub fn Plan.ranges_below(self, runs: Runs) -> List<Range> {
  // This has every key that a merged run shares with an older run that's left out, at any level.
  claim if @keeps_order(runs) {
    every j in 0..runs.size {
      every i in 0..j {
        every key: Key {
          if @takes(runs[j]) and not @takes(runs[i]) {
            if runs[i].range.has(key) and runs[j].range.has(key) { covers(result, key) }
          }
        }
      }
    }
  }

  claim every key: Key { covers(result, key) == @has_below(runs, key) }

  runs.filter(run => run.level > @target).map(run => run.range)
}

// For this cell, the outputs say what the plan's inputs do, apart from a withdrawal that's spent.
pub spec fn Plan.is_met_by(
  self,
  outputs: [Run],
  runs: [Run],
  contents: Contents,
  cell: Cell,
) -> Bool {
  merged = contents.of_runs(runs.filter(run => @takes(run)), cell)
  contents.of_runs(outputs, cell).may_replace(merged, @has_below(runs, cell.key))
}

// Returns the list of runs once `outputs` have replaced those that the plan takes.
pub fn Plan.apply(self, runs: Runs, outputs: [Run]) -> Runs {
  proved require @keeps_order(runs)
  proved require every run in outputs { run.level == @target }
  claim every run in result { outputs.has(run) or runs.has(run) }
  claim every contents: Contents {
    every cell: Cell {
      if @is_met_by(outputs, runs, contents, cell) {
        contents.of_runs(result, cell).shown() == contents.of_runs(runs, cell).shown()
      }
    }
  }

  below = runs.filter(run => not @takes(run) and run.level > @target)
  beside = runs.filter(run => not @takes(run) and run.level == @target)
  above = runs.filter(run => not @takes(run) and run.level < @target)

  // The lemmas know these lists by their places.
  proof {
    prove below == @runs_at(:below, runs)
    prove beside == @runs_at(:beside, runs)
    prove above == @runs_at(:above, runs)
  }

  at_target = (beside + outputs).sorted_by(run => run.range.start)
  spec sorted = at_target
  applied: Runs = below + at_target + above
  proof outputs_stand_in_for_inputs(self, runs, outputs, sorted, applied)

  applied
}
