// Chooses what to merge next, and works out the list of runs that follows from it.
import ./keys { Key, Range }
import ./manifest { Run, Runs, Sizes }
import ./range_set { covers }

// A read looks at every run of level 0, so they're merged down once there are this many.
const max_top_runs = 4

// A compaction. It takes the runs that overlap `range` at the levels from `source` to `target`, and
// replaces them with new runs at `target`.
pub data Plan { source: Size, target: Size, range: Range } where source < target

pub fn Plan.takes(self, run: Run) -> Bool {
  @source <= run.level <= @target and run.range.overlaps(@range)
}

// Wherever two runs overlap and the plan takes just one, the merged data stays on the same side of
// the other. So nothing old is lifted over a withdrawal, and no withdrawal sinks below what it
// hides.
pub spec fn Plan.keeps_order(self, runs: [Run]) -> Bool {
  every j in 0..runs.size {
    every i in 0..j {
      (older, newer) = (runs[i], runs[j])
      if older.range.overlaps(newer.range) {
        (not @takes(newer) or @takes(older) or older.level > @target)
          and (not @takes(older) or @takes(newer) or newer.level < @target)
      }
    }
  }
}

// What `Runs` says of neighbors holds for every pair.
proof fn all_pairs_in_order(runs: Runs, count: Size) {
  require count <= runs.size
  claim every j in 0..count {
    every i in 0..j {
      runs[i].level > runs[j].level
        or (runs[i].level == runs[j].level
          and (runs[i].level == 0 or runs[i].range.end <= runs[j].range.start))
    }
  }

  if count > 0 { all_pairs_in_order(runs, count - 1) }
}

// Returns a range around all the runs, or none if there aren't any.
pub fn span_of(runs: [Run]) -> Range? {
  claim (result is none) == runs.is_empty()
  claim if result is some(span) {
    every run in runs { span.start <= run.range.start and run.range.end <= span.end }
  }

  var span = (try runs.first()).range
  for run in runs { span = span.hull(run.range) }
  span
}

// Plans to merge a whole level into the next. Returns none if it's empty.
pub fn whole_level(runs: Runs, level: Size) -> Plan? {
  claim if result is some(plan) { plan.keeps_order(runs) }

  range = try span_of(runs.filter(run => run.level == level))
  Plan { source: level, target: level + 1, range }
}

// Plans to merge every run into the deepest level. Returns none if there are no runs.
pub fn all_levels(runs: Runs) -> Plan? {
  claim if result is some(plan) {
    every run in runs { plan.takes(run) }
  }

  range = try span_of(runs)
  Plan { source: 0, target: max(runs[0].level, 1), range }
}

// Each level below 0 has room for `growth` times as much as the one above it.
fn is_overfull(runs: Runs, level: Size, sizes: Sizes) -> Bool {
  // A level whose room doesn't fit in an Int can never fill.
  room = sizes.growth.checked_pow(level)?.checked_mul(sizes.run_size) else return false
  runs.sum(run => if run.level == level { run.scan_count + run.withdrawal_count } else { 0 }) > room
}

// Returns the compaction that's due, if any. An overfull level gives up the run that was written
// longest ago, which usually has reels that are finished.
pub fn next_due(runs: Runs, sizes: Sizes) -> Plan? {
  claim if result is some(plan) { plan.keeps_order(runs) }

  proof all_pairs_in_order(runs, runs.size)

  if runs.count(run => run.level == 0) >= max_top_runs { return whole_level(runs, 0) }
  for level in 1..=(try runs.first()).level {
    if not is_overfull(runs, level, sizes) { continue }
    oldest = runs.filter(run => run.level == level).min_by(run => run.file.number)
      else panic("an overfull level has runs")
    return Plan { source: level, target: level + 1, range: oldest.range }
  }

  none
}

// Returns where older scans may survive this compaction: the ranges of all the deeper runs.
pub fn Plan.ranges_below(self, runs: Runs) -> List<Range> {
  // This has every key that a merged run shares with an older run that's left out, at any level.
  claim if @keeps_order(runs) {
    every j in 0..runs.size {
      every i in 0..j {
        every key: Key {
          if @takes(runs[j]) and not @takes(runs[i]) {
            if runs[i].range.has(key) and runs[j].range.has(key) { covers(result, key) }
          }
        }
      }
    }
  }

  runs.filter(run => run.level > @target).map(run => run.range)
}

// Returns the list of runs once `outputs` have replaced those that the plan takes.
pub fn Plan.apply(self, runs: Runs, outputs: [Run]) -> Runs {
  kept = runs.filter(run => not @takes(run))
  at_target = kept.filter(run => run.level == @target) + outputs
  kept.filter(run => run.level > @target)
    + at_target.sorted_by(run => run.range.start)
    + kept.filter(run => run.level < @target)
}
