import ./manifest { Extent }
import ./samples { Slot, Stretch }

const sizes = Sizes { run_size: 2, growth: 2 }

fn run(number: Size, level: Size, from: Slot, to: Slot) -> Run {
  range = Stretch { a: from, b: to }.range()
  Run { file: Extent { number }, level, range, scan_count: to - from + 1, withdrawal_count: 0 }
}

fn numbers_taken(plan: Plan?, runs: Runs) -> List<Size> {
  runs.filter(run => plan is some(chosen) and chosen.takes(run)).map(run => run.file.number)
}

test "four runs at level 0 are merged with what they overlap at level 1" {
  three: Runs = [
    run(1, 1, 0, 1),
    run(2, 1, 4, 5),
    run(3, 0, 2, 2),
    run(4, 0, 8, 9),
    run(5, 0, 8, 8),
  ]
  expect next_due(three, sizes) is none
  four: Runs = three + [run(6, 0, 2, 3)]
  expect numbers_taken(next_due(four, sizes), four) == [2, 3, 4, 5, 6]
}

test "an overfull level gives up its oldest run" {
  runs: Runs = [
    run(1, 3, 0, 11),
    run(2, 2, 0, 1),
    run(3, 2, 3, 7),
    run(5, 1, 0, 1),
    run(4, 1, 2, 4),
  ]
  plan = next_due(runs, sizes) else panic("level 1 has five scans, and room for four")
  expect numbers_taken(plan, runs) == [3, 4]
  expect plan.ranges_below(runs) == [runs[0].range]
  expect plan.apply(runs, [run(6, 2, 2, 7)]) == [runs[0], runs[1], run(6, 2, 2, 7), runs[3]]
}

test "a very deep level is never overfull" { expect next_due([run(1, 80, 0, 11)], sizes) is none }

test "a merge that takes a damaged run is put off, and the other levels go on" {
  runs: Runs = [
    run(1, 2, 0, 8),
    run(2, 1, 0, 4),
    run(3, 0, 9, 9),
    run(4, 0, 10, 10),
    run(5, 0, 11, 11),
    run(6, 0, 11, 11),
  ]
  (at_2, at_1, at_0) = (runs[0].file, runs[1].file, runs[2].file)
  expect numbers_taken(next_due(runs, sizes, [at_2, at_1]), runs) == [3, 4, 5, 6]
  expect numbers_taken(next_due(runs, sizes, [at_0]), runs) == [1, 2]
  expect numbers_taken(next_due(runs, sizes, [at_0, at_1]), runs) == [1]
  expect next_due(runs, sizes, [at_0, at_2]) is none
}
