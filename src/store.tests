// These tests use the store without the command: its writes, reads, counts and upkeep together.
import file_trees
import io
import random
import system { FakeDisk }
import ./counting { withdraw_and_count }
import ./keys { Key, Range, all_hours, everything }
import ./manifest { Extent, Pending, Run }
import ./reading { read }
import ./samples { Model, Row, Stretch, Times, Write }
import ./scans { Measurement, Scan, Sensor }
import ./tally { Tally }
import ./upkeep { compact, catch_up }
import ./withdrawals { Withdrawal }

with Fs, Disk, FileInfo, FileControl = FakeDisk.new()

fn scans_in(range: Range) -> List<Scan> {
  var found = List<Scan>()
  read("db", range, all_hours, scans => found.extend(scans))
  found
}

fn runs() -> List<Run> { folder.read_manifest("db").runs }

fn pending_count() -> Int { folder.read_manifest("db").pending.size }

type SmallSize = Int where 1 <= it <= 4
type SmallLevel = Int where 0 <= it <= 3

type Step =
  | change(Write)
  | withdraw_counted(Stretch, Times, Sensor?)
  | compact_level(SmallLevel)
  | compact_all

type Steps = List<Step> where it.size <= 30

fn take_step(edit model: Model, step: Step) {
  match step {
    :change(change) => {
      write("db", model.write(change))
      catch_up("db")
    }
    :withdraw_counted(stretch, times, only) => {
      earlier = copy model
      _ = model.write(:withdraw_some(stretch, times, only))
      withdrawal = Withdrawal { range: stretch.range(), hours: times.hours(), only }
      expect withdraw_and_count("db", withdrawal, () => {}) == model.lost_since(earlier)
      catch_up("db")
    }
    :compact_level(level) => compact("db", level)
    :compact_all => {
      compact("db")
      expect runs().all(run => run.withdrawal_count == 0) and pending_count() == 0
      expect runs().sum(run => run.scan_count) == model.read().size
      expect runs().all(run => run.scan_count <= folder.read_manifest("db").sizes.run_size)
    }
  }

  expect scans_in(everything) == model.read()
}

test "the store reads as the model does" (run_size: SmallSize, steps: Steps, window: Stretch) {
  set_time_limit(120s)
  create("db", Sizes { run_size, growth: 2 })
  var model = Model.new()
  for step in steps {
    take_step(edit model, step)
    expect scans_in(window.range()) == model.read(window)
  }
}

// Generated steps often empty the store, so these tests choose their own, with no full compaction.
// Returns the model, and the deepest level that a withdrawal reached.
fn play_long_history(largest_run_size: Int, choose: fn(edit random.Rng) -> Step) -> (Model, Int) {
  var rng = random.new(u64(each(0..8))), model = Model.new(), deepest_withdrawal = 0
  create("db", Sizes { run_size: 1 + rng.below(largest_run_size), growth: 2 })
  for _ in 0..150 {
    take_step(edit model, choose(edit rng))
    for run in runs() {
      if run.withdrawal_count > 0 { deepest_withdrawal = max(deepest_withdrawal, run.level) }
    }
  }

  (model, deepest_withdrawal)
}

const sensors: List<Sensor?> = [none, :moisture, :thickness]

// The withdrawals are narrow, so that they and the old scans lie at many levels together.
test "a long history over many levels reads as the model does" {
  set_time_limit(120s)
  (_, deepest_withdrawal) = play_long_history(3, (edit rng) => {
    slot = rng.below(12)
    match rng.below(6) {
      0 => :compact_level(rng.below(4))
      1 | 2 => :change(:withdraw(Stretch { a: slot, b: min(slot + rng.below(4), 11) }))
      else => :change(:load([slot, rng.below(12)]))
    }
  })

  expect deepest_withdrawal >= 2
}

test "a long history of single measurements and hours reads as the model does" {
  set_time_limit(120s)
  var (model, _) = play_long_history(4, (edit rng) => {
    (slot, only, tick) = (rng.below(12), sensors[rng.below(3)], rng.below(4))
    stretch = Stretch { a: slot, b: rng.below(12) }
    match rng.below(8) {
      0 => :compact_level(rng.below(4))
      1 => :change(:withdraw(Stretch { a: slot, b: slot }))
      2 | 3 => :change(:withdraw_some(stretch, Times { since: tick, until: tick }, only))
      else => :change(:load_rows([Row { slot, only }, Row { slot: rng.below(12) }]))
    }
  })

  take_step(edit model, :compact_all)
}

test "each withdrawal in a long history counts what the model loses" {
  set_time_limit(120s)
  _ = play_long_history(4, (edit rng) => {
    (slot, only) = (rng.below(12), sensors[rng.below(3)])
    stretch = Stretch { a: slot, b: rng.below(12) }
    times = Times { since: rng.below(4), until: rng.below(4) }
    match rng.below(8) {
      0 => :compact_level(rng.below(4))
      1 => :withdraw_counted(stretch, Times {}, only)
      2 => :withdraw_counted(stretch, times, only)
      else => :change(:load_rows([Row { slot, only }, Row { slot: rng.below(12) }]))
    }
  })
}

test "a withdrawal is kept until it reaches the scans that it hides, and then discarded" {
  create("db")
  var model = Model.new()
  take_step(edit model, :change(:load([0, 1, 2, 3])))
  for level in 0..3 { take_step(edit model, :compact_level(level)) }

  take_step(edit model, :change(:withdraw(Stretch { a: 1, b: 2 })))
  take_step(edit model, :change(:withdraw(Stretch { a: 8, b: 9 })))  // This one hides nothing.
  take_step(edit model, :change(:load([2])))
  for level in 0..2 {
    take_step(edit model, :compact_level(level))
    expect runs().map(run => (run.level, run.scan_count, run.withdrawal_count))
      == [(3, 4, 0), (level + 1, 1, 1)]
  }

  take_step(edit model, :compact_level(2))
  expect runs().map(run => (run.level, run.scan_count, run.withdrawal_count)) == [(3, 3, 0)]
}

const all_slots = Stretch { a: 0, b: 11 }

test "a withdrawal by hours draws no old run into a merge, and is kept until they're all rewritten" {
  create("db")
  var model = Model.new()
  for slot in [0, 4] {
    take_step(edit model, :change(:load([slot, slot + 1])))
    take_step(edit model, :compact_level(0))
  }

  old_runs = runs()
  take_step(edit model, :change(:withdraw_some(all_slots, Times { since: 1 }, :moisture)))
  take_step(edit model, :change(:load([9])))
  take_step(edit model, :compact_level(0))
  expect runs()[..2] == old_runs

  for slot in [0, 4] {
    expect pending_count() == 1
    take_step(edit model, :change(:load([slot])))
    take_step(edit model, :compact_level(0))
  }

  expect pending_count() == 0
}

test "a lone run is moved with its withdrawal pending, but a full compaction rewrites it" {
  create("db")
  var model = Model.new()
  take_step(edit model, :change(:load([0, 1])))
  take_step(edit model, :compact_all)
  file = runs()[0].file
  take_step(edit model, :change(:withdraw_some(all_slots, Times { since: 1 }, none)))
  take_step(edit model, :compact_level(1))
  expect runs().map(run => (run.file, run.level)) == [(file, 2)] and pending_count() == 1
  take_step(edit model, :compact_all)
  expect runs().map(run => run.scan_count) == [1]
}

test "a merge cuts its output into runs of the store's size" {
  create("db", Sizes { run_size: 3 })
  var model = Model.new()
  take_step(edit model, :change(:load([0, 2, 4, 6, 8])))
  take_step(edit model, :change(:load([1, 3, 5])))
  take_step(edit model, :compact_all)
  expect runs().map(run => run.scan_count) == [3, 3, 2]
}

test "a compaction that fills the disk gives the room back" {
  create("db", Sizes { run_size: 2 })
  var model = Model.new()
  for _ in 0..2 {
    take_step(edit model, :change(:load([0, 1, 2, 3, 4, 5, 6, 7])))
  }

  names = io.list_names("db")
  Fs.free_bytes = runs()[0].file.size
  expect compact("db") fails io.Error { reason: :full, .. }
  expect io.list_names("db") == names
  expect scans_in(everything) == model.read()
}

test "a merge finds a damaged run before it writes anything" {
  create("db", Sizes { run_size: 2 })
  var model = Model.new()
  for slot in 0..6 by 2 { take_step(edit model, :change(:load([slot, slot + 1]))) }
  last = runs()[2].file
  io.remove("db/{last.number.zero_pad(6)}.run")
  Fs.free_bytes = 0
  expect compact("db") fails folder.DamagedRun(damaged) and damaged.file == last
}

test "a torn end of the log is ignored, and then written over" {
  create("db")
  var model = Model.new()
  write("db", model.write(:load([1, 2])))
  io.save("db/000001.wal", io.read("db/000001.wal") + List.filled(500, u8(0xa2)))
  expect scans_in(everything) == model.read()

  write("db", model.write(:withdraw(Stretch { a: 0, b: 1 })))
  expect scans_in(everything) == model.read()
}

test "a log that has lost its last withdrawal is refused" {
  create("db")
  var model = Model.new()
  write("db", model.write(:load([1, 2])))
  before = io.read("db/000001.wal")
  write("db", model.write(:withdraw(Stretch { a: 0, b: 1 })))
  io.save("db/000001.wal", before)
  expect scans_in(everything) fails folder.FolderError.damaged("000001.wal")
  expect write("db", model.write(:load([3]))) fails folder.FolderError.damaged("000001.wal")
}

test "a run that reaches outside its listed range is refused" {
  create("db")
  var model = Model.new()
  write("db", model.write(:load([1, 2])))
  compact("db")
  var manifest = folder.read_manifest("db")
  manifest.runs = [Run { ..manifest.runs[0], range: Stretch { a: 1, b: 1 }.range() }]
  folder.save_manifest("db", manifest)
  expect scans_in(everything) fails folder.DamagedRun {
    file: Extent { number: 2, .. },
    read_error: none,
  }
}

test "a manifest that would give out a live file's number is refused" {
  create("db")
  var model = Model.new()
  write("db", model.write(:load([1, 2])))
  compact("db")
  var manifest = folder.read_manifest("db")
  manifest.next_number = each(manifest.log.number, manifest.runs[0].file.number)
  folder.save_manifest("db", manifest)
  expect compact("db") fails folder.FolderError.damaged("manifest")
}

test "a manifest whose pending withdrawal would hide later scans is refused" {
  create("db")
  var manifest = folder.read_manifest("db")
  withdrawal = Withdrawal { range: everything, only: :moisture }
  manifest.pending.push(Pending { withdrawal, first_spared: manifest.next_number + 1 })
  folder.save_manifest("db", manifest)
  expect compact("db") fails folder.FolderError.damaged("manifest")
}

test "a store isn't created over another, even one that has lost its manifest" {
  create("db")
  expect create("db") fails folder.FolderError.already_a_store
  write("db", Layer.of_withdrawal(Withdrawal { range: everything }))
  io.remove("db/manifest")
  expect create("db") fails folder.FolderError.already_a_store
  expect scans_in(everything) fails folder.FolderError.no_store
}

test "a full log becomes a run, and only the store's own old files are removed" {
  create("db", Sizes { run_size: 2 })
  io.save("db/20270106.log", "the engineer's notes")
  io.save("db/7.run", "the engineer's script")
  io.save("db/000009.run", "half of a run")
  var model = Model.new()
  write("db", model.write(:load([1, 2])))
  catch_up("db")
  expect io.list_names("db") == ["000002.run", "20270106.log", "7.run", "lock", "manifest"]
}

// A save only clears what an earlier save of the same name left, and this run is never saved again.
test "a run that a killed writer was still saving is removed" {
  unfinished = ".000009.run.a1f6d4953bacabe4.saving~"
  expect file_trees.is_unfinished(unfinished)
  create("db")
  io.save("db/{unfinished}", "half of a run")
  write("db", Layer.of_withdrawal(Withdrawal { range: everything }))
  expect io.list_names("db") == ["000001.wal", "lock", "manifest"]
}

test "a slow reader keeps its runs, and a later writer removes them" {
  create("db", Sizes { run_size: 1 })
  var model = Model.new(), found = List<Scan>()
  for slot in 0..3 { take_step(edit model, :change(:load([slot]))) }
  read("db", everything, all_hours, scans => {
    found.extend(scans)
    write("db", Layer.of_withdrawal(Withdrawal { range: everything }))
    compact("db")
  })

  expect found == model.read()
  catch_up("db")
  expect io.list_names("db") == ["lock", "manifest"]
}

test "one reader doesn't wait for another" {
  create("db")
  var model = Model.new()
  take_step(edit model, :change(:load([1, 2])))
  read("db", everything, all_hours, scans => { expect scans_in(everything) == scans })
}

test "other writers neither wait for a count nor change it" {
  create("db", Sizes { run_size: 2 })
  var model = Model.new()
  for slot in 0..5 { take_step(edit model, :change(:load([slot]))) }
  taken = withdraw_and_count("db", Withdrawal { range: everything }, () => {
    expect scans_in(everything).is_empty()
    write("db", model.write(:load([7])))
    compact("db")
  })

  expect taken == Tally { moisture: 5, thickness: 5 }
  expect scans_in(everything) == model.read(Stretch { a: 7, b: 7 })
}

test "a counted withdrawal first frees the disk that a killed compaction filled" {
  create("db")
  io.save("db/000009.run", "half of a run")
  _ = withdraw_and_count("db", Withdrawal { range: everything }, () => {})
  expect io.list_names("db") == ["000001.wal", "lock", "manifest"]
}

test "a full compaction cuts a lone run that's larger than the store's size" {
  create("db", Sizes { run_size: 3 })
  var model = Model.new()
  take_step(edit model, :change(:load([0, 1, 2, 3, 4, 5, 6, 7])))
  take_step(edit model, :compact_all)
  expect runs().map(run => run.scan_count) == [3, 3, 2]
}

fn on_reel(reel: Size) -> Key { Key { reel, time: Moment.epoch() } }

// Scans on reels from 0 up, one on each.
fn many_scans(count: Size, value: Int) -> List<Scan> {
  reading = Measurement.units(value)
  List.filled_by(count, reel => Scan { key: on_reel(reel), moisture: reading, thickness: reading })
}

type LargeSize = Int where 1_000 <= it <= 12_000
type LargeCount = Int where 0 <= it <= 30_000

// A read holds whole runs in memory. The log may have one scan short of a run when a batch comes.
test "no batch leaves a larger run than the default one can, or loses a withdrawal in its log" (
  run_size: LargeSize,
  count: LargeCount,
  withdrawn_from: LargeCount,
  only: Sensor?,
) {
  set_time_limit(120s)
  create("db", Sizes { run_size })
  older = many_scans(30_000, 1).filter(scan => scan.key.reel % 100 == 0)
  write("db", Layer.of_scans(older))
  compact("db")
  range = Range { start: on_reel(withdrawn_from), end: everything.end }
  write("db", Layer.of_withdrawal(Withdrawal { range, only }))
  write("db", Layer.of_scans(many_scans(count, 2)))
  expected = scans_in(everything)

  catch_up("db")
  expect runs().all(run => run.scan_count <= run_size - 1 + 10_000)
  expect scans_in(everything) == expected
  compact("db")
  expect runs().all(run => run.scan_count <= run_size)
  expect scans_in(everything) == expected
}

// More runs at level 0 would be merged more often.
test "a log that the default batch filled becomes one run, whatever the run size" {
  run_size = each(1, 1_000, 12_000)
  create("db", Sizes { run_size })
  scans = many_scans(run_size - 1 + 10_000, 1)
  for batch in [scans[..run_size - 1], scans[run_size - 1..]] {
    write("db", Layer.of_scans(batch))
    catch_up("db")
  }

  expect runs().map(run => (run.level, run.scan_count)) == [(0, scans.size)]
}
