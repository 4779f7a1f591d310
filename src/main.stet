// The command that drives the store.
import cli
import io
import streams
import system
import ./compaction
import ./counting
import ./damage_report { DamageReport, ReportedDamage }
import ./flushing
import ./folder
import ./keys { Hours, Range, everything }
import ./layer { Layer }
import ./manifest { Extent, Manifest, Sizes }
import ./notation { Mistake, ScanParser }
import ./reading
import ./scans { Scan, Sensor }
import ./store
import ./tally { Tally }
import ./upkeep
import ./withdrawals { Withdrawal }

// The claims on these four cover every manifest that replaces another.
claim never uses folder.save_manifest except [
  store.write,
  counting.withdraw_and_count,
  upkeep.catch_up,
  upkeep.compact,
]

// The claims on these cover every run that's written, and every record.
claim never uses folder.write_run except [flushing.flush, compaction.write_outputs]
claim never uses folder.append_to_log except [store.write, counting.withdraw_and_count]

// The claims on these cover every change to a file.
claim never uses files except [
  files.read,
  io.lock,
  folder.lock_manifest,
  folder.create,
  folder.save_manifest,
  folder.append_to_log,
  folder.write_run,
  folder.remove_unused_files,
]

// A writer waits for its turn before it locks the manifest, and it only reads that under the lock.
claim before folder.lock_manifest(dir) inside store.write,
    counting.withdraw_and_count,
    upkeep.catch_up,
    upkeep.compact {
  folder.wait_for_turn(dir) returned _
}

claim never uses folder.read_manifest except [store.change_under_lock, reading.read, show_and_check]

// True if the manifest that was locked hasn't been replaced, which would let another writer in.
spec fn is_alone() -> Bool {
  folder.lock_manifest returned _ and folder.save_manifest never called
}

claim before folder.append_to_log(_, _, _) inside store.change_under_lock { is_alone() }
claim before folder.write_run(_, _, _, _) inside store.change_under_lock { is_alone() }
claim before folder.save_manifest(_, _) inside store.change_under_lock { is_alone() }

// Files are removed by the current manifest, which is also what a reader gets after the check.
claim before folder.remove_unused_files(_, manifest) inside store.change_under_lock {
  is_alone() and last folder.read_manifest returned current and manifest == current
}

// Keeps a paper mill's moisture and thickness scans, in order of reel and time.
// FROM and TO are each REEL or REEL@TIME, and both are included. FROM alone is one reel or one
// scan.
type Command =
  | create(store: cli.File, Sizes)  // make an empty store in a folder
  | load(store: cli.File, file: cli.File?, Load)  // add scans from CSV, or standard input
  | read(store: cli.File, from: Text?, to: Text?, Read)  // print a range as CSV, or everything
  | withdraw(store: cli.File, from: Text?, to: Text?, Withdraw)  // remove readings for good
  | compact(store: cli.File, Compact)  // merge the runs, and free what's withdrawn or replaced
  | status(store: cli.File)  // show what the log and each level hold, and check their files

Command is cli.Cli

data Load {
  batch: BatchSize = 10_000,  // acknowledge every N scans. Use 1 for a live feed
}

Load is cli.Cli
type BatchSize = Int where it >= 1

data Read {
  since: Text?,  // only scans from this time on
  until: Text?,  // only scans up to and including this time
}

Read is cli.Cli { since as "--since TIME", until as "--until TIME" }

data Withdraw {
  since: Text?,        // only scans from this time on. With no FROM, give both times
  until: Text?,        // only scans up to and including this time
  only: List<Sensor>,  // withdraw just this measurement, and keep the other
  count: Bool,         // also print how many readings it took. This takes as long as a read
}

Withdraw is cli.Cli {
  since as "--since TIME", until as "--until TIME", only as "--only"
}

// Naming both sensors takes both. If `only` were an optional, the first would be dropped in
// silence.
fn Withdraw.lone_sensor(self) -> Sensor? {
  if @only.has(:moisture) and @only.has(:thickness) { none } else { @only.first() }
}

data Compact {
  level: Size?,  // only merge level N into the next
}

Compact is cli.Cli

data BadLine { number: Int, mistake: Mistake }

// Makes a change durable, and only then says so.
fn write_and_acknowledge(dir: Path, change: Layer, acknowledgment: Str) {
  claim before io.write_stdout(_) { store.write(dir, change) returned _ }
  claim never uses Stdout except [io.write_stdout]

  store.write(dir, change)
  io.write_stdout("{acknowledgment}\n")
}

fn print_withdrawn() { io.write_stdout("withdrawn\n") }

fn print_taken(taken: Tally) {
  moisture = taken.moisture.with_noun("moisture reading")
  thickness = taken.thickness.with_noun("thickness reading")
  io.write_stdout("took {moisture} and {thickness}\n")
}

// A damaged run costs the numbers, but not the withdrawal, or the upkeep that can do without it.
fn withdraw_and_print_count(dir: Path, withdrawal: Withdrawal) {
  claim never uses Stdout except [print_withdrawn, print_taken]
  claim before print_withdrawn() { folder.save_manifest returned _ }
  claim before print_taken(printed) {
    print_withdrawn returned _
      and last counting.withdraw_and_count(dir, withdrawal, _) returned tally
      and printed == tally
  }

  claim if succeeds { print_taken returned _ }

  var damage = DamageReport.new()
  counted = damage.attempt("the readings were withdrawn, but can't be counted: ", () => {
    counting.withdraw_and_count(dir, withdrawal, print_withdrawn)
  })

  taken = counted else {
    upkeep.catch_up(dir, damage.files)
    fail ReportedDamage {}
  }

  print_taken(taken)
}

// A load in progress. `count` includes the scans in `batch`, and `last_line` is the latest one's.
type Loader {
  batch: List<Scan> = [],
  count: Int = 0,
  last_line: Int = 0,
  damage: DamageReport = DamageReport.new(),  // It doesn't try to merge these runs again.
}

// Does all the upkeep that's due and doesn't need a damaged run.
fn Loader.catch_up(edit self, dir: Path) {
  // A damaged run is never passed over in silence.
  claim after upkeep.catch_up(_, _) failed folder.DamagedRun(_) { Log.line called }

  loop {
    damaged = copy @damage.files
    if @damage.attempt(() => upkeep.catch_up(dir, damaged)) is not none { return }
  }
}

fn Loader.store_batch(edit self, dir: Path) {
  if @batch.is_empty() { return }
  acknowledgment = "stored {@count.with_noun("scan", "scans")}, through line {@last_line}"
  write_and_acknowledge(dir, Layer.of_scans(@batch), acknowledgment)
  @catch_up(dir)
  @batch.clear()
}

// Unlike `io.Reader.each_line`, this keeps each line's ending, which shows that it arrived whole.
fn each_line_with_ending<E>(file: cli.File?, handle: fn([u8]) fails E) {
  var input = io.reader_or_stdin(file?.path()), lines = streams.LineReader.new(system.no_limit)
  loop {
    has_line = lines.next(() => input.next()) catch streams.LineTooLong(_) {
      panic("lines have no limit")
    }

    if not has_line { return }
    handle(lines.line_with_ending())
  }
}

// Stops at the first bad line, after storing all that came before it.
// The sheet can't be scanned twice, so `folder.DamagedRun` must never be among these failures.
fn load(dir: Path, file: cli.File?, batch_size: BatchSize)
    fails BadLine | ReportedDamage | folder.FolderError | io.Error {
  claim never uses upkeep.catch_up except [Loader.catch_up]

  folder.check_has_store(dir)
  var parser = ScanParser.new(), loader = Loader {}, number = 0
  each_line_with_ending(file, line => {
    number += 1
    parsed = parser.parse(line) catch mistake {
      loader.store_batch(dir)
      fail BadLine { number, mistake }
    }

    scan = parsed else return
    loader.batch.push(scan)
    (loader.count, loader.last_line) = (loader.count + 1, number)
    if loader.batch.size == batch_size { loader.store_batch(dir) }
  })

  loader.store_batch(dir)
  if loader.count == 0 { print_no_scans() }
  loader.damage.fail_if_any()
}

fn print_no_scans() { io.write_stdout("the input has no scans\n") }

fn print_scans(dir: Path, range: Range, hours: Hours) {
  folder.check_has_store(dir)
  io.with_stdout(add => {
    add("{notation.header}\n")
    reading.read(dir, range, hours, scans => {
      var rows = ""
      for scan in scans { notation.add_row(edit rows, scan) }
      add(rows)
    })
  })
}

// The counts are of what's stored, so they include scans that a newer level hides.
fn print_status(manifest: Manifest) {
  var report = "log: {manifest.logged_entries.with_noun("entry", "entries")}\n"
  for runs in manifest.runs.reversed().chunks_by(run => run.level) {
    counts = [
      runs.size.with_noun("run", "runs"),
      runs.sum(run => run.scan_count).with_noun("scan", "scans"),
      runs.sum(run => run.withdrawal_count).with_noun("withdrawal", "withdrawals"),
      runs.sum(run => run.file.size).with_noun("byte", "bytes"),
    ]

    report.add("level {runs[0].level}: {counts.join(", ")}\n")
  }

  if not manifest.pending.is_empty() {
    report.add("pending: {manifest.pending.size.with_noun("withdrawal", "withdrawals")}\n")
  }

  io.write_stdout(report)
}

// Prints the counts, and then names each file in use that's missing or damaged.
fn show_and_check(dir: Path) {
  claim never uses files except [files.read, folder.lock_for_reading]
  claim before folder.read_manifest(_) { folder.lock_for_reading(dir) returned _ }
  claim if succeeds {
    last folder.read_manifest(dir) returned manifest
      and folder.check_log(dir, manifest.log) returned _
      and every run in manifest.runs { folder.check_run(dir, run) returned _ }
  }

  _lock = folder.lock_for_reading(dir)  // So a run that a writer replaces isn't taken for lost.
  manifest = folder.read_manifest(dir)
  print_status(manifest)
  var damage = DamageReport.new()

  // No other command can go on without the log, so `attempt` doesn't catch this.
  folder.check_log(dir, manifest.log) catch problem { damage.add(manifest.log, "{problem}") }
  for at, run in manifest.runs {
    invariant if damage.files.is_empty() {
      folder.check_log(dir, manifest.log) returned _
        and every checked in manifest.runs[..at] { folder.check_run(dir, checked) returned _ }
    }

    _ = damage.attempt(() => folder.check_run(dir, run))
  }

  damage.fail_if_any()
}

fn execute(command: Command) {
  // So nothing but the first two can say that a write is safe.
  claim never uses Stdout except [
    write_and_acknowledge,
    withdraw_and_print_count,
    print_no_scans,
    print_scans,
    print_status,
  ]

  notation.refuse_repeated_times(Env.args().map(word => "{word}"))
  match command {
    :create(dir, sizes) => store.create(dir.path(), sizes)
    :load(dir, file, options) => load(dir.path(), file, options.batch)
    :read(dir, from, to, options) => {
      range = if from is some(first) { notation.parse_range(first, to) } else { everything }
      print_scans(dir.path(), range, notation.parse_hours(options.since, options.until))
    }
    :withdraw(dir, from, to, options) => {
      hours = notation.parse_hours(options.since, options.until)
      withdrawal = notation.parse_withdrawal(from, to, hours, options.lone_sensor())
      if options.count {
        withdraw_and_print_count(dir.path(), withdrawal)
      } else {
        write_and_acknowledge(dir.path(), Layer.of_withdrawal(withdrawal), "withdrawn")
      }

      upkeep.catch_up(dir.path())
    }
    :compact(dir, options) => upkeep.compact(dir.path(), options.level)
    :status(dir) => show_and_check(dir.path())
  }
}

fn main() -> u8 {
  command = cli.read<Command>("historian") catch e { return cli.report(e) }
  execute(command) catch e {
    return match e {
      BadLine(bad) => io.report(1, "historian: line {bad.number}: {bad.mistake.message}")
      ReportedDamage(_) => 3
      Mistake(mistake) => io.report(2, "historian: {mistake.message}")
      folder.FolderError(problem) => io.report(3, "historian: {problem}")
      folder.DamagedRun(problem) => io.report(3, "historian: {problem}")
      io.Error(problem) => io.report(3, "historian: {problem}")
    }
  }

  0
}
