// The `load` command: reads CSV, and stores it a batch at a time.
import cli
import io
import streams
import system
import ./acknowledging { write_and_acknowledge }
import ./damage_report { DamageReport, ReportedDamage }
import ./folder
import ./layer { Layer }
import ./notation { Mistake, ScanParser }
import ./scans { Scan }
import ./upkeep

pub type BatchSize = Int where it >= 1

pub data BadLine { number: Int, mistake: Mistake }

// A load in progress. `count` includes the scans in `batch`, and `last_line` is the latest one's.
type Loader {
  batch: List<Scan> = [],
  count: Int = 0,
  last_line: Int = 0,
  damage: DamageReport = DamageReport.new(),  // It doesn't try to merge these runs again.
}

// Does all the upkeep that's due and doesn't need a damaged run.
fn Loader.catch_up(edit self, dir: Path) {
  // A damaged run is never passed over in silence.
  claim after upkeep.catch_up(_, _) failed folder.DamagedRun(_) { Log.line called }

  loop {
    damaged = copy @damage.files
    if @damage.attempt(() => upkeep.catch_up(dir, damaged)) is not none { return }
  }
}

fn Loader.store_batch(edit self, dir: Path) {
  if @batch.is_empty() { return }
  acknowledgment = "stored {@count.with_noun("scan", "scans")}, through line {@last_line}"
  write_and_acknowledge(dir, Layer.of_scans(@batch), acknowledgment)
  @catch_up(dir)
  @batch.clear()
}

// Unlike `io.Reader.each_line`, this keeps each line's ending, which shows that it arrived whole.
fn each_line_with_ending<E>(file: cli.File?, handle: fn([u8]) fails E) {
  var input = io.reader_or_stdin(file?.path()), lines = streams.LineReader.new(system.no_limit)
  loop {
    has_line = lines.next(() => input.next()) catch streams.LineTooLong(_) {
      panic("lines have no limit")
    }

    if not has_line { return }
    handle(lines.line_with_ending())
  }
}

// Stops at the first bad line, after storing all that came before it.
// The sheet can't be scanned twice, so `folder.DamagedRun` must never be among these failures.
pub fn load(dir: Path, file: cli.File?, batch_size: BatchSize)
    fails BadLine | ReportedDamage | folder.FolderError | io.Error {
  claim never uses upkeep.catch_up except [Loader.catch_up]

  folder.check_has_store(dir)
  var parser = ScanParser.new(), loader = Loader {}, number = 0
  each_line_with_ending(file, line => {
    number += 1
    parsed = parser.parse(line) catch mistake {
      loader.store_batch(dir)
      fail BadLine { number, mistake }
    }

    scan = parsed else return
    loader.batch.push(scan)
    (loader.count, loader.last_line) = (loader.count + 1, number)
    if loader.batch.size == batch_size { loader.store_batch(dir) }
  })

  loader.store_batch(dir)
  if loader.count == 0 { print_no_scans() }
  loader.damage.fail_if_any()
}

fn print_no_scans() { io.write_stdout("the input has no scans\n") }
