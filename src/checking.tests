// These tests use the real command to check a store for damage.
import server/scenarios { CommandResult, remove_file, run_command, write_file }
import ./commands { minute_0, output_of, pause_at_each_file_operation, row, with_store }
import ./harms { Casualty, Harm, damage, file_names, put_back, store_files, warning }

with scenarios

fn with_lone_run(scene: fn()) {
  scans = """
    7,2027-01-06T08:00:00Z,41.9,104
    7,2027-01-06T10:00:00Z,6.4,104
    7,2027-01-06T12:00:00Z,43,104

    """
  with_store("--run-size 3", scans, scene)
}

fn lose_lone_run() -> Casualty { damage("000002.run", each(Harm.overwritten, :removed)) }

test "status counts a run that's lost, and then names it" {
  with_lone_run(() => {
    _ = lose_lone_run()
    expect run_command("status db") == CommandResult {
      exit_code: 3,
      stdout: "log: 0 entries\nlevel 0: 1 run, 3 scans, 0 withdrawals, 88 bytes\n",
      stderr: warning,
    }
  })
}

// There are runs at three levels, one of them wholly withdrawn, and two records in the log.
fn with_deep_store(scene: fn()) {
  with_store("--run-size 3", files: [("new.csv", row(9, 0, 8))], () => {
    for reel in 1..=2 {
      _ = output_of("load db", row(reel, 0, 5) + row(reel, 1, 5))
      for level in 0..3 - reel { _ = output_of("compact db --level {level}") }
    }

    _ = output_of("load db", row(3, 0, 5) + row(3, 1, 5) + row(3, 2, 5))
    _ = output_of("withdraw db 1")
    _ = output_of("withdraw db {minute_0}")
    scene()
  })
}

fn runs_and_logs() -> List<Text> {
  file_names().filter(name => name.ends_with(".run") or name.ends_with(".wal"))
}

test "status names just the damaged files, once each, and changes nothing" (harms: [Harm?; 4]) {
  set_time_limit(120s)
  with_deep_store(() => {
    (report, names) = (output_of("status db"), runs_and_logs())
    expect names.size == harms.size
    var damaged = List<Text>()
    for at, name in names {
      harm = harms[at] else continue
      _ = damage(name, harm)

      // A log ignores what follows it, which a killed writer leaves.
      if harm is not :lengthened or name.ends_with(".run") { damaged.push(name) }
    }

    // These aren't in use, and status doesn't need the lock.
    for name in ["000001.run", "000099.wal"] { write_file("db/{name}", "left by a kill") }
    remove_file("db/lock")

    files = store_files()
    ended = run_command("status db")
    expect ended.stdout == report and ended.exit_code == if damaged.is_empty() { 0 } else { 3 }
    expect ended.stderr.lines().size == damaged.size
    expect damaged.all(name => ended.stderr.contains(name))
    expect store_files() == files
  })
}

test "wherever status is, a writer doesn't wait for it, or make it see damage" {
  set_time_limit(120s)
  writer = each("load db new.csv", "compact db")
  with_deep_store(() => {
    (ended, waited) = pause_at_each_file_operation(
      1h,
      () => run_command("status db"),
      () => {
        started = Clock.monotonic()
        _ = output_of(writer)
        Clock.monotonic() - started
      },
    )

    expect ended.exit_code == 0 and ended.stderr == "" and (waited else 0s) < 1m
  })
}

test "wherever a writer is, status finds the store sound" {
  set_time_limit(120s)
  writer = each("load db new.csv", "compact db")
  with_deep_store(() => {
    _ = pause_at_each_file_operation(1s, () => output_of(writer), () => output_of("status db"))
  })
}

test "a full compaction names the only run if it's lost, and a good copy mends the store" {
  with_lone_run(() => {
    if each(true, false) { _ = output_of("compact db") }
    rows = output_of("read db")
    casualty = lose_lone_run()
    expect run_command("compact db") == CommandResult { exit_code: 3, stderr: warning }

    put_back(casualty)
    _ = output_of("compact db")
    expect output_of("read db") == rows
  })
}

type RunCount = Int where 1 <= it <= 3
type Level = Int where 0 <= it <= 3

test "a full compaction never passes over a damaged run" (
  count: RunCount,
  levels: [Level; 3],
  choice: u8,
  harm: Harm,
) {
  set_time_limit(120s)
  with_store("--run-size 1", () => {
    for reel in 0..count {
      _ = output_of("load db", row(reel, 0, 5))
      for level in 0..levels[reel] { _ = output_of("compact db --level {level}") }
    }

    (rows, names) = (output_of("read db"), runs_and_logs())
    name = names[Int(choice) % names.size]
    expect name.ends_with(".run")
    casualty = damage(name, harm)
    ended = run_command("compact db")
    expect ended.exit_code == 3 and ended.stdout == "" and ended.stderr.contains(name)

    put_back(casualty)
    for command in ["compact db", "status db"] { _ = output_of(command) }
    expect output_of("read db") == rows
  })
}
