// These tests go on using a store after one of its runs is damaged, and then put that run back.
import bytes
import random
import tasks
import server/scenarios {
  CommandResult, becomes_true, check_all_or_nothing, read_file_bytes, run_command, set_disk_fault,
  start_command, write_file,
}
import ./commands { heading, minute_0, output_of, row, took, with_store }
import ./harms { Casualty, Harm, damage, put_back, warning }
import ./manifest { Manifest, Run }
import ./notation
import ./planning

with scenarios

// The store's one run has reel 7, and is at level 0. Three more runs make a merge of it due.
fn with_damaged_run(scene: fn()) {
  scans = "7,2027-01-06T08:00:00Z,6.4,104.2\n7,2027-01-06T08:00:30Z,6.5,104.5\n"
  with_store("--run-size 2", scans, () => {
    write_file("db/000002.run", "damaged")
    scene()
  })
}

test "scans are loaded, withdrawn, corrected and read past a damaged run" {
  reel_8 = """
    8,2027-01-06T08:50:00Z,6,103
    8,2027-01-06T08:50:30Z,6.1,103.1
    8,2027-01-06T08:51:00Z,6.2,103.2
    8,2027-01-06T08:51:30Z,6.3,103.3
    8,2027-01-06T08:52:00Z,6.4,103.4
    8,2027-01-06T08:52:30Z,6.5,103.5
    8,2027-01-06T08:53:00Z,6.6,103.6
    8,2027-01-06T08:53:30Z,6.7,103.7
    8,2027-01-06T08:54:00Z,6.8,103.8
    8,2027-01-06T08:54:30Z,6.9,103.9

    """
  with_bad_line = """
    8,2027-01-06T08:51:00Z,7.25,103.2
    9,2027-01-06T09:40:00Z,6.6,103.9
    9,2027-01-06T09:40:30Z,6.7,104
    9,noon,6.8,104.1
    9,2027-01-06T09:41:30Z,6.9,104.2

    """
  with_damaged_run(() => {
    expect run_command("load db --batch 2", input: reel_8) == CommandResult {
      exit_code: 3,
      stdout: [2, 4, 6, 8, 10].map(n => "stored {n} scans, through line {n}\n").join(""),
      stderr: warning,
    }

    expect run_command("withdraw db 8@2027-01-06T08:50:30Z 8@2027-01-06T08:52:00Z")
      == CommandResult { exit_code: 3, stdout: "withdrawn\n", stderr: warning }
    expect run_command("load db --batch 1", input: with_bad_line) == CommandResult {
      exit_code: 1,
      stdout: """
        stored 1 scan, through line 1
        stored 2 scans, through line 2
        stored 3 scans, through line 3

        """,
      stderr: warning + "historian: line 4: {notation.Mistake.bad_time.message}\n",
    }

    expect run_command("compact db") == CommandResult { exit_code: 3, stderr: warning }
    expect output_of("read db 8 9") == """
      reel,time,moisture,thickness
      8,2027-01-06T08:50:00.000Z,6,103
      8,2027-01-06T08:51:00.000Z,7.25,103.2
      8,2027-01-06T08:52:30.000Z,6.5,103.5
      8,2027-01-06T08:53:00.000Z,6.6,103.6
      8,2027-01-06T08:53:30.000Z,6.7,103.7
      8,2027-01-06T08:54:00.000Z,6.8,103.8
      8,2027-01-06T08:54:30.000Z,6.9,103.9
      9,2027-01-06T09:40:00.000Z,6.6,103.9
      9,2027-01-06T09:40:30.000Z,6.7,104

      """
    expect run_command("read db 7")
      == CommandResult { exit_code: 3, stdout: heading, stderr: warning }
  })
}

fn saved_manifest() -> Manifest {
  saved = read_file_bytes("db/manifest") else panic("there's a store")
  bytes.try_decode<Manifest>(saved[4..]) else panic("only runs are damaged")
}

fn is_caught_up() -> Bool {
  manifest = saved_manifest()
  planning.next_due(manifest.runs, manifest.sizes) is none
}

// Each of these stops a read of the run, and not only a merge.
const read_harms: List<Harm> = [:changed(-1), :cut(-1), :removed, :unreadable]

fn name_of(run: Run) -> Text { "{run.file.number.zero_pad(6)}.run" }

// Reel 2 is at level 2, in a run that's damaged. Its withdrawal and a correction are at level 1,
// which is overfull, so the next write sets off a merge that meets the damage.
fn with_backlog(scene: fn(Casualty)) {
  with_store("--run-size 2 --growth 2", files: [("new.csv", row(9, 0, 8))], () => {
    _ = output_of("load db", row(1, 0, 5) + row(2, 0, 99) + row(2, 1, 99))
    for level in 0..2 { _ = output_of("compact db --level {level}") }
    casualty = damage(name_of(saved_manifest().runs[0]), :changed(-1))
    _ = output_of("withdraw db 2")
    expect run_command("load db --batch 1", input: row(2, 1, 6) + reel_rows(3, 6)).exit_code == 3
    scene(casualty)
  })
}

// A row for each of the reel's first minutes.
fn reel_rows(reel: Int, count: Size) -> Text {
  List.filled_by(count, minute => row(reel, minute, 7)).join("")
}

const backlog = heading + row(1, 0, 5) + row(2, 1, 6) + reel_rows(3, 6)

test "once the run is put back, the next load, withdrawal or compaction catches up" {
  command = each("load db new.csv", "withdraw db 9", "compact db", "compact db --level 0")
  with_backlog(casualty => {
    expect run_command(command).exit_code == 3 and not is_caught_up()
    put_back(casualty)
    _ = output_of(command)
    expect is_caught_up() and read_file_bytes("db/{casualty.name}") is none
    expect output_of("read db 1 8") == backlog
  })
}

test "readings in a damaged run are withdrawn by hours, and corrected one at a time" {
  with_backlog(casualty => {
    expect run_command("withdraw db {minute_0} --only moisture")
      == CommandResult { exit_code: 3, stdout: "withdrawn\n", stderr: warning }

    // Both scans are in the damaged run. The other rows set off flushes and merges.
    corrections = "1,2027-01-06T08:00:00.000Z,,103\n2,2027-01-06T08:00:00.000Z,6.5,\n"
    load = run_command("load db --batch 1", input: corrections + reel_rows(4, 12))
    expect load.exit_code == 3 and load.stdout.lines().size == 14 and load.stderr == warning
    expect output_of("read db 4") == heading + reel_rows(4, 12)
    expect run_command("compact db").exit_code == 3

    put_back(casualty)
    _ = output_of(each("status db", "withdraw db 9", "compact db"))
    reel_3 = reel_rows(3, 6).replace(row(3, 0, 7), "3,2027-01-06T08:00:00.000Z,,104.5\n")
    expect output_of("read db") == heading + corrections + row(2, 1, 6) + reel_3 + reel_rows(4, 12)
  })
}

const uncounted = "historian: the readings were withdrawn, but can't be counted: "

test "a damaged run stops the count, but not the withdrawal" {
  (harm, damaged) = (each(read_harms), each(0..3))
  with_store("--run-size 2", () => {
    for reel in 1..=3 { _ = output_of("load db", reel_rows(reel, 2)) }
    casualty = damage(name_of(saved_manifest().runs[damaged]), harm)
    ended = run_command("withdraw db {minute_0} --count")
    expect ended.exit_code == 3 and ended.stdout == "withdrawn\n"
    expect ended.stderr.starts_with(uncounted) and ended.stderr.contains(casualty.name)
    expect ended.stderr.lines().size == 1

    put_back(casualty)
    expect output_of("read db") == heading + row(1, 1, 7) + row(2, 1, 7) + row(3, 1, 7)
  })
}

test "a count doesn't need a damaged run that's outside its range" {
  with_damaged_run(() => {
    _ = output_of("load db", reel_rows(8, 3))
    expect output_of("withdraw db 8 --count") == took(3, 3)
  })
}

test "the numbers are given before a merge meets a damaged run" {
  with_backlog(_ => {
    expect run_command("withdraw db 3 --count")
      == CommandResult { exit_code: 3, stdout: took(6, 6), stderr: warning }
  })
}

test "withdrawals that can't be counted still flush the log, and name the file once" {
  with_damaged_run(() => {
    for _ in 0..8 {
      expect run_command("withdraw db 7 --count") == CommandResult {
        exit_code: 3,
        stdout: "withdrawn\n",
        stderr: warning.replace("historian: ", uncounted),
      }

      expect saved_manifest().logged_entries < 2
    }

    expect not is_caught_up()  // So a merge of the damaged run was due.
  })
}

test "a live feed is told at once, goes on, and merges again after the remedy" {
  with_backlog(casualty => {
    feed = start_command("load db --batch 1")
    feed.type_text(row(4, 0, 7))
    expect becomes_true(1s, () => feed.stderr() == warning)
    feed.type_text(reel_rows(5, 10))
    expect becomes_true(5s, () => feed.stdout().ends_with("through line 11\n"))

    put_back(casualty)
    _ = output_of("compact db")
    feed.type_text(reel_rows(6, 20))
    feed.close_input()
    expect feed.wait_for_exit(10s) == 3 and feed.stderr() == warning and is_caught_up()
    expect output_of("read db") == backlog + row(4, 0, 7) + reel_rows(5, 10) + reel_rows(6, 20)
  })
}

test "a load names each damaged run that its merges meet, once" {
  with_backlog(_ => {
    _ = run_command("load db", input: reel_rows(4, 2))
    newest = saved_manifest().runs.last() else panic("the log was flushed")
    second = damage(name_of(newest), :removed)
    ended = run_command("load db --batch 1", input: reel_rows(5, 20))
    expect ended.exit_code == 3 and ended.stdout.lines().size == 20
    expect ended.stderr == warning + warning.replace("000002.run", second.name)
  })
}

test "a damaged log or manifest, or a full disk, still stops a load that has met a damaged run" {
  trouble = each("log", "manifest", "disk")
  with_backlog(_ => {
    feed = start_command("load db --batch 1")
    feed.type_text(row(4, 0, 7))
    expect becomes_true(1s, () => feed.stderr() == warning)
    match trouble {
      "log" => write_file("db/{saved_manifest().log.number.zero_pad(6)}.wal", "damaged")
      "manifest" => write_file("db/manifest", "damaged")
      else => set_disk_fault(:full)
    }

    feed.type_text(reel_rows(5, 3))
    expect feed.wait_for_exit(5s) == 3 and feed.stderr().lines().size == 2
    expect feed.stdout() == "stored 1 scan, through line 1\n"
  })
}

test "whatever else fails in a load past a damaged run, all that it acknowledged is kept" {
  set_time_limit(300s)
  with_backlog(casualty => {
    load = simulate(() => run_command("load db --batch 1", input: reel_rows(4, 2)))
    put_back(casualty)
    _ = output_of("load db new.csv")
    expect output_of("read db").starts_with(backlog + reel_rows(4, load.stdout.lines().size))
  })
}

test "catching up changes nothing that's read, wherever it's cut short" {
  set_time_limit(300s)
  with_backlog(casualty => {
    put_back(casualty)
    check_all_or_nothing("withdraw db 1", reads: ["read db"])
  })
}

test "commands at once past a damaged run lose none of each other's work" {
  set_time_limit(300s)
  with_backlog(casualty => {
    commands = [
      ("load db --batch 1", reel_rows(4, 5)),
      ("load db --batch 2", reel_rows(5, 5)),
      ("withdraw db 1", Text("")),
      ("compact db", Text("")),
    ]
    ended = simulate(only: [], () => {
      tasks.map(commands, ((command, input)) => run_command(command, input: input))
    })

    for command in ended {
      // `io.lock` adds a notice of its own if a writer waits long for its turn.
      said = command.stderr.lines().filter(line => not line.starts_with("waiting for the lock on"))
      expect command.exit_code == 3 and said == warning.lines()
    }

    put_back(casualty)
    expect output_of("read db")
      == backlog.replace(row(1, 0, 5), "") + reel_rows(4, 5) + reel_rows(5, 5)
  })
}

const reel_count = 8

// Runs random commands. `reels` is a plain model of the store, with a row or "" for each minute.
type Engineer {
  rng: random.Rng,
  reels: List<List<Text>> = List.filled(reel_count, List.filled(3, Text(""))),
  loaded: Int = 0,
}

fn Engineer.load(edit self) -> CommandResult {
  (first_reel, count, batch) = (@rng.below(reel_count - 1), 1 + @rng.below(8), 1 + @rng.below(2))
  var input = "", acknowledgments = ""
  for line in 1..=count {
    (reel, minute) = (first_reel + @rng.below(2), @rng.below(3))
    @loaded += 1
    @reels[reel][minute] = row(reel, minute, @loaded)
    input.add(@reels[reel][minute])
    if line % batch == 0 or line == count {
      acknowledgments.add("stored {line.with_noun("scan", "scans")}, through line {line}\n")
    }
  }

  ended = run_command("load db --batch {batch}", input: input)
  expect ended.stdout == acknowledgments
  ended
}

fn Engineer.work(edit self) -> CommandResult {
  match @rng.below(6) {
    0 => run_command("compact db" + ["", " --level 0", " --level 1"][@rng.below(3)])
    1 => {
      reel = @rng.below(reel_count)
      @reels[reel] = ["", "", ""]
      ended = run_command("withdraw db {reel}")
      expect ended.stdout == "withdrawn\n"
      ended
    }
    else => @load()
  }
}

// A command names a damaged file at most once, and says nothing else. It only leaves a merge undone
// if it has named one.
fn expect_told(ended: CommandResult, casualties: [Casualty]) {
  named = casualties.count(casualty => ended.stderr.contains(casualty.name))
  expect ended.stderr.lines().size == named
  expect ended.exit_code == if named == 0 { 0 } else { 3 }
  expect named > 0 or is_caught_up()
}

test "whichever runs are damaged, and however, no scan is lost and none comes back" {
  set_time_limit(300s)
  kind = each(0..read_harms.size)
  var engineer = Engineer { rng: random.new(u64(kind * 100 + each(0..6))) }
  with_store("--run-size 2 --growth 2", () => {
    for _ in 0..8 { expect_told(engineer.work(), []) }

    var runs = copy saved_manifest().runs[..]
    engineer.rng.shuffle(edit runs)
    runs.truncate(1 + engineer.rng.below(3))
    casualties = runs.map(run => damage(name_of(run), read_harms[kind]))
    for _ in 0..12 { expect_told(engineer.work(), casualties) }

    for reel, rows in engineer.reels {
      range = notation.parse_range("{reel}", none)
      if runs.any(run => run.range.overlaps(range)) {
        expect run_command("read db {reel}").exit_code == 3
      } else {
        expect output_of("read db {reel}") == heading + rows.join("")
      }
    }

    for casualty in casualties { put_back(casualty) }
    expect output_of("read db") == heading + engineer.reels.join([]).join("")
    expect_told(engineer.work(), [])
    expect output_of("read db") == heading + engineer.reels.join([]).join("")
  })
}
