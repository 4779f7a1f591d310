// These tests run the real command on a simulated machine.
import server/scenarios { CommandResult, read_file, run_command, start_command, becomes_true }
import ./commands { heading, output_of, row, took, with_machine, with_store }
import ./samples { Model, Row, Stretch, Times }
import ./scans { Scan }
import ./tally { Tally }

with scenarios

const scans_csv = heading + row(8, 0, 6) + row(7, 1, 99) + row(7, 0, 5) + row(7, 2, 98)

test "scans are loaded, read in order, withdrawn and corrected" {
  with_store(files: [("scans.csv", scans_csv)], () => {
    expect output_of("load db scans.csv") == "stored 4 scans, through line 5\n"
    expect output_of("read db 7") == heading + row(7, 0, 5) + row(7, 1, 99) + row(7, 2, 98)
    expect output_of("withdraw db 7@2027-01-06T08:01:00Z 7") == "withdrawn\n"
    expect output_of("load db", row(7, 2, 7)) == "stored 1 scan, through line 1\n"
    expect output_of("read db") == heading + row(7, 0, 5) + row(7, 2, 7) + row(8, 0, 6)
  })
}

test "a correction in the same file wins, whichever batch it's in" {
  with_store(() => {
    _ = output_of("load db --batch {each(1..=3)}", row(7, 0, 99) + row(8, 0, 6) + row(7, 0, 5))
    expect output_of("read db") == heading + row(7, 0, 5) + row(8, 0, 6)
  })
}

// store.tests shows that a log which these batches fill becomes one run.
test "a batch is 10,000 scans by default" {
  with_store(() => {
    expect output_of("load db", List.filled_by(10_001, reel => row(reel, 0, 5)).join(""))
      == "stored 10,000 scans, through line 10000\nstored 10,001 scans, through line 10001\n"
  })
}

test "the first and last possible scans are read, compacted and withdrawn" {
  first = "0,0000-01-01T00:00:00.000Z,1,1\n"
  last = "9223372036854775807,9999-12-31T23:59:59.999999Z,2,2\n"
  with_store(() => {
    _ = output_of("load db", last + first)
    expect output_of("read db") == heading + first + last
    _ = output_of("compact db")
    expect output_of("read db") == heading + first + last
    _ = output_of("withdraw db 0 9223372036854775807")
    expect output_of("read db") == heading
  })
}

type Few = Int where 1 <= it <= 3
type Rows = List<Row> where it.size <= 8

type Action =
  | load(Rows, Few)
  | withdraw(Stretch, is_counted: Bool)
  | withdraw_some(Stretch?, Times, Sensor?, is_counted: Bool)
  | compact(Few)

type Actions = List<Action> where it.size <= 10

// Here a slot's times are a minute apart. A whole reel's end is named by just the reel.
fn range_arguments(stretch: Stretch) -> Text {
  (from, to) = (min(stretch.a, stretch.b), max(stretch.a, stretch.b))
  from_time = if from % 4 == 0 { "" } else { "@2027-01-06T08:0{from % 4}:00Z" }
  to_time = if to % 4 == 3 { "" } else { "@2027-01-06T09:0{to % 4}:00+01:00" }
  "{from / 4}{from_time} {to / 4}{to_time}"
}

fn hours_arguments(times: Times) -> Text {
  (since, until) = times.ends()
  var arguments = ""
  if since is some(minute) { arguments.add(" --since 2027-01-06T09:0{minute}:00+01:00") }
  if until is some(minute) { arguments.add(" --until 2027-01-06T08:0{minute}:00Z") }
  arguments
}

fn as_csv(scans: [Scan]) -> Text {
  var rows = ""
  for scan in scans {
    rows.add("{scan.key.reel},2027-01-06T08:0{scan.key.time.micros()}:00.000Z")
    for reading in [scan.moisture, scan.thickness] {
      rows.add(",")
      if reading is some(value) { rows.add(value.text().without_trailing_zeros()) }
    }

    rows.add("\n")
  }

  rows
}

fn expect_withdrawn(command: Str, is_counted: Bool, lost: Tally) {
  if is_counted {
    expect output_of("{command} --count") == took(lost.moisture, lost.thickness)
  } else {
    expect output_of(command) == "withdrawn\n"
  }
}

fn act(edit model: Model, action: Action) {
  earlier = copy model
  match action {
    :load(rows, batch) => _ = output_of("load db --batch {batch}", as_csv(model.load(rows)))
    :withdraw(stretch, is_counted) => {
      command = "withdraw db {range_arguments(stretch)}"
      _ = model.write(:withdraw(stretch))
      expect_withdrawn(command, is_counted, model.lost_since(earlier))
    }
    :withdraw_some(stretch, times, only, is_counted) => {
      var command = "withdraw db{hours_arguments(times)}"
      if only is some(sensor) { command.add(" --only {sensor.name}") }
      if stretch is some(range) { command.add(" {range_arguments(range)}") }
      if stretch is none and (times.since is none or times.until is none) {
        expect run_command(command).exit_code == 2
        return
      }

      _ = model.write(:withdraw_some(stretch else Stretch { a: 0, b: 11 }, times, only))
      expect_withdrawn(command, is_counted, model.lost_since(earlier))
    }
    :compact(level) => _ = output_of("compact db --level {level - 1}")
  }
}

// The proofs start at the store, so this covers the way from a command line to it, and back.
test "the command prints what a plain list of rows has" (
  actions: Actions,
  window: Stretch,
  times: Times,
) {
  set_time_limit(120s)
  with_store("--run-size 2 --growth 2", () => {
    var model = Model.new()
    for action in actions {
      act(edit model, action)
      expect output_of("read db") == heading + as_csv(model.read())
    }

    expect output_of("read db {range_arguments(window)}") == heading + as_csv(model.read(window))
    expect output_of("read db {range_arguments(window)}{hours_arguments(times)}")
      == heading + as_csv(model.read(window, times))
  })
}

// Returns the lines of `status`, without the sizes in bytes.
fn levels() -> List<Text> {
  output_of("status db").lines().map(line => Text(line.cut_last(',').0))
}

test "status follows a withdrawal down the levels" {
  with_store(files: [("scans.csv", scans_csv)], () => {
    for command in ["load db scans.csv", "compact db", "compact db --level 1", "withdraw db 7"] {
      _ = output_of(command)
    }

    expect levels() == ["log: 1 entry", "level 2: 1 run, 4 scans, 0 withdrawals"]
    _ = output_of("compact db --level 0")
    expect levels() == [
      "log: 0 entries",
      "level 1: 1 run, 0 scans, 1 withdrawal",
      "level 2: 1 run, 4 scans, 0 withdrawals",
    ]
    _ = output_of("compact db")
    expect levels() == ["log: 0 entries", "level 2: 1 run, 1 scan, 0 withdrawals"]
    expect output_of("read db") == heading + row(8, 0, 6)
  })
}

test "status shows a withdrawal by hours until a full compaction has carried it out" {
  with_store(files: [("scans.csv", scans_csv)], () => {
    for command in ["load db scans.csv", "compact db"] { _ = output_of(command) }
    _ = output_of("withdraw db 7 --only moisture")
    _ = output_of("withdraw db 7 8 --until 2027-01-06T08:00:00Z --only thickness")
    expect levels() == ["log: 2 entries", "level 1: 1 run, 4 scans, 0 withdrawals"]
    _ = output_of("compact db --level 0")
    expect levels()
      == ["log: 0 entries", "level 1: 1 run, 4 scans, 0 withdrawals", "pending: 2 withdrawals"]
    _ = output_of("compact db")
    expect levels() == ["log: 0 entries", "level 1: 1 run, 3 scans, 0 withdrawals"]
  })
}

test "a load stops at a bad line, and keeps what came before it" {
  with_store(() => {
    expect run_command("load db", input: row(1, 0, 5) + "\n1,2\n" + row(1, 1, 5)) == CommandResult {
      exit_code: 1,
      stdout: "stored 1 scan, through line 1\n",
      stderr: "historian: line 3: expected four cells of CSV: reel,time,moisture,thickness\n",
    }

    expect output_of("read db") == heading + row(1, 0, 5)
  })
}

test "a row that was cut short inside its last number doesn't replace the scan" {
  with_store(() => {
    _ = output_of("load db", row(7, 0, 5))
    ended = run_command("load db", input: "7,2027-01-06T08:00:00.000Z,5,10")
    expect output_of("read db") == heading + row(7, 0, 5)
    expect ended.exit_code == 1 and ended.stdout == ""
  })
}

test "wherever the input is cut, just the rows that arrived whole are stored" {
  set_time_limit(120s)
  ending = each("\n", "\r\n")
  rows = [row(7, 0, 5), row(7, 1, 6)]
  whole = (heading + rows.join("")).replace("\n", ending)
  input = whole.first_bytes(each(0..=whole.size))
  with_store(() => {
    ended = run_command("load db", input: input)
    arrived = rows.filter(text => input.contains(text.replace("\n", ending)))
    expect output_of("read db") == heading + arrived.join("")
    expect ended.exit_code == if input.is_empty() or input.ends_with("\n") { 0 } else { 1 }
  })
}

test "two exports of a spreadsheet load when they're joined" {
  export = "\u{feff}{heading}"  // Each begins with a byte-order mark.
  with_store(() => {
    _ = output_of("load db", export + row(7, 0, 5) + export + row(8, 0, 6))
    expect output_of("read db") == heading + row(7, 0, 5) + row(8, 0, 6)
  })
}

test "a spreadsheet's export is loaded up to its cut line, withdrawn from, compacted and read" {
  export = [
    "\u{feff}reel,time,moisture,thickness\r\n",
    "7,2027-01-06T09:00:00+01:00,6.40,104.2\r\n",
    `"7","2027-01-06T08:00:30.25Z","41.9","104.5"` + "\r\n",
    "\r\n",
    "\u{feff}reel,time,moisture,thickness\n",
    "8,2027-01-06T08:50:00Z,42.2,\n",
    "8,2027-01-06T08:50:30Z,6.6,103.9\n",
    "9,2027-01-06T09:40:00Z,-0.5,100\n",
    "9,2027-01-06T09:40:30Z,6.7,10",
  ].join("")
  with_machine(files: [("export.csv", export)], () => {
    expect output_of("create mill --run-size 4") == ""
    load = run_command("load mill export.csv")
    expect load.exit_code == 1 and load.stdout == "stored 5 scans, through line 8\n"
    expect load.stderr.contains("line 9")

    again = run_command("create mill")
    expect again.exit_code == 3 and again.stdout == "" and again.stderr.contains("already")
    expect output_of("load mill", heading + "\n") == "the input has no scans\n"

    hours = "--since 2027-01-06T08:00:30.25Z --until 2027-01-06T08:50:00Z"
    expect output_of("withdraw mill 7 8 {hours} --only moisture --only thickness --count")
      == "withdrawn\ntook 2 moisture readings and 1 thickness reading\n"
    expect output_of("compact mill --level 0") == ""
    expect output_of("status mill") == """
      log: 0 entries
      level 1: 1 run, 5 scans, 0 withdrawals, 130 bytes
      pending: 1 withdrawal

      """
    expect output_of("read mill 7@2027-01-06T08:00:00Z 9@2027-01-06T09:40:00Z") == """
      reel,time,moisture,thickness
      7,2027-01-06T08:00:00.000Z,6.4,104.2
      8,2027-01-06T08:50:30.000Z,6.6,103.9
      9,2027-01-06T09:40:00.000Z,-0.5,100

      """
  })
}

test "a line of spaces is blank" {
  with_store(() => {
    _ = output_of("load db", row(7, 0, 5) + "  \n" + row(8, 0, 6))
    expect output_of("read db") == heading + row(7, 0, 5) + row(8, 0, 6)
  })
}

test "a live feed is acknowledged as it comes, and holds no other command up" {
  with_store(() => {
    feed = start_command("load db --batch 1")
    feed.type_text(row(1, 0, 99))
    expect becomes_true(1s, () => feed.stdout() == "stored 1 scan, through line 1\n")
    _ = output_of("withdraw db 1")
    feed.type_text(row(1, 1, 5))
    expect becomes_true(1s, () => feed.stdout().ends_with("stored 2 scans, through line 2\n"))
    feed.signal(:kill)
    expect output_of("read db") == heading + row(1, 1, 5)
  })
}

test "a store can be read by a path that ends in a dot" {
  with_store(() => {
    _ = output_of("load db/.", row(7, 0, 5))
    expect output_of("read db/.") == heading + row(7, 0, 5)
  })
}

test "every command works, however the store's path is spelled" {
  path = each("", "./", "a/./", "a/../") + "mill" + each("", "/", "//", "/.", "/./", "/./.")
  with_machine(files: [("a/notes", "")], () => {
    _ = output_of("create {path} --run-size 1")
    _ = output_of("load {path} --batch 1", row(7, 0, 5) + row(8, 0, 6))
    _ = output_of("withdraw {path} 8")
    _ = output_of("compact {path}")
    expect output_of("status {path}").contains("1 run, 1 scan, 0 withdrawals")
    expect output_of("read {path}") == heading + row(7, 0, 5)
  })
}

test "--batch, --count and --only can be repeated" {
  with_store(() => {
    expect output_of("load db --batch 1 --batch 2", row(9, 0, 5) + row(9, 1, 5))
      == "stored 2 scans, through line 2\n"
    expect output_of("withdraw db 9 --count --count --only moisture --only moisture") == took(2, 0)
  })
}

test "mistakes are reported, each with its exit code" {
  with_store(() => {
    expect output_of("load db", heading) == "the input has no scans\n"
    expect run_command("withdraw db").exit_code == 2
    expect run_command("load db --batch 0").exit_code == 2
    expect run_command("withdraw db 8 7")
      == CommandResult { exit_code: 2, stderr: "historian: the range ends before it begins\n" }
    expect run_command("load db x")
      == CommandResult { exit_code: 3, stderr: "historian: \"x\": no such file or folder\n" }
    expect run_command(
      each("read typo", "load typo", "withdraw typo 1", "compact typo", "status typo")
    )
      == CommandResult {
        exit_code: 3,
        stderr: "historian: there's no store in that folder: it has no manifest\n",
      }
  })
}
