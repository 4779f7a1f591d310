// Helpers for the tests that run the real command on a simulated machine.
import sim
import server/scenarios { run_command }
import ./main

pub const heading = "reel,time,moisture,thickness\n"

// A row as `read` prints it.
pub fn row(reel: Int, minute: Int, moisture: Int) -> Text {
  "{reel},2027-01-06T08:{minute.zero_pad(2)}:00.000Z,{moisture},104.5\n"
}

// The hours of every `row` whose minute is 0.
pub const minute_0 = "--since 2027-01-06T08:00:00Z --until 2027-01-06T08:00:59Z"

// What `withdraw --count` prints, for numbers below 1,000.
pub fn took(moisture: Int, thickness: Int) -> Text {
  (m, t) = (if moisture == 1 { "" } else { "s" }, if thickness == 1 { "" } else { "s" })
  "withdrawn\ntook {moisture} moisture reading{m} and {thickness} thickness reading{t}\n"
}

// Runs a command that has to succeed, and returns what it printed.
pub fn output_of(arguments: Str, input: Str = "") -> Text {
  ended = run_command(arguments, input: input)
  expect ended.exit_code == 0 and ended.stderr == ""
  ended.stdout
}

// Runs a bad command line, which has to leave the store `db` as it was, reading as `rows`.
pub fn expect_refused(command: Str, rows: Str) {
  status = output_of("status db")
  ended = run_command(command)
  expect ended.exit_code == 2 and ended.stdout == ""
  expect output_of("read db") == rows and output_of("status db") == status
}

// Plays a scene on a machine that has the command and these files, and no store.
pub fn with_machine(files: [(Str, [u8])] = [], scene: fn()) {
  scenarios.run(main.main, autostart: false, files: files, scene)
}

// The same, once the store `db` has been created with these options, and has had the rows loaded.
pub fn with_store(options: Str = "", rows: Str = "", files: [(Str, [u8])] = [], scene: fn()) {
  with_machine(files, () => {
    _ = output_of("create db {options}")
    if not rows.is_empty() { _ = output_of("load db", rows) }
    scene()
  })
}

// Reels 1 to 3 have a run each at level 0. With a run size of 1 every write flushes, so the next
// one also merges at two levels. 2.csv corrects reel 2, and 4.csv and 5.csv each add a reel.
pub fn with_busy_store(scene: fn()) {
  files: [(Str, [u8])] = [("2.csv", row(2, 0, 8)), ("4.csv", row(4, 0, 8)), ("5.csv", row(5, 0, 8))]
  with_store("--run-size 1 --growth 2", files: files, () => {
    for reel in 1..=3 { _ = output_of("load db", row(reel, 0, 99)) }
    scene()
  })
}

const most_operations = 400

// Runs the test once for each file operation of `first`, which is paused there while `second` runs,
// for `timeout` at the longest. The second result is none in the runs that are past its last one.
pub fn pause_at_each_file_operation<A, B>(
  timeout: Duration,
  first: concurrent fn() -> A,
  second: concurrent fn() -> B,
) -> (A, B?) {
  operation = each(1..=most_operations)
  (ended, beside) = sim.pause_at_file_operation(operation, timeout, first, _ => second())
  if operation == most_operations { expect beside is none }  // So no operation was left out.
  (ended, beside)
}
