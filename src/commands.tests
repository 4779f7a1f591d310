// Helpers for the tests that run the real command on a simulated machine.
import server/scenarios { run_command }

pub const heading = "reel,time,moisture,thickness\n"

// A row as `read` prints it.
pub fn row(reel: Int, minute: Int, moisture: Int) -> Text {
  "{reel},2027-01-06T08:{minute.zero_pad(2)}:00.000Z,{moisture},104.5\n"
}

// The hours of every `row` whose minute is 0.
pub const minute_0 = "--since 2027-01-06T08:00:00Z --until 2027-01-06T08:00:59Z"

// What `withdraw --count` prints, for numbers below 1,000.
pub fn took(moisture: Int, thickness: Int) -> Text {
  (m, t) = (if moisture == 1 { "" } else { "s" }, if thickness == 1 { "" } else { "s" })
  "withdrawn\ntook {moisture} moisture reading{m} and {thickness} thickness reading{t}\n"
}

// Runs a command that has to succeed, and returns what it printed.
pub fn output_of(arguments: Str, input: Str = "") -> Text {
  ended = run_command(arguments, input: input)
  expect ended.exit_code == 0 and ended.stderr == ""
  ended.stdout
}
