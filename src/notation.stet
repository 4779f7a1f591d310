// How people write scans and ranges. A scan is a row of CSV, and a range's end is REEL or
// REEL@TIME.
import csv
import time
import ./keys { Hours, Key, Range, Reel, end_of_time, everything, start_of_time }
import ./scans { Measurement, Scan, Sensor }
import ./withdrawals { Withdrawal }

const columns: List<Text> = ["reel", "time", "moisture", "thickness"]

pub const header = columns.join(",")

pub table Mistake | message: LogLine {
  unfinished_line | "it has no newline, so it may have been cut short. If it's whole, add one"
  bad_row         | "expected four cells of CSV: reel,time,moisture,thickness"
  bad_reel        | "a reel must be a whole number, from 0 to 2^63 - 1"
  bad_time        | "a time must look like 2027-01-06T08:00:00Z, and be no finer than a microsecond"
  leap_second     | "a time can't be in a leap second"
  bad_measurement | "a measurement must be a number with at most six decimals, within ±9e12"
  no_measurement  | "a row needs a moisture, a thickness or both"
  backward_range  | "the range ends before it begins"
  backward_hours  | "--since is later than --until"
  repeated_since  | "--since can only be given once"
  repeated_until  | "--until can only be given once"
  open_withdrawal | "a withdrawal needs FROM, or else both --since and --until"
}

fn parse_reel(text: Str) -> Reel {
  number = text.to_int() else fail Mistake.bad_reel
  Reel.of(number) else fail Mistake.bad_reel
}

// Rounding a finer time or a leap second could give two scans the same key, so they're refused.
fn parse_time(text: Str) -> Moment {
  if text.cut('.').1 is some(fraction) and fraction.skip(0, digits) > 6 {
    if fraction.skip(6, "0") < fraction.skip(0, digits) { fail Mistake.bad_time }
  }

  moment = time.parse(text) else fail Mistake.bad_time
  if text.slice(17, 19) == "60" { fail Mistake.leap_second }  // These digits are the seconds.
  moment
}

const digits = ascii_set("0123456789")

fn parse_measurement(text: Str) -> Measurement? {
  if text.is_empty() { return none }
  measurement = Measurement.read(text) else fail Mistake.bad_measurement
  measurement
}

const byte_order_mark = "\u{feff}"

// Reads CSV a line at a time.
pub unique type ScanParser { rows: csv.LineReader }

pub fn ScanParser.new() -> ScanParser { ScanParser { rows: csv.line_reader(',') } }

// Takes a line with its ending, and returns none for a blank one or a header. Files that were
// joined may have a header and a byte-order mark in the middle.
pub fn ScanParser.parse(edit self, line: [u8]) -> Scan? {
  // What's left of a number that was cut short would pass for another number.
  if not line.ends_with("\n") { fail Mistake.unfinished_line }

  unmarked = line.strip_prefix(byte_order_mark) else line
  if unmarked.trim().is_empty() { return none }
  if @rows.add_line(unmarked) is not :row { fail Mistake.bad_row }
  if @rows.row == columns { return none }
  [reel, moment, moisture, thickness] = @rows.row else fail Mistake.bad_row
  key = Key { reel: parse_reel(reel), time: parse_time(moment) }
  if moisture.is_empty() and thickness.is_empty() { fail Mistake.no_measurement }
  Scan { key, moisture: parse_measurement(moisture), thickness: parse_measurement(thickness) }
}

fn cell_text(measurement: Measurement?) -> Text {
  if measurement is some(value) { value.text().without_trailing_zeros() } else { "" }
}

pub fn add_row(edit out: Text, scan: Scan) {
  (moisture, thickness) = (cell_text(scan.moisture), cell_text(scan.thickness))
  out.add("{scan.key.reel},{time.format(scan.key.time)},{moisture},{thickness}\n")
}

// Returns the keys that REEL or REEL@TIME names: a whole reel's, or just one.
fn parse_place(text: Str) -> Range {
  (number, moment) = text.cut('@')
  reel = parse_reel(number)
  if moment is some(given) {
    key = Key { reel, time: parse_time(given) }
    return Range { start: key, end: key.next() }
  }

  Range { start: Key { reel, time: start_of_time }, end: Key { reel, time: end_of_time } }
}

// Both ends are included. With no `to`, the range is just what `from` names.
pub fn parse_range(from: Str, to: Str?) -> Range {
  start = parse_place(from).start
  end = parse_place(to else from).end
  if end <= start { fail Mistake.backward_range }
  Range { start, end }
}

// `cli.read` keeps an option's last value, and drops the others in silence. It can only refuse the
// repeats of every option, and its help would invite those of a List. So this looks at a command
// line that it has accepted, where any word before `--` that looks like an option is one.
pub fn refuse_repeated_times(words: [Text]) {
  names = words[..words.find("--") else words.size].map(word => word.cut('=').0)
  if names.count(name => name == "--since") > 1 { fail Mistake.repeated_since }
  if names.count(name => name == "--until") > 1 { fail Mistake.repeated_until }
}

pub fn parse_hours(since: Str?, until: Str?) -> Hours {
  (first, last) = (since.map(text => parse_time(text)), until.map(text => parse_time(text)))
  if first is some(start) and last is some(end) and start > end { fail Mistake.backward_hours }
  Hours { since: first, until: last }
}

// With no `from`, the withdrawal is of those hours on every reel.
pub fn parse_withdrawal(from: Str?, to: Str?, hours: Hours, only: Sensor?) -> Withdrawal {
  // Leaving something out can't empty the store.
  claim if from is none { fails == (hours.since is none or hours.until is none) }

  if from is some(first) {
    return Withdrawal { range: parse_range(first, to), hours, only }
  }

  if hours.since is none or hours.until is none { fail Mistake.open_withdrawal }
  Withdrawal { range: everything, hours, only }
}
