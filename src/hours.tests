// These tests read and withdraw by hours, and by sensor, with the real command.
import server/scenarios { run_command }
import ./commands { expect_refused, heading, output_of, row, with_machine, with_store }

with scenarios

fn at(minute: Int) -> Text { "2027-01-06T08:{minute.zero_pad(2)}:00Z" }

// The reels aren't numbered in order of time.
const stored = heading + row(3, 3, 8) + row(7, 0, 5) + row(7, 1, 6) + row(8, 2, 7)

test "a read gives the scans that are in both its range and its hours" {
  with_store(rows: stored, () => {
    expect output_of("read db --since {at(1)} --until {at(2)}")
      == heading + row(7, 1, 6) + row(8, 2, 7)
    expect output_of("read db --since {at(2)}") == heading + row(3, 3, 8) + row(8, 2, 7)
    expect output_of("read db --until {at(0)}") == heading + row(7, 0, 5)
    expect output_of("read db --since {at(1)} --until {at(1)}") == heading + row(7, 1, 6)
    expect output_of("read db 7@{at(1)} 8 --until {at(1)}") == heading + row(7, 1, 6)
    expect output_of("read db 7@{at(0)} --since {at(1)}") == heading
  })
}

test "bad hours are refused" {
  hours = each(
    "--since noon",
    "--since=",
    "--until 2027-01-06T08:00:00",
    "--until 2027-01-06T08:00:00.0000001Z",
    "--since 2016-12-31T23:59:60Z",
    "--since 2027-01-06T08:00:00.000001Z --until 2027-01-06T08:00:00Z",
  )
  with_store(
    rows: stored,
    () => expect_refused("{each("read", "withdraw", "withdraw --count")} db 7 {hours}", stored),
  )
}

test "a withdrawal needs FROM or both times, and a sensor that exists" {
  arguments = each(
    "",
    "--only moisture",
    "--since 2027-01-06T08:00:00Z",
    "--until 2027-01-06T08:03:00Z --only thickness",
    "7 --only both",
    "7 --only Moisture",
    "7 --only=",
    "7 --only",
    "7 --only speed --only thickness",
  )
  with_store(
    rows: stored,
    () => expect_refused("withdraw db {each("", "--count ")}{arguments}", stored),
  )
}

test "a withdrawal that names both sensors takes both" {
  with_store(rows: stored, () => {
    _ = output_of("withdraw db 7 --only moisture --only thickness")
    expect output_of("read db") == heading + row(3, 3, 8) + row(8, 2, 7)
  })
}

test "hours reach the first and last possible scans" {
  (first, last) = ("0000-01-01T00:00:00.000Z", "9999-12-31T23:59:59.999999Z")
  with_store(rows: stored, () => {
    _ = output_of("load db", "0,{first},1,2\n9223372036854775807,{last},3,4\n")
    _ = output_of("compact db")
    _ = output_of("withdraw db --since {first} --until {last}")
    _ = output_of(each("status db", "compact db --level 0", "compact db"))
    expect output_of("read db") == heading
  })
}

test "each sensor is withdrawn for its own hours, and corrected alone" {
  faulty = """
    7,2027-01-06T08:09:59.999999Z,6.4,104.2
    7,2027-01-06T08:10:00Z,41.9,104.5
    7,2027-01-06T08:30:00Z,43,104.1
    8,2027-01-06T08:50:00Z,42.2,103.9
    8,2027-01-06T09:00:00Z,42.4,250
    8,2027-01-06T09:10:00Z,42.5,251
    8,2027-01-06T09:20:00Z,42.6,252
    3,2027-01-06T09:40:00Z,44,103.7
    3,2027-01-06T09:40:00.000001Z,6.6,103.6
    9,2027-01-06T11:00:00Z,6.1,
    9,2027-01-06T11:00:00Z,,103.3
    9,2027-01-06T11:00:30Z,0,

    """
  corrections = """
    7,2027-01-06T08:30:00Z,6.5,
    8,2027-01-06T08:50:00Z,,103.8
    8,2027-01-06T09:10:00Z,6.7,
    5,2027-01-06T08:45:00Z,6.2,104
    3,2027-01-06T09:40:00.000001Z,,103.5
    8,2027-01-06T09:20:00Z,,
    8,2027-01-06T09:00:00Z,6.8,104

    """
  with_machine(() => {
    _ = output_of("create mill --run-size 2 --growth 2")
    expect output_of("load mill --batch 4", faulty)
      == [4, 8, 12].map(n => "stored {n} scans, through line {n}\n").join("")
    hours = "--since 2027-01-06T09:10:00+01:00 --until 2027-01-06T09:40:00Z"
    expect output_of("withdraw mill {hours} --only moisture") == "withdrawn\n"
    expect output_of("withdraw mill 7 8 --since 2027-01-06T09:00:00Z --only thickness")
      == "withdrawn\n"

    load = run_command("load mill", input: corrections)
    expect load.exit_code == 1 and load.stdout == "stored 5 scans, through line 5\n"
    expect load.stderr == "historian: line 6: a row needs a moisture, a thickness or both\n"
    slip = run_command("withdraw mill --since 2027-01-06T08:00:00Z --only thickness")
    expect slip.exit_code == 2 and slip.stdout == ""

    printed = output_of("read mill")
    expect printed == """
      reel,time,moisture,thickness
      3,2027-01-06T09:40:00.000Z,,103.7
      3,2027-01-06T09:40:00.000001Z,6.6,103.5
      5,2027-01-06T08:45:00.000Z,6.2,104
      7,2027-01-06T08:09:59.999999Z,6.4,104.2
      7,2027-01-06T08:10:00.000Z,,104.5
      7,2027-01-06T08:30:00.000Z,6.5,104.1
      8,2027-01-06T08:50:00.000Z,,103.8
      8,2027-01-06T09:10:00.000Z,6.7,
      9,2027-01-06T11:00:00.000Z,6.1,103.3
      9,2027-01-06T11:00:30.000Z,0,

      """
    expect output_of("read mill --since 2027-01-06T08:30:00Z --until 2027-01-06T09:40:00Z") == """
      reel,time,moisture,thickness
      3,2027-01-06T09:40:00.000Z,,103.7
      5,2027-01-06T08:45:00.000Z,6.2,104
      7,2027-01-06T08:30:00.000Z,6.5,104.1
      8,2027-01-06T08:50:00.000Z,,103.8
      8,2027-01-06T09:10:00.000Z,6.7,

      """

    _ = output_of("create second")
    _ = output_of("load second", printed)
    expect output_of("read second") == printed
  })
}

test "a second --since or --until is refused, and takes nothing" {
  scans = """
    7,2027-01-06T08:00:00.000Z,41.9,104
    7,2027-01-06T10:00:00.000Z,6.4,104
    7,2027-01-06T12:00:00.000Z,43,104

    """
  (command, named) = each(
    ("withdraw mill --since T07 --until T09 --since T11 --until T13", "--since"),
    ("withdraw mill 7 --until T09 --until T11 --count", "--until"),
    ("read mill --since T09 --since T09", "--since"),
  )
  words = command.words().map(word => {
    if word.starts_with("T") { "2027-01-06{word}:00:00Z" } else { Text(word) }
  })

  with_machine(() => {
    _ = output_of("create mill --run-size 3")
    expect output_of("load mill", scans) == "stored 3 scans, through line 3\n"
    ended = run_command(words.join(" "))
    expect ended.exit_code == 2 and ended.stdout == "" and ended.stderr.contains(named)
    expect output_of("read mill") == heading + scans
  })
}

data Bound { is_since: Bool, minute: Minute, is_joined: Bool }
type Minute = Int where 0 <= it <= 3
type Bounds = List<Bound> where it.size <= 4

fn Bound.name(self) -> Str {
  if @is_since { "--since" } else { "--until" }
}

fn Bound.allows(self, minute: Int) -> Bool {
  if @is_since { minute >= @minute } else { minute <= @minute }
}

test "a read or a withdrawal heeds every time that it's given, or is refused" (bounds: Bounds) {
  set_time_limit(120s)
  verb = each("read", "withdraw", "withdraw --count")
  options =
    bounds.map(bound => "{bound.name()}{if bound.is_joined { "=" } else { " " }}{at(bound.minute)}")
  half = options.size / 2
  command = "{verb} {options[..half].join(" ")} db 0 9 {options[half..].join(" ")}"
  repeated = bounds.filter(bound => bounds.count(other => other.name() == bound.name()) > 1)
  with_store(rows: stored, () => {
    if not repeated.is_empty() {
      expect_refused(command, stored)
      expect repeated.any(bound => run_command(command).stderr.contains(bound.name()))
      return
    }

    var inside = "", outside = ""
    for (reel, minute, moisture) in [(3, 3, 8), (7, 0, 5), (7, 1, 6), (8, 2, 7)] {
      text = row(reel, minute, moisture)
      if bounds.all(bound => bound.allows(minute)) { inside.add(text) } else { outside.add(text) }
    }

    if inside.is_empty() {
      expect_refused(command, stored)  // Each minute has a scan, so the hours are backward.
    } else if verb == "read" {
      expect output_of(command) == heading + inside
    } else {
      expect output_of(command).starts_with("withdrawn\n")
      expect output_of("read db") == heading + outside
    }
  })
}

test "a store whose name looks like an option isn't taken for a repeat of it" {
  with_store(rows: stored, () => {
    _ = output_of("create -- --since")
    expect output_of("read --since {at(0)} -- --since") == heading
  })
}
