// These tests read and withdraw by hours, and by sensor, with the real command.
import server/scenarios { run_command }
import ./commands { heading, output_of, row }
import ./main

with scenarios

fn at(minute: Int) -> Text { "2027-01-06T08:{minute.zero_pad(2)}:00Z" }

// The reels aren't numbered in order of time.
const stored = heading + row(3, 3, 8) + row(7, 0, 5) + row(7, 1, 6) + row(8, 2, 7)

fn with_store(scene: fn()) {
  scenarios.run(main.main, autostart: false, () => {
    _ = output_of("create db")
    _ = output_of("load db", stored)
    scene()
  })
}

test "a read gives the scans that are in both its range and its hours" {
  with_store(() => {
    expect output_of("read db --since {at(1)} --until {at(2)}")
      == heading + row(7, 1, 6) + row(8, 2, 7)
    expect output_of("read db --since {at(2)}") == heading + row(3, 3, 8) + row(8, 2, 7)
    expect output_of("read db --until {at(0)}") == heading + row(7, 0, 5)
    expect output_of("read db --since {at(1)} --until {at(1)}") == heading + row(7, 1, 6)
    expect output_of("read db 7@{at(1)} 8 --until {at(1)}") == heading + row(7, 1, 6)
    expect output_of("read db 7@{at(0)} --since {at(1)}") == heading
  })
}

test "bad hours are refused" {
  hours = each(
    "--since noon",
    "--since=",
    "--until 2027-01-06T08:00:00",
    "--until 2027-01-06T08:00:00.0000001Z",
    "--since 2016-12-31T23:59:60Z",
    "--since 2027-01-06T08:00:00.000001Z --until 2027-01-06T08:00:00Z",
  )
  with_store(() => {
    ended = run_command("read db 7 {hours}")
    expect ended.exit_code == 2 and ended.stdout == ""
  })
}
