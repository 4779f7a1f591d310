// These tests run the real command on a simulated machine.
import server/scenarios { CommandResult, read_file, run_command, start_command, becomes_true }
import ./commands { heading, output_of, row }

with scenarios

fn with_store(scene: fn()) {
  files = heading + row(8, 0, 6) + row(7, 1, 99) + row(7, 0, 5) + row(7, 2, 98)
  scenarios.run(main, autostart: false, files: [("scans.csv", files)], () => {
    _ = output_of("create db")
    scene()
  })
}

test "scans are loaded, read in order, withdrawn and corrected" {
  with_store(() => {
    expect output_of("load db scans.csv") == "stored 4 scans, through line 5\n"
    expect output_of("read db 7") == heading + row(7, 0, 5) + row(7, 1, 99) + row(7, 2, 98)
    expect output_of("withdraw db 7@2027-01-06T08:01:00Z 7") == "withdrawn\n"
    expect output_of("load db", row(7, 2, 7)) == "stored 1 scan, through line 1\n"
    expect output_of("read db") == heading + row(7, 0, 5) + row(7, 2, 7) + row(8, 0, 6)
  })
}

// Returns the lines of `status`, without the sizes in bytes.
fn levels() -> List<Text> {
  output_of("status db").lines().map(line => Text(line.cut_last(',').0))
}

test "status follows a withdrawal down the levels" {
  with_store(() => {
    for command in ["load db scans.csv", "compact db", "compact db --level 1", "withdraw db 7"] {
      _ = output_of(command)
    }

    expect levels() == ["log: 1 entry", "level 2: 1 run, 4 scans, 0 withdrawals"]
    _ = output_of("compact db --level 0")
    expect levels() == [
      "log: 0 entries",
      "level 1: 1 run, 0 scans, 1 withdrawal",
      "level 2: 1 run, 4 scans, 0 withdrawals",
    ]
    _ = output_of("compact db")
    expect levels() == ["log: 0 entries", "level 2: 1 run, 1 scan, 0 withdrawals"]
    expect output_of("read db") == heading + row(8, 0, 6)
  })
}

test "a load stops at a bad line, and keeps what came before it" {
  with_store(() => {
    expect run_command("load db", input: row(1, 0, 5) + "\n1,2\n" + row(1, 1, 5)) == CommandResult {
      exit_code: 1,
      stdout: "stored 1 scan, through line 1\n",
      stderr: "historian: line 3: expected four cells of CSV: reel,time,moisture,thickness\n",
    }

    expect output_of("read db") == heading + row(1, 0, 5)
  })
}

test "a live feed is acknowledged as it comes, and holds no other command up" {
  with_store(() => {
    feed = start_command("load db --batch 1")
    feed.type_text(row(1, 0, 99))
    expect becomes_true(1s, () => feed.stdout() == "stored 1 scan, through line 1\n")
    _ = output_of("withdraw db 1")
    feed.type_text(row(1, 1, 5))
    expect becomes_true(1s, () => feed.stdout().ends_with("stored 2 scans, through line 2\n"))
    feed.signal(:kill)
    expect output_of("read db") == heading + row(1, 1, 5)
  })
}

test "mistakes are reported, each with its exit code" {
  with_store(() => {
    expect output_of("load db", heading) == "the input has no scans\n"
    expect run_command("withdraw db").exit_code == 2
    expect run_command("load db --batch 0").exit_code == 2
    expect run_command("withdraw db 8 7")
      == CommandResult { exit_code: 2, stderr: "historian: the range ends before it begins\n" }
    expect run_command("load db x")
      == CommandResult { exit_code: 3, stderr: "historian: \"x\": no such file or folder\n" }
    expect run_command(
      each("read typo", "load typo", "withdraw typo 1", "compact typo", "status typo")
    )
      == CommandResult {
        exit_code: 3,
        stderr: "historian: there's no store in that folder: it has no manifest\n",
      }
  })
}
