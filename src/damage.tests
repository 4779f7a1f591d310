// These tests go on using a store after one of its runs is damaged, and then put that run back.
import server/scenarios { CommandResult, run_command, write_file }
import ./commands { heading, output_of, row }
import ./main
import ./notation

with scenarios

const warning = "historian: the store's file 000002.run is damaged or missing\n"

// The store's one run has reel 7, and is at level 0. Three more runs make a merge of it due.
fn with_damaged_run(scene: fn()) {
  scenarios.run(main.main, autostart: false, () => {
    _ = output_of("create mill --run-size 2")
    _ = output_of(
      "load mill",
      "7,2027-01-06T08:00:00Z,6.4,104.2\n7,2027-01-06T08:00:30Z,6.5,104.5\n",
    )
    write_file("mill/000002.run", "damaged")
    scene()
  })
}

test "scans are loaded, withdrawn, corrected and read past a damaged run" {
  reel_8 = """
    8,2027-01-06T08:50:00Z,6,103
    8,2027-01-06T08:50:30Z,6.1,103.1
    8,2027-01-06T08:51:00Z,6.2,103.2
    8,2027-01-06T08:51:30Z,6.3,103.3
    8,2027-01-06T08:52:00Z,6.4,103.4
    8,2027-01-06T08:52:30Z,6.5,103.5
    8,2027-01-06T08:53:00Z,6.6,103.6
    8,2027-01-06T08:53:30Z,6.7,103.7
    8,2027-01-06T08:54:00Z,6.8,103.8
    8,2027-01-06T08:54:30Z,6.9,103.9

    """
  with_bad_line = """
    8,2027-01-06T08:51:00Z,7.25,103.2
    9,2027-01-06T09:40:00Z,6.6,103.9
    9,2027-01-06T09:40:30Z,6.7,104
    9,noon,6.8,104.1
    9,2027-01-06T09:41:30Z,6.9,104.2

    """
  with_damaged_run(() => {
    expect run_command("load mill --batch 2", input: reel_8) == CommandResult {
      exit_code: 3,
      stdout: [2, 4, 6, 8, 10].map(n => "stored {n} scans, through line {n}\n").join(""),
      stderr: warning,
    }

    expect run_command("withdraw mill 8@2027-01-06T08:50:30Z 8@2027-01-06T08:52:00Z")
      == CommandResult { exit_code: 3, stdout: "withdrawn\n", stderr: warning }
    expect run_command("load mill --batch 1", input: with_bad_line) == CommandResult {
      exit_code: 1,
      stdout: """
        stored 1 scan, through line 1
        stored 2 scans, through line 2
        stored 3 scans, through line 3

        """,
      stderr: warning + "historian: line 4: {notation.Mistake.bad_time.message}\n",
    }

    expect run_command("compact mill") == CommandResult { exit_code: 3, stderr: warning }
    expect output_of("read mill 8 9") == """
      reel,time,moisture,thickness
      8,2027-01-06T08:50:00.000Z,6,103
      8,2027-01-06T08:51:00.000Z,7.25,103.2
      8,2027-01-06T08:52:30.000Z,6.5,103.5
      8,2027-01-06T08:53:00.000Z,6.6,103.6
      8,2027-01-06T08:53:30.000Z,6.7,103.7
      8,2027-01-06T08:54:00.000Z,6.8,103.8
      8,2027-01-06T08:54:30.000Z,6.9,103.9
      9,2027-01-06T09:40:00.000Z,6.6,103.9
      9,2027-01-06T09:40:30.000Z,6.7,104

      """
    expect run_command("read mill 7")
      == CommandResult { exit_code: 3, stdout: heading, stderr: warning }
  })
}
