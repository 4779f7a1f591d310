// These tests use the real command to check a store for damage.
import server/scenarios { CommandResult, remove_file, run_command, write_file }
import ./commands { output_of }
import ./main

with scenarios

const warning = "historian: the store's file 000002.run is damaged or missing\n"

fn with_lone_run(scene: fn()) {
  scans = """
    7,2027-01-06T08:00:00Z,41.9,104
    7,2027-01-06T10:00:00Z,6.4,104
    7,2027-01-06T12:00:00Z,43,104

    """
  scenarios.run(main.main, autostart: false, () => {
    _ = output_of("create mill --run-size 3")
    _ = output_of("load mill", scans)
    scene()
  })
}

fn lose_lone_run() {
  if each(true, false) {
    write_file("mill/000002.run", "x".repeat(90))
  } else {
    remove_file("mill/000002.run")
  }
}

test "status counts a run that's lost, and then names it" {
  with_lone_run(() => {
    lose_lone_run()
    expect run_command("status mill") == CommandResult {
      exit_code: 3,
      stdout: "log: 0 entries\nlevel 0: 1 run, 3 scans, 0 withdrawals, 88 bytes\n",
      stderr: warning,
    }
  })
}
