// These tests delete `lock` while writers are at work.
import server/scenarios {
  becomes_true, read_file_bytes, remove_file, set_disk_fault, start_command, wait,
}
import ./commands { heading, output_of, row }
import ./main

with scenarios

test "a withdrawal during a compaction stands, though `lock` was deleted" {
  was_waiting = each(false, true)
  scenarios.run(main.main, autostart: false, () => {
    _ = output_of("create db --run-size 1 --growth 20")
    rows = List.filled_by(12, reel => row(reel, 0, 99))
    _ = output_of("load db", rows.join(""))
    _ = output_of("load db", rows[0])

    set_disk_fault(:slow(100ms))
    compaction = start_command("compact db")
    expect becomes_true(5s, () => read_file_bytes("db/000006.run") is not none)
    if not was_waiting { remove_file("db/lock") }
    withdrawal = start_command("withdraw db 11")
    wait(100ms)
    if was_waiting { remove_file("db/lock") }
    expect compaction.exit_code() is none

    expect withdrawal.wait_for_exit(1m) == 0 and withdrawal.stdout() == "withdrawn\n"
    expect compaction.wait_for_exit(1m) == 0
    expect output_of("read db") == heading + rows[..11].join("")
  })
}
