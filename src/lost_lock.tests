// These tests delete `lock` while writers are at work.
import tasks
import server/scenarios {
  becomes_true, read_file_bytes, remove_file, run_command, set_disk_fault, start_command, wait,
}
import ./commands {
  heading, output_of, pause_at_each_file_operation, row, took, with_busy_store, with_machine,
  with_store,
}

with scenarios

test "a withdrawal during a compaction stands, though `lock` was deleted" {
  was_waiting = each(false, true)
  with_store("--run-size 1 --growth 20", () => {
    rows = List.filled_by(12, reel => row(reel, 0, 99))
    _ = output_of("load db", rows.join(""))
    _ = output_of("load db", rows[0])

    set_disk_fault(:slow(100ms))
    compaction = start_command("compact db")
    expect becomes_true(5s, () => read_file_bytes("db/000006.run") is not none)
    if not was_waiting { remove_file("db/lock") }
    withdrawal = start_command("withdraw db 11")
    wait(100ms)
    if was_waiting { remove_file("db/lock") }
    expect compaction.exit_code() is none

    expect withdrawal.wait_for_exit(1m) == 0 and withdrawal.stdout() == "withdrawn\n"
    expect compaction.wait_for_exit(1m) == 0
    expect output_of("read db") == heading + rows[..11].join("")
  })
}

// What the busy store has after these commands, which give the same in any order.
fn rows_after(commands: [Str]) -> Text {
  var rows: Text = heading
  for reel in 1..=3 {
    if not commands.any(command => command.starts_with("withdraw db {reel}")) {
      rows.add(row(reel, 0, 99))
    }
  }

  for reel in 4..=5 {
    if commands.has("load db {reel}.csv") { rows.add(row(reel, 0, 8)) }
  }

  rows
}

test "wherever a writer is when `lock` is deleted, it and the next lose none of each other's work" {
  set_time_limit(300s)
  (first, second) = each(
    ("load db 4.csv", "withdraw db 2"),
    ("withdraw db 1 --count", "load db 5.csv"),
    ("withdraw db 1", "compact db"),
    ("compact db", "withdraw db 2"),
  )
  with_busy_store(() => {
    (ended, beside) = pause_at_each_file_operation(
      1s,
      () => run_command(first),
      () => {
        remove_file("db/lock")
        run_command(second)
      },
    )

    other = beside else return
    expect ended.exit_code == 0 and other.exit_code == 0
    expect output_of("read db") == rows_after([first, second])
  })
}

test "five commands at once lose none of each other's work, though `lock` keeps being deleted" {
  set_time_limit(300s)
  commands: [Str] = [
    "load db 4.csv",
    "withdraw db 2 --count",
    "compact db",
    "withdraw db 3",
    "read db 1",
  ]
  with_busy_store(() => {
    ended = simulate(only: [], () => {
      tasks.map(List.filled_by(commands.size, at => at), at => {
        wait(1ms * at)
        remove_file("db/lock")
        run_command(commands[at])
      })
    })

    expect ended.all(command => command.exit_code == 0)
    expect ended[1].stdout == took(1, 1) and ended[4].stdout == heading + row(1, 0, 99)
    expect output_of("read db") == rows_after(commands)
  })
}

test "wherever `create` is when `lock` is deleted, it makes no store over another" {
  with_machine(() => {
    (first, beside) = pause_at_each_file_operation(
      1s,
      () => run_command("create db"),
      () => {
        remove_file("db/lock")
        second = run_command("create db")
        _ = output_of("load db", row(1, 0, 5))
        second
      },
    )

    second = beside else return
    expect output_of("read db") == heading + row(1, 0, 5)
    expect [first.exit_code, second.exit_code].sorted() == [0, 3]
    expect first.stderr + second.stderr == "historian: that folder already has a store's files\n"
  })
}

test "a store that lost `lock` while it was idle works as before" {
  command = each("load db 4.csv", "withdraw db 1", "compact db")
  with_busy_store(() => {
    remove_file("db/lock")
    expect output_of("read db") == rows_after([]) and read_file_bytes("db/lock") is none
    _ = output_of(command)
    expect output_of("read db") == rows_after([command]) and read_file_bytes("db/lock") is not none
  })
}
