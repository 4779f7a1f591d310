// These tests run several commands on one store at the same time.
import tasks
import server/scenarios { check_concurrent, run_command }
import ./commands { heading, minute_0, output_of, row, took, with_busy_store, with_machine }

with scenarios

test "two commands at once act as if one ran after the other" {
  set_time_limit(300s)
  commands = ["load db 2.csv", "withdraw db 2 3", "compact db", "read db"]
  (first, second) = (commands[each(0..4)], commands[each(0..4)])
  with_busy_store(() => check_concurrent(first, second, reads: ["read db"]))
}

test "a withdrawal by hours and another command act as if one ran after the other" {
  set_time_limit(300s)
  withdrawal = "withdraw db {minute_0} --only moisture"
  other = each("load db 2.csv", "compact db", "read db {minute_0}")
  with_busy_store(() => {
    if each(true, false) {
      check_concurrent(withdrawal, other, reads: ["read db"])
    } else {
      check_concurrent(other, withdrawal, reads: ["read db"])
    }
  })
}

// The load adds a scan in these hours, and the other withdrawal competes for the same readings.
test "a counted withdrawal and another command act as if one ran after the other" {
  set_time_limit(300s)
  withdrawal = "withdraw db {minute_0} --count"
  other = each("load db 4.csv", "withdraw db 2 3 --count", "compact db")
  with_busy_store(() => {
    if each(true, false) {
      check_concurrent(withdrawal, other, reads: ["read db"])
    } else {
      check_concurrent(other, withdrawal, reads: ["read db"])
    }
  })
}

test "of withdrawals at once, just one counts each reading" {
  set_time_limit(300s)
  with_busy_store(() => {
    commands = ["withdraw db 1 2 --count", "withdraw db 2 3 --count", "compact db"]
    ended = simulate(only: [], () => tasks.map(commands, command => run_command(command)))
    expect ended.all(command => command.exit_code == 0)
    expect [ended[0].stdout, ended[1].stdout].sorted() == [took(1, 1), took(2, 2)]
    expect output_of("read db") == heading
  })
}

test "of two commands that create one store, just one succeeds" {
  with_machine(() => { check_concurrent("create db", "create db --run-size 1") })
}

test "four commands at once lose none of each other's work" {
  set_time_limit(300s)
  with_busy_store(() => {
    commands = ["load db 2.csv", "withdraw db 3", "compact db", "read db 1"]
    ended = simulate(only: [], () => tasks.map(commands, command => run_command(command)))
    expect ended.all(command => command.exit_code == 0)
    expect ended[3].stdout == heading + row(1, 0, 99)
    expect output_of("read db") == heading + row(1, 0, 99) + row(2, 0, 8)
  })
}
