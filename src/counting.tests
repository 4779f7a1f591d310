// These tests count what a withdrawal took, with the real command.
import server/scenarios { run_command }
import ./commands {
  expect_refused, heading, minute_0, output_of, row, took, with_machine, with_store,
}

with scenarios

test "a wrong year takes nothing, and the right one counts each reading that a read showed" {
  scans = """
    7,2027-01-06T08:00:00Z,6.4,104.2
    7,2027-01-06T08:10:00Z,41.9,104.5
    7,2027-01-06T08:30:00Z,43,104.1
    8,2027-01-06T08:50:00Z,42.2,103.9
    8,2027-01-06T09:00:00Z,,103.8
    8,2027-01-06T10:00:00Z,6.6,103.7
    7,2027-01-06T08:10:00Z,42,104.6
    9,2027-01-06T11:00:00Z,6.1,103.3
    3,2027-01-06T09:40:00Z,44,

    """
  with_machine(() => {
    _ = output_of("create mill --run-size 2 --growth 2")
    expect output_of("load mill --batch 2", scans)
      == [2, 4, 6, 8, 9].map(n => "stored {n} scans, through line {n}\n").join("")

    hours = "--since 2027-01-06T08:10:00Z --until 2027-01-06T09:40:00Z"
    expect output_of("withdraw mill {hours.replace("2027", "2026")} --only moisture --count")
      == "withdrawn\ntook 0 moisture readings and 0 thickness readings\n"
    expect output_of("withdraw mill {hours} --only moisture --count")
      == "withdrawn\ntook 4 moisture readings and 0 thickness readings\n"

    expect output_of("load mill", "7,2027-01-06T08:30:00Z,6.5,\n")
      == "stored 1 scan, through line 1\n"
    expect output_of("withdraw mill --count 7@2027-01-06T08:10:00Z 8@2027-01-06T09:00:00Z")
      == "withdrawn\ntook 1 moisture reading and 4 thickness readings\n"

    slip = run_command("withdraw mill --since 2027-01-06T08:00:00Z --count")
    expect slip.exit_code == 2 and slip.stdout == ""
    expect output_of("read mill") == """
      reel,time,moisture,thickness
      7,2027-01-06T08:00:00.000Z,6.4,104.2
      8,2027-01-06T10:00:00.000Z,6.6,103.7
      9,2027-01-06T11:00:00.000Z,6.1,103.3

      """
  })
}

test "the numbers have commas between the thousands" {
  with_store(rows: List.filled_by(1441, reel => row(reel, 0, 5)).join(""), () => {
    expect output_of("withdraw db {minute_0} --only moisture --count")
      == "withdrawn\ntook 1,441 moisture readings and 0 thickness readings\n"
    expect output_of("withdraw db 0 --count")
      == "withdrawn\ntook 0 moisture readings and 1 thickness reading\n"
    expect output_of("withdraw db {minute_0} --count")
      == "withdrawn\ntook 0 moisture readings and 1,440 thickness readings\n"
  })
}

test "a withdrawal that names both sensors counts both, and takes nothing the second time" {
  command = "withdraw db 7 --only thickness --only moisture --count"
  with_store(rows: row(7, 0, 0) + row(7, 1, 6) + row(8, 0, 7), () => {
    expect output_of(command) == took(2, 2)
    _ = output_of(each("status db", "compact db --level 0", "compact db"))
    expect output_of(command) == took(0, 0)
    expect output_of("read db") == heading + row(8, 0, 7)
  })
}

test "the first and last possible scans are counted" {
  (first, last) = ("0000-01-01T00:00:00.000Z", "9999-12-31T23:59:59.999999Z")
  names = each("0 9223372036854775807", "--since {first} --until {last}")
  with_store(rows: "0,{first},1,2\n9223372036854775807,{last},3,\n", () => {
    _ = output_of(each("status db", "compact db"))
    expect output_of("withdraw db {names} --count") == took(2, 1)
  })
}

test "--count takes no value, and is only for a withdrawal" {
  command = each(
    "withdraw db 7 --count=yes",
    "withdraw db 7 --count=true",
    "withdraw db 7 --count=false",
    "withdraw db 7 --count=",
    "withdraw db 7 8 --count 1",
    "read db --count",
  )
  stored = heading + row(7, 0, 5) + row(8, 2, 7)
  with_store(rows: stored, () => expect_refused(command, stored))
}
