// These tests kill the real command, cut its power, fail its disk and damage its files.
import server/scenarios { check_all_or_nothing, main_host, power_loss, run_command }
import ./commands { heading, minute_0, output_of, row, took, with_machine, with_store }
import ./harms { damage, file_names }

with scenarios

// Reel 2 was withdrawn, and then one of its scans was corrected.
const stored = heading
  + row(1, 0, 5)
  + row(2, 1, 6)
  + row(3, 0, 7)
  + row(4, 0, 7)
  + row(5, 0, 7)
  + row(6, 0, 7)
  + row(7, 0, 7)
  + row(8, 0, 7)

// The faulty scans are at level 2, their withdrawal is at level 0, and the log has one scan. So one
// more write sets off a flush, a merge of level 0, and then a merge that discards the withdrawal.
fn with_brimming_store(scene: fn()) {
  with_store("--run-size 2 --growth 2", files: [("new.csv", row(2, 0, 8))], () => {
    _ = output_of("load db", row(1, 0, 5) + row(2, 0, 99) + row(2, 1, 99) + row(2, 2, 99))
    for level in 0..2 { _ = output_of("compact db --level {level}") }
    _ = output_of("withdraw db 2")
    _ = output_of("load db", row(2, 1, 6))
    _ = output_of("load db", row(3, 0, 7) + row(4, 0, 7))
    _ = output_of("load db", row(5, 0, 7) + row(6, 0, 7) + row(7, 0, 7))
    _ = output_of("load db", row(8, 0, 7))
    scene()
  })
}

test "one more write to the brimming store merges at two levels" {
  with_brimming_store(() => {
    expect output_of("read db") == stored
    expect output_of("status db").contains("level 0: 3 runs, 6 scans, 1 withdrawal,")
    _ = output_of("load db new.csv")
    status = output_of("status db")
    expect not status.contains("level 0") and not status.contains("1 withdrawal")
  })
}

test "a command that's cut short happens wholly or not at all" {
  set_time_limit(300s)
  command = each("load db new.csv", "withdraw db 1 3", "compact db")
  with_brimming_store(() => check_all_or_nothing(command, reads: ["read db"]))
}

test "a withdrawal by hours that's cut short takes all of its reels or none" {
  set_time_limit(300s)
  with_brimming_store(() => {
    check_all_or_nothing("withdraw db {minute_0} --only moisture", reads: ["read db"])
  })
}

test "a compaction that's cut short loses no pending withdrawal" {
  set_time_limit(300s)
  with_store("--run-size 3", () => {
    _ = output_of("load db", row(1, 0, 99) + row(1, 1, 5) + row(2, 0, 99))
    _ = output_of("withdraw db {minute_0}")
    _ = output_of("load db", "2,2027-01-06T08:00:00Z,,103\n")
    check_all_or_nothing("compact db", reads: ["read db"])
  })
}

test "a batch of several runs that's cut short is stored wholly or not at all" {
  set_time_limit(300s)
  rows = List.filled_by(17_000, reel => row(reel, 0, 5)).join("")
  with_store("--run-size 6000", () => {
    reads: [Text] = ["read db 5999 6000", "read db 16999"]
    check_all_or_nothing("load db --batch 17000", input: rows, reads: reads)
  })
}

// The brimming store's log already has a file. Here the write has to make one, and a manifest that
// outlived that file's name would leave a store that can't be read.
test "the first write to a log happens wholly or not at all" {
  set_time_limit(120s)
  with_store(() => {
    _ = output_of("load db", row(1, 0, 5) + row(2, 0, 99))
    _ = output_of("compact db")
    check_all_or_nothing("withdraw db 2", reads: ["read db"])
  })
}

test "whatever fails, all that was acknowledged is there afterward" {
  set_time_limit(300s)
  with_brimming_store(() => {
    batches = [row(9, 0, 1), row(9, 1, 2)]
    (withdrawal, load) = simulate(
      () => (
        run_command("withdraw db 1"),
        run_command("load db --batch 1", input: batches.join("")),
      )
    )

    // A later write has to build on whatever was left, and the result has to be durable too.
    _ = output_of("load db", row(10, 0, 3))
    power_loss()
    found = output_of("read db")
    expect output_of("read db 2 8") == stored.replace(row(1, 0, 5), "")
    expect found.ends_with(row(10, 0, 3))
    if withdrawal.stdout == "withdrawn\n" { expect output_of("read db 1") == heading }
    for at, _ in load.stdout.lines() { expect found.contains(batches[at]) }
    _ = output_of("compact db")
    expect output_of("read db") == found
  })
}

test "whatever fails, a counted withdrawal is whole or absent, and prints only what's true" {
  set_time_limit(300s)
  with_brimming_store(() => {
    ended = simulate(() => run_command("withdraw db 1 3 --count"))
    power_loss()
    left = stored.replace(row(1, 0, 5) + row(2, 1, 6) + row(3, 0, 7), "")
    found = output_of("read db")
    expect found == left or (found == stored and ended.stdout == "")
    expect ended.stdout == took(3, 3)
      or (ended.exit_code != 0 and ended.stdout is "" | "withdrawn\n")
  })
}

// Removals aren't synced, so a power cut may bring an unused file back until the writer after that.
test "the next writer removes whatever a killed one left" {
  with_store("--run-size 1", () => {
    _ = output_of("load db", row(1, 0, 5))
    _ = simulate(except: [:power_loss], () => run_command("load db", input: row(2, 0, 6)))
    _ = output_of("withdraw db 1 2")
    _ = output_of("compact db")
    paths = main_host().edit_disk((edit disk) => disk.files.keys())
    expect paths.filter_map(path => path.cut_text("db/").1.map(name => Text(name))).sorted()
      == ["lock", "manifest"]
  })
}

test "a store whose creation was cut short can be created again" {
  with_machine(() => {
    created = simulate(() => run_command("create db"))
    if created.exit_code != 0 { _ = run_command("create db") }
    _ = output_of("load db", row(1, 0, 5))
    power_loss()
    expect output_of("read db") == heading + row(1, 0, 5)
  })
}

test "a damaged file is reported, by a read and by a compaction" (
  choice: u8,
  position: i16,
  is_cut: Bool,
) {
  set_time_limit(120s)
  with_brimming_store(() => {
    names = file_names().filter(name => name != "lock")
    expect names.size == 6  // The manifest, the log and four runs.
    name = names[Int(choice) % names.size]
    _ = damage(name, if is_cut { :cut(position) } else { :changed(position) })

    for command in ["read db", "compact db", "read db"] {
      ended = run_command(command)
      expect ended.exit_code == 3 and ended.stderr.ends_with("is damaged or missing\n")
      expect stored.starts_with(ended.stdout)
    }
  })
}
