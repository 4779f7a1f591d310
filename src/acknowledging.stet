// Makes a write, and tells the user once it's safe.
import io
import ./counting
import ./damage_report { DamageReport, ReportedDamage }
import ./folder
import ./layer { Layer }
import ./store
import ./tally { Tally }
import ./upkeep
import ./withdrawals { Withdrawal }

// Makes a change durable, and only then says so.
pub fn write_and_acknowledge(dir: Path, change: Layer, acknowledgment: Str) {
  claim before io.write_stdout(_) { store.write(dir, change) returned _ }
  claim never uses Stdout except [io.write_stdout]

  store.write(dir, change)
  io.write_stdout("{acknowledgment}\n")
}

fn print_withdrawn() { io.write_stdout("withdrawn\n") }

fn print_taken(taken: Tally) {
  moisture = taken.moisture.with_noun("moisture reading")
  thickness = taken.thickness.with_noun("thickness reading")
  io.write_stdout("took {moisture} and {thickness}\n")
}

// A damaged run costs the numbers, but not the withdrawal, or the upkeep that can do without it.
pub fn withdraw_and_print_count(dir: Path, withdrawal: Withdrawal) {
  claim never uses Stdout except [print_withdrawn, print_taken]
  claim before print_withdrawn() { folder.save_manifest returned _ }
  claim before print_taken(printed) {
    print_withdrawn returned _
      and last counting.withdraw_and_count(dir, withdrawal, _) returned tally
      and printed == tally
  }

  claim if succeeds { print_taken returned _ }

  var damage = DamageReport.new()
  counted = damage.attempt("the readings were withdrawn, but can't be counted: ", () => {
    counting.withdraw_and_count(dir, withdrawal, print_withdrawn)
  })

  taken = counted else {
    upkeep.catch_up(dir, damage.files)
    fail ReportedDamage {}
  }

  print_taken(taken)
}
