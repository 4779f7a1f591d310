// The command that drives the store.
part store_claims

import cli
import io
import ./acknowledging { withdraw_and_print_count, write_and_acknowledge }
import ./damage_report { ReportedDamage }
import ./folder
import ./keys { Hours, Range, everything }
import ./layer { Layer }
import ./loading { BadLine, BatchSize }
import ./manifest { Sizes }
import ./notation { Mistake }
import ./reading
import ./scans { Sensor }
import ./status
import ./store
import ./upkeep

// Keeps a paper mill's moisture and thickness scans, in order of reel and time.
// FROM and TO are each REEL or REEL@TIME, and both are included. FROM alone is one reel or one
// scan.
type Command =
  | create(store: cli.File, Sizes)  // make an empty store in a folder
  | load(store: cli.File, file: cli.File?, Load)  // add scans from CSV, or standard input
  | read(store: cli.File, from: Text?, to: Text?, Read)  // print a range as CSV, or everything
  | withdraw(store: cli.File, from: Text?, to: Text?, Withdraw)  // remove readings for good
  | compact(store: cli.File, Compact)  // merge the runs, and free what's withdrawn or replaced
  | status(store: cli.File)  // show what the log and each level hold, and check their files

Command is cli.Cli

data Load {
  batch: BatchSize = 10_000,  // acknowledge every N scans. Use 1 for a live feed
}

Load is cli.Cli

data Read {
  since: Text?,  // only scans from this time on
  until: Text?,  // only scans up to and including this time
}

Read is cli.Cli { since as "--since TIME", until as "--until TIME" }

data Withdraw {
  since: Text?,        // only scans from this time on. With no FROM, give both times
  until: Text?,        // only scans up to and including this time
  only: List<Sensor>,  // withdraw just this measurement, and keep the other
  count: Bool,         // also print how many readings it took. This takes as long as a read
}

Withdraw is cli.Cli {
  since as "--since TIME", until as "--until TIME", only as "--only"
}

// Naming both sensors takes both. If `only` were an optional, the first would be dropped in
// silence.
fn Withdraw.lone_sensor(self) -> Sensor? {
  if @only.has(:moisture) and @only.has(:thickness) { none } else { @only.first() }
}

data Compact {
  level: Size?,  // only merge level N into the next
}

Compact is cli.Cli

fn print_scans(dir: Path, range: Range, hours: Hours) {
  folder.check_has_store(dir)
  io.with_stdout(add => {
    add("{notation.header}\n")
    reading.read(dir, range, hours, scans => {
      var rows = ""
      for scan in scans { notation.add_row(edit rows, scan) }
      add(rows)
    })
  })
}

fn execute(command: Command) {
  // Only the functions from acknowledging.stet can say that a write is safe. The others print no
  // acknowledgment.
  claim never uses Stdout except [
    write_and_acknowledge,
    withdraw_and_print_count,
    loading.print_no_scans,
    print_scans,
    status.print_counts,
  ]

  notation.refuse_repeated_times(Env.args().map(word => "{word}"))
  match command {
    :create(dir, sizes) => store.create(dir.path(), sizes)
    :load(dir, file, options) => loading.load(dir.path(), file, options.batch)
    :read(dir, from, to, options) => {
      range = if from is some(first) { notation.parse_range(first, to) } else { everything }
      print_scans(dir.path(), range, notation.parse_hours(options.since, options.until))
    }
    :withdraw(dir, from, to, options) => {
      hours = notation.parse_hours(options.since, options.until)
      withdrawal = notation.parse_withdrawal(from, to, hours, options.lone_sensor())
      if options.count {
        withdraw_and_print_count(dir.path(), withdrawal)
      } else {
        write_and_acknowledge(dir.path(), Layer.of_withdrawal(withdrawal), "withdrawn")
      }

      upkeep.catch_up(dir.path())
    }
    :compact(dir, options) => upkeep.compact(dir.path(), options.level)
    :status(dir) => status.show_and_check(dir.path())
  }
}

fn main() -> u8 {
  command = cli.read<Command>("historian") catch e { return cli.report(e) }
  execute(command) catch e {
    return match e {
      BadLine(bad) => io.report(1, "historian: line {bad.number}: {bad.mistake.message}")
      ReportedDamage(_) => 3
      Mistake(mistake) => io.report(2, "historian: {mistake.message}")
      folder.FolderError(problem) => io.report(3, "historian: {problem}")
      folder.DamagedRun(problem) => io.report(3, "historian: {problem}")
      io.Error(problem) => io.report(3, "historian: {problem}")
    }
  }

  0
}

// The claims on locking. Stet only accepts a whole program's `claim before` in this file, and the
// other claims on the whole program are in store_claims.stet.

// A writer waits for its turn before it locks the manifest.
claim before folder.lock_manifest(dir) inside store.write,
    counting.withdraw_and_count,
    upkeep.catch_up,
    upkeep.compact {
  folder.wait_for_turn(dir) returned _
}

// It only changes files while it keeps the other writers out.
claim before folder.append_to_log(_, _, _) inside store.change_under_lock { is_alone() }
claim before folder.write_run(_, _, _, _) inside store.change_under_lock { is_alone() }
claim before folder.save_manifest(_, _) inside store.change_under_lock { is_alone() }

claim before folder.remove_unused_files(_, manifest) inside store.change_under_lock {
  is_alone() and is_current(manifest)
}
