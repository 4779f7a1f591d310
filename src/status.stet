// The `status` command: says what a store holds, and checks its files.
import io
import ./damage_report { DamageReport }
import ./folder
import ./manifest { Manifest }

// The counts are of what's stored, so they include scans that a newer level hides.
fn print_counts(manifest: Manifest) {
  var report = "log: {manifest.logged_entries.with_noun("entry", "entries")}\n"
  for runs in manifest.runs.reversed().chunks_by(run => run.level) {
    counts = [
      runs.size.with_noun("run", "runs"),
      runs.sum(run => run.scan_count).with_noun("scan", "scans"),
      runs.sum(run => run.withdrawal_count).with_noun("withdrawal", "withdrawals"),
      runs.sum(run => run.file.size).with_noun("byte", "bytes"),
    ]

    report.add("level {runs[0].level}: {counts.join(", ")}\n")
  }

  if not manifest.pending.is_empty() {
    report.add("pending: {manifest.pending.size.with_noun("withdrawal", "withdrawals")}\n")
  }

  io.write_stdout(report)
}

// Prints the counts, and then names each file in use that's missing or damaged.
pub fn show_and_check(dir: Path) {
  claim never uses files except [files.read, folder.lock_for_reading]
  claim before folder.read_manifest(_) { folder.lock_for_reading(dir) returned _ }
  claim if succeeds {
    last folder.read_manifest(dir) returned manifest
      and folder.check_log(dir, manifest.log) returned _
      and every run in manifest.runs { folder.check_run(dir, run) returned _ }
  }

  _lock = folder.lock_for_reading(dir)  // So a run that a writer replaces isn't taken for lost.
  manifest = folder.read_manifest(dir)
  print_counts(manifest)
  var damage = DamageReport.new()

  // No other command can go on without the log, so `attempt` doesn't catch this.
  folder.check_log(dir, manifest.log) catch problem { damage.add(manifest.log, "{problem}") }
  for at, run in manifest.runs {
    invariant if damage.files.is_empty() {
      folder.check_log(dir, manifest.log) returned _
        and every checked in manifest.runs[..at] { folder.check_run(dir, checked) returned _ }
    }

    _ = damage.attempt(() => folder.check_run(dir, run))
  }

  damage.fail_if_any()
}
