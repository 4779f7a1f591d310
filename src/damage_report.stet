// Names damaged files on standard error, for the commands that can go on without them.
import io
import ./folder { DamagedRun, FolderError }
import ./manifest { Extent }

// A command has named some damaged files, and has done what it could without them. Only the exit
// code is left to give.
pub data ReportedDamage {}

// The files that a command has named so far.
pub type DamageReport { pub readonly files: List<Extent> }

pub fn DamageReport.new() -> DamageReport { DamageReport { files: [] } }

pub fn DamageReport.add(edit self, file: Extent, message: LogLine) {
  Log.line("historian: {message}")
  @files.push(file)
}

// Returns the result of `work`, or none if a damaged run stops it. That run is then named, after
// the `preface`. Any other failure is passed on.
pub fn DamageReport.attempt<T: Owned>(
  edit self,
  preface: LogLine = "",
  work: fn() -> T fails DamagedRun | FolderError | io.Error,
) -> T? {
  done = work() catch DamagedRun(run) {
    @add(run.file, "{preface}{run}")
    return none
  }

  done
}

pub fn DamageReport.fail_if_any(self) {
  if not @files.is_empty() { fail ReportedDamage {} }
}
