// The files in a store's folder: `manifest`, the log NUMBER.wal, the runs NUMBER.run, and `lock`.
// store.stet says what each of the three locks is for.
import bytes
import crc
import file_changes
import io
import ./layer { Layer, flatten, newest_entry }
import ./manifest { Extent, Manifest, Run }
import ./scans { Cell }

pub type FolderError = no_store | already_a_store | damaged(Text)

pub FolderError is Shown {
  fn text(self) -> LogLine {
    match self {
      :no_store => "there's no store in that folder: it has no manifest"
      :already_a_store => "that folder already has a store's files"
      :damaged(name) => "the store's file {name} is damaged or missing"
    }
  }
}

// A run whose file is damaged or missing, or can't be read. Unlike the log and the manifest, a run
// isn't needed to store a write.
pub data DamagedRun { file: Extent, read_error: io.Error? = none }

pub DamagedRun is Shown {
  fn text(self) -> LogLine {
    if @read_error is some(error) { return error.text() }
    FolderError.damaged(run_name(@file)).text()
  }
}

fn manifest_path(dir: Path) -> Path { "{dir}/manifest" }

fn turn_lock(dir: Path) -> Path { "{dir}/lock" }

// The slash keeps `io.lock` from making a file if the folder is gone. A path that ends in /. does
// that already, and can't take a slash.
fn readers_lock(dir: Path) -> Path {
  with_slash: Path = "{dir}/"
  if with_slash.is_valid() { with_slash } else { dir }
}

fn log_name(log: Extent) -> Text { "{log.number.zero_pad(6)}.wal" }

fn run_name(run: Extent) -> Text { "{run.number.zero_pad(6)}.run" }

// A file with a free number has a name of its own.
pub proof fn names_differ(a: Extent, b: Extent) {
  claim if a.number != b.number { run_name(a) != run_name(b) and log_name(a) != log_name(b) }
  claim run_name(a) != log_name(b) and run_name(a) != "manifest" and log_name(a) != "manifest"
}

fn is_numbered_file(name: Str) -> Bool {
  (number, suffix) = name.cut('.')
  number.size >= 6 and number.parse_digits(10) is not none and (suffix == "wal" or suffix == "run")
}

// Makes an empty store. Files that have lost their manifest count as a store, to keep them safe.
pub fn create(dir: Path, manifest: Manifest) {
  proved require manifest.is_well_numbered()
  claim never uses files except [files.read, io.make_folders, io.lock, io.sync, io.save_new]

  // A store is never made over another.
  claim before io.list_names(_) { io.lock(turn_lock(dir), shared: false) returned _ }
  claim before io.save_new(_, _, _) {
    last io.list_names(dir) returned names
      and every name in names { name != "manifest" and not is_numbered_file(name) }
  }

  io.make_folders(dir)
  _turn = io.lock(turn_lock(dir))
  if io.list_names(dir).any(name => name == "manifest" or is_numbered_file(name)) {
    refuse_to_create(dir)
  }

  // There's no manifest to lock yet, so if `lock` was deleted, another may have come since.
  io.save_new(manifest_path(dir), manifest_bytes(manifest)) catch io.Error { reason: :exists, .. } {
    refuse_to_create(dir)
  }
}

fn refuse_to_create(dir: Path) {
  io.sync(dir)  // The run that made the store may have been killed before it synced.
  fail FolderError.already_a_store
}

pub fn check_has_store(dir: Path) {
  if not io.exists(manifest_path(dir)) { fail FolderError.no_store }
}

// Queues behind the other writers. The turn lasts until the result is dropped, or someone deletes
// `lock`, so it isn't what makes a change safe. That's `lock_manifest`.
pub fn wait_for_turn(dir: Path) -> io.Lock {
  claim if succeeds { io.lock(turn_lock(dir), shared: false) returned _ }

  check_has_store(dir)
  io.lock(turn_lock(dir))
}

// Waits until no other writer is changing the store, and keeps them out until the result is dropped
// or the manifest is saved. A save puts a new file at that name, which the next writer locks.
pub fn lock_manifest(dir: Path) -> io.File {
  claim never uses files except [files.read, io.open_to_write, io.File.lock]
  claim before io.open_to_write(_, create, _) { not create }

  // The file that's locked was still the manifest after the wait.
  claim before io.stat(_) {
    after io.open_to_write(_, _, _) returned _ { io.File.lock returned _ }
  }

  claim if succeeds {
    last io.stat returned some(named)
      and last io.File.stat returned locked
      and named.is_same_file(locked)
  }

  path = manifest_path(dir)
  loop {
    // An exclusive lock needs a file that's open for writing, though nothing is written through it.
    file = io.open_to_write(path, create: false) catch io.Error { reason: :missing, .. } {
      fail FolderError.no_store
    }

    file.lock()
    if io.stat(path) is some(named) and named.is_same_file(file.stat()) { return file }
  }
}

// Keeps every file that the manifest lists from now on, until the result is dropped.
pub fn lock_for_reading(dir: Path) -> io.Lock {
  claim if succeeds { io.lock(readers_lock(dir)) returned _ }

  check_has_store(dir)
  io.lock(readers_lock(dir), shared: true)
}

// The file is a checksum of four bytes, and then the manifest.
fn manifest_bytes(manifest: Manifest) -> List<u8> {
  body = bytes.encode(manifest)
  concat([crc.crc32c(0, body).le_bytes(), body])
}

pub fn read_manifest(dir: Path) -> Manifest {
  claim if succeeds { result.is_well_numbered() }
  claim if succeeds {
    last io.read returned saved and saved.size >= 4 and saved.le32(0) == crc.crc32c(0, saved[4..])
  }

  saved = io.read(manifest_path(dir)) catch io.Error { reason: :missing, .. } {
    fail FolderError.no_store
  }

  if saved.size < 4 or saved.le32(0) != crc.crc32c(0, saved[4..]) {
    fail FolderError.damaged("manifest")
  }

  manifest = bytes.try_decode<Manifest>(saved[4..]) else fail FolderError.damaged("manifest")
  if not manifest.check_numbers() { fail FolderError.damaged("manifest") }
  manifest
}

// Replaces the manifest, atomically and durably.
pub fn save_manifest(dir: Path, manifest: Manifest) {
  proved require manifest.is_well_numbered()
  claim if succeeds { io.save(durable: true) returned _ }
  claim io.save.calls.size <= 1
  claim never uses files except [io.save]

  io.save(manifest_path(dir), manifest_bytes(manifest))
}

fn open_listed(dir: Path, name: Str) -> io.File {
  io.open("{dir}/{name}") catch io.Error { reason: :missing, .. } { fail FolderError.damaged(name) }
}

fn read_extent(dir: Path, name: Str, extent: Extent) -> List<u8> {
  claim if succeeds {
    result.size == extent.size and crc.crc32c(0, result) == extent.checksum
  }

  contents = open_listed(dir, name).read_exact(0, extent.size) else fail FolderError.damaged(name)
  if crc.crc32c(0, contents) != extent.checksum { fail FolderError.damaged(name) }
  contents
}

const piece_size = 256 * 1024

// Returns true if the file begins with the extent. It reads a piece at a time, to save memory.
fn begins_with(file: io.File, extent: Extent) -> Bool {
  claim every contents: List<u8> {
    if succeeds and result and io.holds(file.name, contents) {
      extent.size <= contents.size and crc.crc32c(0, contents[..extent.size]) == extent.checksum
    }
  }

  var at = 0, checksum: u32 = 0
  while at < extent.size {
    invariant 0 <= at <= extent.size and every contents: List<u8> {
      if io.holds(file.name, contents) {
        at <= contents.size and checksum == crc.crc32c(0, contents[..at])
      }
    }

    piece = file.read_exact(at, min(piece_size, extent.size - at)) else return false
    (at, checksum) = (at + piece.size, crc.crc32c(checksum, piece))
  }

  checksum == extent.checksum
}

// Fails if the log is missing or damaged. What follows its extent was never committed.
pub fn check_log(dir: Path, log: Extent) {
  claim if succeeds and log.size > 0 { begins_with(extent: log) returned true }

  if log.size > 0 and not begins_with(open_listed(dir, log_name(log)), log) {
    fail FolderError.damaged(log_name(log))
  }
}

// An empty log may have no file yet.
fn read_log_bytes(dir: Path, log: Extent) -> List<u8> {
  if log.size == 0 { [] } else { read_extent(dir, log_name(log), log) }
}

// The bytes of a log that has had these layers added to it.
spec fn log_bytes(records: [Layer]) -> [u8] { records.flat_map(record => bytes.written(record)) }

fn decode_records(contents: [u8]) -> List<Layer>? {
  claim if contents.is_empty() { result is some(found) and found.is_empty() }
  claim every records: List<Layer> {
    if contents == log_bytes(records) { result == records }
  }

  var layers = List<Layer>(), at = 0
  while at < contents.size {
    invariant every records: List<Layer> {
      if contents == log_bytes(records) {
        layers.is_prefix_of(records) and at == log_bytes(records[..layers.size]).size
      }
    }

    prove every records: List<Layer> {
      if contents == log_bytes(records) {
        layers.size < records.size and appears_at(contents, bytes.written(records[layers.size]), at)
      }
    }

    layers.push(try bytes.try_decode_at<Layer>(contents, edit at))
  }

  layers
}

// The log is a layer for each write, oldest first. This returns them merged.
pub fn read_log(dir: Path, log: Extent) -> Layer {
  claim if succeeds and log.size > 0 { read_extent(extent: log) returned _ }
  claim never uses files except [read_extent]
  claim if succeeds and log.size == 0 {
    every cell: Cell { result.entry(cell) is :nothing }
  }

  claim if succeeds {
    last read_log_bytes(dir, log) returned contents and every records: List<Layer> {
      if contents == log_bytes(records) {
        every cell: Cell { result.entry(cell) == newest_entry(records, cell) }
      }
    }
  }

  flatten(decode_records(read_log_bytes(dir, log)) else fail FolderError.damaged(log_name(log)))
}

// Adds a layer to the log, durably, and returns the extent that includes it.
pub fn append_to_log(dir: Path, log: Extent, layer: Layer) -> Extent {
  // The record goes just after what's committed, and nothing cuts off either of them.
  claim before io.File.write_at(_, at, data) { at == log.size and bytes.spells(data, layer) }
  claim before io.File.resize(_, size) { size == log.size and io.File.write_at never called }
  claim never uses files except [
    files.read,
    io.open_to_write,
    io.File.resize,
    io.File.write_at,
    io.File.sync,
  ]

  // The file is synced after the record is written, and a new log's name is synced too.
  claim if succeeds { io.File.write_at returned _ }
  claim if succeeds {
    after io.File.write_at(written, _, _) returned _ {
      any io.File.sync(synced) returned _ { synced.name == written.name }
    }
  }

  claim before io.open_to_write(_, _, durable) { durable or log.size > 0 }

  // The extent ends where the record does.
  claim if succeeds {
    any io.File.write_at(_, _, data) returned _ {
      result.number == log.number
        and result.size == log.size + data.size
        and result.checksum == crc.crc32c(log.checksum, data)
    }
  }

  _ = read_log_bytes(dir, log)  // Nothing that's added to a damaged log could be read back.
  record = bytes.encode(layer)
  file = io.open_to_write("{dir}/{log_name(log)}", durable: log.size == 0)
  file.resize(log.size)  // This cuts off what a killed writer left.
  file.write_at(log.size, record)
  file.sync()
  Extent { ..log, size: log.size + record.size, checksum: crc.crc32c(log.checksum, record) }
}

// Every use of a run's file goes through here, where any failure counts as damage.
fn use_run<T: Owned>(file: Extent, use: fn(Str) -> T fails FolderError | io.Error) -> T {
  use(run_name(file)) catch e {
    match e {
      FolderError(_) => fail DamagedRun { file }
      io.Error(error) => fail DamagedRun { file, read_error: error }
    }
  }
}

// Fails unless the run's file has just its size and checksum. This is far quicker than decoding it.
pub fn check_run(dir: Path, run: Run) fails DamagedRun {
  claim if succeeds {
    last io.File.size returned run.file.size and begins_with(extent: run.file) returned true
  }

  use_run(run.file, name => {
    file = open_listed(dir, name)
    if file.size() != run.file.size or not begins_with(file, run.file) {
      fail FolderError.damaged(name)
    }
  })
}

pub fn read_run(dir: Path, run: Run) -> Layer fails DamagedRun {
  claim if succeeds { result.lies_in(run.range) }
  claim if succeeds { read_extent(extent: run.file) returned _ }
  claim never uses files except [read_extent]

  contents = use_run(run.file, name => read_extent(dir, name, run.file))
  layer = bytes.try_decode<Layer>(contents) else fail DamagedRun { file: run.file }
  if layer.span() != run.range { fail DamagedRun { file: run.file } }
  layer
}

// Saves a layer as a run, durably. It isn't part of the store until a saved manifest lists it.
pub fn write_run(dir: Path, number: Size, level: Size, layer: Layer) -> Run {
  require layer.entry_count() > 0 and layer.selective.is_empty()
  claim if succeeds {
    every cell: Cell {
      if layer.hides(cell) { result.range.has(cell.key) }
    }
  }

  claim if succeeds {
    any io.save(_, saved, durable) returned _ {
      durable
        and bytes.spells(saved, layer)
        and result.file == Extent { number, size: saved.size, checksum: crc.crc32c(0, saved) }
    }
  }

  claim io.save.calls.size <= 1
  claim never uses files except [io.save]

  contents = bytes.encode(layer)
  file = Extent { number, size: contents.size, checksum: crc.crc32c(0, contents) }
  io.save("{dir}/{run_name(file)}", contents)
  Run {
    file,
    level,
    range: layer.span() else panic("a layer with entries has a span"),
    scan_count: layer.scans.size,
    withdrawal_count: layer.withdrawn.ranges.size,
  }
}

// True if the run's file was among `had`, or `write_run` has since made it durable.
pub spec fn is_durable(run: Run, had: [Run]) -> Bool {
  (any earlier in had { earlier.file == run.file })
    or any write_run returned written { written.file == run.file }
}

// True if a new file with this number replaces none that's in use.
pub spec fn is_free(number: Int, manifest: Manifest) -> Bool {
  not manifest.lists(number) and every write_run(_, taken, _, _) returned _ { taken != number }
}

// True if every run so far was written with a number that was given out between these manifests.
pub spec fn is_numbered_between(was: Manifest, now: Manifest) -> Bool {
  was.next_number <= now.next_number
    and every write_run(_, number, _, _) returned _ { was.next_number <= number < now.next_number }
}

fn has_readers(dir: Path) -> Bool {
  claim if succeeds and not result { io.lock(readers_lock(dir), shared: false) returned _ }

  _lock = io.lock(readers_lock(dir), 0s) catch io.Error { reason: :busy, .. } { return true }
  false
}

fn remove_file(dir: Path, name: Str) { io.remove("{dir}/{name}", durable: false) }

// Removes the logs and runs that were replaced, or that a killed writer left. The caller has to
// have locked the manifest and then read it. While there are readers, they're left for a later
// writer.
pub fn remove_unused_files(dir: Path, manifest: Manifest) {
  claim never uses files except [
    files.read,
    io.lock,
    io.sync,
    file_changes.remove_temps,
    remove_file,
  ]
  claim before io.remove(_, _) { has_readers(dir) returned false and io.sync(dir) returned _ }

  // It only removes a numbered file that the manifest doesn't list.
  claim before remove_file(_, name) {
    is_numbered_file(name)
      and name != log_name(manifest.log)
      and every run in manifest.runs { name != run_name(run.file) }
  }

  var live = Set.of(manifest.runs.map(run => run_name(run.file)))
  live.add(log_name(manifest.log))
  _ = file_changes.remove_temps(dir)
  unused = io.list_names(dir).filter(name => is_numbered_file(name) and not live.has(name))
  if unused.is_empty() or has_readers(dir) { return }

  // The manifest's writer may have been killed before it synced, and the one before needs these.
  io.sync(dir)
  for name in unused { remove_file(dir, name) }
}
