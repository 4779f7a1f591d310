import io
import system { FakeDisk }
import ./keys { everything }
import ./samples { Model, Stretch, Write }

with Fs, Disk, FileInfo, FileControl = FakeDisk.new()

fn scans_in(range: Range) -> List<Scan> {
  var found = List<Scan>()
  read("db", range, scans => found.extend(scans))
  found
}

type SmallSize = Int where 1 <= it <= 4
type Writes = List<Write> where it.size <= 30

test "the store reads as the model does" (run_size: SmallSize, writes: Writes, window: Stretch) {
  create("db", Sizes { run_size })
  var model = Model.new()
  for each_write in writes {
    write("db", model.write(each_write))
    maintain("db")
    expect scans_in(everything) == model.read()
    expect scans_in(window.range()) == model.read(window)
  }
}

test "a torn end of the log is ignored, and then written over" {
  create("db")
  var model = Model.new()
  write("db", model.write(:load([1, 2])))
  io.save("db/000001.log", io.read("db/000001.log") + List.filled(500, u8(0xa2)))
  expect scans_in(everything) == model.read()

  write("db", model.write(:withdraw(Stretch { a: 0, b: 1 })))
  expect scans_in(everything) == model.read()
}

test "a log that has lost its last withdrawal is refused" {
  create("db")
  var model = Model.new()
  write("db", model.write(:load([1, 2])))
  before = io.read("db/000001.log")
  write("db", model.write(:withdraw(Stretch { a: 0, b: 1 })))
  io.save("db/000001.log", before)
  expect scans_in(everything) fails folder.FolderError.damaged("000001.log")
  expect write("db", model.write(:load([3]))) fails folder.FolderError.damaged("000001.log")
}

test "a store isn't created over another, even one that has lost its manifest" {
  create("db")
  expect create("db") fails folder.FolderError.already_a_store
  write("db", Layer.of_withdrawal(everything))
  io.remove("db/manifest")
  expect create("db") fails folder.FolderError.already_a_store
  expect scans_in(everything) fails folder.FolderError.no_store
}

test "a full log becomes a run, and only the store's own old files are removed" {
  create("db", Sizes { run_size: 2 })
  io.save("db/shift.log", "the engineer's notes")
  io.save("db/000009.run", "half of a run")
  var model = Model.new()
  write("db", model.write(:load([1, 2])))
  maintain("db")
  expect io.list_names("db") == ["000002.run", "lock", "manifest", "shift.log"]
}
