import system { FakeDisk }
import ./keys { everything }
import ./manifest { Sizes }
import ./samples { Model }
import ./store
import ./upkeep

with Fs, Disk, FileInfo, FileControl = FakeDisk.new()

test "a merge keeps only one run of a level in memory" {
  store.create("db", Sizes { run_size: 2 })
  var model = Model.new()
  for _ in 0..2 {
    store.write("db", model.write(:load([0, 1, 2, 3, 4, 5, 6, 7])))
    upkeep.compact("db")
  }

  runs = folder.read_manifest("db").runs
  expect runs.map(run => run.level) == [1, 1, 1, 1]
  var merge = Merge.new(runs, [], everything)
  while not merge.is_done() {
    _ = merge.next("db")
    expect merge.loaded.size <= 1
  }
}
