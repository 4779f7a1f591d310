import ./samples { Model, Row, Stretch, Write, key_at }

test "a stack of layers reads as the model does" (writes: [Write], window: Stretch) {
  var model = Model.new(), layers = List<Layer>()
  for write in writes { layers.push(model.write(write)) }
  expect flatten(layers).scans == model.read()
  expect flatten(layers).within(window.range()).scans == model.read(window)
}

test "a correction shows through the withdrawal that it followed" {
  faulty = Scan { key: key_at(1), moisture: 99, thickness: 100 }
  corrected = Scan { ..faulty, moisture: 6.5 }
  withdrawal = Layer.of_withdrawal(Withdrawal { range: Stretch { a: 0, b: 3 }.range() })
  expect withdrawal.over(Layer.of_scans([faulty])).scans == []
  expect Layer.of_scans([corrected]).over(withdrawal).over(Layer.of_scans([faulty])).scans
    == [corrected]
}

// A sort that isn't stable may still keep the order of a short list.
test "the last of a long batch's scans with one key wins" {
  var model = Model.new()
  batch = model.write(:load(List.filled_by(5_000, n => n * 7 % 12)))
  expect batch.scans == model.read()
}

test "the last of each measurement wins, in a batch or across two" {
  rows = [Row { slot: 1 }, Row { slot: 1, only: :thickness }, Row { slot: 1, only: :moisture }]
  var model = Model.new()
  (scans, cut) = (model.load(rows), each(0..=3))
  expect Layer.of_scans(scans[cut..]).over(Layer.of_scans(scans[..cut])).scans
    == [Scan { key: key_at(1), moisture: scans[2].moisture, thickness: scans[1].thickness }]
}
