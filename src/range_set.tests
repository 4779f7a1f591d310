import ./samples { Stretch, key_at }

fn set_of(stretches: [Stretch]) -> RangeSet {
  RangeSet.of(stretches.map(each_one => each_one.range()))
}

test "a set has just the keys of its ranges" (left: [Stretch], right: [Stretch], window: Stretch) {
  set = set_of(left).union(set_of(right)).within(window.range())
  for slot in 0..12 {
    is_listed = (left + right).any(stretch => stretch.has(slot))
    expect set.has(key_at(slot)) == (is_listed and window.has(slot))
  }
}

test "ranges that touch become one" {
  set = set_of([Stretch { a: 2, b: 3 }, Stretch { a: 0, b: 1 }])
  expect set.ranges == [Stretch { a: 0, b: 3 }.range()]
}
