// A set of keys, kept as ranges. A layer records its withdrawals in one.
import ./keys { Key, Range }

pub type RangeSet { pub readonly ranges: List<Range> = [] }
  // The ranges are in order, with a gap between each and the next.
  claim every j in 0..@ranges.size {
    every i in 0..j { @ranges[i].end < @ranges[j].start }
  }

pub spec fn covers(ranges: [Range], key: Key) -> Bool {
  any range in ranges { range.has(key) }
}

// True of a set's own ranges, which `RangeSet.of` leaves as they are.
spec fn are_apart(ranges: [Range]) -> Bool {
  every j in 0..ranges.size {
    every i in 0..j { ranges[i].end < ranges[j].start }
  }
}

pub fn RangeSet.empty() -> RangeSet { RangeSet {} }

// The ranges may be in any order, and may overlap.
pub fn RangeSet.of(ranges: [Range]) -> RangeSet {
  claim every key: Key { covers(result.ranges, key) == covers(ranges, key) }
  claim if are_apart(ranges) { result.ranges == ranges }

  sorted = ranges.sorted_by(range => range.start)
  var joined = List<Range>()
  for at, range in sorted {
    invariant every key: Key { covers(joined, key) == covers(sorted[..at], key) }
    invariant are_apart(joined)
    invariant every earlier in joined {
      every later in sorted[at..] { earlier.start <= later.start }
    }

    if joined.last() is some(last) and range.start <= last.end {
      joined[joined.size - 1] = last.hull(range)
    } else {
      joined.push(range)
    }
  }

  RangeSet { ranges: joined }
}

pub fn RangeSet.has(self, key: Key) -> Bool {
  claim result == covers(@ranges, key)

  at = @ranges.partition_point(range => range.end <= key)
  at < @ranges.size and @ranges[at].has(key)
}

// Returns a range around the whole set, or none if it's empty.
pub fn RangeSet.span(self) -> Range? {
  claim every key: Key {
    if covers(@ranges, key) { result is some(span) and span.has(key) }
  }

  claim (result is none) == @ranges.is_empty()

  (try @ranges.first()).hull(try @ranges.last())
}

pub fn RangeSet.union(self, other: RangeSet) -> RangeSet {
  claim every key: Key {
    covers(result.ranges, key) == (covers(@ranges, key) or covers(other.ranges, key))
  }

  RangeSet.of(@ranges + other.ranges)
}

// Returns the part of the set that lies in `window`.
pub fn RangeSet.within(self, window: Range) -> RangeSet {
  claim every key: Key {
    covers(result.ranges, key) == (covers(@ranges, key) and window.has(key))
  }

  var parts = List<Range>()
  for at, range in @ranges {
    invariant every key: Key {
      covers(parts, key) == (covers(@ranges[..at], key) and window.has(key))
    }

    if range.overlaps(window) { parts.push(range.intersection(window)) }
  }

  RangeSet.of(parts)
}
