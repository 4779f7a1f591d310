// The order that scans are kept in, and stretches of that order.

pub type Reel = Int where it >= 0

// Keys are ordered by reel, and then by time.
pub data Key { reel: Reel, time: Moment }
pub Key is Ordered

// The keys from `start` up to, but not including, `end`.
pub data Range { start: Key, end: Key } where start < end

// These lie before and after every time that can be written with a year of four digits.
pub const start_of_time = Moment.from_seconds(-100_000_000_000)
pub const end_of_time = Moment.from_seconds(300_000_000_000)

pub const everything = Range {
  start: Key { reel: 0, time: start_of_time },
  end: Key { reel: Int.max_value(), time: end_of_time },
}

// Returns the very next key, which ends a range that includes this one.
pub fn Key.next(self) -> Key {
  require @time < end_of_time
  claim every key: Key { (key < result) == (key <= self) }

  Key { reel: @reel, time: @time + 1us }
}

pub fn Range.has(self, key: Key) -> Bool { @start <= key and key < @end }

pub fn Range.overlaps(self, other: Range) -> Bool {
  claim result == any key: Key { @has(key) and other.has(key) }

  @start < other.end and other.start < @end
}

// Returns the keys that are in both ranges.
pub fn Range.intersection(self, other: Range) -> Range {
  require @overlaps(other)
  claim every key: Key { result.has(key) == (@has(key) and other.has(key)) }

  Range { start: max(@start, other.start), end: min(@end, other.end) }
}

// Returns the smallest range that includes both.
pub fn Range.hull(self, other: Range) -> Range {
  claim every key: Key {
    if @has(key) or other.has(key) { result.has(key) }
  }

  Range { start: min(@start, other.start), end: max(@end, other.end) }
}

pub type ScanTime = Moment where start_of_time <= it < end_of_time

// A stretch of time, on any reel. Both ends are included, and one that's left out is open.
pub data Hours { since: ScanTime? = none, until: ScanTime? = none }
  where (since else start_of_time) <= (until else end_of_time)

pub const all_hours = Hours {}

pub fn Hours.has(self, time: Moment) -> Bool {
  claim result
    == not ((@since is some(first) and time < first) or (@until is some(last) and time > last))

  (@since else time) <= time <= (@until else time)
}
