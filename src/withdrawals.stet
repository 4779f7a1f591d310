// What a withdrawal names, and how those readings are taken out of a list of scans.
import ./keys { Hours, Key, Range, ScanTime, all_hours, end_of_time, everything, start_of_time }
import ./range_set { RangeSet, covers }
import ./scans { Cell, Scan, Sensor, in_order, reading_in }

// Takes one sensor's readings, or both sensors', from the scans in both the range and the hours.
pub data Withdrawal { range: Range, hours: Hours = all_hours, only: Sensor? = none }

fn Withdrawal.names(self, sensor: Sensor) -> Bool { @only is none or @only == sensor }

pub spec fn Withdrawal.takes(self, cell: Cell) -> Bool {
  @range.has(cell.key) and @hours.has(cell.key.time) and (@only is none or @only == cell.sensor)
}

pub spec fn any_takes(withdrawals: [Withdrawal], cell: Cell) -> Bool {
  any withdrawal in withdrawals { withdrawal.takes(cell) }
}

// True if it may spare some of the readings in its range.
pub fn Withdrawal.is_selective(self) -> Bool { @hours != all_hours or @only is not none }

// Returns the parts of the withdrawals that lie in `window`.
pub fn withdrawals_within(withdrawals: [Withdrawal], window: Range) -> List<Withdrawal> {
  claim every cell: Cell {
    any_takes(result, cell) == (any_takes(withdrawals, cell) and window.has(cell.key))
  }

  var parts = List<Withdrawal>()
  for at, withdrawal in withdrawals {
    invariant every cell: Cell {
      any_takes(parts, cell) == (any_takes(withdrawals[..at], cell) and window.has(cell.key))
    }

    if not withdrawal.range.overlaps(window) { continue }
    parts.push(Withdrawal { ..withdrawal, range: withdrawal.range.intersection(window) })
  }

  parts
}

// A set of times is kept as a set of keys on reel 0.
fn time_key(time: Moment) -> Key { Key { reel: 0, time } }

fn time_range(hours: Hours) -> Range {
  claim every time: ScanTime { result.has(time_key(time)) == hours.has(time) }

  end = if hours.until is some(last) { time_key(last).next() } else { time_key(end_of_time) }
  Range { start: time_key(hours.since else start_of_time), end }
}

// Returns the hours of all the withdrawals that name this sensor and have this key in their range.
fn withdrawn_times(withdrawals: [Withdrawal], key: Key, sensor: Sensor) -> RangeSet {
  claim every time: ScanTime {
    covers(result.ranges, time_key(time)) == any withdrawal in withdrawals {
      withdrawal.range.has(key) and withdrawal.names(sensor) and withdrawal.hours.has(time)
    }
  }

  named = withdrawals.filter(withdrawal => withdrawal.range.has(key) and withdrawal.names(sensor))
  RangeSet.of(named.map(withdrawal => time_range(withdrawal.hours)))
}

// Returns the keys from this one up to the next where a withdrawal's range starts or ends.
fn stretch_from(withdrawals: [Withdrawal], start: Key) -> Range {
  require start < everything.end
  claim result.start == start
  claim every withdrawal in withdrawals {
    every key: Key {
      if result.has(key) { withdrawal.range.has(key) == withdrawal.range.has(start) }
    }
  }

  var end = everything.end
  for withdrawal in withdrawals {
    if start < withdrawal.range.start { end = min(end, withdrawal.range.start) }
    if start < withdrawal.range.end { end = min(end, withdrawal.range.end) }
  }

  Range { start, end }
}

// The times at which each sensor's readings are withdrawn, all through a stretch of keys. With it,
// a scan costs two binary searches, however many withdrawals there are.
type Sieve { stretch: Range, moisture: RangeSet, thickness: RangeSet }

spec fn Sieve.takes(self, cell: Cell) -> Bool {
  times = if cell.sensor is :moisture { @moisture } else { @thickness }
  covers(times.ranges, time_key(cell.key.time))
}

spec fn Sieve.is_of(self, withdrawals: [Withdrawal]) -> Bool {
  every cell: Cell {
    if @stretch.has(cell.key) and start_of_time <= cell.key.time < end_of_time {
      @takes(cell) == any_takes(withdrawals, cell)
    }
  }
}

fn Sieve.new(withdrawals: [Withdrawal], start: Key) -> Sieve {
  require start < everything.end
  claim result.stretch.has(start) and result.is_of(withdrawals)

  Sieve {
    stretch: stretch_from(withdrawals, start),
    moisture: withdrawn_times(withdrawals, start, :moisture),
    thickness: withdrawn_times(withdrawals, start, :thickness),
  }
}

// Returns what's left of a scan in the stretch, or none if it has lost both its readings.
fn Sieve.sift(self, scan: Scan) -> Scan? {
  moisture = if @moisture.has(time_key(scan.key.time)) { none } else { scan.moisture }
  thickness = if @thickness.has(time_key(scan.key.time)) { none } else { scan.thickness }
  if moisture is none and thickness is none { return none }
  Scan { key: scan.key, moisture, thickness }
}

// Leaves out the withdrawals whose hours are before or after all of these scans.
fn withdrawals_near(withdrawals: [Withdrawal], scans: [Scan]) -> List<Withdrawal> {
  claim every cell: Cell {
    if any scan in scans { scan.key == cell.key } {
      any_takes(result, cell) == any_takes(withdrawals, cell)
    }
  }

  if withdrawals.is_empty() or scans.is_empty() { return [] }
  var first = scans[0].key.time, last = first
  for scan in scans {
    (first, last) = (min(first, scan.key.time), max(last, scan.key.time))
  }

  withdrawals.filter(
    one => (one.hours.since else last) <= last and first <= (one.hours.until else first)
  )
}

// Returns the scans without the readings that the withdrawals take.
pub fn sift_scans(take scans: List<Scan>, withdrawals: [Withdrawal]) -> List<Scan> {
  proved require in_order(scans)
  claim in_order(result)
  claim every cell: Cell {
    reading_in(result, cell)
      == if any_takes(withdrawals, cell) { none } else { reading_in(old scans, cell) }
  }

  near = withdrawals_near(withdrawals, scans)
  if near.is_empty() { return scans }
  var left = List<Scan>(), sieve = Sieve.new(near, scans[0].key)
  left.reserve(scans.size)
  for at, scan in scans {
    invariant sieve.is_of(near) and in_order(left)
    invariant every kept in left { at > 0 and kept.key <= scans[at - 1].key }
    invariant every cell: Cell {
      reading_in(left, cell)
        == if any_takes(withdrawals, cell) { none } else { reading_in(scans[..at], cell) }
    }

    if not sieve.stretch.has(scan.key) { sieve = Sieve.new(near, scan.key) }
    if sieve.sift(scan) is some(rest) { left.push(rest) }
  }

  left
}
