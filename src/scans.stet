// Scans, and sorted lists of them. A scan may lack one of its measurements, and then says nothing
// of it: each sensor's readings are loaded, replaced and withdrawn apart from the other's.
import ./keys { Hours, Key, end_of_time, everything, start_of_time }

pub type Measurement = Decimal(6)
pub type Sensor = moisture | thickness

pub data Scan { key: Key, moisture: Measurement?, thickness: Measurement? }
  where start_of_time <= key.time < end_of_time and (moisture is not none or thickness is not none)

// A read with no range leaves no scan out.
claim every scan: Scan { everything.has(scan.key) }

// The place of one reading. Claims are made cell by cell.
pub spec data Cell { key: Key, sensor: Sensor }

pub spec fn Scan.reading(self, sensor: Sensor) -> Measurement? {
  match sensor {
    :moisture => @moisture
    :thickness => @thickness
  }
}

pub spec fn Scan.fills(self, cell: Cell) -> Bool {
  @key == cell.key and @reading(cell.sensor) is not none
}

// The scans are sorted, and no key appears twice.
pub spec fn in_order(scans: [Scan]) -> Bool {
  every j in 0..scans.size {
    every i in 0..j { scans[i].key < scans[j].key }
  }
}

// The last reading that these scans give for a cell.
pub spec fn reading_in(scans: [Scan], cell: Cell) -> Measurement? {
  claim (result is none) == every scan in scans { not scan.fills(cell) }
  claim result is none
    or any scan in scans { scan.key == cell.key and scan.reading(cell.sensor) == result }

  last = try scans.last()
  if last.fills(cell) { return last.reading(cell.sensor) }
  reading_in(scans[..scans.size - 1], cell)
}

// Fills this scan's gap, if it has one, from an older scan with the same key.
fn Scan.over(self, older: Scan) -> Scan {
  Scan {
    key: @key,
    moisture: @moisture else older.moisture,
    thickness: @thickness else older.thickness,
  }
}

// Sorts the scans, and makes one of those that share a key, with the last of each measurement.
pub fn sort_scans(scans: [Scan]) -> List<Scan> {
  claim in_order(result)
  claim every cell: Cell { reading_in(result, cell) == reading_in(scans, cell) }

  sorted = scans.sorted_by(scan => scan.key)  // The sort is stable.
  var latest = List<Scan>()
  for at, scan in sorted {
    invariant every kept in latest { at > 0 and kept.key <= sorted[at - 1].key }
    invariant every cell: Cell { reading_in(latest, cell) == reading_in(sorted[..at], cell) }

    if latest.last() is some(last) and last.key == scan.key {
      latest[latest.size - 1] = scan.over(last)
    } else {
      latest.push(scan)
    }
  }

  prove every cell: Cell { reading_in(sorted, cell) == reading_in(scans, cell) } by {
    last_reading_wins(scans, cell)
    last_reading_wins(sorted, cell)
  }

  latest
}

spec fn is_last_to_fill(scans: [Scan], at: Int, cell: Cell) -> Bool {
  require 0 <= at < scans.size

  scans[at].fills(cell) and every later in at + 1..scans.size { not scans[later].fills(cell) }
}

proof fn last_reading_wins(scans: [Scan], cell: Cell) {
  claim reading_in(scans, cell) is none or any at in 0..scans.size {
    is_last_to_fill(scans, at, cell) and reading_in(scans, cell) == scans[at].reading(cell.sensor)
  }

  if not scans.is_empty() { last_reading_wins(scans[..scans.size - 1], cell) }
}

// Merges two lists of scans. Where both have a reading, the newer one is kept.
pub fn merge_scans(newer: [Scan], older: [Scan]) -> List<Scan> {
  proved require in_order(newer) and in_order(older)
  claim in_order(result)
  claim every cell: Cell {
    reading_in(result, cell) == (reading_in(newer, cell) else reading_in(older, cell))
  }

  var merged = List<Scan>(), n = 0, o = 0
  merged.reserve(newer.size + older.size)
  while n < newer.size or o < older.size {
    invariant 0 <= n <= newer.size and 0 <= o <= older.size

    // The output is in order, and lies before all that's left of both inputs.
    invariant in_order(merged)
    invariant every scan in merged { n == newer.size or scan.key < newer[n].key }
    invariant every scan in merged { o == older.size or scan.key < older[o].key }
    invariant every scan in newer[..n] { o == older.size or scan.key < older[o].key }
    invariant every cell: Cell {
      reading_in(merged, cell) == (reading_in(newer[..n], cell) else reading_in(older[..o], cell))
    }

    if n == newer.size or (o < older.size and older[o].key < newer[n].key) {
      merged.push(older[o])
      o += 1
    } else if o < older.size and older[o].key == newer[n].key {
      merged.push(newer[n].over(older[o]))
      (n, o) = (n + 1, o + 1)
    } else {
      merged.push(newer[n])
      n += 1
    }
  }

  merged
}

pub fn scans_during(take scans: List<Scan>, hours: Hours) -> List<Scan> {
  proved require in_order(scans)
  claim in_order(result)
  claim every cell: Cell {
    reading_in(result, cell)
      == if hours.has(cell.key.time) { reading_in(old scans, cell) } else { none }
  }

  scans.retain(scan => hours.has(scan.key.time))
  scans
}
