// Counts of readings, for each sensor.
import ./scans { Cell, Scan, Sensor, in_order, reading_in }

pub data Tally { moisture: Int = 0, thickness: Int = 0 }

// A list of any length, for proofs.
pub spec data Cells { all: List<Cell> }

spec fn count_for(sensor: Sensor, cells: [Cell]) -> Int {
  cells.count(cell => cell.sensor == sensor)
}

spec fn has_no_repeats(cells: [Cell]) -> Bool {
  every j in 0..cells.size {
    every i in 0..j { cells[i] != cells[j] }
  }
}

// True if the tally counts each of these cells once, under its own sensor.
pub spec fn Tally.counts(self, cells: Cells) -> Bool {
  has_no_repeats(cells.all)
    and @moisture == count_for(:moisture, cells.all)
    and @thickness == count_for(:thickness, cells.all)
}

spec fn cell_of(scan: Scan, sensor: Sensor, only: Sensor?) -> [Cell] {
  cell = Cell { key: scan.key, sensor }
  if scan.fills(cell) and (only is none or only == sensor) { [cell] } else { [] }
}

// The cells that the scans have readings for, or only one sensor's.
pub spec fn cells_in(scans: [Scan], only: Sensor?) -> [Cell] {
  claim every cell: Cell {
    result.has(cell)
      == (reading_in(scans, cell) is not none and (only is none or only == cell.sensor))
  }

  claim if in_order(scans) { has_no_repeats(result) }
  claim count_for(:moisture, result)
    == if only == :thickness { 0 } else { scans.count(scan => scan.moisture is not none) }
  claim count_for(:thickness, result)
    == if only == :moisture { 0 } else { scans.count(scan => scan.thickness is not none) }

  last = scans.last() else return []
  cells_in(scans[..scans.size - 1], only)
    + cell_of(last, :moisture, only)
    + cell_of(last, :thickness, only)
}

// Counts the readings that the scans have, or only one sensor's.
pub fn Tally.add(edit self, scans: [Scan], only: Sensor?) {
  proved require in_order(scans)
  claim every earlier: Cells {
    are_new = every cell in earlier.all { reading_in(scans, cell) is none }
    if (old self).counts(earlier) and are_new {
      @counts(Cells { all: earlier.all + cells_in(scans, only) })
    }
  }

  if only != :thickness { @moisture += scans.count(scan => scan.moisture is not none) }
  if only != :moisture {
    @thickness += scans.count(scan => scan.thickness is not none)
  }
}
