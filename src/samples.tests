// Small values for generated tests, which are few so that they often meet, and a plain model of the
// store to compare with.
import ./keys { Hours, Key, Range }
import ./layer { Layer }
import ./scans { Measurement, Scan, Sensor }
import ./tally { Tally }
import ./withdrawals { Withdrawal }

// One of twelve keys: three reels, with four times on each that are a microsecond apart.
pub type Slot = Int where 0 <= it < 12

// The slots from one to another, in either order, and with both included.
pub data Stretch { a: Slot, b: Slot }

pub fn key_at(slot: Slot) -> Key {
  Key { reel: slot / 4, time: Moment.epoch() + 1us * (slot % 4) }
}

pub fn Stretch.has(self, slot: Slot) -> Bool { min(@a, @b) <= slot <= max(@a, @b) }

pub fn Stretch.range(self) -> Range {
  Range { start: key_at(min(@a, @b)), end: key_at(max(@a, @b)).next() }
}

// One of a reel's four times.
pub type Tick = Int where 0 <= it < 4

// Some of each reel's times. If both ends are given, they may be in either order.
pub data Times { since: Tick? = none, until: Tick? = none }

pub fn Times.ends(self) -> (Tick?, Tick?) {
  if (@since else 0) <= (@until else 3) { (@since, @until) } else { (@until, @since) }
}

pub fn Times.has(self, slot: Slot) -> Bool {
  (since, until) = @ends()
  (since else 0) <= slot % 4 <= (until else 3)
}

pub fn Times.hours(self) -> Hours {
  (since, until) = @ends()
  Hours { since: since.map(tick => key_at(tick).time), until: until.map(tick => key_at(tick).time) }
}

// A row to load, which has both measurements or only one.
pub data Row { slot: Slot, only: Sensor? = none }

pub type Write =
  | load(List<Slot>)
  | load_rows(List<Row>)
  | withdraw(Stretch)
  | withdraw_some(Stretch, Times, Sensor?)

// A plain model of the store, written from the spec: a place for each reading, and no layers.
pub type Model {
  moistures: List<Measurement?> = List.filled(12, none),
  thicknesses: List<Measurement?> = List.filled(12, none),
  loaded: Int = 0,
}

pub fn Model.new() -> Model { Model {} }

// Every reading gets a value of its own, so an old one can't pass for its correction.
pub fn Model.load(edit self, rows: [Row]) -> List<Scan> {
  var scans = List<Scan>()
  for row in rows {
    @loaded += 1
    var moisture: Measurement? = none, thickness: Measurement? = none
    if row.only != :thickness {
      moisture = Measurement.units(@loaded)
      @moistures[row.slot] = moisture
    }

    if row.only != :moisture {
      thickness = Measurement.units(-@loaded)
      @thicknesses[row.slot] = thickness
    }

    scans.push(Scan { key: key_at(row.slot), moisture, thickness })
  }

  scans
}

// Makes the write in the model, and returns it as a layer for the code under test.
pub fn Model.write(edit self, write: Write) -> Layer {
  match write {
    :load(slots) => Layer.of_scans(@load(slots.map(slot => Row { slot })))
    :load_rows(rows) => Layer.of_scans(@load(rows))
    :withdraw(stretch) => {
      for slot in 0..12 {
        if stretch.has(slot) { (@moistures[slot], @thicknesses[slot]) = (none, none) }
      }

      Layer.of_withdrawal(Withdrawal { range: stretch.range() })
    }
    :withdraw_some(stretch, times, only) => {
      for slot in 0..12 {
        if not stretch.has(slot) or not times.has(slot) { continue }
        if only != :thickness { @moistures[slot] = none }
        if only != :moisture { @thicknesses[slot] = none }
      }

      Layer.of_withdrawal(Withdrawal { range: stretch.range(), hours: times.hours(), only })
    }
  }
}

pub fn Model.read(
  self,
  stretch: Stretch = Stretch { a: 0, b: 11 },
  times: Times = Times {},
) -> List<Scan> {
  var scans = List<Scan>()
  for slot in 0..12 {
    (moisture, thickness) = (@moistures[slot], @thicknesses[slot])
    if moisture is none and thickness is none { continue }
    if stretch.has(slot) and times.has(slot) {
      scans.push(Scan { key: key_at(slot), moisture, thickness })
    }
  }

  scans
}

// Counts the readings that a read showed earlier, and doesn't now.
pub fn Model.lost_since(self, earlier: Model) -> Tally {
  Tally {
    moisture: count_lost(earlier.moistures, @moistures),
    thickness: count_lost(earlier.thicknesses, @thicknesses),
  }
}

fn count_lost(before: [Measurement?], after: [Measurement?]) -> Int {
  var lost = 0
  for slot in 0..12 {
    if before[slot] is not none and after[slot] is none { lost += 1 }
  }

  lost
}
