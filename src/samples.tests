// Small values for generated tests, which are few so that they often meet, and a plain model of the
// store to compare with.
import ./keys { Key, Range }
import ./layer { Layer, Measurement, Scan }

// One of twelve keys: three reels, with four times on each that are a microsecond apart.
pub type Slot = Int where 0 <= it < 12

// The slots from one to another, in either order, and with both included.
pub data Stretch { a: Slot, b: Slot }

pub fn key_at(slot: Slot) -> Key {
  Key { reel: slot / 4, time: Moment.epoch() + 1us * (slot % 4) }
}

pub fn Stretch.has(self, slot: Slot) -> Bool { min(@a, @b) <= slot <= max(@a, @b) }

pub fn Stretch.range(self) -> Range {
  Range { start: key_at(min(@a, @b)), end: key_at(max(@a, @b)).next() }
}

pub type Write = load(List<Slot>) | withdraw(Stretch)

// A plain model of the store, written from the spec: a place for each key, and no layers.
pub type Model { places: List<Scan?> = List.filled(12, none), loaded: Int = 0 }

pub fn Model.new() -> Model { Model {} }

// Makes the write in the model, and returns it as a layer for the code under test. Every scan gets
// a value of its own, so an old one can't pass for its correction.
pub fn Model.write(edit self, write: Write) -> Layer {
  match write {
    :load(slots) => {
      var scans = List<Scan>()
      for slot in slots {
        @loaded += 1
        scan = Scan { key: key_at(slot), moisture: Measurement.units(@loaded), thickness: 100 }
        @places[slot] = scan
        scans.push(scan)
      }

      Layer.of_scans(scans)
    }
    :withdraw(stretch) => {
      for slot in 0..12 {
        if stretch.has(slot) { @places[slot] = none }
      }

      Layer.of_withdrawal(stretch.range())
    }
  }
}

pub fn Model.read(self, stretch: Stretch = Stretch { a: 0, b: 11 }) -> List<Scan> {
  var scans = List<Scan>()
  for slot in 0..12 {
    if stretch.has(slot) and @places[slot] is some(scan) { scans.push(scan) }
  }

  scans
}
