// Small values for generated tests. There are few of them, so that they often meet.
import ./keys { Key, Range }

// One of twelve keys: three reels, with four times on each that are a microsecond apart.
pub type Slot = Int where 0 <= it < 12

// The slots from one to another, in either order, and with both included.
pub data Stretch { a: Slot, b: Slot }

pub fn key_at(slot: Slot) -> Key { Key { reel: slot / 4, time: Moment.epoch() + 1us * (slot % 4) } }

pub fn Stretch.has(self, slot: Slot) -> Bool { min(@a, @b) <= slot <= max(@a, @b) }

pub fn Stretch.range(self) -> Range {
  Range { start: key_at(min(@a, @b)), end: key_at(max(@a, @b)).next() }
}
