// The store is a stack of layers: the batches in the log, and below them the runs. This module says
// what a layer means, and how two of them become one.
//
// A layer's withdrawals only hide the scans of older layers. Its own scans came after them. So the
// order of the layers is all the history that's needed, and nothing has a sequence number.
import bytes { Bytes }
import ./keys { Key, Range, end_of_time, everything, start_of_time }
import ./range_set { RangeSet, covers }

pub type Measurement = Decimal(6)

pub data Scan { key: Key, moisture: Measurement, thickness: Measurement }
  where start_of_time <= key.time < end_of_time

// A read with no range leaves no scan out.
claim every scan: Scan { everything.has(scan.key) }

pub type Layer { pub readonly scans: List<Scan>, pub readonly withdrawn: RangeSet }
  claim in_order(@scans)

// A reader would test `in_order` on every pair of scans, and this tests only neighbors.
pub Layer is StandIn {
  fn stand_in(self) -> SavedLayer { SavedLayer { scans: @scans, withdrawn: @withdrawn.ranges } }

  fn from_stand_in(take saved: SavedLayer) -> Layer? {
    SavedLayer { scans, withdrawn } = take saved
    for at in 1..scans.size {
      if scans[at].key <= scans[at - 1].key { return none }
    }

    Layer { scans, withdrawn: RangeSet.of(withdrawn) }
  }
}

pub data SavedLayer { scans: List<Scan>, withdrawn: List<Range> }
pub SavedLayer is Bytes { is_saved = true }

// The scans are sorted, and no key appears twice.
pub spec fn in_order(scans: [Scan]) -> Bool {
  every j in 0..scans.size {
    every i in 0..j { scans[i].key < scans[j].key }
  }
}

spec fn has_key(scans: [Scan], key: Key) -> Bool {
  any scan in scans { scan.key == key }
}

pub spec fn Layer.withdraws(self, key: Key) -> Bool { covers(@withdrawn.ranges, key) }

// True if an older layer's scan with this key can't be seen, since it's replaced or withdrawn here.
pub spec fn Layer.hides(self, key: Key) -> Bool { has_key(@scans, key) or @withdraws(key) }

// What a layer says of one key. If it says nothing, the older layers decide.
pub spec type Entry = nothing | withdrawn | holds(Scan)

pub spec fn Layer.entry(self, key: Key) -> Entry {
  opaque

  claim (result is :nothing) == not @hides(key)
  claim if result is :holds(scan) { scan.key == key and @scans.has(scan) }
  claim every scan in @scans {
    if scan.key == key { result == :holds(scan) }
  }

  if @scans.find_where(scan => scan.key == key) is some(at) { return :holds(@scans[at]) }
  if @withdraws(key) { :withdrawn } else { :nothing }
}

pub spec fn Layer.lies_in(self, range: Range) -> Bool {
  every key: Key { range.has(key) or @entry(key) is :nothing }
}

pub spec fn Entry.over(self, older: Entry) -> Entry {
  if self is :nothing { older } else { self }
}

// What a read gives for the key, if there's no older layer.
pub spec fn Entry.shown(self) -> Scan? {
  if self is :holds(scan) { scan } else { none }
}

// The entry of the newest layer that has one. The layers are listed oldest first.
pub spec fn newest_entry(layers: [Layer], key: Key) -> Entry {
  newest = layers.last() else return :nothing
  newest.entry(key).over(newest_entry(layers[..layers.size - 1], key))
}

pub fn Layer.empty() -> Layer {
  claim every key: Key { result.entry(key) is :nothing }
  claim result.scans.is_empty() and result.withdrawn.ranges.is_empty()

  Layer { scans: [], withdrawn: RangeSet.empty() }
}

pub fn Layer.entry_count(self) -> Int { @scans.size + @withdrawn.ranges.size }

// Returns a range around all that this layer holds or withdraws, or none if it's empty.
pub fn Layer.span(self) -> Range? {
  claim every key: Key {
    if @hides(key) { result is some(span) and span.has(key) }
  }

  claim (result is none) == (@scans.is_empty() and @withdrawn.ranges.is_empty())

  if @scans.is_empty() { return @withdrawn.span() }
  around_scans = Range { start: @scans[0].key, end: @scans[@scans.size - 1].key.next() }
  around_scans.hull(@withdrawn.span() else around_scans)
}

spec fn is_last_with_its_key(scans: [Scan], at: Int) -> Bool {
  require 0 <= at < scans.size

  every later in at + 1..scans.size { scans[later].key != scans[at].key }
}

// The scans may be in any order. Of those that share a key, the last one is kept.
pub fn Layer.of_scans(scans: [Scan]) -> Layer {
  claim every scan in result.scans { scans.has(scan) }
  claim every scan in scans { has_key(result.scans, scan.key) }
  claim every at in 0..scans.size {
    if is_last_with_its_key(scans, at) { result.scans.has(scans[at]) }
  }

  claim result.withdrawn.ranges.is_empty()

  sorted = scans.sorted_by(scan => scan.key)  // The sort is stable.
  var latest = List<Scan>()
  for at, scan in sorted {
    invariant every kept in latest { sorted[..at].has(kept) }
    invariant every seen in sorted[..at] { has_key(latest, seen.key) }
    invariant every i in 0..at {
      if i + 1 == at or sorted[i + 1].key != sorted[i].key { latest.has(sorted[i]) }
    }

    if latest.last() is some(last) and last.key == scan.key {
      latest[latest.size - 1] = scan
    } else {
      latest.push(scan)
    }
  }

  Layer { scans: latest, withdrawn: RangeSet.empty() }
}

pub fn Layer.of_withdrawal(range: Range) -> Layer {
  claim result.scans.is_empty()
  claim every key: Key { result.withdraws(key) == range.has(key) }

  Layer { scans: [], withdrawn: RangeSet.of([range]) }
}

// Merges two lists of scans. Where both have a key, the newer scan is kept.
fn merge_scans(newer: [Scan], older: [Scan]) -> List<Scan> {
  proved require in_order(newer) and in_order(older)
  claim in_order(result)
  claim every scan: Scan {
    result.has(scan) == (newer.has(scan) or (older.has(scan) and not has_key(newer, scan.key)))
  }

  var merged = List<Scan>(), n = 0, o = 0
  merged.reserve(newer.size + older.size)
  while n < newer.size or o < older.size {
    invariant 0 <= n <= newer.size and 0 <= o <= older.size

    // The output is in order, and lies before all that's left of both inputs.
    invariant in_order(merged)
    invariant every scan in merged { n == newer.size or scan.key < newer[n].key }
    invariant every scan in merged { o == older.size or scan.key < older[o].key }
    invariant every scan: Scan {
      merged.has(scan)
        == (newer[..n].has(scan) or (older[..o].has(scan) and not has_key(newer, scan.key)))
    }

    if n == newer.size or (o < older.size and older[o].key < newer[n].key) {
      merged.push(older[o])
      o += 1
    } else {
      if o < older.size and older[o].key == newer[n].key { o += 1 }
      merged.push(newer[n])
      n += 1
    }
  }

  merged
}

// Returns one layer that can stand in for this one and the older one just below it.
pub fn Layer.over(self, older: Layer) -> Layer {
  // The newer scans all stay, and an older one stays unless it was replaced or withdrawn.
  claim every scan: Scan {
    result.scans.has(scan) == (@scans.has(scan) or (older.scans.has(scan) and not @hides(scan.key)))
  }

  // No withdrawal is lost or widened.
  claim every key: Key {
    result.withdraws(key) == (@withdraws(key) or older.withdraws(key))
  }

  claim every key: Key { result.entry(key) == @entry(key).over(older.entry(key)) }

  surviving = older.scans.filter(scan => not @withdrawn.has(scan.key))
  Layer { scans: merge_scans(@scans, surviving), withdrawn: @withdrawn.union(older.withdrawn) }
}

// Returns the part of this layer that lies in `window`.
pub fn Layer.within(self, window: Range) -> Layer {
  claim every scan: Scan {
    result.scans.has(scan) == (@scans.has(scan) and window.has(scan.key))
  }

  claim every key: Key {
    result.withdraws(key) == (@withdraws(key) and window.has(key))
  }

  claim every key: Key {
    result.entry(key) == if window.has(key) { @entry(key) } else { :nothing }
  }

  from = @scans.partition_point(scan => scan.key < window.start)
  to = @scans.partition_point(scan => scan.key < window.end)
  Layer { scans: copy @scans[from..to], withdrawn: @withdrawn.within(window) }
}

// A merge may change an entry in just one way: it may discard a withdrawal with nothing below it.
pub spec fn Entry.may_replace(self, was: Entry, has_below: Bool) -> Bool {
  self == was or (self is :nothing and was is :withdrawn and not has_below)
}

// Discards the withdrawals that have nothing left to hide. `below` has to include the key of every
// scan in an older layer.
pub fn Layer.without_spent_withdrawals(self, below: [Range]) -> Layer {
  claim result.scans == @scans
  claim every key: Key {
    if result.withdraws(key) { @withdraws(key) }
  }

  claim every key: Key {
    if @withdraws(key) and covers(below, key) { result.withdraws(key) }
  }

  claim if below.is_empty() {
    every key: Key { not result.withdraws(key) }
  }

  claim every key: Key {
    result.entry(key).may_replace(@entry(key), covers(below, key))
  }

  needed = @withdrawn.ranges.filter(range => below.any(older => older.overlaps(range)))
  Layer { scans: @scans, withdrawn: RangeSet.of(needed) }
}

// Returns the keys at which to cut this layer, in order, so that each piece has at most `size`
// scans and begins at most `size` withdrawals.
pub fn Layer.cut_points(self, size: Int) -> List<Key> {
  require size >= 1

  var cuts = List<Key>()
  for at in size..@scans.size by size { cuts.push(@scans[at].key) }
  for at in size..@withdrawn.ranges.size by size { cuts.push(@withdrawn.ranges[at].start) }
  cuts.sort()
  cuts.dedup()
  cuts
}

// The harm that a merge must never do, whatever lies below the two layers.
pub proof fn merging_revives_nothing(newer: Layer, older: Layer, key: Key) {
  claim if newer.hides(key) or older.hides(key) { newer.over(older).hides(key) }
  claim if newer.withdraws(key) {
    every scan in newer.over(older).scans { scan.key != key or newer.scans.has(scan) }
  }
}

// Merges layers that are listed oldest first. Halving the list keeps a log of many small batches
// from taking quadratic time.
pub fn flatten(layers: [Layer]) -> Layer {
  // A scan is in the result just if it's in some layer, and no later layer hides it.
  claim every scan: Scan { result.scans.has(scan) == is_visible(layers, scan) }
  claim every key: Key {
    result.withdraws(key) == any layer in layers { layer.withdraws(key) }
  }

  claim every key: Key {
    result.hides(key) == any layer in layers { layer.hides(key) }
  }

  claim every key: Key { result.entry(key) == newest_entry(layers, key) }

  if layers.is_empty() { return Layer.empty() }
  if layers.size == 1 { return layers[0] }
  middle = layers.size / 2
  prove every key: Key {
    newest_entry(layers, key)
      == newest_entry(layers[middle..], key).over(newest_entry(layers[..middle], key))
  } by {
    newest_entry_splits(layers, middle, key)
  }

  flatten(layers[middle..]).over(flatten(layers[..middle]))
}

spec fn is_visible(layers: [Layer], scan: Scan) -> Bool {
  any at in 0..layers.size {
    layers[at].scans.has(scan)
      and every later in at + 1..layers.size { not layers[later].hides(scan.key) }
  }
}

proof fn newest_entry_splits(layers: [Layer], at: Int, key: Key) {
  require 0 <= at <= layers.size
  claim newest_entry(layers, key)
    == newest_entry(layers[at..], key).over(newest_entry(layers[..at], key))

  if at < layers.size { newest_entry_splits(layers[..layers.size - 1], at, key) }
}

pub proof fn a_saved_layer_reads_back(layer: Layer) {
  claim Layer.from_stand_in(layer.stand_in()) == layer
  claim bytes.try_decode<Layer>(bytes.encode(layer)) == layer
}
