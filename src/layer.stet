// The store is a stack of layers: the batches in the log, and below them the runs. This module says
// what a layer means, and how two of them become one.
//
// A layer's withdrawals only hide the scans of older layers. Its own scans came after them. So the
// order of the layers is all the history that's needed, and no scan has a sequence number.
import bytes { Bytes }
import ./keys { Hours, Key, Range }
import ./range_set { RangeSet, covers }
import ./scans {
  Cell, Measurement, Scan, in_order, merge_scans, reading_in, scans_during, sort_scans,
}
import ./withdrawals { Withdrawal, any_takes, sift_scans, withdrawals_within }

pub type Layer {
  pub readonly scans: List<Scan>,
  pub readonly withdrawn: RangeSet,  // Where every reading is withdrawn.

  // The withdrawals of some hours or one sensor. Only the log's layers have any, since a flush
  // moves them to the manifest.
  pub readonly selective: List<Withdrawal> = [],
}
  claim in_order(@scans)

// A reader would test `in_order` on every pair of scans, and this tests only neighbors.
pub Layer is StandIn {
  fn stand_in(self) -> SavedLayer {
    SavedLayer { scans: @scans, withdrawn: @withdrawn.ranges, selective: @selective }
  }

  fn from_stand_in(take saved: SavedLayer) -> Layer? {
    SavedLayer { scans, withdrawn, selective } = take saved
    for at in 1..scans.size {
      if scans[at].key <= scans[at - 1].key { return none }
    }

    Layer { scans, withdrawn: RangeSet.of(withdrawn), selective }
  }
}

pub data SavedLayer { scans: List<Scan>, withdrawn: List<Range>, selective: List<Withdrawal> = [] }
pub SavedLayer is Bytes { is_saved = true }

pub spec fn Layer.reading(self, cell: Cell) -> Measurement? { reading_in(@scans, cell) }

pub spec fn Layer.withdraws(self, cell: Cell) -> Bool {
  covers(@withdrawn.ranges, cell.key) or any_takes(@selective, cell)
}

// True if an older layer's reading can't be seen, since it's replaced or withdrawn here.
pub spec fn Layer.hides(self, cell: Cell) -> Bool { @reading(cell) is not none or @withdraws(cell) }

// What a layer says of one cell. If it says nothing, the older layers decide.
pub spec type Entry = nothing | withdrawn | holds(Measurement)

pub spec fn Layer.entry(self, cell: Cell) -> Entry {
  opaque

  claim (result is :nothing) == not @hides(cell)
  claim result.shown() == @reading(cell)

  if @reading(cell) is some(value) { return :holds(value) }
  if @withdraws(cell) { :withdrawn } else { :nothing }
}

pub spec fn Layer.lies_in(self, range: Range) -> Bool {
  every cell: Cell { range.has(cell.key) or @entry(cell) is :nothing }
}

pub spec fn Entry.over(self, older: Entry) -> Entry {
  if self is :nothing { older } else { self }
}

// What a read gives for the cell, if there's no older layer.
pub spec fn Entry.shown(self) -> Measurement? {
  if self is :holds(value) { value } else { none }
}

// The entry of the newest layer that has one. The layers are listed oldest first.
pub spec fn newest_entry(layers: [Layer], cell: Cell) -> Entry {
  newest = layers.last() else return :nothing
  newest.entry(cell).over(newest_entry(layers[..layers.size - 1], cell))
}

pub fn Layer.empty() -> Layer {
  claim every cell: Cell { result.entry(cell) is :nothing }
  claim result.entry_count() == 0

  Layer { scans: [], withdrawn: RangeSet.empty() }
}

pub fn Layer.entry_count(self) -> Int { @scans.size + @withdrawn.ranges.size + @selective.size }

// Returns a range around all that this layer holds or withdraws, or none if it's empty.
pub fn Layer.span(self) -> Range? {
  claim every cell: Cell {
    if @hides(cell) { result is some(span) and span.has(cell.key) }
  }

  claim (result is none) == (@entry_count() == 0)

  var parts = @selective.map(withdrawal => withdrawal.range)
  if @withdrawn.span() is some(span) { parts.push(span) }
  if not @scans.is_empty() {
    parts.push(Range { start: @scans[0].key, end: @scans[@scans.size - 1].key.next() })
  }

  RangeSet.of(parts).span()
}

// The scans may be in any order. Of the readings for one cell, the last is kept.
pub fn Layer.of_scans(scans: [Scan]) -> Layer {
  claim every cell: Cell {
    result.reading(cell) == reading_in(scans, cell) and not result.withdraws(cell)
  }

  Layer { scans: sort_scans(scans), withdrawn: RangeSet.empty() }
}

pub fn Layer.of_withdrawal(withdrawal: Withdrawal) -> Layer {
  claim result.scans.is_empty()
  claim every cell: Cell { result.withdraws(cell) == withdrawal.takes(cell) }

  if withdrawal.is_selective() { return Layer { ..Layer.empty(), selective: [withdrawal] } }
  Layer { scans: [], withdrawn: RangeSet.of([withdrawal.range]) }
}

// Returns one layer that can stand in for this one and the older one just below it.
pub fn Layer.over(self, older: Layer) -> Layer {
  // The newer readings all stay, and an older one stays unless it was replaced or withdrawn.
  claim every cell: Cell {
    result.reading(cell) == if @hides(cell) { @reading(cell) } else { older.reading(cell) }
  }

  // No withdrawal is lost or widened.
  claim every cell: Cell {
    result.withdraws(cell) == (@withdraws(cell) or older.withdraws(cell))
  }

  claim every cell: Cell { result.entry(cell) == @entry(cell).over(older.entry(cell)) }

  surviving = sift_scans(older.scans.filter(scan => not @withdrawn.has(scan.key)), @selective)
  Layer {
    scans: merge_scans(@scans, surviving),
    withdrawn: @withdrawn.union(older.withdrawn),
    selective: older.selective + @selective,
  }
}

// Returns the part of this layer that lies in `window`.
pub fn Layer.within(self, window: Range) -> Layer {
  claim every cell: Cell {
    result.reading(cell) == if window.has(cell.key) { @reading(cell) } else { none }
  }

  claim every cell: Cell {
    result.withdraws(cell) == (@withdraws(cell) and window.has(cell.key))
  }

  claim every cell: Cell {
    result.entry(cell) == if window.has(cell.key) { @entry(cell) } else { :nothing }
  }

  from = @scans.partition_point(scan => scan.key < window.start)
  to = @scans.partition_point(scan => scan.key < window.end)
  Layer {
    scans: copy @scans[from..to],
    withdrawn: @withdrawn.within(window),
    selective: withdrawals_within(@selective, window),
  }
}

// What this layer would say of a cell if it had no reading there.
pub spec fn Layer.entry_if_erased(self, cell: Cell) -> Entry {
  if @withdraws(cell) { :withdrawn } else { :nothing }
}

// Removes this layer's own readings that the withdrawals take, and keeps no record of them.
pub fn Layer.erased_by(take self, withdrawals: [Withdrawal]) -> Layer {
  claim every cell: Cell {
    result.entry(cell)
      == if any_takes(withdrawals, cell) {
        (old self).entry_if_erased(cell)
      } else {
        (old self).entry(cell)
      }
  }

  Layer { scans, withdrawn, selective } = take self
  Layer { scans: sift_scans(scans, withdrawals), withdrawn, selective }
}

pub fn Layer.without_selective(take self) -> Layer {
  claim every cell: Cell { result.reading(cell) == (old self).reading(cell) }
  claim every cell: Cell {
    any_takes(old @selective, cell) or result.entry(cell) == (old self).entry(cell)
  }

  Layer { scans, withdrawn, .. } = take self
  Layer { scans, withdrawn }
}

pub fn Layer.into_scans(take self, hours: Hours) -> List<Scan> {
  Layer { scans, .. } = take self
  scans_during(scans, hours)
}

// A merge may change an entry in just one way: it may discard a withdrawal with nothing below it.
pub spec fn Entry.may_replace(self, was: Entry, has_below: Bool) -> Bool {
  self == was or (self is :nothing and was is :withdrawn and not has_below)
}

// Discards the withdrawals that have nothing left to hide. `below` has to include the key of every
// scan in an older layer.
pub fn Layer.without_spent_withdrawals(self, below: [Range]) -> Layer {
  require @selective.is_empty()  // This is for merged runs, and a flush keeps those out of a run.
  claim result.scans == @scans
  claim every cell: Cell {
    if result.withdraws(cell) { @withdraws(cell) }
  }

  claim every cell: Cell {
    if @withdraws(cell) and covers(below, cell.key) { result.withdraws(cell) }
  }

  claim if below.is_empty() {
    every cell: Cell { not result.withdraws(cell) }
  }

  claim every cell: Cell {
    result.entry(cell).may_replace(@entry(cell), covers(below, cell.key))
  }

  needed = @withdrawn.ranges.filter(range => below.any(older => older.overlaps(range)))
  Layer { scans: @scans, withdrawn: RangeSet.of(needed) }
}

// Returns the keys at which to cut this layer, in order, so that each piece has at most `size`
// scans and begins at most `size` withdrawals.
pub fn Layer.cut_points(self, size: Int) -> List<Key> {
  require size >= 1

  var cuts = List<Key>()
  for at in size..@scans.size by size { cuts.push(@scans[at].key) }
  for at in size..@withdrawn.ranges.size by size { cuts.push(@withdrawn.ranges[at].start) }
  cuts.sort()
  cuts.dedup()
  cuts
}

// Returns where to cut the list so that each part has about half of the entries. A large batch is
// then copied only a few times, however many withdrawals follow it.
fn halfway(layers: [Layer]) -> Int {
  require layers.size >= 2
  claim 0 < result < layers.size

  var left = layers.sum(layer => layer.entry_count() + 1) / 2
  for at in 1..layers.size {
    left -= layers[at - 1].entry_count() + 1
    if left <= 0 { return at }
  }

  layers.size - 1
}

// Merges layers that are listed oldest first. Halving the list keeps a log of many small batches
// from taking quadratic time.
pub fn flatten(layers: [Layer]) -> Layer {
  claim every cell: Cell { result.entry(cell) == newest_entry(layers, cell) }

  // No withdrawal is lost or widened. An entry doesn't show one that has a newer reading over it.
  claim every cell: Cell {
    result.withdraws(cell) == any layer in layers { layer.withdraws(cell) }
  }

  if layers.is_empty() { return Layer.empty() }
  if layers.size == 1 { return layers[0] }
  middle = halfway(layers)
  prove every cell: Cell {
    newest_entry(layers, cell)
      == newest_entry(layers[middle..], cell).over(newest_entry(layers[..middle], cell))
  } by {
    newest_entry_splits(layers, middle, cell)
  }

  flatten(layers[middle..]).over(flatten(layers[..middle]))
}

proof fn newest_entry_splits(layers: [Layer], at: Int, cell: Cell) {
  require 0 <= at <= layers.size
  claim newest_entry(layers, cell)
    == newest_entry(layers[at..], cell).over(newest_entry(layers[..at], cell))

  if at < layers.size { newest_entry_splits(layers[..layers.size - 1], at, cell) }
}

pub proof fn a_saved_layer_reads_back(layer: Layer) {
  claim Layer.from_stand_in(layer.stand_in()) == layer
  claim bytes.try_decode<Layer>(bytes.encode(layer)) == layer
}
