// Orders points as the leaves of a k-d tree, so that those in a block are close together.

part proofs/packing

import vectors { vec3 }
import ./cloud { group_size, patch_size }
import ./proofs/counting { count_below, has_room, next_bin, place_of, places_differ }
import ./rows { greater, lanes, lesser }
import ./sampling { Point }
import ./tree { Position }

// An entry has a point's index in its high bits, and below that its cell in a grid, with 10 bits
// for each axis.
type Entry = u64

const cell_bits = 10
const last_cell = (1 << cell_bits) - 1
const index_shift = 3 * cell_bits

// An entry has room for this many indexes.
pub const max_count = 1 << (64 - index_shift)

spec fn are_within(entries: [Entry], count: Int) -> Bool {
  every entry in entries { entry >> index_shift < count }
}

spec fn has_point(entries: [Entry], index: Int) -> Bool {
  any entry in entries { entry >> index_shift == index }
}

spec fn loses_no_point(before: [Entry], after: [Entry]) -> Bool {
  every index: Int {
    if has_point(before, index) { has_point(after, index) }
  }
}

// Entries that span fewer cells than this are put on a finer grid of their own.
const min_cells = 8

// Returns the index of each point, in the new order. It always gives the same points the same one.
pub fn packing_order(points: [Point]) -> List<u64> {
  require points.size <= max_count

  claim result.size == points.size and every at in result { at < points.size }
  claim every at in 0..points.size {
    any index in result { index == at }
  }

  var entries = List.filled_by(points.size, at => u64(at) << index_shift)
  var spare = List<Entry>.filled(points.size, 0)
  prove every at in 0..points.size { entries[at] >> index_shift == at and has_point(entries, at) }
  split(edit entries, edit spare, points)
  for edit entry in entries { entry >>= index_shift }
  entries
}

// Returns the lowest and the highest coordinates of some positions.
pub inline fn extremes(count: Size, position: fn(Int) -> Position) -> (Position, Position) {
  var low = position(0), high = position(0)
  for at in 0..count {
    next = position(at)
    low = vec3(lesser(low.x, next.x), lesser(low.y, next.y), lesser(low.z, next.z))
    high = vec3(greater(high.x, next.x), greater(high.y, next.y), greater(high.z, next.z))
  }

  (low, high)
}

// Each split falls between two whole groups if there are several, or else between patches or
// blocks, so that no box straddles it.
// allow(deep-input): a split keeps at most two thirds of the units, so the depth is logarithmic.
fn split(edit entries: [Entry], edit spare: [Entry], points: [Point]) {
  require entries.size <= spare.size
  proved require are_within(entries, points.size)
  decreases entries.size

  claim are_within(entries, points.size) and loses_no_point(old entries, entries)

  if entries.size <= lanes { return }

  unit = if entries.size > group_size {
    group_size
  } else if entries.size > patch_size {
    patch_size
  } else {
    lanes
  }

  half = entries.size.ceil_div(unit) / 2 * unit
  divide(edit entries, half, edit spare, points)
  split(edit entries[..half], edit spare, points)
  split(edit entries[half..], edit spare, points)
}

// Sorts the entries just enough for a plane to nearly separate those before `cut` from the rest.
fn divide(edit entries: [Entry], cut: Size, edit spare: [Entry], points: [Point]) {
  require cut <= entries.size <= spare.size
  proved require are_within(entries, points.size)

  claim are_within(entries, points.size) and loses_no_point(old entries, entries)

  var start: Size = 0, end: Size = entries.size
  while end - start > max(lanes, entries.size / 16) {
    decreases end - start

    spec before = entries
    edit unsorted = entries[start..end]
    var axis = widest_axis(unsorted)
    if axis.width < min_cells {
      put_on_grid(edit unsorted, points)
      prove loses_no_point(before[start..end], unsorted)
      axis = widest_axis(unsorted)
      if axis.width == 0 { return }
    }

    (first, last) = sort_along(axis, edit unsorted, cut - start, edit spare[..end - start])
    prove loses_no_point(before[start..end], unsorted)
    (start, end) = (start + first, start + last)
  }
}

fn put_on_grid(edit entries: [Entry], points: [Point]) {
  require entries.size > 0
  proved require are_within(entries, points.size)

  claim every at, entry in entries { entry >> index_shift == (old entries)[at] >> index_shift }

  (low, high) = extremes(entries.size, at => position_of(entries[at], points))
  scale = F64(last_cell) / (high - low).max_abs_component()
  for edit entry in entries {
    index = entry >> index_shift
    place = (position_of(entry, points) - low) * scale
    entry = (index << index_shift)
      | (cell(place.z) << (2 * cell_bits))
      | (cell(place.y) << cell_bits)
      | cell(place.x)
  }
}

inline fn position_of(entry: Entry, points: [Point]) -> Position {
  proved require entry >> index_shift < points.size

  points[Int(entry >> index_shift)].position
}

// If the points are all in one place the coordinate isn't a number, and any cell will do.
inline fn cell(coordinate: F64) -> u64 { u64(coordinate.to_int_clamped(0, last_cell)) }

type Cell = Int where 0 <= it <= last_cell

// Where an axis is in an entry, and the cells that some entries span along it.
type Axis { shift: Int where 0 <= it < index_shift, low: Cell, width: Cell }

inline fn cell_on(shift: Int, entry: Entry) -> Cell { Int((entry >> shift) & last_cell) }

// The axis goes from the entries' lowest cell to their highest.
spec fn spans(axis: Axis, entries: [Entry]) -> Bool {
  (every entry in entries {
    axis.low <= cell_on(axis.shift, entry) <= axis.low + axis.width
  })
    and (any entry in entries { cell_on(axis.shift, entry) == axis.low })
    and any entry in entries { cell_on(axis.shift, entry) == axis.low + axis.width }
}

// An entry's cell on one axis, left where it is in the entry.
inline fn field_on(axis: vectors.Axis, entry: Entry) -> u32 {
  u32.wrap(entry) & (u32(last_cell) << (axis * cell_bits))
}

simd fn widest_axis(entries: [Entry]) -> Axis {
  require entries.size > 0

  claim spans(result, entries)

  var low = [u32.max_value(); 3], high = [u32(0); 3]
  for at, entry in entries {
    invariant are_extremes(0, low[0], high[0], entries[..at])
    invariant are_extremes(1, low[1], high[1], entries[..at])
    invariant are_extremes(2, low[2], high[2], entries[..at])

    for axis in 0..3 {
      field = field_on(axis, entry)
      (low[axis], high[axis]) = (min(low[axis], field), max(high[axis], field))
    }
  }

  var widest = Axis { shift: 0, low: 0, width: 0 }
  for axis in 0..3 {
    invariant if axis == 0 { widest.width == 0 } else { spans(widest, entries) }

    proof extremes_span(axis, low[axis], high[axis], entries)
    shift = axis * cell_bits
    width = (high[axis] - low[axis]) >> shift
    if width >= widest.width { widest = Axis { shift, low: low[axis] >> shift, width } }
  }

  widest
}

const max_bins = 64

// This is a counting sort into bins of a few cells. It returns the range of the bin that ends up
// holding the entry at `cut`.
simd fn sort_along(
  axis: Axis,
  edit entries: [Entry],
  cut: Size,
  edit spare: [Entry],
) -> (Int, Int) {
  require spare.size == entries.size, cut <= entries.size
  proved require spans(axis, entries) and axis.width > 0

  claim 0 <= result.0 <= cut <= result.1 <= entries.size and result.1 - result.0 < entries.size
  claim every entry in entries { (old entries).has(entry) }
  claim loses_no_point(old entries, entries)

  bin_shift = u64(axis.width / max_bins).bit_width()
  last_bin = axis.width >> bin_shift
  prove 0 <= bin_shift <= 4 and 0 < last_bin < max_bins

  spec bins = entries.map(entry => bin_of(entry, axis, bin_shift))
  prove every bin in bins { 0 <= bin <= last_bin }
  prove bins.has(0) and bins.has(last_bin)
  prove 0 < count_below(bins, 1) < bins.size

  var starts = [0; max_bins]
  for at, entry in entries {
    invariant spare.size == entries.size and every k in 0..at { spare[k] == entries[k] }
    invariant every bin in 0..max_bins { starts[bin] == bins[..at].count_of(bin) }

    spare[at] = entry
    starts[bin_of(entry, axis, bin_shift)] += 1
  }

  var total = 0, bin_start = 0, bin_end = entries.size
  for done, edit start in starts[..last_bin + 1] {
    invariant total == count_below(bins, done)
    invariant every bin in 0..max_bins {
      starts[bin] == if bin < done { count_below(bins, bin) } else { bins.count_of(bin) }
    }

    invariant 0 <= bin_start <= min(cut, total) and cut <= bin_end <= entries.size
    invariant done == 0 or bin_end - bin_start < entries.size

    proof next_bin(bins, done)
    (start, total) = (total, total + start)
    bin_start = if total <= cut { total } else { bin_start }
    bin_end = min(bin_end, if total > cut { total } else { entries.size })
  }

  for at, entry in spare {
    invariant entries.size == spare.size and every placed in entries { spare.has(placed) }
    invariant every bin in 0..last_bin + 1 {
      starts[bin] == count_below(bins, bin) + bins[..at].count_of(bin)
    }

    invariant every k in 0..at {
      0 <= place_of(bins, k) < entries.size and entries[place_of(bins, k)] == spare[k]
    }

    proof has_room(bins, at)
    prove every k in 0..at { place_of(bins, k) != place_of(bins, at) } by {
      places_differ(bins, k, at)
    }

    edit start = starts[bin_of(entry, axis, bin_shift)]
    entries[start] = entry
    start += 1
  }

  prove every entry in old entries { entries.has(entry) }
  (bin_start, bin_end)
}

inline fn bin_of(entry: Entry, axis: Axis, bin_shift: Int) -> Int {
  (cell_on(axis.shift, entry) - axis.low) >> bin_shift
}
