// Orders points as the leaves of a k-d tree, so that those in a block are close together.
import vectors { vec3 }
import ./cloud { group_size, patch_size }
import ./rows { greater, lanes, lesser }
import ./sampling { Point }
import ./tree { Position }

// An entry has a point's index in its high bits, and below that its cell in a grid, with 10 bits
// for each axis.
type Entry = u64

const cell_bits = 10
const last_cell = (1 << cell_bits) - 1
const index_shift = 3 * cell_bits

// Entries that span fewer cells than this are put on a finer grid of their own.
const min_cells = 8

// Returns the index of each point, in the new order. It always gives the same points the same one.
pub fn packing_order(points: [Point]) -> List<u64> {
  var entries = List.filled_by(points.size, at => u64(at) << index_shift)
  var spare = List<Entry>.filled(points.size, 0)
  split(edit entries, edit spare, points)
  for edit entry in entries { entry >>= index_shift }
  entries
}

// Returns the lowest and the highest coordinates of some positions.
pub inline fn extremes(count: Size, position: fn(Int) -> Position) -> (Position, Position) {
  var low = position(0), high = position(0)
  for at in 0..count {
    next = position(at)
    low = vec3(lesser(low.x, next.x), lesser(low.y, next.y), lesser(low.z, next.z))
    high = vec3(greater(high.x, next.x), greater(high.y, next.y), greater(high.z, next.z))
  }

  (low, high)
}

// Each split falls between two whole groups if there are several, or else between patches or
// blocks, so that no box straddles it.
// allow(deep-input): a split keeps at most two thirds of the units, so the depth is logarithmic.
fn split(edit entries: [Entry], edit spare: [Entry], points: [Point]) {
  decreases entries.size

  if entries.size <= lanes { return }

  unit = if entries.size > group_size {
    group_size
  } else if entries.size > patch_size {
    patch_size
  } else {
    lanes
  }

  half = entries.size.ceil_div(unit) / 2 * unit
  divide(edit entries, half, edit spare, points)
  split(edit entries[..half], edit spare, points)
  split(edit entries[half..], edit spare, points)
}

// Sorts the entries just enough for a plane to nearly separate those before `cut` from the rest.
fn divide(edit entries: [Entry], cut: Size, edit spare: [Entry], points: [Point]) {
  var start: Size = 0, end: Size = entries.size
  while end - start > max(lanes, entries.size / 16) {
    edit unsorted = entries[start..end]
    var axis = widest_axis(unsorted)
    if axis.width < min_cells {
      put_on_grid(edit unsorted, points)
      axis = widest_axis(unsorted)
      if axis.width == 0 { return }
    }

    (first, last) = sort_along(axis, edit unsorted, cut - start, edit spare[..end - start])
    (start, end) = (start + first, start + last)
  }
}

fn put_on_grid(edit entries: [Entry], points: [Point]) {
  (low, high) = extremes(entries.size, at => points[Int(entries[at] >> index_shift)].position)
  scale = F64(last_cell) / (high - low).max_abs_component()
  for edit entry in entries {
    index = entry >> index_shift
    place = (points[Int(index)].position - low) * scale
    entry = (index << index_shift)
      | (cell(place.z) << (2 * cell_bits))
      | (cell(place.y) << cell_bits)
      | cell(place.x)
  }
}

// If the points are all in one place the coordinate isn't a number, and any cell will do.
inline fn cell(coordinate: F64) -> u64 { u64(coordinate.to_int_clamped(0, last_cell)) }

type Cell = Int where 0 <= it <= last_cell

// Where an axis is in an entry, and the cells that some entries span along it.
type Axis { shift: Int where 0 <= it < index_shift, low: Cell, width: Cell }

inline fn cell_on(shift: Int, entry: Entry) -> Cell { Int((entry >> shift) & last_cell) }

simd fn widest_axis(entries: [Entry]) -> Axis {
  var low = [u32.max_value(); 3], high = [u32(0); 3]
  for entry in entries {
    for axis in 0..3 {
      field = u32.wrap(entry) & (u32(last_cell) << (axis * cell_bits))
      (low[axis], high[axis]) = (min(low[axis], field), max(high[axis], field))
    }
  }

  var widest = Axis { shift: 0, low: 0, width: 0 }
  for axis in 0..3 {
    shift = axis * cell_bits
    width = (high[axis] - low[axis]) >> shift
    if width >= widest.width { widest = Axis { shift, low: low[axis] >> shift, width } }
  }

  widest
}

const max_bins = 64

// This is a counting sort into bins of a few cells. It returns the range of the bin that ends up
// holding the entry at `cut`.
simd fn sort_along(
  axis: Axis,
  edit entries: [Entry],
  cut: Size,
  edit spare: [Entry],
) -> (Int, Int) {
  require spare.size == entries.size

  bin_shift = u64(axis.width / max_bins).bit_width()
  var starts = [0; max_bins]
  for at, entry in entries {
    spare[at] = entry
    starts[(cell_on(axis.shift, entry) - axis.low) >> bin_shift] += 1
  }

  var total = 0, bin_start = 0, bin_end = entries.size
  for edit start in starts[..(axis.width >> bin_shift) + 1] {
    (start, total) = (total, total + start)
    bin_start = if total <= cut { total } else { bin_start }
    bin_end = min(bin_end, if total > cut { total } else { entries.size })
  }

  for entry in spare {
    edit start = starts[(cell_on(axis.shift, entry) - axis.low) >> bin_shift]
    entries[start] = entry
    start += 1
  }

  (bin_start, bin_end)
}
