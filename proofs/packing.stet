// Lemmas for the proof that packing stays in range, loses no point and comes to an end.

part of neighbors

spec fn are_extremes(axis: Int, low: u32, high: u32, entries: [Entry]) -> Bool {
  0 <= axis < 3
    and (every entry in entries { low <= field_on(axis, entry) <= high })
    and if entries.size == 0 {
      low == u32.max_value() and high == 0
    } else {
      (any entry in entries { field_on(axis, entry) == low })
        and any entry in entries { field_on(axis, entry) == high }
    }
}

proof fn extremes_span(axis: Int, low: u32, high: u32, entries: [Entry]) {
  require 0 <= axis < 3, entries.size > 0, are_extremes(axis, low, high, entries)

  spec shift = axis * cell_bits

  claim low <= high and low >> shift <= last_cell and (high - low) >> shift <= last_cell
  claim spans(Axis { shift, low: low >> shift, width: (high - low) >> shift }, entries)
}
