// Lemmas for the proof that packing stays in range, loses no point and comes to an end.

part of neighbors

proof fn part_loses_no_point(before: [Entry], after: [Entry], start: Int, end: Int) {
  require 0 <= start <= end <= before.size, after.size == before.size
  require every at in 0..before.size { start <= at < end or after[at] == before[at] }
  require loses_no_point(before[start..end], after[start..end])

  claim loses_no_point(before, after)

  prove every at in start..end { has_point(before[start..end], before[at] >> index_shift) } by {
    prove before[start..end][at - start] == before[at]
  }

  prove every at in 0..before.size { has_point(after, before[at] >> index_shift) }
}

spec fn are_extremes(axis: Int, low: u32, high: u32, entries: [Entry]) -> Bool {
  0 <= axis < 3
    and (every entry in entries { low <= field_on(axis, entry) <= high })
    and if entries.size == 0 {
      low == u32.max_value() and high == 0
    } else {
      (any entry in entries { field_on(axis, entry) == low })
        and any entry in entries { field_on(axis, entry) == high }
    }
}

proof fn field_is_cell(entry: Entry) {
  claim field_on(0, entry) == cell_on(0, entry)
  claim field_on(1, entry) == cell_on(10, entry) * 1_024
  claim field_on(2, entry) == cell_on(20, entry) * 1_048_576
}

proof fn extremes_span(axis: Int, low: u32, high: u32, entries: [Entry]) {
  require 0 <= axis < 3, entries.size > 0, are_extremes(axis, low, high, entries)

  spec shift = axis * cell_bits

  claim low <= high and low >> shift <= last_cell and (high - low) >> shift <= last_cell
  claim spans(Axis { shift, low: low >> shift, width: (high - low) >> shift }, entries)

  prove every entry in entries {
    field_on(0, entry) == cell_on(0, entry)
      and field_on(1, entry) == cell_on(10, entry) * 1_024
      and field_on(2, entry) == cell_on(20, entry) * 1_048_576
  } by {
    field_is_cell(entry)
  }

  cases axis
}
