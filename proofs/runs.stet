// Why it's enough to follow the stretches one at a time, and judge each by its whole length.

part of neuromatch

// The mark is in the same stretch as the one before it.
spec fn runs_on(marks: [Mark], at: Int) -> Bool {
  0 < at < marks.size
    and marks[at - 1].is_unmatched
    and marks[at].is_unmatched
    and marks[at - 1].course == marks[at].course
}

// There's a stretch just if the branch has an unmatched mark among the first `count`. It starts in
// the branch, if that's a course.
spec fn is_longest_among(longest: Stretch?, marks: [Mark], branch: Int, count: Int) -> Bool {
  0 <= count <= marks.size and match longest {
    some(stretch) => (any k in 0..count { marks[k].branch == branch and marks[k].is_unmatched })
      and if has_branches_as_courses(marks) { is_unmatched_at(marks, branch, stretch.first_node) }
    none => every k in 0..count { marks[k].branch != branch or not marks[k].is_unmatched }
  }
}

// There's a node just if one of the branch's marks among the first `count` is in a long stretch.
spec fn is_first_long_among(
  first: Size?,
  marks: [Mark],
  branch: Int,
  count: Int,
  reach: Length,
) -> Bool {
  0 <= count <= marks.size and match first {
    some(node) => is_unmatched_at(marks, branch, node) and has_long_part(marks, branch, reach)
    none => every k in 0..count {
      marks[k].branch != branch or not is_in_long_stretch(marks, k, reach)
    }
  }
}

proof fn whole_stretch_decides(marks: [Mark], start: Int, end: Int, reach: Length) {
  require 0 <= start < end <= marks.size, not runs_on(marks, end)
  require every k in start..end {
    marks[k].is_unmatched and marks[k].course == marks[start].course
  }

  require every k in start..end { stretch_to(marks, k) <= stretch_to(marks, end - 1) }

  claim every k in start..end {
    is_in_long_stretch(marks, k, reach) == not falls_short(stretch_to(marks, end - 1), reach)
  }
}
