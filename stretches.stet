// Measures a neuron's unmatched stretches.
//
// A *stretch* is an unbroken run of unmatched points along one *course*, and a course is a branch
// of the tracing that's being measured. So that no stub breaks a stretch, a neuron that has stubs
// is measured again without them. A course then runs on through each fork that goes with them.

part of neuromatch

// One of a neuron's points. A list of them goes course by course.
type Mark {
  branch: Size,        // in the whole tracing
  node: Size,          // the one that its edge leads to
  course: Size,        // its branch in the tracing that's being measured
  cable: F64,          // what it stands for in that one
  is_unmatched: Bool,  // it needs a good counterpart, and has none
}

type Stretch { first_node: Size, cable: F64 }

// What one branch has of the stretches.
type Parts {
  longest: Stretch? = none,
  // The first node in the branch of its first stretch that's as long as the reach.
  first_long: Size? = none,
}

// Returns each branch's parts of the stretches.
fn follow_stretches(traced: Tree, marks: [Mark], reach: Length) -> List<Parts> {
  proved require can_be_followed(marks, traced.branches.size)

  claim result.size == traced.branches.size
  claim every branch, parts in result {
    (parts.first_long is not none) == has_long_part(marks, branch, reach)
      and is_longest_among(parts.longest, marks, branch, marks.size)
      and if parts.first_long is some(node) { is_unmatched_at(marks, branch, node) }
  }

  var parts = List.filled(traced.branches.size, Parts {}), start = 0
  while start < marks.size {
    // No stretch is ever left half done.
    invariant 0 <= start <= marks.size and not runs_on(marks, start)
    invariant parts.size == traced.branches.size and every branch, found in parts {
      is_longest_among(found.longest, marks, branch, start)
        and is_first_long_among(found.first_long, marks, branch, start, reach)
    }

    decreases marks.size - start

    start = if marks[start].is_unmatched {
      add_stretch(marks, start, reach, edit parts)
    } else {
      start + 1
    }
  }

  parts
}

// Adds the stretch that begins at `start` to the parts of its branches, and returns where it ends.
inline fn add_stretch(marks: [Mark], start: Size, reach: Length, edit parts: [Parts]) -> Size {
  proved require start < marks.size and marks[start].is_unmatched and not runs_on(marks, start)
  proved require can_be_followed(marks, parts.size)
  proved require every branch, found in parts {
    is_longest_among(found.longest, marks, branch, start)
      and is_first_long_among(found.first_long, marks, branch, start, reach)
  }

  claim start < result <= marks.size and not runs_on(marks, result)
  claim every branch, found in parts {
    is_longest_among(found.longest, marks, branch, result)
      and is_first_long_among(found.first_long, marks, branch, result, reach)
  }

  course = marks[start].course
  var stretch = Stretch { first_node: marks[start].node, cable: 0.0 }, end = start
  while marks.get(end) is some(mark) and mark.is_unmatched and mark.course == course {
    invariant start <= end <= marks.size
    invariant every k in start..end { marks[k].is_unmatched and marks[k].course == course }
    invariant stretch.first_node == marks[start].node and stretch.cable >= 0.0
    invariant identical(stretch.cable, if end == start { 0.0 } else { stretch_to(marks, end - 1) })
    invariant every k in start..end { stretch_to(marks, k) <= stretch.cable }

    decreases marks.size - end

    stretch.cable += mark.cable
    parts[mark.branch].longest = longer(parts[mark.branch].longest, stretch)
    end += 1
  }

  proof whole_stretch_decides(marks, start, end, reach)
  if falls_short(stretch.cable, reach) { return end }

  for at in start..end {
    invariant every branch, found in parts {
      is_longest_among(found.longest, marks, branch, end)
        and is_first_long_among(found.first_long, marks, branch, at, reach)
    }

    edit first_long = parts[marks[at].branch].first_long
    if first_long is none { first_long = marks[at].node }
  }

  end
}

// Of two that tie, the earlier is the one to look at.
inline fn longer(earlier: Stretch?, later: Stretch) -> Stretch {
  kept = earlier else return later
  if falls_short(kept.cable, later.cable) { return later }
  Stretch { ..kept, cable: max(kept.cable, later.cable) }
}

// Returns the marks that the neuron would have without its stubs, or none at all if it has no
// stubs.
fn marks_without_stubs(neuron: Shape, marks: [Mark]) -> List<Mark> {
  proved require are_on(neuron.tree, marks)

  claim are_among(marks, result)
  claim can_be_followed(result, neuron.tree.branches.size)
  claim if not neuron.is_stub.has(true) { result.is_empty() }
  claim if neuron.is_stub.has(true)
      and stubs.points_without(
        neuron.tree, neuron.is_stub, neuron.settings.spacing, neuron.settings.max_points,
      ) returns points {
    result.size == points.size and every at, mark in result {
      mark.course == points[at].branch and identical(mark.cable, points[at].cable)
    }
  }

  claim never panics

  if not neuron.is_stub.has(true) { return [] }

  // This can't fail, since it didn't when the shape was made.
  Settings { spacing, max_points, .. } = neuron.settings
  rest = stubs.points_without(neuron.tree, neuron.is_stub, spacing, max_points) catch _ { never }

  // Each takes its branch and its verdict from the same point of the whole tracing.
  var found = rest.map(point => Mark {
    branch: 0,
    node: point.node,
    course: point.branch,
    cable: point.cable,
    is_unmatched: false,
  })

  var pairing = stubs.Pairing(rest, neuron.tree.nodes.size)
  for mark in marks {
    same = pairing.next_on(mark.node) else continue
    found[same] = Mark { ..mark, course: found[same].course, cable: found[same].cable }
  }

  found
}

spec fn can_be_followed(marks: [Mark], branch_count: Int) -> Bool {
  every mark in marks {
    mark.cable > 0.0 and if mark.is_unmatched { mark.branch < branch_count }
  }
}

// Each of the others that's unmatched is on an edge where one of the marks is.
spec fn are_among(marks: [Mark], others: [Mark]) -> Bool {
  every other in others {
    if other.is_unmatched { is_unmatched_at(marks, other.branch, other.node) }
  }
}

spec fn is_unmatched_at(marks: [Mark], branch: Int, node: Int) -> Bool {
  any mark in marks {
    mark.branch == branch and mark.node == node and mark.is_unmatched
  }
}

spec fn has_long_part(marks: [Mark], branch: Int, reach: Length) -> Bool {
  any at in 0..marks.size {
    marks[at].branch == branch and is_in_long_stretch(marks, at, reach)
  }
}

// The mark's stretch goes on unbroken to a mark where it's as long as the reach.
spec fn is_in_long_stretch(marks: [Mark], at: Int, reach: Length) -> Bool {
  opaque
  0 <= at and any last in at..marks.size {
    not is_under(stretch_to(marks, last), reach) and every k in at..last + 1 {
      marks[k].is_unmatched and marks[k].course == marks[at].course
    }
  }
}

// Adds up the cable since the last mark that wasn't unmatched, or since the start of the course.
spec fn stretch_to(marks: [Mark], at: Int) -> F64 {
  if not 0 <= at < marks.size or not marks[at].is_unmatched { return 0.0 }

  is_first = at == 0 or marks[at - 1].course != marks[at].course
  (if is_first { 0.0 } else { stretch_to(marks, at - 1) }) + marks[at].cable
}
