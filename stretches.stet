// Follows an unmatched stretch on past stubs.
//
// A stretch runs through a fork where all but one of the onward branches are stubs. Those are the
// forks that go when the stubs are cut off, so stretches are measured on the tracing without them.

part of neuromatch

// One of the points that a tracing would have without its stubs.
type Leg {
  course: Size,             // its branch in that tracing, which may join several of the whole one's
  cable: F64,               // what it stands for there
  unmatched: Mark? = none,  // the same point of the whole tracing, unless that's matched
}

// Returns an empty list if there are no stubs, since then every stretch is within one branch.
fn legs_of(neuron: Shape, marks: [Mark]) -> List<Leg> {
  proved require are_on(neuron.tree, marks)

  claim are_among(marks, result)
  claim if not neuron.is_stub.has(true) { result.is_empty() }
  claim if neuron.is_stub.has(true)
      and stubs.points_without(
        neuron.tree, neuron.is_stub, neuron.settings.spacing, neuron.settings.max_points,
      ) returns points {
    result.size == points.size and every at, leg in result {
      leg.course == points[at].branch and identical(leg.cable, points[at].cable)
    }
  }

  claim never panics

  if not neuron.is_stub.has(true) { return [] }

  // This can't fail, since it didn't when the shape was made.
  Settings { spacing, max_points, .. } = neuron.settings
  rest = stubs.points_without(neuron.tree, neuron.is_stub, spacing, max_points) catch _ { never }

  var legs = rest.map(point => Leg { course: point.branch, cable: point.cable })
  var pairing = stubs.Pairing(rest, neuron.tree.nodes.size)
  for mark in marks {
    same = pairing.next_on(mark.node) else continue
    if not mark.is_matched { legs[same].unmatched = mark }
  }

  legs
}

// For each branch that has part of a stretch as long as the reach, returns the first node after
// that part's start.
fn find_long_parts(traced: Tree, legs: [Leg], reach: Length) -> List<Size?> {
  proved require every leg in legs {
    if leg.unmatched is some(mark) { mark.branch < traced.branches.size }
  }

  claim result.size == traced.branches.size
  claim every branch, first in result { (first is not none) == has_long_part(legs, branch, reach) }
  claim every branch, first in result {
    if first is some(node) {
      any leg in legs {
        leg.unmatched is some(mark) and mark.branch == branch and mark.node == node
      }
    }
  }

  // Each is the cable of a leg's stretch, as far as that leg.
  var lengths = List<F64>()
  for at, leg in legs {
    invariant lengths.size == at and every k in 0..at { identical(lengths[k], stretch_to(legs, k)) }

    before = if at > 0 and legs[at - 1].course == leg.course { lengths[at - 1] } else { 0.0 }
    lengths.push(if leg.unmatched is none { 0.0 } else { before + leg.cable })
  }

  var firsts = List<Size?>.filled(traced.branches.size, none), is_long = false
  for at, leg in reverse legs {
    invariant is_long == is_in_long_stretch(legs, at, reach)
    invariant firsts.size == traced.branches.size and every branch, first in firsts {
      match first {
        some(node) => any k in at..legs.size {
          is_long_at(legs, k, branch, reach) and legs[k].unmatched?.node == node
        }
        none => every k in at..legs.size { not is_long_at(legs, k, branch, reach) }
      }
    }

    proof long_stretch_runs_back(legs, at, reach)
    runs_on = is_long and legs[at + 1].course == leg.course
    is_long = leg.unmatched is not none and (runs_on or not falls_short(lengths[at], reach))
    if is_long and leg.unmatched is some(mark) { firsts[mark.branch] = mark.node }
  }

  firsts
}

spec fn are_among(marks: [Mark], legs: [Leg]) -> Bool {
  every leg in legs {
    if leg.unmatched is some(mark) { is_unmatched_at(marks, mark.branch, mark.node) }
  }
}

spec fn has_long_part(legs: [Leg], branch: Int, reach: Length) -> Bool {
  any at in 0..legs.size { is_long_at(legs, at, branch, reach) }
}

spec fn is_long_at(legs: [Leg], at: Int, branch: Int, reach: Length) -> Bool {
  0 <= at < legs.size
    and legs[at].unmatched?.branch == branch
    and is_in_long_stretch(legs, at, reach)
}

// The leg's stretch goes on unbroken to a leg where it's as long as the reach.
spec fn is_in_long_stretch(legs: [Leg], at: Int, reach: Length) -> Bool {
  opaque
  0 <= at and any last in at..legs.size {
    not is_under(stretch_to(legs, last), reach) and every k in at..last + 1 {
      legs[k].unmatched is not none and legs[k].course == legs[at].course
    }
  }
}

// Adds up the unmatched cable since the last leg that matched, or since the start of the course.
spec fn stretch_to(legs: [Leg], at: Int) -> F64 {
  if not 0 <= at < legs.size or legs[at].unmatched is none { return 0.0 }

  is_first = at == 0 or legs[at - 1].course != legs[at].course
  (if is_first { 0.0 } else { stretch_to(legs, at - 1) }) + legs[at].cable
}

proof fn long_stretch_runs_back(legs: [Leg], at: Int, reach: Length) {
  require 0 <= at < legs.size

  claim is_in_long_stretch(legs, at, reach)
    == (legs[at].unmatched is not none
      and (not falls_short(stretch_to(legs, at), reach)
        or (is_in_long_stretch(legs, at + 1, reach) and legs[at + 1].course == legs[at].course)))
}
