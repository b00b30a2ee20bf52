// Finds the branches of a neuron that another neuron doesn't account for.

part of neuromatch

// A branch runs from a root or a fork to the next fork or tip.
pub data UnmatchedBranch {
  nodes: List<Int>,      // the tracing's own identifiers, from the end that's nearer the root
  look_at: Int,          // the first of those after the start of the longest unmatched stretch
  cable: F64,            // the branch's length
  unmatched_cable: F64,  // how much of that has no good counterpart
}

// Returns the branches that may be tracing mistakes, with the most unmatched cable first. A point
// is unmatched if it scores less than min_score. A branch is reported if at least half of it is
// unmatched, or if an unbroken stretch as long as the reach is, as when a tracing runs on past the
// real tip. A stub is never reported, and doesn't break a stretch: each branch that has part of a
// long one is reported.
pub fn find_unmatched_branches(
  neuron: Shape,
  reference: Shape,
  min_score: Score = 0.3,
) -> List<UnmatchedBranch> fails MixedSettings {
  spec marks = marks_of(neuron, reference, min_score)

  claim fails == not neuron.is_comparable(reference)
  claim if succeeds {
    every branch in result { tree.is_traced_path(neuron.tree.nodes, branch.nodes) }
  }

  claim if succeeds {
    are_the_suspects(
      result,
      neuron.tree,
      marks,
      marks_without_stubs(neuron, marks),
      neuron.settings.reach,
    )
  }

  // What's reported is no stub.
  claim if succeeds {
    every report in result {
      any branch in 0..neuron.tree.branches.size {
        describes(report, neuron.tree, marks, branch) and not neuron.is_stub[branch]
      }
    }
  }

  claim if succeeds { is_worst_first(result) }
  claim never panics except ["deep recursion"]

  if not neuron.is_comparable(reference) { fail MixedSettings {} }

  similarities = search.similarities(neuron.cloud, reference.cloud)
  if similarities.all(similarity => similarity >= min_score) {
    prove every mark in marks { not mark.is_unmatched }
    return []
  }

  marked = mark_points(neuron, similarities, min_score)
  stubless = marks_without_stubs(neuron, marked)
  var found = suspects(neuron.tree, marked, stubless, neuron.settings.reach)

  // Ties go by their identifiers, and not by the order of the tracing's lines.
  found.sort_by(branch => branch.nodes[branch.nodes.size - 1])
  found.sort_by(branch => -branch.unmatched_cable)
  found
}

// The similarities are in the order in which the points were packed. A point that's on a stub, or
// isn't firm, needs no counterpart.
fn mark_points(neuron: Shape, similarities: [F32], min_score: Score) -> List<Mark> {
  proved require similarities.size == neuron.cloud.blocks.size * rows.lanes

  spec given = neuron.points()
  spec packed = neighbors.packing_order(given)

  claim result.size == given.size and are_on(neuron.tree, result)
  claim every at, mark in result {
    mark.branch == given[at].branch
      and mark.node == given[at].node
      and identical(mark.cable, given[at].cable)
      and any place in 0..packed.size {
        packed[place] == at
          and mark.is_unmatched
            == (given[at].is_firm
              and not neuron.is_stub[mark.branch]
              and not similarities[place] >= min_score)
      }
  }

  // To save memory, a shape doesn't keep the order that its points were packed in.
  points = neuron.points()
  order = neighbors.packing_order(points)
  var is_matched = List.filled(points.size, false)
  for place, at in order {
    invariant every k in 0..place {
      any last in 0..place {
        order[last] == order[k] and is_matched[Int(order[k])] == (similarities[last] >= min_score)
      }
    }

    is_matched[Int(at)] = similarities[place] >= min_score
  }

  List.filled_by(points.size, at => {
    Point { branch, node, cable, is_firm, .. } = points[at]
    is_unmatched = not is_matched[at] and is_firm and not neuron.is_stub[branch]
    Mark { branch, node, course: branch, cable, is_unmatched }
  })
}

// Returns the branches to report, in the tree's order.
fn suspects(traced: Tree, marks: [Mark], stubless: [Mark], reach: Length) -> List<UnmatchedBranch> {
  proved require are_on(traced, marks) and are_among(marks, stubless)
  proved require can_be_followed(stubless, traced.branches.size)

  claim are_the_suspects(result, traced, marks, stubless, reach)
  claim every branch in result {
    tree.is_traced_path(traced.nodes, branch.nodes) and branch.unmatched_cable > 0.0
  }

  // Measuring without the stubs isn't enough. A branch's end can have cable that got no point,
  // which only counts in that branch's stretch if the fork is there.
  within = follow_stretches(traced, marks, reach)
  past_stubs = follow_stretches(traced, stubless, reach)

  var found = List<UnmatchedBranch>()
  for branch, tally in tally_branches(traced, marks) {
    invariant found.size == range_list(0, branch).count(k => is_suspect(marks, stubless, k, reach))

    prove is_reported(tally, within[branch], past_stubs[branch])
      == is_suspect(marks, stubless, branch, reach)
    if not is_reported(tally, within[branch], past_stubs[branch]) { continue }

    first_node = where_to_look(tally, within[branch], past_stubs[branch]) else never
    prove traced.has_edge(branch, first_node)
    report = UnmatchedBranch {
      nodes: traced.branch_ids(branch),
      look_at: traced.nodes[first_node].id,
      cable: tally.cable,
      unmatched_cable: tally.unmatched_cable,
    }

    prove describes(report, traced, marks, branch)
    found.push(report)
  }

  found
}

// This is the rule. A branch is reported if half of it is unmatched, or if it has part of a stretch
// that's as long as the reach, with the stubs or without them.
fn is_reported(tally: Tally, within: Parts, past_stubs: Parts) -> Bool {
  tally.is_half_unmatched() or within.first_long is not none or past_stubs.first_long is not none
}

// That's the start of the branch's longest stretch, unless it's only reported for its part of one
// that runs on past stubs.
fn where_to_look(tally: Tally, within: Parts, past_stubs: Parts) -> Size? {
  if is_reported(tally, within, Parts {}) {
    within.longest?.first_node
  } else {
    past_stubs.first_long
  }
}

// The cable that one branch's points stand for.
type Tally { cable: F64 = 0.0, unmatched_cable: F64 = 0.0 }

fn Tally.is_half_unmatched(self) -> Bool {
  @unmatched_cable > 0.0 and not falls_short(@unmatched_cable, @cable / 2.0)
}

fn tally_branches(traced: Tree, marks: [Mark]) -> List<Tally> {
  proved require are_on(traced, marks)

  claim result.size == traced.branches.size
  claim every branch, tally in result { is_tally_of(tally, marks, branch, marks.size) }

  var tallies = List.filled(traced.branches.size, Tally {})
  for at, mark in marks {
    invariant every branch, tally in tallies { is_tally_of(tally, marks, branch, at) }

    edit tally = tallies[mark.branch]
    tally.cable += mark.cable
    if mark.is_unmatched { tally.unmatched_cable += mark.cable }
  }

  tallies
}

// What find_unmatched_branches judges by, for claims to refer to.
spec fn marks_of(neuron: Shape, reference: Shape, min_score: Score) -> [Mark] {
  try_marks(neuron, reference, min_score) else []
}

fn try_marks(neuron: Shape, reference: Shape, min_score: Score) -> List<Mark>? {
  if not neuron.is_comparable(reference) { return none }
  mark_points(neuron, search.similarities(neuron.cloud, reference.cloud), min_score)
}

spec fn are_on(traced: Tree, marks: [Mark]) -> Bool {
  has_branches_as_courses(marks)
    and every mark in marks { mark.cable > 0.0 and traced.has_edge(mark.branch, mark.node) }
}

spec fn has_branches_as_courses(marks: [Mark]) -> Bool {
  every mark in marks { mark.course == mark.branch }
}

// Every report is of a suspect branch, and every suspect branch has one report.
spec fn are_the_suspects(
  reports: [UnmatchedBranch],
  traced: Tree,
  marks: [Mark],
  stubless: [Mark],
  reach: Length,
) -> Bool {
  reports.size == range_list(0, traced.branches.size)
      .count(branch => is_suspect(marks, stubless, branch, reach))
    and (every report in reports {
      any branch in 0..traced.branches.size {
        is_suspect(marks, stubless, branch, reach) and describes(report, traced, marks, branch)
      }
    })
    and every branch in 0..traced.branches.size {
      if is_suspect(marks, stubless, branch, reach) {
        any report in reports { describes(report, traced, marks, branch) }
      }
    }
}

spec fn is_suspect(marks: [Mark], stubless: [Mark], branch: Int, reach: Length) -> Bool {
  cables = cables_of(marks, branch, marks.size)
  ((any mark in marks { mark.branch == branch and mark.is_unmatched })
      and not is_under(cables.unmatched, cables.all / 2.0))
    or has_long_part(marks, branch, reach)
    or has_long_part(stubless, branch, reach)
}

// The report has the whole branch, and `look_at` is one of its nodes whose edge is unmatched.
spec fn describes(report: UnmatchedBranch, traced: Tree, marks: [Mark], branch: Int) -> Bool {
  opaque
  0 <= branch < traced.branches.size
    and report.nodes.size == traced.branches[branch].size
    and (every k, at in traced.branches[branch] { report.nodes[k] == traced.nodes[at].id })
    and (any k in 1..report.nodes.size {
      report.look_at == report.nodes[k]
        and is_unmatched_at(marks, branch, traced.branches[branch][k])
    })
    and identical(report.cable, cables_of(marks, branch, marks.size).all)
    and identical(report.unmatched_cable, cables_of(marks, branch, marks.size).unmatched)
}

spec data Cables { all: F64, unmatched: F64 }

// Adds up a branch's cable among the first `count` points.
spec fn cables_of(marks: [Mark], branch: Int, count: Int) -> Cables {
  if not 0 < count <= marks.size { return Cables { all: 0.0, unmatched: 0.0 } }

  (mark, before) = (marks[count - 1], cables_of(marks, branch, count - 1))
  if mark.branch != branch { return before }
  Cables {
    all: before.all + mark.cable,
    unmatched: if mark.is_unmatched { before.unmatched + mark.cable } else { before.unmatched },
  }
}

// The tally is of the branch's points among the first `count`.
spec fn is_tally_of(tally: Tally, marks: [Mark], branch: Int, count: Int) -> Bool {
  cables = cables_of(marks, branch, count)
  0 <= count <= marks.size
    and identical(tally.cable, cables.all)
    and identical(tally.unmatched_cable, cables.unmatched)
    and tally.unmatched_cable >= 0.0
    and (tally.unmatched_cable > 0.0)
      == any k in 0..count { marks[k].branch == branch and marks[k].is_unmatched }
}

spec fn is_worst_first(reports: [UnmatchedBranch]) -> Bool {
  every j in 0..reports.size {
    every i in 0..j { reports[i].unmatched_cable >= reports[j].unmatched_cable }
  }
}
