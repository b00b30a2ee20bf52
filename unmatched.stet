// Finds the branches of a neuron that another neuron doesn't account for.

part of neuromatch

// A branch runs from a root or a fork to the next fork or tip.
pub data UnmatchedBranch {
  nodes: List<Int>,      // the tracing's own identifiers, from the end that's nearer the root
  look_at: Int,          // the first of those after the start of the longest unmatched stretch
  cable: F64,            // the branch's length
  unmatched_cable: F64,  // how much of that has no good counterpart
}

// Returns the branches that may be tracing mistakes, with the most unmatched cable first. A point
// is unmatched if it scores less than min_score. A branch is reported if at least half of it is
// unmatched, or if an unbroken stretch as long as the reach is, as when a tracing runs on past the
// real tip.
pub fn find_unmatched_branches(
  neuron: Shape,
  reference: Shape,
  min_score: Score = 0.3,
) -> List<UnmatchedBranch> fails MixedSettings {
  claim if succeeds {
    every branch in result { tree.is_traced_path(neuron.tree.nodes, branch.nodes) }
  }

  if not neuron.is_comparable(reference) { fail MixedSettings {} }

  similarities = search.similarities(neuron.cloud, reference.cloud)
  if similarities.all(similarity => similarity >= min_score) { return [] }

  // To save memory, a shape doesn't keep the order that its points were packed in.
  points = neuron.points()
  var is_matched = List.filled(points.size, false)
  for place, at in neighbors.packing_order(points) {
    is_matched[Int(at)] = similarities[place] >= min_score
  }

  var tallies = List.filled(neuron.tree.branches.size, Tally {})
  for at, point in points { tallies[point.branch].add(point, is_matched[at]) }

  var found = List<UnmatchedBranch>()
  for branch, tally in tallies {
    longest = tally.longest else continue
    if tally.unmatched_cable < tally.cable / 2.0 and longest.cable < neuron.settings.reach {
      continue
    }

    found.push(UnmatchedBranch {
      nodes: neuron.tree.branch_ids(branch),
      look_at: neuron.tree.nodes[longest.first_node].id,
      cable: tally.cable,
      unmatched_cable: tally.unmatched_cable,
    })
  }

  found.sort_by(branch => -branch.unmatched_cable)
  found
}

// A run of unmatched points.
type Stretch { first_node: Size, cable: F64 }

// What has been seen of one branch's points so far.
type Tally {
  cable: F64 = 0.0,
  unmatched_cable: F64 = 0.0,
  current: Stretch? = none,
  longest: Stretch? = none,
}

fn Tally.add(edit self, point: Point, is_matched: Bool) {
  @cable += point.cable
  if is_matched {
    @current = none
    return
  }

  @unmatched_cable += point.cable
  var stretch = @current else Stretch { first_node: point.node, cable: 0.0 }
  stretch.cable += point.cable
  @current = stretch
  if @longest is some(longest) and longest.cable >= stretch.cable { return }
  @longest = stretch
}
