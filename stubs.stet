// A *stub* is a branch from a fork to a tip that has less cable than the stub length.
//
// A stub counts for nothing in its own neuron's score. But it keeps its points, as counterparts for
// other neurons. In a piece that's cut from the neuron, the same twig may be no stub, and the piece
// still has to score 1.
import ./sampling { Length, Point, ShapeError }
import ./tree { Tree }

// A distance, in the same unit as the tracing. At 0 there are no stubs.
pub type StubLength = F64 where it.is_finite() and it >= 0.0

// Says of each branch whether it runs from a fork to a tip with less cable than the stub length.
pub fn find(traced: Tree, stub_length: StubLength) -> List<Bool> {
  if stub_length == 0.0 { return List.filled(traced.branches.size, false) }

  child_counts = tree.count_children(traced.parents)
  traced.branches.map(path => {
    child_counts[path[0]] > 1
      and child_counts[path[path.size - 1]] == 0
      and cable_of(traced, path) < stub_length
  })
}

fn cable_of(traced: Tree, path: [Size]) -> F64 {
  var cable = 0.0
  for k in 1..path.size {
    cable += (traced.nodes[path[k]].position - traced.nodes[path[k - 1]].position).length()
  }

  cable
}

// Makes each of a tracing's points count for what it would if the stubs had never been traced. It
// isn't enough to leave out the stubs' own cable, since a fork changes how the cable around it is
// shared among the points.
pub fn ignore(
  traced: Tree,
  is_stub: [Bool],
  spacing: Length,
  max_points: Size,
  edit points: List<Point>,
) fails ShapeError {
  require is_stub.size == traced.branches.size
  proved require every point in points { point.node < traced.nodes.size }

  if not is_stub.has(true) { return }

  // This is some of the work that gave the points, under the same limits, so it isn't refused.
  rest = sampling.resample(tree.cut_off(traced, is_stub), spacing, max_points)

  // An edge has the same points in the rest, in the same order, unless it's a stub's and has none.
  var next_on_edge = List.filled(traced.nodes.size, rest.size)
  for at, point in reverse rest { next_on_edge[point.node] = at }
  for edit point in points {
    point.scored_cable = 0.0
    if rest.get(next_on_edge[point.node]) is some(same) {
      point.scored_cable = same.scored_cable
      next_on_edge[point.node] += 1
    }
  }
}
