// A *stub* is a branch from a fork to a tip that has less cable than the stub length.
//
// A stub counts for nothing in its own neuron's score. But it keeps its points, as counterparts for
// other neurons. In a piece that's cut from the neuron, the same twig may be no stub, and the piece
// still has to score 1.
import ./lengths { falls_short, is_under }
import ./sampling { Length, Point, ShapeError }
import ./tree { Tree }

// A distance, in the same unit as the tracing. At 0 there are no stubs.
pub type StubLength = F64 where it.is_finite() and it >= 0.0

// Says of each branch whether it runs from a fork to a tip with less cable than the stub length.
pub fn find(traced: Tree, stub_length: StubLength) -> List<Bool> {
  claim result.size == traced.branches.size
  claim every branch, path in traced.branches {
    result[branch] == is_short_side_branch(traced, path, stub_length)
  }

  claim if stub_length == 0.0 { not result.has(true) }

  if stub_length == 0.0 { return List.filled(traced.branches.size, false) }

  child_counts = tree.count_children(traced.parents)
  traced.branches.map(path => {
    child_counts[path[0]] > 1
      and child_counts[path[path.size - 1]] == 0
      and falls_short(cable_of(traced, path), stub_length)
  })
}

fn cable_of(traced: Tree, path: [Size]) -> F64 {
  proved require path.size > 0 and every at in path { at < traced.nodes.size }

  claim identical(result, cable_along(traced, path, path.size - 1))

  var cable = 0.0
  for k in 1..path.size {
    cable += (traced.nodes[path[k]].position - traced.nodes[path[k - 1]].position).length()
  }

  cable
}

// Makes each of a tracing's points count for what it would if the stubs had never been traced. It
// isn't enough to leave out the stubs' own cable, since a fork changes how the cable around it is
// shared among the points.
pub fn ignore(
  traced: Tree,
  is_stub: [Bool],
  spacing: Length,
  max_points: Size,
  edit points: List<Point>,
) fails ShapeError {
  proved require is_stub.size == traced.branches.size
  proved require every point in points { sampling.is_on(traced, point) }

  claim differ_only_in_scored_cable(points, old points)
  claim if succeeds { count_for_nothing(is_stub, points) }
  claim if not is_stub.has(true) { succeeds and identical(points, old points) }
  claim if succeeds and is_stub.has(true) {
    points_without(traced, is_stub, spacing, max_points) returns _
  }

  claim never panics

  if not is_stub.has(true) { return }

  // This is some of the work that gave the points, under the same limits, so it isn't refused.
  rest = points_without(traced, is_stub, spacing, max_points)
  var pairing = Pairing(rest, traced.nodes.size)
  spec firsts = pairing.next_on_edge
  for edit point in points {
    invariant every node, first in firsts {
      if first == rest.size { pairing.next_on_edge[node] == first }
    }

    point.scored_cable = if pairing.next_on(point.node) is some(same) {
      rest[same].scored_cable
    } else {
      0.0
    }
  }
}

// Resamples the tracing as it would be if its stubs had never been traced.
pub fn points_without(
  traced: Tree,
  is_stub: [Bool],
  spacing: Length,
  max_points: Size,
) -> List<Point> fails ShapeError {
  proved require is_stub.size == traced.branches.size

  claim if succeeds {
    every point in result { point.node < traced.nodes.size and point.cable > 0.0 }
  }

  claim if succeeds {
    every point in result {
      every branch in 0..is_stub.size {
        not (is_stub[branch] and traced.has_edge(branch, point.node))
      }
    }
  }

  sampling.resample(tree.cut_off(traced, is_stub), spacing, max_points)
}

// Finds the points of a whole tracing among those of the tracing without its stubs. An edge has the
// same points in both, in the same order, unless it's a stub's and has none in the second.
pub type Pairing {
  pub readonly count: Size,  // how many points there are without the stubs
  // the next of those on each edge, or `count` if it has none
  pub readonly next_on_edge: List<Size>,
}

pub fn Pairing.new(rest: [Point], node_count: Size) -> Pairing {
  proved require every point in rest { point.node < node_count }

  claim result.count == rest.size and result.next_on_edge.size == node_count
  claim every node, first in result.next_on_edge {
    first == rest.size or (first < rest.size and rest[first].node == node)
  }

  var next_on_edge = List<Size>.filled(node_count, rest.size)
  for at, point in reverse rest { next_on_edge[point.node] = at }
  Pairing { count: rest.size, next_on_edge }
}

// Takes the node of each point of the whole tracing in turn. Returns the index of the same point
// without the stubs, or none if it's on one.
pub inline fn Pairing.next_on(edit self, node: Size) -> Size? {
  require node < @next_on_edge.size

  same = @next_on_edge[node]
  if same >= @count { return none }
  @next_on_edge[node] += 1
  same
}

pub spec fn differ_only_in_scored_cable(points: [Point], others: [Point]) -> Bool {
  points.size == others.size and every at, point in points {
    identical(point, Point { ..others[at], scored_cable: point.scored_cable })
  }
}

pub spec fn count_for_nothing(is_stub: [Bool], points: [Point]) -> Bool {
  every point in points {
    point.branch < is_stub.size and if is_stub[point.branch] { point.scored_cable == 0.0 }
  }
}

pub spec fn is_short_side_branch(traced: Tree, path: [Size], stub_length: F64) -> Bool {
  path.size >= 2
    and tree.child_count(traced.parents, path[0]) >= 2
    and tree.child_count(traced.parents, path[path.size - 1]) == 0
    and is_under(cable_along(traced, path, path.size - 1), stub_length)
}

// Adds up the lengths of a path's first `count` edges.
spec fn cable_along(traced: Tree, path: [Size], count: Int) -> F64 {
  claim not result < 0.0

  if not 0 < count < path.size { return 0.0 }

  start = traced.nodes.get(path[count - 1]) else return 0.0
  end = traced.nodes.get(path[count]) else return 0.0
  cable_along(traced, path, count - 1) + (end.position - start.position).length()
}
