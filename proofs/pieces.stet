// Why a piece that's cut from a neuron has no point that the whole neuron lacks. The spec functions
// say where the points are, an edge at a time, and `resample` is proved to follow them.

part of sampling

// Node k of the piece is node `places[k]` of the whole, and has the same parent unless it's a root.
pub spec fn is_piece_of(piece: Tree, whole: Tree, places: [Size]) -> Bool {
  places.size == piece.nodes.size and every at, place in places {
    place < whole.nodes.size
      and identical(piece.nodes[at].position, whole.nodes[place].position)
      and if piece.parents[at] is some(parent) {
        parent < places.size and whole.parents[place] == places[parent]
      }
  }
}

// Each point of a piece is also a point of the whole, with exactly the same place and direction.
pub proof fn piece_has_no_new_point(
  piece: Tree,
  whole: Tree,
  places: [Size],
  spacing: Length,
  max_points: Size,
) {
  require is_piece_of(piece, whole, places)

  claim if resample(piece, spacing, max_points) returns few
      and resample(whole, spacing, max_points) returns all {
    every point in few {
      any other in all {
        identical(point.position, other.position) and identical(point.direction, other.direction)
      }
    }
  }

  prove every sample in samples_of(piece, spacing) {
    holds(samples_of(whole, spacing), sample)
  } by {
    sample_is_shared(piece, whole, places, spacing, sample)
  }
}

spec fn holds(samples: [Sample], sample: Sample) -> Bool {
  any other in samples { identical(other, sample) }
}

proof fn sample_is_shared(
  piece: Tree,
  whole: Tree,
  places: [Size],
  spacing: Length,
  sample: Sample,
) {
  require is_piece_of(piece, whole, places), holds(samples_of(piece, spacing), sample)

  claim holds(samples_of(whole, spacing), sample)

  samples_are_the_edges(piece, spacing, sample)
  prove every node in 0..piece.nodes.size {
    if piece.parents[node] is not none and holds(samples_at(piece, spacing, node), sample) {
      whole.parents[places[node]] is not none
        and holds(samples_at(whole, spacing, places[node]), sample)
    }
  } by {
    edge_is_shared(
      piece,
      whole,
      places,
      spacing,
      node,
      step_count(edge_to(piece, node), spacing),
      sample,
    )
  }
}

// A tree's samples are those of its edges, however it's divided into branches.
proof fn samples_are_the_edges(traced: Tree, spacing: Length, sample: Sample) {
  claim holds(samples_of(traced, spacing), sample) == any node in 0..traced.nodes.size {
    traced.parents[node] is not none and holds(samples_at(traced, spacing, node), sample)
  }

  branches_hold(traced, spacing, traced.branches.size, sample)
  prove every node in 0..traced.nodes.size {
    if traced.parents[node] is not none {
      any branch in 0..traced.branches.size { traced.has_edge(branch, node) }
    }
  } by {
    tree.every_edge_has_a_branch(traced, node)
  }
}

proof fn branches_hold(traced: Tree, spacing: Length, count: Int, sample: Sample) {
  require 0 <= count <= traced.branches.size

  claim holds(samples_of_branches(traced, spacing, count), sample) == any branch in 0..count {
    any k in 1..traced.branches[branch].size {
      holds(samples_at(traced, spacing, traced.branches[branch][k]), sample)
    }
  }

  if count > 0 {
    path = traced.branches[count - 1]
    branches_hold(traced, spacing, count - 1, sample)
    path_holds(traced, spacing, path, path.size - 1, sample)
  }
}

proof fn path_holds(traced: Tree, spacing: Length, path: [Size], count: Int, sample: Sample) {
  require 0 <= count < path.size

  claim holds(samples_of_path(traced, spacing, path, count), sample)
    == any k in 1..count + 1 { holds(samples_at(traced, spacing, path[k]), sample) }

  if count > 0 { path_holds(traced, spacing, path, count - 1, sample) }
}

proof fn edge_is_shared(
  piece: Tree,
  whole: Tree,
  places: [Size],
  spacing: Length,
  node: Int,
  count: Int,
  sample: Sample,
) {
  require is_piece_of(piece, whole, places),
    0 <= node < places.size,
    piece.parents[node] is not none
  require 0 <= count <= 1 << 60

  claim step_count(edge_to(piece, node), spacing)
    == step_count(edge_to(whole, places[node]), spacing)
  claim if holds(samples_of_edge(piece, spacing, node, count), sample) {
    holds(samples_of_edge(whole, spacing, places[node], count), sample)
  }

  if count > 0 {
    edge_is_shared(piece, whole, places, spacing, node, count - 1, sample)
    prove every distance: F64 {
      if place_behind(piece, node, distance, 1 << 64) is some(tail) {
        identical(place_behind(whole, places[node], distance, 1 << 64), some(tail))
      }
    } by {
      walks_agree(piece, whole, places, node, distance, 1 << 64)
    }
  }
}

// A walk that ends inside the piece ends at the same place in the whole.
proof fn walks_agree(
  piece: Tree,
  whole: Tree,
  places: [Size],
  node: Int,
  distance: F64,
  max_edges: Int,
) {
  require is_piece_of(piece, whole, places), 0 <= node < places.size
  decreases max(max_edges, 0)

  claim if place_behind(piece, node, distance, max_edges) is some(tail) {
    identical(place_behind(whole, places[node], distance, max_edges), some(tail))
  }

  if max_edges > 0 and piece.parents[node] is some(parent) {
    walks_agree(piece, whole, places, parent, distance - edge_to(piece, node).length, max_edges - 1)
  }
}

// A point's place and its direction, which has yet to be made a unit vector.
spec data Sample { position: Position, direction: Vec3<F64> }

spec fn as_samples(points: [Point]) -> [Sample] {
  points.map(point => Sample { position: point.position, direction: point.direction })
}

spec fn are_finished(points: [Point], samples: [Sample]) -> Bool {
  points.size == samples.size and every at, point in points {
    identical(point.position, samples[at].position)
      and identical(point.direction, samples[at].direction * (1.0 / samples[at].direction.length()))
  }
}

spec fn samples_of(tree: Tree, spacing: Length) -> [Sample] {
  samples_of_branches(tree, spacing, tree.branches.size)
}

// These three give the samples of the first `count` branches, edges and steps.
spec fn samples_of_branches(tree: Tree, spacing: Length, count: Int) -> [Sample] {
  if not 0 < count <= tree.branches.size { return [] }

  path = tree.branches[count - 1]
  samples_of_branches(tree, spacing, count - 1)
    + samples_of_path(tree, spacing, path, path.size - 1)
}

spec fn samples_of_path(tree: Tree, spacing: Length, path: [Size], count: Int) -> [Sample] {
  if not 0 < count < path.size { return [] }

  samples_of_path(tree, spacing, path, count - 1) + samples_at(tree, spacing, path[count])
}

spec fn samples_of_edge(tree: Tree, spacing: Length, node: Int, count: Int) -> [Sample] {
  if not (0 <= node < tree.nodes.size and 0 < count <= 1 << 60) { return [] }

  samples_of_edge(tree, spacing, node, count - 1) + sample_at_step(tree, spacing, node, count)
}

spec fn samples_at(tree: Tree, spacing: Length, node: Int) -> [Sample] {
  if not 0 <= node < tree.nodes.size { return [] }

  samples_of_edge(tree, spacing, node, step_count(edge_to(tree, node), spacing))
}

spec fn step_count(edge: Edge, spacing: Length) -> Int {
  claim 0 <= result <= 1 << 60

  if 0.0 < edge.length / spacing <= 1.0 { return 1 }
  (edge.length / spacing).ceil().to_int(0, 1 << 60) else 0
}

spec fn sample_at_step(tree: Tree, spacing: Length, node: Int, step: Int) -> [Sample] {
  require 0 <= node < tree.nodes.size, 0 < step <= 1 << 60

  edge = edge_to(tree, node)
  if 0.0 < edge.length / spacing <= 1.0 { return sample_behind(tree, spacing, node, 1.0, 0.0) }

  reached = min(F64(step) * spacing, edge.length)
  if not reached - F64(step - 1) * spacing > 0.0 { return [] }
  sample_behind(tree, spacing, node, reached / edge.length, edge.length - reached)
}

// The head is some part of the way along the node's edge, with a length of that edge beyond it.
spec fn sample_behind(tree: Tree, spacing: Length, node: Int, part: F64, beyond: F64) -> [Sample] {
  require 0 <= node < tree.nodes.size

  edge = edge_to(tree, node)
  sample_between(
    edge.start.mix(edge.end, part),
    place_behind(tree, node, beyond + span * spacing, 1 << 64),
    spacing,
  )
}

// Returns one sample, or none.
spec fn sample_between(head: Position, behind: Position?, spacing: Length) -> [Sample] {
  tail = behind else return []
  if is_shorter(head - tail, least_chord * spacing) { return [] }
  direction = well_scaled(head - tail) else return []
  [Sample { position: tail.mix(head, 0.5), direction }]
}

spec fn place_behind(tree: Tree, node: Int, distance: F64, max_edges: Int) -> Position? {
  decreases max(max_edges, 0)

  if max_edges <= 0 or not 0 <= node < tree.nodes.size { return none }
  edge = edge_to(tree, node)
  if edge.parent == node { return none }
  if distance <= edge.length { return edge.end.mix(edge.start, distance / edge.length) }
  place_behind(tree, edge.parent, distance - edge.length, max_edges - 1)
}
