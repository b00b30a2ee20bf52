// Steps along a tracing's edges, and puts a point behind the end of each step.

part of sampling

// These are in spacings. They aren't round numbers, since a tracing on voxels would have lengths
// right on those, and then moving it could change its points.
const span = 0.9837         // the cable between a point's two ends, its head and its tail
const least_chord = 0.0371  // how far apart they have to be to give a direction
const clearance = 0.0116    // how far a firm point is from either limit

// Each point that's tried walks back over a spacing of cable, which usually comes to an edge or two
// for each node or point. But a heap of tiny edges can make that quadratic, and huge coordinates
// can make a million tries give one point. So this many edges are allowed for each.
const walk_allowance = 100

// The edge from a node's parent to the node. A root has an edge of no length, from itself.
type Edge { start: Position, end: Position, length: F64, parent: Size }

inline fn edges_of(tree: Tree) -> List<Edge> {
  claim are_edges_of(result, tree)

  List.filled_by(tree.nodes.size, node => edge_to(tree, node))
}

inline fn edge_to(tree: Tree, node: Int) -> Edge {
  require 0 <= node < tree.nodes.size

  parent = tree.parents[node] else node
  (start, end) = (tree.nodes[parent].position, tree.nodes[node].position)
  Edge { start, end, length: (end - start).length(), parent }
}

type Stepper { edges: List<Edge>, spacing: Length, max_points: Size, walks_left: Int }

inline fn Stepper.new(tree: Tree, spacing: Length, max_points: Size) -> Stepper {
  claim result.is_for(tree, spacing, max_points)

  walks_left = walk_allowance * (tree.nodes.size + max_points)
  Stepper { edges: edges_of(tree), spacing, max_points, walks_left }
}

spec fn Stepper.is_for(self, tree: Tree, spacing: Length, max_points: Size) -> Bool {
  identical(@spacing, spacing) and @max_points == max_points and are_edges_of(@edges, tree)
}

spec fn are_edges_of(edges: [Edge], tree: Tree) -> Bool {
  edges.size == tree.nodes.size and every node, edge in edges {
    edge.parent < edges.size and identical(edge, edge_to(tree, node))
  }
}

// Adds a branch's points, and returns the cable at its end that none of them stands for.
inline fn Stepper.add_branch(
  edit self,
  tree: ProofOnly<Tree>,
  branch: Size,
  path: [Size],
  edit points: List<Point>,
) -> F64 fails ShapeError {
  proved require branch < tree.branches.size and identical(path, tree.branches[branch])
  proved require are_edges_of(@edges, tree)
  proved require points.size <= @max_points and are_unfinished(points, tree, branch)

  claim if succeeds {
    result >= 0.0 and old points.size <= points.size <= @max_points
  }

  claim if succeeds { are_unfinished(points, tree, branch) }
  claim if succeeds {
    identical(
      as_samples(points),
      as_samples(old points) + samples_of_path(tree, @spacing, path, path.size - 1),
    )
  }

  var waiting = 0.0
  for done, node in path[1..] {
    invariant identical(
      as_samples(points),
      as_samples(old points) + samples_of_path(tree, @spacing, path, done),
    )

    @add_edge(tree, branch, node, edit waiting, edit points)
    if points.size > @max_points { fail :too_many_points }
  }

  waiting
}

// Adds the points of the edge that leads to a node, a spacing at a time.
inline fn Stepper.add_edge(
  edit self,
  tree: ProofOnly<Tree>,
  branch: Size,
  node: Size,
  edit waiting: F64,
  edit points: List<Point>,
) fails ShapeError {
  proved require tree.has_edge(branch, node) and are_edges_of(@edges, tree)
  proved require waiting >= 0.0 and are_unfinished(points, tree, branch)

  claim if succeeds { waiting >= 0.0 and points.size >= old points.size }
  claim if succeeds { are_unfinished(points, tree, branch) }
  claim if succeeds {
    identical(as_samples(points), as_samples(old points) + samples_at(tree, @spacing, node))
  }

  edge = @edges[node]
  spacings = edge.length / @spacing

  // Most edges take one step, and skipping the loop for them saves a tenth of the time.
  if 0.0 < spacings <= 1.0 {
    prove not edge.length < 0.0
    prove edge.length > 0.0
    prove step_count(edge_to(tree, node), @spacing) == 1
    proof unfold samples_of_edge(tree, @spacing, node, 1)
    whole = Step { branch, node, length: edge.length, part: 1.0, beyond: 0.0 }
    return @add_step(tree, whole, edit waiting, edit points)
  }

  count = spacings.ceil().to_int(0, @max_points + 1) else fail :too_many_points
  prove step_count(edge_to(tree, node), @spacing) == count
  for number in 1..count + 1 {
    invariant identical(
      as_samples(points),
      as_samples(old points) + samples_of_edge(tree, @spacing, node, number - 1),
    )
    invariant waiting >= 0.0 and points.size >= old points.size
    invariant are_unfinished(points, tree, branch)

    // Only the last step is short. So an edge that grows past a whole number of spacings gains a
    // point with almost no cable, on top of one that it had, and its other points stay.
    reached = min(F64(number) * @spacing, edge.length)
    length = reached - F64(number - 1) * @spacing
    if not length > 0.0 { continue }  // Rounding made one step too many.

    step = Step { branch, node, length, part: reached / edge.length, beyond: edge.length - reached }
    @add_step(tree, step, edit waiting, edit points)
  }
}

// A step along the edge that leads to a node.
type Step {
  branch: Size,
  node: Size,
  length: F64,
  part: F64,    // how far along the edge it ends, from 0 to 1
  beyond: F64,  // the length of the edge after it
}

// Adds the point whose head is at the end of a step. `waiting` is the branch's cable that no point
// stands for yet. A step that gets no point adds to that, and a firm point takes it up.
inline fn Stepper.add_step(
  edit self,
  tree: ProofOnly<Tree>,
  step: Step,
  edit waiting: F64,
  edit points: List<Point>,
) fails ShapeError {
  proved require tree.has_edge(step.branch, step.node) and are_edges_of(@edges, tree)
  proved require step.length > 0.0 and waiting >= 0.0 and are_unfinished(points, tree, step.branch)

  claim if succeeds { waiting >= 0.0 and points.size >= old points.size }
  claim if succeeds { are_unfinished(points, tree, step.branch) }
  claim if succeeds {
    identical(
      as_samples(points),
      as_samples(old points) + sample_behind(tree, @spacing, step.node, step.part, step.beyond),
    )
  }

  Step { branch, node, length, part, beyond } = step
  head = @edges[node].start.mix(@edges[node].end, part)
  tail = @walk_back(tree, node, beyond + span * @spacing)
  if place_between(head, tail, @spacing) is some(Place { position, direction, is_firm }) {
    cable = if is_firm { replace(edit waiting, 0.0) + length } else { length }
    points.push(Point { position, direction, cable, branch, node, is_firm })
  } else {
    waiting += length
  }
}

// Where a point is. Its direction has yet to be made a unit vector.
type Place { position: Position, direction: Vec3<F64>, is_firm: Bool }

// Returns none just after a root, or where the cable doubles back, since there's no direction.
inline fn place_between(head: Position, behind: Tail?, spacing: Length) -> Place? {
  claim identical(
    sample_between(head, behind?.position, spacing),
    if result is some(place) {
      [Sample { position: place.position, direction: place.direction }]
    } else {
      []
    },
  )
  claim if result is some(place) { is_well_scaled(place.direction) }

  tail = try behind
  chord = head - tail.position
  if is_shorter(chord, least_chord * spacing) { return none }
  Place {
    position: tail.position.mix(head, 0.5),
    direction: try well_scaled(chord),
    is_firm: tail.is_clear_of_root and not is_shorter(chord, (least_chord + clearance) * spacing),
  }
}

inline fn is_shorter(vector: Vec3<F64>, length: F64) -> Bool {
  vector.length_squared() < length * length
}

// A point's end that's nearer the root.
type Tail { position: Position, is_clear_of_root: Bool }

// Returns the place that's a distance along the cable from a node toward its root, or none if the
// root is nearer than that.
inline fn Stepper.walk_back(edit self, tree: ProofOnly<Tree>, node: Size, distance: F64) -> Tail?
    fails ShapeError {
  proved require node < @edges.size and are_edges_of(@edges, tree)

  claim if succeeds {
    identical(result?.position, place_behind(tree, node, distance, 1 << 64))
  }

  claim never panics

  var at: Size = node, left = distance, found: Position? = none
  while @edges[at].parent != at {
    invariant identical(
      place_behind(tree, node, distance, 1 << 64),
      found else place_behind(tree, at, left, (1 << 64) - (old @walks_left - @walks_left)),
    )
    decreases @walks_left

    if @walks_left <= 0 { fail :too_tangled }
    @walks_left -= 1
    edge = @edges[at]
    if found is none and left <= edge.length {
      found = edge.end.mix(edge.start, left / edge.length)
    }

    if found is some(position) and left + clearance * @spacing <= edge.length {
      return Tail { position, is_clear_of_root: true }
    }

    left -= edge.length
    at = edge.parent
  }

  Tail { position: try found, is_clear_of_root: false }
}
