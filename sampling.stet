// Resamples a tree into points with local directions.
//
// Where a point falls depends only on its own edge, and its direction only on about a spacing of
// cable behind it. Neither depends on the distance from a root or a fork. That's what makes the
// points of a piece that's cut from a neuron a subset of the whole neuron's points, so that
// resampling can't penalize a fragment for the parts it lacks. Nor may they depend on the origin,
// so nothing tells the edges of a fine, straight tracing apart, and every one of them gets a point.
//
// A small change to a tracing has to make a small change to its points. But there's no point where
// there's too little cable behind, or where the cable doubles back, so rounding can take away one
// that only just exists. Only a point that's *firm*, by being well clear of both limits, counts in
// its own neuron's answers. The others are there as counterparts for a twin's firm points.

part adoption, proofs/pieces

import vectors { Vec3 }
import ./cloud
import ./directions { is_unit, is_well_scaled, unit, well_scaled }
import ./tree { Position, Tree }

// A distance, in the same unit as the tracing.
pub type Length = F64 where it.is_finite() and it > 0.0

pub data Point {
  position: Position,
  direction: Vec3<F64>,      // a unit vector, whose sign doesn't matter
  cable: F64,                // the length of its own branch that this point stands for
  branch: Size,              // an index into the tree's branches
  node: Size,                // the index of the node that this point's edge leads to
  is_firm: Bool = true,      // if not, it's only a counterpart for other neurons' points
  adopted_cable: F64 = 0.0,  // its share of the cable in its piece that has no firm point
  scored_cable: F64 = 0.0,   // what it counts for in its own neuron's score
}

pub type ShapeError = too_short | too_many_points | too_wide | too_tangled

ShapeError is Shown {
  fn text(self) -> Text {
    match self {
      :too_short => "the tracing is too short to give a point at this spacing"
      :too_many_points => "the tracing needs more than max_points points: is it in another unit?"
      :too_wide =>
        "the tracing is over {cloud.max_width_in_reaches} reaches wide: is it in another unit?"
      :too_tangled =>
        "the tracing takes too long to resample for max_points: are its nodes heaped together?"
    }
  }
}

// These are in spacings. They aren't round numbers, since a tracing on voxels would have lengths
// right on those, and then moving it could change its points.
const span = 0.9837         // the cable between a point's two ends, its head and its tail
const least_chord = 0.0371  // how far apart they have to be to give a direction
const clearance = 0.0116    // how far a firm point is from either limit

// Each point that's tried walks back over a spacing of cable, which usually comes to an edge or two
// for each node or point. But a heap of tiny edges can make that quadratic, and huge coordinates
// can make a million tries give one point. So this many edges are allowed for each.
const walk_allowance = 100

// Returns the points of each branch in turn. A branch that's within a spacing of its root may get
// no point.
pub simd fn resample(tree: Tree, spacing: Length, max_points: Size) -> List<Point>
    fails ShapeError {
  claim if succeeds { result.size <= max_points }
  claim if succeeds {
    every point in result { is_unit(point.direction) and is_on(tree, point) }
  }

  claim if succeeds { go_branch_by_branch(result) }
  claim if succeeds { are_finished(result, samples_of(tree, spacing)) }
  claim never panics
  claim terminates

  edges = edges_of(tree)
  var points = List<Point>(), walks_left = walk_allowance * (tree.nodes.size + max_points)
  var bare = List<BareBranch>()
  points.reserve(min(edges.size, max_points))
  for branch, path in tree.branches {
    spec earlier = samples_of_branches(tree, spacing, branch)

    invariant identical(as_samples(points), earlier)
    invariant points.size <= max_points
    invariant every point in points { is_well_scaled(point.direction) and is_on(tree, point) }
    invariant go_branch_by_branch(points) and every point in points { point.branch <= branch }

    first_point = points.size
    var cable = 0.0  // what no point stands for yet
    for done, node in path[1..] {
      spec so_far =
        samples_of_branches(tree, spacing, branch) + samples_of_path(tree, spacing, path, done)

      invariant identical(as_samples(points), so_far)
      invariant first_point <= points.size <= max_points and cable >= 0.0
      invariant every point in points { is_well_scaled(point.direction) and is_on(tree, point) }
      invariant go_branch_by_branch(points) and every point in points { point.branch <= branch }

      prove tree.has_edge(branch, node)
      Edge { start, end, length, .. } = edges[node]
      prove not length < 0.0
      prove identical(edges[node], edge_to(tree, node))
      proof unfold samples_of_path(tree, spacing, path, done + 1)

      // Most edges take one step, and then none of the divisions is needed.
      spacings = length / spacing
      if 0.0 < spacings <= 1.0 {
        prove length > 0.0
        tail = walk_back(proof_only(tree), edges, node, span * spacing, spacing, edit walks_left)
        add_point(edit points, start.mix(end, 1.0), tail, spacing, length, edit cable, branch, node)
        prove step_count(edges[node], spacing) == 1
        prove identical(
          samples_of_edge(tree, spacing, node, 1),
          sample_between(start.mix(end, 1.0), tail?.position, spacing),
        )
      } else {
        steps = spacings.ceil().to_int(0, max_points + 1) else fail :too_many_points
        prove step_count(edges[node], spacing) == steps
        spec before = as_samples(points)
        for step in 1..steps + 1 {
          invariant identical(
            as_samples(points),
            before + samples_of_edge(tree, spacing, node, step - 1),
          )
          invariant first_point <= points.size and cable >= 0.0
          invariant every point in points { is_well_scaled(point.direction) and is_on(tree, point) }
          invariant go_branch_by_branch(points) and every point in points { point.branch <= branch }

          // Only the last step is short. So an edge that grows past a whole number of spacings
          // gains a point with almost no cable, on top of one that it had, and its other points
          // stay.
          reached = min(F64(step) * spacing, length)
          stride = reached - F64(step - 1) * spacing
          if not stride > 0.0 { continue }  // Rounding made one step too many.

          head = start.mix(end, reached / length)
          tail = walk_back(
            proof_only(tree),
            edges,
            node,
            length - reached + span * spacing,
            spacing,
            edit walks_left,
          )
          add_point(edit points, head, tail, spacing, stride, edit cable, branch, node)
          prove identical(
            samples_of_edge(tree, spacing, node, step),
            samples_of_edge(tree, spacing, node, step - 1)
              + sample_between(head, tail?.position, spacing),
          )
        }
      }

      if points.size > max_points { fail :too_many_points }
    }

    if points.size > first_point {
      points[points.size - 1].cable += cable
    } else {
      bare.push(BareBranch { start: path[0], cable })
    }
  }

  adopt(bare, edges, edit points)

  // In a loop of their own, the square roots and divisions overlap.
  spec raw = points
  for edit point in points {
    point.direction = unit(point.direction)
    point.scored_cable = point.counted_cable()
  }

  points
}

// Returns its part of the neuron's cable, which is what it counts for if there are no stubs.
pub inline fn Point.counted_cable(self) -> F64 {
  if @is_firm { @cable + @adopted_cable } else { 0.0 }
}

pub spec fn go_branch_by_branch(points: [Point]) -> Bool {
  every at in 1..points.size { points[at - 1].branch <= points[at].branch }
}

// The point stands for some cable, on an edge of one of the tree's branches.
pub spec fn is_on(tree: Tree, point: Point) -> Bool {
  point.cable > 0.0 and tree.has_edge(point.branch, point.node)
}

// The edge from a node's parent to the node. A root has an edge of no length, from itself.
type Edge { start: Position, end: Position, length: F64, parent: Size }

inline fn edges_of(tree: Tree) -> List<Edge> {
  claim result.size == tree.nodes.size
  claim every edge in result { edge.parent < result.size and not edge.length < 0.0 }
  claim every node, edge in result { identical(edge, edge_to(tree, node)) }

  List.filled_by(tree.nodes.size, node => edge_to(tree, node))
}

inline fn edge_to(tree: Tree, node: Int) -> Edge {
  require 0 <= node < tree.nodes.size

  parent = tree.parents[node] else node
  (start, end) = (tree.nodes[parent].position, tree.nodes[node].position)
  Edge { start, end, length: (end - start).length(), parent }
}

// Adds the point between two places, for a step that's `stride` long. A firm one also takes up the
// cable that no point stands for yet. Its direction has yet to be made a unit vector.
inline fn add_point(
  edit points: List<Point>,
  head: Position,
  behind: Tail?,
  spacing: Length,
  stride: F64,
  edit cable: F64,
  branch: Size,
  node: Size,
) {
  proved require stride > 0.0 and cable >= 0.0

  claim identical(
    as_samples(points),
    as_samples(old points) + sample_between(head, behind?.position, spacing),
  )
  claim cable >= 0.0 and points.size >= old points.size
  claim every at, point in points {
    if at < old points.size {
      identical(point, (old points)[at])
    } else {
      is_well_scaled(point.direction)
        and point.cable > 0.0
        and point.branch == branch
        and point.node == node
    }
  }

  waiting = cable
  cable += stride

  // There's no direction just after a root, or where the cable doubles back.
  tail = behind else return
  chord = head - tail.position
  if is_shorter(chord, least_chord * spacing) { return }
  direction = well_scaled(chord) else return

  is_firm = tail.is_clear_of_root and not is_shorter(chord, (least_chord + clearance) * spacing)
  position = tail.position.mix(head, 0.5)
  points.push(Point {
    position,
    direction,
    cable: if is_firm { cable } else { stride },
    branch,
    node,
    is_firm,
  })

  cable = if is_firm { 0.0 } else { waiting }
}

inline fn is_shorter(vector: Vec3<F64>, length: F64) -> Bool {
  vector.length_squared() < length * length
}

// A point's end that's nearer the root.
type Tail { position: Position, is_clear_of_root: Bool }

// Returns the place that's a distance along the cable from a node toward its root, or none if the
// root is nearer than that.
inline fn walk_back(
  tree: ProofOnly<Tree>,
  edges: [Edge],
  node: Size,
  distance: F64,
  spacing: Length,
  edit walks_left: Int,
) -> Tail? fails ShapeError {
  proved require node < edges.size and every edge in edges { edge.parent < edges.size }
  proved require edges.size == tree.nodes.size
    and every at, edge in edges { identical(edge, edge_to(tree, at)) }

  claim if succeeds {
    identical(result?.position, place_behind(tree, node, distance, 1 << 64))
  }

  claim never panics

  var at: Size = node, left = distance, found: Position? = none
  while edges[at].parent != at {
    invariant identical(
      place_behind(tree, node, distance, 1 << 64),
      found else place_behind(tree, at, left, (1 << 64) - (old walks_left - walks_left)),
    )
    decreases walks_left

    if walks_left <= 0 { fail :too_tangled }
    walks_left -= 1
    edge = edges[at]
    if found is none and left <= edge.length {
      found = edge.end.mix(edge.start, left / edge.length)
    }

    if found is some(position) and left + clearance * spacing <= edge.length {
      return Tail { position, is_clear_of_root: true }
    }

    left -= edge.length
    at = edge.parent
  }

  Tail { position: try found, is_clear_of_root: false }
}
