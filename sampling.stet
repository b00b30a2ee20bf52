// Resamples a tree into points with local directions.
//
// Where a point falls depends only on its own edge, and its direction only on the one spacing of
// cable behind it. Neither depends on the distance from a root or a fork. That's what makes the
// points of a piece that's cut from a neuron a subset of the whole neuron's points, so that
// resampling can't penalize a fragment for the parts it lacks.
import vectors { Vec3 }
import ./directions { is_unit, is_well_scaled, unit, well_scaled }
import ./tree { Position, Tree }

// A distance, in the same unit as the tracing.
pub type Length = F64 where it.is_finite() and it > 0.0

pub data Point {
  position: Position,
  direction: Vec3<F64>,  // a unit vector, whose sign doesn't matter
  cable: F64,            // the length of cable that this point stands for
  branch: Size,          // an index into the tree's branches
  node: Size,            // the index of the node that this point's edge leads to
}

// Returns the points of each branch in turn, or none if there would be more than max_points. A
// branch that's much shorter than the spacing may get no point.
pub simd fn resample(tree: Tree, spacing: Length, max_points: Size) -> List<Point>? {
  claim if result is some(points) {
    every point in points { is_unit(point.direction) }
  }

  edges = edges_of(tree)
  var points = List<Point>()
  points.reserve(min(edges.size, max_points))
  for branch, path in tree.branches {
    first_point = points.size
    var cable = 0.0  // what no point stands for yet
    for node in path[1..] {
      Edge { start, end, length, .. } = edges[node]

      // A fine tracing is thinned out by keeping only the edges that cross a fixed grid.
      if length < spacing / 2.0 and is_in_one_cell(start, end, spacing) {
        cable += length
        continue
      }

      // Most edges take one step, and then none of the divisions is needed.
      spacings = length / spacing
      if 0.0 < spacings <= 1.0 {
        cable += length
        add_point(edit points, edges, start.mix(end, 1.0), spacing, edit cable, branch, node)
      } else {
        steps = try spacings.ceil().to_int(0, max_points + 1)
        stride = length / F64(steps)
        for step in 1..=steps {
          cable += stride
          head = start.mix(end, F64(step) / F64(steps))
          add_point(
            edit points,
            edges,
            head,
            stride * F64(steps - step) + spacing,
            edit cable,
            branch,
            node,
          )
        }
      }

      if points.size > max_points { return none }
    }

    if points.size > first_point { points[points.size - 1].cable += cable }
  }

  // In a loop of their own, the square roots and divisions overlap.
  for edit point in points { point.direction = unit(point.direction) }

  points
}

// The edge from a node's parent to the node. A root has an edge of no length, from itself.
type Edge { start: Position, end: Position, length: F64, parent: Size }

inline fn edges_of(tree: Tree) -> List<Edge> {
  List.filled_by(tree.nodes.size, node => {
    parent = tree.parents[node] else node
    (start, end) = (tree.nodes[parent].position, tree.nodes[node].position)
    Edge { start, end, length: (end - start).length(), parent }
  })
}

inline fn is_in_one_cell(start: Position, end: Position, spacing: Length) -> Bool {
  (a, b) = (grid_cell(start, spacing), grid_cell(end, spacing))
  (a.x == b.x) & (a.y == b.y) & (a.z == b.z)
}

inline fn grid_cell(position: Position, spacing: Length) -> Position {
  position.map(coordinate => (coordinate / spacing).floor())
}

// Adds the point between `head` and the place that's `behind` the node, which takes up the cable.
// Its direction has yet to be made a unit vector.
inline fn add_point(
  edit points: List<Point>,
  edges: [Edge],
  head: Position,
  behind: F64,
  edit cable: F64,
  branch: Size,
  node: Size,
) {
  // There's no direction just after a root, or where the cable doubles back exactly.
  tail = walk_back(edges, node, behind) else return
  direction = well_scaled(head - tail) else return

  points.push(Point { position: tail.mix(head, 0.5), direction, cable, branch, node })
  cable = 0.0
}

// Returns the place that's a distance along the cable from a node toward its root, or none if the
// root is nearer than that.
inline fn walk_back(edges: [Edge], node: Size, distance: F64) -> Position? {
  var at: Size = node, left = distance
  while edges[at].parent != at {
    edge = edges[at]
    if left <= edge.length { return edge.end.mix(edge.start, left / edge.length) }
    left -= edge.length
    at = edge.parent
  }

  none
}
