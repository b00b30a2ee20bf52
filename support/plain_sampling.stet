// The plain version of resampling, for the tests. It shares no code with the one that it checks.
import ../sampling { Length, Point, ShapeError }
import ../tree { Position, Tree }

// Returns the points of each branch in turn. A branch that's much shorter than the spacing may get
// no point.
pub fn resample(tree: Tree, spacing: Length, max_points: Size) -> List<Point> fails ShapeError {
  var points = List<Point>(), bare = List<(Size, F64)>(), walked = 0
  for branch, path in tree.branches {
    first_point = points.size
    var cable = 0.0  // what no point stands for yet
    for k in 1..path.size {
      node = path[k]
      start = tree.nodes[path[k - 1]].position
      end = tree.nodes[node].position
      length = (end - start).length()

      // A fine tracing is thinned out by keeping only the edges that cross a fixed grid.
      if length < spacing / 2.0 and grid_cell(start, spacing) == grid_cell(end, spacing) {
        cable += length
        continue
      }

      steps = (length / spacing).ceil().to_int(0, max_points + 1) else fail :too_many_points
      for step in 1..=steps {
        stride = length / F64(steps)
        cable += stride
        head = start.mix(end, F64(step) / F64(steps))
        behind = walk_back(tree, node, stride * F64(steps - step) + spacing, edit walked)
        if walked > 100 * (tree.nodes.size + max_points) { fail :too_tangled }

        // There's no direction just after a root, or where the cable doubles back exactly.
        tail = behind else continue
        direction = direction_of(head - tail) else continue
        points.push(Point { position: tail.mix(head, 0.5), direction, cable, branch, node })
        cable = 0.0
      }

      if points.size > max_points { fail :too_many_points }
    }

    if points.size > first_point {
      points[points.size - 1].cable += cable
    } else {
      bare.push((path[0], cable))
    }
  }

  for (start, cable) in bare {
    if adopter(tree, points, start) is some(at) { points[at].adopted_cable += cable }
  }

  points.map(point => Point { ..point, scored_cable: point.cable + point.adopted_cable })
}

// Returns the last point on a node's edge, or else the first that comes next along the cable, or
// else the parent's adopter.
fn adopter(tree: Tree, points: [Point], start: Size) -> Int? {
  with_points = Set.of(points.map(point => point.node))
  var node: Size = start
  loop {
    if with_points.has(node) { return points.find_last_where(point => point.node == node) }
    for at, point in points {
      var behind = tree.parents[point.node]
      while behind is some(passed) and not with_points.has(passed) {
        if passed == node { return at }
        behind = tree.parents[passed]
      }
    }

    node = try tree.parents[node]
  }
}

// A vector that's very long or very short is scaled first, since its square would lose digits.
fn direction_of(vector: Position) -> Position? {
  if 1e-40 < vector.length_squared() < 1e40 { return vector.normalize() }
  (vector / vector.max_abs_component()).normalize()
}

fn grid_cell(position: Position, spacing: Length) -> Position {
  position.map(coordinate => (coordinate / spacing).floor())
}

// Returns the place that's a distance along the cable from a node toward its root, or none if the
// root is nearer than that. It counts the edges that it walks over.
fn walk_back(tree: Tree, node: Size, distance: F64, edit walked: Int) -> Position? {
  var at: Size = node, left = distance
  while tree.parents[at] is some(parent) {
    walked += 1
    here = tree.nodes[at].position
    there = tree.nodes[parent].position
    length = (there - here).length()
    if left <= length { return here.mix(there, left / length) }
    left -= length
    at = parent
  }

  none
}
