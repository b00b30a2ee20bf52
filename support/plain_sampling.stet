// The plain version of resampling, for the tests. It shares no code with the one that it checks.
import ../sampling { Length, Point, ShapeError }
import ../tree { Position, Tree }

// Returns the points of each branch in turn. A branch that's within a spacing of its root may get
// no point.
pub fn resample(tree: Tree, spacing: Length, max_points: Size) -> List<Point> fails ShapeError {
  var points = List<Point>(), bare = List<(Size, F64)>(), walked = 0
  for branch, path in tree.branches {
    first_point = points.size
    var cable = 0.0  // what no point stands for yet
    for k in 1..path.size {
      node = path[k]
      start = tree.nodes[path[k - 1]].position
      end = tree.nodes[node].position
      length = (end - start).length()

      steps = (length / spacing).ceil().to_int(0, max_points + 1) else fail :too_many_points
      for step in 1..=steps {
        (from, to) = (F64(step - 1) * spacing, min(F64(step) * spacing, length))
        if to <= from { continue }
        head = start.mix(end, to / length)
        distance = length - to + 0.9837 * spacing
        var uncounted = 0
        behind = walk_back(tree, node, distance, edit uncounted)
        is_clear = walk_back(tree, node, distance + 0.0116 * spacing, edit walked) is not none
        if walked > 100 * (tree.nodes.size + max_points) { fail :too_tangled }

        // There's no direction just after a root, or where the cable doubles back.
        if behind is some(tail)
            and ((head - tail) / spacing).length() >= 0.0371
            and direction_of(head - tail) is some(direction) {
          is_firm = is_clear and ((head - tail) / spacing).length() >= 0.0487
          position = tail.mix(head, 0.5)
          points.push(Point { position, direction, cable: to - from, branch, node, is_firm })
          if is_firm { points[points.size - 1].cable += replace(edit cable, 0.0) }
        } else {
          cable += to - from
        }
      }

      if points.size > max_points { fail :too_many_points }
    }

    if points.size > first_point {
      points[points.size - 1].cable += cable
    } else {
      bare.push((path[0], cable))
    }
  }

  var to_adopt = Map<Size, F64>(), firm = Map<Size, F64>()  // by each component's root
  for (start, cable) in bare { to_adopt.get_or_insert(root_of(tree, start), 0.0) += cable }
  for point in points {
    edit totals = if point.is_firm { firm } else { to_adopt }
    totals.get_or_insert(root_of(tree, point.node), 0.0) += point.cable
  }

  points.map(point => {
    if not point.is_firm { return point }
    root = root_of(tree, point.node)
    adopted_cable = (to_adopt.get(root) else 0.0) * (point.cable / firm[root])
    Point { ..point, adopted_cable, scored_cable: point.cable + adopted_cable }
  })
}

fn root_of(tree: Tree, node: Size) -> Size {
  var at = node
  while tree.parents[at] is some(parent) { at = parent }
  at
}

// A vector that's very long or very short is scaled first, since its square would lose digits.
fn direction_of(vector: Position) -> Position? {
  if 1e-40 < vector.length_squared() < 1e40 { return vector.normalize() }
  (vector / vector.max_abs_component()).normalize()
}

// Returns the place that's a distance along the cable from a node toward its root, or none if the
// root is nearer than that. It counts the edges that it walks over.
fn walk_back(tree: Tree, node: Size, distance: F64, edit walked: Int) -> Position? {
  var at: Size = node, left = distance
  while tree.parents[at] is some(parent) {
    walked += 1
    here = tree.nodes[at].position
    there = tree.nodes[parent].position
    length = (there - here).length()
    if left <= length { return here.mix(there, left / length) }
    left -= length
    at = parent
  }

  none
}
