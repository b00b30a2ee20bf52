// A branch that's within a spacing of its root may get no point, and nor may one that only doubles
// back. So that their cable still counts, the firm points of the same component adopt it,
// along with that of the points that aren't firm.

part of sampling

// A branch that has no point, by its first node.
type BareBranch { start: Size, cable: F64 }

// The cable in one component of a tracing.
type Component { firm: F64 = 0.0, to_adopt: F64 = 0.0 }

// Each point adopts in proportion to its own cable. To pick one point nearby would take a choice
// among a root's children, and nothing but the order of their lines can always tell those apart.
fn adopt(bare: [BareBranch], edges: [Edge], edit points: List<Point>) {
  proved require every edge in edges { edge.parent < edges.size }
  proved require every point in points { point.node < edges.size }
  proved require every branch in bare { branch.start < edges.size }

  claim points.size == old points.size
  claim every at, point in points {
    identical(point, Point { ..(old points)[at], adopted_cable: point.adopted_cable })
  }

  if bare.is_empty() and points.all(point => point.is_firm) { return }

  roots = roots_of(edges)
  var components = List.filled(edges.size, Component {})
  for branch in bare { components[roots[branch.start]].to_adopt += branch.cable }
  for point in points {
    edit component = components[roots[point.node]]
    if point.is_firm { component.firm += point.cable } else { component.to_adopt += point.cable }
  }

  for edit point in points {
    if not point.is_firm { continue }
    component = components[roots[point.node]]
    point.adopted_cable = component.to_adopt * (point.cable / component.firm)
  }
}

// Returns each node's root. A walk toward it stops at any node that has been seen, so none is
// walked over twice. A root is its own parent, so a walk that gets there stops too.
fn roots_of(edges: [Edge]) -> List<Size> {
  proved require every edge in edges { edge.parent < edges.size }

  claim result.size == edges.size and every root in result { root < edges.size }

  var roots = List.filled_by(edges.size, node => Size(node))
  var is_seen = List.filled(edges.size, false), passed = List<Size>()
  for start in 0..edges.size {
    var node: Size = start
    passed.clear()
    while not is_seen[node] {
      decreases is_seen.count(seen => not seen)

      is_seen[node] = true
      passed.push(node)
      node = edges[node].parent
    }

    root = roots[node]
    for at in passed { roots[at] = root }
  }

  roots
}
