// A branch that's much shorter than the spacing may get no point, and a trunk with many small twigs
// is mostly made of such branches. So that their cable still counts, points nearby adopt it.

part of sampling

// A branch that has no point, by its first node.
type BareBranch { start: Size, cable: F64 }

// The point that adopts the bare branches that start at a node.
type Adopter = unknown | nobody | point(Size)

// A node's adopter is the last point on its own edge, or else the first that comes next along the
// cable, or else its parent's. So there's none only in a piece of the tracing that has no point.
fn adopt(bare: [BareBranch], edges: [Edge], edit points: List<Point>) {
  proved require every edge in edges { edge.parent < edges.size }
  proved require every point in points { point.node < edges.size }
  proved require every branch in bare { branch.start < edges.size }

  claim points.size == old points.size
  claim every at, point in points {
    identical(point, Point { ..(old points)[at], adopted_cable: point.adopted_cable })
  }

  if bare.is_empty() { return }

  var adopters = List<Adopter>.filled(edges.size, :unknown)
  for at, point in points { adopters[point.node] = :point(at) }
  for at, point in points {
    var node = edges[point.node].parent
    while adopters[node] is :unknown {
      decreases adopters.count(adopter => adopter is :unknown)

      adopters[node] = :point(at)
      node = edges[node].parent
    }
  }

  for branch in bare {
    if inherit(edit adopters, edges, branch.start) is :point(at) {
      points[at].adopted_cable += branch.cable
    }
  }
}

// Returns the first known adopter on the way to the root. It's passed on to the nodes on the way,
// so that none is walked over twice.
fn inherit(edit adopters: [Adopter], edges: [Edge], start: Size) -> Adopter {
  proved require start < edges.size and adopters.size == edges.size
  proved require every edge in edges { edge.parent < edges.size }

  // A root is its own parent, so a walk that gets there stops at its own mark.
  var passed = List<Size>(), node: Size = start
  while adopters[node] is :unknown {
    decreases adopters.count(adopter => adopter is :unknown)

    adopters[node] = :nobody
    passed.push(node)
    node = edges[node].parent
  }

  found = adopters[node]
  for at in passed { adopters[at] = found }
  found
}
