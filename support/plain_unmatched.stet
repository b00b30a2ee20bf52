// The plain version of finding unmatched branches, for the tests. It finds the branches from the
// nodes, and shares no code with the one that it checks.
import ../sampling { Point }
import ../tree { Node }

pub data Report { nodes: List<Int>, look_at: Int, cable: F64, unmatched_cable: F64 }

// `is_matched` has an item for each of the points, which were resampled from the nodes.
pub fn reports(nodes: [Node], points: [Point], is_matched: [Bool], reach: F64) -> List<Report> {
  var found = List<Report>()
  for ids in branches(nodes) {
    var cable = 0.0, unmatched_cable = 0.0
    var stretches = List<(Int, F64)>(), is_in_stretch = false  // each one's first node and cable
    for at, point in points {
      id = nodes[point.node].id
      if not ids[1..].has(id) { continue }

      cable += point.cable
      is_unmatched = point.is_firm and not is_matched[at]
      if is_unmatched {
        unmatched_cable += point.cable
        if not is_in_stretch { stretches.push((id, 0.0)) }
        stretches[stretches.size - 1].1 += point.cable
      }

      is_in_stretch = is_unmatched
    }

    longest = stretches.map(stretch => stretch.1).max() else continue
    (look_at, _) = stretches.filter(stretch => reaches(stretch.1, longest))[0]
    if reaches(unmatched_cable, cable / 2.0) or reaches(longest, reach) {
      found.push(Report { nodes: ids, look_at, cable, unmatched_cable })
    }
  }

  found.sorted_by(report => (-report.unmatched_cable, report.nodes[report.nodes.size - 1]))
}

fn reaches(length: F64, limit: F64) -> Bool { length >= limit * (1.0 - 1e-7) }

// Returns each branch's identifiers, in the order in which their far ends were given.
fn branches(nodes: [Node]) -> List<List<Int>> {
  parent_of = Map.of(nodes, node => (node.id, node.parent))
  var child_counts = Map<Int, Int>()
  for node in nodes {
    if node.parent is some(parent) { child_counts.increment(parent) }
  }

  var found = List<List<Int>>()
  for end in nodes {
    if end.parent is none or child_counts.get(end.id) == 1 { continue }
    var ids: List<Int> = [end.id]
    while parent_of[ids[0]] is some(parent) {
      ids.insert(0, parent)
      if child_counts[parent] > 1 { break }
    }

    found.push(ids)
  }

  found
}
