// The plain version of finding unmatched branches, for the tests. It finds the branches from the
// nodes, and shares no code with the one that it checks.
import ./plain_sampling
import ../sampling { Point }
import ../tree { Node, Tree }

pub data Report { nodes: List<Int>, look_at: Int, cable: F64, unmatched_cable: F64 }

// `is_matched` has an item for each of the points, which were resampled from the nodes at a spacing
// of 1. `on_stubs` has the identifiers of the nodes that are on stubs.
pub fn reports(
  nodes: [Node],
  points: [Point],
  is_matched: [Bool],
  reach: F64,
  on_stubs: Set<Int>,
) -> List<Report> {
  in_long_stretches = long_stretches(nodes, points, is_matched, reach, on_stubs)
  var found = List<Report>()
  for ids in branches(nodes) {
    if on_stubs.has(ids[1]) { continue }
    var cable = 0.0, unmatched_cable = 0.0
    var stretches = List<(Int, F64)>(), is_in_stretch = false  // each one's first node and cable
    for at, point in points {
      id = nodes[point.node].id
      if not ids[1..].has(id) { continue }

      cable += point.cable
      is_unmatched = point.is_firm and not is_matched[at]
      if is_unmatched {
        unmatched_cable += point.cable
        if not is_in_stretch { stretches.push((id, 0.0)) }
        stretches[stretches.size - 1].1 += point.cable
      }

      is_in_stretch = is_unmatched
    }

    longest = stretches.map(stretch => stretch.1).max() else continue
    (look_at, _) = stretches.filter(stretch => reaches(stretch.1, longest))[0]
    if reaches(unmatched_cable, cable / 2.0) or reaches(longest, reach) {
      found.push(Report { nodes: ids, look_at, cable, unmatched_cable })
    } else if ids[1..].first_where(id => in_long_stretches.has(id)) is some(first) {
      found.push(Report { nodes: ids, look_at: first, cable, unmatched_cable })
    }
  }

  found.sorted_by(report => (-report.unmatched_cable, report.nodes[report.nodes.size - 1]))
}

// Returns the nodes whose edges have part of a stretch that's as long as the reach. A stretch runs
// on through a fork where all but one of the onward branches are stubs.
fn long_stretches(
  nodes: [Node],
  points: [Point],
  is_matched: [Bool],
  reach: F64,
  on_stubs: Set<Int>,
) -> Set<Int> {
  rest = nodes.filter(node => not on_stubs.has(node.id))
  rest_points = plain_sampling.resample(Tree(rest), 1.0, 1_000_000)
  var found = Set<Int>()
  for ids in branches(rest) {
    var stretch = List<Int>(), cable = 0.0
    for point in rest_points {
      id = rest[point.node].id
      if not ids[1..].has(id) { continue }

      same =
        points.find_where(other => nodes[other.node].id == id and other.position == point.position)
      if not point.is_firm or is_matched[same else panic("the whole tracing has every point")] {
        (stretch, cable) = ([], 0.0)
        continue
      }

      stretch.push(id)
      cable += point.cable
      if reaches(cable, reach) { found.extend(stretch) }
    }
  }

  found
}

fn reaches(length: F64, limit: F64) -> Bool { length >= limit * (1.0 - 1e-7) }

// Returns each branch's identifiers, in the order in which their far ends were given.
fn branches(nodes: [Node]) -> List<List<Int>> {
  parent_of = Map.of(nodes, node => (node.id, node.parent))
  var child_counts = Map<Int, Int>()
  for node in nodes {
    if node.parent is some(parent) { child_counts.increment(parent) }
  }

  var found = List<List<Int>>()
  for end in nodes {
    if end.parent is none or child_counts.get(end.id) == 1 { continue }
    var ids: List<Int> = [end.id]
    while parent_of[ids[0]] is some(parent) {
      ids.insert(0, parent)
      if child_counts[parent] > 1 { break }
    }

    found.push(ids)
  }

  found
}
