// The plain version of finding stubs, for the tests. It goes by the nodes, and shares no code with
// the one that it checks.
import ../tree { Node }

// Returns the identifiers of the nodes that are on stubs, other than the forks that they start at.
pub fn ids(nodes: [Node], stub_length: F64) -> Set<Int> {
  by_id = Map.of(nodes, node => (node.id, node))
  var child_counts = Map<Int, Int>()
  for node in nodes {
    if node.parent is some(parent) { child_counts.increment(parent) }
  }

  var found = Set<Int>()
  for tip in nodes {
    if child_counts.has(tip.id) { continue }
    var node = tip, passed = List<Int>(), cable = 0.0
    while node.parent is some(parent) {
      passed.push(node.id)
      cable += (node.position - by_id[parent].position).length()
      if child_counts[parent] >= 2 {
        if cable < stub_length * (1.0 - 1e-7) { found.extend(passed) }
        break
      }

      node = by_id[parent]
    }
  }

  found
}

// Returns the tracing as it would be if its stubs had never been traced.
pub fn without(nodes: [Node], stub_length: F64) -> List<Node> {
  on_stubs = ids(nodes, stub_length)
  nodes.filter(node => not on_stubs.has(node.id))
}
