// A *stub* is a branch from a fork to a tip that has less cable than the stub length.
import ./tree { Tree }

// A distance, in the same unit as the tracing. At 0 there are no stubs.
pub type StubLength = F64 where it.is_finite() and it >= 0.0

// Says of each branch whether it runs from a fork to a tip with less cable than the stub length.
pub fn find(traced: Tree, stub_length: StubLength) -> List<Bool> {
  if stub_length == 0.0 { return List.filled(traced.branches.size, false) }

  child_counts = tree.count_children(traced.parents)
  traced.branches.map(path => {
    child_counts[path[0]] > 1
      and child_counts[path[path.size - 1]] == 0
      and cable_of(traced, path) < stub_length
  })
}

fn cable_of(traced: Tree, path: [Size]) -> F64 {
  var cable = 0.0
  for k in 1..path.size {
    cable += (traced.nodes[path[k]].position - traced.nodes[path[k - 1]].position).length()
  }

  cable
}
