// Small tracings for the tests, whose answers can be worked out by hand.
import vectors { vec3 }
import ./synthetic { twig }
import ../neuromatch { Node, Plane, Position, Settings, Shape, StubLength, Tree, score }

pub const origin = vec3(0.0, 0.0, 0.0)

// The plane x = 0.
pub const midline = Plane { point: origin }

pub fn node(id: Int, x: F64, y: F64, z: F64, parent: Int?) -> Node {
  Node { id, position: vec3(x, y, z), parent }
}

// Makes each node the child of the one before. The identifiers count up from the root's.
pub fn chain(positions: [Position], root_id: Int = 0) -> List<Node> {
  List.filled_by(positions.size, at => Node {
    id: root_id + at,
    position: positions[at],
    parent: if at == 0 { none } else { root_id + at - 1 },
  })
}

pub fn shape(nodes: [Node], stub_length: StubLength = 0.0) -> Shape {
  Shape(Tree(nodes), Settings { stub_length })
}

// Gives a tracing's score against a reference, to two places.
pub fn rounded_score(nodes: [Node], reference: [Node], stub_length: StubLength = 0.0) -> Text {
  score(shape(nodes, stub_length), shape(reference, stub_length)).to_fixed(2)
}

// Gives the identifiers of each branch that's reported against a reference.
pub fn unmatched_ids(
  nodes: [Node],
  reference: [Node],
  stub_length: StubLength = 0.0,
) -> List<List<Int>> {
  neuromatch.find_unmatched_branches(shape(nodes, stub_length), shape(reference, stub_length))
    .map(branch => branch.nodes)
}

// One edge along the x axis, 100 long, from node 1 to node 2.
pub fn trunk() -> List<Node> { twig(origin, vec3(100.0, 0.0, 0.0)) }

// Runs along the trunk, with a straight tooth on each inner node. The back is listed first, and its
// identifiers count up from 0. A tooth's are 1,000 more than their parents'.
pub fn comb(
  tooth_length: F64,
  gap: F64 = 10.0,
  edges_per_tooth: Int = 1,
  toward: Position = vec3(0.0, 1.0, 0.0),
) -> List<Node> {
  count = (100.0 / gap).to_int() else panic("expected a gap that divides the trunk")
  back = chain(List.filled_by(count + 1, at => vec3(F64(at) * gap, 0.0, 0.0)))
  var nodes = copy back
  for base in back[1..count] {
    for k in 1..=edges_per_tooth {
      position = base.position + toward * (tooth_length * F64(k) / F64(edges_per_tooth))
      nodes.push(Node { id: 1_000 * k + base.id, position, parent: 1_000 * (k - 1) + base.id })
    }
  }

  nodes
}

// Gives the identifiers of the teeth of `comb` with its usual gap, as they'd be reported.
pub fn nine_teeth(edges_per_tooth: Size = 1) -> List<List<Int>> {
  List.filled_by(9, at => List.filled_by(edges_per_tooth + 1, k => 1_000 * k + at + 1))
}

// A straight neuron that's parallel to the trunk. Two of one length that are 1, 2, 3, 4 or 5 apart
// score 0.98, 0.92, 0.83, 0.71 or 0.56.
pub fn rail(height: F64, length: F64 = 100.0) -> Shape {
  shape(twig(vec3(0.0, height, 0.0), vec3(length, height, 0.0)))
}

pub fn short_rail(height: F64) -> Shape { rail(height, 4.0) }
