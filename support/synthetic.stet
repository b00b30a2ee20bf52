// Made-up neurons for the tests and the benchmark. Lengths are in micrometers, and every node comes
// after its parent.
import random { Rng }
import vectors { vec3 }
import ../tree { Node, Position }

// Grows a trunk from the soma, and then twigs from nodes chosen at random. Nodes are `step` apart.
pub fn grow(seed: Int, soma: Position, node_count: Size, step: F64 = 0.6) -> List<Node> {
  var rng = random.new(seed)
  var nodes: List<Node> = [Node { id: scrambled_id(0), position: soma }]
  while nodes.size < node_count {
    var from = nodes[rng.below(nodes.size)], heading = any_direction(edit rng)
    twig_length = if nodes.size == 1 { min(node_count / 8, 250) } else { rng.between(3, 30) }
    for _ in 0..min(max(twig_length, 1), node_count - nodes.size) {
      heading = (heading + any_direction(edit rng) * 0.25).normalize_or_zero()
      id = scrambled_id(nodes.size)
      from = Node { id, position: from.position + heading * step, parent: from.id }
      nodes.push(from)
    }
  }

  nodes
}

// No identifier is its node's index, so code that confused the two wouldn't pass.
fn scrambled_id(index: Int) -> Int { 10_000_000 + (index * 7_919 + 13) % 9_999_991 }

pub fn any_direction(edit rng: Rng) -> Position {
  vec3(rng.normal(), rng.normal(), rng.normal()).normalize_or_zero()
}

// Returns a straight twig of one edge, with the identifiers `id` and `id + 1`.
pub fn twig(start: Position, end: Position, id: Int = 1) -> List<Node> {
  [Node { id, position: start }, Node { id: id + 1, position: end, parent: id }]
}

// Returns places along a coil with a radius of 180, so that a million of them aren't too wide.
pub fn coil(count: Size, places_per_radian: F64) -> List<Position> {
  List.filled_by(count, at => {
    turn = F64(at) / places_per_radian
    vec3(300.0 + 180.0 * turn.cos(), 180.0 * turn.sin(), turn)
  })
}

// Returns a fragment: the node at an index and what grows from it, less some subtrees.
pub fn cut_out(nodes: [Node], seed: Int, start: Size, loss_per_node: F64) -> List<Node> {
  var rng = random.new(seed), kept = Set.of([nodes[start].id])
  var piece: List<Node> = [Node { ..nodes[start], parent: none }]
  for node in nodes[start + 1..] {
    if node.parent is some(parent) and kept.has(parent) and not rng.chance(loss_per_node) {
      kept.add(node.id)
      piece.push(node)
    }
  }

  piece
}

// Returns another neuron of the same type: one that's bent smoothly by up to `amount` on each axis.
pub fn vary(nodes: [Node], seed: Int, amount: F64) -> List<Node> {
  var rng = random.new(seed)
  phase = vec3(rng.float(), rng.float(), rng.float()) * 6.0
  moved(
    nodes,
    at => at + (vec3(at.y, at.z, at.x) / 15.0 + phase).map(angle => angle.sin()) * amount,
  )
}

// Adds a straight hair, up to `length` long, to each node with some chance.
pub fn bristling(nodes: [Node], seed: Int, chance: F64, length: F64) -> List<Node> {
  var rng = random.new(seed), all = copy nodes
  for node in nodes {
    if not rng.chance(chance) { continue }
    position = node.position + any_direction(edit rng) * (length * rng.float())
    all.push(Node { id: -1 - node.id, position, parent: node.id })
  }

  all
}

pub fn moved(nodes: [Node], place: fn(Position) -> Position) -> List<Node> {
  nodes.map(node => Node { ..node, position: place(node.position) })
}

// Returns the mirror image in a plane that's square to the x axis, without using `mirrored`.
pub fn across(nodes: [Node], plane_x: F64 = 0.0) -> List<Node> {
  moved(nodes, at => vec3(2.0 * plane_x - at.x, at.y, at.z))
}

// Returns the traced length.
pub fn cable_of(nodes: [Node]) -> F64 {
  positions = Map.of(nodes, node => (node.id, node.position))
  nodes.sum(node => (node.position - positions[node.parent else node.id]).length())
}

// Returns a twig that's only just long enough to get a firm point. Its mirror image in the plane
// x = 200.25 is rounded to one that isn't.
pub fn speck() -> List<Node> { twig(vec3(0.4, 0.0, 0.0), vec3(1.3953 + 1e-15, 0.0, 0.0)) }
