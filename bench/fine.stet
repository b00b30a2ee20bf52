// Times made-up twins whose nodes are closer and closer together, along the same cable.
import neuromatch { Node, Plane, Shape, Tree }
import parallel
import vectors { vec3 }
import ../support/brain

const per_side = 300
const midline = Plane { point: vec3(0.0, 0.0, 0.0) }

// Divides each edge into equal parts. A node's identifier is its index plus 1.
fn divided(nodes: [Node], parts: Int) -> Tree {
  var fine: List<Node> = [Node { ..nodes[0], id: parts }]
  for node in nodes {
    parent = node.parent else continue
    for k in 1..=parts {
      id = (node.id - 1) * parts + k
      position = nodes[parent - 1].position.mix(node.position, F64(k) / F64(parts))
      fine.push(Node { id, position, parent: if k == 1 { parent * parts } else { id - 1 } })
    }
  }

  Tree(fine)
}

fn main() {
  for parts in [1, 2, 3, 6, 12] {
    left_trees = parallel.filled_by(per_side, at => divided(brain.left_neuron(at), parts))
    right_trees = parallel.filled_by(per_side, at => divided(brain.right_neuron(at), parts))

    start = Clock.monotonic()
    left = parallel.map(left_trees, traced => Shape(traced))
    right = parallel.map(right_trees, traced => Shape(traced))
    made = Clock.monotonic()
    pairs = neuromatch.find_mirror_partners(left, right, midline)
    paired = Clock.monotonic()

    Console.print("nodes {(0.6 / F64(parts)).to_fixed(2)} apart:")
    Console.print(
      "  shapes, with {right.sum(shape => shape.points().size)} points a side: {made - start}"
    )
    Console.print("  {pairs.size} pairs: {paired - made}")
  }
}
