// The same neuron gets the same answers, however its lines are ordered.
import neuromatch { Example, Node, Position, Settings, Shape, Tree, score }
import vectors { vec3 }
import ../support/synthetic { twig }

const origin = vec3(0.0, 0.0, 0.0)

fn node(id: Int, x: F64, y: F64, z: F64, parent: Int?) -> Node {
  Node { id, position: vec3(x, y, z), parent }
}

fn trunk() -> List<Node> { twig(origin, vec3(100.0, 0.0, 0.0)) }

// Runs along the trunk, with a tooth on each inner node. Each tooth is listed after its node, and
// the back's identifiers are those under 1,000.
fn comb(gap: F64, tooth: F64, edges_per_tooth: Int = 1) -> List<Node> {
  count = (100.0 / gap).to_int() else panic("expected a gap that divides the trunk")
  var nodes = List<Node>()
  for at in 0..=count {
    x = F64(at) * gap
    nodes.push(node(at, x, 0.0, 0.0, Size.of(at - 1)))
    if at == 0 or at == count { continue }
    for k in 1..=edges_per_tooth {
      y = tooth * F64(k) / F64(edges_per_tooth)
      nodes.push(node(1_000 * k + at, x, y, 0.0, 1_000 * (k - 1) + at))
    }
  }

  nodes
}

// All that the package says of one neuron against another.
data Answers {
  score: F64,
  score_back: F64,
  has_home: Bool,
  unmatched: List<(List<Int>, Int)>,  // each branch, and its node to look at
}

fn answers(nodes: [Node], reference: [Node], settings: Settings = Settings {}) -> Answers {
  (one, other) = (Shape(Tree(nodes), settings), Shape(Tree(reference), settings))
  Answers {
    score: score(one, other),
    score_back: score(other, one),
    has_home: neuromatch.find_homes(one, [Example { cell_type: "", shape: other }]).size == 1,
    unmatched: neuromatch.find_unmatched_branches(one, other)
      .map(branch => (branch.nodes, branch.look_at)),
  }
}

fn expect_the_same(found: Answers, given: Answers) {
  expect found.score.is_near(given.score, 1e-5)
  expect found.score_back.is_near(given.score_back, 1e-5)
  expect found.has_home == given.has_home
  expect found.unmatched == given.unmatched
}

test "a root with three children gets the same answers in all 24 orders of its lines" {
  nodes = [
    node(1, 50.0, 0.0, 0.0, none),
    node(2, 51.0, 0.0, 0.0, 1),
    node(3, 50.0, 3.0, 0.0, 1),
    node(4, 50.0, 0.0, 0.9, 1),
  ]

  var left = copy nodes[..]
  reordered = [left.remove(each(0..4)), left.remove(each(0..3)), left.remove(each(0..2)), left[0]]
  expect_the_same(answers(reordered, trunk()), answers(nodes, trunk()))
}

test "a comb gets the same answers whether its back is listed first or each tooth follows its node" {
  nodes = comb(0.25, 1.0)
  expect_the_same(answers(nodes.sorted_by(given => given.id), trunk()), answers(nodes, trunk()))
}
