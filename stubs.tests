import random
import vectors { vec3 }
import ./support/plain_stubs
import ./support/synthetic { grow, twig }
import ./tree { Node }

const origin = vec3(0.0, 0.0, 0.0)

fn node(id: Int, x: F64, y: F64, z: F64, parent: Int?) -> Node {
  Node { id, position: vec3(x, y, z), parent }
}

fn trunk() -> List<Node> {
  [
    node(1, 0.0, 0.0, 0.0, none),
    node(2, 30.0, 0.0, 0.0, 1),
    node(3, 60.0, 0.0, 0.0, 2),
    node(4, 100.0, 0.0, 0.0, 3),
  ]
}

fn stubs_of(nodes: [Node], stub_length: StubLength) -> List<List<Int>> {
  traced = Tree(nodes)
  is_stub = find(traced, stub_length)
  List
    .filled_by(is_stub.size, branch => Size(branch))
    .filter(branch => is_stub[branch])
    .map(branch => traced.branch_ids(branch))
}

test "a stub has less cable than the stub length, however near its tip is to its fork" {
  bent = trunk() + [node(5, 30.0, 3.0, 0.0, 2), node(6, 30.0, 3.0, 3.0, 5)]
  expect stubs_of(bent, each(0.0, 5.0, 6.0)).is_empty()
  expect stubs_of(bent, 6.5) == [[2, 5, 6]]
}

test "a branch doesn't become a stub because those beyond it are" {
  tuft = [node(5, 30.0, 3.0, 0.0, 2), node(6, 30.0, 3.0, 2.0, 5), node(7, 30.0, 3.0, -2.0, 5)]
  expect stubs_of(trunk() + tuft, 5.0) == [[5, 6], [5, 7]]
}

test "a root is a fork only if it has two children" {
  lone = twig(origin, vec3(3.0, 0.0, 0.0))
  expect stubs_of(lone, 5.0).is_empty()
  expect stubs_of(lone + [node(3, 0.0, 9.0, 0.0, 1)], 5.0) == [[1, 2]]
}

test "a branch with no cable is a stub at any stub length but 0" {
  repeated = trunk() + [node(5, 30.0, 0.0, 0.0, 2)]
  expect stubs_of(repeated, 0.0).is_empty() and stubs_of(repeated, 5e-324) == [[2, 5]]
}

test "the stubs are the plain version's, whatever order the nodes come in" (seed: u16, length: u8) {
  var nodes = grow(seed, origin, 300), rng = random.new(seed)
  rng.shuffle(edit nodes)

  // No branch's cable is right on one of these, where rounding would decide.
  stub_length = F64(length % 30) * 0.6 + 0.3
  found = stubs_of(nodes, stub_length).flat_map(ids => copy ids[1..])
  expect found.sorted() == plain_stubs.ids(nodes, stub_length).keys().sorted()
}

test "a stub length is finite, and isn't negative" {
  expect StubLength.of(each(-1.0, -5e-324, F64.infinity(), F64.nan())) is none
  expect StubLength.of(0.0) == 0.0
}
