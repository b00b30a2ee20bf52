import random
import vectors { vec3 }
import ./support/handmade { chain, node, origin, rounded_score, shape, trunk, unmatched_ids }
import ./support/plain
import ./support/plain_sampling
import ./support/plain_stubs
import ./support/plain_unmatched { Report }
import ./support/synthetic { bristling, grow, twig }

test "a tracing that runs on past the real tip is reported, though most of its branch matches" {
  overrun = each(9.0, 10.0)
  traced = shape([
    node(1, 0.0, 0.0, 0.0, none),
    node(2, 100.0, 0.0, 0.0, 1),
    node(3, 100.0, 2.0, 0.0, 2),
    node(4, 100.0, overrun, 0.0, 3),
  ])
  found = find_unmatched_branches(traced, shape(trunk()))
  expect found.map(branch => branch.look_at) == if overrun < 10.0 { [] } else { [3] }
}

test "short kinks in a long branch don't add up to a report" {
  nodes =
    chain(List.filled_by(20, at => vec3(F64((at + 1) / 2) * 10.0, F64(at / 2 % 2) * 3.0, 0.0)))
  expect find_unmatched_branches(shape(nodes), shape(trunk())).is_empty()
}

test "of two stretches that are equally long, look_at is in the first" {
  traced = shape([
    node(1, 0.0, 0.0, 0.0, none),
    node(2, 0.0, 3.0, 0.0, 1),
    node(3, 2.0, 3.0, 0.0, 2),
    node(4, 2.0, 6.0 + each(0.0, 1.0), 0.0, 3),
  ])

  [branch] = find_unmatched_branches(traced, shape(trunk())) else panic("expected one branch")
  expect branch.look_at == if branch.unmatched_cable == 6.0 { 2 } else { 4 }
}

// The neuron joins two tracts with false cable, whose middle node has a hair for each height given.
fn false_join(length: F64, hairs: [F64], stub_length: StubLength) -> List<UnmatchedBranch> {
  reference =
    twig(origin, vec3(50.0, 0.0, 0.0)) + twig(vec3(50.0, length, 0.0), vec3(100.0, length, 0.0), 3)
  var nodes: List<Node> = [
    node(1, 0.0, 0.0, 0.0, none),
    node(2, 50.0, 0.0, 0.0, 1),
    node(3, 50.0, length / 2.0, 0.0, 2),
    node(4, 50.0, length, 0.0, 3),
    node(5, 100.0, length, 0.0, 4),
  ]

  for at, height in hairs { nodes.push(node(6 + at, 50.0, length / 2.0, height, 3)) }
  find_unmatched_branches(shape(nodes, stub_length), shape(reference, stub_length))
}

test "a stub doesn't hide a false join that's as long as the reach" {
  expect false_join(16.0, [2.0], 5.0) == [
    UnmatchedBranch { nodes: [1, 2, 3], look_at: 3, cable: 58.0, unmatched_cable: 8.0 },
    UnmatchedBranch { nodes: [3, 4, 5], look_at: 4, cable: 58.0, unmatched_cable: 8.0 },
  ]

  expect false_join(16.0, [2.0], 0.0).map(branch => branch.nodes) == [[3, 6]]
  expect false_join(8.0, [2.0], 5.0).is_empty()
}

test "a fork with two onward branches that aren't stubs still ends a stretch" {
  (side, expected) = each((4.0, 2), (5.0, 1))
  found = false_join(16.0, [side, -1.0], 5.0)
  expect found.size == expected and (side < 5.0 or found[0].nodes == [3, 6])
}

test "a branch that's reported for its part of a long stretch has its node to look at in that part" {
  nodes = [
    node(1, 0.0, 0.0, 6.0, none),
    node(2, 0.0, 0.0, 0.0, 1),
    node(3, 100.0, 0.0, 0.0, 2),
    node(4, 100.0, 3.0, 0.0, 3),
    node(5, 100.0, 10.0, 0.0, 4),
    node(6, 100.0, 3.0, 1.0, 4),
  ]

  found = find_unmatched_branches(shape(nodes, 5.0), shape(trunk(), 5.0))
  expect found.map(branch => (branch.nodes[0], branch.look_at)) == [(1, 4), (4, 5)]
}

// The trunk runs on for 12 at a right angle, with node 3 part of the way along.
fn overrun_through(y: F64) -> List<Node> {
  trunk() + [node(3, 100.0, y, 0.0, 2), node(4, 100.0, 12.0, 0.0, 3)]
}

test "a twig's end that a hair makes a stub of is no part of a stretch" {
  bare = overrun_through(9.0)
  expect rounded_score(bare, trunk(), 5.0) == "0.89"
  expect unmatched_ids(bare, trunk(), 5.0) == [[1, 2, 3, 4]]

  near_the_tip = bare + [node(5, 100.0, 9.0, 1.0, 3)]
  expect rounded_score(near_the_tip, trunk(), 5.0) == "0.92"
  expect unmatched_ids(near_the_tip, trunk(), 5.0).is_empty()

  halfway = overrun_through(6.0) + [node(5, 100.0, 6.0, 1.0, 3)]
  expect rounded_score(halfway, trunk(), 5.0) == "0.89"
  expect unmatched_ids(halfway, trunk(), 5.0) == [[1, 2, 3], [3, 4]]
}

// The edge to node 4 doubles back, and gets no point. Its cable goes to the unmatched point before
// it, but without the stub it would go to the matched one after it.
test "a stretch is reported even if it would be under the reach without the stub at its end" {
  bare = trunk()
    + [node(3, 100.0, 9.6, 0.0, 2), node(4, 100.0, 9.11, 0.0, 3), node(5, 200.0, 9.11, 0.0, 4)]
  reference = trunk() + twig(vec3(100.0, 9.11, 0.0), vec3(200.0, 9.11, 0.0), 3)
  expect unmatched_ids(bare, reference, 5.0).is_empty()
  expect unmatched_ids(bare + [node(6, 100.0, 9.11, 1.0, 4)], reference, 5.0) == [[1, 2, 3, 4]]
}

// Returns a winding tracing with a few forks, and a reference that lacks parts of it.
fn any_with_mistakes(seed: u16) -> (List<Node>, List<Node>) {
  var rng = random.new(seed)
  nodes = grow(seed, origin, 200, step: [0.2, 0.6, 1.3][seed % 3])
  var reference = twig(vec3(0.0, 0.0, 900.0), vec3(2.0, 0.0, 900.0)), is_traced = rng.chance(0.5)
  for given in nodes {
    if rng.chance(0.07) { is_traced = not is_traced }
    reference.push(Node { ..given, parent: if is_traced { given.parent } else { none } })
  }

  (nodes, reference)
}

test "stubs hide no stretch that the tracing would have without them" (seed: u16, length: u8) {
  (bare, reference) = any_with_mistakes(seed)
  var nodes = bristling(bare, seed, [0.05, 0.3][length % 2], 2.0), rng = random.new(seed)
  rng.shuffle(edit nodes)
  settings = Settings { reach: 1.0 + F64(length % 3), stub_length: 2.1 }
  target = Shape(Tree(reference), settings)
  reports = find_unmatched_branches(Shape(Tree(nodes), settings), target)
  reported = Set.of(reports.flat_map(branch => copy branch.nodes[1..]))

  // Each point of a long stretch has to be on a branch that's reported.
  rest = Tree(plain_stubs.without(nodes, settings.stub_length))
  (points, targets) = (plain_sampling.resample(rest, 1.0, 9_999), target.points())
  is_unmatched = points.map(point => {
    point.is_firm and plain.similarity(point, targets, settings.reach) < 0.2999
  })

  var stretch = List<Point>()
  for at, point in points {
    if not is_unmatched[at] or stretch.last()?.branch != point.branch { stretch.clear() }
    if is_unmatched[at] { stretch.push(point) }
    if stretch.sum(part => part.cable) >= settings.reach {
      expect stretch.all(part => reported.has(rest.nodes[part.node].id))
    }
  }
}

test "with stubs, the unmatched branches are the plain version's" (seed: u16, length: u8) {
  (bare, reference) = any_with_mistakes(seed)
  var nodes = bristling(bare, seed, [0.05, 0.3][length % 2], 2.0), rng = random.new(seed)
  rng.shuffle(edit nodes)
  settings = Settings { reach: 1.0 + F64(length % 3), stub_length: F64(length % 7) * 0.37 }
  (traced, target) = (Shape(Tree(nodes), settings), Shape(Tree(reference), settings))
  (points, targets) = (traced.points(), target.points())
  similarities = points.map(point => plain.similarity(point, targets, settings.reach))

  // A point that's within rounding of the threshold may fall on either side.
  var min_score = 0.3
  while similarities.any(similarity => similarity.is_near(min_score, 1e-4)) { min_score += 1e-3 }

  found = find_unmatched_branches(traced, target, min_score).map(branch => Report {
    nodes: branch.nodes,
    look_at: branch.look_at,
    cable: branch.cable,
    unmatched_cable: branch.unmatched_cable,
  })

  is_matched = similarities.map(similarity => similarity >= min_score)
  on_stubs = plain_stubs.ids(nodes, settings.stub_length)
  expect found == plain_unmatched.reports(nodes, points, is_matched, settings.reach, on_stubs)
}
