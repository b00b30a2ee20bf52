import random
import ./support/handmade {
  comb, nine_teeth, node, origin, rounded_score, shape, trunk, unmatched_ids,
}
import ./support/plain
import ./support/plain_unmatched { Report }
import ./support/synthetic { cut_out, grow, vary }

test "stray branches are named by their own identifiers, with the worst first" {
  traced = shape([
    node(61, 70.0, -4.0, 0.0, 8),
    node(5, 40.0, 20.0, 0.0, 77),
    node(900, 0.0, 0.0, 0.0, none),
    node(77, 40.0, 10.0, 0.0, 12),
    node(12, 40.0, 0.0, 0.0, 900),
    node(8, 70.0, 0.0, 0.0, 12),
    node(3, 100.0, 0.0, 0.0, 8),
  ])

  expect find_unmatched_branches(traced, shape(trunk())) == [
    UnmatchedBranch { nodes: [12, 77, 5], look_at: 77, cable: 20.0, unmatched_cable: 20.0 },
    UnmatchedBranch { nodes: [8, 61], look_at: 61, cable: 4.0, unmatched_cable: 4.0 },
  ]

  expect find_unmatched_branches(shape(trunk()), traced).is_empty()
  expect find_unmatched_branches(traced, shape(trunk()), 0.0).is_empty()
}

test "a short branch is reported once half of it is unmatched" {
  turn = each(3.0, 4.0)
  traced =
    shape([node(1, 0.0, 0.0, 0.0, none), node(2, 4.0, 0.0, 0.0, 1), node(3, 4.0, turn, 0.0, 2)])
  expect find_unmatched_branches(traced, shape(trunk())).size == if turn < 4.0 { 0 } else { 1 }
}

test "mixed settings are refused" {
  other = Shape(Tree(trunk()), Settings { reach: 5.0 })
  expect find_unmatched_branches(shape(trunk()), other) fails MixedSettings {}
}

test "no branch of a piece that's cut from a neuron is blamed" (seed: u16, start: u8) {
  whole = grow(seed, origin, 250)
  piece = shape(cut_out(whole, seed, start % 30, 0.02)) catch ShapeError.too_short { return }
  expect find_unmatched_branches(piece, shape(whole), 1.0).is_empty()
}

test "a reported branch is a path in the tracing, whatever order its nodes came in" (seed: u16) {
  var nodes = grow(seed, origin, 200), rng = random.new(seed)
  reference = shape(vary(nodes[..20], seed, 2.0))
  rng.shuffle(edit nodes)

  parents = Map.of(nodes, given => (given.id, given.parent else -1))
  found = find_unmatched_branches(shape(nodes), reference)
  expect not found.is_empty()
  for branch in found {
    for k in 1..branch.nodes.size { expect parents[branch.nodes[k]] == branch.nodes[k - 1] }
    expect branch.nodes[1..].has(branch.look_at)
  }
}

test "the branches are the plain version's" (seed: u16, bend: u8, least: u8) {
  var nodes = grow(seed, origin, 150, step: [0.3, 0.6, 2.5][seed % 3]), rng = random.new(seed)
  reference = shape(vary(nodes[..40 + Int(bend % 111)], seed, F64(bend % 7)))
  rng.shuffle(edit nodes)
  traced = shape(nodes)
  (points, targets) = (traced.points(), reference.points())
  similarities = points.map(point => plain.similarity(point, targets, 10.0))

  // A point that's within rounding of the threshold may fall on either side.
  var min_score = 0.05 + F64(least % 9) / 10.0
  while similarities.any(similarity => similarity.is_near(min_score, 1e-5)) { min_score += 1e-4 }

  found = find_unmatched_branches(traced, reference, min_score).map(branch => Report {
    nodes: branch.nodes,
    look_at: branch.look_at,
    cable: branch.cable,
    unmatched_cable: branch.unmatched_cable,
  })

  is_matched = similarities.map(similarity => similarity >= min_score)
  expect found == plain_unmatched.reports(nodes, points, is_matched, 10.0, Set())
}

test "a short twig that's traced with more nodes isn't an exact twin" {
  (fine, coarse) = (comb(1.0, edges_per_tooth: 2), comb(1.0))
  expect rounded_score(fine, coarse) == "0.97" and unmatched_ids(fine, coarse) == nine_teeth(2)
  expect rounded_score(coarse, fine) == "1.00" and unmatched_ids(coarse, fine).is_empty()
}

test "a soma that's written as three nodes is two twigs, unless they're stubs" {
  nodes = read_swc("1 1 0 0 0 4 -1\n2 1 0 -4 0 4 1\n3 1 0 4 0 4 1\n4 3 100 0 0 1 1\n").nodes
  expect rounded_score(nodes, trunk()) == "0.93"
  expect unmatched_ids(nodes, trunk()) == [[1, 2], [1, 3]]
  expect rounded_score(nodes, trunk(), 5.0) == "1.00"
  expect unmatched_ids(nodes, trunk(), 5.0).is_empty()
}
