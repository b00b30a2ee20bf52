// The same neuron gets the same answers, however its lines are ordered and wherever it is, and it
// matches its exact twin.
import neuromatch { Example, Node, Plane, Position, Settings, Shape, Tree, score }
import random { Rng }
import vectors { vec3 }
import ../support/handmade { chain, comb, node, origin, shape, trunk }
import ../support/synthetic { any_direction, moved, twig }

// Returns a small, bushy tracing of one component or a few. Half of them are on voxels, where
// lengths tie with each other and with the settings, and where the cable often doubles back
// exactly.
fn any_tracing(edit rng: Rng, spacing: F64) -> List<Node> {
  step = [0.1, 0.25, 0.5, 0.5, 1.0, 1.0, 2.0, 5.0][rng.below(8)] * spacing
  is_on_voxels = rng.chance(0.5)
  size = rng.between(2, 60)

  // The first edge keeps it from being a speck.
  var nodes = twig(origin, vec3(F64(rng.between(2, 4)) * spacing, 0.0, 0.0), 0)
  while nodes.size < size {
    var from = nodes[if rng.chance(0.3) { 0 } else { rng.below(nodes.size) }]
    if rng.chance(0.1) {
      from = Node { id: nodes.size, position: from.position + vec3(0.0, step, 0.0) }
      nodes.push(from)
    }

    var move = origin
    for k in 0..rng.between(1, 12) {
      if k == 0 or rng.chance(0.4) {
        move = if is_on_voxels { any_neighbor(edit rng) } else { any_direction(edit rng) }
      }

      length = if is_on_voxels { step } else { step * (0.5 + rng.float()) }
      from = Node { id: nodes.size, position: from.position + move * length, parent: from.id }
      nodes.push(from)
    }
  }

  nodes
}

fn any_neighbor(edit rng: Rng) -> Position {
  var move = [0.0; 3]
  for _ in 0..[1, 1, 1, 2, 3][rng.below(5)] { move[rng.below(3)] = [-1.0, 1.0][rng.below(2)] }
  vec3(move[0], move[1], move[2])
}

fn any_settings(edit rng: Rng) -> Settings {
  spacing = [1.0, 1.0, 5.0][rng.below(3)]
  Settings {
    spacing,
    reach: [2.0, 4.0, 10.0][rng.below(3)] * spacing,
    stub_length: [0.0, 0.0, 0.5, 1.0, 2.0][rng.below(5)] * spacing,
  }
}

// All that the package says of one neuron against another.
data Answers {
  score: F64,
  score_back: F64,
  has_home: Bool,
  unmatched: List<(List<Int>, Int)>,  // each branch, and its node to look at
}

fn answers(nodes: [Node], reference: [Node], settings: Settings = Settings {}) -> Answers {
  (one, other) = (Shape(Tree(nodes), settings), Shape(Tree(reference), settings))
  Answers {
    score: score(one, other),
    score_back: score(other, one),
    has_home: neuromatch.find_homes(one, [Example { cell_type: "", shape: other }]).size == 1,
    unmatched: neuromatch.find_unmatched_branches(one, other)
      .map(branch => (branch.nodes, branch.look_at)),
  }
}

fn expect_the_same(found: Answers, given: Answers) {
  expect found.score.is_near(given.score, 1e-5)
  expect found.score_back.is_near(given.score_back, 1e-5)
  expect found.has_home == given.has_home
  expect found.unmatched == given.unmatched
}

test "a root with three children gets the same answers in all 24 orders of its lines" {
  nodes = [
    node(1, 50.0, 0.0, 0.0, none),
    node(2, 51.0, 0.0, 0.0, 1),
    node(3, 50.0, 3.0, 0.0, 1),
    node(4, 50.0, 0.0, 0.9, 1),
  ]

  var left = copy nodes[..]
  reordered = [left.remove(each(0..4)), left.remove(each(0..3)), left.remove(each(0..2)), left[0]]
  expect_the_same(answers(reordered, trunk()), answers(nodes, trunk()))
}

test "a comb gets the same answers whether its back is listed first or each tooth follows its node" {
  nodes = comb(1.0, gap: 0.25)
  interleaved = nodes.sorted_by(given => given.position.x)
  expect_the_same(answers(nodes, trunk()), answers(interleaved, trunk()))
}

test "any tracing gets the same answers with its lines in any order" (seed: u16) {
  var rng = random.new(seed)
  for _ in 0..10 {
    settings = any_settings(edit rng)
    var nodes = any_tracing(edit rng, settings.spacing)
    var reference = any_tracing(edit rng, settings.spacing)
    given = answers(nodes, reference, settings)
    rng.shuffle(edit nodes)
    rng.shuffle(edit reference)
    expect_the_same(answers(nodes, reference, settings), given)
  }
}

// Rounding may reorder branches that have the same unmatched cable, so they're sorted here.
fn answers_at(offset: Position, nodes: [Node], reference: [Node], settings: Settings) -> Answers {
  var found =
    answers(moved(nodes, at => at + offset), moved(reference, at => at + offset), settings)
  found.unmatched.sort()
  found
}

test "a comb gets the same answers wherever it's moved with the trunk" {
  (tooth_length, edges_per_tooth, spacing) = each((0.9, 3, 1.0), (4.0, 2, 5.0))
  nodes = comb(tooth_length, gap: 1.0, edges_per_tooth: edges_per_tooth)
  offset = each(vec3(0.0, 0.5, 0.5), vec3(0.0, 2.0, 2.0), origin + 1_000.3)
  settings = Settings { spacing }
  given = answers_at(origin, nodes, trunk(), settings)
  expect_the_same(answers_at(offset, nodes, trunk(), settings), given)
  expect given.score < 0.7 and given.unmatched.size == 99

  var piece = nodes.filter(kept => 20.0 < kept.position.x < 60.0 or kept.id == 20 or kept.id == 60)
  piece[0].parent = none
  for place in [origin, offset] {
    expect answers_at(place, piece, nodes, settings).score == 1.0
  }
}

test "a length that's right on a limit reaches it, wherever it's moved" {
  offset = vec3(25.37, 25.37, 25.37) * F64(each(0..40))
  teeth = answers_at(offset, comb(5.0), trunk(), Settings { stub_length: 5.0 })
  expect teeth.unmatched.size == 9

  overrun = trunk() + [node(3, 100.0, 10.0, 0.0, 2)]
  expect answers_at(offset, overrun, trunk(), Settings {}).unmatched == [([1, 2, 3], 3)]

  half = twig(origin, vec3(4.0, 0.0, 0.0)) + [node(3, 4.0, 4.0, 0.0, 2)]
  expect answers_at(offset, half, trunk(), Settings {}).unmatched == [([1, 2, 3], 3)]

  tied = twig(origin, vec3(0.0, 3.0, 0.0)) + [node(3, 2.0, 3.0, 0.0, 2), node(4, 2.0, 3.0, 3.0, 3)]
  expect answers_at(offset, tied, trunk(), Settings {}).unmatched == [([1, 2, 3, 4], 2)]
}

test "a piece that has exactly the least share blocks a partner, wherever they're moved" {
  offset = vec3(25.37, 25.37, 25.37) * F64(each(0..40))
  [whole, piece] = [trunk(), twig(origin, vec3(10.0, 0.0, 0.0))].map(nodes => {
    shape(moved(nodes, at => at + offset))
  }) else panic("expected two shapes")

  expect neuromatch.find_partners([whole], [whole, piece]).is_empty()
}

test "any two tracings get the same answers wherever they're moved together" (seed: u16) {
  var rng = random.new(seed)
  for _ in 0..10 {
    settings = any_settings(edit rng)
    nodes = any_tracing(edit rng, settings.spacing)
    reference = any_tracing(edit rng, settings.spacing)
    offset = any_direction(edit rng) * [0.5, 30.0, 1_000.0, 1e6][rng.below(4)]
    expect_the_same(
      answers_at(offset, nodes, reference, settings),
      answers_at(origin, nodes, reference, settings),
    )
  }
}

fn expect_a_match(one: Shape, other: Shape) {
  expect score(one, other) >= 0.99 and score(other, one) >= 0.99
  expect neuromatch.find_unmatched_branches(one, other) == []
  expect neuromatch.find_unmatched_branches(other, one) == []
}

fn expect_twins(left: [Node], right: [Node], midline: Plane, settings: Settings = Settings {}) {
  (one, other) = (Shape(Tree(left), settings), Shape(Tree(right), settings))
  expect_a_match(one.mirrored(midline), other)
  expect_a_match(other.mirrored(midline), one)
}

// Returns the mirror image, with its coordinates rounded to a thousandth of a spacing.
fn rounded_twin(nodes: [Node], midline: Plane, spacing: F64 = 1.0) -> List<Node> {
  moved(Tree(nodes).mirrored(midline).nodes, at => {
    at.map(coordinate => (coordinate / spacing * 1_000.0).round() / 1_000.0 * spacing)
  })
}

test "twins match though a twig is a spacing long" {
  [left, right] = [(63.1, 64.1), (336.9, 335.9)].map(((x, tip)) => [
    node(1, x, 0.0, 0.0, none),
    node(2, x, 10.0, 0.0, 1),
    node(3, x, 20.0, 0.0, 2),
    node(4, tip, 10.0, 0.0, 2),
  ]) else panic("expected two sides")

  expect_twins(left, right, Plane { point: vec3(200.0, 0.0, 0.0) })
}

test "a staircase matches its twin across a tilted midline" {
  stairs =
    chain(List.filled_by(61, at => vec3(F64(100 + (at + 2) / 3), F64((at + 1) / 3), F64(at / 3))))
  midline = Plane { point: vec3(200.0, 0.0, 0.0), normal: vec3(1.0, 0.05, 0.0) }
  expect_twins(stairs, rounded_twin(stairs, midline), midline)
}

test "combs match though one's teeth are a thousandth of a spacing longer" {
  (spacing, longer) = each((1.0, 1.001), (5.0, 5.005))
  settings = Settings { spacing }
  expect_a_match(Shape(Tree(comb(spacing)), settings), Shape(Tree(comb(longer)), settings))
}

test "any tracing matches its rounded twin across any midline" (seed: u16) {
  var rng = random.new(seed)
  for _ in 0..10 {
    settings = any_settings(edit rng)
    nodes = any_tracing(edit rng, settings.spacing)
    midline = Plane { point: any_direction(edit rng) * 200.0, normal: any_direction(edit rng) }
    expect_twins(nodes, rounded_twin(nodes, midline, settings.spacing), midline, settings)
  }
}

type Twig = on_the_root | on_the_stem | turning_back | hairpin

// Returns a short stem with a twig whose size varies.
fn stem_with(kind: Twig, size: F64) -> Shape {
  stem = [node(1, 0.0, 0.0, 0.0, none), node(2, 2.0, 0.0, 0.0, 1), node(3, 4.0, 0.0, 0.0, 2)]
  twig_nodes: List<Node> = match kind {
    :on_the_root => [node(4, 0.0, size, 0.0, 1)]
    :on_the_stem => [node(4, 2.0, size, 0.0, 2)]
    :turning_back => [node(4, 2.0, 1.0, 0.0, 2), node(5, 2.0, 1.0 - size, 0.0, 4)]
    :hairpin => [node(4, 2.0, 1.0, 0.0, 2), node(5, 2.0, 0.51, size, 4)]
  }

  shape(stem + twig_nodes)
}

// A limit that was only moved off the round numbers would pass the other tests, but not this one.
test "a twig of any size matches one that's a thousandth of a spacing larger" {
  kind = each(Twig.all)
  for size in 0..2_100 {
    expect_a_match(stem_with(kind, F64(size) / 1_000.0), stem_with(kind, F64(size + 1) / 1_000.0))
  }
}
