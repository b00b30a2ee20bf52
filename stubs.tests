import random
import vectors { vec3 }
import ./neuromatch { Example, Group, MixedSettings, PartnerRule, Plane, Settings, Shape, score }
import ./support/handmade {
  chain, comb, midline, nine_teeth, node, origin, rounded_score, shape, trunk, unmatched_ids,
}
import ./support/plain
import ./support/plain_sampling
import ./support/plain_stubs
import ./support/synthetic { across, any_direction, bristling, cut_out, grow, moved, twig, vary }
import ./tree { Node }

// The trunk, with the nodes 2 and 3 on the way for side branches to start at.
fn jointed_trunk() -> List<Node> {
  chain([0.0, 30.0, 60.0, 100.0].map(x => vec3(x, 0.0, 0.0)), root_id: 1)
}

fn stubs_of(nodes: [Node], stub_length: StubLength) -> List<List<Int>> {
  traced = Tree(nodes)
  is_stub = find(traced, stub_length)
  List
    .filled_by(is_stub.size, branch => Size(branch))
    .filter(branch => is_stub[branch])
    .map(branch => traced.branch_ids(branch))
}

test "a stub has less cable than the stub length, however near its tip is to its fork" {
  bent = jointed_trunk() + [node(5, 30.0, 3.0, 0.0, 2), node(6, 30.0, 3.0, 3.0, 5)]
  expect stubs_of(bent, each(0.0, 5.0, 6.0)).is_empty()
  expect stubs_of(bent, 6.5) == [[2, 5, 6]]
}

test "a branch doesn't become a stub because those beyond it are" {
  tuft = [node(5, 30.0, 3.0, 0.0, 2), node(6, 30.0, 3.0, 2.0, 5), node(7, 30.0, 3.0, -2.0, 5)]
  expect stubs_of(jointed_trunk() + tuft, 5.0) == [[5, 6], [5, 7]]
}

test "a root is a fork only if it has two children" {
  lone = twig(origin, vec3(3.0, 0.0, 0.0))
  expect stubs_of(lone, 5.0).is_empty()
  expect stubs_of(lone + [node(3, 0.0, 9.0, 0.0, 1)], 5.0) == [[1, 2]]
}

test "a branch with no cable is a stub at any stub length but 0" {
  repeated = jointed_trunk() + [node(5, 30.0, 0.0, 0.0, 2)]
  expect stubs_of(repeated, 0.0).is_empty() and stubs_of(repeated, 5e-324) == [[2, 5]]
}

test "the stubs are the plain version's, whatever order the nodes come in" (seed: u16, length: u8) {
  var nodes = grow(seed, origin, 300), rng = random.new(seed)
  rng.shuffle(edit nodes)

  // No branch's cable is right on one of these, where rounding would decide.
  stub_length = F64(length % 30) * 0.6 + 0.3
  found = stubs_of(nodes, stub_length).flat_map(ids => copy ids[1..])
  expect found.sorted() == plain_stubs.ids(nodes, stub_length).keys().sorted()
}

test "a stub length is finite, and isn't negative" {
  expect StubLength.of(each(-1.0, -5e-324, F64.infinity(), F64.nan())) is none
  expect StubLength.of(0.0) == 0.0
}

test "a stub counts neither against its neuron's score nor for it" {
  nodes = jointed_trunk() + [node(5, 30.0, 4.0, 0.0, 2)]
  expect rounded_score(nodes, jointed_trunk(), each(0.0, 4.0)) == "0.96"
  expect rounded_score(nodes, jointed_trunk(), 5.0) == "1.00"

  edge = twig(vec3(30.0, 0.0, 0.0), vec3(30.0, 40.0, 0.0))
  expect rounded_score(nodes, edge, 0.0) == "0.04" and rounded_score(nodes, edge, 5.0) == "0.00"
}

test "a longer branch still counts" {
  nodes = jointed_trunk() + [node(5, 30.0, 4.0, 0.0, 2), node(6, 60.0, 20.0, 0.0, 3)]
  expect rounded_score(nodes, jointed_trunk(), 0.0) == "0.81"
  expect rounded_score(nodes, jointed_trunk(), 5.0) == "0.83"
}

test "a tracing that's all stubs has none" {
  vee = [node(1, 50.0, 0.0, 0.0, none), node(2, 53.0, 0.0, 0.0, 1), node(3, 50.0, 3.0, 0.0, 1)]
  stub_length = each(0.0, 5.0)
  expect rounded_score(vee, jointed_trunk(), stub_length) == "0.50"
  expect unmatched(vee, stub_length) == [[1, 3]]
}

test "nor has one whose other cable is too short to get a firm point" {
  stem = twig(vec3(each(49.5, 49.01), 0.0, 0.0), vec3(50.0, 0.0, 0.0))
  nodes = stem + [node(3, 53.0, 0.0, 0.0, 2), node(4, 50.0, 3.0, 0.0, 2)]
  expect shape(nodes, 5.0).points() == shape(nodes, 0.0).points()
}

test "a component that's all stubs is ignored if another one can be scored" {
  vee = [node(5, 0.0, 50.0, 0.0, none), node(6, 3.0, 50.0, 0.0, 5), node(7, 0.0, 53.0, 0.0, 5)]
  expect score(shape(jointed_trunk() + vee, 5.0), shape(jointed_trunk(), 5.0)) == 1.0
}

// Returns a neuron with many hairs, traced finely or coarsely, with its nodes in any order.
fn any_hairy(seed: u16) -> List<Node> {
  step = [0.1, 0.3, 0.6, 2.5][seed % 4]
  var nodes = bristling(grow(seed, origin, 120, step), seed, 0.3, 3.0), rng = random.new(seed)
  rng.shuffle(edit nodes)
  nodes
}

test "a score is the plain version's, of the tracing without its stubs" (seed: u16, length: u8) {
  (nodes, stub_length) = (any_hairy(seed), F64(length % 20) * 0.37)
  other = vary(bristling(grow(seed, origin, 60), Int(seed) + 1, 0.3, 3.0), seed, 2.0)
  var points = plain_sampling.resample(Tree(plain_stubs.without(nodes, stub_length)), 1.0, 9_999)
  if not points.any(point => point.is_firm) {
    points = plain_sampling.resample(Tree(nodes), 1.0, 9_999)
  }

  expected = plain.score(points, plain_sampling.resample(Tree(other), 1.0, 9_999), 10.0)
  expect score(shape(nodes, stub_length), shape(other, stub_length)).is_near(expected, 1e-5)
}

test "a mirror image keeps the setting, and its stubs however their lengths round" (seed: u16) {
  var rng = random.new(seed)
  plane = Plane { point: any_direction(edit rng) * 50.0, normal: any_direction(edit rng) }
  nodes = jointed_trunk() + [node(5, 30.0, 4.0, 0.0, 2)]
  edge = 4.0 / (1.0 - 1e-7)  // At this stub length, rounding decides.
  (stub_length, expected) = each((4.0, "0.96"), (edge - 2e-15, "0.96"), (edge + 2e-15, "1.00"))
  image = shape(nodes, stub_length).mirrored(plane)
  expect image.settings.stub_length == stub_length
  expect score(image, shape(jointed_trunk(), stub_length).mirrored(plane)).to_fixed(2) == expected
}

test "a mirror image whose only points are on stubs has none" {
  stem = synthetic.speck()
  nodes = stem + [(3, vec3(0.0, 3.0, 0.0)), (4, vec3(0.0, 0.0, 3.0))].map(((id, way)) => {
    Node { id, position: stem[1].position + way, parent: 2 }
  })

  plane = Plane { point: vec3(200.25, 0.0, 0.0) }
  expect shape(nodes, 5.0).points().count(point => point.scored_cable > 0.0) == 1
  expect shape(nodes, 5.0).mirrored(plane).points() == shape(nodes, 0.0).mirrored(plane).points()
}

test "shapes with different stub lengths can't be compared" {
  (one, other) = (shape(jointed_trunk(), 5.0), shape(jointed_trunk(), 0.0))
  expect score(one, other) fails MixedSettings {}
  expect neuromatch.find_partners([one], [other]) fails MixedSettings {}
  expect neuromatch.find_mirror_partners([one], [other], midline) fails MixedSettings {}
  expect neuromatch.find_groups([one], [other]) fails MixedSettings {}
  expect neuromatch.find_mirror_groups([one], [other], midline) fails MixedSettings {}
  expect neuromatch.find_homes(one, [
    Example { cell_type: "", shape: other },
  ]) fails MixedSettings {}
  expect neuromatch.find_unmatched_branches(one, other) fails MixedSettings {}
  expect "{MixedSettings {}}".contains("stub lengths")
}

fn unmatched(nodes: [Node], stub_length: StubLength) -> List<List<Int>> {
  unmatched_ids(nodes, jointed_trunk(), stub_length)
}

test "a stub isn't reported as unmatched, and a longer branch is" {
  nodes = jointed_trunk() + [node(5, 30.0, 4.0, 0.0, 2)]
  expect unmatched(nodes, each(0.0, 4.0)) == [[2, 5]] and unmatched(nodes, 5.0).is_empty()

  more = nodes + [node(6, 60.0, 20.0, 0.0, 3)]
  expect unmatched(more, 0.0) == [[3, 6], [2, 5]] and unmatched(more, 5.0) == [[3, 6]]
}

test "a bent branch is scored and reported until all its cable is under the stub length" {
  bent = jointed_trunk() + [node(5, 30.0, 3.0, 0.0, 2), node(6, 30.0, 3.0, 3.0, 5)]
  expect rounded_score(bent, jointed_trunk(), 5.0) == "0.94" and unmatched(bent, 5.0) == [[2, 5, 6]]
  expect rounded_score(bent, jointed_trunk(), 7.0) == "1.00" and unmatched(bent, 7.0).is_empty()
}

test "the stem of a tuft of stubs is scored and reported" {
  tuft = [node(5, 30.0, 3.0, 0.0, 2), node(6, 30.0, 3.0, 2.0, 5), node(7, 30.0, 3.0, -2.0, 5)]
  expect rounded_score(jointed_trunk() + tuft, jointed_trunk(), 5.0) == "0.97"
  expect unmatched(jointed_trunk() + tuft, 5.0) == [[2, 5]]
}

test "a branch that's reported at 0 is reported just the same, unless it's a stub" (
  seed: u16,
  length: u8,
) {
  (nodes, stub_length) = (any_hairy(seed), F64(length % 20) * 0.37)
  other = vary(grow(seed, origin, 40), seed, 2.0)
  var on_stubs = plain_stubs.ids(nodes, stub_length)
  if shape(nodes, 0.0)
      .points()
      .all(point => on_stubs.has(nodes[point.node].id) or not point.is_firm) {
    on_stubs = Set()
  }

  all = neuromatch.find_unmatched_branches(shape(nodes, 0.0), shape(other, 0.0))
  found = neuromatch.find_unmatched_branches(shape(nodes, stub_length), shape(other, stub_length))
  expect found.filter(branch => all.any(given => given.nodes == branch.nodes))
    == all.filter(branch => not on_stubs.has(branch.nodes[1]))
}

test "combs whose teeth point different ways are partners once the teeth are stubs" {
  stub_length = each(0.0, 5.0)
  left = [shape(comb(4.0), stub_length)]
  right = [
    comb(4.0, toward: vec3(0.0, 0.0, 1.0)),
    moved(jointed_trunk(), at => at - vec3(0.0, 0.0, 3.0)),
  ].map(nodes => shape(nodes, stub_length))

  (pairs, found) = (neuromatch.find_partners(left, right), neuromatch.find_groups(left, right))
  if stub_length == 0.0 {
    expect pairs.is_empty() and found.groups == [Group { left: [0], right: [0, 1] }]
  } else {
    expect pairs == [neuromatch.Partners { left: 0, right: 0, left_score: 1.0, right_score: 1.0 }]
    expect found.groups == [Group { left: [0], right: [0] }]
    expect found.right[1].verdict == :leans(0)
    expect found.right[1].shortlist.map(entry => entry.rank.to_fixed(2)) == ["0.83"]
  }

  images = [shape(across(comb(4.0)), stub_length)]
  expect neuromatch.find_mirror_partners(images, right, midline) == pairs
  expect neuromatch.find_mirror_groups(images, right, midline) == found
}

fn homes_of_comb(stub_length: StubLength) -> List<F64> {
  examples = [Example { cell_type: "trunk", shape: shape(jointed_trunk(), stub_length) }]
  neuromatch.find_homes(shape(comb(4.0), stub_length), examples, 0.8).map(home => F64(home.score))
}

test "a comb finds its home once its teeth are stubs" {
  expect homes_of_comb(0.0).is_empty() and homes_of_comb(5.0) == [1.0]
}

test "the least share goes by a neuron's cable with its stubs" {
  // The comb has 136 of cable, or 100 without its teeth, and its piece has 20.
  (whole, piece) = (shape(comb(4.0), 5.0), shape(comb(4.0)[..3], 5.0))
  (least_share, pair_count) = each((0.14, 0), (0.15, 1))
  rule = PartnerRule { least_share }
  expect neuromatch.find_partners([whole], [whole, piece], rule).size == pair_count

  // A candidate's own stubs count too. This piece has 24 with its tooth.
  toothed = shape(comb(4.0)[..3] + [comb(4.0)[11]], 5.0)
  expect neuromatch.find_partners([whole], [whole, toothed], rule).is_empty()
}

test "a piece that ends in one of its neuron's stubs still scores 1 against it" {
  piece = [node(1, 10.0, 0.0, 0.0, none), node(101, 10.0, 4.0, 0.0, 1)]
  expect rounded_score(piece, comb(4.0), 5.0) == "1.00"
}

test "a cut piece scores 1 at any stub length, and none of it is blamed" (seed: u16, length: u8) {
  step = [0.1, 0.3, 0.6, 2.5][seed % 4]
  nodes = bristling(grow(seed, origin, 150, step), seed, 0.3, 3.0)
  stub_length = F64(length % 40) * 0.37
  piece = shape(cut_out(nodes, seed, seed % 15, 0.05), stub_length) catch ShapeError.too_short {
    return
  }

  whole = shape(nodes, stub_length)
  expect score(piece, whole) == 1.0
  expect neuromatch.find_unmatched_branches(piece, whole, 1.0).is_empty()
}

test "hairs along a fine tracing don't move its score, wherever they are" (seed: u16) {
  bare = grow(seed, origin, 800, 0.1)[..100]
  reference = shape(vary(bare[..50], seed, 2.0), 2.0)

  // No hair is near the tip, where it would make a stub of what's beyond it.
  hairy = bristling(bare[..75], seed, 0.3, 2.0) + bare[75..]
  expect score(shape(hairy, 2.0), reference).is_near(score(shape(bare, 2.0), reference), 1e-5)
}

test "a target's stubs can account for twigs that are a little too long to be stubs" {
  expect rounded_score(comb(6.0), trunk(), 5.0) == "0.65"
  expect unmatched_ids(comb(6.0), trunk(), 5.0) == nine_teeth()
  expect rounded_score(comb(6.0), comb(4.0), 5.0) == "0.99"
  expect unmatched_ids(comb(6.0), comb(4.0), 5.0).is_empty()
}

test "a stub counts again in a piece where it no longer starts at a fork" {
  whole = comb(4.0)
  piece = whole[..2] + [whole[11]]  // the first edge and the first tooth
  expect rounded_score(whole, trunk(), 5.0) == "1.00"
  expect rounded_score(piece, trunk(), 5.0) == "0.71"
  expect rounded_score(piece, whole, 5.0) == "1.00"
}

// Returns a T whose root is at the foot of its stem, and whose two arms lie on the trunk.
fn tee(stem: F64, arm: F64) -> List<Node> {
  [
    node(1, 50.0, stem, 0.0, none),
    node(2, 50.0, 0.0, 0.0, 1),
    node(3, 50.0 + arm, 0.0, 0.0, 2),
    node(4, 50.0 - arm, 0.0, 0.0, 2),
  ]
}

test "a hair that holds the root is no stub" {
  expect rounded_score(tee(4.0, 50.0), trunk(), 5.0) == "0.96"
  expect unmatched_ids(tee(4.0, 50.0), trunk(), 5.0) == [[1, 2]]
}

test "stubs can leave only a short stem to score" {
  (stub_length, expected) = each((0.0, "0.90"), (5.0, "0.00"))
  expect rounded_score(tee(1.0, 4.5), trunk(), stub_length) == expected
  expect unmatched_ids(tee(1.0, 4.5), trunk(), stub_length) == [[1, 2]]
}
