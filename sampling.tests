import random
import vectors { vec3 }
import ./support/handmade { chain, origin }
import ./support/plain_sampling
import ./support/synthetic { cut_out, grow, moved, twig }
import ./tree { Node }

fn points_of(nodes: [Node]) -> List<Point> { resample(Tree(nodes), 1.0, 10_000) }

type Outcome = points(List<Point>) | refused(ShapeError)

fn resampled(nodes: [Node], spacing: Length, max_points: Size) -> Outcome {
  tree = Tree(nodes)
  :points(resample(tree, spacing, max_points) catch e { return :refused(e) })
}

fn plainly_resampled(nodes: [Node], spacing: Length, max_points: Size) -> Outcome {
  tree = Tree(nodes)
  :points(plain_sampling.resample(tree, spacing, max_points) catch e { return :refused(e) })
}

// A point spans a little less than a spacing, so it's this far ahead of that spacing's middle.
fn less_lead(coordinate: F64) -> F64 { ((coordinate - 0.008_15) * 1e12).round() / 1e12 }

test "a long edge gets a point near the middle of each spacing" {
  points = points_of(twig(origin, vec3(0.0, 4.0, 0.0)))
  expect points.map(point => less_lead(point.position.y)) == [0.5, 1.5, 2.5, 3.5]
  expect points.all(point => point.direction == vec3(0.0, 1.0, 0.0) and point.cable == 1.0)
}

test "an edge's last point stands for what's left over, and the others stay where they were" {
  points = points_of(twig(origin, vec3(0.0, 2.25, 0.0)))
  expect points.map(point => (less_lead(point.position.y), point.cable))
    == [(0.5, 1.0), (1.5, 1.0), (1.75, 0.25)]
}

test "a fine, jagged tracing gets a point on each edge, and its directions are smoothed" {
  // These are stairs along the diagonal, as from a grid of voxels.
  stairs = List.filled_by(1_001, i => vec3(F64((i + 1) / 2) * 0.04, F64(i / 2) * 0.04 + 0.3, 0.0))
  points = points_of(chain(stairs))
  expect points.size == 976  // all but the 24 edges that end within a spacing of the root
  expect points.all(point => point.direction.dot(vec3(1.0, 1.0, 0.0)) > 1.41)
  expect points.sum(point => point.cable).is_near(40.0, 1e-9)
}

test "repeated nodes and cable that doubles back give no bad direction" {
  out = vec3(3.0, 0.0, 0.0)
  points = points_of(chain([origin, origin, out, out, vec3(2.5, 0.0, 0.0), vec3(2.5, 2.0, 0.0)]))
  expect points.size == 5
  expect points.all(point => point.direction.length().is_near(1.0, 1e-12))
  expect points.sum(point => point.cable).is_near(5.5, 1e-12)
}

test "a point that only just has enough cable behind it isn't firm, and its cable is adopted" {
  (length, count, firm_count) = each((0.98, 2, 2), (0.99, 3, 2), (0.996, 3, 3))
  stem = twig(origin, vec3(2.0, 0.0, 0.0))
  points = points_of(stem + [Node { id: 3, position: vec3(0.0, length, 0.0), parent: 1 }])
  expect points.size == count and points.count(point => point.is_firm) == firm_count
  expect points.all(point => point.is_firm == (point.scored_cable > 0.0))
  expect points.sum(point => point.scored_cable).is_near(2.0 + length, 1e-12)
}

test "a point that isn't firm leaves the cable behind it for the next" {
  points = points_of(chain([0.0, 0.75, 0.99, 1.25].map(x => vec3(x, 0.0, 0.0))))
  expect points.map(point => (point.is_firm, point.cable.to_fixed(9)))
    == [(false, "0.240000000"), (true, "1.010000000")]
}

test "no cable is made up between the components of a tracing" {
  points = points_of(
    twig(origin, vec3(2.0, 0.0, 0.0)) + twig(vec3(9.0, 0.0, 0.0), vec3(11.0, 0.0, 0.0), 5)
  )
  expect points.map(point => less_lead(point.position.x)) == [0.5, 1.5, 9.5, 10.5]
  expect points.map(point => (point.branch, point.node)) == [(0, 1), (0, 1), (1, 3), (1, 3)]
}

test "the cable of a branch with no point is shared among the points of its own component" {
  stem = chain(List.filled_by(5, at => vec3(F64(at), 0.0, 0.0)))
  hairs = [(10, 0.125), (11, 0.25)].map(((id, y)) => Node {
    id: id,
    position: vec3(0.0, y, 0.0),
    parent: 0,
  })

  speck = twig(vec3(0.0, 0.0, 0.5), vec3(0.25, 0.0, 0.5), 20)
  other = twig(vec3(0.0, 0.0, 0.25), vec3(1.0, 0.0, 0.25), 30)
  expect points_of(stem + hairs + speck + other).map(point => point.adopted_cable)
    == List.filled(4, 0.375 / 4.0) + [0.0]
}

test "the limit on points is exact, and a huge edge is refused at once" {
  tree = Tree(twig(origin, vec3(4.0, 0.0, 0.0)))
  expect resample(tree, 1.0, 4).size == 4
  expect resample(tree, 1.0, 3) fails :too_many_points
  expect resample(tree, 1e-300, 1 << 40) fails :too_many_points
}

test "a heap of tiny edges is refused once walking back over them takes too long" {
  // Each edge walks all the way back to the root.
  heap = Tree(chain(List.filled_by(400, at => vec3(F64(at % 2) * 2e-9 - 1e-9, 0.5, 0.5))))
  expect resample(heap, 1.0, 398).is_empty()
  expect resample(heap, 1.0, 397) fails :too_tangled
}

test "edges that are too far out to be divided into steps aren't tried for long" {
  far = chain(List.filled_by(200, at => vec3(4e18 + F64(at % 2) * 512.0, 0.5, 0.5)))
  expect resample(Tree(far), 1.0, 600) fails :too_tangled
}

test "a fragment's points are all points of the whole neuron" (seed: u16, start: u8) {
  whole = grow(seed, origin, 256, step: step_for(seed))
  whole_points = points_of(whole).map(point => (point.position, point.direction))
  for point in points_of(cut_out(whole, seed, start % 40, 0.02)) {
    expect whole_points.has((point.position, point.direction))
  }
}

// Tracings that are finer than the spacing, close to it and coarser take different paths.
fn step_for(seed: u16) -> F64 { [0.2, 0.6, 2.5][seed % 3] }

test "the points are exactly the plain version's, in any order and at any scale" (seed: u16) {
  scale = [1.0, 0.3, 1e-170, 1e170, 1e-160, 1e100][seed / 3 % 6]
  var nodes = moved(grow(seed, origin, 80, step: step_for(seed)), at => at * scale)
  var rng = random.new(seed)
  rng.shuffle(edit nodes)
  expect resampled(nodes, scale, 1_000) == plainly_resampled(nodes, scale, 1_000)
}

test "the points are exactly the plain version's on a lattice, where lengths tie" (
  moves: List<u8>,
  max_points: u8,
) {
  var nodes: List<Node> = [Node { id: 0, position: origin }]
  for move in moves {
    from = nodes[max(nodes.size - 1 - Int(move / 128), 0)]
    step = vec3(F64(Int(move % 8) - 4), F64(Int(move / 8 % 3) - 1), 0.0) * 0.25
    nodes.push(Node { id: nodes.size, position: from.position + step, parent: from.id })
  }

  expect resampled(nodes, 1.0, max_points) == plainly_resampled(nodes, 1.0, max_points)
}

test "twigs on a chain of repeated nodes are too tangled just when the plain version says so" {
  count = each(399, 400)
  var nodes = chain(List.filled(count, origin))
  for at in 0..count {
    nodes.push(Node { id: count + at, position: vec3(-0.5, 0.0, 0.0), parent: at })
  }

  expected: Outcome = if count == 399 { :points([]) } else { :refused(:too_tangled) }
  expect resampled(nodes, 1.0, 0) == expected and plainly_resampled(nodes, 1.0, 0) == expected
}
