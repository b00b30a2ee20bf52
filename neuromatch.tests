import random
import sim
import vectors { vec3 }
import ./support/handmade { chain, origin, shape, trunk }
import ./support/plain
import ./support/synthetic { across, cable_of, cut_out, grow, moved, twig, vary }

fn plain_score(query: Shape, target: Shape) -> F64 {
  plain.score(query.points(), target.points(), query.settings.reach)
}

test "an SWC file is checked as a tree" {
  expect read_swc("20 0 5 0 0 1 10\n10 1 0 0 0 1 -1\n").branch_ids(0) == [10, 20]
  expect read_swc("20 0 5 0 0 1 10\n") fails TreeError.missing_parent(20)
  expect read_swc("20 0 5\n") fails SwcError { line: 1 }
}

fn with_child(id: Str) -> Text {
  "1.000000000000000000e+00 0 50 0 0 1 -1.000000000000000000e+00\n"
    + "{id} 0 50 30 0 1 1.000000000000000000e+00\n"
}

test "an identifier that has an exponent is reported as the whole number that it equals" {
  (written, id) = each(
    ("1.000000000000000000e+05", 100_000),
    ("1E5", 100_000),
    ("1e+05", 100_000),
    ("1000000e-1", 100_000),
    ("9.007199254740993e+15", 9_007_199_254_740_993),
  )

  found = find_unmatched_branches(Shape(read_swc(with_child(written))), shape(trunk()))
  expect found.map(branch => branch.nodes) == [[1, id]]
}

test "one that isn't whole, is too large or is negative is refused by its line" {
  written = each("1.5e+00", "1e-01", "1e+30", "1e+999999999", "-2e+00")
  expect read_swc(with_child(written)) fails SwcError { line: 2 }
}

test "a parallel twig scores less as it gets farther away, and nothing beyond the reach" {
  (gap, expected) = each((0.0, 1.0), (1.0, 0.9801), (5.0, 0.5625), (10.0, 0.0), (1e300, 0.0))
  near = shape(twig(origin, vec3(20.0, 0.0, 0.0)))
  far = shape(twig(vec3(20.0, gap, 0.0), vec3(0.0, gap, 0.0)))  // traced from the other end
  expect score(near, far).is_near(expected, 1e-5)
}

test "a crossing twig scores less as it turns, and nothing at a right angle" {
  (degrees, expected) = each((30.0, 0.5625), (45.0, 0.25), (90.0, 0.0))
  half = vec3(degrees.to_radians().cos(), degrees.to_radians().sin(), 0.0) * 0.5
  query = shape(twig(vec3(-0.5, 0.0, 0.0), vec3(0.5, 0.0, 0.0)))
  expect score(query, shape(twig(-half, half * 3.0))).is_near(expected, 0.02)
}

test "a score is the share of the query's cable, however finely it's traced" {
  fine = chain(List.filled_by(301, at => vec3(F64(at) / 10.0, 0.0, 0.0)))
  elsewhere = twig(vec3(0.0, 50.0, 0.0), vec3(10.0, 50.0, 0.0), 1_000)
  expect score(shape(fine + elsewhere), shape(fine)).is_near(0.75, 1e-6)
}

test "a stem counts for all its cable, however many tiny hairs divide it into branches" {
  stem = chain(List.filled_by(301, at => vec3(F64(at) / 10.0, 0.5, 0.5)))
  hairs = stem.map(node => {
    Node { id: 500 + node.id, position: node.position + 1e-9, parent: node.id }
  })

  elsewhere = twig(vec3(0.0, 50.0, 0.0), vec3(10.0, 50.0, 0.0), 1_000)
  expect score(shape(stem + hairs + elsewhere), shape(stem)).is_near(0.75, 1e-6)
}

test "a score is the share of the traced cable that matches, however it branches" (
  seed: u16,
  step: u8,
) {
  var arbor = grow(seed, origin, 400, step: [0.05, 0.1, 0.3, 0.6, 2.5][step % 5])
  var rng = random.new(seed)
  rng.shuffle(edit arbor)
  home = shape(arbor) catch ShapeError.too_short { return }

  elsewhere = twig(vec3(0.0, 900.0, 0.0), vec3(20.0, 900.0, 0.0))
  share = cable_of(arbor) / cable_of(arbor + elsewhere)
  expect score(shape(arbor + elsewhere), home).is_near(share, 1e-6)
}

test "scores match the plain version" (seed: u16, size: u8, other_size: u8, bend: u8) {
  query = shape(grow(seed, origin, 10 + Int(size)))
  target = shape(vary(grow(seed + Int(bend % 2), origin, 10 + Int(other_size)), 1, F64(bend % 9)))
  expect score(query, target).is_near(plain_score(query, target), 1e-5)
}

test "scores match the plain version far from the origin, and at the greatest width" (seed: u16) {
  far = vec3(1e9, -3e8, 7e7)
  nodes = grow(seed, far, 40)
  query = shape(nodes + twig(far + 19_900.0, far + 19_902.0))
  target = shape(vary(nodes, seed, 4.0) + twig(far - 19_900.0, far - 19_902.0))
  expect score(query, target).is_near(plain_score(query, target), tolerance)
}

test "a piece that's cut from a neuron scores 1 against it" (seed: u16, start: u8, step: u8) {
  whole = grow(seed, vec3(300.0, 100.0, 50.0), 300, step: 0.2 + F64(step % 12) / 5.0)
  piece = shape(cut_out(whole, seed, start % 30, 0.02)) catch ShapeError.too_short { return }
  expect score(piece, shape(whole)) == 1.0
}

test "a neuron scores 1 against itself, even where it doubles back all but exactly" {
  (aside, point_count) = each((3e-162, 1), (0.04, 2))
  tip = vec3(1.0 - 0.9837 / 2.0, aside, 2e-162)
  hairpin = shape(twig(origin, vec3(1.0, 0.0, 0.0)) + [Node { id: 3, position: tip, parent: 2 }])
  expect hairpin.points().size == point_count and score(hairpin, hairpin) == 1.0
}

test "a piece that's traced from its other end scores nearly 1" (seed: u16, step: u8) {
  whole = grow(seed, origin, 400, step: 0.6 + F64(step % 10) / 5.0)
  piece = chain(whole[5..50].reversed().map(node => node.position))
  expect score(shape(piece), shape(whole)) > 0.95
}

test "a home never scores lower for having more twigs" (seed: u16, start: u8) {
  whole = grow(seed, origin, 300)
  fewer = shape(cut_out(whole, seed, start % 30, 0.02)) catch ShapeError.too_short { return }
  fragment = shape(vary(whole[..100], seed, 3.0))
  expect score(fragment, shape(whole)) >= score(fragment, fewer) - 1e-5
}

test "a nearer twig that crosses a fragment doesn't hide the parallel one" {
  fragment = shape(twig(origin, vec3(4.0, 0.0, 0.0)))
  parallel = twig(vec3(0.0, 3.0, 0.0), vec3(4.0, 3.0, 0.0))
  crossing = twig(vec3(2.0, 0.0, -5.0), vec3(2.0, 0.0, 5.0), 3)
  expect score(fragment, shape(parallel + crossing)).is_near(score(fragment, shape(parallel)), 1e-6)
}

test "the unit doesn't matter, if the settings are in it too" {
  nodes = grow(1, origin, 150)
  other = vary(nodes, 2, 3.0)
  settings = Settings { spacing: 1_024.0, reach: 10_240.0 }
  query = Shape(Tree(moved(nodes, at => at * 1_024.0)), settings)
  target = Shape(Tree(moved(other, at => at * 1_024.0)), settings)
  expect score(query, target) == score(shape(nodes), shape(other))
  expect score(query, shape(other)) fails MixedSettings {}
}

test "a tracing that can't be scored is refused" {
  expect shape([]) fails ShapeError.too_short
  expect shape(twig(origin, vec3(each(0.9, 0.99), 0.0, 0.0))) fails ShapeError.too_short
  expect shape(twig(origin, vec3(2e6, 0.0, 0.0))) fails ShapeError.too_many_points
  expect shape(twig(vec3(-1e308, 0.0, 0.0), vec3(1e308, 0.0, 0.0))) fails ShapeError.too_many_points

  far = vec3(0.0, 0.0, 20_010.0)
  expect shape(twig(origin, origin + 1.0) + twig(far, far + 1.0, 3)) fails ShapeError.too_wide
}

test "a neuron's mirror image matches its twin on the other side" {
  nodes = grow(5, vec3(40.0, 0.0, 0.0), 200)
  twin = shape(across(nodes, 250.0))
  expect score(shape(nodes), twin) == 0.0
  expect score(shape(nodes).mirrored(Plane { point: vec3(250.0, 0.0, 0.0) }), twin) == 1.0
}

test "a refusal says what's wrong, and where" {
  expect "{SwcError { line: 3 }}" == "line 3 isn't of the form: id type x y z radius parent"
  expect "{TreeError.missing_parent(20)}" == "the parent of node 20 isn't in the tracing"
  expect "{ShapeError.too_many_points}".contains("max_points")
  expect "{ShapeError.too_tangled}".contains("max_points")
  expect "{ShapeError.too_wide}".contains("2000 reaches")
}

// These give lengths near a spacing, near the greatest width, and at the limits of what an F64 can
// square or hold.
const odd_coordinates: List<Text> = [
  "0", "0", "0", "0.5", "1", "-1", "2.5", "7", "1e-9", "-1e-9", "3e-162", "-2e-162", "5e-324",
  "19999", "4e15", "4000000000000002", "1e154", "1e308", "-1e308",
]

fn any_odd_tracing(node_count: Int) -> Text {
  // Most nodes are near each other, or nearly every tracing would be refused.
  usual = odd_coordinates[..13 + Sim.below(7) * Int(Sim.below(4) == 0)]
  lines = List.filled_by(node_count, id => {
    place = List.filled_by(3, _ => sim.one_of(usual)).join(" ")
    "{id} 0 {place} 1 {Sim.below(id + 1) - 1}"
  })

  lines.join("\n")
}

// This tries the two checks that are left to run time, on what a proof about floats can't reach.
test "odd SWC text is refused, or keeps the rules in every call" (size: u8) {
  scale = sim.one_of([1.0, 1.0, 1.0, 1e-9, 1e-162, 1e153])
  settings = Settings { spacing: scale, reach: 10.0 * scale, max_points: 300 }
  one = Shape(read_swc(any_odd_tracing(2 + size % 8)), settings) catch ShapeError(_) { return }
  expect score(one, one) == 1.0 and find_unmatched_branches(one, one, 1.0).is_empty()
  expect find_partners([one], [one]).size == 1

  other = Shape(read_swc(any_odd_tracing(2 + size / 32)), settings) catch ShapeError(_) { return }
  found = score(one, other)
  in_spacings = [one, other].map(given => {
    given.points().map(point => Point { ..point, position: point.position / scale })
  })

  expect found.is_near(plain.score(in_spacings[0], in_spacings[1], 10.0), tolerance)
  expect find_homes(one, [Example { cell_type: "", shape: other }], found)[0].score == found
  _ = find_unmatched_branches(one, other)
}

fn refusal(traced: Tree, settings: Settings) -> ShapeError? {
  _ = Shape(traced, settings) catch e { return e }
  none
}

test "the stub length never gets an odd tracing refused, or changes its cable" (size: u8) {
  scale = sim.one_of([1.0, 1.0, 1.0, 1e-9, 1e-162, 1e153])
  usual = Settings { spacing: scale, reach: 10.0 * scale, max_points: sim.one_of([5, 20, 300]) }
  settings = Settings { ..usual, stub_length: scale * sim.one_of([1e-9, 1.0, 3.0, 8.0, 1e100]) }
  traced = read_swc(any_odd_tracing(2 + size % 10))
  expect refusal(traced, settings) == refusal(traced, usual)

  one = Shape(traced, settings) catch ShapeError(_) { return }
  expect one.cloud.cable == Shape(traced, usual).cloud.cable
  expect score(one, one) == 1.0 and find_unmatched_branches(one, one, 1.0).is_empty()
}
