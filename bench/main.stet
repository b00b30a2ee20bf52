// Times the package on made-up neurons, and checks its scores against the plain version's.
import neuromatch { Example, Plane, Shape, Tree, score }
import parallel
import random
import vectors { vec3 }
import ../support/plain
import ../support/synthetic { cut_out, grow, moved, vary }

// Neurons that lie along each other are the slow case, since none of their points can be skipped.
fn time_pair(node_count: Size) {
  nodes = grow(1, vec3(0.0, 0.0, 0.0), node_count)
  query = Shape(Tree(nodes))
  targets = List.filled_by(20, seed => Shape(Tree(vary(nodes, seed, 2.0))))

  var start = Clock.monotonic()
  scores = targets.map(target => score(query, target))
  fast_time = (Clock.monotonic() - start) / targets.size

  (points, target_points) = (query.points(), targets[0].points())
  start = Clock.monotonic()
  expected = plain.score(points, target_points, query.settings.reach)
  plain_time = Clock.monotonic() - start

  Console.print(
    "{points.size} points: {fast_time} a score, plain {plain_time}, off by {(scores[0] - expected).abs().to_fixed(9)}"
  )
}

fn time_brain(per_side: Size) {
  var start = Clock.monotonic()
  (left, right) = synthetic_brain(per_side)
  Console.print("made {2 * per_side} neurons of 4,000 nodes in {Clock.monotonic() - start}")

  start = Clock.monotonic()
  found = neuromatch.find_mirror_partners(left, right, Plane { point: vec3(0.0, 0.0, 0.0) })
  correct = found.count(pair => pair.left == pair.right)
  Console.print("found {found.size} pairs, {correct} of them right, in {Clock.monotonic() - start}")

  examples = List.filled_by(per_side, at => Example { cell_type: "{at}", shape: right[at] })
  fragment = Shape(Tree(cut_out(vary(right[0].tree.nodes, 1, 2.0), 1, 200, 0.01)))
  start = Clock.monotonic()
  repeats = List.filled_by(1_000, _ => neuromatch.find_homes(fragment, examples))
  each_time = (Clock.monotonic() - start) / repeats.size
  Console.print("found {repeats[0].size} homes for a fragment in {each_time}")
}

// The two sides' neurons are in the same order.
fn synthetic_brain(per_side: Size) -> (List<Shape>, List<Shape>) {
  var rng = random.new(2)
  somas = List.filled_by(
    per_side,
    _ => vec3(rng.float() * 250.0, rng.float() * 250.0, rng.float() * 150.0),
  )
  left = parallel.filled_by(per_side, seed => {
    Shape(
      Tree(moved(vary(grow(seed, somas[seed], 4_000), seed, 2.0), at => vec3(-at.x, at.y, at.z)))
    )
  })

  (left, parallel.filled_by(per_side, seed => Shape(Tree(grow(seed, somas[seed], 4_000)))))
}

fn main() {
  for node_count in [400, 4_000, 40_000] { time_pair(node_count) }
  time_brain(2_000)
}
