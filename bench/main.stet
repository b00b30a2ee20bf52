// Times one score of two made-up neurons, and checks it against the plain version's.
import neuromatch { Shape, Tree, score }
import vectors { vec3 }
import ../support/plain
import ../support/synthetic { grow, vary }

// Neurons that lie along each other are the slow case, since none of their points can be skipped.
fn time_pair(node_count: Size) {
  nodes = grow(1, vec3(0.0, 0.0, 0.0), node_count)
  query = Shape(Tree(nodes))
  targets = List.filled_by(20, seed => Shape(Tree(vary(nodes, seed, 2.0))))

  var start = Clock.monotonic()
  scores = targets.map(target => score(query, target))
  fast_time = (Clock.monotonic() - start) / targets.size

  (points, target_points) = (query.points(), targets[0].points())
  start = Clock.monotonic()
  expected = plain.score(points, target_points, query.settings.reach)
  plain_time = Clock.monotonic() - start

  Console.print(
    "{points.size} points: {fast_time} a score, plain {plain_time}, off by {(scores[0] - expected).abs().to_fixed(9)}"
  )
}

fn main() {
  for node_count in [400, 4_000, 40_000] { time_pair(node_count) }
}
