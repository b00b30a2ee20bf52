// Matches the largest fine tracing that the default settings allow with its rounded twin. It's a
// coil of a million nodes, on voxels a tenth of a spacing wide.
import neuromatch { Plane, Shape, Tree }
import vectors { vec3 }
import ../support/handmade { chain, origin }
import ../support/scripts { confirm }
import ../support/synthetic { coil, moved }

fn main() {
  nodes = chain(coil(1_000_000, 1_500.0).map(place => place.map(at => (at * 10.0).round() / 10.0)))
  tilted = Plane { point: origin, normal: vec3(1.0, 0.05, 0.0) }
  left = Shape(Tree(nodes))
  confirm(left.points().size > 950_000, "the fine coil has nearly the most points allowed")

  twin = moved(left.tree.mirrored(tilted).nodes, at => (at * 1_000.0).map(x => x.round()) / 1_000.0)
  right = Shape(Tree(twin.reversed()))
  for (image, other) in [(left.mirrored(tilted), right), (right.mirrored(tilted), left)] {
    confirm(neuromatch.score(image, other) >= 0.99, "a fine twin matches")
    confirm(neuromatch.find_unmatched_branches(image, other).is_empty(), "none of it is reported")
  }
}
