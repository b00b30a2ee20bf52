// Times a made-up brain that has a hair for every 5 µm of cable, with its stubs and without.
import neuromatch { Node, Plane, Settings, Shape, Tree }
import parallel
import vectors { vec3 }
import ../support/brain
import ../support/synthetic { bristling }

const per_side = 1_000
const midline = Plane { point: vec3(0.0, 0.0, 0.0) }

fn hairy(nodes: [Node], seed: Int) -> Tree { Tree(bristling(nodes, seed, 0.12, 3.0)) }

fn report(left_trees: [Tree], right_trees: [Tree], settings: Settings) {
  start = Clock.monotonic()
  left = parallel.map(left_trees, traced => Shape(traced, settings))
  right = parallel.map(right_trees, traced => Shape(traced, settings))
  made = Clock.monotonic()
  pairs = neuromatch.find_mirror_partners(left, right, midline)
  paired = Clock.monotonic()
  counts = parallel.map(pairs, pair => {
    neuromatch.find_unmatched_branches(left[pair.left].mirrored(midline), right[pair.right]).size
  })

  done = Clock.monotonic()
  mean = pairs.sum(pair => F64(pair.left_score)) / F64(pairs.size)
  Console.print("at a stub length of {settings.stub_length}:")
  Console.print("  shapes: {(made - start).ms()} ms")
  Console.print("  {pairs.size} pairs, scoring {mean.to_fixed(2)}: {(paired - made).ms()} ms")
  Console.print("  {counts.sum()} unmatched branches: {(done - paired).ms()} ms")
}

fn main() {
  left = parallel.filled_by(per_side, at => hairy(brain.left_neuron(at), 2 * at))
  right = parallel.filled_by(per_side, at => hairy(brain.right_neuron(at), 2 * at + 1))
  for stub_length in [0.0, 3.0] { report(left, right, Settings { stub_length }) }
}
