// Pairs the neurons on two sides of a small, made-up brain, looks for tracing mistakes in each
// pair, and finds a home for a fragment. To use your own files, pass `io.read_text(path)` to
// `load`.
import neuromatch { Example, Plane, Shape }
import vectors { vec3 }

const left_files = embed "left/"
const right_files = embed "right/"
const fragment_file: Str = embed "fragment.swc"
const midline = Plane { point: vec3(200.0, 0.0, 0.0) }

fn load(swc: Str) -> Shape { Shape(neuromatch.read_swc(swc)) }

// Mistakes can be on either side of a pair, so this is called both ways.
fn print_unmatched(name: Str, neuron: Shape, partner: Shape) {
  for branch in neuromatch.find_unmatched_branches(neuron.mirrored(midline), partner) {
    cable = branch.unmatched_cable.to_fixed(0)
    Console.print(
      "  {name}: branch {branch.nodes} has {cable} µm unmatched, from node {branch.look_at}"
    )
  }
}

fn main() {
  left = left_files.map(((_, bytes)) => load(bytes.utf8_lossy()))
  right = right_files.map(((_, bytes)) => load(bytes.utf8_lossy()))

  for pair in neuromatch.find_mirror_partners(left, right, midline) {
    (left_name, right_name) = (left_files[pair.left].0, right_files[pair.right].0)
    scores = "{pair.left_score.to_fixed(2)} and {pair.right_score.to_fixed(2)}"
    Console.print("{left_name} mirrors {right_name}, scoring {scores}")
    print_unmatched(left_name, left[pair.left], right[pair.right])
    print_unmatched(right_name, right[pair.right], left[pair.left])
  }

  examples = List.filled_by(left.size, at => Example {
    cell_type: left_files[at].0.trim_suffix(".swc"),
    shape: left[at],
  })

  for home in neuromatch.find_homes(load(fragment_file), examples) {
    Console.print("the fragment fits the type {home.cell_type}, scoring {home.score.to_fixed(2)}")
  }
}
