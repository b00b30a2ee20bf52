// Runs the largest neurons that the default settings allow through each call.
import neuromatch { Example, Node, Settings, Shape, ShapeError, Tree }
import vectors { vec3 }
import ../support/handmade { chain, midline, origin }
import ../support/plain
import ../support/scripts { confirm }
import ../support/synthetic { across, bristling, cut_out, grow, twig, vary }

// Returns the SWC text of a million nodes that go back and forth between two places.
fn zigzag(from: F64, to: F64) -> Text {
  List.filled_by(1_000_000, id => "{id} 0 {[from, to][id % 2]} 0.5 0.5 1 {id - 1}").join("\n")
}

fn is_too_tangled(text: Str) -> Bool {
  _ = Shape(neuromatch.read_swc(text)) catch ShapeError.too_tangled { return true }
  false
}

// The coil gets 400,000 hairs, which have nearly half of its points.
fn check_stubs(coil: [Node]) {
  settings = Settings { stub_length: 5.0 }
  left = Shape(Tree(bristling(coil, 1, 0.8, 1.2)), settings)
  confirm(left.points().size > 950_000, "the hairy coil has nearly the most points allowed")

  twin = across(bristling(coil, 2, 0.8, 1.2))
  right = Shape(Tree(twin), settings)
  [pair] = neuromatch.find_mirror_partners([left], [right], midline) else panic("expected a pair")
  confirm(pair.left_score == 1.0 and pair.right_score == 1.0, "the hairs cost nothing")
  confirm(neuromatch.find_mirror_groups([left], [right], midline).groups.size == 1, "they group")

  image = right.mirrored(midline)
  confirm(neuromatch.find_unmatched_branches(image, left).is_empty(), "no hair is reported")
  homes = neuromatch.find_homes(image, [Example { cell_type: "coil", shape: left }], 1.0)
  confirm(homes.size == 1, "a hairy coil finds its home")
}

// The coil runs on for a hundred thousand nodes past the reference, with a stub on each tenth one.
fn check_long_stretch(coil: [Node]) {
  settings = Settings { stub_length: 5.0 }
  hairy = Shape(Tree(bristling(coil[..899_000], 1, 0.1, 0.9) + coil[899_000..900_000]), settings)
  found = neuromatch.find_unmatched_branches(hairy, Shape(Tree(coil[..800_000]), settings))
  unmatched = found.sum(branch => branch.unmatched_cable)
  confirm(88_000.0 < unmatched < 90_001.0, "all of a long, hairy stretch is reported")
}

fn main() {
  start = Clock.monotonic()

  // This is one branch of a million points.
  coil = chain(synthetic.coil(1_000_002, 200.0))
  left = Shape(Tree(coil))
  confirm(left.points().size == 1_000_000, "the coil has the most points allowed")

  stray = [Node { id: 2_000_000, position: vec3(300.0, 0.0, 2_500.0), parent: 500_000 }]
  right = Shape(Tree(across(vary(coil[..999_000] + stray, 1, 1.0))))
  confirm(neuromatch.find_mirror_partners([left], [right], midline).size == 1, "the coils pair up")
  confirm(neuromatch.find_mirror_groups([left], [right], midline).groups.size == 1, "they group")

  unmatched = neuromatch.find_unmatched_branches(right.mirrored(midline), left)
  confirm(unmatched.map(branch => branch.nodes) == [[500_000, 2_000_000]], "the stray is found")

  check_stubs(coil[..510_000])
  check_long_stretch(coil)

  // A bush is far denser than a coil, so fewer of its points can be skipped.
  nodes = grow(1, origin, 100_000)
  bush = Shape(Tree(nodes))
  piece = Shape(Tree(cut_out(nodes, 1, 100, 0.03)))
  examples = [
    Example { cell_type: "coil", shape: left },
    Example { cell_type: "bush", shape: bush },
  ]
  homes = neuromatch.find_homes(piece, examples)
  confirm(homes[0].cell_type == "bush" and homes[0].score == 1.0, "a piece finds its own neuron")

  other = Shape(Tree(vary(nodes[..500], 2, 5.0)))
  expected = plain.score(other.points(), bush.points(), 10.0)
  confirm(neuromatch.score(other, bush).is_near(expected, 1e-5), "the plain version agrees")

  // Without a limit on the work, each of these would take many minutes to resample.
  confirm(is_too_tangled(zigzag(-1e-9, 1e-9)), "a heap of tiny edges is refused")
  confirm(is_too_tangled(zigzag(4e21, 4e21 + 524_288.0)), "edges too far out to divide are refused")

  // The odd nodes are a stalk with no cable, and the even ones are hairs on it. Only the last hair
  // has any. Walking back from each hair to its root would take many minutes.
  stalk = List.filled_by(1_000_000, id => {
    Node { id, position: vec3(0.0, 0.15 * F64(Int(id == 999_998)), 0.0), parent: id / 2 * 2 - 1 }
  })

  stem = twig(origin, vec3(2.25, 0.0, 0.0), -3)
  stalked = Shape(Tree(stem + [Node { id: -1, position: origin, parent: -3 }] + stalk))
  adopted = stalked.points().sum(point => point.adopted_cable)
  confirm(adopted.is_near(0.15, 1e-6), "the hair's cable is adopted")

  Console.print("passed in {Clock.monotonic() - start}")
}
