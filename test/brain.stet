// Checks the searches that skip scores against scoring every pair, on a crowded brain whose neurons
// are of a real size.
import neuromatch { Example, Home, PartnerRule, Partners, Shape, Tree, score }
import parallel
import ../support/brain
import ../support/handmade { midline }
import ../support/plain
import ../support/plain_ranks { Scored, all_ranks, all_scores }
import ../support/plain_sampling
import ../support/plain_swc
import ../support/scripts { confirm }

const per_side = 60

fn load(text: Str) -> Shape {
  shape = Shape(neuromatch.read_swc(text))
  confirm(shape.tree.nodes == plain_swc.parse(text), "the nodes are the plain version's")

  expected = plain_sampling.resample(shape.tree, 1.0, 1_000_000)
  confirm(expected == shape.points(), "the points are the plain version's")
  shape
}

fn cut_short(shape: Shape, number: Size) -> Shape {
  Shape(Tree(brain.sometimes_cut_short(shape.tree.nodes, number)))
}

fn stands_out(scores: [F64], choice: Int, margin: F64) -> Bool {
  rivals = scores[..choice] + scores[choice + 1..] + [0.0]
  rivals.all(rival => scores[choice] > rival and scores[choice] - rival >= margin)
}

fn plain_partners(left: [Scored], right: [Scored], rule: PartnerRule) -> List<Partners> {
  ours = all_ranks(left, right, rule.least_share)
  theirs = all_ranks(right, left, rule.least_share)
  var pairs = List<Partners>()
  for i in 0..left.size {
    for j in 0..right.size {
      is_mutual = stands_out(ours[i], j, rule.margin) and stands_out(theirs[j], i, rule.margin)
      (left_score, right_score) = (left[i].scores[j], right[j].scores[i])
      if is_mutual and max(left_score, right_score) >= 0.3 {
        pairs.push(Partners { left: i, right: j, left_score, right_score })
      }
    }
  }

  pairs
}

fn check_partners(left: [Shape], right: [Shape], least_shares: [F64]) {
  images = left.map(shape => shape.mirrored(midline))
  (there, back) = (all_scores(images, right), all_scores(right, images))
  for least_share in least_shares {
    for margin in [0.0, 0.1, 0.2, 0.3, 0.4] {
      rule = PartnerRule { margin, least_share }
      found = neuromatch.find_mirror_partners(left, right, midline, rule)
      confirm(found == plain_partners(there, back, rule), "the partners are those of {rule}")
      Console.print("{found.size} pairs by {rule}")
    }
  }
}

fn check_homes(fragment: Shape, examples: [Example]) {
  all = List.filled_by(examples.size, at => Home {
    cell_type: examples[at].cell_type,
    example: at,
    score: score(fragment, examples[at].shape),
  })

  ranked = all.sorted_by(home => -home.score)
  for home in ranked[..8] {
    exact = plain.score(fragment.points(), examples[home.example].shape.points(), 10.0)
    confirm(home.score.is_near(exact, 1e-5), "a score is the plain version's")
  }

  for min_score in [0.0, 0.3, ranked[3].score] {
    var seen = Set<Text>(), expected = List<Home>()
    for home in ranked {
      if home.score >= min_score and not seen.has(home.cell_type) { expected.push(home) }
      seen.add(home.cell_type)
    }

    confirm(neuromatch.find_homes(fragment, examples, min_score) == expected, "no home is missed")
  }
}

fn main() {
  // Ten neurons on each side have no partner.
  left = parallel.filled_by(per_side, at => load(brain.swc_text(brain.left_neuron(at + 10))))
  right = parallel.filled_by(per_side, at => load(brain.swc_text(brain.right_neuron(at))))
  check_partners(left, right, [0.1])

  cut_left = List.filled_by(per_side / 2, at => cut_short(left[at], at))
  cut_right = List.filled_by(per_side / 2, at => cut_short(right[at + 5], per_side + at))
  check_partners(cut_left, cut_right, [0.0, 0.1, 0.5])

  // Each neuron is given three times, so that a type has ties and fills more than a batch.
  examples = List.filled_by(3 * per_side, at => Example {
    cell_type: "type{at % per_side / brain.neurons_per_type}",
    shape: right[at % per_side],
  })

  for number in 0..200 {
    check_homes(load(brain.swc_text(brain.fragment(number, per_side))), examples)
  }
}
