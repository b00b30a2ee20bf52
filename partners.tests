import random
import vectors { vec3 }
import ./support/handmade { chain, midline, rail, shape, short_rail }
import ./support/synthetic { across, any_direction, cable_of, cut_out, grow, twig, vary }

const at_200 = Plane { point: vec3(200.0, 0.0, 0.0) }

fn indexes(found: [Partners]) -> List<(Int, Int)> {
  found.map(pair => (Int(pair.left), Int(pair.right)))
}

// Describes each pair and its scores. Swapping the sides has to give the same pairs, and so does
// starting from the left side's mirror image.
fn pairs_of(left: [Shape], right: [Shape], rule: PartnerRule = PartnerRule {}) -> List<Text> {
  found = find_partners(left, right, rule)

  swapped = find_partners(right, left, rule).map(pair => Partners {
    left: pair.right,
    right: pair.left,
    left_score: pair.right_score,
    right_score: pair.left_score,
  })

  expect swapped.sorted_by(pair => pair.left) == found

  images = left.map(given => shape(across(given.tree.nodes)))
  expect find_mirror_partners(images, right, midline, rule) == found

  found.map(pair => {
    "{pair.left} with {pair.right}: {pair.left_score.to_fixed(2)} {pair.right_score.to_fixed(2)}"
  })
}

test clear_favorite {
  [], 0.0                 => none
  [0.25, 0.75, 0.5], 0.25 => 1
  [0.25, 0.75, 0.5], 0.26 => none
  [0.5, 0.5], 0.0         => none
  [0.0], 0.0              => none
  [0.125], 0.25           => none
  [0.25], 0.25            => 0
}

test "mirror partners are found among neurons that overlap, and an odd one is left out" {
  types = List.filled_by(5, seed => grow(seed, vec3(100.0, F64(seed) * 4.0, 0.0), 200))
  left = types[..4].map(nodes => shape(nodes))
  right = [3, 4, 0, 1].map(at => shape(across(vary(types[at], at, 1.5), 200.0)))
  expect indexes(find_mirror_partners(left, right, at_200)) == [(0, 2), (1, 3), (3, 0)]
}

test "a close rival on either side prevents a pair, unless the margin is smaller" {
  (one, two) = ([short_rail(0.0)], [short_rail(2.0), short_rail(-1.0)])
  expect find_partners(one, two).is_empty() and find_partners(two, one).is_empty()
  expect indexes(find_partners(one, two, PartnerRule { margin: 0.05 })) == [(0, 1)]
  expect indexes(find_partners(two, one, PartnerRule { margin: 0.05 })) == [(1, 0)]
}

test "a preference that isn't returned makes no pair" {
  expect indexes(find_partners([short_rail(5.0), short_rail(1.0)], [short_rail(0.0)])) == [(1, 0)]
}

test "identical rivals are never told apart" {
  expect find_partners([short_rail(0.0)], [short_rail(0.0), short_rail(0.0)], PartnerRule {
    margin: 0.0,
  }).is_empty()
}

test "neurons that are barely alike aren't partners just for lack of rivals" {
  expect find_partners([short_rail(0.0)], [short_rail(7.0)]).is_empty()
  expect find_partners([short_rail(0.0)], [short_rail(7.0)], PartnerRule { min_score: 0.25 }).size
    == 1
}

test "an incomplete neuron isn't held to the score of the parts it lacks" {
  (short, whole) = (rail(0.0, 10.0), rail(0.0, 100.0))
  [pair] = find_partners([short], [whole]) else panic("expected one pair")
  expect pair.left_score == 1.0 and pair.right_score < 0.2
  expect find_partners([whole], [short]).size == 1
}

test "an exact half of a neuron is its partner, and not a whole neuron that runs nearby" {
  expect pairs_of([rail(0.0, 50.0), rail(4.0, 100.0)], [rail(0.0, 100.0)])
    == ["0 with 0: 1.00 0.55"]
}

test "neighbors that are cut short on opposite sides each find their own partner" {
  expect pairs_of([rail(0.0, 100.0), rail(4.0, 50.0)], [rail(0.0, 50.0), rail(4.0, 100.0)])
    == ["0 with 0: 0.55 1.00", "1 with 1: 1.00 0.55"]
}

test "a neuron is never paired with a lookalike if a large piece of it is on the other side" (
  seed: u16,
) {
  var rng = random.new(seed)
  whole = grow(seed, vec3(100.0, 0.0, 0.0), 200, step: 0.3 + rng.float())
  piece = cut_out(whole[..rng.between(30, 200)], seed, rng.below(10), 0.01)
  if cable_of(piece) < 0.101 * cable_of(whole) { return }

  var others = List.filled_by(rng.between(1, 3), at => vary(whole, at, 6.0 * rng.float()))
  place = rng.below(others.size + 1)
  others.insert(place, piece)

  (mine, theirs) = ([shape(whole)], others.map(nodes => shape(nodes)))
  rule = PartnerRule { margin: F64(rng.below(4)) / 20.0, min_score: rng.float() }
  expect find_partners(mine, theirs, rule).all(pair => pair.right == place)
  expect find_partners(theirs, mine, rule).all(pair => pair.left == place)
  expect find_mirror_partners([shape(across(whole, 200.0))], theirs, at_200, rule)
    .all(pair => pair.right == place)

  images = others.map(nodes => shape(across(nodes, 200.0)))
  expect find_mirror_partners(images, mine, at_200, rule).all(pair => pair.left == place)
}

test "debris that lies on a neuron doesn't block its partner, unless the least share is 0" {
  (left, right) = ([rail(1.0, 100.0), rail(0.0, 5.0)], [rail(0.0, 100.0)])
  expect pairs_of(left, right) == ["0 with 0: 0.98 0.98"]
  expect pairs_of(left, right, PartnerRule { least_share: 0.0 }).is_empty()
}

test "a whole twin and an exact half are a tie, unless the least share is over a half" {
  (left, right) = ([rail(0.0, 100.0), rail(0.0, 50.0)], [rail(0.0, 100.0)])
  expect pairs_of(left, right).is_empty()
  expect pairs_of(left, right, PartnerRule { margin: 0.0 }).is_empty()
  expect pairs_of(left, right, PartnerRule { least_share: 0.6 }) == ["0 with 0: 1.00 1.00"]
}

test "a piece with under the least share has to lead by the whole neuron's score for it" {
  (left, right) = ([rail(0.0, 4.0)], [rail(0.0, 100.0)])
  expect pairs_of(left, right).is_empty()
  expect pairs_of(left, right, PartnerRule { least_share: 0.0 }) == ["0 with 0: 1.00 0.09"]
}

test "a piece beats a whole rival with just over a tenth of the cable, and not with just under" {
  (rival, right) = (rail(4.0, 100.0), [rail(0.0, 100.0)])
  expect pairs_of([rail(0.0, 11.0), rival], right) == ["0 with 0: 1.00 0.16"]
  expect pairs_of([rail(0.0, 9.0), rival], right) == ["1 with 0: 0.71 0.71"]
}

test "the least share is of the traced length, less any component that gets no firm point" (
  seed: u16,
  step: u8,
) {
  whole = grow(seed, vec3(0.0, 0.0, 0.0), 400, step: [0.1, 0.3, 0.6, 2.5][step % 4])
  piece = whole[..50 + step / 4]
  speck = twig(vec3(0.0, 9.0, 0.0), vec3(0.9, 9.0, 0.0))
  (left, right) = ([shape(piece + speck)], [shape(whole + speck)])

  // At this margin, only a rank of 1 will do.
  // A piece that's within a ten-millionth of the least share counts as having it.
  share = cable_of(piece) / cable_of(whole) / (1.0 - 1e-7)
  expect find_partners(left, right, PartnerRule { margin: 1.0, least_share: share - 1e-9 }).size
    == 1
  expect find_partners(left, right, PartnerRule { margin: 1.0, least_share: share + 1e-9 })
    .is_empty()
}

test "the higher of an incomplete pair's scores is held to the minimum score" {
  (left, right) = ([rail(7.0, 50.0)], [rail(0.0, 100.0)])
  expect pairs_of(left, right).is_empty()
  expect pairs_of(left, right, PartnerRule { min_score: 0.25 }) == ["0 with 0: 0.26 0.14"]
}

test "a piece that's cut between nodes scores just under 1, so it takes a margin to tie with a twin" {
  (left, right) = ([rail(0.0, 100.0), rail(0.0, 50.5)], [rail(0.0, 100.0)])
  expect pairs_of(left, right, PartnerRule { margin: 0.01 }).is_empty()
  expect pairs_of(left, right, PartnerRule { margin: 0.0 }) == ["0 with 0: 1.00 1.00"]
}

test "an empty side has no partners, and mixed settings are refused" {
  expect find_partners([], [short_rail(0.0)]).is_empty()
    and find_partners([short_rail(0.0)], []).is_empty()

  other = Shape(short_rail(0.0).tree, Settings { reach: 5.0 })
  expect find_partners([short_rail(0.0)], [short_rail(0.0), other]) fails MixedSettings {}
}

test "mirror partners are refused for mixed settings, or an image that overflows" {
  other = Shape(short_rail(0.0).tree, Settings { spacing: 2.0 })
  expect find_mirror_partners([other], [short_rail(0.0)], at_200) fails MixedSettings {}

  far = Plane { point: vec3(1e308, 0.0, 0.0) }
  expect find_mirror_partners([short_rail(0.0)], [short_rail(0.0)], far) fails TreeError.not_finite(
    1
  )
}

// Returns a straight twig with a node every tenth of a spacing.
fn fine_twig(start: Position, direction: Position, edge_count: Size) -> List<Node> {
  chain(List.filled_by(edge_count + 1, at => start + direction * (F64(at) / 10.0)))
}

test "a speck whose mirror image gets no firm point doesn't keep the others from their partners" {
  speck = shape(synthetic.speck())
  plane = Plane { point: vec3(200.25, 0.0, 0.0) }
  expect speck.mirrored(plane) fails ShapeError.too_short

  found = find_mirror_partners([speck, short_rail(50.0)], [short_rail(50.0).mirrored(plane)], plane)
  expect indexes(found) == [(1, 0)]
}

test "whatever shapes are accepted, each that has a mirror twin finds it, in any plane" (
  seed: u16,
) {
  var rng = random.new(seed)
  plane = Plane { point: any_direction(edit rng) * 50.0, normal: any_direction(edit rng) }
  var left = List<Shape>(), right = List<Shape>(), expected = List<(Int, Int)>()
  for at in 0..30 {
    start = vec3(F64(at) * 30.0, 0.0, 0.0) + any_direction(edit rng)
    traced = Tree(fine_twig(start, any_direction(edit rng), 10 + rng.below(20)))
    left.push(Shape(traced) catch ShapeError.too_short { continue })
    right.push(Shape(traced.mirrored(plane)) catch ShapeError.too_short { continue })
    expected.push((left.size - 1, right.size - 1))
  }

  expect indexes(find_mirror_partners(left, right, plane)) == expected
}

fn plain_rank(chooser: Shape, candidate: Shape, least_share: F64) -> F64 {
  own = score(chooser, candidate)
  is_debris =
    cable_of(candidate.tree.nodes) < least_share * cable_of(chooser.tree.nodes) * (1.0 - 1e-7)
  if is_debris { own } else { max(own, score(candidate, chooser)) }
}

type Heights = List<u8> where it.size <= 5

test "partners are just the pairs that the rule describes" (
  lefts: Heights,
  rights: Heights,
  gap: u8,
  share: u8,
) {
  left = lefts.map(height => rail(F64(height % 16), 2.0 + F64(height / 32)))
  right = rights.map(height => rail(F64(height % 16), 2.0 + F64(height / 32)))

  // No ratio of two of those lengths is right on one of these shares, where rounding would decide.
  least_share = [0.0, 0.1, 0.35, 0.55, 0.7, 0.99][share % 6]
  rule = PartnerRule { margin: F64(gap % 6) / 10.0, least_share }

  var expected = List<Partners>()
  for i, one in left {
    for j, other in right {
      (there, back) = (score(one, other), score(other, one))
      (ours, theirs) = (plain_rank(one, other, least_share), plain_rank(other, one, least_share))
      var gaps: List<F64> = [ours, theirs]
      for k, rival in right {
        if k != j { gaps.push(ours - plain_rank(one, rival, least_share)) }
      }

      for k, rival in left {
        if k != i { gaps.push(theirs - plain_rank(other, rival, least_share)) }
      }

      if gaps.all(lead => lead > 0.0 and lead >= rule.margin) and max(there, back) >= 0.3 {
        expected.push(Partners { left: i, right: j, left_score: there, right_score: back })
      }
    }
  }

  expect find_partners(left, right, rule) == expected
}
