import random { Rng }
import vectors { vec3 }
import ./support/handmade { midline, origin, rail, shape, trunk }
import ./support/plain_groups
import ./support/plain_ranks { all_scores }
import ./support/synthetic { across, cable_of, cut_out, grow, twig, vary }

fn rails(heights: [F64]) -> List<Shape> { heights.map(height => rail(height)) }

// Starting from the left side's mirror image has to give the same, and swapping the sides the same
// groups. Those with one neuron on each side have to be the partners.
fn grouping_of(left: [Shape], right: [Shape], rule: PartnerRule = PartnerRule {}) -> Grouping {
  found = find_groups(left, right, rule)
  images = left.map(given => shape(across(given.tree.nodes)))
  expect find_mirror_groups(images, right, midline, rule) == found

  swapped = find_groups(right, left, rule).groups
    .map(group => Group { left: group.right, right: group.left })

  expect swapped.sorted_by(group => group.left[0]) == found.groups

  pairs =
    find_partners(left, right, rule).map(pair => Group { left: [pair.left], right: [pair.right] })

  expect found.groups.filter(group => group.left.size == 1 and group.right.size == 1) == pairs
  found
}

fn Grouping.members(self) -> List<Text> { @groups.map(group => "{group.left} {group.right}") }

fn Grouping.verdicts(self) -> List<Verdict> { (@left + @right).map(one => one.verdict) }

fn Standing.ranks(self) -> List<Text> {
  @shortlist.map(entry => "{entry.index}: {entry.rank.to_fixed(2)}")
}

test "sisters that block each other as partners are a group" {
  found = grouping_of(rails([0.0, 1.0, 50.0]), rails([50.0, 2.0, 0.0]))
  expect found.members() == ["[0, 1] [1, 2]", "[2] [0]"]
  expect found.verdicts()
    == [:member(0), :member(0), :member(1), :member(1), :member(0), :member(0)]
  expect found.left[0].ranks() == ["2: 1.00", "1: 0.92"]
  expect found.right[1].ranks() == ["1: 0.98", "0: 0.92"]
}

test "a whole twin and an exact half are one group, whose scores say which is incomplete" {
  (left, right) = ([rail(0.0), rail(0.0, 50.0)], [rail(0.0)])
  found = grouping_of(left, right, PartnerRule { margin: each(0.1, 0.0) })
  expect found.members() == ["[0, 1] [0]"]
  expect found.right[0].ranks() == ["0: 1.00", "1: 1.00"]

  half = found.right[0].shortlist[1]
  expect half.own_score.to_fixed(2) == "0.55" and half.their_score == 1.0

  stricter = grouping_of(left, right, PartnerRule { least_share: 0.6 })
  expect stricter.members() == ["[0] [0]"] and stricter.left[1].verdict == :leans(0)
}

test "a worse match and debris lean toward a group, and a wide margin lets only the match in" {
  (left, right) = ([rail(0.0), rail(4.0), rail(0.0, 5.0)], [rail(0.0)])
  found = grouping_of(left, right)
  expect found.members() == ["[0] [0]"]
  expect found.verdicts() == [:member(0), :leans(0), :leans(0), :member(0)]
  expect found.left[1].ranks() == ["0: 0.71"] and found.left[2].ranks() == ["0: 1.00"]

  wider = grouping_of(left, right, PartnerRule { margin: 0.35 })
  expect wider.members() == ["[0, 1] [0]"] and wider.left[2].verdict == :leans(0)
}

test "a neuron between two groups doesn't join them" {
  found = grouping_of(rails([0.0, 10.0, 5.0]), rails([0.0, 10.0]))
  expect found.members() == ["[0] [0]", "[1] [1]"]
  expect found.left[2].verdict == :unsettled and found.left[2].ranks() == ["0: 0.56", "1: 0.56"]
}

test "a chain of shortlists is one group" {
  found = grouping_of(rails([0.0, 4.0, 8.0]), rails([2.0, 6.0]))
  expect found.members() == ["[0, 1, 2] [0, 1]"]
  expect found.left[0].ranks() == ["0: 0.92"] and found.left[2].ranks() == ["1: 0.92"]
}

test "two that list each other aren't a group if one also lists a member of another" {
  found = grouping_of(rails([0.0, 3.0]), rails([-3.0, 3.0]))
  expect found.members() == ["[1] [1]"]
  expect found.verdicts() == [:unsettled, :member(0), :unsettled, :member(0)]
  expect found.left[0].ranks() == ["0: 0.83", "1: 0.83"] and found.right[0].ranks() == ["0: 0.83"]
}

test "there's no group if one of those gathered has no match" {
  (left, right) = (rails([0.0]), rails([6.5, -7.0]))
  found = grouping_of(left, right)
  expect found.groups.is_empty() and found.verdicts() == [:unsettled, :unsettled, :no_match]
  expect found.left[0].ranks() == ["0: 0.33", "1: 0.26"] and found.right[1].shortlist.is_empty()
  expect grouping_of(left, right, PartnerRule { min_score: 0.25 }).members() == ["[0] [0, 1]"]
}

test "a piece with under the least share is in a group only if the whole neuron lists it" {
  (left, right) = ([rail(0.0, 4.0)], [rail(0.0)])
  found = grouping_of(left, right)
  expect found.groups.is_empty() and found.verdicts() == [:unsettled, :no_match]
  expect found.left[0].ranks() == ["0: 1.00"]

  looser = grouping_of(left, right, PartnerRule { margin: 0.05 })
  expect looser.members() == ["[0] [0]"] and looser.right[0].ranks() == ["0: 0.09"]
}

test "nobody has a match on an empty side" {
  found = grouping_of([rail(0.0, 4.0)], [])
  expect found.groups.is_empty() and found.verdicts() == [:no_match]
  expect grouping_of([], []) == Grouping { groups: [], left: [], right: [] }
}

test "groups are refused for mixed settings" {
  other = Shape(rail(0.0).tree, Settings { reach: 5.0 })
  expect find_groups([rail(0.0)], [rail(0.0), other]) fails MixedSettings {}
}

test "mirror groups are refused for mixed settings, or an image that overflows" {
  other = Shape(rail(0.0).tree, Settings { spacing: 2.0 })
  expect find_mirror_groups([other], [rail(0.0)], midline) fails MixedSettings {}

  far = Plane { point: vec3(1e308, 0.0, 0.0) }
  expect find_mirror_groups([rail(0.0)], [rail(0.0)], far) fails TreeError.not_finite(1)
}

test "one mirror image that's too wide fails mirror partners and mirror groups for everyone" {
  diagonal = shape(twig(origin, vec3(15_000.0, 15_000.0, 0.0)))
  (left, right) = ([shape(trunk()), diagonal], [shape(trunk())])
  tilted = Plane { point: origin, normal: vec3(0.924, 0.383, 0.0) }
  expect find_mirror_partners(left, right, tilted) fails ShapeError.too_wide
  expect find_mirror_groups(left, right, tilted) fails ShapeError.too_wide
}

const rounding_plane = Plane { point: vec3(200.25, 0.0, 0.0) }

// This gets a firm point, but its mirror image in `rounding_plane` doesn't.
fn speck() -> Shape { shape(synthetic.speck()) }

test "a speck whose mirror image gets no firm point has no match, and the others keep their indexes" {
  expect speck().mirrored(rounding_plane) fails ShapeError.too_short

  left = [speck(), rail(0.0), speck(), rail(1.0), rail(4.0), speck()]
  right = [rail(0.0).mirrored(rounding_plane)]
  found = find_mirror_groups(left, right, rounding_plane, PartnerRule { least_share: 0.0 })
  expect found.members() == ["[1, 3] [0]"]
  expect found.verdicts()
    == [:no_match, :member(0), :no_match, :member(0), :leans(0), :no_match, :member(0)]
  expect found.left[0].shortlist.is_empty() and found.left[4].ranks() == ["0: 0.71"]
  expect found.right[0].ranks() == ["1: 1.00", "3: 0.98"]
}

test "swapping the sides mirrors the other neurons, so a speck can then be a member" {
  (left, right) = ([speck()], [rail(0.0).mirrored(rounding_plane)])
  rule = PartnerRule { least_share: 0.0 }
  expect find_mirror_groups(left, right, rounding_plane, rule).groups.is_empty()
  expect find_mirror_groups(right, left, rounding_plane, rule).members() == ["[0] [0]"]
}

// Few heights and lengths are used, so that there are many ties.
fn any_rails(edit rng: Rng) -> List<Shape> {
  List.filled_by(
    rng.below(8),
    _ => rail(F64(rng.below(24)), [2.0, 3.0, 7.0, 8.0, 9.0][rng.below(5)]),
  )
}

// No ratio of two of those lengths is right on one of these shares, where rounding would decide.
fn any_rule(edit rng: Rng) -> PartnerRule {
  PartnerRule {
    margin: [0.0, 0.02, 0.1, 0.1, 0.2, 0.5, 1.0][rng.below(7)],
    min_score: [0.0, 0.3, 0.3, 0.8, 1.0][rng.below(5)],
    least_share: [0.0, 0.1, 0.35, 0.55, 0.99][rng.below(5)],
  }
}

test "groups, verdicts and shortlists are those of scoring every pair in full" (seed: u32) {
  var rng = random.new(seed)
  for _ in 0..5 {
    (left, right, rule) = (any_rails(edit rng), any_rails(edit rng), any_rule(edit rng))
    expect grouping_of(left, right, rule)
      == plain_groups.find(all_scores(left, right), all_scores(right, left), rule)
  }
}

fn any_order(count: Size, edit rng: Rng) -> List<Size> {
  var order = List.filled_by(count, at => Size(at))
  rng.shuffle(edit order)
  order
}

test "reordering the lists never changes who's grouped with whom" (seed: u32) {
  var rng = random.new(seed)
  (left, right, rule) = (any_rails(edit rng), any_rails(edit rng), any_rule(edit rng))
  (ours, theirs) = (any_order(left.size, edit rng), any_order(right.size, edit rng))

  reordered = find_groups(ours.map(at => left[at]), theirs.map(at => right[at]), rule)
  groups = reordered.groups.map(group => Group {
    left: group.left.map(at => ours[at]).sorted(),
    right: group.right.map(at => theirs[at]).sorted(),
  })

  expect groups.sorted_by(group => group.left[0]) == find_groups(left, right, rule).groups
}

test "a neuron is never grouped without a large piece of it that's on the other side" (seed: u16) {
  var rng = random.new(seed)
  whole = grow(seed, vec3(100.0, 0.0, 0.0), 200, step: 0.3 + rng.float())
  piece = cut_out(whole[..rng.between(30, 200)], seed, rng.below(10), 0.01)
  if cable_of(piece) < 0.101 * cable_of(whole) { return }

  others = [piece] + List.filled_by(rng.between(1, 3), at => vary(whole, at, 4.0 * rng.float()))
  rule = PartnerRule { ..any_rule(edit rng), least_share: 0.1 }
  found = find_groups([shape(whole)], others.map(nodes => shape(nodes)), rule)
  expect found.groups.all(group => group.right.has(0))
  expect found.left[0].shortlist[0].index == 0
}
