// Finds the groups of sister cells on two sides of a brain, and says why any neuron is left out.

part of neuromatch

import parallel

// Neurons whose shortlists lead from each of them to all the others, and to nobody else. The
// indexes are into each side's list, in rising order.
pub data Group { left: List<Size>, right: List<Size> }

// A number here is an index into the list of groups.
pub type Verdict =
  | member(Size)
  | leans(Size)  // it isn't a member, but everyone on its shortlist is
  | no_match     // its shortlist is empty
  | unsettled

pub data Standing { verdict: Verdict, shortlist: List<Candidate> }

pub data Grouping {
  groups: List<Group>,    // in the order of their first left members
  left: List<Standing>,   // one for each neuron of the left side's list
  right: List<Standing>,  // and of the right side's
}

// Mirrors the left side in the midline, and then finds the groups. A speck whose mirror image is
// too short to get a point has no match, and is on nobody's shortlist.
pub fn find_mirror_groups(
  left: [Shape],
  right: [Shape],
  midline: Plane,
  rule: PartnerRule = PartnerRule {},
) -> Grouping fails TreeError | ShapeError | MixedSettings {
  images = parallel.map(left, shape => image_of(shape, midline))
  check_settings(left, right)

  (places, clouds) = those_present(images)
  group_up(clouds, clouds_of(right), rule).with_left_at(places, left.size)
}

// Names each left neuron by its place in a list of `count`. Those in other places have no match.
fn Grouping.with_left_at(take self, places: [Size], count: Size) -> Grouping {
  for edit group in @groups { group.left = group.left.map(at => places[at]) }
  for edit standing in @right {
    for edit entry in standing.shortlist { entry.index = places[entry.index] }
  }

  var left = List.filled(count, Standing { verdict: :no_match, shortlist: [] })
  for at, standing in take @left { left[places[at]] = standing }
  Grouping { groups: @groups, left, right: @right }
}

// Finds the groups between two lists that are already in one space, by the same ranks as partners.
// Those with one neuron on each side are the partners.
pub fn find_groups(left: [Shape], right: [Shape], rule: PartnerRule = PartnerRule {}) -> Grouping
    fails MixedSettings {
  claim fails == have_mixed_settings(left, right)

  check_settings(left, right)
  group_up(clouds_of(left), clouds_of(right), rule)
}

fn group_up(left: [read Cloud], right: [read Cloud], rule: PartnerRule) -> Grouping {
  proved require have_one_reach(left, right)

  ours = parallel.filled_by(left.size, at => shortlist_of(left[at], right, rule))
  theirs = parallel.filled_by(right.size, at => shortlist_of(right[at], left, rule))
  grouped(ours, theirs)
}

fn grouped(left: [List<Candidate>], right: [List<Candidate>]) -> Grouping {
  // The left neurons are numbered first, so a circle's lowest node is its first left member.
  links = left.map(shortlist => shortlist.map(entry => Size(left.size + entry.index)))
    + right.map(shortlist => shortlist.map(entry => entry.index))

  found = circles.find(links)
  (ours, theirs) = (found.numbers[..left.size], found.numbers[left.size..])
  Grouping {
    groups: List.filled_by(found.count, number => Group {
      left: members_of(number, ours),
      right: members_of(number, theirs),
    }),
    left: List.filled_by(left.size, at => standing_of(ours[at], left[at], theirs)),
    right: List.filled_by(right.size, at => standing_of(theirs[at], right[at], ours)),
  }
}

fn members_of(group: Size, numbers: [Size?]) -> List<Size> {
  List.filled_by(numbers.size, at => Size(at)).filter(at => numbers[at] == group)
}

// Takes a neuron's group, if it has one, and that of each neuron on the other side.
fn standing_of(group: Size?, shortlist: [Candidate], others: [Size?]) -> Standing {
  proved require every entry in shortlist { entry.index < others.size }

  Standing { verdict: verdict_of(group, shortlist.map(entry => others[entry.index])), shortlist }
}

// Takes a neuron's group, if it has one, and that of each neuron on its shortlist.
fn verdict_of(group: Size?, listed: [Size?]) -> Verdict {
  if group is some(number) { return :member(number) }
  if listed.is_empty() { return :no_match }
  if listed[0] is some(number) and listed.all(other => other == number) { return :leans(number) }
  :unsettled
}
