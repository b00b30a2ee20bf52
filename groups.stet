// Finds the groups of sister cells on two sides of a brain, and says why any neuron is left out.

part of neuromatch

import parallel

// Neurons whose shortlists lead from each of them to all the others, and to nobody else. The
// indexes are into each side's list, in rising order.
pub data Group { left: List<Size>, right: List<Size> }

// A number here is an index into the list of groups.
pub type Verdict =
  | member(Size)
  | leans(Size)  // it isn't a member, but everyone on its shortlist is
  | no_match     // its shortlist is empty
  | unsettled

pub data Standing { verdict: Verdict, shortlist: List<Candidate> }

pub data Grouping {
  groups: List<Group>,    // in the order of their first left members
  left: List<Standing>,   // one for each neuron of the left side's list
  right: List<Standing>,  // and of the right side's
}

// Mirrors the left side in the midline, and then finds the groups. A speck whose mirror image is
// too short to get a firm point has no match, and is on nobody's shortlist.
pub fn find_mirror_groups(
  left: [Shape],
  right: [Shape],
  midline: Plane,
  rule: PartnerRule = PartnerRule {},
) -> Grouping fails TreeError | ShapeError | MixedSettings {
  spec kept = places_with_images(left, midline)
  spec ours = images_of(left, midline)
  spec theirs = right.map(shape => shape.cloud)

  claim if succeeds {
    any found: Grouping {
      follows_its_shortlists(found)
        and puts_nobody_in_two_groups(found)
        and (if skips_safely_between(ours, theirs) {
          keeps_the_group_rules(found, ours, theirs, rule)
        })
        and is_grouping_by_place(result, found, kept, left.size)
    }
  }

  claim succeeds == can_mirror_left(left, right, midline)

  mirrored = mirror_left(left, right, midline)
  found = group_up(mirrored.clouds(), clouds_of(right), rule)
  found.with_left_at(mirrored.places, left.size)
}

// Names each left neuron by its place in a list of `count`. Those in other places have no match.
fn Grouping.with_left_at(self, places: [Size], count: Size) -> Grouping {
  proved require places.size == @left.size and are_rising_below(places, count)
  proved require has_right_members(self) and has_right_verdicts(@right, @left)

  claim is_grouping_by_place(result, self, places, count)

  var left = List.filled(count, Standing { verdict: :no_match, shortlist: [] })
  for at, standing in @left {
    invariant left.size == count and every k in 0..at { identical(left[places[k]], @left[k]) }

    left[places[at]] = standing
  }

  Grouping {
    groups: @groups.map(group => Group { ..group, left: group.left.map(at => places[at]) }),
    left,
    right: @right.map(standing => Standing {
      verdict: standing.verdict,
      shortlist: standing.shortlist.map(entry => Candidate { ..entry, index: places[entry.index] }),
    }),
  }
}

// Finds the groups between two lists that are already in one space, by the same ranks as partners.
// Those with one neuron on each side are the partners.
pub fn find_groups(left: [Shape], right: [Shape], rule: PartnerRule = PartnerRule {}) -> Grouping
    fails MixedSettings {
  spec ours = left.map(shape => shape.cloud)
  spec theirs = right.map(shape => shape.cloud)

  claim if succeeds {
    follows_its_shortlists(result) and puts_nobody_in_two_groups(result)
  }

  claim if succeeds and skips_safely_between(ours, theirs) {
    keeps_the_group_rules(result, ours, theirs, rule)
  }

  claim fails == have_mixed_settings(left, right)

  check_settings(left, right)
  group_up(clouds_of(left), clouds_of(right), rule)
}

fn group_up(left: [read Cloud], right: [read Cloud], rule: PartnerRule) -> Grouping {
  proved require have_one_reach(left, right)

  claim result.left.size == left.size and result.right.size == right.size
  claim follows_its_shortlists(result) and puts_nobody_in_two_groups(result)
  claim if skips_safely_between(left, right) { keeps_the_group_rules(result, left, right, rule) }

  ours = parallel.filled_by(left.size, at => shortlist_of(left[at], right, rule))
  theirs = parallel.filled_by(right.size, at => shortlist_of(right[at], left, rule))
  found = grouped(ours, theirs)
  prove if skips_safely_between(left, right) { has_true_shortlists(found, left, right, rule) }
  proof group_rules_follow(found, left, right, rule)
  found
}

fn grouped(left: [List<Candidate>], right: [List<Candidate>]) -> Grouping {
  proved require are_below(left, right.size) and are_below(right, left.size)

  claim have_shortlists(result.left, left) and have_shortlists(result.right, right)
  claim follows_its_shortlists(result)

  links = links_of(left, right)
  circled = circles.find(links)
  (ours, theirs) = (circled.numbers[..left.size], circled.numbers[left.size..])
  Grouping {
    groups: List.filled_by(circled.count, number => Group {
      left: members_of(number, ours),
      right: members_of(number, theirs),
    }),
    left: standings_of(left, ours, theirs),
    right: standings_of(right, theirs, ours),
  }
}

// The left neurons are numbered first, so a circle's lowest node is its first left member.
fn links_of(left: [List<Candidate>], right: [List<Candidate>]) -> List<List<Size>> {
  proved require are_below(left, right.size) and are_below(right, left.size)

  claim result.size == left.size + right.size and circles.are_nodes(result)
  claim every at, shortlist in left { are_targets(result[at], shortlist, left.size) }
  claim every at, shortlist in right { are_targets(result[left.size + at], shortlist, 0) }

  left.map(shortlist => shortlist.map(entry => Size(left.size + entry.index)))
    + right.map(shortlist => shortlist.map(entry => entry.index))
}

fn members_of(group: Size, numbers: [Size?]) -> List<Size> {
  claim are_places_of(result, group, numbers)

  List.filled_by(numbers.size, at => Size(at)).filter(at => numbers[at] == group)
}

// Takes the group, if any, of each neuron on this side and on the other.
fn standings_of(shortlists: [List<Candidate>], ours: [Size?], theirs: [Size?]) -> List<Standing> {
  proved require ours.size == shortlists.size and are_below(shortlists, theirs.size)

  claim have_shortlists(result, shortlists)
  claim identical(groups_in(result), ours)
  claim every standing in result {
    is_right_verdict(standing.verdict, standing.shortlist, theirs)
  }

  List.filled_by(shortlists.size, at => Standing {
    verdict: verdict_of(ours[at], shortlists[at], theirs),
    shortlist: shortlists[at],
  })
}

fn verdict_of(group: Size?, shortlist: [Candidate], theirs: [Size?]) -> Verdict {
  proved require every entry in shortlist { entry.index < theirs.size }

  claim result.group() == group and is_right_verdict(result, shortlist, theirs)

  if group is some(number) { return :member(number) }
  best = shortlist.first() else return :no_match
  number = theirs[best.index] else return :unsettled
  if shortlist.all(entry => theirs[entry.index] == number) { :leans(number) } else { :unsettled }
}

spec fn puts_nobody_in_two_groups(found: Grouping) -> Bool {
  every j in 0..found.groups.size {
    every i in 0..j {
      (every at in found.groups[i].left { not found.groups[j].left.has(at) })
        and every at in found.groups[i].right { not found.groups[j].right.has(at) }
    }
  }
}

spec fn keeps_the_group_rules(
  found: Grouping,
  left: [Cloud],
  right: [Cloud],
  rule: PartnerRule,
) -> Bool {
  has_true_shortlists(found, left, right, rule)
    and (every group in found.groups {
      (every at in group.left {
        at < left.size and belongs_with(left[at], group.right, right, rule)
      })
        and every at in group.right {
          at < right.size and belongs_with(right[at], group.left, left, rule)
        }
    })
    and every i in 0..left.size {
      every j in 0..right.size {
        has_pair(found, i, j) == are_partners(left, right, i, j, rule)
      }
    }
}

// The neuron's best candidate is a member, and leads every outsider by the margin. No outsider is a
// large piece of it.
spec fn belongs_with(neuron: Cloud, members: [Size], others: [Cloud], rule: PartnerRule) -> Bool {
  ranks = all_ranks(neuron, others, rule)
  any best in members {
    best < others.size and every at, other in others {
      ranks[at] <= ranks[best]
        and (members.has(at)
          or (ranks[best] > ranks[at]
            and ranks[best] - ranks[at] >= rule.margin
            and not is_piece(other, neuron, rule.least_share)))
    }
  }
}

spec fn has_pair(found: Grouping, left: Int, right: Int) -> Bool {
  any group in found.groups { is_only(left, group.left) and is_only(right, group.right) }
}

spec fn is_only(neuron: Int, members: [Size]) -> Bool { members.size == 1 and members[0] == neuron }

spec fn has_true_shortlists(
  found: Grouping,
  left: [Cloud],
  right: [Cloud],
  rule: PartnerRule,
) -> Bool {
  found.left.size == left.size
    and found.right.size == right.size
    and (every at, standing in found.left {
      is_shortlist(standing.shortlist, left[at], right, rule)
    })
    and every at, standing in found.right {
      is_shortlist(standing.shortlist, right[at], left, rule)
    }
}

// The groups and the verdicts are just those that the shortlists call for.
spec fn follows_its_shortlists(found: Grouping) -> Bool {
  has_right_verdicts(found.left, found.right)
    and has_right_verdicts(found.right, found.left)
    and has_right_members(found)
    and any links: List<List<Size>> {
      any circled: circles.Circles { is_made_from(found, links, circled) }
    }
}

spec fn is_made_from(found: Grouping, links: [List<Size>], circled: circles.Circles) -> Bool {
  are_links_of(found, links)
    and circles.are_nodes(links)
    and circles.are_circles_of(circled, links)
    and are_its_groups(found, circled)
}

// Each neuron is a node, from the left side's first on, with links to those on its shortlist.
spec fn are_links_of(found: Grouping, links: [List<Size>]) -> Bool {
  count = found.left.size
  links.size == count + found.right.size
    and (every at, standing in found.left { are_targets(links[at], standing.shortlist, count) })
    and every at, standing in found.right { are_targets(links[count + at], standing.shortlist, 0) }
}

spec fn are_targets(targets: [Size], shortlist: [Candidate], first: Int) -> Bool {
  targets.size == shortlist.size
    and every k, entry in shortlist { targets[k] == first + entry.index }
}

spec fn are_its_groups(found: Grouping, circled: circles.Circles) -> Bool {
  circled.count == found.groups.size
    and circled.numbers == groups_in(found.left) + groups_in(found.right)
}

// Each group lists just the neurons whose verdicts say that they're its members.
spec fn has_right_members(found: Grouping) -> Bool {
  every number, group in found.groups {
    are_places_of(group.left, number, groups_in(found.left))
      and are_places_of(group.right, number, groups_in(found.right))
  }
}

spec fn are_places_of(members: [Size], group: Int, numbers: [Size?]) -> Bool {
  (every at in members { at < numbers.size })
    and (every at, number in numbers { members.has(at) == (number == group) })
    and every j in 0..members.size {
      every i in 0..j { members[i] < members[j] }
    }
}

spec fn has_right_verdicts(ours: [Standing], theirs: [Standing]) -> Bool {
  every standing in ours {
    is_right_verdict(standing.verdict, standing.shortlist, groups_in(theirs))
  }
}

// Who's a member is up to the circles, so this only tells the other three apart.
spec fn is_right_verdict(verdict: Verdict, shortlist: [Candidate], theirs: [Size?]) -> Bool {
  (every entry in shortlist { entry.index < theirs.size }) and match verdict {
    :member(_) => true
    :leans(number) => shortlist.size > 0 and are_all_in(number, shortlist, theirs)
    :no_match => shortlist.size == 0
    :unsettled => every number: Size { not are_all_in(number, shortlist, theirs) }
  }
}

spec fn are_all_in(group: Size, shortlist: [Candidate], theirs: [Size?]) -> Bool {
  every entry in shortlist { entry.index < theirs.size and theirs[entry.index] == group }
}

spec fn groups_in(standings: [Standing]) -> [Size?] {
  standings.map(standing => standing.verdict.group())
}

spec fn Verdict.group(self) -> Size? {
  if self is :member(number) { number } else { none }
}

spec fn have_shortlists(standings: [Standing], shortlists: [List<Candidate>]) -> Bool {
  standings.size == shortlists.size
    and every at, standing in standings { identical(standing.shortlist, shortlists[at]) }
}

spec fn are_below(shortlists: [List<Candidate>], count: Int) -> Bool {
  every shortlist in shortlists {
    every entry in shortlist { entry.index < count }
  }
}

// The groupings are the same, but for each left neuron being named by its place in the whole list.
spec fn is_grouping_by_place(named: Grouping, found: Grouping, places: [Int], count: Int) -> Bool {
  named.groups.size == found.groups.size
    and (every number, group in found.groups {
      identical(named.groups[number].right, group.right)
        and are_members_by_place(named.groups[number].left, group.left, places)
    })
    and named.left.size == count
    and places.size == found.left.size
    and (every k, at in places { 0 <= at < count and identical(named.left[at], found.left[k]) })
    and (every at, standing in named.left { places.has(at) or is_left_out(standing) })
    and named.right.size == found.right.size
    and every at, standing in found.right {
      named.right[at].verdict == standing.verdict
        and is_shortlist_by_place(named.right[at].shortlist, standing.shortlist, places)
    }
}

// The same for a group's left members.
spec fn are_members_by_place(named: [Size], members: [Size], places: [Int]) -> Bool {
  named.size == members.size
    and every k, at in members { at < places.size and named[k] == places[at] }
}

// The same for a right neuron's shortlist.
spec fn is_shortlist_by_place(named: [Candidate], entries: [Candidate], places: [Int]) -> Bool {
  named.size == entries.size and every k, entry in entries {
    entry.index < places.size
      and named[k].index == places[entry.index]
      and identical(named[k], Candidate { ..entry, index: named[k].index })
  }
}

spec fn is_left_out(standing: Standing) -> Bool {
  standing.verdict is :no_match and standing.shortlist.size == 0
}
