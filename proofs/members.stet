// Why a group's members lead every outsider, and why the groups of two are the partners.

part of neuromatch

proof fn group_rules_follow(found: Grouping, left: [Cloud], right: [Cloud], rule: PartnerRule) {
  require follows_its_shortlists(found)

  claim puts_nobody_in_two_groups(found)
  claim if has_true_shortlists(found, left, right, rule) {
    keeps_the_group_rules(found, left, right, rule)
  }

  prove every links: List<List<Size>> {
    every circled: circles.Circles {
      if is_made_from(found, links, circled) { is_sealed(found) and pairs_mutual_choices(found) }
    }
  } by {
    prove every i, ours in found.left {
      every j, theirs in found.right {
        if lists_only(ours.shortlist, j) and lists_only(theirs.shortlist, i) {
          has_pair(found, i, j)
        }
      }
    } by {
      mutual_choice_is_a_pair(found, links, circled, i, j)
    }
  }

  if has_true_shortlists(found, left, right, rule) {
    members_belong(found, left, right, rule)
    pairs_are_partners(found, left, right, rule)
  }
}

// Each member has a shortlist, and everyone on it is in the same group.
spec fn is_sealed(found: Grouping) -> Bool {
  list_only_their_own(found.left, found.right) and list_only_their_own(found.right, found.left)
}

spec fn list_only_their_own(ours: [Standing], theirs: [Standing]) -> Bool {
  every standing in ours {
    if standing.verdict is :member(number) {
      standing.shortlist.size > 0 and are_all_in(number, standing.shortlist, groups_in(theirs))
    }
  }
}

spec fn pairs_mutual_choices(found: Grouping) -> Bool {
  every i, ours in found.left {
    every j, theirs in found.right {
      if lists_only(ours.shortlist, j) and lists_only(theirs.shortlist, i) { has_pair(found, i, j) }
    }
  }
}

spec fn lists_only(shortlist: [Candidate], index: Int) -> Bool {
  shortlist.size > 0 and every entry in shortlist { entry.index == index }
}

proof fn mutual_choice_is_a_pair(
  found: Grouping,
  links: [List<Size>],
  circled: circles.Circles,
  i: Int,
  j: Int,
) {
  require is_made_from(found, links, circled), has_right_members(found)
  require 0 <= i < found.left.size, 0 <= j < found.right.size
  require lists_only(found.left[i].shortlist, j), lists_only(found.right[j].shortlist, i)

  claim has_pair(found, i, j)

  count = found.left.size
  circles.two_make_a_circle(links, circled, i, count + j)
  if circled.numbers[i] is some(number) {
    only_place(found.groups[number].left, number, groups_in(found.left), i)

    // The same goes for the right side.
    only_place(found.groups[number].right, number, groups_in(found.right), j)
  }
}

proof fn only_place(members: [Size], group: Int, numbers: [Size?], place: Int) {
  require are_places_of(members, group, numbers), 0 <= place < numbers.size
  require every at, number in numbers { (number == group) == (at == place) }

  claim is_only(place, members)

  prove if members.size > 1 { members[0] < members[1] }
}

proof fn members_belong(found: Grouping, left: [Cloud], right: [Cloud], rule: PartnerRule) {
  require has_true_shortlists(found, left, right, rule), has_right_members(found), is_sealed(found)

  claim every group in found.groups {
    (every at in group.left {
      at < left.size and belongs_with(left[at], group.right, right, rule)
    })
      and every at in group.right {
        at < right.size and belongs_with(right[at], group.left, left, rule)
      }
  }

  members_list_members(found)
  prove every group in found.groups {
    every at in group.left {
      at < left.size and belongs_with(left[at], group.right, right, rule)
    }
  } by {
    listed_ones_lead(found.left[at].shortlist, left[at], group.right, right, rule)
  }

  // The same goes for the right side.
  prove every group in found.groups {
    every at in group.right {
      at < right.size and belongs_with(right[at], group.left, left, rule)
    }
  } by {
    listed_ones_lead(found.right[at].shortlist, right[at], group.left, left, rule)
  }
}

spec fn list_only_among(members: [Size], standings: [Standing], others: [Size]) -> Bool {
  every at in members {
    at < standings.size
      and standings[at].shortlist.size > 0
      and every entry in standings[at].shortlist { others.has(entry.index) }
  }
}

proof fn members_list_members(found: Grouping) {
  require has_right_members(found), is_sealed(found)

  claim every group in found.groups {
    list_only_among(group.left, found.left, group.right)
      and list_only_among(group.right, found.right, group.left)
  }
}

proof fn listed_ones_lead(
  shortlist: [Candidate],
  neuron: Cloud,
  members: [Size],
  others: [Cloud],
  rule: PartnerRule,
) {
  require is_shortlist(shortlist, neuron, others, rule), shortlist.size > 0
  require every entry in shortlist { members.has(entry.index) }

  claim belongs_with(neuron, members, others, rule)

  ranks = all_ranks(neuron, others, rule)
  first_is_best(shortlist, neuron, others, rule)
  only_the_best_matters(ranks, shortlist[0].rank, rule.margin)
  prove every at, other in others {
    if is_piece(other, neuron, rule.least_share) { ranks[at] == 1.0 }
  }

  prove every at in 0..others.size {
    members.has(at) or leads(ranks[shortlist[0].index], ranks[at], rule.margin)
  }
}

proof fn first_is_best(shortlist: [Candidate], neuron: Cloud, others: [Cloud], rule: PartnerRule) {
  spec ranks = all_ranks(neuron, others, rule)

  require is_shortlist(shortlist, neuron, others, rule), shortlist.size > 0

  claim shortlist[0].index < others.size and identical(shortlist[0].rank, ranks[shortlist[0].index])
  claim is_best(shortlist[0].rank, ranks)

  top = place_of_best(ranks)
  prove lists(shortlist, top)
  prove every entry in shortlist {
    identical(entry.rank, ranks[entry.index]) and entry.rank <= shortlist[0].rank
  }
}

spec fn place_of_best(ranks: [Score]) -> Int {
  require ranks.size > 0

  claim 0 <= result < ranks.size and every other in ranks { other <= ranks[result] }

  if ranks.size == 1 { return 0 }
  earlier = place_of_best(ranks[..ranks.size - 1])
  if ranks[earlier] < ranks[ranks.size - 1] { ranks.size - 1 } else { earlier }
}

proof fn pairs_are_partners(found: Grouping, left: [Cloud], right: [Cloud], rule: PartnerRule) {
  require has_true_shortlists(found, left, right, rule), has_right_members(found)
  require is_sealed(found), pairs_mutual_choices(found)

  claim every i in 0..left.size {
    every j in 0..right.size {
      has_pair(found, i, j) == are_partners(left, right, i, j, rule)
    }
  }

  members_list_members(found)
  prove every i in 0..left.size {
    every j in 0..right.size {
      has_pair(found, i, j)
        == (lists_only(found.left[i].shortlist, j) and lists_only(found.right[j].shortlist, i))
    }
  }

  prove every i in 0..left.size {
    every j in 0..right.size {
      has_pair(found, i, j) == are_partners(left, right, i, j, rule)
    }
  } by {
    sole_entry_is_preferred(found.left[i].shortlist, left[i], right, j, rule)

    // The same goes for the right side.
    sole_entry_is_preferred(found.right[j].shortlist, right[j], left, i, rule)
  }
}

proof fn sole_entry_is_preferred(
  shortlist: [Candidate],
  neuron: Cloud,
  others: [Cloud],
  choice: Int,
  rule: PartnerRule,
) {
  require is_shortlist(shortlist, neuron, others, rule), 0 <= choice < others.size

  claim lists_only(shortlist, choice)
    == (prefers(neuron, others, choice, rule)
      and (full_score(neuron, others[choice]) >= rule.min_score
        or full_score(others[choice], neuron) >= rule.min_score))

  ranks = all_ranks(neuron, others, rule)
  if lists_only(shortlist, choice) {
    first_is_best(shortlist, neuron, others, rule)
    only_the_best_matters(ranks, shortlist[0].rank, rule.margin)
    prove every at in 0..others.size { is_close(ranks, at, rule.margin) == (at == choice) }
    prove prefers(neuron, others, choice, rule)
  } else if prefers(neuron, others, choice, rule) {
    only_the_best_matters(ranks, ranks[choice], rule.margin)
    prove every entry in shortlist { lists(shortlist, entry.index) and entry.index == choice }
  }
}
