// The plain version of finding groups, for the tests. It shares no code with the real one.
import ./plain_ranks { Scored, all_ranks }
import ../neuromatch { Candidate, Group, Grouping, PartnerRule, Standing, Verdict }

pub fn find(left: [Scored], right: [Scored], rule: PartnerRule) -> Grouping {
  // The right side's neurons are numbered on from the left side's.
  shortlists = shortlists_of(left, right, rule) + shortlists_of(right, left, rule)
  listed = List.filled_by(shortlists.size, neuron => {
    shortlists[neuron].map(
      entry => Size(entry.index + if neuron < left.size { left.size } else { 0 })
    )
  })

  groups = groups_of(listed)
  standings = List.filled_by(listed.size, neuron => Standing {
    verdict: verdict_of(neuron, listed[neuron], groups),
    shortlist: shortlists[neuron],
  })

  Grouping {
    groups: groups.map(members => Group {
      left: members.filter(neuron => neuron < left.size),
      right: members.filter_map(neuron => Size.of(neuron - left.size)),
    }),
    left: standings[..left.size],
    right: standings[left.size..],
  }
}

fn shortlists_of(choosers: [Scored], others: [Scored], rule: PartnerRule) -> List<List<Candidate>> {
  ranks = all_ranks(choosers, others, rule.least_share)
  List.filled_by(choosers.size, i => {
    all = List.filled_by(others.size, j => Candidate {
      index: j,
      rank: ranks[i][j],
      own_score: choosers[i].scores[j],
      their_score: others[j].scores[i],
    })

    best = ranks[i].max() else 0.0
    close = all.filter(entry => entry.rank == best or best - entry.rank < rule.margin)
    is_good = close.any(entry => max(entry.own_score, entry.their_score) >= rule.min_score)
    if best > 0.0 and best >= rule.margin and is_good {
      close.sorted_by(entry => -entry.rank)
    } else {
      []
    }
  })
}

fn verdict_of(neuron: Size, shortlist: [Size], groups: [List<Size>]) -> Verdict {
  if shortlist.is_empty() { return :no_match }
  for number, members in groups {
    if members.has(neuron) { return :member(number) }
    if shortlist.all(other => members.has(other)) { return :leans(number) }
  }

  :unsettled
}

// Gathers those on a neuron's shortlist, then those on theirs, until nobody is new.
fn gather(shortlists: [List<Size>], start: Size) -> List<Size> {
  var gathered = Set.of([start])
  loop {
    known = gathered.keys()
    for neuron in known { gathered.extend(shortlists[neuron]) }
    if gathered.size == known.size { return known.sorted() }
  }
}

// Returns each group's members in rising order, and the groups in the order of their first members.
pub fn groups_of(shortlists: [List<Size>]) -> List<List<Size>> {
  gathered = List.filled_by(shortlists.size, start => gather(shortlists, start))
  var groups = List<List<Size>>()
  for start, found in gathered {
    if not shortlists[start].is_empty() and found.all(other => gathered[other] == found) {
      groups.push_unique(found)
    }
  }

  groups
}
