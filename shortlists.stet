// Finds the candidates on the other side that a neuron can't tell from its best one.

part of neuromatch

pub data Candidate {
  index: Size,         // an index into the other side's list
  rank: Score,         // how the shortlist's owner ranks it
  own_score: Score,    // how well the candidate accounts for the owner
  their_score: Score,  // and the other way around
}

// Returns the best-ranked candidate, and each one that it doesn't lead by the margin, best first.
// It returns none of them if the best doesn't lead 0, or if no pair reaches the minimum score.
fn shortlist_of(chooser: Cloud, candidates: [read Cloud], rule: PartnerRule) -> List<Candidate> {
  spec is_safe = every other in candidates { skips_safely_both_ways(chooser, other) }
  spec exact = all_ranks(chooser, candidates, rule)

  proved require every other in candidates { other.reach == chooser.reach }

  claim every entry in result { entry.index < candidates.size }
  claim if is_safe { is_shortlist(result, chooser, candidates, rule) }

  order = likeliest_first(chooser, candidates)
  var found = List<Candidate>(), best: Score = 0.0, searcher = search.Searcher()
  for place, at in order {
    invariant every entry in found {
      entry.rank <= best and any k in 0..place { order[k] == entry.index }
    }

    invariant if is_safe {
      every entry in found { is_exact(entry, chooser, candidates, rule) }
    }

    invariant if is_safe {
      every k in 0..place {
        lists(found, order[k]) or leads(best, exact[order[k]], rule.margin)
      }
    }

    if order.get(place + 4) is some(later) { search.prefetch_groups(candidates[later]) }

    floor = lowest_close_rival(best, rule.margin)
    proof leads_below_floor(best, exact[at], rule.margin)
    entry = entry_down_to(floor, chooser, candidates, at, rule, edit searcher) else continue
    found.push(entry)

    prove every other in exact {
      if leads(best, other, rule.margin) { leads(max(best, entry.rank), other, rule.margin) }
    } by {
      lead_grows(best, max(best, entry.rank), other, rule.margin)
    }

    best = max(best, entry.rank)
  }

  prove if is_safe {
    every at in 0..candidates.size { lists(found, at) or leads(best, exact[at], rule.margin) }
  }

  prove if is_safe { is_best(best, exact) }
  proof if is_safe { only_the_best_matters(exact, best, rule.margin) }
  if not leads(best, 0.0, rule.margin) { return [] }

  close = close_to(best, found, rule.margin)
  proof if is_safe {
    close_ones_are_listed(close, found, best, chooser, candidates, rule)
  }

  if close.any(entry => entry.reaches(rule.min_score)) { close } else { [] }
}

fn Candidate.reaches(self, min_score: Score) -> Bool {
  @own_score >= min_score or @their_score >= min_score
}

// Returns the entries that the best rank doesn't lead, best first.
fn close_to(best: Score, entries: [Candidate], margin: Score) -> List<Candidate> {
  proved require has_nobody_twice(entries)

  claim are_close_ones(result, entries, best, margin) and is_in_rank_order(result)

  var close = entries.filter(entry => not leads(best, entry.rank, margin))
  prove are_close_ones(close, entries, best, margin)
  close.sort_by(entry => (-entry.rank, entry.index))
  close
}

// Returns a candidate's entry, or none if its rank is below the floor. Calling rank_down_to and
// then finding the two scores would take nearly twice as long for a type with many cells.
fn entry_down_to(
  floor: F64,
  chooser: Cloud,
  candidates: [read Cloud],
  index: Size,
  rule: PartnerRule,
  edit searcher: search.Searcher,
) -> Candidate? {
  proved require index < candidates.size and candidates[index].reach == chooser.reach
  proved require -2.0 <= floor <= 2.0

  claim if result is some(entry) { entry.index == index }
  claim if skips_safely_both_ways(chooser, candidates[index]) {
    match result {
      some(entry) => is_exact(entry, chooser, candidates, rule)
      none => rank(chooser, candidates[index], rule) < floor
    }
  }

  candidate = candidates[index]
  is_small = has_under_least_share(candidate, chooser, rule)
  own = score_down_to(floor, chooser, candidate, edit searcher)
  if own is none and is_small { return none }

  // Once either score reaches the floor, the other is needed in full.
  their_floor = if own is none { floor } else { 0.0 }
  their_score = try score_down_to(their_floor, candidate, chooser, edit searcher)
  own_score = own else search.mean_similarity(chooser, candidate)
  Candidate {
    index,
    rank: if is_small or own_score > their_score { own_score } else { their_score },
    own_score,
    their_score,
  }
}

spec fn is_shortlist(
  entries: [Candidate],
  chooser: Cloud,
  candidates: [Cloud],
  rule: PartnerRule,
) -> Bool {
  ranks = all_ranks(chooser, candidates, rule)
  (entries.size > 0) == has_match(chooser, candidates, rule)
    and (every entry in entries { is_exact(entry, chooser, candidates, rule) })
    and is_in_rank_order(entries)
    and if entries.size > 0 {
      every at in 0..candidates.size { lists(entries, at) == is_close(ranks, at, rule.margin) }
    }
}

// The best leads 0, and one of those that it doesn't lead makes a pair with the minimum score.
spec fn has_match(chooser: Cloud, candidates: [Cloud], rule: PartnerRule) -> Bool {
  ranks = all_ranks(chooser, candidates, rule)
  (any best in ranks { best > 0.0 and best - 0.0 >= rule.margin }) and any at, other in candidates {
    is_close(ranks, at, rule.margin)
      and (full_score(chooser, other) >= rule.min_score
        or full_score(other, chooser) >= rule.min_score)
  }
}

// No other rank leads this one by the margin.
spec fn is_close(ranks: [Score], at: Int, margin: Score) -> Bool {
  0 <= at < ranks.size and every other in ranks { other <= ranks[at] or other - ranks[at] < margin }
}

spec fn is_exact(entry: Candidate, chooser: Cloud, candidates: [Cloud], rule: PartnerRule) -> Bool {
  entry.index < candidates.size
    and identical(entry.rank, rank(chooser, candidates[entry.index], rule))
    and identical(entry.own_score, full_score(chooser, candidates[entry.index]))
    and identical(entry.their_score, full_score(candidates[entry.index], chooser))
}

spec fn is_in_rank_order(entries: [Candidate]) -> Bool {
  every j in 0..entries.size {
    every i in 0..j {
      entries[i].rank > entries[j].rank
        or (entries[i].rank == entries[j].rank and entries[i].index < entries[j].index)
    }
  }
}

spec fn lists(entries: [Candidate], index: Int) -> Bool {
  any entry in entries { entry.index == index }
}
