// Finds the candidates on the other side that a neuron can't tell from its best one.

part of neuromatch

pub data Candidate {
  index: Size,         // an index into the other side's list
  rank: Score,         // how the shortlist's owner ranks it
  own_score: Score,    // how well the candidate accounts for the owner
  their_score: Score,  // and the other way around
}

// Returns the best-ranked candidate, and each one that it doesn't lead by the margin, best first.
// It returns none of them if the best doesn't lead 0, or if no pair reaches the minimum score.
fn shortlist_of(chooser: Cloud, candidates: [read Cloud], rule: PartnerRule) -> List<Candidate> {
  proved require every other in candidates { other.reach == chooser.reach }

  order = likeliest_first(chooser, candidates)
  var found = List<Candidate>(), best: Score = 0.0, searcher = search.Searcher()
  for place, at in order {
    if order.get(place + 4) is some(later) { search.prefetch_groups(candidates[later]) }

    floor = lowest_close_rival(best, rule.margin)
    entry = entry_down_to(floor, chooser, candidates, at, rule, edit searcher) else continue
    found.push(entry)
    best = max(best, entry.rank)
  }

  if not leads(best, 0.0, rule.margin) { return [] }

  close = found.filter(entry => not leads(best, entry.rank, rule.margin))
  if close.all(entry => max(entry.own_score, entry.their_score) < rule.min_score) { return [] }
  close.sorted_by(entry => (-entry.rank, entry.index))
}

// Returns a candidate's entry, or none if its rank is below the floor. Calling rank_down_to and
// then finding the two scores would take nearly twice as long for a type with many cells.
fn entry_down_to(
  floor: F64,
  chooser: Cloud,
  candidates: [read Cloud],
  index: Size,
  rule: PartnerRule,
  edit searcher: search.Searcher,
) -> Candidate? {
  proved require index < candidates.size and candidates[index].reach == chooser.reach
  proved require -2.0 <= floor <= 2.0

  candidate = candidates[index]
  is_small = has_under_least_share(candidate, chooser, rule)
  own = score_down_to(floor, chooser, candidate, edit searcher)
  if own is none and is_small { return none }

  // Once either score reaches the floor, the other is needed in full.
  their_floor = if own is none { floor } else { 0.0 }
  their_score = try score_down_to(their_floor, candidate, chooser, edit searcher)
  own_score = own else search.mean_similarity(chooser, candidate)
  rank = if is_small or own_score > their_score { own_score } else { their_score }
  Candidate { index, rank, own_score, their_score }
}
