// Finds the candidates on the other side that a neuron can't tell from its best one.

part of neuromatch

pub data Candidate {
  index: Size,         // an index into the other side's list
  rank: Score,         // how the shortlist's owner ranks it
  own_score: Score,    // how well the candidate accounts for the owner
  their_score: Score,  // and the other way around
}

// Returns the best-ranked candidate, and each one that it doesn't lead by the margin, best first.
// It returns none of them if the best doesn't lead 0, or if no pair reaches the minimum score.
fn shortlist_of(chooser: Cloud, candidates: [read Cloud], rule: PartnerRule) -> List<Candidate> {
  proved require every other in candidates { other.reach == chooser.reach }

  order = likeliest_first(chooser, candidates)
  var ranked = List<(Size, Score)>(), best: Score = 0.0, searcher = search.Searcher()
  for place, at in order {
    if order.get(place + 4) is some(later) { search.prefetch_groups(candidates[later]) }

    floor = lowest_close_rival(best, rule.margin)
    found = rank_down_to(floor, chooser, candidates[at], rule, edit searcher) else continue
    ranked.push((at, found))
    best = max(best, found)
  }

  if not leads(best, 0.0, rule.margin) { return [] }

  ranked.retain(entry => not leads(best, entry.1, rule.margin))
  close = ranked.map(((index, rank)) => Candidate {
    index,
    rank,
    own_score: search.mean_similarity(chooser, candidates[index]),
    their_score: search.mean_similarity(candidates[index], chooser),
  })

  if close.all(entry => max(entry.own_score, entry.their_score) < rule.min_score) { return [] }
  close.sorted_by(entry => (-entry.rank, entry.index))
}
