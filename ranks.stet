// Ranks the candidates on the other side, for partners and for groups.

part of neuromatch

// A part of a neuron's cable, from none to all of it.
pub type Share = F64 where 0.0 <= it <= 1.0

// A neuron *ranks* each candidate on the other side by the higher of the pair's two scores, so that
// neither is penalized for the parts it lacks.
pub data PartnerRule {
  // How far each partner has to rank the other above any rival, and above 0.
  margin: Score = 0.1,
  // The least that the higher of the pair's two scores may be. The lower one isn't held to this,
  // since it's low whenever one of the two is incomplete.
  min_score: Score = 0.3,
  // A candidate with less than this share of the chooser's cable is ranked by the chooser's own
  // score for it. Otherwise any debris that lies on a neuron would block its true partner.
  least_share: Share = 0.1,
}

fn clouds_of(shapes: [Shape]) -> List<read Cloud> {
  claim identical(result, shapes.map(shape => shape.cloud))

  var clouds = List<read Cloud>()
  for shape in shapes { clouds.push(shape.cloud) }
  clouds
}

// Returns the candidates' indexes. The sooner the best is found, the less is needed of the others.
fn likeliest_first(chooser: Cloud, candidates: [read Cloud]) -> List<Size> {
  proved require every other in candidates { other.reach == chooser.reach }

  claim every at in result { at < candidates.size }
  claim every at in 0..candidates.size { result.has(at) }
  claim every j in 0..result.size {
    every i in 0..j { result[i] != result[j] }
  }

  var order = List.filled_by(candidates.size, at => (chooser.unlikeness(candidates[at]), Size(at)))
  order.sort_by_int(entry => entry.0)
  order.map(entry => entry.1)
}

// Returns the chooser's rank for the candidate, or none if that's below the floor.
fn rank_down_to(
  floor: F64,
  chooser: Cloud,
  candidate: Cloud,
  rule: PartnerRule,
  edit searcher: search.Searcher,
) -> Score? {
  proved require chooser.reach == candidate.reach and -2.0 <= floor <= 2.0

  claim if skips_safely_both_ways(chooser, candidate) {
    search.is_answer(result, rank(chooser, candidate, rule), floor)
  }

  own = score_down_to(floor, chooser, candidate, edit searcher)
  if has_under_least_share(candidate, chooser, rule) { return own }

  // The candidate's score only matters if it's the higher one.
  score_down_to(own else floor, candidate, chooser, edit searcher) else own
}

fn has_under_least_share(candidate: Cloud, chooser: Cloud, rule: PartnerRule) -> Bool {
  falls_short(candidate.cable, rule.least_share * chooser.cable)
}

fn score_down_to(
  floor: F64,
  query: Cloud,
  target: Cloud,
  edit searcher: search.Searcher,
) -> Score? {
  proved require query.reach == target.reach and -2.0 <= floor <= 2.0

  claim if search.skips_safely(query, target) {
    search.is_answer(result, full_score(query, target), floor)
  }

  if search.rough_ceiling(query, target) < floor { return none }
  searcher.score(query, target, floor)
}

// A tie isn't a lead, even if the margin is 0.
fn leads(favorite: Score, rival: Score, margin: Score) -> Bool {
  favorite > rival and favorite - rival >= margin
}

// The favorite leads any score that's below this, however the subtractions round.
fn lowest_close_rival(favorite: Score, margin: Score) -> F64 { favorite - margin - 1e-9 }

spec fn all_ranks(chooser: Cloud, candidates: [Cloud], rule: PartnerRule) -> [Score] {
  candidates.map(other => rank(chooser, other, rule))
}

spec fn rank(chooser: Cloud, candidate: Cloud, rule: PartnerRule) -> Score {
  (own, theirs) = (full_score(chooser, candidate), full_score(candidate, chooser))
  is_small = is_under(candidate.cable, rule.least_share * chooser.cable)
  if is_small or own > theirs { own } else { theirs }
}

// The neuron accounts for all of the piece, which has more than a share of its cable.
spec fn is_piece(piece: Cloud, neuron: Cloud, share: Share) -> Bool {
  full_score(piece, neuron) == 1.0 and piece.cable > share * neuron.cable
}

spec fn have_one_reach(left: [Cloud], right: [Cloud]) -> Bool {
  every one in left {
    every other in right { one.reach == other.reach }
  }
}

spec fn skips_safely_between(left: [Cloud], right: [Cloud]) -> Bool {
  every one in left {
    every other in right { skips_safely_both_ways(one, other) }
  }
}

spec fn skips_safely_both_ways(one: Cloud, other: Cloud) -> Bool {
  search.skips_safely(one, other) and search.skips_safely(other, one)
}
