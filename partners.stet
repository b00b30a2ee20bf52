// Finds the neurons on two sides of a brain that prefer each other.

part of neuromatch

import parallel

pub data PartnerRule {
  // How far each partner's score for the other has to be above its score for any rival, and
  // above 0.
  margin: Score = 0.1,
  // The least that the higher of the pair's two scores may be. The lower one isn't held to this,
  // since it's low whenever one of the two is incomplete.
  min_score: Score = 0.3,
}

pub data Partners {
  left: Size,          // an index into the left side's list
  right: Size,         // an index into the right side's list
  left_score: Score,   // how well the right neuron accounts for the left one
  right_score: Score,  // and the other way around
}

// Mirrors the left side in the midline, and then finds its partners on the right.
pub fn find_mirror_partners(
  left: [Shape],
  right: [Shape],
  midline: Plane,
  rule: PartnerRule = PartnerRule {},
) -> List<Partners> fails TreeError | ShapeError | MixedSettings {
  find_partners(parallel.map(left, shape => shape.mirrored(midline)), right, rule)
}

// Finds the partners between two lists that are already in one space, as after a registration that
// bends one side onto the other. They come in the left side's order.
pub fn find_partners(
  left: [Shape],
  right: [Shape],
  rule: PartnerRule = PartnerRule {},
) -> List<Partners> fails MixedSettings {
  if left.any(shape => right.any(other => not shape.is_comparable(other))) { fail MixedSettings {} }

  // No table of scores is kept, so memory grows only with the number of neurons.
  found = parallel.filled_by(left.size, at => partner_of(left, right, at, rule))
  found.filter_map(pair => pair)
}

fn partner_of(left: [Shape], right: [Shape], at: Size, rule: PartnerRule) -> Partners? {
  left_scores = right.map(other => comparable_score(left[at], other))
  choice = try clear_favorite(left_scores, rule.margin)

  right_scores = left.map(other => comparable_score(right[choice], other))
  if clear_favorite(right_scores, rule.margin) != at { return none }

  (left_score, right_score) = (left_scores[choice], right_scores[at])
  if left_score < rule.min_score and right_score < rule.min_score { return none }
  Partners { left: at, right: choice, left_score, right_score }
}

// Returns the position of the score that leads all the others by the margin, if one does.
fn clear_favorite(scores: [Score], margin: Score) -> Size? {
  if scores.is_empty() { return none }

  var best: Size = 0
  for at, candidate in scores {
    if candidate > scores[best] { best = at }
  }

  // Having no partner is always a rival.
  if not leads(scores[best], 0.0, margin) { return none }
  for at, rival in scores {
    if at != best and not leads(scores[best], rival, margin) { return none }
  }

  best
}

// A tie isn't a lead, even if the margin is 0.
fn leads(favorite: Score, rival: Score, margin: Score) -> Bool {
  favorite > rival and favorite - rival >= margin
}
