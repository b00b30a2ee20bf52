// Finds the neurons on two sides of a brain that prefer each other.

part of neuromatch

import parallel

pub data Partners {
  left: Size,          // an index into the left side's list
  right: Size,         // an index into the right side's list
  left_score: Score,   // how well the right neuron accounts for the left one
  right_score: Score,  // and the other way around
}

// Mirrors the left side in the midline, and then finds its partners on the right. A speck whose
// mirror image is too short to get a firm point has nothing to match, so it's nobody's partner or
// rival.
pub fn find_mirror_partners(
  left: [Shape],
  right: [Shape],
  midline: Plane,
  rule: PartnerRule = PartnerRule {},
) -> List<Partners> fails TreeError | ShapeError | MixedSettings {
  spec kept = places_with_images(left, midline)
  spec ours = images_of(left, midline)
  spec theirs = right.map(shape => shape.cloud)

  claim if succeeds and skips_safely_between(ours, theirs) {
    any pairs: List<Partners> {
      meet_the_rule(pairs, ours, theirs, rule)
        and leave_no_pair_out(pairs, ours, theirs, rule)
        and pass_over_no_piece(pairs, ours, theirs, rule.least_share)
        and are_pairs_by_place(result, pairs, kept)
    }
  }

  claim if succeeds { give_nobody_two_partners(result) }
  claim succeeds == can_mirror_left(left, right, midline)

  mirrored = mirror_left(left, right, midline)
  found = pair_up(mirrored.clouds(), clouds_of(right), rule)
  proof pieces_are_not_passed_over(found, ours, theirs, rule)
  named = found.map(pair => Partners { ..pair, left: mirrored.places[pair.left] })
  prove are_pairs_by_place(named, found, kept)
  named
}

// Finds the partners between two lists that are already in one space, as after a registration that
// bends one side onto the other. They come in the left side's order.
pub fn find_partners(
  left: [Shape],
  right: [Shape],
  rule: PartnerRule = PartnerRule {},
) -> List<Partners> fails MixedSettings {
  spec ours = left.map(shape => shape.cloud)
  spec theirs = right.map(shape => shape.cloud)

  claim if succeeds and skips_safely_between(ours, theirs) {
    meet_the_rule(result, ours, theirs, rule) and leave_no_pair_out(result, ours, theirs, rule)
  }

  claim if succeeds and skips_safely_between(ours, theirs) {
    pass_over_no_piece(result, ours, theirs, rule.least_share)
  }

  claim if succeeds { give_nobody_two_partners(result) }
  claim fails == have_mixed_settings(left, right)

  check_settings(left, right)
  found = pair_up(clouds_of(left), clouds_of(right), rule)
  proof pieces_are_not_passed_over(found, ours, theirs, rule)
  found
}

fn pair_up(left: [read Cloud], right: [read Cloud], rule: PartnerRule) -> List<Partners> {
  proved require have_one_reach(left, right)

  claim if skips_safely_between(left, right) { meet_the_rule(result, left, right, rule) }
  claim if skips_safely_between(left, right) { leave_no_pair_out(result, left, right, rule) }
  claim give_nobody_two_partners(result)
  claim every pair in result { pair.left < left.size }

  // No table of scores is kept, so memory grows only with the number of neurons.
  found = parallel.filled_by(left.size, at => partner_of(left, right, at, rule))
  found.filter_map(pair => pair)
}

fn partner_of(left: [read Cloud], right: [read Cloud], at: Size, rule: PartnerRule) -> Partners? {
  require at < left.size
  proved require have_one_reach(left, right)

  claim if result is some(pair) {
    pair.left == at
      and pair.right < right.size
      and clear_favorite(deciding_ranks(right[pair.right], left, rule), rule.margin) == at
  }

  claim if skips_safely_between(left, right) and result is some(pair) {
    are_partners(left, right, at, pair.right, rule)
      and identical(pair.left_score, full_score(left[at], right[pair.right]))
      and identical(pair.right_score, full_score(right[pair.right], left[at]))
  }

  claim every j in 0..right.size {
    if skips_safely_between(left, right) and are_partners(left, right, at, j, rule) {
      result is some(pair) and pair.right == j
    }
  }

  left_ranks = deciding_ranks(left[at], right, rule)
  prove if skips_safely_between(left, right) {
    decides_alike(left_ranks, all_ranks(left[at], right, rule), rule.margin)
  }

  choice = try clear_favorite(left_ranks, rule.margin)

  right_ranks = deciding_ranks(right[choice], left, rule)
  prove if skips_safely_between(left, right) {
    decides_alike(right_ranks, all_ranks(right[choice], left, rule), rule.margin)
  }

  if clear_favorite(right_ranks, rule.margin) != at { return none }

  left_score = search.mean_similarity(left[at], right[choice])
  right_score = search.mean_similarity(right[choice], left[at])
  if left_score < rule.min_score and right_score < rule.min_score { return none }
  Partners { left: at, right: choice, left_score, right_score }
}

// Returns the chooser's rank for each candidate, or 0 where that leaves the clear favorite, or the
// lack of one, as it is.
fn deciding_ranks(chooser: Cloud, candidates: [read Cloud], rule: PartnerRule) -> List<Score> {
  spec exact = all_ranks(chooser, candidates, rule)
  spec is_safe = every other in candidates { skips_safely_both_ways(chooser, other) }

  proved require every other in candidates { other.reach == chooser.reach }

  claim result.size == candidates.size
  claim if is_safe { decides_alike(result, exact, rule.margin) }

  margin = rule.margin
  order = likeliest_first(chooser, candidates)

  var ranks = List<Score>.filled(candidates.size, 0.0), searcher = search.Searcher()
  var best: Score = 0.0, second: Score = 0.0
  spec var best_at = -1
  spec var second_at = -1
  for place, at in order {
    invariant every k in place..order.size { ranks[order[k]] == 0.0 }
    invariant are_top_two(ranks, best, best_at, second, second_at)
    invariant if is_safe {
      every k in 0..place {
        is_known(ranks[order[k]], exact[order[k]], best, second, margin)
      }
    }

    if order.get(place + 4) is some(later) { search.prefetch_groups(candidates[later]) }

    // Once the best has a close rival, only a higher rank can change anything.
    floor = if leads(best, second, margin) { lowest_close_rival(best, margin) } else { best }
    prove if exact[at] < floor { is_known(ranks[at], exact[at], best, second, margin) } by {
      below_floor_is_known(ranks[at], exact[at], best, second, margin)
    }

    found = rank_down_to(floor, chooser, candidates[at], rule, edit searcher) else continue
    ranks[at] = found
    prove every k in 0..ranks.size {
      if is_known(ranks[k], exact[k], best, second, margin) {
        is_known(ranks[k], exact[k], max(best, found), max(second, min(best, found)), margin)
      }
    } by {
      stays_known(ranks[k], exact[k], best, second, found, margin)
    }

    spec second_at = if found > best { best_at } else if found > second { at } else { second_at }
    spec best_at = if found > best { at } else { best_at }
    (best, second) = (max(best, found), max(second, min(best, found)))
  }

  prove if is_safe {
    every k in 0..ranks.size { is_known(ranks[k], exact[k], best, second, margin) }
  }

  proof if is_safe {
    known_ranks_decide(ranks, exact, best, best_at, second, second_at, margin)
  }

  ranks
}

spec fn decides_alike(kept: [Score], exact: [Score], margin: Score) -> Bool {
  kept.size == exact.size and every choice in 0..kept.size {
    stands_out(kept, choice, margin) == stands_out(exact, choice, margin)
  }
}

// Returns the position of the score that leads all the others by the margin, if one does.
fn clear_favorite(scores: [Score], margin: Score) -> Size? {
  claim if result is some(best) { best < scores.size }
  claim every choice in 0..scores.size { (result == choice) == stands_out(scores, choice, margin) }

  if scores.is_empty() { return none }

  var best: Size = 0
  for at, candidate in scores {
    invariant best < scores.size and every k in 0..at { scores[k] <= scores[best] }

    if candidate > scores[best] { best = at }
  }

  // Having no partner is always a rival.
  if not leads(scores[best], 0.0, margin) { return none }
  for at, rival in scores {
    if at != best and not leads(scores[best], rival, margin) { return none }
  }

  best
}

spec fn stands_out(scores: [Score], choice: Int, margin: Score) -> Bool {
  0 <= choice < scores.size
    and scores[choice] > 0.0
    and scores[choice] - 0.0 >= margin
    and every rival in 0..scores.size {
      rival == choice
        or (scores[choice] > scores[rival] and scores[choice] - scores[rival] >= margin)
    }
}

spec fn prefers(chooser: Cloud, candidates: [Cloud], choice: Int, rule: PartnerRule) -> Bool {
  stands_out(all_ranks(chooser, candidates, rule), choice, rule.margin)
}

spec fn are_partners(left: [Cloud], right: [Cloud], i: Int, j: Int, rule: PartnerRule) -> Bool {
  0 <= i < left.size
    and 0 <= j < right.size
    and prefers(left[i], right, j, rule)
    and prefers(right[j], left, i, rule)
    and (full_score(left[i], right[j]) >= rule.min_score
      or full_score(right[j], left[i]) >= rule.min_score)
}

// Each pair meets the rule, and has its true scores.
spec fn meet_the_rule(pairs: [Partners], left: [Cloud], right: [Cloud], rule: PartnerRule) -> Bool {
  every pair in pairs {
    are_partners(left, right, pair.left, pair.right, rule)
      and identical(pair.left_score, full_score(left[pair.left], right[pair.right]))
      and identical(pair.right_score, full_score(right[pair.right], left[pair.left]))
  }
}

spec fn leave_no_pair_out(
  pairs: [Partners],
  left: [Cloud],
  right: [Cloud],
  rule: PartnerRule,
) -> Bool {
  every i in 0..left.size {
    every j in 0..right.size {
      if are_partners(left, right, i, j, rule) {
        any pair in pairs { pair.left == i and pair.right == j }
      }
    }
  }
}

// Nobody is paired with anything else if a large piece of it is on the other side.
spec fn pass_over_no_piece(pairs: [Partners], left: [Cloud], right: [Cloud], share: Share) -> Bool {
  every pair in pairs {
    pair.left < left.size
      and pair.right < right.size
      and has_no_other_piece(left[pair.left], right, pair.right, share)
      and has_no_other_piece(right[pair.right], left, pair.left, share)
  }
}

spec fn has_no_other_piece(neuron: Cloud, others: [Cloud], partner: Int, share: Share) -> Bool {
  every at, other in others { at == partner or not is_piece(other, neuron, share) }
}

spec fn give_nobody_two_partners(pairs: [Partners]) -> Bool {
  every a in pairs {
    every b in pairs { (a.left == b.left) == (a.right == b.right) }
  }
}

// The pairs are the same, but for each left neuron being named by its place in the whole list.
spec fn are_pairs_by_place(named: [Partners], pairs: [Partners], places: [Int]) -> Bool {
  named.size == pairs.size and every k, pair in pairs {
    pair.left < places.size
      and named[k].left == places[pair.left]
      and identical(named[k], Partners { ..pair, left: named[k].left })
  }
}
