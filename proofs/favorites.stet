// Why the ranks that deciding_ranks skips can't change the favorite, and why nothing is
// preferred to a large piece.

part of neuromatch

// A position of -1 stands for having no partner, which ranks 0.
spec fn are_top_two(
  scores: [Score],
  best: Score,
  best_at: Int,
  second: Score,
  second_at: Int,
) -> Bool {
  -1 <= best_at < scores.size
    and -1 <= second_at < scores.size
    and second <= best
    and (if best_at == -1 { best == 0.0 } else { best == scores[best_at] and best > 0.0 })
    and (if second_at == -1 {
      second == 0.0
    } else {
      second == scores[second_at] and second > 0.0 and second_at != best_at
    })
    and every k in 0..scores.size { k == best_at or scores[k] <= second }
}

// A rank is either exact, or too low to stop the best from standing out.
spec fn is_known(kept: Score, exact: Score, best: Score, second: Score, margin: Score) -> Bool {
  identical(kept, exact)
    or (kept == 0.0
      and exact < best
      and (leads(best, exact, margin) or not leads(best, second, margin)))
}

proof fn below_floor_is_known(
  kept: Score,
  exact: Score,
  best: Score,
  second: Score,
  margin: Score,
) {
  require kept == 0.0
  require exact < if leads(best, second, margin) { lowest_close_rival(best, margin) } else { best }

  claim is_known(kept, exact, best, second, margin)
}

proof fn stays_known(
  kept: Score,
  exact: Score,
  best: Score,
  second: Score,
  found: Score,
  margin: Score,
) {
  require is_known(kept, exact, best, second, margin)

  claim is_known(kept, exact, max(best, found), max(second, min(best, found)), margin)

  prove if exact < best { found - exact >= found - best }
  prove if found <= best { best - second >= best - max(second, min(best, found)) }
}

proof fn known_ranks_decide(
  kept: [Score],
  exact: [Score],
  best: Score,
  best_at: Int,
  second: Score,
  second_at: Int,
  margin: Score,
) {
  require kept.size == exact.size, are_top_two(kept, best, best_at, second, second_at)
  require every k in 0..kept.size { is_known(kept[k], exact[k], best, second, margin) }

  claim decides_alike(kept, exact, margin)

  prove every choice in 0..kept.size {
    stands_out(kept, choice, margin) == (choice == best_at and leads(best, second, margin))
  }

  prove every choice in 0..kept.size {
    stands_out(exact, choice, margin) == (choice == best_at and leads(best, second, margin))
  }
}

proof fn pieces_are_not_passed_over(
  pairs: [Partners],
  left: [Cloud],
  right: [Cloud],
  rule: PartnerRule,
) {
  claim if meet_the_rule(pairs, left, right, rule) {
    pass_over_no_piece(pairs, left, right, rule.least_share)
  }

  prove every pair in pairs {
    if are_partners(left, right, pair.left, pair.right, rule) {
      has_no_other_piece(left[pair.left], right, pair.right, rule.least_share)
        and has_no_other_piece(right[pair.right], left, pair.left, rule.least_share)
    }
  } by {
    nothing_beats_a_piece(left[pair.left], right, pair.right, rule)

    // The same goes for the right side.
    nothing_beats_a_piece(right[pair.right], left, pair.left, rule)
  }
}

proof fn nothing_beats_a_piece(
  chooser: Cloud,
  candidates: [Cloud],
  choice: Int,
  rule: PartnerRule,
) {
  require prefers(chooser, candidates, choice, rule)

  claim has_no_other_piece(chooser, candidates, choice, rule.least_share)

  prove every k, other in candidates {
    if is_piece(other, chooser, rule.least_share) { all_ranks(chooser, candidates, rule)[k] == 1.0 }
  }
}
