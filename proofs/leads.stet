// Why the ranks that shortlist_of skips aren't on the shortlist.

part of neuromatch

// With no candidates, the best is 0.
spec fn is_best(best: Score, ranks: [Score]) -> Bool {
  (every other in ranks { other <= best }) and (best == 0.0 or any other in ranks { other == best })
}

proof fn leads_below_floor(best: Score, rival: Score, margin: Score) {
  claim if rival < lowest_close_rival(best, margin) { leads(best, rival, margin) }
}

proof fn lead_grows(favorite: Score, higher: Score, rival: Score, margin: Score) {
  claim if favorite <= higher and leads(favorite, rival, margin) { leads(higher, rival, margin) }
}

proof fn only_the_best_matters(ranks: [Score], best: Score, margin: Score) {
  require is_best(best, ranks)

  claim every at in 0..ranks.size {
    is_close(ranks, at, margin) == not leads(best, ranks[at], margin)
  }

  claim (any other in ranks { other > 0.0 and other - 0.0 >= margin }) == leads(best, 0.0, margin)

  prove every rival in ranks {
    every other in ranks {
      if leads(other, rival, margin) { leads(best, rival, margin) }
    }
  } by {
    lead_grows(other, best, rival, margin)
  }
}

spec fn has_nobody_twice(entries: [Candidate]) -> Bool {
  every j in 0..entries.size {
    every i in 0..j { entries[i].index != entries[j].index }
  }
}

spec fn are_close_ones(close: [Candidate], all: [Candidate], best: Score, margin: Score) -> Bool {
  (every entry in close {
    not leads(best, entry.rank, margin) and any given in all { identical(given, entry) }
  }) and every entry in all { leads(best, entry.rank, margin) or lists(close, entry.index) }
}

proof fn close_ones_are_listed(
  close: [Candidate],
  found: [Candidate],
  best: Score,
  chooser: Cloud,
  candidates: [Cloud],
  rule: PartnerRule,
) {
  spec exact = all_ranks(chooser, candidates, rule)

  require is_best(best, exact), leads(best, 0.0, rule.margin)
  require every entry in found { is_exact(entry, chooser, candidates, rule) }
  require every at in 0..candidates.size { lists(found, at) or leads(best, exact[at], rule.margin) }
  require are_close_ones(close, found, best, rule.margin), is_in_rank_order(close)

  claim if any entry in close { entry.reaches(rule.min_score) } {
    is_shortlist(close, chooser, candidates, rule)
  } else {
    not has_match(chooser, candidates, rule)
  }

  only_the_best_matters(exact, best, rule.margin)
  prove every entry in close { is_exact(entry, chooser, candidates, rule) }
  prove every entry in found { identical(entry.rank, exact[entry.index]) }
  prove every entry in close { is_close(exact, entry.index, rule.margin) }
  prove every at in 0..candidates.size { lists(close, at) == is_close(exact, at, rule.margin) }
}
