import ./support/handmade { rail }

// Gives each entry's index, its rank and its two scores.
fn entries(chooser: Shape, candidates: [Shape], rule: PartnerRule = PartnerRule {}) -> List<Text> {
  shortlist_of(chooser.cloud, clouds_of(candidates), rule).map(entry => {
    scores = "{entry.own_score.to_fixed(2)} {entry.their_score.to_fixed(2)}"
    "{entry.index} at {entry.rank.to_fixed(2)}: {scores}"
  })
}

test "a shortlist has those that the best doesn't lead by the margin, best first" {
  candidates = [rail(3.0), rail(2.0), rail(50.0), rail(0.0)]
  expect entries(rail(0.0), candidates) == ["3 at 1.00: 1.00 1.00", "1 at 0.92: 0.92 0.92"]
  expect entries(rail(0.0), candidates, PartnerRule { margin: 0.05 }) == ["3 at 1.00: 1.00 1.00"]
}

test "a tie is never a lead, and equal ranks are in index order" {
  expect entries(rail(0.0), [rail(0.0, 50.0), rail(0.0)], PartnerRule { margin: 0.0 })
    == ["0 at 1.00: 0.55 1.00", "1 at 1.00: 1.00 1.00"]
}

test "a lead of exactly the margin is enough" {
  (chooser, rival) = (rail(0.0), rail(3.0))
  margin = 1.0 - max(score(chooser, rival), score(rival, chooser))
  expect entries(chooser, [rival, chooser], PartnerRule { margin }).size == 1
  expect entries(chooser, [rival, chooser], PartnerRule { margin: margin.nextafter(1.0) }).size == 2
}

test "a shortlist is empty if the best doesn't lead 0 by the margin" {
  expect entries(rail(0.0), []).is_empty()
  expect entries(rail(0.0), [rail(50.0)], PartnerRule { margin: 0.0, min_score: 0.0 }).is_empty()
  expect entries(rail(0.0), [rail(0.0, 4.0)]).is_empty()
}

test "one pair that reaches the minimum score keeps the whole shortlist, even if it isn't the best" {
  expect entries(rail(0.0), [rail(8.0)]).is_empty()
  expect entries(rail(0.0), [rail(8.0), rail(0.0, 4.0)])
    == ["0 at 0.13: 0.13 0.13", "1 at 0.09: 0.09 1.00"]
}

test "a pair that isn't on the shortlist doesn't count toward the minimum score" {
  expect entries(rail(0.0), [rail(7.0), rail(0.0, 4.0)]).is_empty()
}
