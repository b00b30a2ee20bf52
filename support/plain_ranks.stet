// Scores every pair in full, both ways, for the plain versions of partners and groups.
import parallel
import ./synthetic { cable_of }
import ../neuromatch { Shape, score }

// A neuron's cable, and its score for each neuron on the other side.
pub data Scored { cable: F64, scores: List<F64> }

pub fn all_scores(queries: [Shape], targets: [Shape]) -> List<Scored> {
  parallel.map(queries, query => Scored {
    cable: cable_of(query.tree.nodes),
    scores: targets.map(target => F64(score(query, target))),
  })
}

// Returns each chooser's rank for each candidate.
pub fn all_ranks(choosers: [Scored], candidates: [Scored], least_share: F64) -> List<List<F64>> {
  List.filled_by(choosers.size, i => List.filled_by(candidates.size, j => {
    is_debris = candidates[j].cable < least_share * choosers[i].cable * (1.0 - 1e-7)
    max(choosers[i].scores[j], if is_debris { 0.0 } else { candidates[j].scores[i] })
  }))
}
