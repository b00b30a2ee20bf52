// Finds the known types that a fragment may belong to.

part of neuromatch

import parallel

// A neuron whose type is known. Several may share a type.
pub data Example { cell_type: Text, shape: Shape }

pub data Home {
  cell_type: Text,
  example: Size,  // the index of the type's example that accounts best for the fragment
  score: Score,   // how well it does
}

// Returns each type that has an example with at least min_score, best first. Of two that tie, the
// one with the earlier example comes first. Only the fragment's own twigs count, so a large home
// is as good as a small one.
pub fn find_homes(fragment: Shape, examples: [Example], min_score: Score = 0.3) -> List<Home>
    fails MixedSettings {
  if examples.any(example => not fragment.is_comparable(example.shape)) { fail MixedSettings {} }

  scores = parallel.map(examples, example => comparable_score(fragment, example.shape))
  var candidates = List<Home>()
  for at, example in examples {
    if scores[at] >= min_score {
      candidates.push(Home { cell_type: example.cell_type, example: at, score: scores[at] })
    }
  }

  candidates.sort_by(home => -home.score)

  var seen = Set<Text>(), homes = List<Home>()
  for home in candidates {
    if seen.has(home.cell_type) { continue }
    seen.add(home.cell_type)
    homes.push(home)
  }

  homes
}
