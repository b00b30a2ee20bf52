// Finds the known types that a fragment may belong to.

part of neuromatch

import parallel

// A neuron whose type is known. Several may share a type.
pub data Example { cell_type: Text, shape: Shape }

pub data Home {
  cell_type: Text,
  example: Size,  // the index of the type's example that accounts best for the fragment
  score: Score,   // how well it does
}

// Returns each type that has an example with at least min_score, best first. Of two that tie, the
// one with the earlier example comes first. Only the fragment's own twigs count, so a large home
// is as good as a small one.
pub fn find_homes(fragment: Shape, examples: [Example], min_score: Score = 0.3) -> List<Home>
    fails MixedSettings {
  tested claim if succeeds {
    every home in result { is_home(fragment, examples, min_score, home) }
  }

  claim if succeeds { is_best_first(result) and has_no_type_twice(result) }

  // No good example is overlooked.
  tested claim if succeeds {
    every example in examples {
      if score_of(fragment, example.shape) >= min_score {
        is_listed(result, example.cell_type, score_of(fragment, example.shape))
      }
    }
  }

  if examples.any(example => not fragment.is_comparable(example.shape)) { fail MixedSettings {} }

  scores = home_scores(fragment, examples, min_score)
  var candidates = List<Home>()
  for at, example in examples {
    if scores[at] >= min_score {
      candidates.push(Home { cell_type: example.cell_type, example: at, score: scores[at] })
    }
  }

  candidates.sort_by(home => -home.score)
  first_of_each_type(candidates)
}

// The examples are shared out among the cores in this many batches.
const batch_count = 32

// Returns the fragment's score for each example. It may give 0 in place of one that's below
// min_score, or below that of another example of the same type.
fn home_scores(fragment: Shape, examples: [Example], min_score: Score) -> List<Score> {
  var order = List.filled_by(examples.size, at => (type_hash(examples[at].cell_type), at))
  order.sort_by_int(entry => entry.0)

  batches = order.chunks(order.size / batch_count + 1).list()
  found = parallel.map(batches, batch => {
    best_of_each_type(fragment, examples, batch.map(entry => entry.1), min_score)
  })

  var scores = List<Score>.filled(examples.size, 0.0)
  for best in found.flatten() { scores[best.example] = best.score }
  scores
}

type Scored { example: Int, score: Score }

// Of a type's examples in the batch that tie, the first is the best.
fn best_of_each_type(
  fragment: Shape,
  examples: [Example],
  take batch: List<Int>,
  min_score: Score,
) -> List<Scored> {
  for at in batch { search.prefetch_groups(examples[at].shape.cloud) }
  batch.retain(at => search.rough_ceiling(fragment.cloud, examples[at].shape.cloud) >= min_score)

  var by_type = Map<Text, Scored>(), searcher = search.Searcher()
  for place, at in batch {
    if batch.get(place + 1) is some(next) {
      search.prefetch_boxes(fragment.cloud, examples[next].shape.cloud)
    }

    example = examples[at]
    floor = by_type.get(example.cell_type)?.score.nextafter(2.0) else min_score
    found = searcher.score(fragment.cloud, example.shape.cloud, floor) else continue
    by_type[example.cell_type] = Scored { example: at, score: found }
  }

  by_type.values()
}

// Sorting by this byte brings a type's examples together, and keeps them in order.
fn type_hash(cell_type: Str) -> Int {
  mixed = cell_type.bytes.first_items(8).load_le64_padded()
    +% cell_type.bytes.last_items(8).load_le64_padded()
  Int((mixed *% 0x9e37_79b9_7f4a_7c15) >> 56)
}

fn first_of_each_type(ranked: [Home]) -> List<Home> {
  proved require is_best_first(ranked)

  claim is_best_first(result) and has_no_type_twice(result)
  claim every home in result {
    any given in ranked { identical(given, home) }
  }

  claim every home in ranked { is_listed(result, home.cell_type, home.score) }

  var seen = Set<Text>(), homes = List<Home>()
  for at, home in ranked {
    invariant every kept in homes {
      seen.has(kept.cell_type) and any k in 0..at { identical(ranked[k], kept) }
    }

    invariant every name in seen {
      any kept in homes { kept.cell_type == name }
    }

    if seen.has(home.cell_type) { continue }
    seen.add(home.cell_type)
    homes.push(home)
  }

  homes
}

spec fn is_home(fragment: Shape, examples: [Example], min_score: Score, home: Home) -> Bool {
  home.example < examples.size
    and home.cell_type == examples[home.example].cell_type
    and identical(home.score, score_of(fragment, examples[home.example].shape))
    and home.score >= min_score
}

spec fn is_best_first(homes: [Home]) -> Bool {
  every i in 0..homes.size {
    every j in 0..i { homes[j].score >= homes[i].score }
  }
}

spec fn has_no_type_twice(homes: [Home]) -> Bool {
  every i in 0..homes.size {
    every j in 0..i { homes[j].cell_type != homes[i].cell_type }
  }
}

spec fn is_listed(homes: [Home], cell_type: Str, least: Score) -> Bool {
  any home in homes { home.cell_type == cell_type and home.score >= least }
}
