// Finds the known types that a fragment may belong to.

part of neuromatch

import parallel

// A neuron whose type is known. Several may share a type.
pub data Example { cell_type: Text, shape: Shape }

pub data Home {
  cell_type: Text,
  example: Size,  // the index of the type's example that accounts best for the fragment
  score: Score,   // how well it does
}

// Returns each type that has an example with at least min_score, best first. Of two that tie, the
// one with the earlier example comes first. Only the fragment's own twigs count, so a large home
// is as good as a small one.
pub fn find_homes(fragment: Shape, examples: [Example], min_score: Score = 0.3) -> List<Home>
    fails MixedSettings {
  claim if succeeds and skips_safely_among(fragment, examples) {
    every home in result { is_home(fragment, examples, min_score, home) }
  }

  claim if succeeds { is_best_first(result) and has_no_type_twice(result) }

  // No good example is overlooked.
  claim if succeeds and skips_safely_among(fragment, examples) {
    every example in examples { is_accounted_for(fragment, example, min_score, result) }
  }

  claim fails == any example in examples { not fragment.is_comparable(example.shape) }

  if examples.any(example => not fragment.is_comparable(example.shape)) { fail MixedSettings {} }

  var candidates = contenders(fragment, examples, min_score)
  candidates.sort_by_int(home => home.example)
  candidates.sort_by(home => -home.score)
  first_of_each_type(candidates)
}

// The examples are shared out among the cores in this many batches.
const batch_count = 32

// Returns each type's best home, and maybe some of its others.
fn contenders(fragment: Shape, examples: [Example], min_score: Score) -> List<Home> {
  proved require every example in examples { fragment.is_comparable(example.shape) }

  claim if skips_safely_among(fragment, examples) {
    (every home in result { is_home(fragment, examples, min_score, home) })
      and every at in 0..examples.size {
        is_accounted_for(fragment, examples[at], min_score, result)
      }
  }

  order = grouped_by_type(examples)
  batch_size = order.size / batch_count + 1
  found = parallel.filled_by(order.size.ceil_div(batch_size), batch => {
    best_of_each_type(fragment, examples, order.chunk_up_to(batch, batch_size), min_score)
  })

  prove if skips_safely_among(fragment, examples) {
    every place in 0..order.size {
      is_accounted_for(fragment, examples[order[place]], min_score, found[place / batch_size])
    }
  }

  // A home that's in any batch is in the whole list.
  homes = found.flatten()
  prove every batch in found {
    every home in batch {
      any other in homes { identical(other, home) }
    }
  }

  prove if skips_safely_among(fragment, examples) {
    every at in order { is_accounted_for(fragment, examples[at], min_score, homes) }
  }

  homes
}

// Returns the examples' indexes, with those of each type together and in order.
fn grouped_by_type(examples: [Example]) -> List<Size> {
  claim every at in result { at < examples.size }
  claim every at in 0..examples.size { result.has(at) }

  var order = List.filled_by(examples.size, at => (type_hash(examples[at].cell_type), Size(at)))
  order.sort_by_int(entry => entry.0)

  order.map(entry => entry.1)
}

// Of a type's examples in the batch that tie, the first is the best.
fn best_of_each_type(
  fragment: Shape,
  examples: [Example],
  batch: [Size],
  min_score: Score,
) -> List<Home> {
  spec is_safe = skips_safely_among(fragment, examples)

  proved require every at in batch {
    at < examples.size and fragment.is_comparable(examples[at].shape)
  }

  claim if is_safe {
    (every home in result { is_home(fragment, examples, min_score, home) })
      and every at in batch { is_accounted_for(fragment, examples[at], min_score, result) }
  }

  for at in batch { search.prefetch_groups(examples[at].shape.cloud) }
  hopeful =
    batch.filter(at => search.rough_ceiling(fragment.cloud, examples[at].shape.cloud) >= min_score)

  var by_type = Map<Text, Home>(), searcher = search.Searcher()
  for place, at in hopeful {
    invariant if is_safe {
      every cell_type, home in by_type {
        home.cell_type == cell_type and is_home(fragment, examples, min_score, home)
      }
    }

    invariant if is_safe {
      every k in 0..place {
        score_of(fragment, examples[hopeful[k]].shape) < min_score
          or (by_type.get(examples[hopeful[k]].cell_type) is some(best)
            and best.score >= score_of(fragment, examples[hopeful[k]].shape))
      }
    }

    if hopeful.get(place + 1) is some(next) {
      search.prefetch_boxes(fragment.cloud, examples[next].shape.cloud)
    }

    example = examples[at]
    floor = by_type.get(example.cell_type)?.score.nextafter(2.0) else min_score
    found = searcher.score(fragment.cloud, example.shape.cloud, floor) else continue
    by_type[example.cell_type] = Home { cell_type: example.cell_type, example: at, score: found }
  }

  homes = by_type.values()
  prove every _, home in by_type {
    any listed in homes { identical(listed, home) }
  }

  prove if is_safe {
    every at in hopeful { is_accounted_for(fragment, examples[at], min_score, homes) }
  }

  homes
}

// Sorting by this byte brings a type's examples together, and keeps them in order.
fn type_hash(cell_type: Str) -> Int {
  mixed = cell_type.bytes.first_items(8).load_le64_padded()
    +% cell_type.bytes.last_items(8).load_le64_padded()
  Int((mixed *% 0x9e37_79b9_7f4a_7c15) >> 56)
}

fn first_of_each_type(ranked: [Home]) -> List<Home> {
  proved require is_best_first(ranked)

  claim is_best_first(result) and has_no_type_twice(result)
  claim every home in result {
    any given in ranked { identical(given, home) }
  }

  claim every home in ranked { is_listed(result, home.cell_type, home.score) }

  var seen = Set<Text>(), homes = List<Home>()
  for at, home in ranked {
    invariant every kept in homes {
      seen.has(kept.cell_type) and any k in 0..at { identical(ranked[k], kept) }
    }

    invariant every name in seen {
      any kept in homes { kept.cell_type == name }
    }

    if seen.has(home.cell_type) { continue }
    seen.add(home.cell_type)
    homes.push(home)
  }

  homes
}

spec fn is_home(fragment: Shape, examples: [Example], min_score: Score, home: Home) -> Bool {
  home.example < examples.size
    and home.cell_type == examples[home.example].cell_type
    and identical(home.score, score_of(fragment, examples[home.example].shape))
    and home.score >= min_score
}

spec fn is_best_first(homes: [Home]) -> Bool {
  every i in 0..homes.size {
    every j in 0..i { homes[j].score >= homes[i].score }
  }
}

spec fn has_no_type_twice(homes: [Home]) -> Bool {
  every i in 0..homes.size {
    every j in 0..i { homes[j].cell_type != homes[i].cell_type }
  }
}

spec fn is_listed(homes: [Home], cell_type: Str, least: Score) -> Bool {
  any home in homes { home.cell_type == cell_type and home.score >= least }
}

// If the example is good enough, its type is listed with a score that's at least as high.
spec fn is_accounted_for(
  fragment: Shape,
  example: Example,
  min_score: Score,
  homes: [Home],
) -> Bool {
  if score_of(fragment, example.shape) >= min_score {
    is_listed(homes, example.cell_type, score_of(fragment, example.shape))
  }
}

spec fn skips_safely_among(fragment: Shape, examples: [Example]) -> Bool {
  every example in examples { search.skips_safely(fragment.cloud, example.shape.cloud) }
}
