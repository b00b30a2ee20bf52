# neuromatch
A Stet package that compares traced neurons by the position and direction of their twigs. It finds mirror partners, likely types for incomplete fragments, and the branches that fail to match, which may be tracing mistakes.

## Using it
Add this folder to your program with `stet add DIR lab/neuromatch`. This program compares two SWC files, in micrometers, from a brain whose midline is at x = 200:

```stet
import io
import vectors { vec3 }
import lab/neuromatch { Example, Plane, Shape }

fn load(path: Path) -> Shape { Shape(neuromatch.read_swc(io.read_text(path))) }

fn main() {
  left = [load("left/projection.swc")]
  right = [load("right/cell1.swc"), load("right/cell2.swc")]
  midline = Plane { point: vec3(200.0, 0.0, 0.0) }

  for pair in neuromatch.find_mirror_partners(left, right, midline) {
    Console.print("left {pair.left} pairs with right {pair.right}")
    mirrored = right[pair.right].mirrored(midline)
    for branch in neuromatch.find_unmatched_branches(mirrored, left[pair.left]) {
      Console.print("check nodes {branch.nodes}")
    }
  }

  known = [Example { cell_type: "projection", shape: left[0] }]
  for home in neuromatch.find_homes(load("fragment.swc"), known) {
    Console.print("the fragment may be {home.cell_type}: {home.score.to_fixed(2)}")
  }
}
```

If your package.stet has limits, add `may read left, right, fragment.swc` to them. Run in demo/, which has those files, it prints:

    left 0 pairs with right 1
    check nodes [2005, 2950, 2951]
    the fragment may be projection: 0.93

demo/main.stet is a fuller program to start from: `stet build demo/main.stet -o tmp/demo && tmp/demo`.

| Call | What it does |
|-|-|
| `read_swc(text)`, `Tree(nodes)` | Checks a tracing. Its nodes may be in any order, and it may have several roots. |
| `Shape(tree, settings)` | Resamples and indexes it. Do this once for each neuron. |
| `shape.mirrored(plane)`, `shape.points()` | Returns its mirror image, or its resampled points. |
| `score(query, target)` | Says from 0 to 1 how well the target accounts for the query. |
| `find_mirror_partners(left, right, midline, rule)` | Returns the pairs in which each scores the other at least `margin` (0.1) above every rival and above 0, and one of the two scores is at least `min_score` (0.3). |
| `find_partners(left, right, rule)` | Does the same with no mirroring. Use it if a plane isn't good enough, and you've registered one side onto the other yourself. |
| `find_homes(fragment, examples, min_score)` | Ranks the known types by their best example, down to `min_score` (0.3). |
| `find_unmatched_branches(neuron, reference, min_score)` | Returns each branch of which half, or an unbroken stretch as long as the reach, scores under `min_score` (0.3). |

`Settings` has the `spacing` between points (1), the `reach` at which twigs stop scoring (10), and `max_points` (a million). The lengths are in the tracing's own unit, so for nanometers pass `Settings { spacing: 1_000.0, reach: 10_000.0 }`. Shapes with different spacings or reaches can't be compared.

## The score
Two points have a *fit* of cos²(angle) − (distance / reach)². Each point of the query takes the target's point with the best fit as its counterpart, and scores that fit squared, or 0 if it's negative. The score is the mean along the query's cable. A parallel twig at half the reach scores 0.56, as does one in the same place at 30°. The idea is NBLAST's, but the numbers aren't comparable with its scores.

A score only goes one way, so the parts that a fragment lacks never count against it. A piece that's cut from a neuron at its nodes scores exactly 1 against it. If the piece is traced again, or from its other end, its points fall in other places. That usually costs a few hundredths, and more in a piece of only a few points.

## Speed
These are bench/main.stet's times for made-up neurons, on a 4-core Xeon with AVX-512. A single score uses one core, and takes about a third longer with AVX2.

| Job | Time | Plain version |
|-|-|-|
| A score of two overlapping neurons of 4,000 points | 0.35 ms | 14 ms |
| The same, with 40,000 points | 9 ms | 1.4 s |
| Mirror partners among 2,000 by 2,000 neurons of 4,000 points | 16 s | |
| Homes for a fragment among 2,000 neurons | 30 ms | |

A shape takes about 115 bytes for each node, if it has about as many points as nodes. `find_mirror_partners` holds a mirrored copy of the left side while it runs.

## What's proved
These hold for every call that returns. The first two take the scores as given.
- `find_partners` returns exactly the pairs that meet its rule, with their scores, and nobody has two partners. That `find_mirror_partners` gives it the right mirror images is only tested.
- `find_homes` lists each type that has a good enough example, once, with its best example's score, and best first.
- A reported branch's `nodes` are a path from parent to child in the nodes that were given to `Tree`, by their own identifiers. Mirroring keeps each node's identifier and parent. Which branches are reported, and their `look_at`, are only tested.
- Every Tree has unique identifiers, finite coordinates and no missing parent.

## What's only tested
- Scores, and each point's share in them, are within 0.001 of the plain version in support/plain.stet, which compares every pair of the same resampled points in F64s. For neurons of ordinary width the tests ask for 0.00001.
- A cut piece scores 1, and a home with more twigs never scores lower, beyond rounding.
- Resampling, reading SWC, refusing a loop of parents, and accepting every sound tracing.

Indexes inside the search and the resampling are checked at run time. All the test data is made up, so check the default margin and thresholds on pairs that you already know.
