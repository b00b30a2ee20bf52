# neuromatch
This Stet package compares traced neurons by the position and direction of their twigs. It's for researchers who are mapping an insect brain, and need to recognize the same kind of neuron on its left and right sides.

One neuron gets a *score* from 0 to 1 against another, which is high if its twigs have parallel ones nearby. From those scores the package finds:
- **Partners,** which are a left and a right neuron that each prefer the other to every rival by a clear margin.
- **Groups** of sister cells, which are too alike to be paired one to one.
- **Homes** for an incomplete fragment, which are the known types that it fits.
- **Unmatched branches,** which have no counterpart in another neuron, and so may be tracing mistakes.

## Finding partners
Put this package in a folder called neuromatch, and start beside it. These commands make a program, add the package and copy in some sample SWC files:

```sh
stet new app tool empty
cd app
stet add ../neuromatch lab/neuromatch
cp -R ../neuromatch/demo/left ../neuromatch/demo/right ../neuromatch/demo/fragment.swc .
```

The samples are in micrometers, from a brain whose midline is at x = 200. Put this in src/main.stet:

```stet
import io
import vectors { vec3 }
import lab/neuromatch { Example, Plane, Shape }

fn load(path: Path) -> Shape { Shape(neuromatch.read_swc(io.read_text(path))) }

fn main() {
  left = [load("left/projection.swc")]
  right = [load("right/cell1.swc"), load("right/cell2.swc")]
  midline = Plane { point: vec3(200.0, 0.0, 0.0) }

  for pair in neuromatch.find_mirror_partners(left, right, midline) {
    Console.print("left {pair.left} pairs with right {pair.right}")
    mirrored = right[pair.right].mirrored(midline)
    for branch in neuromatch.find_unmatched_branches(mirrored, left[pair.left]) {
      Console.print("check nodes {branch.nodes}")
    }
  }

  known = [Example { cell_type: "projection", shape: left[0] }]
  for home in neuromatch.find_homes(load("fragment.swc"), known) {
    Console.print("the fragment may be {home.cell_type}: {home.score.to_fixed(2)}")
  }
}
```

Run `stet needs --fix` to let the program read those files, and then `stet run`. It prints:

    left 0 pairs with right 1
    check nodes [2005, 2950, 2951]
    the fragment may be projection: 0.93

demo/main.stet is a fuller program to start from. Read [Limits](#limits) before you use your own data.

## What's proved, and what's only tested
The scores themselves are only tested. Most of what's decided from them is proved, for every call that returns.

**These are proved.**
- Nobody has two partners or is in two groups. The groups are those that each neuron's reported shortlist of candidates calls for, and so are the verdicts on who's in them. Homes come best first, with no type twice.
- Partners, shortlists and homes are exactly those that their rules call for, with the right scores, *provided that the search skips safely* (see below). Given that, the groups with one neuron on each side are the partners, and each member's best candidate is in its group and leads every outsider by the margin. And if a candidate scores exactly 1 against a neuron, and has more than the least share of its length (a tenth, by default), then the neuron has no other partner, and any group that it's in includes that candidate.
- Given each point's score, the unmatched branches are exactly those that the rule calls for, once each, with the most unmatched cable first. Each is a whole branch, named by your own identifiers, and its `look_at` ends an edge that has an unmatched point.
- The stubs, which are tiny side branches that you can choose to ignore, are exactly those that their rule describes, in a mirror image too. A stub is never reported, and its points are given a weight of 0. The stub length changes nothing else about the points but their weights, and at 0 it changes nothing.
- `Tree` accepts a tracing just when its identifiers are unique, its coordinates are finite, no parent is missing and there's no loop. Every edge is in a branch.
- Mirroring reflects each node, and keeps its identifier and parent.
- Each point has some cable and a unit direction, and names an edge of its own tree. A piece that's cut from a neuron at its nodes, and isn't rooted anew, has no point that the whole neuron lacks.
- A comparison fails only for mixed settings, or for a mirror image that's refused.
- Every loop ends, and no index, sum or conversion can fail. No text makes `read_swc` panic.

**These are only tested,** mostly against the plain versions in support/.
- A score follows its formula, to within 0.001 of comparing every pair of points. Only the arithmetic for one pair of points is proved.
- The search skips safely. It gives up on a pair once its score is sure to be too low to matter, and that never loses or changes one that does.
- A cut piece scores 1 against its neuron, and a home doesn't score lower for having more twigs at its own nodes.
- Exact twins match. The order of a file's lines, the order of your lists and the origin don't change the answers.
- A neuron scores as if it had no stubs, and a stub never hides a long unmatched stretch.
- SWC is read correctly, and each point has the right place, firmness and amount of cable.
- `Shape` and `mirrored` accept the tracings that they should, and a refusal names the right node or line.
- `look_at` is in the right stretch. Partners, groups and ties come in the order that NOTES.md gives.

All the test data is made up, so check the default margin and thresholds on pairs that you already know. [The terms of the proofs](#the-terms-of-the-proofs) are at the end.

## The calls
| Call | What it does |
|-|-|
| `read_swc(text)`, `Tree(nodes)` | Checks a tracing, whose nodes may be in any order. An identifier may be written as `12`, `12.0` or `1.2e+01`, and is read exactly. |
| `Shape(tree, settings)` | Resamples it into points, and indexes them. Do this once for each neuron. |
| `shape.mirrored(plane)`, `shape.points()` | Returns its mirror image, or its points. |
| `score(query, target)` | Says how well the target accounts for the query. |
| `find_mirror_partners(left, right, midline, rule)` | Mirrors the left side, and returns the partners. |
| `find_mirror_groups(left, right, midline, rule)` | Mirrors the left side, and returns the groups, with each neuron's shortlist and verdict. |
| `find_partners(left, right, rule)`, `find_groups(left, right, rule)` | Does the same with no mirroring, for when you've registered one side onto the other yourself. |
| `find_homes(fragment, examples, min_score)` | Ranks the known types by their best example, down to `min_score` (0.3). |
| `find_unmatched_branches(neuron, reference, min_score)` | Returns the branches that may be mistakes. |

`Settings` has the greatest `spacing` between points (1), the `reach` at which twigs stop scoring (10), the `stub_length` (0) and `max_points` (a million). The lengths are in the tracing's own unit, so for nanometers pass `Settings { spacing: 1_000.0, reach: 10_000.0 }`.

## The rules
A *branch* runs from a root or a fork to the next fork or tip. A fork is any node with two or more children, and may be a root. *Cable* is traced length. A tracing may have several roots, and its *components*, one for each, are scored as one neuron.

### The score
Two points have a *fit* of cos²(angle) − (distance / reach)². Each point of the query takes the target's point with the best fit as its counterpart, and scores that fit squared, or 0 if it's negative. The score is the mean along the query's cable, in which a point weighs its `scored_cable`. A parallel twig at half the reach scores 0.56, as does one in the same place at 30°. The idea is NBLAST's, but the numbers aren't comparable with its scores.

A score only goes one way, so the parts that a fragment lacks never count against it.

### Partners
A neuron *ranks* each candidate on the other side by the higher of the pair's two scores, so one that's cut short isn't penalized. The exception is a candidate with less than `least_share` (0.1) of the chooser's cable, which is ranked by the chooser's own score for it. That keeps debris that lies on a neuron from blocking its true partner.

Two neurons are partners if each ranks the other at least `margin` (0.1) above every rival and above 0, and one of their two scores is at least `min_score` (0.3). A tie is never a lead, and a pair reports both scores. Those three numbers are the fields of a `PartnerRule`.

### Groups
Alike cells on one side block each other as partners. Groups match them all together, by the same ranks and the same `PartnerRule`:

```stet
import lab/neuromatch { Shape }

// A straight cell, 100 long.
fn cell(y: Int) -> Shape {
  Shape(neuromatch.read_swc("1 0 0 {y} 0 1 -1\n2 0 100 {y} 0 1 1"))
}

fn main() {
  found = neuromatch.find_groups([0, 1, 2, 6, 90].map(cell), [0, 2].map(cell))
  for group in found.groups { Console.print("left {group.left} match right {group.right}") }

  for at, standing in found.left {
    if standing.verdict is :member(_) { continue }
    Console.print("left {at}: {standing.verdict}")
    for entry in standing.shortlist {
      Console.print("  right {entry.index} ranks {entry.rank.to_fixed(2)}")
    }
  }
}
```

It prints:

    left [0, 1, 2] match right [0, 1]
    left 3: leans(0)
      right 1 ranks 0.71
    left 4: no_match

A neuron's *shortlist* has its best-ranked candidate, and every candidate that the best doesn't lead by the margin. It's empty if the best doesn't lead 0 by the margin, or if no pair on it has a score of at least `min_score`. Each entry has the candidate's `index`, its `rank`, the neuron's `own_score` for it, and the candidate's `their_score` for the neuron. The one that scores higher is likely the incomplete one.

Start at a neuron that has a shortlist, and gather those on it, then those on theirs, until nobody is new. They're a *group* if starting from any of them gathers the same neurons. Its sides may differ in number.

| Verdict | Meaning |
|-|-|
| `member(n)` | It's in group n. |
| `leans(n)` | It isn't a member, but everyone on its shortlist is in group n. |
| `no_match` | Its shortlist is empty. |
| `unsettled` | Its shortlist spans two groups, or has someone who's in none. |

### Unmatched branches
A point is *unmatched* if it scores under `min_score` (0.3), and a *stretch* is an unbroken run of such points. A branch is reported if half of its cable is unmatched, or if it has part of a stretch that's as long as the reach. A stretch runs on through a fork where all but one of the onward branches are stubs, and ends at any other.

A report has the whole branch, and its `look_at` is the first node of its longest stretch. If the branch is only reported for a stretch that runs past stubs, that's the first node of its part.

### Stubs
Finely traced neurons bristle with tiny side branches, which never fall in the same places on two cells. To ignore them, give every shape the same stub length, as in `Shape(tree, Settings { stub_length: 5.0 })`.

A *stub* is a branch from a fork to a tip that has less cable than the stub length. Stubs are decided once, on the tracing as you gave it. So a branch doesn't become one because those beyond it are, and a mirror image keeps them. If ignoring them would leave a tracing or its image nothing to score, it has none.

Stubs are left out of their own neuron's score and reports, and any other branch that's reported at a stub length of 0 is reported just the same. They still count toward the least share and `max_points`, and as counterparts for other neurons. The setting never gets a tracing refused.

### Points and rounding
Every edge gets a point for each spacing or part of one. A point is halfway between the two ends of the 0.9837 of a spacing of cable behind it. There's none if the root is nearer than that, or if the cable doubles back so that those ends are under 0.0371 of a spacing apart. A point is *firm* if it clears both limits by 0.0116 of a spacing, so that a twin is sure to have it too. Any other is only a counterpart for other neurons, and is never unmatched.

A length that's within a ten-millionth of a limit counts as reaching it. That goes for the stub length, the reach, half of a branch and the least share.

## Limits
**Files**
- A file that's cut short inside its last number is read with no warning. A parent of 2504 can become 250, which joins the node to another part of the neuron.
- A node's type is ignored, so a soma that's written as three nodes counts as two twigs. They lower the score and are reported, unless they're stubs.

**Refusals**
- `too_many_points`: a tracing of over a million nodes needs a higher `max_points`, since every edge gets a point.
- `too_tangled`: `max_points` also limits the work of resampling, which a large tracing with hundreds of nodes to a spacing can exceed.
- `too_short`: a tracing needs a firm point, so it needs 0.9953 of a spacing of cable from a root. A *speck* of just that length may be accepted when its mirror image isn't. The calls that mirror then carry on, and the speck has no match and is nobody's candidate.
- `too_wide`: a tracing can't be over 2,000 reaches wide along any axis. Mirroring in a tilted plane can take it over that. One such image fails `find_mirror_partners` and `find_mirror_groups` for everyone, and the failure doesn't say which it was.
- `MixedSettings`: shapes with different spacings, reaches or stub lengths can't be compared.
- A bad argument, such as a negative stub length or a margin over 1, panics.

**Tracings of the same twig**
- A neuron that's traced with other nodes, or from its other end, isn't an exact twin, since its points fall in other places. That usually costs a few hundredths, and more in a piece of only a few points. A twig of about a spacing that has two edges can be reported against the same twig in one edge.
- A home can score a little lower for a twig that starts between its nodes.
- A branch that's within a spacing of its root, or that only doubles back, may get no firm point. It's then never reported.

**Stubs**
- The end of a real twig is a stub too, if it's within the stub length of the last fork, and is then no part of a stretch. So one hair near the tip can hide a tracing that runs on too far. Keep the stub length near that of the noise.
- A target's stubs can hide real differences. A comb with teeth 6 long scores 0.65 against a bare trunk at a stub length of 5, but 0.99 against a comb whose teeth are stubs.
- A twig that's a stub in the whole neuron counts again in a fragment that lacks its fork. The fragment can then score lower than the whole does against a third neuron.
- A hair that holds the root is no stub, since it doesn't end at a tip.
- Stubs can leave almost nothing to score, with no warning. A T with short arms is scored by its stem alone.
- Branches still end at every fork, so a stray twig that has stubs is reported in several parts.

**Partners and groups**
- A neuron with less than the least share of its partner's cable can miss it, or lose it to a whole rival that's less alike. Lower `least_share`, or use `find_homes` for such fragments.
- A large piece of a neuron, listed beside that neuron, can keep it from being paired. Join the two, leave the piece out, or raise `least_share`.
- Shapes can't say which sister is which, and a group needn't be one type. Types that are alike within the margin may come out as one group. So may types that share a tract with a neuron that's cut short in it.

**Rounding**
- A twin whose coordinates were rounded to a thousandth of a spacing is only sure to match if its nodes are at least about a hundredth of a spacing apart.
- Rounding still decides a length that's right on one of the numbers under [Points and rounding](#points-and-rounding), or whose coordinates are some hundred million times as large as it is.
- It can reorder branches that have the same unmatched cable, and at a margin of 0 it can decide between candidates that rank all but equally. Swapping the sides of a call that mirrors only changes how things round, which can include whether a speck is left out.

**Time**
- Finely traced neurons are slow. With nodes 0.3 of a spacing apart, finding partners takes 2.3 times as long as at 0.6. At 0.1 it takes 10 times as long, and at 0.05 it takes 30 times, with 12 times the points (bench/fine.stet). Leave out nodes until they're about half a spacing apart.
- The time and memory for one type's group grow with the square of its number of cells, and 1,000 a side take about a minute. A wide margin makes shortlists long too, and so does having only poor matches.
- The search is tuned for a reach of a few spacings to a few dozen. If a whole neuron is within one reach, it compares nearly every pair of points, and nothing is refused for that. One score of a heap of a million points took about 100 s, and pairing two can take six times that. Lower `max_points` if you don't trust your files.

## Speed
These times are for made-up neurons, on 4 cores of an EPYC with AVX-512. With AVX2 the whole brain takes about a third longer.

| A whole brain of 9 million nodes (bench/make_brain.stet, then bench/whole_brain.stet) | Time |
|-|-|
| Reading 2,000 neurons and 5,000 fragments from 370 MB of SWC, and making their shapes | 0.3 s |
| Mirror partners among 1,000 by 1,000 neurons that crowd into 20 regions | 1.0 s |
| Each pair's unmatched branches, both ways | 0.2 s |
| Homes for 5,000 fragments among 1,000 neurons | 1.7 s |
| All of it, with a peak of 1.2 GB | 3.3 s |

| Mirror groups (bench/sisters.stet) | Time |
|-|-|
| 1,000 by 1,000 neurons, with one to seven cells of each type a side | 1.0 s |
| The same, if the two sides have no type in common | 10 s |
| One type with 100 cells a side, or with 300 | 0.6 s, or 5.4 s |

One score of two overlapping neurons takes 0.09 ms at 4,000 points each and 2.5 ms at 40,000, where the plain version takes 6 ms and 560 ms (bench/main.stet). Stubs add about a quarter to making shapes and a half to finding unmatched branches, and nothing to partners (bench/stubs.stet).

The calls that find partners, groups and homes use every core. The others use one, so make them from `parallel.map`. A shape takes about 110 bytes for each node, so move shapes into `Example`s, as with `for shape in take shapes`, if you don't need copies. Mirroring a side needs another 30 bytes for each of its points.

## The terms of the proofs
- For one pair of points, no estimate that the search makes from its bounding boxes is below what the pair scores. Its F32s give a score within 0.001 of what F64s would, and a point that two neurons share scores exactly 1. That's for neurons in reach of each other, points up to 100 reaches apart, coordinates of up to 1e20 and a reach from 1e-15 to 1e15. It supposes that neither neuron is too wide, and that each point is inside its boxes, which is only tested.
- Stretches past stubs are measured on the points of the tracing without its stubs. That those are paired with the right points of the whole tracing is only tested.
- A node is reflected to within 0.001, for coordinates of up to a billion and a normal from 1e-20 to 1e20 long.
- Two things about rounding are checked at run time, and would panic: that the points' shares of the cable add up to about 1, and that the search doesn't give up on a score that it was asked for in full. `stet add` warns of those 2 panics. It also warns of a guard and some loops, which `stet prove deps` proves.
- The search's list of what's in reach grows with the sum of two neurons' sizes, and not their product. Other memory and the stack aren't covered, though the one recursion is only logarithmically deep.
