# neuromatch
A Stet package that compares traced neurons by the position and direction of their twigs. It finds mirror partners, groups of sister cells, likely types for incomplete fragments, and the branches that fail to match, which may be tracing mistakes.

## Using it
Add this folder to your program with `stet add DIR lab/neuromatch`. This program compares two SWC files, in micrometers, from a brain whose midline is at x = 200:

```stet
import io
import vectors { vec3 }
import lab/neuromatch { Example, Plane, Shape }

fn load(path: Path) -> Shape { Shape(neuromatch.read_swc(io.read_text(path))) }

fn main() {
  left = [load("left/projection.swc")]
  right = [load("right/cell1.swc"), load("right/cell2.swc")]
  midline = Plane { point: vec3(200.0, 0.0, 0.0) }

  for pair in neuromatch.find_mirror_partners(left, right, midline) {
    Console.print("left {pair.left} pairs with right {pair.right}")
    mirrored = right[pair.right].mirrored(midline)
    for branch in neuromatch.find_unmatched_branches(mirrored, left[pair.left]) {
      Console.print("check nodes {branch.nodes}")
    }
  }

  known = [Example { cell_type: "projection", shape: left[0] }]
  for home in neuromatch.find_homes(load("fragment.swc"), known) {
    Console.print("the fragment may be {home.cell_type}: {home.score.to_fixed(2)}")
  }
}
```

If your package.stet has limits, add `may read left, right, fragment.swc` to them. Run in demo/, which has those files, it prints:

    left 0 pairs with right 1
    check nodes [2005, 2950, 2951]
    the fragment may be projection: 0.93

demo/main.stet is a fuller program to start from: `stet build demo/main.stet -o tmp/demo && tmp/demo`.

| Call | What it does |
|-|-|
| `read_swc(text)`, `Tree(nodes)` | Checks a tracing. Its nodes may be in any order, and it may have several roots. An identifier may be written as `12`, `12.0` or `1.2e+01`, and is read exactly. |
| `Shape(tree, settings)` | Resamples and indexes it. Do this once for each neuron. |
| `shape.mirrored(plane)`, `shape.points()` | Returns its mirror image, or its resampled points. |
| `score(query, target)` | Says from 0 to 1 how well the target accounts for the query. |
| `find_mirror_partners(left, right, midline, rule)` | Returns the pairs in which each ranks the other at least `margin` (0.1) above every rival and above 0, and one of the two scores is at least `min_score` (0.3). |
| `find_partners(left, right, rule)` | Does the same with no mirroring. Use it if a plane isn't good enough, and you've registered one side onto the other yourself. |
| `find_mirror_groups(left, right, midline, rule)`, `find_groups(left, right, rule)` | Returns the groups of sister cells that match each other, with mirroring or without, and each neuron's shortlist and verdict. |
| `find_homes(fragment, examples, min_score)` | Ranks the known types by their best example, down to `min_score` (0.3). |
| `find_unmatched_branches(neuron, reference, min_score)` | Returns each branch that's half unmatched, or has part of an unbroken unmatched stretch as long as the reach. A point is unmatched if it scores under `min_score` (0.3). It leaves out stubs. |

`Settings` has the greatest `spacing` between points (1), the `reach` at which twigs stop scoring (10), the `stub_length` under which side branches are ignored (0), and `max_points` (a million). The lengths are in the tracing's own unit, so for nanometers pass `Settings { spacing: 1_000.0, reach: 10_000.0 }`. Every edge gets a point, however short it is, so raise `max_points` for a tracing of over a million nodes. It also limits the work of resampling, so a large tracing with hundreds of nodes to a spacing may be refused as `too_tangled`. A mirror image keeps the settings. Shapes with different spacings, reaches or stub lengths can't be compared.

## The score
Two points have a *fit* of cos²(angle) − (distance / reach)². Each point of the query takes the target's point with the best fit as its counterpart, and scores that fit squared, or 0 if it's negative. The score is the mean along the query's cable, in which a point counts for its `scored_cable`. If the tracing has no stubs, that's its `cable` and its `adopted_cable`, or 0 for the rare point that isn't firm (see below). A parallel twig at half the reach scores 0.56, as does one in the same place at 30°. The idea is NBLAST's, but the numbers aren't comparable with its scores.

A score only goes one way, so the parts that a fragment lacks never count against it. A piece that's cut from a neuron at its nodes scores exactly 1 against it. If the piece is traced again, or from its other end, its points fall in other places. That usually costs a few hundredths, and more in a piece of only a few points. A twig of about a spacing can then be reported as unmatched, if one tracing has more nodes on it than the other.

## What doesn't change the answers
- **The order of a tracing's lines, or moving all the neurons together.** Neither changes a score by more than 0.001. Moving them can reorder reported branches that have the same unmatched cable.
- **Which side is mirrored, for an exact twin.** It scores at least 0.99 with nothing unmatched, even if its coordinates were rounded to a thousandth of a spacing. That's for nodes that are at least about a hundredth of a spacing apart, since rounding closer ones changes the cable's length.

Two rules keep rounding from deciding, and each has its limit:
- **A length that's within a ten-millionth of a limit counts as reaching it.** That goes for the stub length, the reach, half of a branch and the least share. So rounding only decides a length that's a ten-millionth short, or one whose coordinates are some hundred million times as large as it is.
- **Only a firm point counts in its own neuron's answers.** A point spans the 0.9837 of a spacing of cable behind it. There's none if its root is nearer than that, or if the cable doubles back so that its ends are under 0.0371 of a spacing apart. It's *firm* (`is_firm`) if it clears both limits by 0.0116 of a spacing, so that a twin is sure to have it too. Any other is only a counterpart for other neurons, and is never unmatched. Rounding only decides a length that's right on one of these numbers. So a *speck* that's just 0.9953 of a spacing long may be accepted when its mirror image is refused as `too_short`.

At a margin of 0, rounding can also decide between two candidates that rank all but equally.

## Stubs
Finely traced neurons bristle with tiny side branches, which never fall in the same places on two cells. To ignore them, give every shape the same stub length, as in `Shape(tree, Settings { stub_length: 5.0 })`. The default of 0 ignores nothing. One that's negative or isn't finite panics.

A *stub* is a branch from a fork to a tip that has less cable than the stub length. A fork is any node with two or more children, which may be a root. Stubs are decided once, on the tracing as you gave it, so a branch doesn't become one because those beyond it are.
- **A neuron scores as it would if its stubs had never been traced.** Partners, groups and homes go by those scores.
- **A stub is never reported as unmatched.** Any other branch that's reported at 0 is reported just the same. Branches still end at every fork, so a stray twig that has stubs of its own is reported in several parts.
- **A stub doesn't break an unmatched stretch.** A stretch runs on through a fork where all but one of the onward branches are stubs, and ends at any other fork. If it's as long as the reach, each branch that has part of it is reported, whole, with its own cable. One that's reported only for that has its `look_at` at the start of its part.
- **A target's stubs are still counterparts** for the query's twigs. A piece that's cut from a neuron may end in one of them, and it still scores 1.
- **The least share goes by a neuron's cable with its stubs.**

If all of a tracing's firm points are on stubs, ignoring them would leave nothing to score, so it has none. The setting never gets a tracing refused, and a stub's points still count toward `max_points`.

The end of a real twig is a stub too, if it's within the stub length of the twig's last fork. So keep the stub length near that of the noise.

## Partners
A neuron *ranks* each candidate on the other side by the higher of the pair's two scores, so a neuron that's cut short isn't penalized for it. A tie pairs nobody, and a pair reports both of its one-way scores.

The exception is a candidate with less than `least_share` (0.1) of the chooser's cable, which is ranked by the chooser's own score for it. That keeps debris that lies on a neuron from blocking its true partner. At 0 there's no exception. A neuron's cable is its traced length, with its stubs, less any piece that gets no firm point.

Shapes alone can't tell a very incomplete neuron from debris, which has two consequences:
- **A neuron with less than a tenth of its partner's cable can miss it,** or lose it to a whole rival that's less alike. Lower `least_share`, or use `find_homes` for such fragments.
- **A large piece of a neuron, listed beside that neuron, can keep it from being paired.** The piece ranks about as high as the whole, and the shapes can't say which is the partner. Join the two into one tracing, leave the piece out, or raise `least_share`.

## Groups
Alike cells on one side block each other as partners. `find_mirror_groups` and `find_groups` match them as groups instead, by the same ranks and the same rule:

```stet
import lab/neuromatch { Shape }

// A straight cell, 100 long.
fn cell(y: Int) -> Shape {
  Shape(neuromatch.read_swc("1 0 0 {y} 0 1 -1\n2 0 100 {y} 0 1 1"))
}

fn main() {
  found = neuromatch.find_groups([0, 1, 2, 6, 90].map(cell), [0, 2].map(cell))
  for group in found.groups { Console.print("left {group.left} match right {group.right}") }

  for at, standing in found.left {
    if standing.verdict is :member(_) { continue }
    Console.print("left {at}: {standing.verdict}")
    for entry in standing.shortlist {
      Console.print("  right {entry.index} ranks {entry.rank.to_fixed(2)}")
    }
  }
}
```

It prints:

    left [0, 1, 2] match right [0, 1]
    left 3: leans(0)
      right 1 ranks 0.71
    left 4: no_match

A neuron's *shortlist* has its best-ranked candidate, and every candidate that the best doesn't lead by the margin. A tie is never a lead. It's empty if the best doesn't lead 0 by the margin, or if no pair on it has a score of at least `min_score`. It's best first, with equal ranks in index order. Each entry has the candidate's `index`, its `rank`, the neuron's `own_score` for it, and the candidate's `their_score` for the neuron. The one that scores higher is likely the incomplete one.

Start at a neuron that has a shortlist, and gather those on it, then those on theirs, until nobody is new. They're a *group* if starting from any of them gathers the same neurons. Its sides may differ in number, and the groups with one on each side are the partners. Members are in rising order, and groups in the order of their first left members.

The result's `left` and `right` give every neuron's shortlist and verdict:

| Verdict | Meaning |
|-|-|
| `member(n)` | It's in group n. |
| `leans(n)` | It isn't a member, but everyone on its shortlist is in group n. |
| `no_match` | Its shortlist is empty. That includes a speck whose mirror image is too short. |
| `unsettled` | Any other. Its shortlist spans two groups, or has someone who's in none. |

**Shapes can't say which sister is which, and a group needn't be one type.** Types that are alike within the margin may come out as one group. So may types that share a tract with a neuron that's cut short in it.

Swapping the sides of `find_mirror_groups` mirrors the other neurons. That only changes how the scores round, and whether a speck that's right on the limit is left out.

## Speed
These times are for made-up neurons, on 4 cores of an EPYC with AVX-512. With AVX2 the whole brain takes about a third longer.

| A whole brain, with 9 million nodes | Time |
|-|-|
| Reading 2,000 neurons and 5,000 fragments from SWC files, and making their shapes | 0.3 s |
| Mirror partners among 1,000 by 1,000 neurons that crowd into 20 regions | 1.0 s |
| Each pair's unmatched branches, both ways | 0.2 s |
| Homes for 5,000 fragments among 1,000 neurons | 1.7 s |
| All of it, with a peak of 1.2 GB | 3.3 s |

Partners take about as long with three tracings in ten cut short, and 2.3 s if no neuron has one.

**Finely traced neurons take longer,** since every edge gets a point. bench/fine.stet divides the edges of 300 by 300 of those neurons. To be faster, and to use less memory, leave out nodes until they're about half a spacing apart.

| Spacings between nodes | 0.6 | 0.3 | 0.2 | 0.1 | 0.05 |
|-|-|-|-|-|-|
| Points | 1× | 2× | 3× | 6× | 12× |
| Time to make the shapes | 1× | 2× | 3× | 7× | 25× |
| Time to find mirror partners | 1× | 2.3× | 4× | 10× | 30× |

A tracing that has stubs is resampled twice. bench/stubs.stet gives that brain's neurons a hair for every 5 µm of cable. At a stub length of 3, their shapes take about a quarter longer than at 0, unmatched branches half as long again, and partners no longer.

To repeat the table, build and run bench/make_brain.stet, which writes 370 MB to tmp/brain, and then bench/whole_brain.stet. The calls that find partners, groups and homes use every core. The others use one, so bench/whole_brain.stet makes them from `parallel.map` or `cores.map`.

| Mirror groups (bench/sisters.stet) | Time |
|-|-|
| A whole brain of 1,000 by 1,000 neurons and 8 million nodes, with one to seven cells of each type a side | 1.0 s |
| The same, with three tracings in ten cut short | 0.9 s |
| The same, if the two sides have no type in common | 10 s |
| One type with 100 cells a side, of 3,000 nodes each | 0.6 s |
| One type with 300 cells a side | 5.4 s |

Each entry of a shortlist takes two full scores, and 32 bytes in the result. So one type's time and memory grow with the square of its number of cells, and 1,000 a side take about a minute. A wide margin makes shortlists long too, and so does having only poor matches.

| One score of two overlapping neurons (bench/main.stet) | Time | Plain version |
|-|-|-|
| 4,000 points each | 0.09 ms | 6 ms |
| 40,000 points each | 2.5 ms | 560 ms |

The search is tuned for a reach of a few spacings to a few dozen. With a reach that takes in the whole neuron, it compares nearly every pair of points. So does a tracing whose points are all heaped within a reach: one score of a million such points took about 100 s, when none had a counterpart. Pairing two such heaps can take as long as six scores. Lower `max_points` if you don't trust your files.

A shape takes about 110 bytes for each node, if it has about as many points as nodes, and three quarters of that is its `tree`. So move shapes into `Example`s, as with `for shape in take shapes`, if you don't need copies. `find_mirror_partners` needs another 30 bytes for each point of the left side while it runs.

## What's proved
These hold for every call that returns, and a length that's within a ten-millionth of a limit counts as reaching it. Here a *score* is whatever `score` returns. **That a score follows the formula above is only tested.** So are which points are firm, and the amount of cable that each stands for, which scores, the least share and unmatched branches all go by.

**Partners, groups and homes, if the search skips safely.** To save time, the search gives up on a pair once its score is sure to be too low to matter. **That this never loses or changes a score that matters is only tested** (it's `skips_safely` in search.stet). Given that:
- `find_partners` returns exactly the pairs that meet the rule above, with their scores.
- `find_groups` gives each neuron exactly the shortlist described above, in order, with its ranks and scores. Each member's best candidate is in its group, and leads every outsider by the margin. The groups with one neuron on each side are exactly the partners.
- Suppose that a candidate scores exactly 1 against a neuron, and has more than the least share of its cable. Then the neuron is never paired with anything else, and any group that it's in includes that candidate. That a piece cut from the neuron does score 1 is only tested.
- The same goes for `find_mirror_partners` and `find_mirror_groups`, with the left side's mirror images. They leave out any image that's too short.
- `find_homes` lists just the types that have a good enough example, each with its best example's score.

**Partners, groups and homes, whatever the search does.**
- Nobody has two partners. No type is listed twice, and homes are in order of the scores that they report.
- The groups and the verdicts are exactly those that the reported shortlists call for, with members in rising order. Nobody is in two groups. A speck whose mirror image is too short has no match, and is on no shortlist.
- These calls, `score` and `find_unmatched_branches` fail just when spacings, reaches or stub lengths differ. The two that mirror also fail if any one mirror image is refused, unless that's for being too short.

**Unmatched branches.** Given each point's score, which is only tested:
- `find_unmatched_branches` reports exactly the branches whose points meet its rule, once each, with the most unmatched cable first. A branch that's within a spacing of its root, or that only doubles back, may get no firm point, and then it's never reported.
- That includes stretches that run on past stubs, which are measured on the points of the tracing without its stubs. That those are paired with the right points of the whole tracing, and so that a stub never hides a stretch, is only tested.
- Each is a whole branch, by the identifiers that were given to `Tree`, and none is a stub. `look_at` is one of its own nodes, at the end of an edge that has an unmatched point.

**Stubs.**
- A shape's stubs are exactly its branches from a fork to a tip that have less cable than the stub length. If all of its firm points are on those, it has none.
- A mirror image has the same settings and the same stubs, or none if all of its own firm points are on them.
- Each point on a stub has a `scored_cable` of 0. That the neuron then scores as if it had no stubs is only tested.
- The stub length changes nothing in a shape's points but their `scored_cable`. At 0 there are no stubs, and the points are left just as they were resampled.

**Trees and points.**
- `Tree` accepts a tracing just when its identifiers are unique, its coordinates are finite, no parent is missing and there's no loop. Each branch runs from a root or a fork to the next fork or tip, and every edge is in one.
- Mirroring keeps each node's identifier and parent. It moves the node along the plane's normal, so that the plane is halfway between the two places, to within 0.001. That's for coordinates of up to a billion, and for a normal from 1e-20 to 1e20 long.
- Each point has some cable and a unit direction, and its `branch` and `node` name an edge of its own tree. Its place needn't be on that edge, since it's halfway between the two ends of about a spacing of cable.
- Each point of a piece that's cut from a neuron at its nodes is also a point of the whole neuron, with exactly the same place and direction. That doesn't cover a piece that's then rooted at another node.

**The search's arithmetic, for one pair of points.** These suppose that neither neuron is over 2,000 reaches wide, and that each point is inside the boxes that the search keeps around it. That, finding each point's counterpart, and adding up the results are only tested.
- For neurons in reach of each other, no estimate that the search makes from those boxes is below what the pair scores.
- The search's F32s give the pair a score within 0.001 of what F64s would, for points up to 100 reaches apart. A point that two neurons share scores exactly 1. Both are for coordinates of up to 1e20 and a reach from 1e-15 to 1e15.

**Panics and hangs.**
- Every loop ends, and no index, sum or conversion in the package can fail. `read_swc` never panics, whatever the text. A bad argument, such as a negative stub length or a margin over 1, does panic.
- Two things about rounding are checked at run time, and would panic: that the points' shares of the cable add up to about 1, and that the search doesn't give up on a score that it was asked for in full.
- The search's list of what's in reach grows with the sum of two neurons' sizes, and not their product. Other memory and the stack aren't covered, though the one recursion is only logarithmically deep.

`stet add` warns of those 2 panics, and also of 1 guard and 8 loops, since its check doesn't use all of the claims. `stet prove deps` proves the guard and the loops.

## What's only tested
- That exact twins match, and that neither the order of the lines nor the origin changes the answers. test/sameness.tests draws tracings on voxels and off them, and tries twigs of every size.
- That the search skips safely, with cutoffs on both sides of a score, and whatever it searched before. test/brain.stet also compares partners and homes with scoring every pair in full, and does partners again with three tracings in ten cut short. test/sisters.stet does so for groups, verdicts and shortlists, with stubs and without.
- Reordering the lists, or swapping the sides of `find_groups`, doesn't change who's grouped with whom.
- Whole scores, and each point's share in them, are within 0.001 of the plain version in support/plain.stet, which compares every pair of the same resampled points in F64s. For neurons of ordinary width the tests ask for 0.00001.
- With stubs, a score is the plain version's for the query without them, against the whole target. The stub length changes neither a neuron's cable nor whether it's refused.
- A cut piece's whole score is 1, at any stub length, and a home with more twigs at its own nodes never scores lower, beyond rounding.
- Reading SWC, resampling, with its limits, and unmatched branches give exactly what the plain versions in support/ do. That's what checks the amount of cable that a point stands for, and that `look_at` is in the longest stretch.
- Every node that's written as SWC is read back, however its identifiers are spelled, and a score weighs all the cable that was traced, but for stubs and any piece with no firm point.
- Which tracings `Shape` and `mirrored` accept. The claims would still hold if they refused every one.
- The order of partners, of groups and of tied homes and branches, and which node or line a refusal names.
- That a tracing which would take minutes to resample is refused in about a second.

All the test data is made up, so check the default margin and thresholds on pairs that you already know.
