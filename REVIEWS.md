# Reviews

## 2027-01-09, of b1392a8
One bug was found. The settings and the rule are the defaults unless they're given, and the *trunk* is one edge from (0, 0, 0) to (100, 0, 0).

### Bug: the order of a tracing's lines changes its score, its home and its partner
**Input.** Score this against the trunk. Then swap its second and third lines, and score it again.

    1 0 50 0 0   1 -1
    2 0 51 0 0   1 1
    3 0 50 3 0   1 1
    4 0 50 0 0.9 1 1

**The right answer** is the same both times, within the tolerance of 0.001. It's the same neuron, with the same identifiers, and README.md says that its nodes may be in any order and that a score is the mean along its cable.

**The program** gives 0.388, and `find_homes` lists the trunk. With the lines swapped it gives 0.204, and there's no home.

It isn't only specks. Take a comb that runs along the trunk, with a tooth toward +y on each inner node. List either the whole back and then the teeth, or each tooth right after its node:

| Comb | Back's share of the cable | Score against the trunk, back first | Each tooth after its node |
|-|-|-|-|
| A node every 0.25, and teeth 1 long | 0.20 | 0.20 | 0.10 |
| A node every 2, and teeth 4 long, at a spacing of 5 | 0.34 | 0.33 | 0.26 |

The second comb and a twin with its teeth toward +z are partners in the first order, and aren't in the second.

Reversing the lines of 30 made-up neurons of each kind, with a hair every 5 µm, moved their scores against a bent twin by up to:

| Neuron | Settings | Change |
|-|-|-|
| 600 µm, with nodes 0.2 apart | the defaults | 0.001 |
| 40 µm, with nodes 0.2 apart | the defaults | 0.013 |
| The same | a stub length of 3 | 0.019 |
| 1,800 µm, with nodes 0.6 apart | a spacing of 5 | 0.022 |
| 120 µm, with nodes 0.6 apart | a spacing of 5 | 0.077 |

### For the owner to decide
These follow the rules as they're written, but could hurt a user. Here a *comb* is the ticket's, with a node every 10 and teeth 4 long.
1. **A target's stubs can hide real differences.** At a stub length of 5, a comb with teeth 6 long scores 0.65 against the trunk, and its nine teeth are unmatched. Against the comb whose teeth are all stubs, it scores 0.99, and nothing is unmatched. So the noise that's meant to be ignored can make a hairy neuron the better home or partner.
2. **A fragment can lose by the parts it lacks.** At 5, the comb scores 1.00 against the trunk. Its first edge and first tooth alone score 0.71, since the tooth no longer starts at a fork.
3. **Stubs can leave almost nothing to score, with no warning.** A T with a stem 1 long, and two arms 4.5 long that lie on the trunk, scores 0.89 at 0 and 0.00 at 5. At 50, a root with two arms 40 long on the trunk scores 1.00, but 0.00 if the file also has a distant speck 1.5 long.
4. **A hair that holds the root is no stub.** Add a hair 4 long to the trunk, and root the tracing at the hair's end. At 5 it still scores 0.96, and the hair is reported.
5. **A hairy stray twig is reported in parts.** One that's 20 long, with a hair every 2, gives nine reports at a stub length of 3.
6. **A finely traced stray branch can go unreported.** At a spacing of 5, one of 6.8 in five edges got no point, and so no report. README.md now says so.
7. **One refused mirror image fails `find_mirror_partners` for everyone,** and the failure doesn't say which neuron it was. An edge from (0, 0, 0) to (15,000, 15,000, 0) is accepted, but is too wide once it's mirrored in a plane with the normal (0.924, 0.383, 0).

### What was tried, and held
All of it went through a separate program that adds the package, and the models were written afresh in Python.
- About 300 hairy tracings, fine, coarse and on a lattice, at mixed spacings, reaches and stub lengths. With the lines in the same order, each score was within 0.00001 of comparing every pair of points of the tracing without its stubs. So were those of 16 fragments against neurons of 22,000 nodes. Cut pieces scored 1, and the reports were those at 0 less the stubs.
- 300 brains of 7 by 7, with copies, cut pieces and stubs, at margins, minimum scores and least shares from 0 to about 1. Partners, groups, shortlists and homes were exactly what scoring every pair gives.
- Mirror twins, on a lattice and off it. None was lost.
- SWC that's empty, doubled, short of a column or separated by commas, or that has a header, NaN, a loop or the largest identifiers. Each was read or refused with a reason.
- Neurons of 860,000 points, a reach of 1,000, a million nodes in reverse, a root with 300,000 children, and 6,000 by 6,000 with many ties. The slowest call took 7 s.

No real tracing was tried.

## 2027-01-09, a second review, of 69beb03
Two more bugs were found, by changing what shouldn't matter. The one above is still there. The defaults and the *trunk* are as above.

### Bug: moving all the neurons together changes their scores, homes, partners and unmatched branches
**Input.** A comb runs along the trunk, with a node every 1. Each of its 99 inner nodes has a straight tooth toward +y, 0.9 long, in three equal edges. Compare it with the trunk. Then add 0.5 to every y and z of both, and compare them again.

**The right answer** is the same both times, since the score's formula has only distances and angles, and none has changed. The teeth are at right angles to the trunk, and are nearly half of the comb's cable, so the score should be well under 1.

**The program** gives 1.00 with nothing unmatched, and then 0.57 with all 99 teeth unmatched. At a spacing of 5, with teeth 4 long in two edges, and 2 added to every y and z, it's worse:

| | As given | Moved |
|-|-|-|
| Score against the trunk | 1.00 | 0.20 |
| Unmatched branches | 0 | 99 |
| Is the trunk its home? | yes | no |
| Its partner, among its own copy and a comb with teeth toward +z | none, and all three are a group | its copy |

The lines were in the same order each time. Moving 20 made-up pairs of twins of each kind to eight places, with a hair every 5 µm, spread a pair's score by:

| Neuron | Spacing | Median | Most |
|-|-|-|-|
| 600 µm, with nodes 0.2 apart | 1 | 0.006 | 0.013 |
| 40 µm, with nodes 0.2 apart | 1 | 0.027 | 0.048 |
| 1,800 µm, with nodes 0.6 apart | 5 | 0.018 | 0.029 |
| 120 µm, with nodes 0.6 apart | 5 | 0.064 | 0.117 |

### Bug: a twig is reported as unmatched against its exact mirror image
**Input.** Mirror the left tracing in a midline at x = 200, and find its unmatched branches against the right one.

    left                    right
    1 0 63.1  0 0 1 -1      1 0 336.9  0 0 1 -1
    2 0 63.1 10 0 1 1       2 0 336.9 10 0 1 1
    3 0 63.1 20 0 1 2       3 0 336.9 20 0 1 2
    4 0 64.1 10 0 1 2       4 0 335.9 10 0 1 2

**The right answer** is a score of 1 and nothing unmatched, since every twig has a parallel one in the same place. That's what it gives if both are 1 farther from the midline.

**The program** gives 0.982, and reports [2, 4] as a possible tracing mistake.

It doesn't take mirroring. A comb with a node every 10 and nine teeth 1.001 long has all nine reported against one whose teeth are 1 long, and scores 0.97. So does a comb whose teeth are 1 long in two edges, against the same comb with one edge for each. With the teeth and the spacing five times as long, both score 0.88.

It shows in whole neurons whose nodes are a spacing apart, as after voxel tracing or resampling. These were made up, with about 1,500 µm of cable, and written to three places:
- Three neurons traced on voxels of 1 were given exact twins, across a plane with the normal (1, 0.05, 0). Each twin's mirror image scored about 0.84 against the neuron, with 6 to 11 branches reported. Mirroring the other side gave scores of 0.98 to 1.00. README.md warns only of 0.01, for nodes under half a spacing apart.
- Two neurons with nodes 5 apart, at a spacing of 5, scored 0.95 against copies of themselves that were moved by about 0.01 on each axis. They had 5 and 7 branches reported.

### For the owner to decide
1. **One stub can hide a long tracing mistake.** The reference has two pieces, from (0, 0, 0) to (50, 0, 0) and from (50, 18, 0) to (100, 18, 0). A neuron that joins them with 18 of false cable is reported. Give that join a hair 1 long at its middle, and nothing is reported, even at a stub length of 5. A stretch ends at every fork.
2. **A soma that's written as three nodes counts as two twigs,** since the type is ignored. With a radius of 4, on the trunk's root, it scores 0.93 against the trunk, and both halves are reported.
3. **A file that's cut short inside its last number is read with no warning.** A parent of 2504 became 250, which joined the node to another part of the neuron. Only the missing line end could have shown it.
4. **A home can score lower for a twig that starts between its nodes,** though rule 4 in NOTES.md says never. An edge 20 long scores 1 against itself. Add a node and a twig to the home, half a spacing from its root, and it scores 0.998, or 0.973 at a spacing of 5.

### What was tried, and held
All of it went through a separate program that adds the package.
- 82 pairs of up to about 45,000 nodes, at reaches from 0.3 to 400 spacings: arbors, voxel tracings, parallel fibers, and scattered pieces up to 1,600 reaches wide, some of them 10 million from the origin. Scores were within 0.00002 of comparing every pair of points. A home was listed at a minimum of exactly its score, and not just above it.
- Builds with AVX-512 and without gave those pairs the same scores and reports, as did a development build on the smaller ones.
- 20,000 odd SWC lines were read alike with a trailing comment and without, which takes the fast reader and the slow one. Those that were accepted had the coordinates that Python reads.
- Half a million nodes with identifiers that are multiples of 2^32 or 2^40 loaded in 0.2 s. Partners or groups among 30,000 by 30,000 small neurons took 26 s, and nine times less for 10,000.
- Empty sides, `find_homes` from several cores at once, and both of README.md's programs.

No real tracing was tried.
