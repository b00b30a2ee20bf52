# Reviews

## 2027-01-09, of b1392a8
One bug was found. The settings and the rule are the defaults unless they're given, and the *trunk* is one edge from (0, 0, 0) to (100, 0, 0).

### Bug: the order of a tracing's lines changes its score, its home and its partner
**Input.** Score this against the trunk. Then swap its second and third lines, and score it again.

    1 0 50 0 0   1 -1
    2 0 51 0 0   1 1
    3 0 50 3 0   1 1
    4 0 50 0 0.9 1 1

**The right answer** is the same both times, within the tolerance of 0.001. It's the same neuron, with the same identifiers, and README.md says that its nodes may be in any order and that a score is the mean along its cable.

**The program** gives 0.388, and `find_homes` lists the trunk. With the lines swapped it gives 0.204, and there's no home.

It isn't only specks. Take a comb that runs along the trunk, with a tooth toward +y on each inner node. List either the whole back and then the teeth, or each tooth right after its node:

| Comb | Back's share of the cable | Score against the trunk, back first | Each tooth after its node |
|-|-|-|-|
| A node every 0.25, and teeth 1 long | 0.20 | 0.20 | 0.10 |
| A node every 2, and teeth 4 long, at a spacing of 5 | 0.34 | 0.33 | 0.26 |

The second comb and a twin with its teeth toward +z are partners in the first order, and aren't in the second.

Reversing the lines of 30 made-up neurons of each kind, with a hair every 5 µm, moved their scores against a bent twin by up to:

| Neuron | Settings | Change |
|-|-|-|
| 600 µm, with nodes 0.2 apart | the defaults | 0.001 |
| 40 µm, with nodes 0.2 apart | the defaults | 0.013 |
| The same | a stub length of 3 | 0.019 |
| 1,800 µm, with nodes 0.6 apart | a spacing of 5 | 0.022 |
| 120 µm, with nodes 0.6 apart | a spacing of 5 | 0.077 |

### For the owner to decide
These follow the rules as they're written, but could hurt a user. Here a *comb* is the ticket's, with a node every 10 and teeth 4 long.
1. **A target's stubs can hide real differences.** At a stub length of 5, a comb with teeth 6 long scores 0.65 against the trunk, and its nine teeth are unmatched. Against the comb whose teeth are all stubs, it scores 0.99, and nothing is unmatched. So the noise that's meant to be ignored can make a hairy neuron the better home or partner.
2. **A fragment can lose by the parts it lacks.** At 5, the comb scores 1.00 against the trunk. Its first edge and first tooth alone score 0.71, since the tooth no longer starts at a fork.
3. **Stubs can leave almost nothing to score, with no warning.** A T with a stem 1 long, and two arms 4.5 long that lie on the trunk, scores 0.89 at 0 and 0.00 at 5. At 50, a root with two arms 40 long on the trunk scores 1.00, but 0.00 if the file also has a distant speck 1.5 long.
4. **A hair that holds the root is no stub.** Add a hair 4 long to the trunk, and root the tracing at the hair's end. At 5 it still scores 0.96, and the hair is reported.
5. **A hairy stray twig is reported in parts.** One that's 20 long, with a hair every 2, gives nine reports at a stub length of 3.
6. **A finely traced stray branch can go unreported.** At a spacing of 5, one of 6.8 in five edges got no point, and so no report. README.md now says so.
7. **One refused mirror image fails `find_mirror_partners` for everyone,** and the failure doesn't say which neuron it was. An edge from (0, 0, 0) to (15,000, 15,000, 0) is accepted, but is too wide once it's mirrored in a plane with the normal (0.924, 0.383, 0).

### What was tried, and held
All of it went through a separate program that adds the package, and the models were written afresh in Python.
- About 300 hairy tracings, fine, coarse and on a lattice, at mixed spacings, reaches and stub lengths. With the lines in the same order, each score was within 0.00001 of comparing every pair of points of the tracing without its stubs. So were those of 16 fragments against neurons of 22,000 nodes. Cut pieces scored 1, and the reports were those at 0 less the stubs.
- 300 brains of 7 by 7, with copies, cut pieces and stubs, at margins, minimum scores and least shares from 0 to about 1. Partners, groups, shortlists and homes were exactly what scoring every pair gives.
- Mirror twins, on a lattice and off it. None was lost.
- SWC that's empty, doubled, short of a column or separated by commas, or that has a header, NaN, a loop or the largest identifiers. Each was read or refused with a reason.
- Neurons of 860,000 points, a reach of 1,000, a million nodes in reverse, a root with 300,000 children, and 6,000 by 6,000 with many ties. The slowest call took 7 s.

No real tracing was tried.
