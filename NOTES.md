# Notes

## Rules that must always hold
1. A score is within 0.001 of what the plain version gives, which compares every pair of points.
2. A reported branch is a whole branch of my tracing, named by my own node identifiers.
3. Two neurons are partners only if each ranks the other above every rival, and above 0, by the margin, so nobody has two partners and a tie pairs nobody.
4. A fragment is never penalized for the parts it lacks: a piece cut from a neuron at its nodes scores 1 against it, and a home never scores lower for having more twigs that start at its own nodes.
5. A broken tracing is refused, with the node or line at fault, and never scored.
6. Skipping work never changes an answer: partners, homes, groups, verdicts and shortlists are those that scoring every pair in full would give, both ways for all but homes, with exactly the scores that `score` returns.
7. No SWC text makes the package panic or hang, though a heap can be slow to score.
8. If the other side has a piece that's cut from my neuron at its nodes, with more than the least share of its cable, my neuron is never paired with anything else.
9. Nobody is in two groups, and each member ranks its best candidate, which is in its group, above every outsider by the margin.
10. The groups with one neuron on each side are exactly the partners, under the same rule.
11. Reordering the lists never changes who's grouped with whom. Without mirroring, nor does swapping the sides.
12. A stub never counts for or against its own neuron's score, and is never reported as unmatched.
13. With a stub length of 0, there are no stubs, and the setting changes no answer.
14. A neuron scores at least 0.99 against its exact twin, and has nothing unmatched, whichever side is mirrored, and even if its coordinates were rounded to a thousandth of a spacing.
15. Neither the order of a tracing's lines nor moving all the neurons together changes a score by more than 0.001.
16. A stub never hides an unmatched stretch that's as long as the reach.

## Other rules
- A neuron that's traced with other nodes isn't an exact twin.
- A twig's end that's a stub is no part of a stretch.
- A point's nearest counterpart is nearest by position and direction together. By position alone, a twig that a fragment lacks could cross its path, take the place of the parallel twig beside it, and lower the fragment's score.
- Close ranks don't become ties. A piece that's cut between nodes can score just under 1, so at a margin of 0 it loses to a whole twin.
- The margin and the scales are options, with the defaults that README.md gives. The tolerance is fixed.
- A tracing isn't refused for being slow to score. `max_points` is the limit.
- A tracing that gives no firm point is refused. That's one with no cable 0.9953 of a spacing from its root, or whose cable only doubles back.
- If a speck's mirror image is too short, `mirrored` fails, but `find_mirror_partners` and `find_mirror_groups` carry on. The speck is nobody's partner or rival, has no match, and is on no shortlist.
- A tracing that's over 2,000 reaches wide is refused, since the search's F32s couldn't keep rule 1.
- A tracing is refused as too tangled if resampling would walk back over more than 100 edges for each of its nodes and each of `max_points`. Each node walks back over a spacing of cable. So it takes 200 nodes to a spacing in a tracing of a million, or thousands in a small one, or coordinates too large to tell a spacing apart.
- A branch that has no firm point is never reported, even if a long stretch starts in it. In a score, its cable is shared among the firm points of the same piece of the tracing, in proportion to their own, as is that of any point that isn't firm. A piece that has no firm point counts for nothing.
- A point that isn't firm counts as matched, so it ends a stretch.
- With mirroring, a left neuron's cable and scores are its mirror image's.
- Whether ignoring stubs would leave nothing to score goes by the whole tracing, and not by each piece. If only stubs have points in one piece of several, that piece counts for nothing in a score, but still counts toward the least share.
- A mirror image has the stubs of the tracing as it was given, however its lengths round. It has none if they'd leave it nothing to score.
- A tracing may be in several pieces, and they're scored as one neuron.
- In SWC, a line ends with LF, CR LF or CR, any negative parent marks a root, a negative identifier is refused, as is an identifier or a parent that isn't whole or doesn't fit in 64 bits with a sign, and the type, the radius and any further columns are ignored.
- Partners come in the left side's order, homes that tie in their examples' order, and branches with the most unmatched cable first, and then by their last nodes' identifiers.
- A `Plane` that isn't finite or whose normal has no direction, a spacing or reach that isn't positive, a stub length that's negative, a length that isn't finite, and a margin, least share or threshold outside 0 to 1 are a caller's mistakes, and panic where they're made.
