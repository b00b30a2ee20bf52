# Notes

## Rules that must always hold
1. A score is within 0.001 of what the plain version gives, which compares every pair of points. That tolerance is fixed.
2. Skipping work never changes an answer. Partners, homes, groups, verdicts and shortlists are those that scoring every pair in full would give, with exactly the scores that `score` returns.
3. A reported branch is a whole branch of the tracing, named by its own node identifiers.
4. Two neurons are partners only if each ranks the other above every rival, and above 0, by the margin. So nobody has two partners, and a tie pairs nobody.
5. Nobody is in two groups, and each member ranks its best candidate, which is in its group, above every outsider by the margin. The groups with one neuron on each side are exactly the partners.
6. A fragment is never penalized for the parts it lacks. A piece that's cut from a neuron at its nodes scores 1 against it, and if it has more than the least share of the cable, the neuron is never paired with anything else. A home never scores lower for having more twigs that start at its own nodes.
7. A stub never counts for or against its own neuron's score, is never reported as unmatched, and never hides an unmatched stretch that's as long as the reach.
8. A neuron scores at least 0.99 against its exact twin, and has nothing unmatched, whichever side is mirrored, and even if its coordinates were rounded to a thousandth of a spacing.
9. Neither the order of a tracing's lines nor moving all the neurons together changes a score by more than 0.001. Reordering the lists never changes who's grouped with whom, and without mirroring, nor does swapping the sides.
10. A broken tracing is refused, with the node or line at fault, and never scored. No SWC text makes the package panic or hang, though a heap can be slow to score.

## Other rules
- Close ranks don't become ties. A piece that's cut between nodes can score just under 1, so at a margin of 0 it loses to a whole twin.
- The cable of a branch that has no firm point, and of any point that isn't firm, is shared among the firm points of the same component, in proportion to their own. A component that has no firm point counts for nothing, in a score or toward the least share.
- Whether ignoring stubs would leave nothing to score goes by the whole tracing. If one component of several has its firm points all on stubs, it counts for nothing in a score, but still counts toward the least share.
- With mirroring, a left neuron's cable and scores are its mirror image's.
- A tracing is too tangled if resampling would walk back over more than 100 edges for each of its nodes and each of `max_points`. Each node walks back over a spacing of cable. So it takes 200 nodes to a spacing in a tracing of a million, or thousands in a small one, or coordinates too large to tell a spacing apart.
- In SWC, a line ends with LF, CR LF or CR, and any negative parent marks a root. The radius and any further columns are ignored. A negative identifier is refused, as is an identifier or a parent that isn't whole or doesn't fit in 64 bits with a sign.
- Partners come in the left side's order, and groups in that of their first left members, with members in rising order. A shortlist is best first. Ties go by index on a shortlist, by their examples' order among homes, and by their last nodes' identifiers among branches.
- The bad arguments, which panic where they're made, are a `Plane` that isn't finite or whose normal has no direction, a spacing or reach that isn't positive, a negative stub length, a length that isn't finite, and a margin, least share or threshold outside 0 to 1.
