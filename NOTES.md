# Notes

## Open questions
- **Is the "nearest counterpart" nearest by position alone?** Here it's nearest by position and direction together. By position alone, a twig that a fragment lacks could cross its path, take the place of the parallel twig beside it, and lower the fragment's score, which SPEC.md forbids. The scores therefore aren't NBLAST's.
- **What does "prefers" mean for partners?** Here each neuron ranks the other side by its own one-way score. The usual mean of both ways would penalize an incomplete neuron for what it lacks.
- **What are the tolerance, the margin and the scales?** SPEC.md gives no numbers. The tolerance is 0.001 on a score from 0 to 1. The rest are options, whose defaults suit a fly's brain in micrometers but haven't been fitted to real tracings.

## Rules that must always hold
1. A score is within 0.001 of what the plain version gives, which compares every pair of points.
2. A reported branch is a path in my tracing, named by my own node identifiers.
3. Two neurons are partners only if each prefers the other to every rival by the margin, so nobody has two partners and a tie pairs nobody.
4. A fragment is never penalized for the parts it lacks: a piece cut from a neuron scores 1 against it, and a home never scores lower for having more twigs.
5. A broken tracing is refused, with the node or line at fault, and never scored.
