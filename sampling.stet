// Resamples a tree into points with local directions.
//
// Where a point falls depends only on its own edge, and its direction only on about a spacing of
// cable behind it. Neither depends on the distance from a root or a fork. That's what makes the
// points of a piece that's cut from a neuron a subset of the whole neuron's points, so that
// resampling can't penalize a fragment for the parts it lacks. Nor may they depend on the origin,
// so nothing tells the edges of a fine, straight tracing apart, and every one of them gets a point.
//
// A small change to a tracing has to make a small change to its points. But there's no point where
// there's too little cable behind, or where the cable doubles back, so rounding can take away one
// that only just exists. Only a point that's *firm*, by being well clear of both limits, counts in
// its own neuron's answers. The others are there as counterparts for a twin's firm points.

part adoption, steps, proofs/pieces

import vectors { Vec3 }
import ./cloud
import ./directions { is_unit, is_well_scaled, unit, well_scaled }
import ./tree { Position, Tree }

// A distance, in the same unit as the tracing.
pub type Length = F64 where it.is_finite() and it > 0.0

// The traced cable is shared out among the points in three stages.
// 1. Each point gets the step along its edge that it ends, as its `cable`. A step that has no point
//    goes to the branch's next firm point, or else to its last. Unmatched branches go by this.
// 2. The firm points share the cable of the others in their component, and of any branch there that
//    has no point, as their `adopted_cable`. The two make a firm point's `counted_cable()`, and
//    those add up to the neuron's cable, which the least share goes by.
// 3. Scores go by `scored_cable`. That's the `counted_cable()` that a point would have without the
//    stubs, or 0 if it's on one. `resample` knows of no stubs, so `stubs.ignore` corrects it.
pub data Point {
  position: Position,
  direction: Vec3<F64>,      // a unit vector, whose sign doesn't matter
  cable: F64,                // the length of its own branch that this point stands for
  branch: Size,              // an index into the tree's branches
  node: Size,                // the index of the node that this point's edge leads to
  is_firm: Bool = true,      // if not, it's only a counterpart for other neurons' points
  adopted_cable: F64 = 0.0,  // its share of the cable in its component that has no firm point
  scored_cable: F64 = 0.0,   // what it counts for in its own neuron's score
}

// Returns its part of the neuron's cable, which is what it counts for if there are no stubs.
pub inline fn Point.counted_cable(self) -> F64 {
  if @is_firm { @cable + @adopted_cable } else { 0.0 }
}

pub type ShapeError = too_short | too_many_points | too_wide | too_tangled

ShapeError is Shown {
  fn text(self) -> Text {
    match self {
      :too_short => "the tracing is too short to give a point at this spacing"
      :too_many_points => "the tracing needs more than max_points points: is it in another unit?"
      :too_wide =>
        "the tracing is over {cloud.max_width_in_reaches} reaches wide: is it in another unit?"
      :too_tangled =>
        "the tracing takes too long to resample for max_points: are its nodes heaped together?"
    }
  }
}

// Returns the points of each branch in turn. A branch that's within a spacing of its root may get
// no point.
pub simd fn resample(tree: Tree, spacing: Length, max_points: Size) -> List<Point>
    fails ShapeError {
  claim if succeeds { result.size <= max_points }
  claim if succeeds {
    every point in result { is_unit(point.direction) and is_on(tree, point) }
  }

  claim if succeeds { go_branch_by_branch(result) }
  claim if succeeds { are_finished(result, samples_of(tree, spacing)) }
  claim never panics
  claim terminates

  var stepper = Stepper(tree, spacing, max_points)
  var points = List<Point>(), bare = List<BareBranch>()
  points.reserve(min(tree.nodes.size, max_points))
  for branch, path in tree.branches {
    invariant stepper.is_for(tree, spacing, max_points)
    invariant identical(as_samples(points), samples_of_branches(tree, spacing, branch))
    invariant points.size <= max_points and are_unfinished(points, tree, branch)

    first_point = points.size
    left_over = stepper.add_branch(proof_only(tree), branch, path, edit points)
    if points.size > first_point {
      points[points.size - 1].cable += left_over
    } else {
      bare.push(BareBranch { start: path[0], cable: left_over })
    }
  }

  adopt(bare, stepper.edges, edit points)
  prove identical(as_samples(points), samples_of(tree, spacing))
  finish(edit points)
  points
}

// In a loop of their own, the square roots and divisions overlap.
inline fn finish(edit points: List<Point>) {
  proved require every point in points { is_well_scaled(point.direction) }

  claim every point in points { is_unit(point.direction) }
  claim are_finished(points, as_samples(old points))

  for edit point in points {
    point.direction = unit(point.direction)
    point.scored_cable = point.counted_cable()
  }
}

pub spec fn go_branch_by_branch(points: [Point]) -> Bool {
  every at in 1..points.size { points[at - 1].branch <= points[at].branch }
}

// The point stands for some cable, on an edge of one of the tree's branches.
pub spec fn is_on(tree: Tree, point: Point) -> Bool {
  point.cable > 0.0 and tree.has_edge(point.branch, point.node)
}

// The points so far, up to some of a branch's. Their directions have yet to be made unit vectors.
spec fn are_unfinished(points: [Point], tree: Tree, branch: Int) -> Bool {
  go_branch_by_branch(points) and every point in points {
    is_well_scaled(point.direction) and is_on(tree, point) and point.branch <= branch
  }
}
