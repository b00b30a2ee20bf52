// Compares traced neurons by the position and direction of their twigs.

pub module
must only panic explicitly
must terminate

part groups
part homes
part mirroring
part partners
part ranks
part shortlists
part stretches
part unmatched
part proofs/favorites
part proofs/leads
part proofs/members
part proofs/runs

import ./circles
import ./cloud { Cloud }
import ./directions
import ./lengths { falls_short, is_under }
import ./neighbors
import ./rows
import ./sampling
import ./search { full_score }
import ./stubs
import ./swc
import ./tree

pub type Position = tree.Position
pub type Node = tree.Node
pub type Tree = tree.Tree
pub type TreeError = tree.TreeError
pub type Plane = tree.Plane
pub type SwcError = swc.SwcError
pub type Length = sampling.Length
pub type StubLength = stubs.StubLength
pub type Point = sampling.Point
pub type ShapeError = sampling.ShapeError

// From 0 to 1. A 1 means that every twig has a parallel one in the same place, and a 0 that none
// has one in reach.
pub type Score = search.Score

// A score is within this of what comparing every pair of points in F64s would give.
pub const tolerance = 0.001

// The lengths are in the tracing's own unit, and their defaults suit micrometers.
pub data Settings {
  spacing: Length = 1.0,          // the usual distance between points
  reach: Length = 10.0,           // twigs that are this far apart score nothing
  stub_length: StubLength = 0.0,  // a branch from a fork to a tip is ignored if it's shorter
  max_points: Size = 1_000_000,   // stops a tracing in the wrong unit from filling the memory
}

// Two shapes can only be compared if they were made with the same spacing, reach and stub length.
pub data MixedSettings {}

MixedSettings is Shown {
  fn text(self) -> Text {
    "the shapes were made with different spacings, reaches or stub lengths"
  }
}

// A neuron that's ready to be compared. Make it once, and compare it as often as you like.
pub type Shape {
  pub readonly tree: Tree,
  pub readonly settings: Settings,
  is_stub: List<Bool>,  // for each of the tree's branches
  cloud: Cloud,
}
  claim @is_stub.size == @tree.branches.size
  claim if @settings.stub_length == 0.0 { not @is_stub.has(true) }
  claim @cloud.reach == @settings.reach
  claim try_resample(@tree, @settings, @is_stub) is some(points) and is_cloud_of(@cloud, points)

fn try_resample(traced: Tree, settings: Settings, is_stub: [Bool]) -> List<Point>? {
  require is_stub.size == traced.branches.size

  var points = sampling.resample(traced, settings.spacing, settings.max_points) catch _ {
    return none
  }

  stubs.ignore(traced, is_stub, settings.spacing, settings.max_points, edit points) catch _ {
    return none
  }

  points
}

spec fn is_cloud_of(packed: Cloud, points: [Point]) -> Bool {
  0 < points.size <= neighbors.max_count
    and packed.blocks.size == points.size.ceil_div(rows.lanes)
    and identical(Cloud.of(points, packed.reach), some(packed))
}

// Its stubs are just those branches, or it has none if all of its firm points are on them.
spec fn Shape.has_the_stubs(self, is_short: [Bool]) -> Bool {
  is_short.size == @is_stub.size
    and try_resample(@tree, @settings, @is_stub) is some(points)
    and if any point in points {
      point.is_firm and point.branch < is_short.size and not is_short[point.branch]
    } {
      @is_stub == is_short
    } else {
      not @is_stub.has(true)
    }
}

// Reads and checks the text of an SWC file.
pub fn read_swc(text: Str) -> Tree fails SwcError | TreeError {
  claim never panics

  Tree(swc.parse(text))
}

pub fn Shape.new(take traced: Tree, settings: Settings = Settings {}) -> Shape fails ShapeError {
  claim if succeeds {
    identical(result.tree, old traced) and identical(result.settings, settings)
  }

  claim if succeeds {
    result.has_the_stubs(
      result.tree.branches.map(
        path => stubs.is_short_side_branch(result.tree, path, settings.stub_length)
      )
    )
  }

  claim never panics except [cloud.bad_shares, "deep recursion"]

  is_stub = stubs.find(traced, settings.stub_length)
  Shape.with_stubs(traced, settings, is_stub)
}

fn Shape.with_stubs(take traced: Tree, settings: Settings, take is_stub: List<Bool>) -> Shape
    fails ShapeError {
  require is_stub.size == traced.branches.size
  proved require if settings.stub_length == 0.0 { not is_stub.has(true) }

  claim if succeeds {
    identical(result.tree, old traced) and identical(result.settings, settings)
  }

  claim if succeeds { result.has_the_stubs(old is_stub) }
  claim never panics except [cloud.bad_shares, "deep recursion"]

  var points = sampling.resample(traced, settings.spacing, settings.max_points)
  if points.size > neighbors.max_count { fail :too_many_points }
  if not points.any(point => point.is_firm) { fail :too_short }

  // If ignoring its stubs would leave a tracing nothing to score, it has none.
  if points.all(point => is_stub[point.branch] or not point.is_firm) { is_stub.fill(false) }
  stubs.ignore(traced, is_stub, settings.spacing, settings.max_points, edit points)

  packed = Cloud.of(points, settings.reach) else fail :too_wide
  Shape { tree: traced, settings, is_stub, cloud: packed }
}

// Returns the resampled points, branch by branch. To save memory, they're worked out on each call.
pub fn Shape.points(self) -> List<Point> {
  claim is_cloud_of(@cloud, result) and result.size <= @settings.max_points
  claim every point in result {
    directions.is_unit(point.direction) and sampling.is_on(@tree, point)
  }

  claim sampling.go_branch_by_branch(result)
  claim stubs.count_for_nothing(@is_stub, result)
  claim if sampling.resample(@tree, @settings.spacing, @settings.max_points) returns whole {
    stubs.differ_only_in_scored_cable(result, whole)
      and if not @is_stub.has(true) { identical(result, whole) }
  }

  claim never panics

  // This can't fail, since it didn't when the shape was made.
  try_resample(@tree, @settings, @is_stub) else never
}

// Returns the shape of the neuron's mirror image, whose nodes have the same identifiers.
pub fn Shape.mirrored(self, plane: Plane) -> Shape fails TreeError | ShapeError {
  claim if succeeds { tree.have_same_ids(result.tree.nodes, @tree.nodes) }
  claim if succeeds {
    tree.are_mirror_images(result.tree.nodes, @tree.nodes, plane)
  }

  claim if succeeds {
    identical(result.settings, @settings) and result.has_the_stubs(@is_stub)
  }

  claim never panics except [cloud.bad_shares, "deep recursion"]

  // The stubs aren't found again, since mirroring can round a branch's cable past the stub length.
  Shape.with_stubs(@tree.mirrored(plane), @settings, @is_stub)
}

// Says how well the target accounts for the query's twigs. This only goes one way: parts of the
// target that the query lacks cost nothing.
pub fn score(query: Shape, target: Shape) -> Score fails MixedSettings {
  claim never panics except [cloud.bad_shares, search.mean_similarity]
  claim fails == not query.is_comparable(target)
  claim if succeeds { identical(result, score_of(query, target)) }

  if not query.is_comparable(target) { fail MixedSettings {} }
  search.mean_similarity(query.cloud, target.cloud)
}

// What `score` returns, for claims to refer to.
spec fn score_of(query: Shape, target: Shape) -> Score { full_score(query.cloud, target.cloud) }

fn Shape.is_comparable(self, other: Shape) -> Bool {
  @settings.spacing == other.settings.spacing
    and @settings.reach == other.settings.reach
    and @settings.stub_length == other.settings.stub_length
}

fn check_settings(left: [Shape], right: [Shape]) fails MixedSettings {
  claim fails == have_mixed_settings(left, right)

  if left.any(shape => right.any(other => not shape.is_comparable(other))) { fail MixedSettings {} }
}

spec fn have_mixed_settings(left: [Shape], right: [Shape]) -> Bool {
  any one in left {
    any other in right {
      one.settings.spacing != other.settings.spacing
        or one.settings.reach != other.settings.reach
        or one.settings.stub_length != other.settings.stub_length
    }
  }
}
