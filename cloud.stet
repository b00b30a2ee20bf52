// A neuron's points, laid out for SIMD, and the search for each point's counterpart.
//
// The *fit* of two points is cos²(angle) - (distance / reach)². A point's counterpart is the point
// of the other neuron with the best fit, and its similarity is the square of that fit, or 0 if no
// fit is positive. As this is a maximum, more points in the other neuron can only raise it, and a
// near tie between two counterparts can't turn a rounding error into a jump.
import vectors { Vec3, vec3 }
import ./sampling { Length, Point }
import ./tree { Position }

const lanes = 16

// Positions are F32s, in reaches from the middle of their own neuron. In a neuron of this width,
// rounding them changes a similarity by up to 0.0008, which is nearly all of the tolerance.
pub const max_width_in_reaches = 2_000.0

// Rounding leaves the fit of a point with itself just short of 1. This makes up for that.
const rounding_allowance = F32(1.000_002)

type Row = [F32; lanes]

// A lane holds one point. The last block is filled up with copies of a point, which weigh nothing.
type Block { x: Row, y: Row, z: Row, dx: Row, dy: Row, dz: Row, weight: Row }

pub type Cloud { reach: Length, middle: Position, blocks: List<Block> }

// Returns none if the points span more than max_width_in_reaches along some axis.
pub fn Cloud.of(points: [Point], reach: Length) -> Cloud? {
  require points.size > 0

  var low = points[0].position, high = points[0].position
  for point in points {
    (low, high) = (low.min(point.position), high.max(point.position))
  }

  if not (high - low).max_abs_component() / reach <= max_width_in_reaches { return none }

  middle = low.mix(high, 0.5)
  cable = points.sum(point => point.cable)
  var blocks = List<Block>()
  for chunk in points.chunks(lanes) { blocks.push(Block.of(chunk, middle, reach, cable)) }
  Cloud { reach, middle, blocks }
}

fn Block.of(points: [Point], middle: Position, reach: Length, total_cable: F64) -> Block {
  require 0 < points.size <= lanes

  zeros = [F32(0); lanes]
  var block = Block { x: zeros, y: zeros, z: zeros, dx: zeros, dy: zeros, dz: zeros, weight: zeros }
  for lane in 0..lanes {
    point = points[min(lane, points.size - 1)]
    at = ((point.position - middle) / reach).to_f32()
    along = point.direction.to_f32()
    (block.x[lane], block.y[lane], block.z[lane]) = (at.x, at.y, at.z)
    (block.dx[lane], block.dy[lane], block.dz[lane]) = (along.x, along.y, along.z)
    if lane < points.size { block.weight[lane] = F32(point.cable / total_cable) }
  }

  block
}

// Returns the mean similarity of the query's points, weighted by their cable.
pub simd fn mean_similarity(query: Cloud, target: Cloud) -> F64 {
  require query.reach == target.reach

  // Adding up both sides keeps the mean within 0 to 1, and exact at each end.
  var matched = [0.0; lanes], missed = [0.0; lanes]
  shift = query.shift_to(target)
  for block in query.blocks {
    similarity = block_similarities(block, shift, target)
    for k in 0..lanes {
      matched[k] += F64(block.weight[k] * similarity[k])
      missed[k] += F64(block.weight[k] * (1.0 - similarity[k]))
    }
  }

  matched.sum() / (matched.sum() + missed.sum())
}

// Returns what to add to this cloud's positions to compare them with the target's.
fn Cloud.shift_to(self, target: Cloud) -> Vec3<F32> {
  ((@middle - target.middle) / @reach).to_f32()
}

// Each lane searches for one of the query's points, so no step has to compare lanes.
inline fn block_similarities(block: Block, shift: Vec3<F32>, target: Cloud) -> Row {
  var query = block, best = [F32(0); lanes]
  for k in 0..lanes {
    query.x[k] += shift.x
    query.y[k] += shift.y
    query.z[k] += shift.z
  }

  for candidates in target.blocks { improve(edit best, query, candidates) }

  for k in 0..lanes {
    fit = lesser(best[k] * rounding_allowance, 1.0)
    best[k] = fit * fit
  }

  best
}

// Raises each lane's best fit to that of any better candidate.
inline fn improve(edit best: Row, query: Block, candidates: Block) {
  for j in 0..lanes {
    at = vec3(candidates.x[j], candidates.y[j], candidates.z[j])
    along = vec3(candidates.dx[j], candidates.dy[j], candidates.dz[j])
    for k in 0..lanes {
      cosine = query.dx[k].mul_add(along.x, query.dy[k].mul_add(along.y, query.dz[k] * along.z))
      (x, y, z) = (query.x[k] - at.x, query.y[k] - at.y, query.z[k] - at.z)
      fit = cosine.mul_add(cosine, -squared_length(x, y, z))
      best[k] = greater(fit, best[k])
    }
  }
}

inline fn squared_length(x: F32, y: F32, z: F32) -> F32 { x.mul_add(x, y.mul_add(y, z * z)) }

// Each of these is one instruction, where min and max take several to pass on a NaN.
inline fn greater(a: F32, b: F32) -> F32 {
  if a > b { a } else { b }
}

inline fn lesser(a: F32, b: F32) -> F32 {
  if a < b { a } else { b }
}
