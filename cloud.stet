// A neuron's points, laid out for SIMD, and the search for each point's counterpart.
//
// The *fit* of two points is cos²(angle) - (distance / reach)². A point's counterpart is the point
// of the other neuron with the best fit, and its similarity is the square of that fit, or 0 if no
// fit is positive. As this is a maximum, more points in the other neuron can only raise it, and a
// near tie between two counterparts can't turn a rounding error into a jump.
//
// The points are packed into blocks of 16 neighbors, under a tree of bounding boxes with 16 boxes
// in each row. A block of the query searches as one, with a point in each lane, and skips any box
// that's too far away to improve the fit in some lane.
import masks
import vectors { Vec3, vec3 }
import ./sampling { Length, Point }
import ./tree { Position }

const lanes = 16

// Positions are F32s, in reaches from the middle of their own neuron. In a neuron of this width,
// rounding them changes a similarity by less than 0.0008. Much wider, and it could pass 0.001.
pub const max_width_in_reaches = 2_000.0

// Rounding leaves the fit of a point with itself just short of 1. This makes up for that.
const rounding_allowance = F32(1.000_002)

type Row = [F32; lanes]

// A vector in each lane.
type Vectors { x: Row, y: Row, z: Row }

// The last block is filled up with copies of a point, which weigh nothing.
type Block { positions: Vectors, directions: Vectors, weights: Row }

type Bounds { low: Vec3<F32>, high: Vec3<F32> }

// A box in each lane. A lane that isn't used has an inside-out box, which is far from everything.
type BoxRow { low: Vectors, high: Vectors }

pub type Cloud {
  reach: Length,
  middle: Position,
  bounds: Bounds,
  blocks: List<Block>,
  sources: List<Size>,  // for each lane of each block, the index of the point that it came from
  // Lane k of row r bounds item 16 * r + k of the level below, or in level 0, of the blocks. The
  // last level has just one row.
  levels: List<List<BoxRow>>,
}

// Returns none if the points span more than max_width_in_reaches along some axis.
pub fn Cloud.of(points: [Point], reach: Length) -> Cloud? {
  require points.size > 0

  var low = points[0].position, high = points[0].position
  for point in points {
    (low, high) = (low.min(point.position), high.max(point.position))
  }

  if not (high - low).max_abs_component() / reach <= max_width_in_reaches { return none }

  middle = low.mix(high, 0.5)
  cable = points.sum(point => point.cable)
  var entries = List.filled_by(points.size, source => Entry {
    position: ((points[source].position - middle) / reach).to_f32(),
    direction: points[source].direction.to_f32(),
    weight: F32(points[source].cable / cable),
    source,
  })

  group_neighbors(edit entries)

  var blocks = List<Block>(), boxes = List<Bounds>(), levels = List<List<BoxRow>>()
  for chunk in entries.chunks(lanes) {
    blocks.push(Block.of(chunk))
    boxes.push(Bounds.of_entries(chunk))
  }

  while boxes.size > 1 or levels.is_empty() {
    levels.push(boxes.chunks(lanes).map(BoxRow.of))
    boxes = boxes.chunks(lanes).map(Bounds.of_boxes)
  }

  sources = entries.map(entry => entry.source)
  Cloud { reach, middle, bounds: boxes[0], blocks, sources, levels }
}

// A point on its way into a block.
type Entry { position: Vec3<F32>, direction: Vec3<F32>, weight: F32, source: Size }

// Orders the entries as the leaves of a k-d tree. Each split falls between two whole blocks, or
// between two whole rows of boxes if there are several, so that no box straddles it.
// allow(deep-input): a split keeps at most two thirds of the units, so the depth is logarithmic.
fn group_neighbors(edit entries: [Entry]) {
  decreases entries.size

  if entries.size <= lanes { return }

  bounds = Bounds.of_entries(entries)
  axis = (bounds.high - bounds.low).dominant_axis()
  entries.sort_by_int(entry => Int(entry.position.component(axis).ordered_bits()))

  var unit = lanes
  while unit * lanes < entries.size { unit *= lanes }
  split = entries.size.ceil_div(unit) / 2 * unit
  group_neighbors(edit entries[..split])
  group_neighbors(edit entries[split..])
}

fn Block.of(entries: [Entry]) -> Block {
  require 0 < entries.size <= lanes

  var weights = [F32(0); lanes]
  for lane, entry in entries { weights[lane] = entry.weight }
  Block {
    positions: Vectors.filled_by(lane => entries[min(lane, entries.size - 1)].position),
    directions: Vectors.filled_by(lane => entries[min(lane, entries.size - 1)].direction),
    weights,
  }
}

fn BoxRow.of(boxes: [Bounds]) -> BoxRow {
  BoxRow {
    low: Vectors.filled_by(lane => (boxes.get(lane) else Bounds.empty()).low),
    high: Vectors.filled_by(lane => (boxes.get(lane) else Bounds.empty()).high),
  }
}

inline fn BoxRow.at(self, lane: Int) -> Bounds {
  Bounds { low: @low.at(lane), high: @high.at(lane) }
}

fn Bounds.empty() -> Bounds {
  far = vec3(F32.infinity(), F32.infinity(), F32.infinity())
  Bounds { low: far, high: -far }
}

fn Bounds.of_entries(entries: [Entry]) -> Bounds {
  var all = Bounds.empty()
  for entry in entries {
    all = Bounds { low: all.low.min(entry.position), high: all.high.max(entry.position) }
  }

  all
}

fn Bounds.of_boxes(boxes: [Bounds]) -> Bounds {
  var all = Bounds.empty()
  for box in boxes {
    all = Bounds { low: all.low.min(box.low), high: all.high.max(box.high) }
  }

  all
}

inline fn Bounds.shifted(self, shift: Vec3<F32>) -> Bounds {
  Bounds { low: @low + shift, high: @high + shift }
}

// The least squared distance between a point in one box and a point in the other.
inline fn Bounds.squared_gap(self, other: Bounds) -> F32 {
  (before, after) = (other.low - @high, @low - other.high)
  squared_length(
    vec3(
      greater(greater(before.x, after.x), 0.0),
      greater(greater(before.y, after.y), 0.0),
      greater(greater(before.z, after.z), 0.0),
    )
  )
}

inline fn Vectors.filled_by(make: fn(Int) -> Vec3<F32>) -> Vectors {
  var all = Vectors { x: [0.0; lanes], y: [0.0; lanes], z: [0.0; lanes] }
  for lane in 0..lanes {
    made = make(lane)
    (all.x[lane], all.y[lane], all.z[lane]) = (made.x, made.y, made.z)
  }

  all
}

inline fn Vectors.at(self, lane: Int) -> Vec3<F32> { vec3(@x[lane], @y[lane], @z[lane]) }

// Returns the mean similarity of the query's points, weighted by their cable.
pub simd fn mean_similarity(query: Cloud, target: Cloud) -> F64 {
  require query.reach == target.reach

  shift = query.shift_to(target)
  if query.bounds.shifted(shift).squared_gap(target.bounds) >= 1.0 { return 0.0 }

  // Adding up both sides keeps the mean within 0 to 1, and exact at each end.
  var matched = [0.0; lanes], missed = [0.0; lanes], pending = List<Visit>()
  for index, block in query.blocks {
    similarity = block_similarities(query, index, shift, target, edit pending)
    for k in 0..lanes {
      matched[k] += F64(block.weights[k] * similarity[k])
      missed[k] += F64(block.weights[k] * (1.0 - similarity[k]))
    }
  }

  matched.sum() / (matched.sum() + missed.sum())
}

// Returns the similarity of each of the query's points, in the order in which they were given.
pub simd fn similarities(query: Cloud, target: Cloud) -> List<F64> {
  require query.reach == target.reach

  shift = query.shift_to(target)
  var found = List.filled(query.sources.size, 0.0), pending = List<Visit>()
  for index in 0..query.blocks.size {
    similarity = block_similarities(query, index, shift, target, edit pending)
    for lane, source in query.sources[index * lanes..].first_items(lanes) {
      found[source] = similarity[lane]
    }
  }

  found
}

// Returns what to add to this cloud's positions to compare them with the target's.
fn Cloud.shift_to(self, target: Cloud) -> Vec3<F32> {
  ((@middle - target.middle) / @reach).to_f32()
}

// A row of the target's boxes that has yet to be searched.
type Visit { level: Int, row: Int }

inline fn block_similarities(
  query: Cloud,
  index: Size,
  shift: Vec3<F32>,
  target: Cloud,
  edit pending: List<Visit>,
) -> Row {
  var best = [F32(0); lanes]
  bounds = query.levels[0][index / lanes].at(index % lanes).shifted(shift)
  if bounds.squared_gap(target.bounds) >= 1.0 { return best }

  block = query.blocks[index]
  positions = Vectors.filled_by(k => block.positions.at(k) + shift)

  // A good first guess lets the search skip most of the other boxes.
  first = target.block_near((bounds.low + bounds.high) * 0.5)
  improve(edit best, positions, block.directions, target.blocks[first])

  pending.push(Visit { level: target.levels.size - 1, row: 0 })
  while pending.pop() is some(visit) {
    boxes = target.levels[visit.level][visit.row]
    var near = u64(masks.bitmask_x16(k => boxes.at(k).squared_gap(bounds) < 1.0))
    while near != 0 {
      lane = masks.first_set_bit(near)
      near = masks.clear_first_set_bit(near)
      if not could_improve(best, positions, boxes.at(lane)) { continue }

      below = visit.row * lanes + lane
      if visit.level > 0 {
        pending.push(Visit { level: visit.level - 1, row: below })
      } else if below != first {
        improve(edit best, positions, block.directions, target.blocks[below])
      }
    }
  }

  for k in 0..lanes {
    fit = lesser(best[k] * rounding_allowance, 1.0)
    best[k] = fit * fit
  }

  best
}

inline fn Cloud.block_near(self, place: Vec3<F32>) -> Int {
  var row = 0
  for level in reverse @levels {
    boxes = level[row]
    var least = u32.max_value()
    for k in 0..lanes {
      gap = boxes.at(k).squared_gap(Bounds { low: place, high: place })
      least = min(least, (gap.bits() & ~15) | u32(k))
    }

    row = row * lanes + Int(least & 15)
  }

  row
}

// No point in a box fits better than a parallel one at the box's nearest place would.
inline fn could_improve(best: Row, positions: Vectors, box: Bounds) -> Bool {
  masks.bitmask_x16(k => {
    1.0 - box.squared_gap(Bounds { low: positions.at(k), high: positions.at(k) }) > best[k]
  }) != 0
}

// Raises each lane's best fit to that of any better candidate.
inline fn improve(edit best: Row, positions: Vectors, directions: Vectors, candidates: Block) {
  for j in 0..lanes {
    (position, direction) = (candidates.positions.at(j), candidates.directions.at(j))
    for k in 0..lanes {
      cosine = dot(directions.at(k), direction)
      fit = cosine.mul_add(cosine, -squared_length(positions.at(k) - position))
      best[k] = greater(fit, best[k])
    }
  }
}

inline fn dot(a: Vec3<F32>, b: Vec3<F32>) -> F32 { a.x.mul_add(b.x, a.y.mul_add(b.y, a.z * b.z)) }
inline fn squared_length(a: Vec3<F32>) -> F32 { dot(a, a) }

// Each of these is one instruction, where min and max take several to pass on a NaN.
inline fn greater(a: F32, b: F32) -> F32 {
  if a > b { a } else { b }
}

inline fn lesser(a: F32, b: F32) -> F32 {
  if a < b { a } else { b }
}
