// A neuron's points, laid out for SIMD. They're packed into *blocks* of 16 neighbors. Four blocks
// make a *patch*, and four patches a *group*, and each of those has a bounding box.
import vectors { Vec3 }
import ./coarse { Cuboids }
import ./rows { Bounds, Boxes, Row, Vectors, lanes, row_of }
import ./sampling { Length, Point }
import ./tree { Position }

// Positions are F32s, in reaches from the middle of their own neuron. In a neuron of this width,
// rounding them changes a similarity by less than 0.0008. Much wider, and it could pass 0.001.
pub const max_width_in_reaches = 2_000.0

pub const blocks_per_patch = 4
pub const patch_size = blocks_per_patch * lanes
const group_size = lanes * lanes

// A share of a neuron's cable. As these are integers, they add up to the same score in whatever
// order a search takes the blocks.
pub type Weight = Int

pub const whole_weight = F64(1 << 60)

pub inline fn total_weight(shares: Row) -> Weight {
  var wide = [0.0; lanes]
  for k in 0..lanes { wide[k] = F64(shares[k]) }
  (rows.fold(wide, (a, b) => a + b) * whole_weight).to_int() else panic("a share is at most 1")
}

// The last block is filled up with copies of a point, which have no share of the cable.
pub data Block { positions: Vectors, directions: Vectors }

pub data Patch { bounds: Bounds, share: F32 }

// Lane k of row r of `block_boxes` bounds block 16 * r + k, and likewise for the groups.
pub type Cloud {
  pub readonly reach: Length,
  pub readonly middle: Position,
  pub readonly bounds: Bounds,
  pub readonly weight: Weight,
  pub readonly blocks: List<Block>,
  pub readonly block_boxes: List<Cuboids>,
  pub readonly group_boxes: List<Boxes>,
  // Each point's, block's and group's share of the cable.
  pub readonly point_shares: List<Row>,
  pub readonly patches: List<Patch>,
  pub readonly group_shares: List<Row>,
  pub readonly sources: List<Size>,  // for each lane of each block, the index of its point
}

// Returns none if the points span more than max_width_in_reaches along some axis.
pub fn Cloud.of(points: [Point], reach: Length) -> Cloud? {
  require points.size > 0

  var low = points[0].position, high = points[0].position
  for point in points {
    (low, high) = (low.min(point.position), high.max(point.position))
  }

  if not (high - low).max_abs_component() / reach <= max_width_in_reaches { return none }

  middle = low.mix(high, 0.5)
  cable = points.sum(point => point.cable)
  var entries = List.filled_by(points.size, source => Entry {
    position: ((points[source].position - middle) / reach).to_f32(),
    direction: points[source].direction.to_f32(),
    share: F32(points[source].cable / cable),
    source,
  })

  group_neighbors(edit entries)

  blocks =
    List.filled_by(entries.size.ceil_div(lanes), at => Block.of(entries.chunk_up_to(at, lanes)))
  block_boxes = boxes_around(blocks, block => Boxes { low: block.positions, high: block.positions })
  group_boxes = boxes_around(block_boxes, boxes => boxes)
  point_shares = rows_of(entries, entry => entry.share)
  block_shares = rows_of(point_shares, rows.total)
  group_shares = rows_of(block_shares, rows.total)
  patches = entries.chunks(patch_size)
    .map(chunk => Patch { bounds: bounds_of(chunk), share: chunk.sum(entry => entry.share) })
  weight = point_shares.sum(total_weight)
  Cloud {
    reach,
    middle,
    bounds: bounds_of(entries),
    weight,
    blocks,
    block_boxes: block_boxes.map(Cuboids.of),
    group_boxes,
    point_shares,
    patches,
    group_shares,
    sources: entries.map(entry => entry.source),
  }
}

// Returns a box around the contents of each item.
inline fn boxes_around<T: Plain>(items: [T], contents: fn(T) -> Boxes) -> List<Boxes> {
  List.filled_by(items.size.ceil_div(lanes), row => {
    chunk = items.chunk_up_to(row, lanes)
    Boxes.filled_by(chunk.size, lane => contents(chunk[lane]).bounds())
  })
}

// Returns a number for each item, and zeros to fill the last row.
inline fn rows_of<T: Plain>(items: [T], number: fn(T) -> F32) -> List<Row> {
  List.filled_by(items.size.ceil_div(lanes), at => {
    var row = [F32(0); lanes]
    for lane, item in items.chunk_up_to(at, lanes) { row[lane] = number(item) }
    row
  })
}

// A point on its way into a block.
type Entry { position: Vec3<F32>, direction: Vec3<F32>, share: F32, source: Size }

// Orders the entries as the leaves of a k-d tree. Each split falls between two whole groups if
// there are several, or else patches or blocks, so that no box straddles it.
// allow(deep-input): a split keeps at most two thirds of the units, so the depth is logarithmic.
fn group_neighbors(edit entries: [Entry]) {
  decreases entries.size

  if entries.size <= lanes { return }

  bounds = bounds_of(entries)
  axis = (bounds.high - bounds.low).dominant_axis()
  entries.sort_by_int(entry => Int(entry.position.component(axis).ordered_bits()))

  unit = if entries.size > group_size {
    group_size
  } else if entries.size > patch_size {
    patch_size
  } else {
    lanes
  }

  split = entries.size.ceil_div(unit) / 2 * unit
  group_neighbors(edit entries[..split])
  group_neighbors(edit entries[split..])
}

fn Block.of(entries: [Entry]) -> Block {
  require 0 < entries.size <= lanes

  Block {
    positions: Vectors.filled_by(lane => entries[min(lane, entries.size - 1)].position),
    directions: Vectors.filled_by(lane => entries[min(lane, entries.size - 1)].direction),
  }
}

fn bounds_of(entries: [Entry]) -> Bounds {
  var all = Bounds.empty()
  for entry in entries {
    all = Bounds { low: all.low.min(entry.position), high: all.high.max(entry.position) }
  }

  all
}

// Returns what to add to this cloud's positions to compare them with the target's.
pub inline fn Cloud.shift_to(self, target: Cloud) -> Vec3<F32> {
  require @reach == target.reach

  ((@middle - target.middle) / @reach).to_f32()
}

pub inline fn Block.prefetch(self) {
  @positions.prefetch()
  @directions.prefetch()
}

// A guess from 0 to 255, by their outlines, at how badly two neurons will match.
pub fn Cloud.unlikeness(self, other: Cloud) -> Int {
  bounds = @bounds.shifted(@shift_to(other))
  apart = (bounds.low - other.bounds.low).abs() + (bounds.high - other.bounds.high).abs()
  ((apart.x + apart.y + apart.z) * 16.0).to_int_clamped(0, 255)
}
