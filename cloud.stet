// A neuron's points, laid out for SIMD. They're packed into *blocks* of 16 neighbors. Four blocks
// make a *patch*, and four patches a *group*, and each of those has a bounding box.
import vectors { Vec3, vec3 }
import ./coarse { Cuboids }
import ./neighbors
import ./rows { Bounds, Boxes, Row, Vectors, lanes, row_of }
import ./sampling { Length, Point }
import ./tree { Position }

// Positions are F32s, in reaches from the middle of their own neuron. In a neuron of this width,
// rounding them changes a similarity by less than 0.0008. Much wider, and it could pass 0.001.
pub const max_width_in_reaches = 2_000.0

pub const blocks_per_patch = 4
pub const patch_size = blocks_per_patch * lanes
pub const group_size = lanes * lanes

// A share of a neuron's cable. As these are integers, they add up to the same score in whatever
// order a search takes the blocks.
pub type Weight = Int

pub const whole_weight = F64(1 << 60)

pub inline fn total_weight(shares: Row) -> Weight {
  var wide = [0.0; lanes]
  for k in 0..lanes { wide[k] = F64(shares[k]) }
  (rows.fold(wide, (a, b) => a + b) * whole_weight).to_int() else bad_shares()
}

pub inline fn add_weights(a: Weight, b: Weight) -> Weight { a.checked_add(b) else bad_shares() }

// The proofs don't follow the rounding of a long sum, so this is checked at run time.
pub fn bad_shares() -> never { panic("the points' shares of the cable should add up to 1") }

// The last block is filled up with copies of a point, which have no share of the cable.
pub data Block { positions: Vectors, directions: Vectors }

pub data Patch { bounds: Bounds, share: F32 }

// Lane k of row r of `block_boxes` bounds block 16 * r + k, and likewise for the groups.
pub type Cloud {
  pub readonly reach: Length,
  pub readonly middle: Position,
  pub readonly bounds: Bounds,
  pub readonly cable: F64,  // the length that all the points stand for, scored or not
  pub readonly weight: Weight,
  pub readonly blocks: List<Block>,
  pub readonly patches: List<Patch>,
  pub readonly block_boxes: List<Cuboids>,
  pub readonly group_boxes: List<Boxes>,
  // Each point's and each group's share of the cable that's scored.
  pub readonly point_shares: List<Row>,
  pub readonly group_shares: List<Row>,
}
  where blocks.size > 0
    and point_shares.size == blocks.size
    and patches.size == (blocks.size + blocks_per_patch - 1) / blocks_per_patch
    and block_boxes.size == (blocks.size + lanes - 1) / lanes
    and group_boxes.size == (block_boxes.size + lanes - 1) / lanes
    and group_shares.size == group_boxes.size

// Returns none if the points span more than max_width_in_reaches along some axis.
pub simd fn Cloud.of(points: [Point], reach: Length) -> Cloud? {
  require 0 < points.size <= neighbors.max_count

  claim if result is some(packed) {
    packed.reach == reach and packed.blocks.size == points.size.ceil_div(lanes)
  }

  claim never panics except [bad_shares, "deep recursion"]
  claim terminates

  (low, high) = neighbors.extremes(points.size, at => points[at].position)
  if not (high - low).max_abs_component() / reach <= max_width_in_reaches { return none }

  middle = low.mix(high, 0.5)
  var cable = 0.0, scored_cable = 0.0
  for point in points {
    cable += point.counted_cable()
    scored_cable += point.scored_cable
  }

  var blocks = List<Block>(), point_shares = List<Row>()
  blocks.reserve_exact(points.size.ceil_div(lanes))
  point_shares.reserve_exact(points.size.ceil_div(lanes))
  order = neighbors.packing_order(points)
  var weight: Weight = 0
  for at in 0..points.size.ceil_div(lanes) {
    invariant blocks.size == at and point_shares.size == at

    wide = WideBlock.of(points, order.chunk_up_to(at, lanes))
    blocks.push(Block {
      positions: Vectors.filled_by(
        k => in_reaches(vec3(wide.x[k], wide.y[k], wide.z[k]), middle, reach)
      ),
      directions: wide.directions,
    })

    point_shares.push(row_of(k => F32(wide.scored_cables[k] / scored_cable)))
    weight = add_weights(weight, total_weight(point_shares[at]))
  }

  block_boxes = boxes_around(blocks, block => Boxes { low: block.positions, high: block.positions })
  group_boxes = boxes_around(block_boxes, boxes => boxes)
  block_shares = totals_of(point_shares)
  patches = List.filled_by(blocks.size.ceil_div(blocks_per_patch), at => {
    var patch = Patch { bounds: Bounds.empty(), share: 0.0 }
    for block in at * blocks_per_patch..(at + 1) * blocks_per_patch {
      patch.bounds = patch.bounds.joined(block_boxes[block / lanes].at(block % lanes))
      patch.share += block_shares[block / lanes][block % lanes]
    }

    patch
  })

  var bounds = Bounds.empty()
  for boxes in group_boxes { bounds = bounds.joined(boxes.bounds()) }
  Cloud {
    reach,
    middle,
    bounds,
    cable,
    weight,
    blocks,
    block_boxes: block_boxes.map(Cuboids.of),
    group_boxes,
    point_shares,
    patches,
    group_shares: totals_of(block_shares),
  }
}

pub inline fn in_reaches(position: Position, origin: Position, reach: Length) -> Vec3<F32> {
  ((position - origin) / reach).to_f32()
}

// A block whose positions and cables have yet to be scaled.
type WideBlock {
  x: [F64; lanes],
  y: [F64; lanes],
  z: [F64; lanes],
  scored_cables: [F64; lanes],
  directions: Vectors,
}

inline fn WideBlock.of(points: [Point], members: [u64]) -> WideBlock {
  require 0 < members.size <= lanes
  proved require every at in members { at < points.size }

  var x = [0.0; lanes], y = [0.0; lanes], z = [0.0; lanes], scored_cables = [0.0; lanes]
  var directions = Vectors { x: [0.0; lanes], y: [0.0; lanes], z: [0.0; lanes] }
  for k in 0..lanes {
    point = points[Int(members[min(k, members.size - 1)])]
    direction = point.direction.to_f32()
    (x[k], y[k], z[k]) = (point.position.x, point.position.y, point.position.z)
    (directions.x[k], directions.y[k], directions.z[k]) = (direction.x, direction.y, direction.z)
    scored_cables[k] = if k < members.size { point.scored_cable } else { 0.0 }
  }

  WideBlock { x, y, z, scored_cables, directions }
}

// Returns a box around the contents of each item.
inline fn boxes_around<T: Plain>(items: [T], contents: fn(T) -> Boxes) -> List<Boxes> {
  List.filled_by(items.size.ceil_div(lanes), row => {
    chunk = items.chunk_up_to(row, lanes)
    Boxes.filled_by(chunk.size, lane => contents(chunk[lane]).bounds())
  })
}

// Returns each row's total, and then zeros to fill the last row of those.
inline fn totals_of(shares: [Row]) -> List<Row> {
  List.filled_by(shares.size.ceil_div(lanes), at => {
    var totals = [F32(0); lanes]
    for lane, row in shares.chunk_up_to(at, lanes) { totals[lane] = rows.total(row) }
    totals
  })
}

pub inline fn Cloud.group_box(self, group: Size) -> Bounds {
  require group < @block_boxes.size

  @group_boxes[group / lanes].at(group % lanes)
}

// Returns what to add to this cloud's positions to compare them with the target's.
pub inline fn Cloud.shift_to(self, target: Cloud) -> Vec3<F32> {
  require @reach == target.reach

  in_reaches(@middle, target.middle, @reach)
}

pub inline fn Block.prefetch(self) {
  @positions.prefetch()
  @directions.prefetch()
}

// A guess from 0 to 255, by their outlines, at how badly two neurons will match.
pub fn Cloud.unlikeness(self, other: Cloud) -> Int {
  require @reach == other.reach

  bounds = @bounds.shifted(@shift_to(other))
  apart = (bounds.low - other.bounds.low).abs() + (bounds.high - other.bounds.high).abs()
  ((apart.x + apart.y + apart.z) * 16.0).to_int_clamped(0, 255)
}
