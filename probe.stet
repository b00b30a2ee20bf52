// The search for the counterparts of one patch of the query.
//
// The *fit* of two points is cos²(angle) - (distance / reach)². A point's counterpart is the point
// of the other neuron with the best fit, and its similarity is the square of that fit, or 0 if no
// fit is positive. As this is a maximum, more points in the other neuron can only raise it, and a
// near tie between two counterparts can't turn a rounding error into a jump.
//
// A *probe* has, for each of the patch's points and each of the target's blocks nearby, a lower
// bound on their *misfit*, which is how far their fit is below 1. That puts a ceiling on the score.
// If the score itself is needed, each point is compared with just the blocks that could hold its
// counterpart. No bound is ever too high, so the order of the search can't change an answer.

part proofs/ceilings, proofs/tolerance

import masks
import vectors { Vec3, vec3 }
import ./cloud { Block, Cloud, blocks_per_patch, patch_size }
import ./coarse { Place, out_of_reach, squared_reach }
import ./directions { is_unit }
import ./neuromatch { tolerance }
import ./sampling { Length, Point }
import ./tree { Position }
import ./rows {
  Bounds, Row, Vectors, dot, greater, lanes, lesser, row_of, set_bits, squared_length,
}

// Rounding leaves the fit of a point with itself just short of 1. This makes up for that.
const rounding_allowance = F32(1.000_002)

// Rounding can also take a cos² just over 1, but not this far.
pub const greatest_fit = F32(1.000_001)

// `apart` goes from one point to the other.
pub inline fn fit_of(direction: Vec3<F32>, other_direction: Vec3<F32>, apart: Vec3<F32>) -> F32 {
  cosine = dot(direction, other_direction)
  cosine.mul_add(cosine, -squared_length(apart))
}

pub inline fn similarity(fit: F32) -> F32 {
  capped = lesser(fit * rounding_allowance, 1.0)
  capped * capped
}

pub inline fn greatest_similarity(misfit: u16) -> F32 { similarity(greatest_fit_at(misfit)) }

inline fn greatest_fit_at(misfit: u16) -> F32 { greatest_fit - F32(misfit) * (1.0 / squared_reach) }

// Two clouds that are being compared.
pub data Pair { query: read Cloud, target: read Cloud, shift: Vec3<F32> }

// Some of the blocks in one group of the target, with a bit for each.
pub data NearBlocks { group: Size, blocks: u16 }

// The group and the blocks are all in the target.
pub spec fn NearBlocks.is_in(self, target: Cloud) -> Bool {
  @group < target.block_boxes.size and every lane in 0..64 {
    if has_bit(@blocks, lane) { lane < lanes and @group * lanes + lane < target.blocks.size }
  }
}

// A number for each point of a patch.
pub type Fits = [Row; blocks_per_patch]
type Misfits = [u8; patch_size]

pub type Probe {
  pub readonly patch: Size,
  pub readonly ceiling: F32,  // the most that the patch can add to the score
  least_misfits: Misfits,
  // The range of its candidates in the Prober's lists.
  first: Size,
  end: Size,
}

// A block of the target, and a bit for each point that's to be compared with it.
type Visit { block: Size, points: u64 }

// Holds the probes that have been started. Its lists are scratch space, and only ever grow.
pub type Prober {
  used: Size = 0,     // how many candidates the probes have
  fetched: Size = 0,  // and how many of those have been prefetched
  candidates: List<Size> = [],
  misfits: List<Misfits> = [],
  visits: List<Visit> = [],
}

// Its probes were all started on this target.
pub spec fn Prober.is_aimed_at(self, target: Cloud) -> Bool {
  @fetched <= @used <= min(@candidates.size, @misfits.size)
    and every at in 0..@used { @candidates[at] < target.blocks.size }
}

pub spec fn Prober.holds(self, probe: Probe) -> Bool { probe.first <= probe.end <= @used }

// This only grows until the prober is cleared, so a probe that it holds stays held.
pub spec fn Prober.count(self) -> Int { @used }

pub fn Prober.new() -> Prober { Prober {} }

// Makes room for new probes. The earlier ones can't be finished after this.
pub fn Prober.clear(edit self) { (@used, @fetched) = (0, 0) }

pub simd fn Prober.start(edit self, pair: Pair, patch: Size, nearby: [NearBlocks]) -> Probe {
  require patch < pair.query.patches.size
  proved require @is_aimed_at(pair.target) and every near in nearby { near.is_in(pair.target) }

  claim @is_aimed_at(pair.target) and @holds(result) and result.patch == patch
  claim @count() >= (old self).count()

  first = @used
  room = first + nearby.size * lanes
  if @candidates.size < room or @misfits.size < room {
    @candidates.grow_to(2 * room, 0)
    @misfits.grow_to(2 * room, [0; patch_size])
  }

  own = pair.query.blocks.chunk_up_to(patch, blocks_per_patch)
  var x = [i16(0); patch_size], y = [i16(0); patch_size], z = [i16(0); patch_size]
  for block in 0..blocks_per_patch {
    positions = own[min(block, own.size - 1)].positions
    for k in 0..lanes {
      (place, point) = (Place.of(positions.at(k) + pair.shift), block * lanes + k)
      (x[point], y[point], z[point]) = (place.x, place.y, place.z)
    }
  }

  edit candidates = @candidates[..room]
  edit all_misfits = @misfits[..room]
  var least_misfits = [out_of_reach; patch_size], end = first
  for done, near in nearby {
    invariant first <= end <= first + done * lanes

    boxes = pair.target.block_boxes[near.group]
    for lane in set_bits(near.blocks) {
      invariant _rest.are_of(near.blocks)
      invariant first <= end <= first + done * lanes + _rest.next_lane()
      invariant every at in 0..end { candidates[at] < pair.target.blocks.size }

      box = boxes.at(lane)
      var misfits = [u8(0); patch_size]
      for k in 0..patch_size {
        misfits[k] = u8(box.squared_gap_to(Place { x: x[k], y: y[k], z: z[k] }))
      }

      for k in 0..patch_size { least_misfits[k] = min(least_misfits[k], misfits[k]) }
      all_misfits[end] = misfits
      candidates[end] = near.group * lanes + lane

      // A block can be in reach of the patch's box, but of none of its points.
      end += Int(masks.bitmask_x64(k => misfits[k] < out_of_reach) != 0)
    }
  }

  var most = [F32(0); lanes]
  for block, shares in pair.query.point_shares.chunk_up_to(patch, blocks_per_patch) {
    for k in 0..lanes {
      most[k] += shares[k] * greatest_similarity(least_misfits[block * lanes + k])
    }
  }

  @used = end
  Probe { patch, ceiling: rows.total(most), least_misfits, first, end }
}

// A first round tries each point's most promising blocks, which are those within this much of its
// least misfit. What it finds lets the second round skip most of the others.
const usual_widths = [u8(30), out_of_reach]

// With this many candidates, counterparts are likely to be close, and it pays to begin narrowly. A
// round takes no more than this at a time, so that what it finds rules out some of the rest.
const many_candidates = 256
const gradual_widths = [u8(1), 8, 30, out_of_reach]

// A block is asked for this many visits before it's needed, as it's seldom in the cache.
const prefetch_distance = 8

// Returns the fit of each of the patch's points with its counterpart, or one that's just as good
// if its similarity is 1.
pub simd fn Prober.finish(edit self, pair: Pair, probe: Probe) -> Fits {
  proved require probe.patch < pair.query.patches.size
    and @is_aimed_at(pair.target)
    and @holds(probe)

  claim @is_aimed_at(pair.target) and @count() == (old self).count()

  candidates = @candidates[probe.first..probe.end]
  all_misfits = @misfits[probe.first..probe.end]
  if @visits.size < candidates.size {
    @visits.grow_to(2 * candidates.size, Visit { block: 0, points: 0 })
  }

  edit visits = @visits[..candidates.size]

  own = pair.query.blocks.chunk_up_to(probe.patch, blocks_per_patch)
  @fetched = max(@fetched, probe.end)
  points = Points.of(own, pair.shift)
  present = u64.max_value() >> (patch_size - own.size * lanes)

  var best = [[F32(0); lanes]; blocks_per_patch], by_lane = [[F32(0); lanes]; patch_size]
  var low = [u8(0); patch_size], high = [u8(0); patch_size]  // the misfits that a round is for
  widths = if candidates.size < many_candidates { usual_widths[..] } else { gradual_widths[..] }
  for width in widths {
    for k in 0..patch_size {
      (low[k], high[k]) = (high[k], probe.least_misfits[k].saturating_add(width))
    }

    for first in 0..candidates.size by many_candidates {
      var spans = misfits_to_beat(best), count: Size = 0
      for k in 0..patch_size { spans[k] = min(spans[k], high[k]).saturating_sub(low[k]) }
      for at in first..min(first + many_candidates, candidates.size) {
        invariant count <= at - first
        invariant every k in 0..count { visits[k].block < pair.target.blocks.size }

        // A misfit that's below `low` wraps round, and so is beyond the span.
        misfits = all_misfits[at]
        due = masks.bitmask_x64(k => misfits[k] -% low[k] < spans[k]) & present
        visits[count] = Visit { block: candidates[at], points: due }
        count += Int(due != 0)
      }

      if count == 0 { continue }
      later = @candidates[@fetched..@used].first_items(count)
      compare(points, pair.target.blocks, visits[..count], later, edit by_lane)
      @fetched += later.size
      for block in 0..own.size {
        best[block] = rows.greatest_of_each(k => by_lane[block * lanes + k])
      }
    }
  }

  best
}

// Tries a patch on its nearest groups, to see how far off its counterparts can be. It moves the
// groups that are no farther than that to the front, and returns how many there are. This keeps a
// long reach or a dense target from making the search quadratic.
pub fn Prober.narrow(edit self, pair: Pair, patch: Size, edit nearby: [NearBlocks]) -> Size {
  require patch < pair.query.patches.size
  proved require every near in nearby { near.is_in(pair.target) }

  claim result <= nearby.size and every near in nearby { near.is_in(pair.target) }

  bounds = pair.query.patches[patch].bounds.shifted(pair.shift)
  gaps = nearby.map(near => bounds.squared_gap(pair.target.group_box(near.group)))
  least_gap = gaps.min() else return 0
  nearest =
    nearby.filter(near => bounds.squared_gap(pair.target.group_box(near.group)) == least_gap)

  @clear()
  trial = @start(pair, patch, nearest)
  fits = @finish(pair, trial)
  var worst = greatest_fit
  for block in 0..pair.query.blocks.chunk_up_to(patch, blocks_per_patch).size {
    worst = lesser(worst, rows.fold(fits[block], lesser))
  }

  var kept: Size = 0
  for at, gap in gaps {
    invariant kept <= at and every near in nearby { near.is_in(pair.target) }

    if gap <= greatest_fit - worst {
      nearby[kept] = nearby[at]
      kept += 1
    }
  }

  kept
}

inline fn misfits_to_beat(fits: Fits) -> Misfits {
  var misfits = [u8(0); patch_size]
  for block in 0..blocks_per_patch {
    for k in 0..lanes { misfits[block * lanes + k] = misfit_to_beat(fits[block][k]) }
  }

  misfits
}

// A block can only improve on a point's similarity if its misfit is below what this returns.
inline fn misfit_to_beat(fit: F32) -> u8 {
  is_perfect = fit * rounding_allowance >= 1.0
  rounded_up = if is_perfect { 0.0 } else { (greatest_fit - fit).mul_add(squared_reach, 1.01) }
  u8(rounded_up.to_int_clamped(0, out_of_reach))
}

// A patch's points in the target's frame, where each can be fetched by its number.
type Points { positions: [[F32; patch_size]; 3], directions: [[F32; patch_size]; 3] }

inline fn Points.of(blocks: [Block], shift: Vec3<F32>) -> Points {
  require blocks.size > 0

  var positions = [[F32(0); patch_size]; 3], directions = [[F32(0); patch_size]; 3]
  for at in 0..blocks_per_patch {
    block = blocks[min(at, blocks.size - 1)]
    for k in 0..lanes {
      (position, direction) = (block.positions.at(k) + shift, block.directions.at(k))
      positions[0][at * lanes + k] = position.x
      positions[1][at * lanes + k] = position.y
      positions[2][at * lanes + k] = position.z
      directions[0][at * lanes + k] = direction.x
      directions[1][at * lanes + k] = direction.y
      directions[2][at * lanes + k] = direction.z
    }
  }

  Points { positions, directions }
}

// Compares a point with a whole block at a time. Each point has a row in `by_lane`, with the best
// fit that it has had in each lane. Meanwhile, it prefetches some blocks for `later` probes.
inline fn compare(
  points: Points,
  blocks: [Block],
  visits: [Visit],
  later: [Size],
  edit by_lane: [Row; patch_size],
) {
  proved require every visit in visits { visit.block < blocks.size }
  proved require every candidate in later { candidate < blocks.size }

  for visit in visits.first_items(prefetch_distance) { blocks[visit.block].prefetch() }
  for at, visit in visits {
    blocks[visits[min(at + prefetch_distance, visits.size - 1)].block].prefetch()
    if later.get(at) is some(candidate) { blocks[candidate].prefetch() }

    // These copies stay in registers.
    block = blocks[visit.block]
    positions = Vectors.filled_by(k => block.positions.at(k))
    directions = Vectors.filled_by(k => block.directions.at(k))
    for point in set_bits(visit.points) {
      position =
        vec3(points.positions[0][point], points.positions[1][point], points.positions[2][point])
      direction =
        vec3(points.directions[0][point], points.directions[1][point], points.directions[2][point])
      for k in 0..lanes {
        fit = fit_of(direction, directions.at(k), positions.at(k) - position)
        by_lane[point][k] = greater(fit, by_lane[point][k])
      }
    }
  }
}
