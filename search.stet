// Scores one cloud against another, or finds out cheaply that the score is too low to matter.
//
// A ceiling on the score comes down in stages, each of which is tighter and dearer than the last:
// 1. the boxes of the query's groups, against those of the target's groups
// 2. the boxes of the query's patches, against those of the target's blocks
// 3. the query's points, against the same boxes, which starts a probe
// 4. the query's points, against the target's points, which finishes it.
import masks
import vectors { Vec3 }
import ./cloud {
  Cloud, Weight, add_weights, blocks_per_patch, patch_size, total_weight, whole_weight,
}
import ./coarse { Cuboid, out_of_reach }
import ./probe { NearBlocks, Pair, Probe, Prober, greatest_fit, greatest_similarity, similarity }
import ./proofs/counting { count_below, has_room, next_bin }
import ./rows { Bounds, Boxes, lanes, lesser, row_of, set_bits }

pub type Score = F64 where 0.0 <= it <= 1.0

// Ceilings are added up in F32s. This is several times what that can lose.
const ceiling_allowance = 1e-5

// No more probes than this are kept waiting, so that they stay in the cache.
const max_waiting = 16

// It pays to narrow down a patch's groups if it has more than this many in reach.
const max_groups = 128

// A patch's *crowding* counts the target's blocks that are within a quarter of a reach.
const crowding_gap = 16
const max_crowding = 31

// A patch that has some of the target in reach.
type Task {
  patch: Size,
  ceiling: F32,  // the most that it can add to the score
  crowding: Int where 0 <= it <= max_crowding,
  // The range of its blocks in `nearby`.
  first: Size,
  end: Size,
}

spec fn Task.is_in(self, pair: Pair, nearby: [NearBlocks]) -> Bool {
  @patch < pair.query.patches.size
    and @first <= @end <= nearby.size
    and every at in @first..@end { nearby[at].is_in(pair.target) }
}

// This is only scratch space, which is worth keeping from one score to the next.
pub type Searcher {
  listed: List<Task> = [],
  tasks: List<Task> = [],
  nearby: List<NearBlocks> = [],
  waiting: List<Probe> = [],
  prober: Prober,
}

// The list of what's in reach grows with the sum of the clouds' sizes, and not with their product.
spec fn max_nearby(query: Cloud, target: Cloud) -> Int {
  256 * query.patches.size + 2 * target.block_boxes.size
}

pub fn Searcher.new() -> Searcher { Searcher { prober: Prober() } }

// Returns the mean similarity of the query's points, weighted by their cable.
pub fn mean_similarity(query: Cloud, target: Cloud) -> Score {
  require query.reach == target.reach

  if rough_ceiling(query, target) == 0.0 { return 0.0 }

  var searcher = Searcher()
  searcher.search(query, target, 0.0) else panic("no score is below 0")
}

// The one fact about the search that the proofs of partners and homes start from: skipping work
// doesn't change this pair's score, whatever the floor is and whatever the searcher did before.
// It isn't proved, so search.tests checks it.
pub spec fn skips_safely(query: Cloud, target: Cloud) -> Bool {
  exact = full_score(query, target)
  query.reach == target.reach
    and (if rough_ceiling(query, target) returns ceiling { ceiling >= exact })
    and every searcher: Searcher {
      every floor: F64 {
        if -2.0 <= floor <= 2.0 and search_with(searcher, query, target, floor) returns found {
          is_answer(found, exact, floor)
        }
      }
    }
}

pub spec fn is_answer(found: Score?, exact: Score, floor: F64) -> Bool {
  match found {
    some(score) => identical(score, exact) and exact >= floor
    none => exact < floor
  }
}

// What mean_similarity returns, for claims to refer to.
pub spec fn full_score(query: Cloud, target: Cloud) -> Score { try_score(query, target) else 0.0 }

fn try_score(query: Cloud, target: Cloud) -> Score? {
  if query.reach == target.reach { mean_similarity(query, target) } else { none }
}

// A claim can't make a call that edits its argument, so this edits a copy.
fn search_with(take searcher: Searcher, query: Cloud, target: Cloud, floor: F64) -> Score? {
  require query.reach == target.reach

  searcher.search(query, target, floor)
}

// Returns the first stage's ceiling. Callers try it before `Searcher.score`, which does the others.
pub simd fn rough_ceiling(query: Cloud, target: Cloud) -> F64 {
  require query.reach == target.reach

  shift = query.shift_to(target)
  bounds = query.bounds.shifted(shift)
  if not bounds.squared_gap(target.bounds) < greatest_fit { return 0.0 }

  var ceiling = 0.0
  for row, boxes in query.group_boxes {
    own = boxes.shifted(shift)
    var nearest = [greatest_fit; lanes]
    for groups in target.group_boxes {
      for lane in set_bits(in_reach(groups, bounds)) {
        box = groups.at(lane)
        nearest = row_of(k => lesser(own.at(k).squared_gap(box), nearest[k]))
      }
    }

    shares = query.group_shares[row]
    ceiling += rows.total(row_of(k => shares[k] * similarity(greatest_fit - nearest[k])))
  }

  ceiling * (1.0 + ceiling_allowance)
}

// These ask for what rough_ceiling and `Searcher.score` will read first, a target or so ahead.
pub inline fn prefetch_groups(target: Cloud) {
  target.group_boxes[0].low.prefetch()
  target.group_boxes[0].high.prefetch()
}

pub simd fn prefetch_boxes(query: Cloud, target: Cloud) {
  require query.reach == target.reach

  whole = query.bounds.shifted(query.shift_to(target))
  if not whole.squared_gap(target.bounds) < greatest_fit { return }
  prefetch_in_reach(target, whole)
}

inline fn in_reach(boxes: Boxes, bounds: Bounds) -> u16 {
  masks.bitmask_x16(k => bounds.squared_gap(boxes.at(k)) < greatest_fit)
}

// Returns what mean_similarity does, or none if that's below the floor. This is the way in for
// other modules, since its claim applies skips_safely to the call.
pub fn Searcher.score(edit self, query: Cloud, target: Cloud, floor: F64) -> Score? {
  require query.reach == target.reach

  claim if skips_safely(query, target) and -2.0 <= floor <= 2.0 {
    is_answer(result, full_score(query, target), floor)
  }

  claim @nearby.size <= max(old @nearby.size, max_nearby(query, target))

  @search(query, target, floor)
}

simd fn Searcher.search(edit self, query: Cloud, target: Cloud, floor: F64) -> Score? {
  require query.reach == target.reach

  pair = Pair { query, target, shift: query.shift_to(target) }

  // This is how far the ceiling is above the floor.
  var spare = 1.0 + ceiling_allowance - floor
  var matched: Weight = 0, next: Size = 0
  while next < query.patches.size {
    decreases query.patches.size - next

    (next, spare) = @list_tasks(pair, next, spare)
    if spare < 0.0 { return none }
    @sort_tasks()
    (found, left) = try @do_tasks(pair, spare)
    (matched, spare) = (add_weights(matched, found), left)
  }

  score = Score.of(F64(matched) / F64(query.weight)) else cloud.bad_shares()
  if score >= floor { score } else { none }
}

// Does the last two stages. It returns the weight that the tasks match and what's left of
// `allowed`, or gives up with none as soon as nothing is.
inline fn Searcher.do_tasks(edit self, pair: Pair, allowed: F64) -> (Weight, F64)? {
  proved require every task in @tasks { task.is_in(pair, @nearby) }

  (query, target) = (pair.query, pair.target)
  var spare = allowed, matched: Weight = 0, next: Size = 0
  while next < @tasks.size {
    decreases @tasks.size - next

    // Starting a probe is the cheap half, so more are started than could use up what's spare.
    var wanted = 2.0 * spare
    @waiting.clear()
    @prober.clear()
    spec first = next
    while next < @tasks.size
        and (@waiting.is_empty() or (wanted >= 0.0 and @waiting.size < max_waiting)) {
      invariant next == first + @waiting.size and @prober.is_aimed_at(target)
      invariant every started in @waiting {
        @prober.holds(started) and started.patch < query.patches.size
      }

      task = @tasks[next]
      started = @prober.start(pair, task.patch, @nearby[task.first..task.end])
      spare -= task.ceiling - started.ceiling
      if spare < 0.0 { return none }
      wanted -= task.ceiling
      @waiting.push(started)
      next += 1
    }

    for started in @waiting {
      invariant @prober.is_aimed_at(target) and every other in @waiting { @prober.holds(other) }

      fits = @prober.finish(pair, started)
      var found: Weight = 0
      for block, shares in query.point_shares.chunk_up_to(started.patch, blocks_per_patch) {
        found =
          add_weights(found, total_weight(row_of(k => shares[k] * similarity(fits[block][k]))))
      }

      matched = add_weights(matched, found)
      spare -= started.ceiling - F64(found) / whole_weight
      if spare < 0.0 { return none }
    }
  }

  (matched, spare)
}

// Returns the similarity of each of the query's points, in the order in which they were packed.
// Any that fill up the last block are included.
pub simd fn similarities(query: Cloud, target: Cloud) -> List<F32> {
  require query.reach == target.reach

  claim result.size == query.blocks.size * lanes

  pair = Pair { query, target, shift: query.shift_to(target) }
  var all = List.filled(query.blocks.size * lanes, F32(0)), searcher = Searcher()
  var next: Size = 0
  while next < query.patches.size {
    decreases query.patches.size - next

    next = searcher.list_tasks(pair, next, F64.infinity()).0
    for task in searcher.listed {
      searcher.prober.clear()
      started = searcher.prober.start(pair, task.patch, searcher.nearby[task.first..task.end])
      fits = searcher.prober.finish(pair, started)
      edit found = all.chunk_up_to(task.patch, patch_size)
      for block in 0..found.size / lanes {
        found.chunk(block, lanes).copy_from(row_of(k => similarity(fits[block][k])))
      }
    }
  }

  all
}

// Does the second stage, for the patches from `start` on. It returns the patch that it stopped
// before, and what's left of `allowed` once the certain losses so far have been taken from it. It
// stops early if nothing is, or if the list is full, which takes a heap with no good counterparts.
simd fn Searcher.list_tasks(edit self, pair: Pair, start: Size, allowed: F64) -> (Size, F64) {
  proved require start < pair.query.patches.size

  claim start < result.0 <= pair.query.patches.size
  claim every task in @listed { task.is_in(pair, @nearby) }
  claim @nearby.size <= max(old @nearby.size, max_nearby(pair.query, pair.target))

  @listed.clear()

  // This also keeps out a shift that's infinite, which could make an empty box look near.
  (target, count) = (pair.target, pair.query.patches.size)
  whole = pair.query.bounds.shifted(pair.shift)
  if not whole.squared_gap(target.bounds) < greatest_fit { return (count, allowed - 1.0) }
  prefetch_in_reach(target, whole)

  var spare = allowed, end: Size = 0
  for at in start..count {
    invariant end <= max_groups * count
    invariant end <= @nearby.size and every k in 0..end { @nearby[k].is_in(target) }
    invariant every task in @listed { task.patch < at and task.first <= task.end <= end }

    patch = pair.query.patches[at]
    room = end + target.block_boxes.size
    if @nearby.size < room {
      @nearby.grow_to(2 * room, NearBlocks { group: 0, blocks: 0 })
    }

    edit nearby = @nearby[..]

    bounds = patch.bounds.shifted(pair.shift)
    own = Cuboid.of(bounds)
    first = end
    var nearest = [u16(out_of_reach); lanes], crowding = 0
    for row in 0..target.group_boxes.size {
      invariant first <= end <= min(first + row * lanes, nearby.size)
      invariant every k in 0..end { nearby[k].is_in(target) }

      groups = groups_in_reach(target, row, bounds)
      for lane in set_bits(groups) {
        invariant _rest.are_of(groups)
        invariant first <= end <= min(first + row * lanes + _rest.next_lane(), nearby.size)
        invariant every k in 0..end { nearby[k].is_in(target) }
        invariant 0 <= crowding <= lanes * (end - first)

        group = row * lanes + lane
        boxes = target.block_boxes[group]
        used = u16(min(target.blocks.size - group * lanes, lanes))
        var gaps = [u16(0); lanes]
        for k in 0..lanes { gaps[k] = boxes.at(k).squared_gap(own) }
        for k in 0..lanes {
          gaps[k] = if u16(k) < used { gaps[k] } else { out_of_reach }
        }

        for k in 0..lanes { nearest[k] = min(nearest[k], gaps[k]) }
        crowding += masks.bitmask_x16(k => gaps[k] < crowding_gap).count_ones()

        blocks = masks.bitmask_x16(k => gaps[k] < out_of_reach)
        nearby[end] = NearBlocks { group, blocks }
        prove nearby[end].is_in(target)
        end += Int(blocks != 0)
      }
    }

    if end - first > max_groups {
      end = first + @prober.narrow(pair, at, edit @nearby[first..end])
    }

    spare -= patch.share
    if end > first {
      ceiling = patch.share * greatest_similarity(rows.fold(nearest, (a, b) => min(a, b)))
      spare += ceiling
      @listed.push(Task { patch: at, ceiling, crowding: min(crowding, max_crowding), first, end })
    }

    if spare < 0.0 or end > max_groups * count { return (at + 1, spare) }
  }

  (count, spare)
}

// Returns a bit for each group in a row of the target's that's in reach.
inline fn groups_in_reach(target: Cloud, row: Size, bounds: Bounds) -> u64 {
  require row < target.group_boxes.size

  claim every lane in 0..64 {
    if has_bit(result, lane) {
      lane < lanes and row * lanes + lane < target.block_boxes.size
    }
  }

  in_use = (u64(1) << min(target.block_boxes.size - row * lanes, lanes)) - 1
  in_reach(target.group_boxes[row], bounds) & in_use
}

inline fn prefetch_in_reach(target: Cloud, bounds: Bounds) {
  for row in 0..target.group_boxes.size {
    groups = groups_in_reach(target, row, bounds)
    for lane in set_bits(groups) {
      invariant _rest.are_of(groups)

      target.block_boxes[row * lanes + lane].prefetch()
    }
  }
}

// Puts the least crowded patches first, since they cost the least and lose the most.
fn Searcher.sort_tasks(edit self) {
  claim every task in @tasks {
    any given in @listed { identical(task, given) }
  }

  spec bins = @listed.map(task => Int(task.crowding))
  var starts = [0; max_crowding + 2]
  for at, task in @listed {
    invariant starts[0] == 0
      and every bin in 0..max_crowding + 1 { starts[bin + 1] == bins[..at].count_of(bin) }

    starts[task.crowding + 1] += 1
  }

  for k in 0..max_crowding {
    invariant every bin in 0..max_crowding + 2 {
      starts[bin] == if bin <= k { count_below(bins, bin) } else { bins.count_of(bin - 1) }
    }

    starts[k + 1] += starts[k]
  }

  @tasks.clear()
  @tasks.extend(@listed)
  for at, task in @listed {
    invariant every bin in 0..max_crowding + 1 {
      starts[bin] == count_below(bins, bin) + bins[..at].count_of(bin)
    }

    proof has_room(bins, at)
    @tasks[starts[task.crowding]] = task
    starts[task.crowding] += 1
  }
}
