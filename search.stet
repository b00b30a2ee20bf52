// Scores one cloud against another, or finds out cheaply that the score is too low to matter.
//
// A ceiling on the score comes down in stages, each of which is tighter and dearer than the last:
// 1. the boxes of the query's groups, against those of the target's groups
// 2. the boxes of the query's patches, against those of the target's blocks
// 3. the query's points, against the same boxes, which starts a probe
// 4. the query's points, against the target's points, which finishes it.
import masks
import vectors { Vec3 }
import ./cloud { Cloud, Weight, blocks_per_patch, patch_size, total_weight, whole_weight }
import ./coarse { Cuboid, out_of_reach }
import ./probe { NearBlocks, Pair, Probe, Prober, greatest_fit, greatest_similarity, similarity }
import ./rows { Bounds, Boxes, each_bit, lanes, lesser, row_of }

pub type Score = F64 where 0.0 <= it <= 1.0

// Ceilings are added up in F32s. This is several times what that can lose.
const ceiling_allowance = 1e-5

// No more probes than this are kept waiting, so that they stay in the cache.
const max_waiting = 16

// It pays to narrow down a patch's groups if it has more than this many in reach.
const max_groups = 128

// A patch's *crowding* counts the target's blocks that are within a quarter of a reach.
const crowding_gap = 16
const max_crowding = 31

// A patch that has some of the target in reach.
type Task {
  patch: Size,
  ceiling: F32,  // the most that it can add to the score
  crowding: Int where 0 <= it <= max_crowding,
  // The range of its blocks in `nearby`.
  first: Size,
  end: Size,
}

// This is only scratch space, which is worth keeping from one score to the next.
pub type Searcher {
  listed: List<Task> = [],
  tasks: List<Task> = [],
  nearby: List<NearBlocks> = [],
  waiting: List<Probe> = [],
  prober: Prober,
}

pub fn Searcher.new() -> Searcher { Searcher { prober: Prober() } }

// Returns the mean similarity of the query's points, weighted by their cable.
pub fn mean_similarity(query: Cloud, target: Cloud) -> Score {
  if rough_ceiling(query, target) == 0.0 { return 0.0 }

  var searcher = Searcher()
  searcher.search(query, target, 0.0) else panic("no score is below 0")
}

// The one fact about the search that the proofs of partners and homes start from: skipping work
// doesn't change this pair's score, whatever the floor is and whatever the searcher did before.
// It isn't proved, so search.tests checks it.
pub spec fn skips_safely(query: Cloud, target: Cloud) -> Bool {
  exact = full_score(query, target)
  (if rough_ceiling(query, target) returns ceiling { ceiling >= exact })
    and every searcher: Searcher {
      every floor: F64 {
        if -2.0 <= floor <= 2.0 and search_with(searcher, query, target, floor) returns found {
          is_answer(found, exact, floor)
        }
      }
    }
}

spec fn is_answer(found: Score?, exact: Score, floor: F64) -> Bool {
  match found {
    some(score) => identical(score, exact) and exact >= floor
    none => exact < floor
  }
}

// What mean_similarity returns, for claims to refer to.
pub spec fn full_score(query: Cloud, target: Cloud) -> Score { try_score(query, target) else 0.0 }

fn try_score(query: Cloud, target: Cloud) -> Score? { mean_similarity(query, target) }

// A claim can't make a call that edits its argument, so this edits a copy.
fn search_with(take searcher: Searcher, query: Cloud, target: Cloud, floor: F64) -> Score? {
  searcher.search(query, target, floor)
}

// Returns the first stage's ceiling. Callers try it before `Searcher.score`, which does the others.
pub simd fn rough_ceiling(query: Cloud, target: Cloud) -> F64 {
  shift = query.shift_to(target)
  bounds = query.bounds.shifted(shift)
  if not bounds.squared_gap(target.bounds) < greatest_fit { return 0.0 }

  var ceiling = 0.0
  for row, boxes in query.group_boxes {
    own = boxes.shifted(shift)
    var nearest = [greatest_fit; lanes]
    for groups in target.group_boxes {
      each_bit(in_reach(groups, bounds), lane => {
        box = groups.at(lane)
        nearest = row_of(k => lesser(own.at(k).squared_gap(box), nearest[k]))
      })
    }

    shares = query.group_shares[row]
    ceiling += rows.total(row_of(k => shares[k] * similarity(greatest_fit - nearest[k])))
  }

  ceiling * (1.0 + ceiling_allowance)
}

// These ask for what rough_ceiling and `Searcher.score` will read first, a target or so ahead.
pub inline fn prefetch_groups(target: Cloud) {
  target.group_boxes[0].low.prefetch()
  target.group_boxes[0].high.prefetch()
}

pub simd fn prefetch_boxes(query: Cloud, target: Cloud) {
  whole = query.bounds.shifted(query.shift_to(target))
  if not whole.squared_gap(target.bounds) < greatest_fit { return }
  each_group_in_reach(target, whole, group => target.block_boxes[group].prefetch())
}

inline fn in_reach(boxes: Boxes, bounds: Bounds) -> u16 {
  masks.bitmask_x16(k => boxes.at(k).squared_gap(bounds) < greatest_fit)
}

// Returns what mean_similarity does, or none if that's below the floor. This is the way in for
// other modules, since its claim applies skips_safely to the call.
pub fn Searcher.score(edit self, query: Cloud, target: Cloud, floor: F64) -> Score? {
  claim if skips_safely(query, target) and -2.0 <= floor <= 2.0 {
    is_answer(result, full_score(query, target), floor)
  }

  @search(query, target, floor)
}

simd fn Searcher.search(edit self, query: Cloud, target: Cloud, floor: F64) -> Score? {
  pair = Pair { query, target, shift: query.shift_to(target) }

  // This is how far the ceiling is above the floor.
  var spare = try @list_tasks(pair, 1.0 + ceiling_allowance - floor)
  @sort_tasks()

  var matched: Weight = 0, next: Size = 0
  while next < @tasks.size {
    // Starting a probe is the cheap half, so more are started than could use up what's spare.
    var wanted = 2.0 * spare
    @waiting.clear()
    @prober.clear()
    while next < @tasks.size and wanted >= 0.0 and @waiting.size < max_waiting {
      task = @tasks[next]
      started = @prober.start(pair, task.patch, @nearby[task.first..task.end])
      spare -= task.ceiling - started.ceiling
      if spare < 0.0 { return none }
      wanted -= task.ceiling
      @waiting.push(started)
      next += 1
    }

    for started in @waiting {
      fits = @prober.finish(pair, started)
      var found: Weight = 0
      for block, shares in query.point_shares.chunk_up_to(started.patch, blocks_per_patch) {
        found += total_weight(row_of(k => shares[k] * similarity(fits[block][k])))
      }

      matched += found
      spare -= started.ceiling - F64(found) / whole_weight
      if spare < 0.0 { return none }
    }
  }

  score = F64(matched) / F64(query.weight)
  if score >= floor { score } else { none }
}

// Returns the similarity of each of the query's points, in the order in which they were packed.
// Any that fill up the last block are included.
pub simd fn similarities(query: Cloud, target: Cloud) -> List<F32> {
  pair = Pair { query, target, shift: query.shift_to(target) }
  var all = List.filled(query.blocks.size * lanes, F32(0)), searcher = Searcher()
  _ = searcher.list_tasks(pair, F64.infinity())
  for task in searcher.listed {
    searcher.prober.clear()
    started = searcher.prober.start(pair, task.patch, searcher.nearby[task.first..task.end])
    fits = searcher.prober.finish(pair, started)
    edit found = all.chunk_up_to(task.patch, patch_size)
    for block in 0..found.size / lanes {
      found.chunk(block, lanes).copy_from(row_of(k => similarity(fits[block][k])))
    }
  }

  all
}

// Does the second stage. It returns what's left of `allowed` once the patches' certain losses have
// been taken from it, or may give up with none as soon as nothing is.
simd fn Searcher.list_tasks(edit self, pair: Pair, allowed: F64) -> F64? {
  @listed.clear()

  // This also keeps out a shift that's infinite, which could make an empty box look near.
  target = pair.target
  whole = pair.query.bounds.shifted(pair.shift)
  if not whole.squared_gap(target.bounds) < greatest_fit { return allowed - 1.0 }
  each_group_in_reach(target, whole, group => target.block_boxes[group].prefetch())

  var spare = allowed, end: Size = 0
  for at, patch in pair.query.patches {
    room = end + target.block_boxes.size
    if @nearby.size < room {
      @nearby.grow_to(2 * room, NearBlocks { group: 0, blocks: 0 })
    }

    edit nearby = @nearby[..]

    bounds = patch.bounds.shifted(pair.shift)
    own = Cuboid.of(bounds)
    first = end
    var nearest = [u16(out_of_reach); lanes], crowding = 0
    each_group_in_reach(target, bounds, group => {
      boxes = target.block_boxes[group]
      used = u16(min(target.blocks.size - group * lanes, lanes))
      var gaps = [u16(0); lanes]
      for k in 0..lanes { gaps[k] = boxes.at(k).squared_gap(own) }
      for k in 0..lanes {
        gaps[k] = if u16(k) < used { gaps[k] } else { out_of_reach }
      }

      for k in 0..lanes { nearest[k] = min(nearest[k], gaps[k]) }
      crowding += masks.bitmask_x16(k => gaps[k] < crowding_gap).count_ones()

      blocks = masks.bitmask_x16(k => gaps[k] < out_of_reach)
      nearby[end] = NearBlocks { group, blocks }
      end += Int(blocks != 0)
    })

    if end - first > max_groups {
      end = first + @prober.narrow(pair, at, edit @nearby[first..end])
    }

    spare -= patch.share
    if end > first {
      ceiling = patch.share * greatest_similarity(rows.fold(nearest, (a, b) => min(a, b)))
      spare += ceiling
      @listed.push(Task { patch: at, ceiling, crowding: min(crowding, max_crowding), first, end })
    }

    if spare < 0.0 { return none }
  }

  spare
}

inline fn each_group_in_reach(target: Cloud, bounds: Bounds, visit: fn(Size)) {
  for row, groups in target.group_boxes {
    each_bit(in_reach(groups, bounds), lane => visit(row * lanes + lane))
  }
}

// Puts the least crowded patches first, since they cost the least and lose the most.
fn Searcher.sort_tasks(edit self) {
  var starts = [0; max_crowding + 2]
  for task in @listed { starts[task.crowding + 1] += 1 }
  for k in 0..max_crowding { starts[k + 1] += starts[k] }

  @tasks.clear()
  @tasks.extend(@listed)
  for task in @listed {
    @tasks[starts[task.crowding]] = task
    starts[task.crowding] += 1
  }
}
