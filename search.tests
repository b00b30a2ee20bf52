import random
import vectors { vec3 }
import ./neighbors
import ./sampling { Point }
import ./support/plain

// Returns points that are scattered through a cube, with directions of all kinds.
fn scatter(seed: Int, count: Size, width: F64) -> List<Point> {
  var rng = random.new(seed)
  List.filled_by(count, _ => Point {
    position: vec3(rng.float(), rng.float(), rng.float()) * width,
    direction: vec3(rng.normal(), rng.normal(), rng.normal()).normalize_or_zero(),
    cable: 1.0,
    branch: 0,
    node: 0,
    scored_cable: 0.5 + rng.float(),
  })
}

fn packed(points: [Point]) -> Cloud { Cloud.of(points, 10.0) else panic("the cube is small") }

// Returns each point's similarity, in the order in which the points were given.
fn each_similarity(query: [Point], target: [Point]) -> List<F64> {
  found = similarities(packed(query), packed(target))
  var all = List.filled(query.size, -1.0)
  for place, at in neighbors.packing_order(query) { all[Int(at)] = found[place] }
  all
}

fn agrees(query: [Point], target: [Point]) -> Bool {
  (from, to) = (packed(query), packed(target))
  for at, found in each_similarity(query, target) {
    if not found.is_near(plain.similarity(query[at], target, 10.0), 1e-5) { return false }
  }

  mean_similarity(from, to).is_near(plain.score(query, target, 10.0), 1e-5)
}

test "no counterpart is skipped when a block, a group or a row of groups is just full, or one over" {
  count = each(1, 15, 16, 17, 255, 256, 257, 4_096, 4_097)
  width = each(0.0, 20.0, 90.0)
  (few, many) = (scatter(1, 40, width), scatter(2, count, width))
  expect agrees(few, many) and agrees(many, few)
}

test "every point of a large cloud finds itself" {
  cloud = packed(scatter(3, 4_200, 200.0))
  expect cloud.group_boxes.size == 2
  expect mean_similarity(cloud, cloud) == 1.0
}

test "clouds that barely touch agree with the plain version" (seed: u16, gap: u8, size: u8) {
  away = vec3(20.0 + F64(gap % 12), F64(gap / 12), 0.0)
  query = scatter(seed, 1 + Int(size), 20.0)
    .map(point => Point { ..point, position: point.position + away })
  expect agrees(query, scatter(Int(seed) + 1, 300, 20.0))
}

test "each point is within the tolerance in clouds of the greatest width" (seed: u16) {
  here = scatter(seed, 50, 15.0)
  (above, below) = (
    Point { ..here[0], position: vec3(19_999.0, 19_999.0, 19_999.0) },
    Point { ..here[0], position: vec3(-19_984.0, -19_984.0, -19_984.0) },
  )
  (query, target) = (here + [above], scatter(Int(seed) + 1, 20, 15.0) + [below])
  for at, found in each_similarity(query, target) {
    expect found.is_near(plain.similarity(query[at], target, 10.0), 0.001)
  }
}

test "a floor drops just the scores that are below it" (seed: u16, gap: u8, size: u8) {
  away = vec3(F64(gap % 40), 0.0, 0.0)
  points = scatter(seed, 1 + Int(size), 30.0)
  query = packed(points.map(point => Point { ..point, position: point.position + away }))
  target = packed(scatter(Int(seed) + 1, 150, 30.0))
  exact = mean_similarity(query, target)

  var searcher = Searcher()
  expect rough_ceiling(query, target) >= exact
  expect searcher.score(query, target, exact) == exact
  expect searcher.score(query, target, exact.nextafter(2.0)) is none
  expect searcher.score(query, target, exact / 2.0) == exact
}

// This is skips_safely, which the proofs of partners and homes start from.
test "skipping is safe at any floor, whatever the searcher was left holding" (
  leftovers: Searcher,
  seed: u16,
  gap: u8,
  size: u16,
) {
  away = vec3(F64(gap % 40), 0.0, 0.0)
  points = scatter(seed, 1 + Int(size % 1_200), 60.0)
  query = packed(points.map(point => Point { ..point, position: point.position + away }))
  target = packed(scatter(Int(seed) + 1, 1 + Int(seed % 300), 40.0))
  exact = mean_similarity(query, target)
  expect rough_ceiling(query, target) >= exact

  var searcher = leftovers
  for floor in [exact, 2.0, exact.nextafter(2.0), -2.0, F64(gap) / 255.0, 1.0, 0.0] {
    expect searcher.score(query, target, floor) == if exact >= floor { exact } else { none }
  }
}

test "skipping is safe when points, or whole patches, count for nothing" (seed: u16, edge: u8) {
  var points = scatter(seed, 400, 40.0)
  for edit point in points[1..] {
    if point.position.x < F64(edge % 45) or point.direction.x > 0.5 { point.scored_cable = 0.0 }
  }

  others = scatter(Int(seed) + 1, 100, 25.0)
  (query, target) = (packed(points), packed(others))
  exact = mean_similarity(query, target)
  expect agrees(points, others) and rough_ceiling(query, target) >= exact

  var searcher = Searcher()
  expect searcher.score(query, target, exact) == exact
  expect searcher.score(query, target, exact.nextafter(2.0)) is none
}

test "a score that's exactly at the floor is kept, even if its ceilings have no slack" (gap: u16) {
  here = scatter(gap, 1, 0.0)
  there = [Point { ..here[0], position: vec3(F64(gap % 1_001) / 100.0, 0.0, 0.0) }]
  (query, target) = (packed(here), packed(there))
  exact = mean_similarity(query, target)

  var searcher = Searcher()
  expect agrees(here, there)
  expect rough_ceiling(query, target) >= exact and searcher.score(query, target, exact) == exact
}

test "points that 16 bits can't tell apart aren't confused" (seed: u16) {
  period = 10.0 * 65_536.0 / 4_080.0
  var query = scatter(seed, 70, 12.0), target = scatter(Int(seed) + 1, 70, 12.0)
  for at in 0..70 {
    query[at].position.x += period * F64(at % 3)
    target[at].position.x += period * F64(at % 5) / 2.0
  }

  expect agrees(query, target)
}

test "clouds that are too far apart for an F32 score nothing" {
  far = each(1e300, -1e300)
  here = scatter(1, 20, 5.0)
  there = here.map(point => Point { ..point, position: vec3(far, far, far) })

  var searcher = Searcher()
  expect agrees(here, there) and searcher.score(packed(here), packed(there), 0.0) == 0.0
}

test "no counterpart is skipped when a great many groups are in reach" {
  set_time_limit(120s)

  dense = scatter(1, (max_groups + 4) * 256, 9.0)
  away = vec3(each(0.0, 9.0), 0.0, 0.0)
  others = scatter(2, 12, 3.0).map(point => Point { ..point, position: point.position + away })
  expect agrees(others, dense) and agrees(dense[..1], dense)
}

test "a far counterpart is found behind a dense crowd that runs the wrong way" {
  set_time_limit(120s)

  (along, crosswise) = (vec3(0.0, 1.0, 0.0), vec3(0.0, 0.0, 1.0))
  crowd = scatter(1, each(20, max_groups + 4) * 256, 0.5)
    .map(point => Point { ..point, direction: crosswise })
  parallel = scatter(2, 256, 0.1).map(point => Point {
    ..point,
    position: point.position + vec3(9.5, 0.0, 0.0),
    direction: along,
  })

  query = [Point { ..crowd[0], position: vec3(0.0, 0.0, 0.0), direction: along }]
  expect plain.score(query, parallel, 10.0) > 0.005 and agrees(query, crowd + parallel)
}

test "a perfect score is kept at a floor of 1, however its shares round" (seed: u16, size: u16) {
  whole = packed(scatter(seed, 1 + Int(size % 600), 30.0))

  var searcher = Searcher()
  expect rough_ceiling(whole, whole) >= 1.0 and searcher.score(whole, whole, 1.0) == 1.0
}

test "a heap isn't kept on a list for each patch of the query at once" {
  set_time_limit(120s)

  // No point has a counterpart, so no group can be ruled out.
  (along, crosswise) = (vec3(0.0, 1.0, 0.0), vec3(0.0, 0.0, 1.0))
  query = packed(scatter(1, 16 * patch_size, 3.0).map(point => Point { ..point, direction: along }))
  heap = packed(scatter(2, 400 * 256, 3.0).map(point => Point { ..point, direction: crosswise }))

  var searcher = Searcher()
  expect searcher.score(query, heap, 0.0) == 0.0
  expect searcher.nearby.size < 16 * 400
}

test "a search whose list fills up carries on to the same answers" {
  set_time_limit(120s)

  // Each patch has a point with no counterpart, and so keeps every group.
  heap = scatter(1, (2 * max_groups + 4) * 256, 3.0)
    .map(point => Point { ..point, direction: vec3(0.0, 0.0, 1.0) })
  var query = scatter(2, 5 * patch_size, 4.0)
  for at in 0..query.size by 4 { query[at].direction = vec3(0.0, 1.0, 0.0) }

  (from, to) = (packed(query), packed(heap))
  var searcher = Searcher()
  expect searcher.list_tasks(Pair { query: from, target: to, shift: from.shift_to(to) }, 0, 1.0).0
    < 5

  exact = mean_similarity(from, to)
  expect agrees(query, heap) and searcher.score(from, to, exact) == exact
  expect searcher.score(from, to, exact.nextafter(2.0)) is none
}
