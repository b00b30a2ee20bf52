import random
import ./support/plain

// Returns points that are scattered through a cube, with directions of all kinds.
fn scatter(seed: Int, count: Size, width: F64) -> List<Point> {
  var rng = random.new(seed)
  List.filled_by(count, _ => Point {
    position: vec3(rng.float(), rng.float(), rng.float()) * width,
    direction: vec3(rng.normal(), rng.normal(), rng.normal()).normalize_or_zero(),
    cable: 0.5 + rng.float(),
    branch: 0,
    node: 0,
  })
}

fn packed(points: [Point]) -> Cloud { Cloud.of(points, 10.0) else panic("the cube is small") }

fn agrees(query: [Point], target: [Point]) -> Bool {
  (from, to) = (packed(query), packed(target))
  for at, found in similarities(from, to) {
    if not found.is_near(plain.similarity(query[at], target, 10.0), 1e-5) { return false }
  }

  mean_similarity(from, to).is_near(plain.score(query, target, 10.0), 1e-5)
}

test "no counterpart is skipped when a block or a level is just full, or one over" {
  count = each(1, 15, 16, 17, 255, 256, 257, 4_096, 4_097)
  width = each(0.0, 20.0, 90.0)
  (few, many) = (scatter(1, 40, width), scatter(2, count, width))
  expect agrees(few, many) and agrees(many, few)
}

test "every point of a large cloud finds itself" {
  cloud = packed(scatter(3, 4_200, 200.0))
  expect cloud.levels.size == 3
  expect mean_similarity(cloud, cloud) == 1.0
}

test "clouds that barely touch agree with the plain version" (seed: u16, gap: u8, size: u8) {
  away = vec3(20.0 + F64(gap % 12), F64(gap / 12), 0.0)
  query = scatter(seed, 1 + Int(size), 20.0)
    .map(point => Point { ..point, position: point.position + away })
  expect agrees(query, scatter(Int(seed) + 1, 300, 20.0))
}

test "each point is within the tolerance in clouds of the greatest width" (seed: u16) {
  here = scatter(seed, 50, 15.0)
  (above, below) = (
    Point { ..here[0], position: vec3(19_999.0, 19_999.0, 19_999.0) },
    Point { ..here[0], position: vec3(-19_984.0, -19_984.0, -19_984.0) },
  )
  (query, target) = (here + [above], scatter(Int(seed) + 1, 20, 15.0) + [below])
  for at, found in similarities(packed(query), packed(target)) {
    expect found.is_near(plain.similarity(query[at], target, 10.0), 0.001)
  }
}
