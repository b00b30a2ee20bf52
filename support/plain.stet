// The plain version of scoring, for the tests and the benchmark. It compares every pair of points
// in F64s, and shares no code with the search that it checks.
import ../sampling { Point }

pub fn similarity(point: Point, targets: [Point], reach: F64) -> F64 {
  var best = 0.0
  for target in targets {
    cosine = point.direction.dot(target.direction)
    fit = cosine * cosine - (point.position - target.position).length_squared() / (reach * reach)
    if fit > best { best = fit }
  }

  best * best
}

pub fn score(points: [Point], targets: [Point], reach: F64) -> F64 {
  points.sum(point => point.scored_cable * similarity(point, targets, reach))
    / points.sum(point => point.scored_cable)
}
