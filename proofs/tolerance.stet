// Why F32s are enough for the similarity of one pair of points. Finding the best pair, and taking
// the mean, are only tested.

part of probe

// A point, and the middle of its cloud.
pub spec data Placed { point: Point, middle: Position }

// What the search works out for the pair.
spec fn fast_similarity(query: Placed, target: Placed, reach: Length) -> F32 {
  fit = fit_of(
    query.point.direction.to_f32(),
    target.point.direction.to_f32(),
    fast_apart(query, target, reach),
  )
  similarity_at(fit)
}

spec fn fast_apart(query: Placed, target: Placed, reach: Length) -> Vec3<F32> {
  own = cloud.in_reaches(query.point.position, query.middle, reach)
  shift = cloud.in_reaches(query.middle, target.middle, reach)
  cloud.in_reaches(target.point.position, target.middle, reach) - (own + shift)
}

// What README.md defines, in F64s.
spec fn plain_similarity(query: Point, target: Point, reach: Length) -> F64 {
  squared_fit(
    query.direction.dot(target.direction),
    ((target.position - query.position) / reach).length_squared(),
  )
}

spec fn squared_fit(cosine: F64, squared_distance: F64) -> F64 {
  fit = max(cosine * cosine - squared_distance, 0.0)
  fit * fit
}

// The point is in a cloud that isn't too wide. The prover also needs limits on the numbers' sizes.
spec fn Placed.fits(self, reach: Length) -> Bool {
  is_unit(@point.direction)
    and are_near(@point.position, @middle, reach, cloud.max_width_in_reaches / 2.0 + 0.01)
}

spec fn are_near(a: Position, b: Position, reach: Length, reaches: F64) -> Bool {
  is_near(a.x, b.x, reach, reaches)
    and is_near(a.y, b.y, reach, reaches)
    and is_near(a.z, b.z, reach, reaches)
}

spec fn is_near(a: F64, b: F64, reach: Length, reaches: F64) -> Bool {
  1e-15 <= reach <= 1e15
    and a.abs() <= 1e20
    and b.abs() <= 1e20
    and ((a - b) / reach).abs() <= reaches
}

// A pair of points that are within 100 reaches on each axis has a similarity within the tolerance.
pub proof fn pair_is_within_tolerance(query: Placed, target: Placed, reach: Length) {
  require query.fits(reach), target.fits(reach)
  require are_near(target.point.position, query.point.position, reach, 100.0)

  claim (
    F64(fast_similarity(query, target, reach)) - plain_similarity(query.point, target.point, reach)
  ).abs() <= tolerance

  apart_rounds_little(query, target, reach)
  cosine_rounds_little(query.point.direction, target.point.direction)
  similarity_moves_little(
    dot(query.point.direction.to_f32(), target.point.direction.to_f32()),
    fast_apart(query, target, reach),
    query.point.direction.dot(target.point.direction),
    (target.point.position - query.point.position) / reach,
  )
}

// A point that two clouds share has a similarity of exactly 1, wherever their middles are.
pub proof fn shared_point_scores_one(query: Placed, target: Placed, reach: Length) {
  require query.fits(reach), target.fits(reach)
  require identical(query.point.position, target.point.position)
  require identical(query.point.direction, target.point.direction)

  claim fast_similarity(query, target, reach) == 1.0

  apart_rounds_little(query, target, reach)
  cosine_rounds_little(query.point.direction, target.point.direction)
  nearly_perfect_is_perfect(
    dot(query.point.direction.to_f32(), target.point.direction.to_f32()),
    fast_apart(query, target, reach),
  )
}

proof fn nearly_perfect_is_perfect(cosine: F32, apart: Vec3<F32>) {
  require (F64(cosine) - 1.0).abs() <= 4e-7
  require F64(apart.x).abs() <= 3.2e-4, F64(apart.y).abs() <= 3.2e-4, F64(apart.z).abs() <= 3.2e-4

  claim similarity_at(cosine.mul_add(cosine, -squared_length(apart))) == 1.0
}

spec fn is_close(fast: F32, exact: F64) -> Bool {
  exact.abs() <= 100.0 and (F64(fast) - exact).abs() <= 3.2e-4
}

spec fn are_close(fast: Vec3<F32>, exact: Vec3<F64>) -> Bool {
  is_close(fast.x, exact.x) and is_close(fast.y, exact.y) and is_close(fast.z, exact.z)
}

proof fn apart_rounds_little(query: Placed, target: Placed, reach: Length) {
  require query.fits(reach), target.fits(reach)
  require are_near(target.point.position, query.point.position, reach, 100.0)

  claim are_close(
    fast_apart(query, target, reach),
    (target.point.position - query.point.position) / reach,
  )

  (own, other) = (query.point.position, target.point.position)
  axis_rounds_little(own.x, query.middle.x, other.x, target.middle.x, reach)
  axis_rounds_little(own.y, query.middle.y, other.y, target.middle.y, reach)
  axis_rounds_little(own.z, query.middle.z, other.z, target.middle.z, reach)
}

proof fn axis_rounds_little(own: F64, middle: F64, other: F64, other_middle: F64, reach: Length) {
  require is_near(own, middle, reach, 1_000.02), is_near(other, other_middle, reach, 1_000.02)
  require is_near(other, own, reach, 100.0)

  spec (a, shift, b) =
    ((own - middle) / reach, (middle - other_middle) / reach, (other - other_middle) / reach)

  claim is_close(F32(b) - (F32(a) + F32(shift)), (other - own) / reach)

  offsets_add_up(own, middle, other, other_middle, reach)
  sum_rounds_little(a, shift, b, (other - own) / reach)
}

proof fn offsets_add_up(own: F64, middle: F64, other: F64, other_middle: F64, reach: Length) {
  require is_near(own, middle, reach, 1_000.02), is_near(other, other_middle, reach, 1_000.02)
  require is_near(other, own, reach, 100.0)

  spec (a, shift, b) =
    ((own - middle) / reach, (middle - other_middle) / reach, (other - other_middle) / reach)

  claim shift.abs() <= 2_101.0 and (b - (a + shift) - (other - own) / reach).abs() <= 1e-9

  cases own - middle >= 0.0,
    middle - other_middle >= 0.0,
    other - other_middle >= 0.0,
    other - own >= 0.0
}

proof fn sum_rounds_little(a: F64, shift: F64, b: F64, exact: F64) {
  require a.abs() <= 1_000.02, b.abs() <= 1_000.02, shift.abs() <= 2_101.0, exact.abs() <= 100.0
  require (b - (a + shift) - exact).abs() <= 1e-9

  claim is_close(F32(b) - (F32(a) + F32(shift)), exact)

  prove (a + shift).abs() <= 1_100.1
  prove (F32(a) + F32(shift)).abs() <= 1_100.2
  prove (F32(b) - (F32(a) + F32(shift))).abs() <= 100.1
  prove (F64(F32(a)) - a).abs() <= 6e-5 and (F64(F32(b)) - b).abs() <= 6e-5
  prove (F64(F32(shift)) - shift).abs() <= 1.26e-4

  addition_rounds_little(F32(a), F32(shift))
  subtraction_rounds_little(F32(b), F32(a) + F32(shift))
}

proof fn addition_rounds_little(a: F32, b: F32) {
  require a.abs() <= 4_000.0, b.abs() <= 4_000.0, (a + b).abs() <= 1_100.2

  claim (F64(a + b) - (F64(a) + F64(b))).abs() <= 6.6e-5

  cases a + b >= 0.0
}

proof fn subtraction_rounds_little(a: F32, b: F32) {
  require a.abs() <= 4_000.0, b.abs() <= 4_000.0, (a - b).abs() <= 100.1

  claim (F64(a - b) - (F64(a) - F64(b))).abs() <= 6e-6

  cases a - b >= 0.0
}

proof fn cosine_rounds_little(u: Vec3<F64>, v: Vec3<F64>) {
  require is_unit(u), is_unit(v)

  claim u.dot(v).abs() <= 1.000_001
    and (F64(dot(u.to_f32(), v.to_f32())) - u.dot(v)).abs() <= 3.5e-7

  prove u.x.abs() <= 1.000_1 and u.y.abs() <= 1.000_1 and u.z.abs() <= 1.000_1
  prove v.x.abs() <= 1.000_1 and v.y.abs() <= 1.000_1 and v.z.abs() <= 1.000_1
  prove 2.0 * (u.x * v.x).abs() <= u.x * u.x + v.x * v.x + 1e-12
  prove 2.0 * (u.y * v.y).abs() <= u.y * u.y + v.y * v.y + 1e-12
  prove 2.0 * (u.z * v.z).abs() <= u.z * u.z + v.z * v.z + 1e-12
  prove (u.x * v.x).abs() + (u.y * v.y).abs() + (u.z * v.z).abs() <= 1.000_000_1
}

// An error in the distance matters most at about 0.58 reaches, where the similarity is steepest.
proof fn similarity_moves_little(fast_cosine: F32, fast: Vec3<F32>, cosine: F64, exact: Vec3<F64>) {
  require cosine.abs() <= 1.000_001,
    (F64(fast_cosine) - cosine).abs() <= 3.5e-7,
    are_close(fast, exact)

  spec fast_fit = fast_cosine.mul_add(fast_cosine, -squared_length(fast))

  claim (F64(similarity_at(fast_fit)) - squared_fit(cosine, exact.length_squared())).abs() <= 0.001

  (x, y, z) = (exact.x.abs(), exact.y.abs(), exact.z.abs())
  fit = cosine * cosine - exact.length_squared()
  if x > 1.01 or y > 1.01 or z > 1.01 {
    prove fit <= 0.0 and fast_fit <= 0.0
  } else {
    square_moves_little(fast.x, exact.x)
    square_moves_little(fast.y, exact.y)
    square_moves_little(fast.z, exact.z)
    prove (F64(squared_length(fast)) - exact.length_squared()).abs() <= 6.4e-4 * (x + y + z) + 2e-6
    prove (F64(fast_fit) - fit).abs() <= 6.4e-4 * (x + y + z) + 4e-6
    prove (x + y + z) * (x + y + z) <= 3.0 * exact.length_squared() + 1e-9
    steepest_slope(fast_fit, fit, x + y + z)
  }
}

proof fn square_moves_little(fast: F32, exact: F64) {
  require is_close(fast, exact), exact.abs() <= 1.01

  claim (F64(fast) * F64(fast) - exact * exact).abs() <= 6.4e-4 * exact.abs() + 2e-7
}

// `spread` is the distance along the axes, added up.
proof fn steepest_slope(fast_fit: F32, fit: F64, spread: F64) {
  require 0.0 <= spread <= 3.04, -4.0 <= fit <= 1.000_01 - spread * spread / 3.0
  require (F64(fast_fit) - fit).abs() <= 6.4e-4 * spread + 4e-6

  claim (F64(similarity_at(fast_fit)) - max(fit, 0.0) * max(fit, 0.0)).abs() <= 0.001

  (fast, exact) = (F64(greater(fast_fit, 0.0)), max(fit, 0.0))
  prove (fast - exact).abs() <= 6.4e-4 * spread + 5e-6
  prove exact * spread <= 0.68
  prove (F64(similarity_at(fast_fit)) - fast * fast).abs() <= 3e-5
  prove (fast * fast - exact * exact).abs() <= 9e-4
}
