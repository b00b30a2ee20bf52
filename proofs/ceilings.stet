// Why each bound that the search skips by is safe for one pair of points. That the search applies
// them to the right pairs, and adds them up safely, is only tested.

part of probe

// A unit vector that has been rounded to F32s.
pub spec fn is_direction(vector: Vec3<F32>) -> Bool {
  -1.001 <= vector.x <= 1.001
    and -1.001 <= vector.y <= 1.001
    and -1.001 <= vector.z <= 1.001
    and (vector.to_f64().length_squared() - 1.0).abs() <= 1.21e-7
}

pub proof fn unit_vectors_round_to_directions(vector: Vec3<F64>) {
  require is_unit(vector)

  claim is_direction(vector.to_f32())
}

proof fn cosine_is_bounded(a: Vec3<F32>, b: Vec3<F32>) {
  require is_direction(a), is_direction(b)

  claim F64(dot(a, b)).abs() <= 1.000_000_35

  (u, v) = (a.to_f64(), b.to_f64())
  prove 2.0 * (u.x * v.x).abs() <= u.x * u.x + v.x * v.x + 1e-12
  prove 2.0 * (u.y * v.y).abs() <= u.y * u.y + v.y * v.y + 1e-12
  prove 2.0 * (u.z * v.z).abs() <= u.z * u.z + v.z * v.z + 1e-12
  prove (u.x * v.x).abs() + (u.y * v.y).abs() + (u.z * v.z).abs() <= 1.000_000_122
  prove (F64(dot(a, b)) - u.dot(v)).abs() <= 2e-7
}

// What a point scores with a counterpart of this fit.
pub spec fn similarity_at(fit: F32) -> F32 { similarity(greater(fit, 0.0)) }

proof fn better_fits_score_more(fit: F32, better: F32) {
  require fit <= better, -1.0 <= better <= 2.0

  claim similarity_at(fit) <= similarity(better)

  prove if better >= 0.0 {
    greater(fit, 0.0) * rounding_allowance <= better * rounding_allowance
  }
}

// Stages 2 and 3: a pair's fit is no more than its misfit allows, and nor is its similarity.
pub proof fn misfit_is_a_ceiling(
  misfit: u16,
  own: Vec3<F32>,
  other: Vec3<F32>,
  a: Vec3<F32>,
  b: Vec3<F32>,
) {
  require coarse.is_own(own), coarse.is_query(other), is_direction(a), is_direction(b)
  require coarse.is_low(misfit, own, other)

  claim fit_of(a, b, own - other) <= greatest_fit_at(misfit)
  claim similarity_at(fit_of(a, b, own - other)) <= greatest_similarity(misfit)

  cosine_is_bounded(a, b)
  distance_rounds_little(own, other)
  fit_is_below(dot(a, b), squared_length(own - other), misfit)
  better_fits_score_more(fit_of(a, b, own - other), greatest_fit_at(misfit))
}

proof fn distance_rounds_little(own: Vec3<F32>, other: Vec3<F32>) {
  require coarse.is_own(own), coarse.is_query(other)

  claim 0.0 <= squared_length(own - other) <= 1e8
  claim coarse.exact_squared_distance(own, other)
    <= F64(squared_length(own - other)) * 1.000_001 + 1e-30

  apart = own - other
  square_rounds_little(own.x, other.x)
  square_rounds_little(own.y, other.y)
  square_rounds_little(own.z, other.z)
  length_rounds_little(apart)
}

proof fn square_rounds_little(a: F32, b: F32) {
  require -4_000.0 <= a <= 4_000.0, -4_000.0 <= b <= 4_000.0

  claim (F64(a) - F64(b)) * (F64(a) - F64(b)) <= F64(a - b) * F64(a - b) * 1.000_000_3 + 1e-35

  prove (F64(a) - F64(b)).abs() <= F64(a - b).abs() * 1.000_000_1 + 1e-40
}

proof fn length_rounds_little(apart: Vec3<F32>) {
  require -5_000.0 <= apart.x <= 5_000.0,
    -5_000.0 <= apart.y <= 5_000.0,
    -5_000.0 <= apart.z <= 5_000.0

  claim apart.to_f64().length_squared() <= F64(squared_length(apart)) * 1.000_000_3 + 1e-35
}

proof fn fit_is_below(cosine: F32, squared_distance: F32, misfit: u16) {
  require F64(cosine).abs() <= 1.000_000_35, 0.0 <= squared_distance <= 1e8, misfit <= out_of_reach
  require F64(misfit) <= F64(squared_distance) * F64(squared_reach) * 0.999_995 + 1e-20

  claim cosine.mul_add(cosine, -squared_distance) <= greatest_fit_at(misfit)
}

// Stage 4: a block whose misfit doesn't beat a point's best fit so far has nothing better for it.
pub proof fn skipped_block_is_no_better(best: F32, fit: F32, misfit: u8) {
  require 0.0 <= best <= greatest_fit,
    fit <= greatest_fit_at(misfit),
    misfit >= misfit_to_beat(best)

  claim similarity_at(fit) <= similarity(best)

  prove if best * rounding_allowance < 1.0 { fit <= best }

  if fit <= best { better_fits_score_more(fit, best) }
}

// Stage 1: a pair's similarity is no more than the gap between two boxes that hold them allows.
pub proof fn box_gap_is_a_ceiling(
  box: Bounds,
  own: Vec3<F32>,
  others: Bounds,
  other: Vec3<F32>,
  a: Vec3<F32>,
  b: Vec3<F32>,
) {
  require coarse.is_own(box.low), coarse.is_own(box.high), box.has(own)
  require coarse.is_query(others.low), coarse.is_query(others.high), others.has(other)
  require is_direction(a), is_direction(b)

  spec found = similarity_at(fit_of(a, b, own - other))

  claim found <= similarity(greatest_fit - lesser(others.squared_gap(box), greatest_fit))

  distance_rounds_little(own, other)
  box_gap_is_low(box, own, others, other)
  gap_is_a_ceiling(dot(a, b), squared_length(own - other), others.squared_gap(box))
}

proof fn gap_is_a_ceiling(cosine: F32, squared_distance: F32, gap: F32) {
  require F64(cosine).abs() <= 1.000_000_35, 0.0 <= gap <= squared_distance <= 1e8

  spec fit = cosine.mul_add(cosine, -squared_distance)
  spec ceiling = greatest_fit - lesser(gap, greatest_fit)

  claim similarity_at(fit) <= similarity(ceiling)

  better_fits_score_more(fit, ceiling)
}

proof fn box_gap_is_low(box: Bounds, own: Vec3<F32>, others: Bounds, other: Vec3<F32>) {
  require coarse.is_own(box.low), coarse.is_own(box.high), box.has(own)
  require coarse.is_query(others.low), coarse.is_query(others.high), others.has(other)

  claim 0.0 <= others.squared_gap(box) <= squared_length(own - other)

  gap_is_within(box.low.x, own.x, box.high.x, others.low.x, other.x, others.high.x)
  gap_is_within(box.low.y, own.y, box.high.y, others.low.y, other.y, others.high.y)
  gap_is_within(box.low.z, own.z, box.high.z, others.low.z, other.z, others.high.z)
  shorter_is_shorter(others.gap(box), own - other)
}

proof fn gap_is_within(low: F32, own: F32, high: F32, other_low: F32, other: F32, other_high: F32) {
  require -4_000.0 <= low <= own <= high <= 4_000.0,
    -4_000.0 <= other_low <= other <= other_high <= 4_000.0

  claim low - other_high <= own - other <= high - other_low
}

proof fn shorter_is_shorter(gap: Vec3<F32>, apart: Vec3<F32>) {
  require gap.x.abs() <= apart.x.abs() <= 8_000.0
  require gap.y.abs() <= apart.y.abs() <= 8_000.0
  require gap.z.abs() <= apart.z.abs() <= 8_000.0

  claim 0.0 <= squared_length(gap) <= squared_length(apart)
}
