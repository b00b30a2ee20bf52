// Unit vectors. The library's `normalize` squares a vector, so it's several percent out for one
// that's as short as 1e-162, and the scores and their ceilings need far better than that.
import vectors { Vec3 }

pub spec fn is_unit(vector: Vec3<F64>) -> Bool { (vector.length_squared() - 1.0).abs() <= 1e-14 }

// Such a vector can be squared without losing any digits.
pub inline fn is_well_scaled(vector: Vec3<F64>) -> Bool { 1e-40 < vector.length_squared() < 1e40 }

// Returns a well scaled vector in the same direction, or none if this one is 0 or isn't finite.
pub inline fn well_scaled(vector: Vec3<F64>) -> Vec3<F64>? {
  claim if result is some(scaled) { is_well_scaled(scaled) }
  claim if is_well_scaled(vector) { identical(result, some(vector)) }

  if is_well_scaled(vector) { return vector }
  scaled = vector / vector.max_abs_component()
  if is_well_scaled(scaled) { scaled } else { none }
}

pub inline fn unit(vector: Vec3<F64>) -> Vec3<F64> {
  proved require is_well_scaled(vector)

  claim is_unit(result)

  vector * (1.0 / vector.length())
}
