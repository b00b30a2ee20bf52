// Compares a length with a limit, such as the stub length or the reach.

// A tracing on voxels has lengths that are right on a limit, and moving it rounds them either way.
// So a length that's within a ten-millionth of a limit counts as reaching it.
pub inline fn falls_short(length: F64, limit: F64) -> Bool { length < limit - limit.abs() * 1e-7 }

// The same rule, for claims to refer to.
pub spec fn is_under(length: F64, limit: F64) -> Bool {
  claim if result { length < limit }

  length < limit - limit.abs() * 1e-7
}
