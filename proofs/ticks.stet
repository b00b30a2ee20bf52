// Why a gap in 16 bits is never more than the true one.

part of coarse

// A cloud's own coordinates are within half of its greatest width, and those of a query that's in
// reach of it within three halves.
const own_limit = F32(1_001)
const query_limit = F32(3_010)

spec fn exact_ticks(coordinate: F32) -> F64 { F64(coordinate) * F64(ticks_per_reach) }

proof fn ticks_keep_order(a: F32, b: F32) {
  require -query_limit <= a <= b <= query_limit

  claim ticks(a) <= ticks(b)
}

// Rounding puts two coordinates less than two ticks farther apart than they are.
proof fn ticks_are_close(own: F32, other: F32) {
  require -own_limit <= own <= own_limit, -query_limit <= other <= query_limit

  claim F64((Int(ticks(own)) - ticks(other)).abs())
    <= (exact_ticks(own) - exact_ticks(other)).abs() + 2.0

  cases own >= 0.0, other >= 0.0
}

// The padding takes at least three ticks off a gap, whether or not it wraps round.
proof fn padding_covers_a_place(low: Ticks, inside: Ticks, high: Ticks, other: Ticks) {
  require low <= inside <= high

  claim Span.of_ticks(low, high).gap(i16.wrap(other)) <= max((Int(inside) - other).abs() - 3, 0)
}

// The squared distance along one axis, in the unit of a squared gap, less a little for rounding.
spec fn axis_share(own: F32, other: F32) -> F64 {
  (F64(own) - F64(other)) * (F64(own) - F64(other)) * (F64(squared_reach) * 0.999_99)
}

proof fn axis_gap_is_low(span: Span, coordinate: i16, own: F32, other: F32) {
  require -own_limit <= own <= own_limit, -query_limit <= other <= query_limit
  require span.gap(coordinate) <= max((Int(ticks(own)) - ticks(other)).abs() - 3, 0)

  claim F64(span.squared_gap(coordinate)) <= axis_share(own, other)

  ticks_are_close(own, other)
  gap = span.gap(coordinate)
  distance = (F64(own) - F64(other)).abs()
  prove span.squared_gap(coordinate) * 65_536 <= Int(gap) * gap
  prove F64(span.squared_gap(coordinate) * 65_536) <= F64(Int(gap) * gap)
  prove F64(Int(gap) * gap) <= F64(gap) * F64(gap) * 1.000_000_1
  prove F64(span.squared_gap(coordinate)) * 65_536.0 <= F64(gap) * F64(gap) * 1.000_000_2
  prove F64(gap) <= distance * 4_079.95
  prove F64(gap) * F64(gap) <= (distance * 4_079.95) * (distance * 4_079.95)
}

pub spec fn is_own(position: Vec3<F32>) -> Bool { is_within(position, own_limit) }
pub spec fn is_query(position: Vec3<F32>) -> Bool { is_within(position, query_limit) }

spec fn is_within(position: Vec3<F32>, limit: F32) -> Bool {
  -limit <= position.x <= limit and -limit <= position.y <= limit and -limit <= position.z <= limit
}

// The squared distance between two positions is at least this squared gap, with room for rounding.
pub spec fn is_low(squared_gap: u16, own: Vec3<F32>, other: Vec3<F32>) -> Bool {
  squared_gap <= out_of_reach
    and F64(squared_gap)
      <= exact_squared_distance(own, other) * F64(squared_reach) * 0.999_992 + 1e-25
}

pub spec fn exact_squared_distance(own: Vec3<F32>, other: Vec3<F32>) -> F64 {
  (own.to_f64() - other.to_f64()).length_squared()
}

proof fn place_gap_is_low(low: F32, own: F32, high: F32, other: F32) {
  require -own_limit <= low <= own <= high <= own_limit, -query_limit <= other <= query_limit

  claim F64(Span.of(low, high).squared_gap(i16.wrap(ticks(other)))) <= axis_share(own, other)

  ticks_keep_order(low, own)
  ticks_keep_order(own, high)

  // Rounding adds up to two ticks, and the padding takes off three.
  padding_covers_a_place(ticks(low), ticks(own), ticks(high), ticks(other))
  axis_gap_is_low(Span.of(low, high), i16.wrap(ticks(other)), own, other)
}

proof fn span_gap_is_low(
  low: F32,
  own: F32,
  high: F32,
  other_low: F32,
  other: F32,
  other_high: F32,
) {
  require -own_limit <= low <= own <= high <= own_limit
  require -query_limit <= other_low <= other <= other_high <= query_limit

  spec others = Span.of(other_low, other_high)

  claim F64(Span.of(low, high).widened(others).squared_gap(others.center)) <= axis_share(own, other)

  ticks_keep_order(low, own)
  ticks_keep_order(own, high)
  ticks_keep_order(other_low, other)
  ticks_keep_order(other, other_high)
  axis_gap_is_low(Span.of(low, high).widened(others), others.center, own, other)
}

proof fn gaps_add_up(box: Cuboid, place: Place, own: Vec3<F32>, other: Vec3<F32>) {
  require is_own(own), is_query(other)
  require F64(box.x.squared_gap(place.x)) <= axis_share(own.x, other.x)
  require F64(box.y.squared_gap(place.y)) <= axis_share(own.y, other.y)
  require F64(box.z.squared_gap(place.z)) <= axis_share(own.z, other.z)

  claim is_low(box.squared_gap_to(place), own, other)
}

// The gap from a box to a place is no more than the distance from any point in the box.
pub proof fn gap_to_place_is_low(box: Bounds, own: Vec3<F32>, other: Vec3<F32>) {
  require is_own(box.low), is_own(box.high), box.has(own), is_query(other)

  claim is_low(Cuboid.of(box).squared_gap_to(Place.of(other)), own, other)

  place_gap_is_low(box.low.x, own.x, box.high.x, other.x)
  place_gap_is_low(box.low.y, own.y, box.high.y, other.y)
  place_gap_is_low(box.low.z, own.z, box.high.z, other.z)
  gaps_add_up(Cuboid.of(box), Place.of(other), own, other)
}

// The gap between two boxes is no more than the distance between any two points in them.
pub proof fn gap_to_box_is_low(box: Bounds, own: Vec3<F32>, others: Bounds, other: Vec3<F32>) {
  require is_own(box.low), is_own(box.high), box.has(own)
  require is_query(others.low), is_query(others.high), others.has(other)

  claim is_low(Cuboid.of(box).squared_gap(Cuboid.of(others)), own, other)

  span_gap_is_low(box.low.x, own.x, box.high.x, others.low.x, other.x, others.high.x)
  span_gap_is_low(box.low.y, own.y, box.high.y, others.low.y, other.y, others.high.y)
  span_gap_is_low(box.low.z, own.z, box.high.z, others.low.z, other.z, others.high.z)
  (a, b) = (Cuboid.of(box), Cuboid.of(others))
  gaps_add_up(
    Cuboid { x: a.x.widened(b.x), y: a.y.widened(b.y), z: a.z.widened(b.z) },
    Place { x: b.x.center, y: b.y.center, z: b.z.center },
    own,
    other,
  )
}
