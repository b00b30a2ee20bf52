// Positions and boxes in 16 bits, which rule out candidates in half the time and space of F32s.
//
// A coordinate is in *ticks*, and is meant to wrap round, about every 16 reaches. That can make two
// far things look near, but never two near things look far. Boxes are padded to cover the rounding,
// so a gap that's worked out here is never more than the true one.

part proofs/ticks

import vectors { Vec3 }
import ./rows { Bounds, Boxes, lanes }

const ticks_per_reach = F32(4_080)
const padding = 4

// A squared gap is a byte, in which a reach is this much. The greatest byte is out of reach.
pub const squared_reach = ticks_per_reach * ticks_per_reach / 65_536.0
pub const out_of_reach: u8 = 255

// No position that's searched is anywhere near these limits, which let this be vectorized.
type Ticks = i32 where -(1 << 29) <= it <= 1 << 29

inline fn ticks(coordinate: F32) -> Ticks {
  i32((coordinate * ticks_per_reach).to_int_clamped(-(1 << 29), 1 << 29))
}

pub data Place { x: i16, y: i16, z: i16 }

pub inline fn Place.of(position: Vec3<F32>) -> Place {
  Place {
    x: i16.wrap(ticks(position.x)),
    y: i16.wrap(ticks(position.y)),
    z: i16.wrap(ticks(position.z)),
  }
}

// A box's extent on one axis. A radius of 32,768 or more goes all the way round.
pub data Span { center: i16, radius: u16 }

inline fn Span.of(low: F32, high: F32) -> Span { Span.of_ticks(ticks(low), ticks(high)) }

inline fn Span.of_ticks(low: Ticks, high: Ticks) -> Span {
  Span {
    center: i16.wrap((low + high) >> 1),
    radius: u16((((high - low) >> 1) + padding).clamp(0, 65_535)),
  }
}

inline fn Span.gap(self, coordinate: i16) -> u16 {
  u16.wrap(i32(coordinate -% @center).abs()).saturating_sub(@radius)
}

inline fn Span.squared_gap(self, coordinate: i16) -> u16 {
  gap = @gap(coordinate)
  u16((u32(gap) * u32(gap)) >> 16)
}

inline fn Span.widened(self, by: Span) -> Span {
  Span { center: @center, radius: @radius.saturating_add(by.radius) }
}

pub data Cuboid { x: Span, y: Span, z: Span }

pub inline fn Cuboid.of(bounds: Bounds) -> Cuboid {
  Cuboid {
    x: Span.of(bounds.low.x, bounds.high.x),
    y: Span.of(bounds.low.y, bounds.high.y),
    z: Span.of(bounds.low.z, bounds.high.z),
  }
}

pub inline fn Cuboid.squared_gap_to(self, place: Place) -> u16 {
  min(
    @x.squared_gap(place.x)
      .saturating_add(@y.squared_gap(place.y))
      .saturating_add(@z.squared_gap(place.z)),
    u16(out_of_reach),
  )
}

pub inline fn Cuboid.squared_gap(self, other: Cuboid) -> u16 {
  Cuboid { x: @x.widened(other.x), y: @y.widened(other.y), z: @z.widened(other.z) }.squared_gap_to(
    Place { x: other.x.center, y: other.y.center, z: other.z.center }
  )
}

// A box in each lane.
pub type Cuboids { centers: [[i16; lanes]; 3], radii: [[u16; lanes]; 3] }

pub inline fn Cuboids.of(boxes: Boxes) -> Cuboids {
  var centers = [[i16(0); lanes]; 3], radii = [[u16(0); lanes]; 3]
  for k in 0..lanes {
    box = Cuboid.of(boxes.at(k))
    (centers[0][k], centers[1][k], centers[2][k]) = (box.x.center, box.y.center, box.z.center)
    (radii[0][k], radii[1][k], radii[2][k]) = (box.x.radius, box.y.radius, box.z.radius)
  }

  Cuboids { centers, radii }
}

pub inline fn Cuboids.at(self, lane: Int) -> Cuboid {
  require 0 <= lane < lanes

  Cuboid {
    x: Span { center: @centers[0][lane], radius: @radii[0][lane] },
    y: Span { center: @centers[1][lane], radius: @radii[1][lane] },
    z: Span { center: @centers[2][lane], radius: @radii[2][lane] },
  }
}

pub inline fn Cuboids.prefetch(self) {
  @centers[0].prefetch(0)
  @centers[2].prefetch(0)
  @radii[1].prefetch(0)
}
