// Vectors and bounding boxes with one in each SIMD lane.
import masks
import vectors { Vec3, vec3 }

pub const lanes = 16

pub type Row = [F32; lanes]

pub inline fn row_of(make: fn(Int) -> F32) -> Row {
  var row = [F32(0); lanes]
  for lane in 0..lanes { row[lane] = make(lane) }
  row
}

// Gives the position of each bit that's set, from the lowest.
pub data SetBits { left: u64 }

pub inline fn set_bits(mask: u64) -> SetBits { SetBits { left: mask } }

pub SetBits is Iterator {
  inline fn next(edit self) -> Int? {
    if @left == 0 { return none }
    lowest = masks.first_set_bit(@left)
    @left = masks.clear_first_set_bit(@left)
    lowest
  }
}

// The bits that are left are some of the mask's.
pub spec fn SetBits.are_of(self, mask: u64) -> Bool {
  every k in 0..64 {
    if has_bit(@left, k) { has_bit(mask, k) }
  }
}

// The lanes before this one have been passed.
pub spec fn SetBits.next_lane(self) -> Int { min(masks.first_set_bit(@left), lanes) }

pub data Vectors { x: Row, y: Row, z: Row }

pub inline fn Vectors.filled_by(make: fn(Int) -> Vec3<F32>) -> Vectors {
  var all = Vectors { x: [0.0; lanes], y: [0.0; lanes], z: [0.0; lanes] }
  for lane in 0..lanes {
    made = make(lane)
    (all.x[lane], all.y[lane], all.z[lane]) = (made.x, made.y, made.z)
  }

  all
}

pub inline fn Vectors.at(self, lane: Int) -> Vec3<F32> {
  require 0 <= lane < lanes

  vec3(@x[lane], @y[lane], @z[lane])
}

pub inline fn Vectors.shifted(self, shift: Vec3<F32>) -> Vectors {
  Vectors.filled_by(lane => @at(lane) + shift)
}

pub inline fn Vectors.prefetch(self) {
  @x.prefetch(0)
  @y.prefetch(0)
  @z.prefetch(0)
}

pub data Bounds { low: Vec3<F32>, high: Vec3<F32> }

// This box is inside out, and so is far from everything.
pub inline fn Bounds.empty() -> Bounds {
  far = vec3(F32.infinity(), F32.infinity(), F32.infinity())
  Bounds { low: far, high: -far }
}

pub spec fn Bounds.has(self, position: Vec3<F32>) -> Bool {
  @low.x <= position.x <= @high.x
    and @low.y <= position.y <= @high.y
    and @low.z <= position.z <= @high.z
}

pub inline fn Bounds.shifted(self, shift: Vec3<F32>) -> Bounds {
  Bounds { low: @low + shift, high: @high + shift }
}

pub inline fn Bounds.joined(self, other: Bounds) -> Bounds {
  Bounds {
    low: vec3(
      lesser(@low.x, other.low.x),
      lesser(@low.y, other.low.y),
      lesser(@low.z, other.low.z),
    ),
    high: vec3(
      greater(@high.x, other.high.x),
      greater(@high.y, other.high.y),
      greater(@high.z, other.high.z),
    ),
  }
}

// The least squared distance between a point in one box and a point in the other. It rounds as
// squared_length does, so it's never above what that gives for two such points.
pub inline fn Bounds.squared_gap(self, other: Bounds) -> F32 { squared_length(@gap(other)) }

// The shortest vector from this box to the other.
pub inline fn Bounds.gap(self, other: Bounds) -> Vec3<F32> {
  (least, most) = (other.low - @high, other.high - @low)
  vec3(
    greater(least.x, lesser(most.x, 0.0)),
    greater(least.y, lesser(most.y, 0.0)),
    greater(least.z, lesser(most.z, 0.0)),
  )
}

// A lane that isn't used has an empty box.
pub data Boxes { low: Vectors, high: Vectors }

pub inline fn Boxes.filled_by(count: Int, make: fn(Int) -> Bounds) -> Boxes {
  require 0 <= count <= lanes

  var low = Vectors.filled_by(_ => Bounds.empty().low)
  var high = Vectors.filled_by(_ => Bounds.empty().high)
  for lane in 0..count {
    box = make(lane)
    (low.x[lane], low.y[lane], low.z[lane]) = (box.low.x, box.low.y, box.low.z)
    (high.x[lane], high.y[lane], high.z[lane]) = (box.high.x, box.high.y, box.high.z)
  }

  Boxes { low, high }
}

pub inline fn Boxes.at(self, lane: Int) -> Bounds {
  require 0 <= lane < lanes

  Bounds { low: @low.at(lane), high: @high.at(lane) }
}

pub inline fn Boxes.shifted(self, shift: Vec3<F32>) -> Boxes {
  Boxes { low: @low.shifted(shift), high: @high.shifted(shift) }
}

// Returns the box around all of them.
pub inline fn Boxes.bounds(self) -> Bounds {
  Bounds {
    low: vec3(fold(@low.x, lesser), fold(@low.y, lesser), fold(@low.z, lesser)),
    high: vec3(fold(@high.x, greater), fold(@high.y, greater), fold(@high.z, greater)),
  }
}

// Joins the lanes by halves, which takes four vector steps.
pub inline fn fold<T: Plain>(row: [T; lanes], join: fn(T, T) -> T) -> T {
  var half = [row[0]; 8], quarter = [row[0]; 4]
  for k in 0..8 { half[k] = join(row[k], row[k + 8]) }
  for k in 0..4 { quarter[k] = join(half[k], half[k + 4]) }
  join(join(quarter[0], quarter[2]), join(quarter[1], quarter[3]))
}

pub inline fn total(row: Row) -> F32 { fold(row, (a, b) => a + b) }

// Returns the greatest number in each of 16 rows, in far fewer steps than 16 folds would take.
pub inline fn greatest_of_each(row_at: fn(Int) -> Row) -> Row {
  var eight = [[F32(0); lanes]; 8], four = [[F32(0); lanes]; 4], two = [[F32(0); lanes]; 2]
  for at in 0..8 { eight[at] = merged(row_at(at), row_at(at + 8), 8) }
  for at in 0..4 { four[at] = merged(eight[at], eight[at + 4], 4) }
  for at in 0..2 { two[at] = merged(four[at], four[at + 2], 2) }
  merged(two[0], two[1], 1)
}

// Keeps the greater of each two lanes that are `step` apart: a's in the lower, and b's in the
// upper.
inline fn merged(a: Row, b: Row, step: Int) -> Row {
  require 0 < step < lanes

  kept = row_of(k => if (k & step) == 0 { a[k] } else { b[k] })
  swapped = row_of(k => if (k & step) == 0 { a[k ^ step] } else { b[k ^ step] })
  row_of(k => greater(kept[k], swapped[k]))
}

pub inline fn dot(a: Vec3<F32>, b: Vec3<F32>) -> F32 {
  a.x.mul_add(b.x, a.y.mul_add(b.y, a.z * b.z))
}

pub inline fn squared_length(a: Vec3<F32>) -> F32 { dot(a, a) }

// Each of these is one instruction, where min and max take several to pass on a NaN.
pub inline fn greater<T: Plain + Ordered>(a: T, b: T) -> T {
  if a > b { a } else { b }
}

pub inline fn lesser<T: Plain + Ordered>(a: T, b: T) -> T {
  if a < b { a } else { b }
}
