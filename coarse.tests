import random
import vectors { vec3 }

fn dot_box(position: Vec3<F32>) -> Cuboid { Cuboid.of(Bounds { low: position, high: position }) }

test "a gap is never more than the true one, and not much less" (seed: u16) {
  var rng = random.new(seed)
  middle = [0.0, 1.0, -999.0, 999.0][seed % 4]
  for _ in 0..200 {
    ends = List.filled_by(2, _ => {
      (vec3(rng.float(), rng.float(), rng.float()) * 0.57 + vec3(middle, middle, middle)).to_f32()
    })

    exact = (ends[0].to_f64() - ends[1].to_f64()).length_squared() * F64(squared_reach)
    box = dot_box(ends[0])
    for gap in [box.squared_gap_to(Place.of(ends[1])), box.squared_gap(dot_box(ends[1]))] {
      expect exact - 5.0 <= F64(gap) <= exact
    }
  }
}
