import random

fn along_x(places: [F64]) -> List<Point> {
  places.map(x => Point {
    position: vec3(x, 2.0, 3.0),
    direction: vec3(1.0, 0.0, 0.0),
    cable: 1.0,
    branch: 0,
    node: 0,
  })
}

test "every point is packed once, even if many are in one place" (places: List<u8>, copies: u8) {
  points = along_x(places.map(x => F64(x)).repeat(copies % 20))
  expect packing_order(points).sorted() == List.filled_by(points.size, at => u64(at))
}

test "neighbors share a block, even if a far point makes the first grid too coarse" {
  var places = List.filled_by(320, at => F64(at)), rng = random.new(1)
  rng.shuffle(edit places)
  places.push(each(320.0, 1e6))

  for block in packing_order(along_x(places))[..320].chunks(lanes) {
    xs = block.map(at => places[Int(at)]).sorted()
    expect xs[lanes - 1] - xs[0] < 2.0 * F64(lanes)
  }
}
