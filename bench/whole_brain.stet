// Takes the brain that make_brain.stet wrote from start to end, as an ordinary caller would. It
// prints every answer, and logs how long each part took.
import cores
import io
import neuromatch { Example, Plane, Shape }
import parallel
import vectors { vec3 }
import ../support/brain { neurons_per_type }

const midline = Plane { point: vec3(0.0, 0.0, 0.0) }

fn load_each(folder: Path) -> List<Shape> {
  cores.map(io.list_names(folder), name => {
    Shape(neuromatch.read_swc(io.read_text("{folder}/{name}")))
  })
}

fn log_time(part: Str, edit since: MonotonicTime) {
  now = Clock.monotonic()
  Log.line("{part}: {(now - since).ms()} ms")
  since = now
}

fn main() {
  var since = Clock.monotonic()
  left = load_each("tmp/brain/left")
  right = load_each("tmp/brain/right")
  fragments = load_each("tmp/brain/fragments")
  log_time("shapes", edit since)

  pairs = neuromatch.find_mirror_partners(left, right, midline)
  log_time("partners", edit since)

  unmatched = parallel.map(pairs, pair => {
    (one, other) = (left[pair.left], right[pair.right])
    neuromatch.find_unmatched_branches(one.mirrored(midline), other)
      + neuromatch.find_unmatched_branches(other.mirrored(midline), one)
  })

  log_time("unmatched", edit since)

  var examples = List<Example>()
  for shape in take right {
    examples.push(Example { cell_type: "type{examples.size / neurons_per_type}", shape })
  }

  homes = parallel.map(fragments, fragment => neuromatch.find_homes(fragment, examples))
  log_time("homes", edit since)

  for at, pair in pairs {
    scores = "{pair.left_score.to_fixed(6)} {pair.right_score.to_fixed(6)}"
    Console.print("pair {pair.left} {pair.right} {scores}")
    for branch in unmatched[at] {
      cable = branch.unmatched_cable.to_fixed(6)
      Console.print("branch {pair.left} {branch.nodes[1]} {branch.look_at} {cable}")
    }
  }

  for at, found in homes {
    for home in found {
      Console.print("home {at} {home.example} {home.score.to_fixed(6)}")
    }
  }
}
