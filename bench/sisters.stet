// Times groups in a made-up brain with one to seven cells of each type a side, and then in one type
// with hundreds of cells.
import neuromatch { Plane, Shape, Tree }
import parallel
import vectors { vec3 }
import ../support/brain { Side }

const midline = Plane { point: vec3(0.0, 0.0, 0.0) }
const type_count = 250
const usual_type = 1  // its cells have about 3,000 nodes

fn shapes_of(cell_type: Size, side: Side, count: Size? = none) -> List<Shape> {
  brain.sisters(cell_type, side, count).map(nodes => Shape(Tree(nodes)))
}

fn whole_side(side: Side, first_type: Size = 0) -> List<Shape> {
  parallel.filled_by(type_count, at => shapes_of(first_type + at, side)).flatten()
}

fn partly_cut(shapes: [Shape], first_number: Size) -> List<Shape> {
  parallel.filled_by(shapes.size, at => {
    Shape(Tree(brain.sometimes_cut_short(shapes[at].tree.nodes, first_number + at)))
  })
}

fn report(name: Str, left: [Shape], right: [Shape]) {
  start = Clock.monotonic()
  found = neuromatch.find_mirror_groups(left, right, midline)
  taken = Clock.monotonic() - start

  nodes = left.sum(shape => shape.tree.nodes.size) + right.sum(shape => shape.tree.nodes.size)
  members = found.groups.sum(group => group.left.size + group.right.size)
  pairs = found.groups.count(group => group.left.size == 1 and group.right.size == 1)
  Console.print("{name}, {left.size} by {right.size}, with {nodes} nodes: {taken.ms()} ms")
  Console.print("  {members} are in {found.groups.size} groups, of which {pairs} are pairs")
}

fn main() {
  (left, right) = (whole_side(:left), whole_side(:right))
  report("a whole brain", left, right)
  report("three in ten cut short", partly_cut(left, 0), partly_cut(right, left.size))
  report("no type in common", left, whole_side(:right, first_type: type_count))
  for count in [100, 300] {
    report("one type", shapes_of(usual_type, :left, count), shapes_of(usual_type, :right, count))
  }
}
