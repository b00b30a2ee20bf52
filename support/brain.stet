// A made-up brain, for the benchmark and the tests. Each neuron is a long tract with a bushy arbor
// at either end. Lengths are in micrometers, and the midline is the plane x = 0.
import random { Rng }
import vectors { vec3 }
import ./synthetic { any_direction, moved, vary }
import ../tree { Node, Position }

pub const neurons_per_type = 4
const types_per_tract = 5
const region_count = 20
const region_radius = 28.0
const side = vec3(250.0, 250.0, 150.0)
const node_spacing = 0.6

// Everything that's drawn at random has a stream of its own, so neurons can be made in any order.
type Stream = region | tract | cell_type | neuron | partner | fragment | cut | sister

fn draws(stream: Stream, number: Int) -> Rng { random.stream(Int(stream), number) }

// Returns a neuron of the right side. Those of one type have about the same size, course and main
// limbs, and each has its own twigs.
pub fn right_neuron(number: Size, usual_size: Size = 3_000) -> List<Node> {
  cell_type = number / neurons_per_type
  var shared = draws(:cell_type, cell_type), own = draws(:neuron, number)
  scale = if cell_type % 100 == 99 { 16.0 } else { (shared.normal() * shared.float()).exp() }
  size = (F64(usual_size) * scale * (0.9 + 0.2 * own.float())).to_int_clamped(
    usual_size / 10,
    usual_size * 50 / 3,
  )

  var route = draws(:tract, cell_type / types_per_tract)
  first = route.below(region_count)
  ends = [region(first), region((first + route.between(1, region_count - 1)) % region_count)]
  via = ends[0].mix(ends[1], 0.5) + any_direction(edit route) * 50.0
  offset = any_direction(edit shared) * 2.0 + any_direction(edit own) * 1.0
  var nodes = tract(ends[0] + offset, via + offset, ends[1] + offset, size * 2 / 3, edit own)

  bases = [0, nodes.size - 1]
  sizes = [(size + nodes.size) / 2, size]
  for end in 0..2 {
    var limbs = random.new(shared.next())
    grow_arbor(edit nodes, bases[end], ends[end], sizes[end], edit limbs, edit own)
  }

  vary(nodes, number, 2.0)
}

// Returns the mirror partner of a right neuron. It's bent by about 2 µm, and one in five has a
// stray branch.
pub fn left_neuron(number: Size, usual_size: Size = 3_000) -> List<Node> {
  var rng = draws(:partner, number)
  var nodes = vary(right_neuron(number, usual_size), rng.below(1 << 30), 1.6)
  if rng.chance(0.2) {
    var at = rng.below(nodes.size), heading = any_direction(edit rng)
    for _ in 0..rng.between(40, 120) {
      heading = (heading + any_direction(edit rng) * 0.1).normalize_or_zero()
      at = sprout(edit nodes, at, heading, edit rng)
    }
  }

  moved(nodes, at => vec3(-at.x, at.y, at.z))
}

pub type Side = left | right

// Returns a type's cells on one side: the same neuron, bent in a different way each time. There are
// one to seven, unless a count is given.
pub fn sisters(cell_type: Size, of_side: Side, count: Size? = none) -> List<List<Node>> {
  var rng = draws(:sister, 2 * cell_type + Int(of_side))
  nodes = right_neuron(cell_type * neurons_per_type)
  List.filled_by(count else rng.between(1, 7), _ => {
    bent = vary(nodes, rng.below(1 << 30), 1.2)
    if of_side == :left { moved(bent, at => vec3(-at.x, at.y, at.z)) } else { bent }
  })
}

// Returns the tracing, or three times in ten just its first part, of any size down to a fiftieth.
pub fn sometimes_cut_short(nodes: [Node], number: Size) -> List<Node> {
  var rng = draws(:cut, number)
  nodes.first_items(
    if rng.chance(0.3) { rng.between(nodes.size / 50, nodes.size) } else { nodes.size }
  )
}

// Returns a connected piece of 50 to 500 nodes from one of the right side's neurons, as it would be
// in another animal.
pub fn fragment(number: Size, neuron_count: Size, usual_size: Size = 3_000) -> List<Node> {
  var rng = draws(:fragment, number)
  whole = right_neuron(rng.below(neuron_count), usual_size)
  size = rng.between(50, 500)

  var below = List.filled(whole.size, 1)
  for at in reverse 1..whole.size { below[parent_index(whole[at])] += below[at] }
  var top = rng.below(whole.size)
  while top > 0 and below[top] < size { top = parent_index(whole[top]) }

  piece = synthetic.cut_out(whole, 0, top, 0.0)
  vary(piece.first_items(size), rng.below(1 << 30), 1.6)
}

// Here a node's identifier is its index plus 1, as in most SWC files.
fn parent_index(node: Node) -> Int {
  (node.parent else panic("only the first node is a root")) - 1
}

fn region(number: Int) -> Position {
  var rng = draws(:region, number)
  (side - 2.0 * region_radius).times(vec3(rng.float(), rng.float(), rng.float())) + region_radius
}

// Follows a curve from start to end that's drawn toward `via`, with a tracer's jitter.
fn tract(
  start: Position,
  via: Position,
  end: Position,
  max_size: Int,
  edit rng: Rng,
) -> List<Node> {
  var nodes: List<Node> = [Node { id: 1, position: start }], along = 0.0
  while along < 1.0 and nodes.size < max_size {
    along += node_spacing / max(2.0 * (via - start).mix(end - via, along).length(), 1.0)
    on_course = start.mix(via, along).mix(via.mix(end, along), along)
    position = on_course + any_direction(edit rng) * 0.08
    nodes.push(Node { id: nodes.size + 1, position, parent: nodes.size })
  }

  nodes
}

// Grows three limbs from the base, and then twigs from anywhere on the arbor, until there are
// `size` nodes. What leaves the region is turned back.
fn grow_arbor(
  edit nodes: List<Node>,
  base: Int,
  center: Position,
  size: Int,
  edit limbs: Rng,
  edit twigs: Rng,
) {
  first = nodes.size
  for _ in 0..3 {
    grow_twig(edit nodes, base, center, min(30, size - nodes.size), edit limbs)
  }

  while nodes.size < size {
    from = first + twigs.below(nodes.size - first)
    length = min(twigs.between(3, 30), size - nodes.size)
    grow_twig(edit nodes, from, center, length, edit twigs)
  }
}

fn grow_twig(edit nodes: List<Node>, from: Int, center: Position, length: Int, edit rng: Rng) {
  var at = from, heading = any_direction(edit rng)
  for _ in 0..length {
    inward = center - nodes[at].position
    if inward.length() > region_radius { heading += inward.normalize_or_zero() * 0.3 }
    heading = (heading + any_direction(edit rng) * 0.3).normalize_or_zero()
    at = sprout(edit nodes, at, heading, edit rng)
  }
}

// Adds a child to the node at an index, and returns the child's index.
fn sprout(edit nodes: List<Node>, at: Int, heading: Position, edit rng: Rng) -> Int {
  position = nodes[at].position + heading * (node_spacing * (0.8 + 0.4 * rng.float()))
  nodes.push(Node { id: nodes.size + 1, position, parent: at + 1 })
  nodes.size - 1
}

pub fn swc_text(nodes: [Node]) -> Text {
  var text = "# id type x y z radius parent\n"
  for node in nodes {
    at = node.position
    text.add("{node.id} 3 {at.x.to_fixed(3)} {at.y.to_fixed(3)} {at.z.to_fixed(3)} 0.25 ")
    text.add("{node.parent else -1}\n")
  }

  text
}
