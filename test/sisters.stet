// Checks groups against scoring every pair, on sister cells of a real size, and then finds groups
// that have many members.
import neuromatch { PartnerRule, Settings, Shape, Tree }
import ../support/brain { Side }
import ../support/handmade { midline, short_rail }
import ../support/plain_groups
import ../support/plain_ranks { all_scores }
import ../support/scripts { confirm }
import ../support/synthetic { bristling }

// Returns the cells of five types, of which three share a tract. Some are cut short.
fn cells_of(side: Side, first_type: Size) -> List<Shape> {
  cells = List.filled_by(5, at => brain.sisters(first_type + at, side)).flatten()
  List.filled_by(cells.size, at => {
    Shape(Tree(brain.sometimes_cut_short(cells[at], 2 * at + Int(side))))
  })
}

// Gives each cell a hair for every 5 µm of cable, and has them ignored.
fn with_stubs(cells: [Shape], side: Side) -> List<Shape> {
  List.filled_by(cells.size, at => {
    nodes = bristling(cells[at].tree.nodes, 2 * at + Int(side), 0.12, 3.0)
    Shape(Tree(nodes), Settings { stub_length: 3.0 })
  })
}

fn check_groups(left: [Shape], right: [Shape]) {
  images = left.map(shape => shape.mirrored(midline))
  (there, back) = (all_scores(images, right), all_scores(right, images))
  for least_share in [0.0, 0.1, 0.5] {
    for margin in [0.0, 0.1, 0.2, 0.3, 0.4] {
      rule = PartnerRule { margin, least_share }
      found = neuromatch.find_mirror_groups(left, right, midline, rule)
      confirm(found == plain_groups.find(there, back, rule), "the groups are those of {rule}")
      Console.print("{found.groups.size} groups by {rule}")
    }
  }
}

fn are_one_group(left: [Shape], right: [Shape]) -> Bool {
  [group] = neuromatch.find_groups(left, right).groups else return false
  group.left.size == left.size and group.right.size == right.size
}

fn main() {
  // One type on each side is missing from the other.
  (left, right) = (cells_of(:left, 7), cells_of(:right, 8))
  check_groups(left, right)
  check_groups(with_stubs(left, :left), with_stubs(right, :right))

  sisters = List.filled_by(300, at => short_rail(F64(at) / 300.0))
  confirm(are_one_group(sisters, sisters), "hundreds of cells that all list each other are a group")

  evens = List.filled_by(1_000, at => short_rail(4.0 * F64(at)))
  odds = List.filled_by(1_000, at => short_rail(4.0 * F64(at) + 2.0))
  confirm(are_one_group(evens, odds), "a long chain is a group")
}
