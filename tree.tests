// A node whose place doesn't matter, since only its identifier and its parent are tested.
fn link(id: Int, parent: Int?) -> Node { Node { id, position: vec3(F64(id), 0.0, 0.0), parent } }

fn all_branch_ids(tree: Tree) -> List<List<Int>> {
  List.filled_by(tree.branches.size, branch => tree.branch_ids(branch))
}

test "branches run between roots, forks and tips, whatever order the nodes come in" {
  tree = Tree([link(50, 7), link(7, 30), link(900, none), link(30, 900), link(4, 30)])
  expect all_branch_ids(tree) == [[30, 7, 50], [900, 30], [30, 4]]
}

test "a tracing may have several components, and a lone node has no branch" {
  tree = Tree([link(1, none), link(2, 1), link(3, none), link(4, none), link(5, 4), link(6, 4)])
  expect all_branch_ids(tree) == [[1, 2], [4, 5], [4, 6]]
}

test "a broken tracing is refused, with the node at fault" {
  expect Tree([link(1, none), link(1, none)]) fails :duplicate_id(1)
  expect Tree([link(1, none), link(2, 9)]) fails :missing_parent(2)
  expect Tree([link(1, 1)]) fails :no_root(1)
  expect Tree([link(1, none), link(5, 2), link(2, 3), link(3, 2)]) fails :no_root(2)

  bad = each(F64.nan(), F64.infinity())
  expect Tree([Node { id: 8, position: vec3(0.0, bad, 0.0) }]) fails :not_finite(8)
}

type SmallId = Int where 0 <= it < 6

fn reaches_root(parents: [SmallId?], start: Int) -> Bool {
  var at = start
  for _ in 0..parents.size {
    parent = parents[at] else return true
    if parent >= parents.size { return false }
    at = parent
  }

  false
}

test "a tracing is accepted just when every node reaches a root" (parents: List<SmallId?>) {
  nodes = List.filled_by(parents.size, id => link(id, parents[id]))
  is_sound = nodes.all(given => reaches_root(parents, given.id))
  tree = Tree(nodes) catch _ {
    expect not is_sound
    return
  }

  expect is_sound

  // Each edge is in exactly one branch.
  var edges = List<(Int, Int)>()
  for ids in all_branch_ids(tree) {
    for k in 1..ids.size { edges.push((ids[k], ids[k - 1])) }
  }

  expect edges.sorted() == nodes.filter_map(given => given.parent.map(id => (given.id, id)))
}

test "a mirror image keeps its identifiers, in a plane at any angle" {
  tree = Tree([Node { id: 9, position: vec3(1.0, 2.0, 3.0) }, link(4, 9)])
  image = tree.mirrored(Plane { point: vec3(10.0, 7.0, 7.0) })
  expect image.nodes[0] == Node { id: 9, position: vec3(19.0, 2.0, 3.0) }
  expect image.branch_ids(0) == [9, 4]

  slanted = tree.mirrored(Plane { point: vec3(0.0, 0.0, 0.0), normal: vec3(5.0, -5.0, 0.0) })
  expect (slanted.nodes[0].position - vec3(2.0, 1.0, 3.0)).length() < 1e-12
}

test "the length of a plane's normal doesn't matter" {
  normal = vec3(3.0, -3.0, 0.0) * each(1e-162, 1e-300, 1e300)
  image = Tree([link(1, none)]).mirrored(Plane { point: vec3(0.0, 0.0, 0.0), normal })
  expect (image.nodes[0].position - vec3(0.0, 1.0, 0.0)).length() < 1e-12
}

test "a mirror image that overflows is refused" {
  expect Tree([link(1, none)]).mirrored(Plane { point: vec3(1e308, 0.0, 0.0) }) fails :not_finite(1)
}

fn outcome(take nodes: List<Node>, id_step: Int) -> Text {
  tree = Tree(nodes) catch e {
    return match e {
      :missing_parent(id) => "missing the parent of {id / id_step}"
      :no_root(id) => "a loop at {id / id_step}"
      else => "{e}"
    }
  }

  "{tree.parents.map(parent => parent else -1)} {tree.branches}"
}

test "nodes that are numbered in order give the same tree as any others" (parents: List<SmallId?>) {
  in_order = List.filled_by(parents.size, at => link(at + 1, parents[at]))
  spread_out = List.filled_by(parents.size, at => link(7 * (at + 1), parents[at].map(id => 7 * id)))
  expect outcome(in_order, 1) == outcome(spread_out, 7)
}

test "identifiers at the limits of an Int don't overflow" {
  (least, most) = (Int.min_value(), Int.max_value())
  expect Tree([link(most, none), link(least, most)]).branch_ids(0) == [most, least]
  expect Tree([link(least, none), link(least + 1, most)]) fails TreeError.missing_parent(_)
  expect Tree([link(most - 1, most), link(most, none)]).branch_ids(0) == [most, most - 1]
}
