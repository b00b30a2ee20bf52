// A traced neuron that has been checked, and divided into branches.
import vectors { Vec3, vec3 }
import ./directions { is_unit, is_well_scaled, unit, well_scaled }

pub type Position = Vec3<F64>

// One node of a tracing. A root has no parent.
pub data Node { id: Int, position: Position, parent: Int? = none }

// Each case holds the identifier of the node at fault.
pub type TreeError = duplicate_id(Int) | missing_parent(Int) | not_finite(Int) | no_root(Int)

TreeError is Shown {
  fn text(self) -> Text {
    match self {
      :duplicate_id(id) => "there's more than one node {id}"
      :missing_parent(id) => "the parent of node {id} isn't in the tracing"
      :not_finite(id) => "node {id} has a coordinate that isn't finite"
      :no_root(id) => "the parents of node {id} go round in a loop"
    }
  }
}

// A tracing may have several roots, as when its parts haven't been joined yet. A root and all that
// grows from it are a *component*.
pub type Tree {
  // The nodes as they were given. The other fields hold indexes into this list.
  pub readonly nodes: List<Node>,
  pub readonly parents: List<Size?>,
  // Each branch runs from a root or a fork to the next fork or tip, and includes both ends.
  pub readonly branches: List<List<Size>>,
}
  claim has_unique_ids(@nodes) and are_parents(@nodes, @parents)
  claim every node in @nodes { node.position.is_finite() }
  claim every path in @branches { is_chain(@parents, path) and is_whole(@parents, path) }
  claim has_every_branch(@parents, @branches)
  claim has_no_loop(@parents)

spec fn has_unique_ids(nodes: [Node]) -> Bool {
  every i in 0..nodes.size {
    every j in 0..i { nodes[i].id != nodes[j].id }
  }
}

spec fn are_parents(nodes: [Node], parents: [Size?]) -> Bool {
  parents.size == nodes.size and every at in 0..nodes.size { is_parent(nodes, at, parents[at]) }
}

spec fn is_parent(nodes: [Node], child: Int, parent: Size?) -> Bool {
  0 <= child < nodes.size and match parent {
    some(at) => at < nodes.size and nodes[child].parent == nodes[at].id
    none => nodes[child].parent is none
  }
}

// The nodes can be given ranks, such as their depths, so that each ranks above its parent.
spec fn has_no_loop(parents: [Size?]) -> Bool {
  any ranks: List<i128> { are_ranks(parents, ranks) }
}

spec fn are_ranks(parents: [Size?], ranks: [i128]) -> Bool {
  ranks.size == parents.size and every at in 0..parents.size {
    ranks[at] >= 0
      and if parents[at] is some(parent) { parent < ranks.size and ranks[parent] < ranks[at] }
  }
}

spec fn are_in_range(parents: [Size?]) -> Bool {
  every parent in parents {
    if parent is some(at) { at < parents.size }
  }
}

spec fn is_chain(parents: [Size?], path: [Size]) -> Bool {
  path.size >= 2
    and (every at in path { at < parents.size })
    and every k in 1..path.size { parents[path[k]] == path[k - 1] }
}

pub spec fn child_count(parents: [Size?], at: Int) -> Int { parents.count(parent => parent == at) }

// The path runs from a root or a fork to the next fork or tip.
spec fn is_whole(parents: [Size?], path: [Size]) -> Bool {
  path.size >= 2
    and path[0] < parents.size
    and (parents[path[0]] is none or child_count(parents, path[0]) > 1)
    and (every k in 1..path.size - 1 { child_count(parents, path[k]) == 1 })
    and child_count(parents, path[path.size - 1]) != 1
}

// Each fork or tip that has a parent is the end of exactly one branch.
spec fn has_every_branch(parents: [Size?], branches: [List<Size>]) -> Bool {
  (every end in 0..parents.size {
    if is_an_end(parents, end) {
      any path in branches { end_of(path) == end }
    }
  })
    and every j in 0..branches.size {
      every i in 0..j { end_of(branches[i]) < end_of(branches[j]) }
    }
}

spec fn is_an_end(parents: [Size?], at: Int) -> Bool {
  0 <= at < parents.size and parents[at] is not none and child_count(parents, at) != 1
}

spec fn end_of(path: [Size]) -> Int { path.last() else -1 }

// An edge is named by the node that it leads to, so a branch's first node isn't one of its edges.
pub spec fn Tree.has_edge(self, branch: Int, node: Int) -> Bool {
  0 <= branch < @branches.size
    and 0 <= node < @nodes.size
    and any k in 1..@branches[branch].size { @branches[branch][k] == node }
}

// No edge is left out of the branches.
pub proof fn every_edge_has_a_branch(tree: Tree, node: Int) {
  require 0 <= node < tree.nodes.size, tree.parents[node] is not none

  claim any branch in 0..tree.branches.size { tree.has_edge(branch, node) }

  prove every ranks: List<i128> {
    if are_ranks(tree.parents, ranks) {
      any branch in 0..tree.branches.size { tree.has_edge(branch, node) }
    }
  } by {
    follow_to_an_end(tree, ranks, node)
  }
}

// An edge that doesn't end a branch is in the same one as the edge of its only child.
proof fn follow_to_an_end(tree: Tree, ranks: [i128], node: Int) {
  require are_ranks(tree.parents, ranks),
    0 <= node < tree.nodes.size,
    tree.parents[node] is not none
  decreases (1 << 127) - ranks[node]

  claim any branch in 0..tree.branches.size { tree.has_edge(branch, node) }

  if child_count(tree.parents, node) == 1 {
    if tree.parents.find_where(parent => parent == node) is some(child) {
      follow_to_an_end(tree, ranks, child)
    }
  }
}

// The identifiers are those of at least two nodes, each of which is the next one's parent.
pub spec fn is_traced_path(nodes: [Node], ids: [Int]) -> Bool {
  ids.size >= 2 and every k in 1..ids.size { is_traced_edge(nodes, ids[k - 1], ids[k]) }
}

spec fn is_traced_edge(nodes: [Node], parent: Int, child: Int) -> Bool {
  any node in nodes { node.id == child and node.parent == parent }
}

spec fn is_sound(nodes: [Node]) -> Bool {
  has_unique_ids(nodes)
    and (every node in nodes { node.position.is_finite() })
    and any parents: List<Size?> { are_parents(nodes, parents) and has_no_loop(parents) }
}

// Checks a tracing, whose nodes may come in any order.
pub fn Tree.new(take nodes: List<Node>) -> Tree fails TreeError {
  claim if succeeds { identical(result.nodes, old nodes) }
  claim if is_sound(old nodes) { succeeds }
  claim never panics
  claim terminates

  if nodes.first_where(node => not node.position.is_finite()) is some(node) {
    fail :not_finite(node.id)
  }

  parents = find_parents(nodes)

  ranks = check_for_loops(parents) catch Loop { at } { fail :no_root(nodes[at].id) }
  branches = find_branches(parents, ranks)
  Tree { nodes, parents, branches }
}

fn find_parents(nodes: [Node]) -> List<Size?> fails TreeError {
  claim if succeeds { has_unique_ids(nodes) and are_parents(nodes, result) }
  claim if fails {
    not has_unique_ids(nodes) or any node in nodes { is_orphan(nodes, node) }
  }

  if is_numbered_in_order(nodes) { return find_parents_by_number(nodes) }

  var index_of = Map<Int, Size>()
  index_of.reserve(nodes.size)
  for at, node in nodes {
    invariant every k in 0..at { index_of.get(nodes[k].id) == k }
    invariant every id, k in index_of { k < at and nodes[k].id == id }

    if index_of.has(node.id) { fail :duplicate_id(node.id) }
    index_of[node.id] = at
  }

  var parents = List<Size?>()
  parents.reserve_exact(nodes.size)
  for at, node in nodes {
    invariant parents.size == at and every k in 0..at { is_parent(nodes, k, parents[k]) }

    if node.parent is some(id) {
      parent = index_of.get(id) else fail :missing_parent(node.id)
      parents.push(parent)
    } else {
      parents.push(none)
    }
  }

  parents
}

spec fn is_orphan(nodes: [Node], child: Node) -> Bool {
  child.parent is some(id) and every node in nodes { node.id != id }
}

// Most files number their nodes 1, 2, 3 and so on, and then an identifier gives its node's index.
fn is_numbered_in_order(nodes: [Node]) -> Bool {
  claim if result { counts_up(nodes) }

  for at, node in nodes {
    if i128(node.id) - at != nodes[0].id { return false }
  }

  true
}

spec fn counts_up(nodes: [Node]) -> Bool {
  every at in 0..nodes.size { nodes[at].id == nodes[0].id + at }
}

fn find_parents_by_number(nodes: [Node]) -> List<Size?> fails TreeError {
  proved require counts_up(nodes)

  claim if succeeds { are_parents(nodes, result) }
  claim if fails {
    any node in nodes { is_orphan(nodes, node) }
  }

  var parents = List<Size?>()
  parents.reserve_exact(nodes.size)
  for node in nodes {
    if node.parent is some(id) {
      if not nodes[0].id <= id <= nodes[nodes.size - 1].id { fail :missing_parent(node.id) }
      parents.push(id - nodes[0].id)
    } else {
      parents.push(none)
    }
  }

  parents
}

// The index of a node that's its own ancestor.
type Loop { at: Size }

// Returns the ranks that show that there's no loop.
fn check_for_loops(parents: [Size?]) -> ProofOnly<List<i128>> fails Loop {
  proved require are_in_range(parents)

  claim if succeeds { are_ranks(parents, result) }
  claim if fails Loop { at } { at < parents.size and not has_no_loop(parents) }

  if has_parents_first(parents) {
    return proof_only(range_list(0, parents.size).map(at => i128(at)))
  }

  // A walk toward the root stops at any node that an earlier walk has passed. So a node ranks above
  // those of earlier walks, and the later ones of its own.
  var walked_from = List<Size?>.filled(parents.size, none)
  spec var ranks = parents.map(_ => i128(0))
  for start in 0..parents.size {
    invariant every k in 0..parents.size {
      0 <= ranks[k] < (1 << 120)
        and if walked_from[k] is some(from) {
          from < start
            and ranks[k] < start * (1 << 60)
            and if parents[k] is some(parent) {
              walked_from[parent] is not none and ranks[parent] < ranks[k]
            }
        }
    }

    var at: Size = start
    while walked_from[at] is none {
      spec unseen = walked_from.count(from => from is none)
      spec rank = start * (1 << 60) + unseen

      invariant at < parents.size
        and walked_from.size == parents.size
        and ranks.size == parents.size
      invariant walked_from[at] != start
      invariant (every k in 0..start { walked_from[k] is not none })
        and (at == start or walked_from[start] is not none)
      invariant every k in 0..parents.size {
        0 <= ranks[k] < (1 << 120)
          and if walked_from[k] is some(from) {
            from <= start
              and (if from < start {
                ranks[k] < start * (1 << 60)
              } else {
                rank < ranks[k] < (start + 1) * (1 << 60)
              })
              and if parents[k] is some(parent) {
                (from == start and parent == at)
                  or (walked_from[parent] is not none and ranks[parent] < ranks[k])
              }
          }
      }

      invariant every others: List<i128> {
        if are_ranks(parents, others) {
          every k in 0..parents.size {
            if walked_from[k] == start { others[at] < others[k] }
          }
        }
      }

      decreases unseen

      spec ranks =
        ranks.with_item_at(at, i128(start * (1 << 60) + walked_from.count(from => from is none)))
      walked_from[at] = start
      at = parents[at] else break
      if walked_from[at] == start { fail Loop { at } }
    }
  }

  proof_only(ranks)
}

fn has_parents_first(parents: [Size?]) -> Bool {
  claim if result {
    every at in 0..parents.size {
      if parents[at] is some(above) { above < at }
    }
  }

  for at, parent in parents {
    if parent is some(above) and above >= at { return false }
  }

  true
}

fn find_branches(parents: [Size?], ranks: ProofOnly<List<i128>>) -> List<List<Size>> {
  proved require are_ranks(parents, ranks)

  claim every path in result { is_chain(parents, path) and is_whole(parents, path) }
  claim has_every_branch(parents, result)

  child_counts = count_children(parents)
  var branches = List<List<Size>>(), path = List<Size>()
  branches.reserve_exact(child_counts.count(count => count != 1))
  for end in 0..parents.size {
    invariant every found in branches {
      is_chain(parents, found) and is_whole(parents, found) and end_of(found) < end
    }

    invariant every k in 0..end {
      if is_an_end(parents, k) {
        any found in branches { end_of(found) == k }
      }
    }

    if child_counts[end] == 1 or parents[end] is none { continue }

    var at: Size = end
    path.clear()
    path.push(end)
    while parents[at] is some(parent) {
      invariant path.size >= 1 and path[path.size - 1] == at and (path.size >= 2 or at == end)
      invariant every passed in path { passed < parents.size }
      invariant every k in 1..path.size { parents[path[k - 1]] == path[k] }
      invariant path[0] == end and every k in 1..path.size { child_count(parents, path[k]) == 1 }
      decreases ranks[at]

      path.push(parent)
      if child_counts[parent] > 1 { break }
      at = parent
    }

    branch = path.reversed()
    branches.push(branch)
  }

  branches
}

// A count stops at 2, which marks a fork.
pub fn count_children(parents: [Size?]) -> List<u8> {
  proved require are_in_range(parents)

  claim result.size == parents.size
  claim every at in 0..parents.size { result[at] == min(child_count(parents, at), 2) }

  var counts = List.filled(parents.size, u8(0))
  for parent in parents {
    if parent is some(at) { counts[at] = min(counts[at], 1) + 1 }
  }

  counts
}

// Returns the identifiers of a branch's nodes, starting at the end that's nearer the root.
pub fn Tree.branch_ids(self, branch: Size) -> List<Int> {
  require branch < @branches.size

  claim never panics
  claim is_traced_path(@nodes, result)
  claim result.size == @branches[branch].size
  claim every k, at in @branches[branch] { result[k] == @nodes[at].id }

  @branches[branch].map(at => @nodes[at].id)
}

// Returns the tracing without some of its branches. Their nodes stay, as lone roots, so that every
// node keeps its index.
pub fn cut_off(tree: Tree, is_cut: [Bool]) -> Tree {
  proved require is_cut.size == tree.branches.size

  claim result.nodes.size == tree.nodes.size
  claim every branch, path in tree.branches {
    if is_cut[branch] {
      every k in 1..path.size { result.parents[path[k]] is none }
    }
  }

  claim never panics

  var nodes = copy tree.nodes, parents = copy tree.parents
  for branch, path in tree.branches {
    if not is_cut[branch] { continue }
    for k in 1..path.size {
      invariant has_only_lost_edges(tree, nodes, parents) and has_no_edge(parents, path, k)
      invariant every earlier in 0..branch {
        if is_cut[earlier] {
          has_no_edge(parents, tree.branches[earlier], tree.branches[earlier].size)
        }
      }

      (nodes[path[k]].parent, parents[path[k]]) = (none, none)
    }
  }

  // Losing edges can't make a loop.
  prove every ranks: List<i128> {
    if are_ranks(tree.parents, ranks) { are_ranks(parents, ranks) }
  }

  ranks = check_for_loops(parents) catch _ { never }
  branches = find_branches(parents, ranks)
  Tree { nodes, parents, branches }
}

spec fn has_only_lost_edges(tree: Tree, nodes: [Node], parents: [Size?]) -> Bool {
  nodes.size == tree.nodes.size and parents.size == nodes.size and every at, node in nodes {
    node.id == tree.nodes[at].id
      and identical(node.position, tree.nodes[at].position)
      and ((parents[at] is none and node.parent is none)
        or (parents[at] == tree.parents[at] and node.parent == tree.nodes[at].parent))
  }
}

// Of a path's first `count` nodes, none after its start has a parent.
spec fn has_no_edge(parents: [Size?], path: [Size], count: Int) -> Bool {
  count <= path.size and every k in 1..count { path[k] < parents.size and parents[path[k]] is none }
}

// A plane, such as a brain's midline. The normal may have any length but 0.
pub data Plane { point: Position, normal: Vec3<F64> = vec3(1.0, 0.0, 0.0) }
  where point.is_finite() and well_scaled(normal) is not none

// Returns the plane's normal as a unit vector.
fn Plane.unit_normal(self) -> Vec3<F64> {
  claim is_unit(result)
  claim if is_well_scaled(@normal) { identical(some(result), @normal.normalize()) }

  unit(well_scaled(@normal) else never)
}

inline fn reflected(position: Position, point: Position, normal: Vec3<F64>) -> Position {
  position - normal * (2.0 * (position - point).dot(normal))
}

// Returns the tree's mirror image, whose nodes have the same identifiers.
pub fn Tree.mirrored(self, plane: Plane) -> Tree fails TreeError {
  claim never panics
  claim if succeeds { have_same_ids(result.nodes, @nodes) }
  claim if succeeds { are_mirror_images(result.nodes, @nodes, plane) }
  claim if is_within(plane.point, 1e9) and every node in @nodes { is_within(node.position, 1e9) } {
    succeeds
  }

  normal = plane.unit_normal()
  prove every node in @nodes {
    if is_within(node.position, 1e9) and is_within(plane.point, 1e9) {
      reflected(node.position, plane.point, normal).is_finite()
    }
  } by {
    reflection_is_mirror_image(node.position, plane.point, normal)
  }

  nodes = @nodes.map(node => {
    position = reflected(node.position, plane.point, normal)
    if not position.is_finite() { fail TreeError.not_finite(node.id) }
    Node { ..node, position }
  })

  prove every at in 0..nodes.size {
    is_mirror_image(nodes[at].position, @nodes[at].position, plane.point, normal)
  } by {
    reflection_is_mirror_image(@nodes[at].position, plane.point, normal)
  }

  Tree { nodes, parents: @parents, branches: @branches }
}

pub spec fn have_same_ids(a: [Node], b: [Node]) -> Bool {
  a.size == b.size
    and every at in 0..a.size { a[at].id == b[at].id and a[at].parent == b[at].parent }
}

pub spec fn are_mirror_images(images: [Node], nodes: [Node], plane: Plane) -> Bool {
  images.size == nodes.size and every at in 0..nodes.size {
    is_mirror_image(images[at].position, nodes[at].position, plane.point, plane.unit_normal())
  }
}

// The place halfway between the two is on the plane, and the line between them is along its normal.
// Rounding grows with the coordinates, so this only covers those of up to a billion.
spec fn is_mirror_image(
  image: Position,
  position: Position,
  point: Position,
  normal: Vec3<F64>,
) -> Bool {
  opaque
  if is_within(position, 1e9) and is_within(point, 1e9) {
    ((image + position) * 0.5 - point).dot(normal).abs() <= 1e-3
      and is_within((image - position).cross(normal), 1e-3)
  }
}

spec fn is_within(vector: Vec3<F64>, limit: F64) -> Bool {
  vector.x.abs() <= limit and vector.y.abs() <= limit and vector.z.abs() <= limit
}

proof fn reflection_is_mirror_image(position: Position, point: Position, normal: Vec3<F64>) {
  require is_unit(normal)

  claim is_mirror_image(reflected(position, point, normal), position, point, normal)
  claim if is_within(position, 1e9) and is_within(point, 1e9) {
    reflected(position, point, normal).is_finite()
  }

  prove is_within(normal, 1.001)
}
