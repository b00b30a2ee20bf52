// Finds the *circles* of a directed graph: the sets of nodes that all lead to each other, and to
// nothing else. A node with no links isn't in one.
//
// The package `graph` could find them, but its components come with no proof.

// Circles are numbered in the order of their lowest nodes.
pub data Circles {
  count: Size,
  numbers: List<Size?>,  // each node's circle, if it's in one
}

pub fn find(links: [List<Size>]) -> Circles {
  proved require are_nodes(links)

  firsts = first_members(links)
  heads = List.filled_by(links.size, node => Size(node)).filter(node => firsts[node] == node)
  Circles { count: heads.size, numbers: firsts.map(first => heads.find(try first)) }
}

// Returns, for each node, the lowest node of its circle, or none if it isn't in one.
fn first_members(links: [List<Size>]) -> List<Size?> {
  proved require are_nodes(links)

  claim result.size == links.size

  var firsts = List<Size?>.filled(links.size, none)
  for start in reverse 0..links.size {
    is_member = circle_from(links, start, firsts) else continue
    for node in 0..links.size {
      if is_member[node] { firsts[node] = start }
    }
  }

  firsts
}

// Marks the circle whose lowest node is `start`, if there is one. Those that begin higher have to
// be known already. Then nothing that's gathered can fail to lead back to the start, since it would
// have to lead to a lower node, a known circle or a node with no links.
fn circle_from(links: [List<Size>], start: Size, firsts: [Size?]) -> List<Bool>? {
  proved require are_nodes(links) and start < links.size and firsts.size == links.size

  var is_gathered = List.filled(links.size, false), pending: List<Size> = [start]
  is_gathered[start] = true
  while pending.pop() is some(node) {
    decreases pending.size + is_gathered.count(is_in => not is_in)

    if links[node].is_empty() { return none }
    for next in links[node] {
      if next < start or firsts[next] is not none { return none }
      if not is_gathered[next] {
        is_gathered[next] = true
        pending.push(next)
      }
    }
  }

  is_gathered
}

pub spec fn are_nodes(links: [List<Size>]) -> Bool {
  every targets in links {
    every next in targets { next < links.size }
  }
}
