// Finds the *circles* of a directed graph: the sets of nodes that all lead to each other, and to
// nothing else. A node with no links isn't in one.
//
// The package `graph` could find them, but its components come with no proof.

part proofs/ways_back

// Circles are numbered in the order of their lowest nodes.
pub data Circles {
  count: Size,
  numbers: List<Size?>,  // each node's circle, if it's in one
}

pub fn find(links: [List<Size>]) -> Circles {
  proved require are_nodes(links)

  claim are_circles_of(result, links)

  firsts = first_members(links)
  heads = List.filled_by(links.size, node => Size(node)).filter(node => firsts[node] == node)
  numbers: List<Size?> = firsts.map(first => heads.find(try first))

  prove every node in 0..links.size {
    if firsts[node] is some(first) { heads.has(first) }
  }

  Circles { count: heads.size, numbers }
}

// Returns, for each node, the lowest node of its circle, or none if it isn't in one.
fn first_members(links: [List<Size>]) -> List<Size?> {
  proved require are_nodes(links)

  claim are_first_members(result, links, 0)
  claim every node in 0..links.size {
    if is_in_circle(links, node) { result[node] is not none }
  }

  var firsts = List<Size?>.filled(links.size, none)
  for start in reverse 0..links.size {
    invariant are_first_members(firsts, links, start)

    // This is why all that a later start gathers has to lead back to it.
    invariant every node in start..links.size { is_stopped(links, firsts, node) }

    is_member = circle_from(links, start, firsts) else continue
    spec known = firsts
    for node in 0..links.size {
      if is_member[node] { firsts[node] = start }
    }

    proof circle_is_added(links, known, firsts, is_member, start)
  }

  prove every node in 0..links.size {
    if is_in_circle(links, node) { firsts[node] is not none }
  } by {
    no_circle_is_missed(links, firsts, node)
  }

  firsts
}

// Marks the circle whose lowest node is `start`, if there is one. Those that begin higher have to
// be known already. It gives up at a lower node, a known circle or a node with no links. If it
// meets none of those, all that it gathered leads back to the start.
fn circle_from(links: [List<Size>], start: Size, firsts: [Size?]) -> List<Bool>? {
  proved require are_nodes(links) and start < links.size and firsts.size == links.size
  proved require firsts[start] is none

  claim match result {
    some(marks) => is_gathered_freely(marks, links, firsts, start)
    none => is_stopped(links, firsts, start)
  }

  proof leads_to_itself(links, start)
  var is_gathered = List.filled(links.size, false), pending: List<Size> = [start]
  is_gathered[start] = true
  while pending.pop() is some(node) {
    decreases pending.size + is_gathered.count(is_in => not is_in)
    invariant is_gathered.size == links.size and is_gathered[start]
    invariant every other in pending { other < links.size and is_gathered[other] }
    invariant every other in 0..links.size {
      if is_gathered[other] {
        is_free(links, firsts, start, other)
          and (pending.has(other) or is_followed(links, is_gathered, other))
      }
    }

    if links[node].is_empty() { return none }
    spec work_left = pending.size + is_gathered.count(is_in => not is_in)
    for done, next in links[node] {
      invariant pending.size + is_gathered.count(is_in => not is_in) == work_left
      invariant is_gathered.size == links.size and is_gathered[start] and is_gathered[node]
      invariant every k in 0..done { is_gathered[links[node][k]] }
      invariant every other in pending { other < links.size and is_gathered[other] }
      invariant every other in 0..links.size {
        if is_gathered[other] {
          is_free(links, firsts, start, other)
            and (other == node or pending.has(other) or is_followed(links, is_gathered, other))
        }
      }

      proof leads_on(links, start, node, done)
      if next < start or firsts[next] is not none { return none }
      if not is_gathered[next] {
        is_gathered[next] = true
        pending.push(next)
      }
    }
  }

  is_gathered
}

pub spec fn are_nodes(links: [List<Size>]) -> Bool {
  every targets in links {
    every next in targets { next < links.size }
  }
}

pub spec fn are_circles_of(found: Circles, links: [List<Size>]) -> Bool {
  found.numbers.size == links.size
    and (every number in 0..found.count { found.numbers.has(some(number)) })
    and every node, circle in found.numbers {
      (circle is not none) == is_in_circle(links, node)
        and if circle is some(number) {
          number < found.count and every other in 0..links.size {
            (found.numbers[other] == number) == leads_to(links, node, other)
          }
        }
    }
}

pub spec fn is_in_circle(links: [List<Size>], node: Int) -> Bool {
  0 <= node < links.size and links[node].size > 0 and every other in 0..links.size {
    if leads_to(links, node, other) { leads_to(links, other, node) }
  }
}

// Following links from one node can't end, with nobody new, until it has gathered the other.
pub spec fn leads_to(links: [List<Size>], from: Int, to: Int) -> Bool {
  opaque
  0 <= from < links.size and 0 <= to < links.size and every marks: List<Bool> {
    if is_closed(links, marks) and marks[from] { marks[to] }
  }
}

// No link leads from a marked node to one that isn't.
pub spec fn is_closed(links: [List<Size>], marks: [Bool]) -> Bool {
  marks.size == links.size and every node in 0..links.size {
    if marks[node] {
      every next in links[node] { next < marks.size and marks[next] }
    }
  }
}
