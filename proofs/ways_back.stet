// Why all that circle_from gathers leads back to its start, and why no circle is missed.

part of circles

// Each node that has a first member is in that one's circle, which begins at `low` or higher.
spec fn are_first_members(firsts: [Size?], links: [List<Size>], low: Int) -> Bool {
  firsts.size == links.size and every node in 0..links.size {
    if firsts[node] is some(first) {
      low <= first <= node
        and firsts[first] == first
        and is_in_circle(links, node)
        and every other in 0..links.size {
          (firsts[other] == first) == leads_to(links, node, other)
        }
    }
  }
}

// The node leads to a lower one, to a known circle, or to a node with no links.
spec fn is_stopped(links: [List<Size>], firsts: [Size?], node: Int) -> Bool {
  firsts.size == links.size and any stop in 0..links.size {
    leads_to(links, node, stop)
      and (stop < node or firsts[stop] is not none or links[stop].size == 0)
  }
}

spec fn is_free(links: [List<Size>], firsts: [Size?], start: Int, node: Int) -> Bool {
  0 <= start <= node < firsts.size and firsts[node] is none and leads_to(links, start, node)
}

spec fn is_followed(links: [List<Size>], marks: [Bool], node: Int) -> Bool {
  0 <= node < links.size
    and links[node].size > 0
    and every next in links[node] { next < marks.size and marks[next] }
}

// The marks are on all that the start leads to, and nothing there stops it.
spec fn is_gathered_freely(
  marks: [Bool],
  links: [List<Size>],
  firsts: [Size?],
  start: Int,
) -> Bool {
  is_closed(links, marks)
    and 0 <= start < marks.size
    and marks[start]
    and every node in 0..marks.size {
      if marks[node] { is_free(links, firsts, start, node) and links[node].size > 0 }
    }
}

proof fn leads_to_itself(links: [List<Size>], node: Int) {
  require 0 <= node < links.size

  claim leads_to(links, node, node)
}

proof fn leads_on(links: [List<Size>], from: Int, via: Int, link: Int) {
  require are_nodes(links),
    leads_to(links, from, via),
    0 <= via < links.size,
    0 <= link < links[via].size

  claim leads_to(links, from, links[via][link])
}

proof fn leads_through(links: [List<Size>], from: Int, via: Int, to: Int) {
  require leads_to(links, from, via), leads_to(links, via, to)

  claim leads_to(links, from, to)
}

proof fn stays_inside(links: [List<Size>], marks: List<Bool>, from: Int, to: Int) {
  require is_closed(links, marks), 0 <= from < marks.size, marks[from], leads_to(links, from, to)

  claim 0 <= to < marks.size and marks[to]
}

proof fn leads_back(
  links: [List<Size>],
  firsts: [Size?],
  marks: List<Bool>,
  start: Int,
  node: Int,
) {
  require is_gathered_freely(marks, links, firsts, start), 0 <= node < marks.size, marks[node]
  require every other in start + 1..links.size { is_stopped(links, firsts, other) }
  decreases node

  claim leads_to(links, node, start)

  prove every stop in 0..node {
    if leads_to(links, node, stop) { leads_to(links, node, start) }
  } by {
    leads_back(links, firsts, marks, start, stop)
    leads_through(links, node, stop, start)
  }
}

proof fn circle_is_added(
  links: [List<Size>],
  known: [Size?],
  firsts: [Size?],
  marks: List<Bool>,
  start: Size,
) {
  require is_gathered_freely(marks, links, known, start), are_first_members(known, links, start + 1)
  require every node in start + 1..links.size { is_stopped(links, known, node) }
  require firsts.size == links.size
  require every node in 0..links.size {
    firsts[node] == if marks[node] { some(start) } else { known[node] }
  }

  claim are_first_members(firsts, links, start)
  claim every node in start..links.size { is_stopped(links, firsts, node) }

  prove every node in 0..links.size {
    every other in 0..links.size {
      if marks[node] { marks[other] == leads_to(links, node, other) }
    }
  } by {
    leads_back(links, known, marks, start, node)
  }
}

proof fn no_circle_is_missed(links: [List<Size>], firsts: [Size?], node: Int) {
  require are_first_members(firsts, links, 0), is_in_circle(links, node)
  require every other in 0..links.size { is_stopped(links, firsts, other) }
  decreases node

  claim firsts[node] is not none

  prove every stop in 0..links.size {
    if leads_to(links, node, stop) { is_in_circle(links, stop) }
  } by {
    circle_has_no_exit(links, node, stop)
  }

  prove every stop in 0..node {
    if leads_to(links, node, stop) { firsts[stop] is not none }
  } by {
    no_circle_is_missed(links, firsts, stop)
  }
}

proof fn circle_has_no_exit(links: [List<Size>], node: Int, other: Int) {
  require is_in_circle(links, node), 0 <= other < links.size, leads_to(links, node, other)

  claim is_in_circle(links, other)

  if links[other].size == 0 {
    stays_inside(links, range_list(0, links.size).map(at => at == other), other, node)
  }

  prove every third in 0..links.size {
    if leads_to(links, other, third) { leads_to(links, third, other) }
  } by {
    leads_through(links, node, other, third)
    leads_through(links, third, node, other)
  }
}

pub proof fn two_make_a_circle(links: [List<Size>], found: Circles, one: Int, other: Int) {
  require are_nodes(links),
    are_circles_of(found, links),
    0 <= one < links.size,
    0 <= other < links.size
  require links[one].size > 0, every next in links[one] { next == other }
  require links[other].size > 0, every next in links[other] { next == one }

  claim found.numbers[one] is some(number)
    and number < found.count
    and every node in 0..links.size {
      (found.numbers[node] == number) == (node == one or node == other)
    }

  leads_to_itself(links, one)
  leads_to_itself(links, other)
  leads_on(links, one, one, 0)
  leads_on(links, other, other, 0)
  prove every node in 0..links.size {
    if leads_to(links, one, node) { node == one or node == other }
  } by {
    stays_inside(links, range_list(0, links.size).map(at => at == one or at == other), one, node)
  }

  prove is_in_circle(links, one)
}
