import ./support/plain_groups

test first_members {
  []                      => []
  [[1], [0]]              => [0, 0]
  [[1], []]               => [none, none]
  [[1], [2], [3], [1]]    => [none, 1, 1, 1]
  [[1], [0, 2], [3], [2]] => [none, none, 2, 2]
  [[2], [3], [0, 1], [1]] => [none, 1, none, 1]
  [[3], [0, 2], [2], [0]] => [0, none, 2, 0]
}

fn plain_first_members(links: [List<Size>]) -> List<Size?> {
  var firsts = List<Size?>.filled(links.size, none)
  for group in plain_groups.groups_of(links) {
    for member in group { firsts[member] = group[0] }
  }

  firsts
}

test "circles are the plain version's, however the nodes are linked" (
  size: u8,
  edges: List<(u8, u8)>,
) {
  var links = List.filled(1 + size % 9, List<Size>())
  count = links.size
  for (from, to) in edges { links[from % count].push(to % count) }
  expect first_members(links) == plain_first_members(links)
}

test "circles are the plain version's in every graph of four nodes with no link to itself" {
  nodes: List<Size> = [0, 1, 2, 3]
  for bits in 0..1 << 12 {
    links = nodes.map(from => {
      nodes.filter(to => to != from and (bits >> (3 * from + to - Int(to > from))) % 2 == 1)
    })

    expect first_members(links) == plain_first_members(links)
  }
}
