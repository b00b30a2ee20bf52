test "comments, blank lines, tabs, CR LF and further columns are accepted" {
  text = "\u{feff}# by hand\r\n\r\n 7 1 0 -1.5 2e1 0.5 -1 # soma\r\n3\t0\t1\t2\t3\tNA\t7\t99\r\n"
  expect parse(text) == [
    Node { id: 7, position: vec3(0.0, -1.5, 20.0) },
    Node { id: 3, position: vec3(1.0, 2.0, 3.0), parent: 7 },
  ]
}

test "an identifier is kept exactly, even if it's too long for a float" {
  nodes = parse("720575940621039145.000 0 0 0 0 1 -1.0\n0 0 1 0 0 1 720575940621039145")
  expect nodes.map(node => node.id) == [720_575_940_621_039_145, 0]
  expect nodes[0].parent is none and nodes[1].parent == 720_575_940_621_039_145
}

test "a bad line is refused by its number" {
  bad = each(
    "2 0 0 0 0 1",
    "2 0 0 x 0 1 1",
    "2 0 0 nan 0 1 1",
    "2 0 0 1e999 0 1 1",
    "2.5 0 0 0 0 1 1",
    "-2 0 0 0 0 1 1",
    "2 0 0 0 0 1 99999999999999999999",
  )

  expect parse("# neuron\n1 0 0 0 0 1 -1\n{bad}\n") fails SwcError { line: 3 }
}
