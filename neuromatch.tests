test "an SWC file is checked as a tree" {
  expect read_swc("20 0 5 0 0 1 10\n10 1 0 0 0 1 -1\n").branch_ids(0) == [10, 20]
  expect read_swc("20 0 5 0 0 1 10\n") fails TreeError.missing_parent(20)
  expect read_swc("20 0 5\n") fails SwcError { line: 1 }
}
