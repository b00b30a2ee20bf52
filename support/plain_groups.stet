// The plain version of finding groups, for the tests. It shares no code with the real one.

// Gathers those on a neuron's shortlist, then those on theirs, until nobody is new.
fn gather(shortlists: [List<Size>], start: Size) -> List<Size> {
  var gathered = Set.of([start])
  loop {
    known = gathered.keys()
    for neuron in known { gathered.extend(shortlists[neuron]) }
    if gathered.size == known.size { return known.sorted() }
  }
}

// Returns each group's members in rising order, and the groups in the order of their first members.
pub fn groups_of(shortlists: [List<Size>]) -> List<List<Size>> {
  gathered = List.filled_by(shortlists.size, start => gather(shortlists, start))
  var groups = List<List<Size>>()
  for start, found in gathered {
    if not shortlists[start].is_empty() and found.all(other => gathered[other] == found) {
      groups.push_unique(found)
    }
  }

  groups
}
