// Why a counting sort stays inside its list, and loses no item. `bins` has the bin of each item.

// Where a bin starts, once the items are sorted.
pub spec fn count_below(bins: [Int], bin: Int) -> Int { bins.count(other => other < bin) }

pub proof fn next_bin(bins: [Int], bin: Int) {
  claim count_below(bins, bin + 1) == count_below(bins, bin) + bins.count_of(bin)
}

// Where the item at `at` goes.
pub spec fn place_of(bins: [Int], at: Int) -> Int {
  require 0 <= at < bins.size

  count_below(bins, bins[at]) + bins[..at].count_of(bins[at])
}

// An item goes before the start of the next bin.
pub proof fn has_room(bins: [Int], at: Int) {
  require 0 <= at < bins.size

  claim place_of(bins, at) < count_below(bins, bins[at] + 1)
}

pub proof fn places_differ(bins: [Int], earlier: Int, later: Int) {
  require 0 <= earlier < later < bins.size

  claim place_of(bins, earlier) != place_of(bins, later)

  has_room(bins, earlier)
  has_room(bins, later)
  prove if bins[earlier] < bins[later] {
    count_below(bins, bins[earlier] + 1) <= count_below(bins, bins[later])
  }

  prove if bins[later] < bins[earlier] {
    count_below(bins, bins[later] + 1) <= count_below(bins, bins[earlier])
  }
}
