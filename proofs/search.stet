// What a scan's fields stand for.

part of search

// How many of the sheet's tokens it no longer has.
spec fn Scan.dropped(self, query: Query) -> Int {
  units_in(@chars, query.alphabet).size - @recent.size
}

// It has the sheet's last tokens, and enough of them for any match that's still to be given.
spec fn Scan.mirrors_the_end(self, query: Query) -> Bool {
  dropped = @dropped(query)
  dropped >= 0
    and as_units(@recent) == units_in(@chars, query.alphabet)[dropped..]
    and @settled <= @recent.size
    and (dropped == 0 or @settled >= query.words.size)
    and @starts.size == @recent.size
    and every at, start in @starts {
      start == cluster_of(@chars, dropped + at, query.alphabet).start
    }
}

// A match doesn't depend on units that are two or more before it.
proof fn fits_in_the_end(units: [Unit], dropped: Int, first: Int, query: Query) {
  require 0 <= dropped <= units.size, dropped == 0 or first > 0
  claim fits_at(units[dropped..], first, query) == fits_at(units, dropped + first, query)
}

// Its starts are in order, and none is past the last cluster's.
pub proof fn starts_rise(scan: Scan, query: Query) {
  require scan.is_in_step(query)
  claim every start in scan.starts {
    0 <= scan.starts[0] <= start <= scan.starts[scan.starts.size - 1] <= scan.cluster_start
  }

  dropped = scan.dropped(query)
  last = scan.starts.size - 1
  prove every at, start in scan.starts {
    0 <= scan.starts[0] <= start <= scan.starts[last] <= scan.cluster_start
  } by {
    matches.lies_inside(scan.chars, dropped, query.alphabet)
    matches.clusters_rise(scan.chars, dropped, dropped + at, query.alphabet)
    matches.clusters_rise(scan.chars, dropped + at, dropped + last, query.alphabet)
  }
}
