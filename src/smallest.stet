// Searches for the smallest pair of snapshots that shows something.

// The two things about a snapshot that make a pair small.
pub data Extent { items: Size, fetched: Moment }

// Fewer items make a pair smaller, and among equals, less time between the fetches.
pub data PairSize { items: Int, gap: Duration }

pub PairSize is Ordered

pub fn size_of(earlier: Extent, later: Extent) -> PairSize {
  PairSize { items: earlier.items + later.items, gap: later.fetched - earlier.fetched }
}

// Returns the positions of the smallest pair that `shows` accepts, or none if it accepts none.
// `extents` have to be oldest first.
pub fn find(extents: [Extent], shows: pure fn(Size, Size) -> Bool) -> (Size, Size)? {
  require extents.is_sorted_by(extent => extent.fetched)

  claim if result is some((first, second)) {
    first < second < extents.size and shows(first, second)
  }

  claim every later in 0..extents.size {
    every earlier in 0..later {
      if shows(earlier, later) { is_no_larger(extents, result, earlier, later) }
    }
  }

  var best: (Size, Size)? = none, fewest_items = (try extents.first()).items
  for later in 0..extents.size {
    invariant if best is some((first, second)) {
      first < second < extents.size and shows(first, second)
    }

    invariant every at in 0..later { fewest_items <= extents[at].items }
    invariant every second in 0..later {
      every first in 0..second {
        if shows(first, second) { is_no_larger(extents, best, first, second) }
      }
    }

    for earlier in reverse 0..later {
      invariant if best is some((first, second)) {
        first < second < extents.size and shows(first, second)
      }

      invariant every second in 0..later {
        every first in 0..second {
          if shows(first, second) { is_no_larger(extents, best, first, second) }
        }
      }

      invariant every first in earlier..later {
        if shows(first, later) { is_no_larger(extents, best, first, later) }
      }

      if best is some((first, second)) {
        to_beat = size_of(extents[first], extents[second])

        // Going further back only widens the gap. Without this, the search is quadratic.
        at_best = Extent { items: fewest_items, fetched: extents[earlier].fetched }
        if size_of(at_best, extents[later]) >= to_beat { break }
        if size_of(extents[earlier], extents[later]) >= to_beat { continue }
      }

      if shows(earlier, later) { best = (earlier, later) }
    }

    fewest_items = min(fewest_items, extents[later].items)
  }

  best
}

// Whether `best` is a pair with fewer items than this one, or with as many and no wider a gap.
spec fn is_no_larger(extents: [Extent], best: (Size, Size)?, earlier: Int, later: Int) -> Bool {
  (first, second) = best else return false
  (a, b, c, d) = (extents[first], extents[second], extents[earlier], extents[later])
  a.items + b.items < c.items + d.items
    or (a.items + b.items == c.items + d.items and b.fetched - a.fetched <= d.fetched - c.fetched)
}
