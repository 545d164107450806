// Searches for the smallest pair of snapshots that shows something.

// The two things about a snapshot that make a pair small.
pub data Extent { items: Size, fetched: Moment }

// Fewer items make a pair smaller, and among equals, less time between the fetches.
pub data PairSize { items: Int, gap: Duration }

pub PairSize is Ordered

pub fn size_of(earlier: Extent, later: Extent) -> PairSize {
  PairSize { items: earlier.items + later.items, gap: later.fetched - earlier.fetched }
}

// Returns the positions of the smallest pair that `shows` accepts, or none if it accepts none.
// `extents` have to be oldest first.
pub fn find(extents: [Extent], shows: pure fn(Size, Size) -> Bool) -> (Size, Size)? {
  var best: (Size, Size)? = none, fewest_items = (try extents.first()).items
  for later in 0..extents.size {
    for earlier in reverse 0..later {
      if best is some((first, second)) {
        to_beat = size_of(extents[first], extents[second])

        // Going further back only widens the gap. Without this, the search is quadratic.
        at_best = Extent { items: fewest_items, fetched: extents[earlier].fetched }
        if size_of(at_best, extents[later]) >= to_beat { break }
        if size_of(extents[earlier], extents[later]) >= to_beat { continue }
      }

      if shows(earlier, later) { best = (earlier, later) }
    }

    fewest_items = min(fewest_items, extents[later].items)
  }

  best
}
