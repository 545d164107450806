// Says which of an archive's items differ only in their marks. Such items are called twins.
//
// The archive has already taken out the literal marks outside each identifier. So all that can tell
// twins apart is a mark in the identifier, or an escaped one in the link.
import ./feed { Item }
import ./marks

// Two items are twins just if this makes them equal.
fn without_id_or_link_marks(item: Item) -> Item {
  Item {
    ..item,
    id: marks.without_literal_or_escaped(item.id),
    link: marks.without_literal_or_escaped(item.link),
  }
}

pub fn are_twins(a: Item, b: Item) -> Bool {
  // Comparing the headlines first is just quicker.
  a.headline == b.headline and without_id_or_link_marks(a) == without_id_or_link_marks(b)
}

// Finds an item's twin without comparing it with every other. To save memory, it leaves out the
// items that have no marks, which the archive can look up by itself.
pub type TwinIndex { latest_revisions: Map<Item, Size> = Map() }

pub fn TwinIndex.new() -> TwinIndex { TwinIndex {} }

pub fn TwinIndex.add(edit self, item: Item, revision: Size) {
  bare = without_id_or_link_marks(item)
  if bare != item { @latest_revisions[bare] = revision }
}

// Returns the revision of the latest twin that has marks, or else of the one that has none.
pub fn TwinIndex.find(self, item: Item, find_in_archive: fn(Item) -> Size?) -> Size? {
  bare = without_id_or_link_marks(item)
  @latest_revisions.get(bare) else find_in_archive(bare)
}
