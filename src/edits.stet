// Says whether an item's wording was edited from one fetch to another.
import ./feed { Item }
import ./wording

// Even a mended comma is an edit, and may come with a new date.
pub fn is_edited(before: Item, after: Item) -> Bool {
  claim result == (plain_wording(before) != plain_wording(after))

  differs(before.headline, after.headline)
    or differs(before.summary, after.summary)
    or differs(before.article, after.article)
}

fn differs(a: Str, b: Str) -> Bool { a != b and wording.plain(a) != wording.plain(b) }

pub fn plain_wording(item: Item) -> (Text, Text, Text) {
  (wording.plain(item.headline), wording.plain(item.summary), wording.plain(item.article))
}

pub spec fn is_reworded(before: Item, after: Item) -> Bool {
  wording.plain(before.headline) != wording.plain(after.headline)
    or wording.plain(before.summary) != wording.plain(after.summary)
    or wording.plain(before.article) != wording.plain(after.article)
}
