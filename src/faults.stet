// Says what it takes for a pair of items to show each fault.
import ./archive { Archive, Sighting }
import ./dates
import ./feed { Item }
import ./likeness { Verdict }
import ./marks
import ./twins
import ./wording

pub type Fault = recycled | reissued | bumped

// Both may be in one version, since a feed can list a story twice or give two stories one id.
pub data Pair { earlier: Sighting, later: Sighting }

// Only the pair's own two snapshots have a say.
pub fn shows(archive: Archive, pair: Pair, fault: Fault) -> Bool {
  claim if is_correction(archive, pair) { not result }
  claim if is_reworded(archive, pair) and fault is :bumped { not result }
  claim if result and fault is :reissued { verdict(archive, pair) is :one_story }

  // No link lets a story with a body move its date on unreported.
  claim if fault is :bumped
      and archive.item(pair.earlier).id == archive.item(pair.later).id
      and not is_reworded(archive, pair)
      and likeness.own_body_words(archive.listing(pair.earlier), archive.listing(pair.later)).size
        >= 3
      and not archive.lists(pair.earlier.version, pair.later.revision) {
    result == has_later_date(archive, pair)
  }

  (before, after) = (archive.item(pair.earlier), archive.item(pair.later))
  match fault {
    :recycled =>
      before.id == after.id and have_ids(before, after) and verdict(archive, pair) is :two_stories
    :reissued =>
      before.id != after.id and have_ids(before, after) and verdict(archive, pair) is :one_story
    :bumped => is_redated(archive, pair) and is_replaced(archive, pair)
  }
}

// The wording was edited, while the id stayed, and so did enough of the rest.
pub spec fn is_correction(archive: Archive, pair: Pair) -> Bool {
  archive.item(pair.earlier).id == archive.item(pair.later).id
    and is_reworded(archive, pair)
    and likeness.could_be_correction(archive.listing(pair.earlier), archive.listing(pair.later))
}

pub spec fn is_correction_in_place(archive: Archive, pair: Pair) -> Bool {
  is_correction(archive, pair)
    and likeness.kept_own_page(archive.listing(pair.earlier), archive.listing(pair.later))
}

pub spec fn is_reworded(archive: Archive, pair: Pair) -> Bool {
  (before, after) = (archive.item(pair.earlier), archive.item(pair.later))
  wording.plain(before.headline) != wording.plain(after.headline)
    or wording.plain(before.summary) != wording.plain(after.summary)
    or wording.plain(before.article) != wording.plain(after.article)
}

// Two items that only vowel marks tell apart are one story, whatever they link to. So is an item
// with a body, before and after a bump.
pub fn verdict(archive: Archive, pair: Pair) -> Verdict {
  claim if is_correction(archive, pair) { result is not :two_stories }

  // Neither joins items whose ids differ in more than their marks.
  claim if marks.without_literal_or_escaped(archive.item(pair.earlier).id)
      != marks.without_literal_or_escaped(archive.item(pair.later).id) {
    result == likeness.compare(archive.listing(pair.earlier), archive.listing(pair.later))
  }

  (before, after) = (archive.listing(pair.earlier), archive.listing(pair.later))
  found = likeness.compare(before, after)
  is_one_story = found is :one_story
    or twins.are_twins(archive.item(pair.earlier), archive.item(pair.later))
    or (is_redated(archive, pair) and likeness.has_own_body(before, after))
  if is_one_story { :one_story } else { found }
}

// Whether two items with one id are one story, whatever other story the later one looks like.
pub fn is_continued(archive: Archive, pair: Pair) -> Bool {
  claim if is_correction_in_place(archive, pair) or verdict(archive, pair) is :one_story { result }

  match verdict(archive, pair) {
    :one_story => true
    :unsure => likeness.is_at_same_page(archive.listing(pair.earlier), archive.listing(pair.later))
    :two_stories => false
  }
}

// Whether the same id and wording have a later date.
fn is_redated(archive: Archive, pair: Pair) -> Bool {
  (before, after) = (archive.item(pair.earlier), archive.item(pair.later))
  before.id == after.id and has_later_date(archive, pair) and not is_edited(before, after)
}

fn has_later_date(archive: Archive, pair: Pair) -> Bool {
  (before, after) = (archive.profile(pair.earlier), archive.profile(pair.later))
  dates.has_advanced(before.published, after.published)
    or dates.has_advanced(before.updated, after.updated)
}

// Even a mended comma is an edit, and may come with a new date.
pub fn is_edited(before: Item, after: Item) -> Bool {
  claim result == (plain_wording(before) != plain_wording(after))

  differs(before.headline, after.headline)
    or differs(before.summary, after.summary)
    or differs(before.article, after.article)
}

pub fn plain_wording(item: Item) -> (Text, Text, Text) {
  (wording.plain(item.headline), wording.plain(item.summary), wording.plain(item.article))
}

fn differs(a: Str, b: Str) -> Bool { a != b and wording.plain(a) != wording.plain(b) }

fn have_ids(a: Item, b: Item) -> Bool { not a.id.is_empty() and not b.id.is_empty() }

// Whether the later item came after the earlier one as the same story. The id is taken at its word
// here, unless the link changed too and there's no body.
fn is_replaced(archive: Archive, pair: Pair) -> Bool {
  was_there = archive.lists(pair.earlier.version, pair.later.revision)
  has_same_page = archive.profile(pair.earlier).page == archive.profile(pair.later).page
  not was_there and (has_same_page or verdict(archive, pair) is :one_story)
}
