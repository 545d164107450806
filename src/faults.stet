// Says what it takes for a pair of items to show each fault.
import ./archive { Archive, Sighting }
import ./edits
import ./feed { Item }
import ./likeness { Verdict }

pub type Fault = recycled | reissued | bumped

// Both may be in one version, since a feed can list a story twice or give two stories one id.
pub data Pair { earlier: Sighting, later: Sighting }

// Only the pair's own two snapshots have a say.
pub fn shows(archive: Archive, pair: Pair, fault: Fault) -> Bool {
  claim if is_correction(archive, pair) { not result }
  claim if is_reworded(archive, pair) and fault is :bumped { not result }
  claim if result and fault is :reissued { verdict(archive, pair) is :one_story }

  // No link lets a story with a body move its date on unreported.
  claim if fault is :bumped
      and archive.item(pair.earlier).id == archive.item(pair.later).id
      and not is_reworded(archive, pair)
      and likeness.own_body_words(archive.listing(pair.earlier), archive.listing(pair.later)).size
        >= 3
      and not archive.lists(pair.earlier.version, pair.later.revision) {
    result == archive.profile(pair.later).is_dated_after(archive.profile(pair.earlier))
  }

  (before, after) = (archive.item(pair.earlier), archive.item(pair.later))
  match fault {
    :recycled =>
      before.id == after.id and have_ids(before, after) and verdict(archive, pair) is :two_stories
    :reissued =>
      before.id != after.id and have_ids(before, after) and verdict(archive, pair) is :one_story
    :bumped => likeness.is_redated(archive.listing(pair.earlier), archive.listing(pair.later))
      and is_replaced(archive, pair)
  }
}

// The wording was edited, while the id stayed, and so did enough of the rest.
pub spec fn is_correction(archive: Archive, pair: Pair) -> Bool {
  archive.item(pair.earlier).id == archive.item(pair.later).id
    and is_reworded(archive, pair)
    and likeness.could_be_correction(archive.listing(pair.earlier), archive.listing(pair.later))
}

pub spec fn is_correction_in_place(archive: Archive, pair: Pair) -> Bool {
  is_correction(archive, pair)
    and likeness.kept_own_page(archive.listing(pair.earlier), archive.listing(pair.later))
}

pub spec fn is_reworded(archive: Archive, pair: Pair) -> Bool {
  edits.is_reworded(archive.item(pair.earlier), archive.item(pair.later))
}

pub fn verdict(archive: Archive, pair: Pair) -> Verdict {
  claim if is_correction(archive, pair) { result is not :two_stories }

  likeness.compare(archive.listing(pair.earlier), archive.listing(pair.later))
}

// Whether two items with one id are one story, whatever other story the later one looks like.
pub fn is_continued(archive: Archive, pair: Pair) -> Bool {
  claim if is_correction_in_place(archive, pair) or verdict(archive, pair) is :one_story { result }

  match verdict(archive, pair) {
    :one_story => true
    :unsure => likeness.is_at_same_page(archive.listing(pair.earlier), archive.listing(pair.later))
    :two_stories => false
  }
}

fn have_ids(a: Item, b: Item) -> Bool { not a.id.is_empty() and not b.id.is_empty() }

// Whether the later item came after the earlier one as the same story. The id is taken at its word
// here, unless the link changed too and there's no body.
fn is_replaced(archive: Archive, pair: Pair) -> Bool {
  was_there = archive.lists(pair.earlier.version, pair.later.revision)
  has_same_page = archive.profile(pair.earlier).page == archive.profile(pair.later).page
  not was_there and (has_same_page or verdict(archive, pair) is :one_story)
}
