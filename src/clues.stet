// Narrows the search for an item's story to the few earlier items that are worth comparing with it.
import xxh
import ./likeness { Listing }
import ./links
import ./marks

// A hash that two items are likely to share if they're one story, and unlikely to otherwise. A
// search only compares items that share one, and a collision just costs it a comparison.
pub type Clue = u64

const sampled_word_pairs = 8

// Clues from an item's page and its wording.
pub fn from_content(listing: Listing) -> List<Clue> {
  profile = listing.profile
  var found = List<Clue>()
  words = likeness.own_body_words(listing, listing).keys()
  if profile.page is some(page) and not listing.boilerplate.has_page(page) {
    match links.kind(page) {
      :story => found.push(xxh.xxh64(page))
      :section => {}
      :unclear => {
        // Thousands of bare headlines may share this page, so it goes with what could vouch for it.
        voucher = profile.date().map(date => "{date.clock}")
          else marks.without_literal_or_escaped(listing.item.id)
        found.push(xxh.xxh64("{page}|{voucher}"))
        if words.size >= likeness.fewest_words_to_compare { found.push(xxh.xxh64(page)) }
      }
    }
  }

  if words.size < likeness.fewest_words_in_copy { return found }
  found.push(xxh.xxh64("{profile.particulars}|{profile.body}"))

  // A headline alone would be a poor clue, since some publishers put one on thousands of stories.
  // So it goes with a sample of the body. Near copies have mostly the same lowest hashes (MinHash).
  seed = xxh.xxh64("{profile.particulars}|{profile.headline}")
  hashes =
    List.filled_by(words.size - 1, at => xxh.xxh64(words[at + 1], xxh.xxh64(words[at], seed)))
  found + hashes.sorted().first_items(sampled_word_pairs)
}

// Clues to a story whose id changed its vowel marks, or that was bumped to a new link under an id
// that others have had since. Thousands of stories may share one, so a search only tries the last.
pub fn from_id(listing: Listing) -> [Clue; 2] {
  [
    xxh.xxh64(marks.without_literal_or_escaped(listing.item.id)),
    xxh.xxh64("{listing.item.id}|{listing.profile.headline}|{listing.profile.body}"),
  ]
}
