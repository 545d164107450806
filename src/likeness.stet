// Decides whether two items are one story. All the rules for that are listed in `compare`.
//
// Most go by links and wording, since identifiers and dates are what's being checked.
import ./boilerplate { Boilerplate }
import ./edits
import ./feed { Item }
import ./links
import ./marks
import ./profile { Profile }
import ./site_name
import ./twins
import ./wording { Overlap }

// A fault is never built on `unsure`.
pub type Verdict = one_story | two_stories | unsure

// An item, with the boilerplate of a snapshot that it's in.
pub data Listing { item: read Item, profile: read Profile, boilerplate: read Boilerplate }

// How strongly a page or an identifier ties two items together. A `loose` tie is one that a
// section's stories could have too.
table Tie | strength: Int {
  absent  | 0
  loose   | 1
  firm    | 2
}

pub const fewest_words_to_compare = 3
pub const fewest_words_in_copy = 6
const fewest_words_in_long_body = 200
const shortest_gap_between_reports = 12h

// The rules are tried in order, and the first that applies wins. `a` is the earlier item.
pub fn compare(a: Listing, b: Listing) -> Verdict {
  // Headlines alone never make one story. It takes bodies that share six words of their own, or a
  // page or an identifier that has more to vouch for it than the headline, or the same item again.
  claim if result is :one_story {
    shared_words = wording.in_common(own_body_words(a, b), own_body_words(b, a))
    shared_words >= 6
      or have_story_page(a, b, shared_words)
      or have_story_id(a, b, shared_words)
      or is_same_item_again(a, b)
  }

  // A long article shares words with any story, so it never holds on to an unrelated headline by
  // less than half of a body.
  claim if is_long_and_unrelated(a, b) and edits.is_reworded(a.item, b.item) {
    result is :two_stories
  }

  // No correction makes two stories, and one that keeps the story's page and half of its body
  // leaves no doubt, unless it passes for another day's report.
  claim if could_be_correction(a, b) and not are_separate_reports(a, b) {
    result is not :two_stories
  }

  claim if have_story_page(a, b, 1) and kept_half_of_body(a, b) and not are_separate_reports(a, b) {
    result is :one_story
  }

  if are_separate_reports(a, b) { return :two_stories }

  // Too short a body counts as unknown, except beside a long one.
  (a_words, b_words) = (own_body_words(a, b), own_body_words(b, a))
  (headline, any_body) = (headline_overlap(a, b), wording.overlap(a_words, b_words))
  has_bodies = min(a_words.size, b_words.size) >= fewest_words_to_compare
  body = if has_bodies { any_body } else { :unknown }

  // The story may have moved, or stayed at its page, or changed only its marks or its date.
  if is_near_copy(a_words, b_words) and is_same_edition(a, b, headline) { return :one_story }
  if tie_needed(headline, body) is some(needed) and are_tied(a, b, needed) { return :one_story }
  if twins.are_twins(a.item, b.item) { return :one_story }
  if a_words.size >= fewest_words_to_compare and is_redated(a, b) { return :one_story }

  // A new headline that's made from the body may leave too little of that to compare.
  if has_kept_body(a, b) { return :unsure }

  if are_unrelated(a, b, headline, body) { return :two_stories }
  if match_only_by_length(a, b, headline, any_body) { return :two_stories }
  :unsure
}

// Whether the wording suggests one story, though it may fall far short of proving that.
pub fn resembles(a: Listing, b: Listing) -> Bool {
  body = wording.overlap(wording.key_words(a.profile.body), wording.key_words(b.profile.body))
  is_like_wording(headline_overlap(a, b), body) and compare(a, b) is not :two_stories
}

pub fn is_like_wording(headline: Overlap, body: Overlap) -> Bool {
  headline is not :little or body is :most
}

fn headline_overlap(a: Listing, b: Listing) -> Overlap {
  (a_words, b_words) = own_headlines(a, b)
  wording.overlap(a_words, b_words)
}

// Returns what each item's headline says beyond the site's name.
pub fn own_headlines(a: Listing, b: Listing) -> (Set<Str>, Set<Str>) {
  (
    site_name.words_beyond_name(a.profile.headline, a.boilerplate.name, b.boilerplate.name),
    site_name.words_beyond_name(b.profile.headline, a.boilerplate.name, b.boilerplate.name),
  )
}

// Enough was kept that all the rest may have been corrected.
pub spec fn could_be_correction(a: Listing, b: Listing) -> Bool {
  (before, after) = (a.profile, b.profile)
  (a_headline, b_headline) = own_headlines(a, b)
  kept_page = before.page == after.page
    and not is_long_and_unrelated(a, b)
    and (before.headline == after.headline
      or shares_one_in(4, a_headline, b_headline)
      or shares_one_in(4, own_body_words(a, b), own_body_words(b, a)))
  reworded_headline = before.plain_headline != after.plain_headline
    and not a_headline.is_empty()
    and not b_headline.is_empty()
    and shares_one_in(2, a_headline, b_headline)
  kept_body = before.body == after.body
    and boilerplate.words_beyond_phrases(before.body, a.boilerplate, b.boilerplate).size >= 3
  kept_page or reworded_headline or kept_body or kept_half_of_body(a, b)
}

spec fn is_long_and_unrelated(a: Listing, b: Listing) -> Bool {
  (a_headline, b_headline) = own_headlines(a, b)
  (a.profile.body.words().count() >= 200 or b.profile.body.words().count() >= 200)
    and not shares_one_in(4, a_headline, b_headline)
    and a.profile.body != b.profile.body
    and not shares_one_in(2, own_body_words(a, b), own_body_words(b, a))
}

spec fn kept_half_of_body(a: Listing, b: Listing) -> Bool {
  min(own_body_words(a, b).size, own_body_words(b, a).size) >= 3
    and shares_one_in(2, own_body_words(a, b), own_body_words(b, a))
}

// At least that share of the shorter text's words are in the other.
spec fn shares_one_in(parts: Int, a: Set<Str>, b: Set<Str>) -> Bool {
  wording.in_common(a, b) * parts >= min(a.size, b.size)
}

// Both link to one page, which isn't boilerplate or known to be a section's.
pub spec fn kept_own_page(a: Listing, b: Listing) -> Bool {
  page = a.profile.page else return false
  b.profile.page == page
    and not a.boilerplate.has_page(page)
    and not b.boilerplate.has_page(page)
    and links.kind(page) is not :section
}

// Unless that page's address is plainly a story's, they also have the same date or a word of the
// body.
spec fn have_story_page(a: Listing, b: Listing, shared_words: Int) -> Bool {
  page = a.profile.page else return false
  kept_date = a.profile.date() is some(date) and b.profile.date() == date
  kept_own_page(a, b) and (links.kind(page) is :story or kept_date or shared_words > 0)
}

// Only vowel marks tell their identifiers apart, and they have a word of the body in common, or the
// same date, or none.
spec fn have_story_id(a: Listing, b: Listing, shared_words: Int) -> Bool {
  a.item.id != b.item.id
    and marks.without_literal_or_escaped(a.item.id) == marks.without_literal_or_escaped(b.item.id)
    and (shared_words > 0 or a.profile.date() == b.profile.date())
}

// The wording is the same. So is the identifier, if there are three words of a body, or else all
// but the marks in the identifier and the link.
spec fn is_same_item_again(a: Listing, b: Listing) -> Bool {
  (before, after) = (a.item, b.item)
  kept_id_and_body = before.id == after.id and own_body_words(a, b).size >= 3
  kept_all_but_marks = marks.without_literal_or_escaped(before.id)
      == marks.without_literal_or_escaped(after.id)
    and marks.without_literal_or_escaped(before.link)
      == marks.without_literal_or_escaped(after.link)
    and before.date == after.date
    and before.updated == after.updated
  not edits.is_reworded(before, after) and (kept_id_and_body or kept_all_but_marks)
}

// The tie that it takes to make one story of two items with this much in common, if any will do.
table tie_needed(headline: Overlap, body: Overlap) -> Tie? {
  _     | :most    => Tie.loose
  :most | :partial => Tie.loose
  :most | :unknown => Tie.firm
  _     | _        => none
}

fn are_tied(a: Listing, b: Listing, needed: Tie) -> Bool {
  page_tie(a, b).strength >= needed.strength or id_tie(a, b).strength >= needed.strength
}

pub fn is_at_same_page(a: Listing, b: Listing) -> Bool {
  claim result == kept_own_page(a, b)

  page_tie(a, b) is not :absent
}

fn page_tie(a: Listing, b: Listing) -> Tie {
  page = a.profile.page else return :absent
  if b.profile.page != page { return :absent }
  if a.boilerplate.has_page(page) or b.boilerplate.has_page(page) { return :absent }
  match links.kind(page) {
    :story => :firm
    :section => :absent
    :unclear => if have_same_date(a.profile, b.profile) { :firm } else { :loose }
  }
}

// A missing date is never the same as another.
fn have_same_date(a: Profile, b: Profile) -> Bool { a.date() is not none and a.date() == b.date() }

// An identifier that only changed its marks says as much as a page that could be a section's. It's
// also firm for two undated items, which the marks would otherwise split.
fn id_tie(a: Listing, b: Listing) -> Tie {
  if a.item.id == b.item.id or not have_same_id_but_for_marks(a, b) { return :absent }
  if a.profile.date() == b.profile.date() { :firm } else { :loose }
}

fn have_same_id_but_for_marks(a: Listing, b: Listing) -> Bool {
  marks.without_literal_or_escaped(a.item.id) == marks.without_literal_or_escaped(b.item.id)
}

// Whether this little in common makes two stories. It takes less if the page has changed.
pub fn are_unrelated(a: Listing, b: Listing, headline: Overlap, body: Overlap) -> Bool {
  if has_changed_page(a, b, headline) {
    body is :little or (headline is :little and body is not :most)
  } else {
    body is :little and headline is :little
  }
}

fn has_changed_page(a: Listing, b: Listing, headline: Overlap) -> Bool {
  (some(a_page), some(b_page)) = (a.profile.page, b.profile.page) else return false

  // Links are often made from headlines, so editing one explains a change in the other.
  is_renamed = headline is :most and a.profile.plain_headline != b.profile.plain_headline
  a_page != b_page and not is_renamed
}

// Returns what an item's body says beyond boilerplate and the two headlines, which it often
// repeats.
pub fn own_body_words(listing: Listing, other: Listing) -> Set<Str> {
  claim every word in result {
    not wording.key_words(listing.profile.headline).has(word)
      and not wording.key_words(other.profile.headline).has(word)
  }

  var words =
    boilerplate.words_beyond_phrases(listing.profile.body, listing.boilerplate, other.boilerplate)
  words.remove_all(wording.key_words(listing.profile.headline))
  words.remove_all(wording.key_words(other.profile.headline))
  words
}

// Whether the same identifier and wording have a later date.
pub fn is_redated(earlier: Listing, later: Listing) -> Bool {
  earlier.item.id == later.item.id
    and later.profile.is_dated_after(earlier.profile)
    and not edits.is_edited(earlier.item, later.item)
}

// A long body may have a quarter of any story's words by chance.
fn match_only_by_length(a: Listing, b: Listing, headline: Overlap, body: Overlap) -> Bool {
  headline is :little and body is :little | :partial and (is_long(a) or is_long(b))
}

fn is_long(listing: Listing) -> Bool {
  listing.profile.body.words().count() >= fewest_words_in_long_body
}

pub fn has_kept_body(a: Listing, b: Listing) -> Bool {
  a.profile.body == b.profile.body
    and boilerplate.words_beyond_phrases(a.profile.body, a.boilerplate, b.boilerplate).size
      >= fewest_words_to_compare
}

fn is_near_copy(a: Set<Str>, b: Set<Str>) -> Bool {
  common = wording.in_common(a, b)
  common >= fewest_words_in_copy and common * 5 >= max(a.size, b.size) * 4
}

// A daily report may keep its link and nearly all of its words. Vowel marks in its identifier
// aren't enough, or they would make two stories of one that was corrected.
fn are_separate_reports(a: Listing, b: Listing) -> Bool {
  claim if result { a.item.id != b.item.id }

  a_moment = a.profile.date()?.moment() else return false
  b_moment = b.profile.date()?.moment() else return false
  (a_moment - b_moment).abs() >= shortest_gap_between_reports
    and (a.profile.particulars != b.profile.particulars or a.profile.months != b.profile.months)
    and not have_same_id_but_for_marks(a, b)
}

// Daily reports are written from a template, so they're near copies of each other. A story that has
// only moved keeps its numbers and weekdays, and all of its headline or all of its body.
fn is_same_edition(a: Listing, b: Listing, headline: Overlap) -> Bool {
  kept_headline = a.profile.headline == b.profile.headline
    and not site_name.strip(a.profile.headline, a.boilerplate.name, b.boilerplate.name).is_empty()
  kept_body = a.profile.body == b.profile.body and headline is :most | :unknown
  (kept_headline or kept_body) and a.profile.particulars == b.profile.particulars
}
