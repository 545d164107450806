// Searches the items that share a date for one that a new story resembles. A feed may put one date
// on thousands, which would be slow to compare in pairs, so the words in common are counted first.
import ./archive { Archive, Sighting }
import ./dates { Stamp }
import ./likeness { Listing }
import ./profile { Profile }
import ./wording { Overlap }

// Up to this many items are quicker to compare one by one.
const few_items = 20

// To save memory, a crowd that isn't searched for this long is dropped. It can be made again.
const idle_limit = 24h

pub type Crowds { by_date: Map<Stamp, Crowd> = Map() }

pub fn Crowds.new() -> Crowds { Crowds {} }

// Whether `later` resembles any of `earlier`, which has to begin with all that were passed for this
// date before.
pub fn Crowds.has_like(
  edit self,
  archive: Archive,
  date: Stamp,
  earlier: [Sighting],
  later: Sighting,
) -> Bool {
  claim if result {
    any each in earlier {
      likeness.resembles(archive.listing(each), archive.listing(later))
    }
  }

  if earlier.size <= few_items {
    return earlier.any(each => likeness.resembles(archive.listing(each), archive.listing(later)))
  }

  now = archive.versions[later.version].fetched
  if not @by_date.has(date) {
    @by_date.retain((_, crowd) => now - crowd.searched < idle_limit)
  }

  edit crowd = @by_date.get_or_insert(date, Crowd { searched: now })
  crowd.searched = now
  crowd.has_like(archive, earlier, later)
}

// The five indexes are of the parts of its members' `Words`.
type Crowd {
  searched: Moment,
  offered: Size = 0,                       // how many items it has been given
  members: List<Size> = [],                // their positions, apart from repeats
  latest: Map<Profile, Sighting> = Map(),  // the last member with each profile
  headlines: Index = Index {},
  names: Index = Index {},
  bodies: Index = Index {},
  own: Index = Index {},
  masking: Index = Index {},
}

fn Crowd.has_like(edit self, archive: Archive, earlier: [Sighting], later: Sighting) -> Bool {
  claim if result {
    any each in earlier {
      likeness.resembles(archive.listing(each), archive.listing(later))
    }
  }

  for sighting in earlier[@offered..] { @add(archive, sighting) }

  listing = archive.listing(later)
  words = Words(listing)
  (headlines, bodies) = (@headlines.in_common(words.headline), @bodies.in_common(words.body))
  (named_there, named_here) = (@headlines.in_common(words.name), @names.in_common(words.headline))
  own = @own.in_common(words.own)
  (masked_there, masked_here) = (@own.in_common(words.masking), @masking.in_common(words.own))
  for at, member in @members {
    in_headline = min(@headlines.sizes[at] - named_there[at], words.headline.size - named_here[at])
    fewest_own = min(@own.sizes[at] - masked_there[at], words.own.size - masked_here[at])
    tally = Tally {
      headline: likest(headlines[at], in_headline),
      body: wording.overlap_by_count(bodies[at], min(@bodies.sizes[at], words.body.size)),
      own: likest(own[at], fewest_own, likeness.fewest_words_to_compare),
    }

    if not likeness.is_like_wording(tally.headline, tally.body) { continue }
    other = archive.listing(earlier[member])
    if may_be_one(other, listing, words, tally) and likeness.resembles(other, listing) {
      return true
    }
  }

  false
}

fn Crowd.add(edit self, archive: Archive, sighting: Sighting) {
  (position, listing) = (@offered, archive.listing(sighting))
  @offered += 1

  // A feed may give each item a new identifier at every fetch.
  is_repeat = @latest.get(listing.profile) is some(last)
    and archive.listing(last).boilerplate == listing.boilerplate
  if is_repeat { return }
  @latest[listing.profile] = sighting
  @members.push(position)

  words = Words(listing)
  @headlines.add(words.headline)
  @names.add(words.name)
  @bodies.add(words.body)
  @own.add(words.own)
  @masking.add(words.masking)
}

// An item's key words. Beside this item, those in `name` may not count in another's headline, nor
// those in `masking` as its own.
data Words {
  headline: Set<Str>,
  name: Set<Str>,
  body: Set<Str>,
  own: Set<Str>,
  masking: Set<Str>,
  has_body: Bool,  // enough of one, apart from boilerplate, to count if it's kept whole
}

fn Words.new(listing: Listing) -> Words {
  Words {
    headline: likeness.own_headlines(listing, listing).0,
    name: listing.boilerplate.name.words(),
    body: wording.key_words(listing.profile.body),
    own: likeness.own_body_words(listing, listing),
    masking: listing.boilerplate.words().union(wording.key_words(listing.profile.headline)),
    has_body: likeness.has_kept_body(listing, listing),
  }
}

// What two items' `Words` have in common. `likeness.compare` would find no more than this in their
// headlines and their own words.
data Tally { headline: Overlap, body: Overlap, own: Overlap }

// Returns the likest that two texts could be, given limits on the words that they share, and on
// those of the shorter. It takes `enough` words to compare them.
fn likest(most_shared: Int, fewest: Int, enough: Int = 1) -> Overlap {
  overlap = wording.overlap_by_count(most_shared, max(fewest, enough))
  if overlap is :little and fewest < enough { :unknown } else { overlap }
}

// A quick test, which is only false if `likeness.compare` would find two stories. `words` are
// those of `b`.
fn may_be_one(a: Listing, b: Listing, words: Words, tally: Tally) -> Bool {
  if words.has_body and a.profile.body == b.profile.body { return true }
  not likeness.are_unrelated(a, b, tally.headline, tally.own)
}

// Sets of words, numbered as they were added.
type Index { sizes: List<Int> = [], with_word: Map<Text, List<Size>> = Map() }

fn Index.add(edit self, words: Set<Str>) {
  for word in words { @with_word.get_or_insert(word, []).push(@sizes.size) }
  @sizes.push(words.size)
}

// Returns how many of the words each set has.
fn Index.in_common(self, words: Set<Str>) -> List<Int> {
  var counts = List<Int>.filled(@sizes.size, 0)
  for word in words {
    for at in @with_word.get(word) else continue { counts[at] += 1 }
  }

  counts
}
