// Finds the links and phrases that a publisher puts on many stories, such as a section's page or
// "read the full story on our site". Two items that share only those aren't one story.
import ./profile { Profile }
import ./site_name { SiteName }
import ./wording

pub type Boilerplate {
  pub readonly name: SiteName = SiteName([]),
  pages: Set<Text> = Set(),
  phrases: Set<Text> = Set(),
}

const words_in_phrase = 3

// The first two differently worded items that a link or a phrase was found in.
type Uses { first: read Profile, second: read Profile? = none }

// Returns whether this use shows it to be boilerplate. Two items with headlines that are alike may
// be one story before and after an edit, so that takes two unrelated ones, or any three.
fn Uses.add(edit self, profile: read Profile, name: SiteName) -> Bool {
  from profile

  if has_same_words(profile, @first) { return false }
  if @second is some(second) { return not has_same_words(profile, second) }
  @second = profile
  first_words = site_name.words_beyond_name(@first.headline, name, name)
  wording.overlap(first_words, site_name.words_beyond_name(profile.headline, name, name)) is :little
}

fn has_same_words(a: Profile, b: Profile) -> Bool { a.headline == b.headline and a.body == b.body }

// `profiles` are the items of one snapshot.
pub fn find(profiles: [read Profile]) -> Boilerplate {
  name = SiteName(profiles.map(profile => profile.headline[..]))
  var found = Boilerplate { name }, pages = Map<Str, Uses>(), phrases = Map<Str, Uses>()
  for profile in profiles {
    if profile.page is some(page) {
      if pages.get_or_insert(page, Uses { first: profile }).add(profile, name) {
        found.pages.add(page)
      }
    }

    for phrase in phrases_of(profile.body) {
      if found.phrases.has(phrase) { continue }
      if phrases.get_or_insert(phrase, Uses { first: profile }).add(profile, name) {
        found.phrases.add(phrase)
      }
    }
  }

  found
}

pub fn Boilerplate.has_page(self, page: Str) -> Bool { @pages.has(page) }

// Returns every word of the phrases.
pub fn Boilerplate.words(self) -> Set<Str> {
  var found = Set<Str>()
  for phrase in @phrases {
    for word in phrase.words() { found.add(word) }
  }

  found
}

// Returns the key words of `body`, apart from those in a phrase that either snapshot repeats.
pub fn words_beyond_phrases(body: Str, here: Boilerplate, there: Boilerplate) -> Set<Str> {
  from body

  all_words = body.words().list()
  var is_own = List.filled(all_words.size, true)
  for at, phrase in phrases_of(body) {
    if here.phrases.has(phrase) or there.phrases.has(phrase) {
      is_own[at..at + words_in_phrase].fill(false)
    }
  }

  var own = Set<Str>()
  for at, word in all_words {
    if is_own[at] and not wording.is_filler(word) { own.add(word) }
  }

  own
}

// Returns the phrase that starts at each word, as long as enough words are left.
fn phrases_of(body: Str) -> List<Str> {
  var starts = List<Int>(), phrases = List<Str>(), at = 0
  for word in body.split(' ') {
    starts.push(at)
    if starts.get(starts.size - words_in_phrase) is some(start) {
      phrases.push(body[start..at + word.size])
    }

    at += word.size + 1
  }

  phrases
}
