// Finds the links and phrases that a publisher puts on many stories, such as a section's page or
// "read the full story on our site". Two items that share only those aren't one story.
import ./profile { Profile }
import ./wording

pub type Boilerplate { pages: Set<Text> = Set(), phrases: Set<Text> = Set() }

const words_in_phrase = 3

// The first two different headlines that a link or a phrase was found under.
type Uses { first: Str, second: Str? = none }

// Returns whether this use shows it to be boilerplate. Two headlines that are alike may be one
// story before and after an edit, so that takes two unrelated ones, or any three.
fn Uses.add(edit self, headline: Str) -> Bool {
  from headline

  if headline == @first or headline == @second { return false }
  if @second is not none { return true }
  @second = headline
  wording.overlap(wording.key_words(@first), wording.key_words(headline)) is :little
}

// `profiles` are the items of one snapshot.
pub fn find(profiles: [read Profile]) -> Boilerplate {
  var found = Boilerplate {}, pages = Map<Str, Uses>(), phrases = Map<Str, Uses>()
  for profile in profiles {
    headline = profile.headline[..]
    if profile.page is some(page) {
      if pages.get_or_insert(page, Uses { first: headline }).add(headline) { found.pages.add(page) }
    }

    for phrase in phrases_of(profile.body) {
      if found.phrases.has(phrase) { continue }
      if phrases.get_or_insert(phrase, Uses { first: headline }).add(headline) {
        found.phrases.add(phrase)
      }
    }
  }

  found
}

pub fn Boilerplate.has_page(self, page: Str) -> Bool { @pages.has(page) }

// Returns the key words of `body`, apart from those in a phrase that either snapshot repeats.
pub fn own_words(body: Str, here: Boilerplate, there: Boilerplate) -> Set<Str> {
  from body

  all_words = body.words().list()
  var is_own = List.filled(all_words.size, true)
  for at, phrase in phrases_of(body) {
    if here.phrases.has(phrase) or there.phrases.has(phrase) {
      is_own[at..at + words_in_phrase].fill(false)
    }
  }

  var own = Set<Str>()
  for at, word in all_words {
    if is_own[at] and not wording.is_filler(word) { own.add(word) }
  }

  own
}

// Returns the phrase that starts at each word, as long as enough words are left.
fn phrases_of(body: Str) -> List<Str> {
  var starts = List<Int>(), phrases = List<Str>(), at = 0
  for word in body.split(' ') {
    starts.push(at)
    if starts.get(starts.size - words_in_phrase) is some(start) {
      phrases.push(body[start..at + word.size])
    }

    at += word.size + 1
  }

  phrases
}
