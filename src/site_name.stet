// Finds the words that begin or end every headline in a snapshot, as a site's name does. They say
// nothing about which story a headline is on.
import ./wording

pub type SiteName { opening: List<Text> = [], ending: List<Text> = [] }

const fewest_headlines = 3

// `headlines` are those of one snapshot, as `wording.words` gives them.
pub fn SiteName.new(headlines: [Str]) -> SiteName {
  different = Set.of(headlines.filter(headline => not headline.is_empty()))
  if different.size < fewest_headlines { return SiteName {} }
  in_words = different.map(headline => headline.words().list())
  var opening = in_words[0][..], ending = in_words[0][..]
  for words in in_words {
    opening = opening.common_prefix(words)
    ending = ending.common_suffix(words)
  }

  SiteName { opening: opening.map(word => copy word), ending: ending.map(word => copy word) }
}

pub fn SiteName.words(self) -> Set<Str> {
  Set.of(@opening.map(word => word[..]) + @ending.map(word => word[..]))
}

// Returns the words of `headline`, apart from as much of either snapshot's name as it begins or
// ends with. A word of the name still counts anywhere else.
pub fn strip(headline: Str, here: SiteName, there: SiteName) -> List<Str> {
  from headline

  words = headline.words().list()
  var start = 0, end = words.size
  for name in [here, there] {
    start = max(start, words.common_prefix(name.opening.map(word => word[..])).size)
    end = min(end, words.size - words.common_suffix(name.ending.map(word => word[..])).size)
  }

  // In a headline that's nothing but the name, the opening and the ending may overlap.
  if start < end { copy words[start..end] } else { [] }
}

// Returns the key words among those.
pub fn words_beyond_name(headline: Str, here: SiteName, there: SiteName) -> Set<Str> {
  from headline

  Set.of(strip(headline, here, there).filter(word => not wording.is_filler(word)))
}
