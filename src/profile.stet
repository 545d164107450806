// Prepares an item for comparison.
import ./dates { Stamp }
import ./feed { Item }
import ./links
import ./wording

pub data Profile {
  page: Text?,
  published: Stamp?,
  updated: Stamp?,
  plain_headline: Text,
  headline: Text,     // as `wording.words` gives it
  body: Text,         // the same, for the summary and the article
  particulars: Text,  // the numbers and weekdays in both
  months: Text,
}

pub fn Profile.new(item: Item) -> Profile {
  plain_headline = wording.plain(item.headline)
  headline = wording.words(plain_headline)
  body = wording.words(wording.plain("{item.summary} {item.article}"))
  Profile {
    page: links.page(item.link),
    published: dates.parse(item.date),
    updated: dates.parse(item.updated),
    plain_headline,
    particulars: listed(headline, body, wording.particulars),
    months: listed(headline, body, wording.months),
    headline,
    body,
  }
}

// When it was published, or else when it was last updated.
pub fn Profile.date(self) -> Stamp? { @published else @updated }

// Whether its publication date or its last update has moved forward.
pub fn Profile.is_dated_after(self, earlier: Profile) -> Bool {
  dates.has_advanced(earlier.published, @published) or dates.has_advanced(earlier.updated, @updated)
}

// Lists what `find` picks out of the headline and the body, so that their order has no say.
fn listed(headline: Str, body: Str, find: fn(Str) -> List<Str>) -> Text {
  (find(headline) + find(body)).sorted().join(" ")
}
