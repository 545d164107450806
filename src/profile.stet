// Prepares an item for comparison.
import ./dates { Stamp }
import ./feed { Item }
import ./links
import ./wording

pub data Profile {
  page: Text?,
  published: Stamp?,
  updated: Stamp?,
  plain_headline: Text,
  headline: Text,  // as `wording.words` gives it
  body: Text,      // the same, for the summary and the article
}

pub fn Profile.new(item: Item) -> Profile {
  plain_headline = wording.plain(item.headline)
  Profile {
    page: links.page(item.link),
    published: dates.parse(item.date),
    updated: dates.parse(item.updated),
    plain_headline,
    headline: wording.words(plain_headline),
    body: wording.words(wording.plain("{item.summary} {item.article}")),
  }
}

// When it was published, or else when it was last updated.
pub fn Profile.date(self) -> Stamp? { @published else @updated }

// Lists the numbers and weekdays in the headline and the body.
pub fn Profile.particulars(self) -> Text {
  (wording.particulars(@headline) + wording.particulars(@body)).sorted().join(" ")
}
