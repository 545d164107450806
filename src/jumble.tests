// Items for generated tests, made of parts that others have too, so that stories split, merge and
// swap identifiers, and each rule for telling them apart gets a say.
import ./feed { Item }
import ./samples

pub type Third = Int where 0 <= it <= 2

table Word | text: Str {
  nile     | "النيل"
  metro    | "المترو"
  wheat    | "القمح"
  rain     | "أمطار"
  canal    | "القناة"
  filler   | "في"
}

pub table Page | link: Str {
  missing      | ""
  home         | "https://news.example/"
  section      | "/رياضة"
  unclear      | "/قنا"
  story        | "/خبر/1"
  other_story  | "/خبر/2"
}

type Summary = missing | short(Third) | long(Third)

// With no `id`, the link serves as one.
pub data Draft {
  id: Third?,
  page: Page,
  headline: (Word, Word?, Word?),
  summary: Summary,
  hour: Third?,
}

pub fn Draft.item(self) -> Item {
  Item {
    id: if @id is some(number) { "رقم{number}" } else { @page.link },
    link: @page.link,
    headline: [some(@headline.0), @headline.1, @headline.2]
      .filter_map(word => word?.text)
      .join(" "),
    summary: match @summary {
      :missing => ""
      :short(number) => "one{number} two{number} three{number}"
      :long(number) => samples.story(number).summary
    },
    date: if @hour is some(hour) { "1970-01-01T0{hour}:10Z" } else { "" },
  }
}

pub type Drafts = List<[Draft; 2]>

pub fn feeds(drafts: Drafts) -> List<List<Item>> {
  drafts.map(feed => feed.map(draft => draft.item()))
}

// A vowel mark or none, as it may be written in a link or an identifier.
pub table Mark | text: Str {
  missing      | ""
  fatha        | "\u{64e}"
  escaped      | "%D9%8E"
  lowercase    | "%d9%91%d9%90"
  rare         | "%E0%A3%B0"
}

// Puts a mark `at` characters into the link and the identifier, counting round and round.
pub data Marking { link: Mark, id: Mark, at: u8 }

pub fn Marking.apply(self, item: Item) -> Item {
  link = marked(item.link, @link, @at)
  Item {
    ..item,
    link,
    id: if item.id == item.link { copy link } else { marked(item.id, @id, @at) },
  }
}

fn marked(text: Str, mark: Mark, at: u8) -> Text {
  if text.is_empty() { return "" }
  start = text.first_chars(at % (text.char_count() + 1))
  "{start}{mark.text}{text[start.size..]}"
}
