// Items for generated tests, made of parts that others have too, so that stories split, merge and
// swap identifiers, and each rule for telling them apart gets a say.
import ./feed { Item }
import ./samples

pub type Third = Int where 0 <= it <= 2

table Word | text: Str {
  nile     | "النيل"
  metro    | "المترو"
  wheat    | "القمح"
  rain     | "أمطار"
  canal    | "القناة"
  filler   | "في"
}

pub table Page | link: Str {
  missing      | ""
  home         | "https://news.example/"
  section      | "/رياضة"
  unclear      | "/قنا"
  story        | "/خبر/1"
  other_story  | "/خبر/2"
}

type Summary = missing | short(Third) | long(Third)

// An item may have no identifier at all, or its link may serve as one.
type Id = numbered(Third) | link | blank

pub data Draft {
  id: Id,
  page: Page,
  headline: (Word, Word?, Word?),
  is_marked: Bool,  // whether the headline ends in a vowel mark
  summary: Summary,
  hour: Third?,
}

pub fn Draft.item(self) -> Item {
  words = [some(@headline.0), @headline.1, @headline.2].filter_map(word => word?.text)
  Item {
    id: match @id {
      :numbered(number) => "رقم{number}"
      :link => @page.link
      :blank => ""
    },
    link: @page.link,
    headline: words.join(" ") + if @is_marked { "\u{64e}" } else { "" },
    summary: match @summary {
      :missing => ""
      :short(number) => "one{number} two{number} three{number}"
      :long(number) => samples.story(number).summary
    },
    date: if @hour is some(hour) { "1970-01-01T0{hour}:10Z" } else { "" },
  }
}

// Each feed has two or three items.
pub type Drafts = List<(Draft, Draft, Draft?)>

pub fn feeds(drafts: Drafts) -> List<List<Item>> {
  drafts.map(feed => [some(feed.0), some(feed.1), feed.2].filter_map(draft => draft?.item()))
}

// A vowel mark or none, as it may be written in a link or an identifier.
pub table Mark | text: Str {
  missing      | ""
  fatha        | "\u{64e}"
  escaped      | "%D9%8E"
  lowercase    | "%d9%91%d9%90"
  rare         | "%E0%A3%B0"
}

// Puts a mark `at` characters into the link and the identifier, counting round and round.
pub data Marking { link: Mark, id: Mark, at: u8 }

pub fn Marking.apply(self, item: Item) -> Item {
  link = marked(item.link, @link, @at)
  Item {
    ..item,
    link,
    id: if item.id == item.link { copy link } else { marked(item.id, @id, @at) },
  }
}

fn marked(text: Str, mark: Mark, at: u8) -> Text {
  if text.is_empty() { return "" }
  start = text.first_chars(at % (text.char_count() + 1))
  "{start}{mark.text}{text[start.size..]}"
}
