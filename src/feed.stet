// Turns an RSS or Atom file into its items.
import html
import unicode
import html/appearance
import ./elements { Element }
import ./encoding
import ./marks
import ./wording

// What a feed says about one story. A part that it leaves out is empty, and none has any markup.
pub data Item {
  id: Text = "",
  link: Text = "",
  headline: Text = "",
  summary: Text = "",
  article: Text = "",
  date: Text = "",  // when it was published
  updated: Text = "",
}

// Items that this makes equal are the same item again. An identifier keeps its marks, since the
// aggregator takes it as it's written.
pub fn Item.without_literal_marks_outside_id(self) -> Item {
  Item {
    id: @id,
    link: marks.without_literal(@link),
    headline: marks.without_literal(@headline),
    summary: marks.without_literal(@summary),
    article: marks.without_literal(@article),
    date: marks.without_literal(@date),
    updated: marks.without_literal(@updated),
  }
}

pub proof fn vowel_marks_are_ignored(a: Item, b: Item) {
  require a.id == b.id, marks.differ_in_vowel_marks(a.link, b.link)
  require marks.differ_in_vowel_marks(a.headline, b.headline)
  require marks.differ_in_vowel_marks(a.summary, b.summary)
  require marks.differ_in_vowel_marks(a.article, b.article)
  require marks.differ_in_vowel_marks(a.date, b.date),
    marks.differ_in_vowel_marks(a.updated, b.updated)

  claim a.without_literal_marks_outside_id() == b.without_literal_marks_outside_id()

  // Each part loses its marks by itself.
  marks.any_vowel_marks_are_ignored(a.link, b.link)
  marks.any_vowel_marks_are_ignored(a.headline, b.headline)
  marks.any_vowel_marks_are_ignored(a.summary, b.summary)
  marks.any_vowel_marks_are_ignored(a.article, b.article)
  marks.any_vowel_marks_are_ignored(a.date, b.date)
  marks.any_vowel_marks_are_ignored(a.updated, b.updated)
}

pub proof fn unmarking_twice_is_once(item: Item) {
  claim item.without_literal_marks_outside_id().without_literal_marks_outside_id()
    == item.without_literal_marks_outside_id()

  marks.unmarking_twice_is_once(item.link)
  marks.unmarking_twice_is_once(item.headline)
  marks.unmarking_twice_is_once(item.summary)
  marks.unmarking_twice_is_once(item.article)
  marks.unmarking_twice_is_once(item.date)
  marks.unmarking_twice_is_once(item.updated)
}

pub table Problem | message: Str {
  bad_encoding    | "its text is damaged, or isn't UTF-8, UTF-16 or declared as Windows-1256"
  not_a_feed      | "it isn't an RSS or Atom feed"
  unclosed        | "an element is never closed, so the file may have been cut short"
  stray_item      | "an item is misplaced or misspelled, so it would be missed"
  blank_items     | "it has items, but nothing in them could be read"
}

pub fn parse(bytes: [u8]) -> List<Item> {
  // Items are never handed on unless one of them has wording that a reader could see.
  claim if succeeds and not result.is_empty() {
    any item in result {
      not wording.plain(item.headline).is_empty()
        or not wording.plain(item.summary).is_empty()
        or not wording.plain(item.article).is_empty()
    }
  }

  source = encoding.decode(bytes) else fail Problem.bad_encoding
  read_items(source) catch elements.Unclosed(_) { fail Problem.unclosed }
}

// An item that's left out would pass for one that dropped off the feed, so all that looks like an
// item has to be read.
fn read_items(source: Str) -> List<Item> {
  items = listed_items(source)
  if items.size != elements.count_outermost(source, is_item_name) { fail Problem.stray_item }
  if items.is_empty() and has_unknown_records(source) { fail Problem.stray_item }
  if not items.is_empty() and not items.any(has_wording) { fail Problem.blank_items }
  items
}

// Without any, a correction can't be told from a bump.
fn has_wording(item: Item) -> Bool {
  not wording.plain(item.headline).is_empty()
    or not wording.plain(item.summary).is_empty()
    or not wording.plain(item.article).is_empty()
}

// The elements that describe a feed, and may have others inside them.
const about_the_feed = wording.word_set("""
  title subtitle description rights copyright image textinput skiphours skipdays author contributor
  owner category
  """)

// Whether any other element has parts, as a story would.
fn has_unknown_records(source: Str) -> Bool {
  var found = elements.parse(source).flat_map(root => root.children())
  for list in ["channel", "items"] {
    found =
      found.flat_map(each => if local_name(each.name) == list { each.children() } else { [each] })
  }

  found.any(each => {
    not about_the_feed.has(local_name(each.name).lower_ascii()) and not each.children().is_empty()
  })
}

fn is_item_name(name: Str) -> Bool {
  local_name(name).equals_no_case_ascii("item") or local_name(name).equals_no_case_ascii("entry")
}

fn local_name(name: Str) -> Str { name.cut(':').1 else name }

// Returns the items that are where the feed's format puts them.
fn listed_items(source: Str) -> List<Item> {
  for root in elements.parse(source) {
    match local_name(root.name) {
      "rss" => {
        children = root.children()
        channel = children.first_where(child => child.name == "channel") else break
        return rss_items(channel)
      }
      "RDF" => return rss_items(root)
      "feed" => return atom_items(root, root.name.trim_suffix("feed"))
      else => {}
    }
  }

  fail Problem.not_a_feed
}

// An element of an item. `name` lacks any prefix that the whole feed uses, and `text` is trimmed.
data Part { name: Str, text: Text, element: Element }

// Each format has its own name for these. Feeds also borrow parts from Atom, Dublin Core and other
// vocabularies, under whatever prefix they like.
table Role | in_rss: Str       | in_atom: Str | borrowed: Str {
  headline | "title"           | "title"      | "title"
  summary  | "description"     | "summary"    | "description summary"
  article  | "content:encoded" | "content"    | "encoded content full-text"
  date     | "pubDate"         | "published"  | "date published issued"
  updated  | "atom:updated"    | "updated"    | "updated modified"
}

fn rss_items(parent: Element) -> List<Item> {
  parent.children().filter(child => child.name == "item").map(item => {
    parts = parts_of(item, "")
    link = field(parts, "link") else permalink(parts) else ""
    Item {
      id: field(parts, "guid") else item.attribute("rdf:about") else link,
      link,
      headline: visible_text(rss_text(parts, :headline)),
      summary: visible_text(rss_text(parts, :summary)),
      article: visible_text(rss_text(parts, :article)),
      date: rss_text(parts, :date),
      updated: rss_text(parts, :updated),
    }
  })
}

fn rss_text(parts: [Part], role: Role) -> Str {
  part = part_named(parts, role.in_rss) else borrowed_part(parts, role) else return ""
  part.text
}

// An RSS item needs no link if its guid is one.
fn permalink(parts: [Part]) -> Text? {
  guid = try part_named(parts, "guid")
  is_link = guid.element.attribute("ispermalink") != "false" and guid.text.starts_with("http")
  if is_link { guid.text } else { none }
}

// `prefix` is the one that this feed puts on Atom's names, if any.
fn atom_items(feed: Element, prefix: Str) -> List<Item> {
  feed.children().filter(child => child.name == "{prefix}entry").map(entry => {
    parts = parts_of(entry, prefix)
    link = atom_link(parts) else ""
    Item {
      id: field(parts, "id") else link,
      link,
      headline: atom_text(parts, :headline),
      summary: atom_text(parts, :summary),
      article: atom_text(parts, :article),
      date: atom_text(parts, :date),
      updated: atom_text(parts, :updated),
    }
  })
}

fn atom_link(parts: [Part]) -> Text? {
  link = try parts.first_where(part => {
    part.name.equals_no_case_ascii("link")
      and (part.element.attribute("rel") else "alternate") == "alternate"
  })

  link.element.attribute("href")
}

// Atom's own parts are plain text unless they say otherwise. Borrowed ones are HTML, as in RSS.
fn atom_text(parts: [Part], role: Role) -> Text {
  part = part_named(parts, role.in_atom)
    else return visible_text((borrowed_part(parts, role) else return "").text)

  kind = part.element.attribute("type") else "text"
  if kind.contains("xhtml") { return visible_text(part.element.as_html()) }
  if kind.contains("html") { visible_text(part.text) } else { single_spaced(part.text) }
}

fn parts_of(item: Element, prefix: Str) -> List<Part> {
  children = item.children()
  if children.any(child => child.name.equals_no_case_ascii(item.name)) { fail Problem.stray_item }
  children.map(element => {
    Part { name: element.name.trim_prefix(prefix), text: unicode.trim(element.text()), element }
  })
}

// A blank part counts as a missing one.
fn part_named(parts: [Part], name: Str) -> read Part? {
  parts.first_where(part => part.name.equals_no_case_ascii(name) and not part.text.is_empty())
}

// Media RSS's parts describe a picture, which many stories may share.
fn borrowed_part(parts: [Part], role: Role) -> read Part? {
  parts.first_where(part => {
    role.borrowed.words().any(name => local_name(part.name).equals_no_case_ascii(name))
      and not part.name.starts_with("media:")
      and not part.text.is_empty()
  })
}

fn field(parts: [Part], name: Str) -> Text? { (try part_named(parts, name)).text }

fn visible_text(markup: Str) -> Text {
  var text = "", is_hidden = false
  for token in html.tokenizer(markup) {
    match token {
      :start(tag) => {
        is_hidden = tag.name is "script" | "style"
        if appearance.separates_words(tag.name) { text.push(' ') }
      }
      :end(name) => {
        is_hidden = false
        if appearance.separates_words(name) { text.push(' ') }
      }
      :text(run) => if not is_hidden { text.add(run) }
      :comment(_) => {}
    }
  }

  single_spaced(text)
}

fn single_spaced(text: Str) -> Text { unicode.words(text).join(" ") }
