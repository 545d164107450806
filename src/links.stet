// Decides when two links lead to one page, and whether that page is a single story's.
import ./marks
import ./wording

// Returns the same text for links that differ only in how they're written or tracked. Returns none
// for a missing link or a home page, which say nothing about the story.
//
// This doesn't use a URL parser, since feeds have links with spaces and unescaped Arabic.
pub fn page(link: Str) -> Text? {
  bare = marks.without_literal_or_escaped(link)
  (address, fragment) = bare.trim().cut('#')
  (location, query) = address.cut('?')
  (host, path) = split_host(location)
  parameters =
    (query else "").split('&').filter(part => names_page(part)).map(part => decoded(part))
  route = if fragment is some(text) and text.get(0) is some('/' | '!') { decoded(text) } else { "" }
  within_site = decoded(path.trim_chars("/"))
  if within_site.is_empty() and parameters.is_empty() and route.is_empty() { return none }
  "{host.lower_ascii().trim_prefix("www.")}/{within_site}?{parameters.sorted().join("&")}#{route}"
}

// What a page is, as far as its address shows. A word or two, such as /cairo, could be either.
pub type Kind = story | section | unclear

// Takes what `page` returned.
pub fn kind(address: Str) -> Kind {
  parts = (address.cut('/').1 else "").split_in(separators)
    .map(part => wording.words(part))
    .filter(part => not part.is_empty() and not site_furniture.has(part))
  if parts.all(part => part.words().all(word => section_names.has(word))) { return :section }
  marker = parts.find_last_where(part => section_markers.has(part)) else {
    return if names_story(parts) { :story } else { :unclear }
  }

  if marker >= parts.size - 2 and not names_story(parts[..marker]) { :section } else { :unclear }
}

const separators = ascii_set("/?&=#.")
const fewest_words_in_slug = 3

// These are spelled as `wording.words` gives them.
const site_furniture = wording.word_set("index default html htm php asp aspx ar en")

const section_markers =
  wording.word_set("section sections category categories cat tag tags قسم وسم")

const section_names = wording.word_set("""
  news latest breaking home egypt local world politics economy business sport sports culture arts
  opinion health tech technology
  اخبار عاجل مصر محافظات عالم سياسه اقتصاد رياضه حوادث ثقافه فن راي صحه
  """)

// A story's address has a number, or a slug that's made from its headline.
fn names_story(parts: [Text]) -> Bool {
  parts.any(part => {
    part.bytes.any(byte => byte.is_digit()) or part.words().count() >= fewest_words_in_slug
  })
}

// A relative link has an empty host.
fn split_host(location: Str) -> (Str, Str) {
  (first, after_first) = location.cut('/')
  rest = after_first else ""
  if (first.is_empty() or first.ends_with(":")) and rest.strip_prefix("/") is some(after_scheme) {
    (host, path) = after_scheme.cut('/')
    return (host, path else "")
  }

  if is_host(first) { (first, rest) } else { ("", location) }
}

const page_endings = wording.word_set("html htm shtml php asp aspx jsp")

// With no scheme, only its ending tells news.example from story.php or v1.2.
fn is_host(name: Str) -> Bool {
  ending = name.cut(':').0.cut_last('.').1 else return false
  not ending.is_empty()
    and not ending.bytes.any(byte => byte.is_digit())
    and not page_endings.has(ending.lower_ascii())
}

fn names_page(parameter: Str) -> Bool {
  name = parameter.cut('=').0.lower_ascii()
  not (name is "" | "fbclid" | "gclid" or name.starts_with("utm_"))
}

// Escapes that aren't UTF-8 are left as they are, so that different ones stay different.
fn decoded(part: Str) -> Text { wording.plain(part.percent_decode() else part) }
