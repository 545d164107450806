// Decides when two links lead to one page.
import ./wording

// Returns the same text for links that differ only in how they're written or tracked. Returns none
// for a missing link or a home page, which say nothing about the story.
//
// This doesn't use a URL parser, since feeds have links with spaces and unescaped Arabic.
pub fn page(link: Str) -> Text? {
  (address, fragment) = link.trim().cut('#')
  (location, query) = address.cut('?')
  (host, path) = split_host(location)
  parameters =
    (query else "").split('&').filter(part => names_page(part)).map(part => decoded(part))
  route = if fragment is some(text) and text.get(0) is some('/' | '!') { text } else { "" }
  within_site = decoded(path.trim_chars("/"))
  if within_site.is_empty() and parameters.is_empty() and route.is_empty() { return none }
  "{host.lower_ascii().trim_prefix("www.")}/{within_site}?{parameters.sorted().join("&")}#{route}"
}

// A relative link has an empty host.
fn split_host(location: Str) -> (Str, Str) {
  (_, some(after_scheme)) = location.cut_text("//") else return ("", location)
  (host, path) = after_scheme.cut('/')
  (host, path else "")
}

fn names_page(parameter: Str) -> Bool {
  name = parameter.cut('=').0.lower_ascii()
  not (name is "" | "fbclid" | "gclid" or name.starts_with("utm_"))
}

// Escapes that aren't UTF-8 are left as they are, so that different ones stay different.
fn decoded(part: Str) -> Text { wording.plain(part.percent_decode() else part) }
