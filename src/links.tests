test "one page has many links" {
  link = each(
    "http://WWW.news.example/مصر/7/?b=2&a=1",
    "https://news.example/%D9%85%D8%B5%D8%B1/7?a=1&b=2#comments",
    "//news.example/مِصْر/7?utm_source=rss&a=1&fbclid=x&b=2",
  )

  expect page(link) is not none
  expect page(link) == page("https://news.example/مصر/7?a=1&b=2")
}

const arabic_link = "https://موقع.مصر/أخبار/المترو/?قسم=نقل#/خبر/7"

test "a vowel mark anywhere in a link leaves it the same page" {
  link = each(arabic_link[..], "https://موقع.مصر/")
  chars = link.char_list().map(char => "{char}")
  for at in 0..=chars.size {
    expect page("{chars[..at].join("")}\u{64e}{chars[at..].join("")}") == page(link)
  }
}

test "an escaped vowel mark leaves a link the same page" {
  word = each("أخبار", "المترو", "قسم", "نقل", "خبر")
  escaped = word.replace("ر", "رِ").replace("ق", "قُ").percent_encode()
  expect page(arabic_link.replace(word, escaped)) == page(arabic_link)
}

test "an escaped vowel mark is ignored even if the link's other escapes can't be read" {
  start = each("/خصم-50%-", "/%E3%D5", "/%", "https://موقع")
  expect page("{start}%D9%8Eك/7") == page("{start}ك/7")
}

test "different pages stay different" {
  pages = [
    "https://news.example/a",
    "https://news.example/A",
    "https://other.example/a",
    "https://news.example/?p=1",
    "https://news.example/?p=2",
    "https://news.example/#/story/1",
    "https://news.example/#/story/2",
    "https://news.example/%E3%D5",
    "https://news.example/%E3%D1",
  ]

  expect Set.of(pages.filter_map(link => page(link))).size == pages.size
}

test "a home page is no story's page" {
  expect page(each("", "/", "https://news.example", "https://news.example/?utm_medium=x")) is none
}

test "a page and its kind are the same however its host is introduced" {
  host = each("news7.example", "gate.news.com.eg", "موقع.مصر", "news.example:8080")
  rest =
    each("", "/", "?p=17", "/sports", "/cairo/", "/4417.html", "/a//7", "/go/http://a.example/7")
  link = each("", "//", "HTTP://") + each("", "www.") + host + rest
  expect page(link) == page("https://{host}{rest}")
  expect kind_of(link) == kind_of(if rest.starts_with("/") { copy rest } else { "/{rest}" })
}

test "no part of a relative link is taken for a host" {
  links = [
    "4417.html", "4418.aspx", "story.php/7", "../news/7", "v1.2/7", "/a//news/7", "/b//news/7",
  ]
  for link in links { expect page(link) == page("/{link.trim_prefix("/")}") }
  expect Set.of(links.filter_map(link => page(link))).size == links.size
}

fn kind_of(link: Str) -> Kind? { page(link).map(address => kind(address)) }

test kind_of {
  "https://news7.example/2027/01/metro" => :story
  "/?p=17"                              => :story
  "/sports/4417.html"                   => :story
  "/افتتاح-الخط-الرابع"                 => :story
  "/#/story/1"                          => :story
  "https://news7.example/sports/"       => :section
  "/ar/Breaking-News/index.php"         => :section
  "/أخبار/رياضة"                        => :section
  "/section/index/3"                    => :section
  "/category/gold-prices-today"         => :section
  "/?cat=3"                             => :section
  "https://news7.example/cairo"         => :unclear
  "/news/gold-prices"                   => :unclear
  "/Section/عاجل/65/1"                  => :unclear
  "/story.php?id=17&section=3"          => :unclear
  "/category/sports/4417"               => :unclear
}

test "the word lists are spelled as words are" {
  for word in site_furniture.union(section_markers).union(section_names) {
    expect wording.words(word) == word
  }
}
