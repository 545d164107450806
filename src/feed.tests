import tasks

const rss = """
  <?xml version="1.0" encoding="UTF-8"?>
  <rss version="2.0"><channel><title>Not an item</title>
    <item>
      <guid isPermaLink="false"> 17 </guid>
      <atom:link href="https://other.example/"/>
      <link>https://news.example/?p=17&amp;a=b</link>
      <title>افتتاح &amp;quot;المتحف&amp;quot;</title>
      <description><![CDATA[<p>One</p><p>t<b>w</b>o<script>x()</script></p>]]></description>
      <content:encoded>All  of<br>it</content:encoded>
      <pubDate>Fri, 08 Jan 2027 09:00:00 +0200</pubDate>
    </item>
  </channel></rss>
  """

fn rss_item(parts: Str) -> Item {
  listed_items("<rss><channel><item>{parts}</item></channel></rss>")[0]
}

test "an RSS item is read without its markup" {
  expected = Item {
    id: "17",
    link: "https://news.example/?p=17&a=b",
    headline: `افتتاح "المتحف"`,
    summary: "One two",
    article: "All of it",
    date: "Fri, 08 Jan 2027 09:00:00 +0200",
  }

  expect parse(each("", "\u{feff}") + rss) == [expected]
}

test "a link and a guid stand in for each other" {
  both = Item { id: "http://a.example/1", link: "http://a.example/1" }
  expect rss_item("<guid/><link>http://a.example/1</link>") == both
  expect rss_item("<guid>http://a.example/1</guid>") == both
  expect rss_item(`<guid isPermaLink="false">http://a.example/1</guid>`).link == ""
}

test "RSS 1.0 is read" {
  item = `<item rdf:about="a"><title>t</title><dc:date>2027</dc:date></item>`
  expect parse("<rdf:RDF><channel/>{item}</rdf:RDF>")
    == [Item { id: "a", headline: "t", date: "2027" }]
}

test "an Atom entry is read, with both of its dates" {
  source = """
    <feed><entry><id>a</id><link rel="self" href="s"/><link href="l"/>
      <title>1 &lt;b&gt; 2</title><summary type="html">1 &lt;b&gt; 2</summary>
      <content type="xhtml"><div><p>3</p></div></content>
      <updated>u</updated><published>p</published></entry></feed>
    """

  expect parse(source) == [
    Item {
      id: "a",
      link: "l",
      headline: "1 <b> 2",
      summary: "1 2",
      article: "3",
      date: "p",
      updated: "u",
    },
  ]
  expect parse("<a:feed><a:entry><a:title>t</a:title><a:updated>u</a:updated></a:entry></a:feed>")
    == [Item { headline: "t", updated: "u" }]
  expect parse("<a:feed><a:entry><id>1</id><title>Metro</title></a:entry></a:feed>")
    == [Item { id: "1", headline: "Metro" }]
}

fn xhtml_article(content: Str) -> Text {
  parse(
    `<feed><entry><title>t</title><content type="xhtml"><div>`
      + content
      + "</div></content></entry></feed>"
  )[0].article
}

test "XHTML's words are kept after an escaped bracket or an empty script" {
  expect xhtml_article("فيلم &lt;Dune يفوز") == "فيلم <Dune يفوز"
  expect xhtml_article(`<script src="embed.js"/><p>16 محطة</p>`) == "16 محطة"
}

type Piece = word | open_bracket | comment_start | entity | cdata | empty_tag(Tag) | wrapped(Tag)

// HTML takes what follows most of these for raw text.
type Tag = p | script | style | iframe | textarea | title

fn xml_escaped(text: Str) -> Text { text.replace("&", "&amp;").replace("<", "&lt;") }

test "XHTML reads as just what it shows" (pieces: List<Piece>) {
  var written = "", shown = List<Text>()
  for number, piece in pieces {
    word = match piece {
      :open_bracket | :cdata => "<w{number}"
      :comment_start => "<!--{number}"
      :entity => "&lt;{number}"
      else => "w{number}"
    }

    written += match piece {
      :cdata => " <![CDATA[{word}]]> "
      :empty_tag(tag) => " <{tag.name}/>{word} "
      :wrapped(tag) => " <{tag.name}>{word}</{tag.name}> "
      else => " {xml_escaped(word)} "
    }

    if piece is not :wrapped(:script | :style) { shown.push(word) }
  }

  expect xhtml_article(written) == shown.join(" ")
}

fn encoded(name: Str, headline: [u8]) -> List<u8> {
  start = "<?xml encoding='{name}'?><feed><entry><title>"
  concat([start, headline, "</title></entry></feed>"])
}

test "Windows-1256 is decoded if it's declared" {
  expect parse(encoded("Windows-1256", [0xe3, 0xd5, 0xd1]))[0].headline == "مصر"
  expect parse(encoded("Windows-1256", "مصر"))[0].headline == "مصر"
  expect parse(encoded("UTF-8", [0xe3, 0xd5, 0xd1])) fails Problem.bad_encoding
}

test "UTF-8 with a letter cut in two is refused, though it's declared as Windows-1256" {
  expect parse(encoded("Windows-1256", "حصاد القمح".bytes[..12])) fails Problem.bad_encoding
}

test "UTF-16 is decoded" {
  is_big_endian = each(false, true)
  var bytes = List<u8>()
  for unit in "\u{feff}{rss}".to_utf16() {
    if is_big_endian { bytes.put_be16(unit) } else { bytes.put_le16(unit) }
  }

  expect parse(bytes) == parse(rss)
}

test "an error page isn't an empty feed" {
  expect parse(each("", "Bad gateway", "<html>Not found</html>", "<rss/>")) fails Problem.not_a_feed
  expect parse("<rss><channel/></rss>") == []
}

test "an item that would be missed doesn't leave an empty or a shorter feed" {
  source = each(
    "<rss><channel/><item><guid>1</guid></item></rss>",
    "<rss><channel><Item><guid>1</guid></Item></channel></rss>",
    "<rss><channel><items><item><guid>1</guid></item></items></channel></rss>",
    "<rss><channel><item><guid>1</guid><item><guid>2</guid></item></item></channel></rss>",
    "<rss><channel><guid>1</guid></item></channel></rss>",
    "<rss><channel/><channel><item><guid>1</guid></item></channel></rss>",
    "<rdf:RDF><rss:item><link>/1</link></rss:item></rdf:RDF>",
    "<a:feed><entry><id>1</id></entry></a:feed>",
    "<feed><item><guid>1</guid></item></feed>",
    "{rss}{rss}",
  )

  expect parse(source) fails Problem.stray_item
}

test "stories that aren't called items don't make an empty feed" {
  story = "<story><guid>1</guid><title>Metro</title><link>/1</link></story>"
  expect parse("<rss><channel><title>News</title>{story}</channel></rss>") fails Problem.stray_item
}

test "what only mentions an item, or is part of one, isn't a stray" {
  mention = each("<!-- <item> -->", "<![CDATA[<item>]]>", "&lt;item&gt;", "<items/>")
  part = each("", "<media:item/>", "<related><item>2</item></related>")
  source = "<rss><channel>{mention}<item><title>t</title>{part}{mention}</item></channel></rss>"
  expect parse(source) == [Item { headline: "t" }]
}

test "items with no part that's known aren't a feed with nothing wrong" {
  source = each(
    "<rss><channel><item><headline>Metro</headline><url>/1</url></item></channel></rss>",
    `<rss><channel><item guid="1" title="Metro"/></channel></rss>`,
    "<a:feed><a:entry><a:key>1</a:key><a:heading>Metro</a:heading></a:entry></a:feed>",
  )

  expect parse(source) fails Problem.blank_items
  expect parse("<feed><entry/><entry><title>t</title></entry></feed>")
    == [Item {}, Item { headline: "t" }]
}

test "an item's parts are read in any capitals" {
  entry = `<ID>a</ID><Link href="l"/><Title>t</Title><Summary>s</Summary><Content>c</Content>`
  expect parse("<feed><entry>{entry}</entry></feed>")
    == [Item { id: "a", link: "l", headline: "t", summary: "s", article: "c" }]
  expect rss_item("<GUID>http://a.example/1</GUID><Title>t</Title><Atom:Updated>u</Atom:Updated>")
    == Item { id: "http://a.example/1", link: "http://a.example/1", headline: "t", updated: "u" }
}

table Format | opening: Str          | closing: Str | end: Str     | item: Str | id: Str {
  rss_2      | "<rss><channel>"      | "</channel>" | "</rss>"     | "item"    | "guid"
  rss_1      | "<rdf:RDF><channel/>" | ""           | "</rdf:RDF>" | "item"    | "guid"
  atom       | "<feed>"              | ""           | "</feed>"    | "entry"   | "id"
}

// A part that feeds borrow from Atom, Dublin Core or another vocabulary, and what it holds.
table Borrowed | tag: Str      | item: Item {
  title        | "title"       | Item { headline: "x" }
  description  | "description" | Item { summary: "x" }
  summary      | "summary"     | Item { summary: "x" }
  encoded      | "encoded"     | Item { article: "x" }
  content      | "content"     | Item { article: "x" }
  full_text    | "full-text"   | Item { article: "x" }
  date         | "date"        | Item { date: "x" }
  published    | "published"   | Item { date: "x" }
  issued       | "issued"      | Item { date: "x" }
  updated      | "updated"     | Item { updated: "x" }
  modified     | "modified"    | Item { updated: "x" }
}

fn Format.read_item(self, parts: Str) -> Item {
  listed_items("{@opening}<{@item}><{@id}>1</{@id}>{parts}</{@item}>{@closing}{@end}")[0]
}

test "a part is read under any prefix, in any format, and a blank one doesn't hide it" {
  (format, borrowed) = (each(Format.all), each(Borrowed.all))
  name = each("", "a10:", "dc:", "ns2:") + borrowed.tag
  blank = each("", "<{name}/>", "<{borrowed.tag}> </{borrowed.tag}>")
  expect format.read_item("{blank}<{name}>x</{name}>") == Item { ..borrowed.item, id: "1" }
}

test "a format's own part comes before a borrowed one" {
  (format, names) = each(
    (Format.rss_2, "title description content:encoded pubDate atom:updated"),
    (Format.atom, "title summary content published updated"),
  )

  borrowed = Borrowed.all.map(part => "<ns2:{part.tag}>x</ns2:{part.tag}>").join("")
  own = names.words().map(name => "<{name}>y</{name}>").join("")
  expect format.read_item(borrowed + own)
    == Item { id: "1", headline: "y", summary: "y", article: "y", date: "y", updated: "y" }
}

test "a picture's title, caption and credit aren't the story's wording" {
  name = "media:{each(Borrowed.all).tag}"
  expect each(Format.all).read_item("<{name}>x</{name}>") == Item { id: "1" }
}

// What an item has for a headline, a summary or an article. Only the first is wording.
table Filling | markup: Str {
  words       | "مصر"
  nothing     | ""
  picture     | "&lt;img src='/1.jpg'&gt;"
  only_marks  | " &#x200f;\u{64e} "
}

data Draft { part: Borrowed, filling: Filling, is_misnamed: Bool }

test "a file with items is read just if one of them has wording" (
  format: Format,
  drafts: List<Draft>,
) {
  var source = copy format.opening, has_wording = false
  for number, draft in drafts {
    name = if draft.is_misnamed { "headline" } else { "dc:{draft.part.tag}"[..] }
    known = "<{format.id}>{number}</{format.id}><link>/{number}</link>"
    source += "<{format.item}>{known}<{name}>{draft.filling.markup}</{name}></{format.item}>"
    is_date = draft.part is :date | :published | :issued | :updated | :modified
    if draft.filling is :words and not draft.is_misnamed and not is_date { has_wording = true }
  }

  source += "{format.closing}{format.end}"
  if has_wording or drafts.is_empty() {
    expect parse(source).size == drafts.size
  } else {
    expect parse(source) fails Problem.blank_items
  }
}

type Mistake = capitals | prefix | other_name | wrapper | nested | no_start | after_list | after_end

// Writes a feed with an item for each of `mistakes`, whose identifiers count from 0.
fn Format.write(self, mistakes: [Mistake?]) -> Text {
  var listed = "", after_list = "", after_end = ""
  for number, mistake in mistakes {
    name = match mistake {
      some(:capitals) => @item.upper_ascii()
      some(:prefix) => "x:{@item}"
      some(:other_name) => if self is :atom { "item" } else { "entry" }
      else => copy @item
    }

    rest = "<{@id}>{number}</{@id}><title>t</title></{name}>"
    item = "<{name}>{rest}"
    match mistake {
      some(:wrapper) => listed += "<list>{item}</list>"
      some(:nested) => listed += "<{name}><title>outer</title>{item}</{name}>"
      some(:no_start) => listed += rest
      some(:after_list) if self is :rss_2 => after_list += item
      some(:after_list | :after_end) => after_end += item
      else => listed += item
    }
  }

  "{@opening}{listed}{@closing}{after_list}{@end}{after_end}"
}

test "a feed is read whole, or else refused" (
  format: Format,
  items: u8,
  at: u8,
  mistake: Mistake?,
) {
  var mistakes = List<Mistake?>.filled(items % 8 + 1, none)
  mistakes[at % mistakes.size] = mistake
  source = format.write(mistakes)
  if mistake is none {
    expect parse(source).map(item => item.id) == List.filled_by(mistakes.size, each => "{each}")
  } else {
    expect parse(source) fails Problem.stray_item
  }
}

// What feeds say about themselves, which is all that an empty one has.
const about_feed = """
  <title type="xhtml"><div>News</div></title><description>All the <b>latest</b><br></description>
  <link>/</link><atom:link rel="self" href="/rss"/><lastBuildDate>now</lastBuildDate>
  <image><url>/logo.png</url><title>News</title><link>/</link></image>
  <textInput><title>Search</title><link>/search</link></textInput>
  <skipHours><hour>1</hour></skipHours><skipDays><day>Friday</day></skipDays>
  <author><name>Desk</name></author><itunes:owner><itunes:name>Desk</itunes:name></itunes:owner>
  """

test "a feed is only empty if it has no stories, whatever they're called" {
  (format, about) = (each(Format.all), each("", about_feed))
  expect parse("{format.opening}{about}{format.closing}{format.end}") == []

  name = each("story", "article", "news:post", "NewsItem", "row")
  parts = each("<guid>1</guid><title>Metro</title>", "<headline>Metro</headline><url>/1</url>")
  story = "<{name}>{parts}</{name}>"
  list = each(story[..], "<items>{story}</items>"[..])
  (inside, after) = each((list, ""), ("", list))
  expect parse(
    "{format.opening}{about}{inside}{format.closing}{after}{format.end}"
  ) fails Problem.stray_item
}

test "RSS 1.0's empty list of items is an empty feed" {
  expect parse("<rdf:RDF><channel><items><rdf:Seq/></items></channel></rdf:RDF>") == []
}

test "a feed that is cut short anywhere is refused" {
  for size in 0..rss.size - 1 { expect parse(rss.bytes[..size]) fails _ }
}

test "damaged input doesn't crash or hang the reader" (position: u16, new_byte: u8) {
  var input = copy rss.bytes
  input[Int(position) % input.size] = new_byte
  _ = tasks.isolated(
    limits: tasks.Limits { cpu: :total(1s), memory: 1 << 28 },
    () => parse(input).size catch _ { 0 },
  )
}
