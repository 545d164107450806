// Reads XML one level at a time. Publishers' feeds often have bare ampersands, HTML's entities or
// unbalanced HTML inside an element, so this accepts those where a strict parser would stop.
import html
import scan

// `attributes` and `content` are as they were written.
pub type Element { pub name: Str, attributes: Str, content: Str }

// The input ended inside an element, as it does after an interrupted download.
pub data Unclosed {}

type Token =
  | open(name: Str, attributes: Str)
  | self_closing(name: Str, attributes: Str)
  | close(name: Str)
  | text(Str)
  | cdata(Str)
  | ignored

const name_end = ascii_set(" \t\r\n/><")
const tag_stop = ascii_set("\"'><")

// Returns the outermost elements of `source`, in order.
pub fn parse(source: Str) -> List<Element> {
  var scanner = scan.new(source), found = List<Element>()
  while not scanner.is_at_end() {
    match next_token(edit scanner) {
      :open(name, attributes) => {
        found.push(Element { name, attributes, content: read_content(edit scanner, name) })
      }
      :self_closing(name, attributes) => found.push(Element { name, attributes, content: "" })
      :close(_) | :text(_) | :cdata(_) | :ignored => {}
    }
  }

  found
}

// Counts the elements with a wanted name, however deep they lie, but not those inside one that's
// counted. An end tag with no start counts too.
pub fn count_outermost(source: Str, is_wanted: fn(Str) -> Bool) -> Int {
  var scanner = scan.new(source), count = 0
  while not scanner.is_at_end() {
    match next_token(edit scanner) {
      :open(name, _) if is_wanted(name) => {
        _ = read_content(edit scanner, name)
        count += 1
      }
      :self_closing(name, _) | :close(name) if is_wanted(name) => count += 1
      else => {}
    }
  }

  count
}

pub fn Element.children(self) -> List<Element> { parse(@content) }

pub fn Element.attribute(self, name: Str) -> Text? {
  tags = html.tokens("<tag {@attributes}>")
  :start(tag) = try tags.first() else return none
  copy try tag.get(name)
}

// Returns the content with XML's escapes undone. Any tags inside it are kept.
pub fn Element.text(self) -> Text {
  var scanner = scan.new(@content), text = ""
  while not scanner.is_at_end() {
    start = scanner.offset()
    match next_token(edit scanner) {
      // An attribute's rules leave the "&copy=1" of a link alone.
      :text(escaped) => text.add(html.unescape_attribute(escaped))
      :cdata(literal) => text.add(literal)
      :open(_, _) | :self_closing(_, _) | :close(_) => text.add(scanner.text_since(start))
      :ignored => {}
    }
  }

  text
}

// Returns XHTML content as HTML that shows the same. HTML has no CDATA, and would take <script/>
// for the start of a script.
pub fn Element.as_html(self) -> Text {
  var scanner = scan.new(@content), markup = ""
  while not scanner.is_at_end() {
    start = scanner.offset()
    match next_token(edit scanner) {
      :cdata(literal) => markup.add(literal.replace("&", "&amp;").replace("<", "&lt;"))
      :self_closing(name, _) => markup.add("<{name}></{name}>")
      :text(_) | :open(_, _) | :close(_) => markup.add(scanner.text_since(start))
      :ignored => {}
    }
  }

  markup
}

// Consumes the rest of an element. Only tags with its own name have to be balanced.
fn read_content(edit scanner: scan.Scanner, name: Str) -> Str {
  rest = scanner.rest
  var depth = 1
  while not scanner.is_at_end() {
    size = rest.size - scanner.remaining()
    match next_token(edit scanner) {
      :open(inner, _) if inner == name => depth += 1
      :close(inner) if inner == name => depth -= 1
      else => {}
    }

    if depth == 0 { return rest[..size] }
  }

  fail Unclosed {}
}

fn next_token(edit scanner: scan.Scanner) -> Token {
  if not scanner.eat("<") { return :text(scanner.eat_until('<')) }
  if scanner.eat("![CDATA[") { return :cdata(eat_through(edit scanner, "]]>")) }
  if scanner.eat("!--") {
    _ = eat_through(edit scanner, "-->")
    return :ignored
  }

  if scanner.eat("?") or scanner.eat("!") {
    _ = eat_attributes(edit scanner)
    return :ignored
  }

  if scanner.eat("/") {
    name = scanner.eat_until_one_of(name_end)
    _ = eat_attributes(edit scanner)
    return :close(name)
  }

  if not (scanner.peek_byte() is some(byte) and byte.is_letter()) { return :text("<") }
  name = scanner.eat_until_one_of(name_end)
  attributes = eat_attributes(edit scanner)
  if attributes.strip_suffix("/") is some(before) { return :self_closing(name, before) }
  :open(name, attributes)
}

fn eat_through(edit scanner: scan.Scanner, end: Str) -> Str {
  before = scanner.eat_until_text(end)
  _ = scanner.eat(end)
  before
}

// Consumes the rest of a tag. A "<" ends it even inside quotes, so that a stray quote can't swallow
// the tags that follow.
fn eat_attributes(edit scanner: scan.Scanner) -> Str {
  start = scanner.offset()
  var quote: u8? = none
  loop {
    _ = scanner.eat_until_one_of(tag_stop)
    byte = scanner.peek_byte() else break
    if byte == '<' or (byte == '>' and quote is none) { break }
    if quote is none { quote = byte } else if quote == byte { quote = none }
    _ = scanner.next()
  }

  attributes = scanner.text_since(start)
  _ = scanner.eat(">")
  attributes
}
