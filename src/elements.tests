fn names(source: Str) -> List<Text> { parse(source).map(element => copy element.name) }
fn text_of(source: Str) -> Text { parse(source)[0].text() }

test "only the outermost elements are returned" {
  expect names(`<?xml version="1.0"?><!DOCTYPE a><!-- <x> --><a><a>1</a></a> <b/>`) == ["a", "b"]
  expect names(`<!DOCTYPE a [<!ENTITY e "v">]><a></a>`) == ["a"]
  expect parse("<a><b>1</b><c/></a>")[0].children().map(child => child.name) == ["b", "c"]
}

test "escapes are undone, except in CDATA" {
  expect text_of("<a>x &amp; &#1605; <![CDATA[&amp; </a>]]><!-- y --></a>") == "x & م &amp; </a>"
}

test "the mistakes that feeds often have are accepted" {
  expect text_of("<a>?x=1&copy=2&nbsp;</a>") == "?x=1&copy=2\u{a0}"
  expect text_of("<a>1 < 2<br>3</a>") == "1 < 2<br>3"
  expect names("<a><img alt=it's></a><b></b>") == ["a", "b"]
}

test "attributes may be quoted either way" {
  found = parse(`<a x="1>2" y='a&amp;b'/>`)
  expect found[0].attribute("x") == "1>2"
  expect found[0].attribute("y") == "a&b"
  expect found[0].attribute("z") is none
}

test "input that is cut short is refused" {
  expect names("<a><b>1</b>") fails Unclosed {}
  expect names("<a><![CDATA[</a>") fails Unclosed {}
}

test "any text can be escaped and read back" (text: Text) {
  escaped = text.replace("&", "&amp;").replace("<", "&lt;")
  expect text_of("<a>{escaped}</a>") == text
}
