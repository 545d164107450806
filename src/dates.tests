import time

fn advances(from: Str, to: Str) -> Bool { has_advanced(parse(from), parse(to)) }

test "one time can be written in many ways" {
  written = each(
    "Fri, 08 Jan 2027 15:30:00 +0200",
    "Fri, 08 Jan 2027 13:30:00 GMT",
    "2027-01-08T15:30:00+02:00",
    "الجمعة، 08 يناير 2027 03:30 م +0200",
    "\u{200f}٨ يناير ٢٠٢٧ ١٥:٣٠ +0200",
  )

  expect parse(written)?.moment() == time.parse("2027-01-08T13:30:00Z")
}

test "a missing zone isn't guessed" {
  expect parse("2027-01-08 15:30:00") is some(Stamp { offset: none, .. })
  expect parse(each("", "yesterday", "2027-02-30")) is none
}

test "only a move forward is an advance" {
  expect advances("2027-01-08T09:00Z", "2027-01-08T09:01Z")
  expect advances("2027-01-08T09:00", "2027-01-08T10:00")
  expect not advances("2027-01-08T09:00Z", "2027-01-08T08:59Z")
  expect not advances("2027-01-08T09:00Z", "2027-01-08T11:00+02:00")
}

test "a zone that is added or mended is no advance" {
  expect not advances("2027-01-08T09:00+03:00", "2027-01-08T09:00+02:00")
  expect not advances("2027-01-08T09:00", "2027-01-08T11:00+02:00")
}

test "a snapshot's name gives its fetch time" {
  name = each("20270108T090000Z.xml", "2027-01-08T11:00+02:00.rss", "2027-01-08T09:00:00.000Z")
  expect fetch_time(name) == time.parse("2027-01-08T09:00:00Z")
  expect fetch_time(each("feed.xml", "20270108T090000.xml", "2027-01-08.xml")) is none
}
