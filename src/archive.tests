fn listing_of(ids: Str) -> Snapshot {
  Snapshot { name: ids, fetched: Moment.epoch(), items: ids.words().map(id => Item { id }) }
}

test "an item is news only the first time" {
  var archive = Archive()
  _ = archive.add(listing_of("b a"))
  _ = archive.add(listing_of("b"))
  news = archive.add(listing_of("c c b a"))
  expect news == [Sighting { version: 2, revision: 2 }]
  expect archive.item(news[0]).id == "c"
  expect archive.versions.map(version => version.size) == [2, 1, 3]
  expect archive.versions_with(0) == [0, 2]
  expect archive.seen_before(0, 2).version == 0
  expect archive.seen_before(2, 2).version == 2
}

test "the same items again, in any order, aren't a new version" {
  var archive = Archive()
  _ = archive.add(listing_of("b a"))
  expect archive.add(listing_of(each("b a", "a b"))) == []
  expect archive.versions.map(version => version.name) == ["b a"]
}

test "an empty first feed is a version" {
  var archive = Archive()
  expect archive.add(listing_of("")) == []
  expect archive.versions.size == 1
}

test "vowel marks make a new version but no news, and each version keeps its own" {
  headlines = ["مِصر", "مصر", "مصرُ", "مِصر"]
  var archive = Archive(), news = 0
  for headline in headlines {
    items = [Item { id: "1", headline }, Item { id: "2", summary: "نيلٌ" }].list()
    news += archive.add(Snapshot { name: headline, fetched: Moment.epoch(), items }).size
  }

  expect news == 2 and archive.versions_with(1) == [0, 1, 2, 3]
  for version, headline in headlines {
    expect archive.item(Sighting { version, revision: 1 }).headline == "مصر"
    expect archive.item_as_written(Sighting { version, revision: 1 }).headline == headline
  }
}
