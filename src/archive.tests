fn listing_of(ids: Str) -> Snapshot {
  Snapshot { name: ids, fetched: Moment.epoch(), items: ids.words().map(id => Item { id }) }
}

test "an item is news only the first time" {
  var archive = Archive()
  _ = archive.add(listing_of("b a"))
  _ = archive.add(listing_of("b"))
  news = archive.add(listing_of("c c b a"))
  expect news == [Sighting { version: 2, revision: 2 }]
  expect archive.item(news[0]).id == "c"
  expect archive.versions.map(version => version.size) == [2, 1, 3]
  expect archive.versions_with(0) == [0, 2]
  expect archive.seen_before(0, 2).version == 0
  expect archive.seen_before(2, 2).version == 2
}

test "the same items again, in any order, aren't a new version" {
  var archive = Archive()
  _ = archive.add(listing_of("b a"))
  expect archive.add(listing_of(each("b a", "a b"))) == []
  expect archive.versions.map(version => version.name) == ["b a"]
}

test "an empty first feed is a version" {
  var archive = Archive()
  expect archive.add(listing_of("")) == []
  expect archive.versions.size == 1
}
