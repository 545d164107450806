import ./samples { hourly, metro, wheat }

const later_date = "1970-01-01T00:30Z"

// The feeds have just two different items between them.
fn faults_shown_by_pair(feeds: [List<Item>]) -> List<Fault> {
  var archive = Archive(), news = List<Sighting>()
  for snapshot in hourly(feeds) { news.append(archive.add(snapshot)) }
  Fault.all.filter(fault => shows(archive, Pair { earlier: news[0], later: news[1] }, fault))
}

fn faults_from(before: Item, after: Item) -> List<Fault> {
  faults_shown_by_pair([[before], [after]])
}

test "an id on another story is recycled" {
  expect faults_from(metro, Item { ..wheat, id: metro.id }) == [:recycled]
  expect faults_from(metro, wheat) == []
  expect faults_from(Item { ..metro, id: "" }, Item { ..wheat, id: "" }) == []
}

test "a story under another id is reissued, whatever its date" {
  expect faults_from(metro, Item { ..metro, id: "2", date: each(metro.date[..], later_date) })
    == [:reissued]
}

test "a later date on the same wording is bumped" {
  bumped = Item { ..metro, date: later_date }
  expect faults_from(metro, bumped) == [:bumped]
  expect faults_from(metro, Item { ..bumped, link: "/moved" }) == [:bumped]
  expect faults_from(metro, Item { ..bumped, headline: metro.headline.replace("ر", "رَ") })
    == [:bumped]
  expect faults_from(bumped, metro) == []
  expect faults_shown_by_pair([[bumped, metro]]) == []
}

test "the time of the last update may be bumped too" {
  before = Item { ..metro, updated: metro.date }
  after = Item { ..metro, updated: later_date }
  expect faults_from(before, after) == [:bumped]
  expect faults_from(before, Item { ..after, article: "نص كامل" }) == []
  expect faults_from(metro, after) == []
}

test "a correction may have a later date" {
  dated = Item { ..metro, date: later_date }
  corrected = each(
    Item { ..dated, headline: metro.headline.replace("أ", "ا") },
    Item { ..dated, headline: "القطارات تصل إلى الهرم", link: "/new-slug" },
    Item { ..dated, summary: "{metro.summary}." },
    Item { ..dated, summary: wheat.summary },
    Item { ..dated, article: "نص كامل" },
  )

  expect faults_from(metro, corrected) == []
}

test "a news flash may be written up, with a new headline and a link to match" {
  flash = Item {
    ..metro,
    link: "/flash",
    headline: "عاجل: {metro.headline}",
    summary: "سنوافيكم بالتفاصيل الكاملة بعد قليل",
  }

  expect faults_from(flash, Item { ..metro, date: later_date }) == []
}

test "a new headline may be made from the summary, with a link to match" {
  before = Item { ..metro, summary: "شهد وزير النقل تشغيل المرحلة الأولى" }
  after = Item { ..before, link: "/new-slug", headline: "وزير النقل يشهد تشغيل المرحلة الأولى" }
  expect faults_from(before, after) == []
}

test "a mended hamza explains a new link, as any light edit does" {
  flash = Item {
    ..metro,
    link: "/flash",
    headline: metro.headline.replace("أ", "ا"),
    summary: "سنوافيكم بالتفاصيل الكاملة بعد قليل",
  }

  expect faults_from(flash, metro) == []
  expect faults_from(Item { ..flash, headline: metro.headline }, metro) == [:recycled]
}

test "a headline that comes back at a new link has no fault" {
  gold = Item { id: "1", link: "/1", headline: "أسعار الذهب اليوم", date: metro.date }
  expect faults_from(gold, Item { ..gold, id: each("1", "2"), link: "/2", date: later_date }) == []
}
