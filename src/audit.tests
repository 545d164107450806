import random
import ./edits
import ./faults { Fault }
import ./jumble { Drafts, Third }
import ./links
import ./newsroom { Part, Step }
import ./publisher { Days, Debut, Hours, Publisher, Story, Style }
import ./samples { hourly, metro, story, wheat }

pub fn times_counted(audit: Audit, fault: Fault) -> Int {
  audit.casebook.cases.filter((key, _) => key.0 == fault).values().sum()
}

fn faults_counted_in(feeds: [List<Item>]) -> List<Fault> {
  Audit.of(hourly(feeds)).casebook.cases.keys().map(key => key.0)
}

test "the audit finds just what the newsroom did" (steps: List<Step>) {
  room = newsroom.run(steps)
  audit = Audit.of(hourly(room.feeds))
  expect audit.stories.count() == room.stories
  expect audit.casebook.corrections == room.corrections
  for fault in Fault.all {
    expect times_counted(audit, fault) == room.faults.count(each => each == fault)
  }
}

test "each fault is held against the item that brought it" (steps: List<Step>) {
  room = newsroom.run(steps)
  audit = Audit.of(hourly(room.feeds))
  by_revision =
    List.filled_by(audit.stories.story_of.size, revision => audit.casebook.faults_of(revision))
  expect by_revision.flat_map(found => found) == room.faults
}

test "a story may drop off, and come back" {
  expect faults_counted_in([[wheat, metro], [story(1), wheat], [], [story(1), wheat, metro]]) == []
}

test "a stale copy of the feed doesn't count a fault twice" {
  bumped = Item { ..metro, date: "1970-01-01T00:30Z" }
  expect times_counted(Audit.of(hourly([[metro], [bumped], [metro], [bumped]])), :bumped) == 1
}

test "one snapshot may list a story twice, or give two stories one id" {
  expect faults_counted_in([[Item { ..metro, id: "2" }, metro]]) == [:reissued]
  expect faults_counted_in([[Item { ..wheat, id: metro.id }, metro]]) == [:recycled]
}

test "a feed that numbers its items by position has both faults" {
  before = [Item { ..metro, id: "1" }].list()
  after = [Item { ..wheat, id: "1" }, Item { ..metro, id: "2" }].list()
  expect faults_counted_in([before, after]) == [:reissued, :recycled]
}

test "stories that are dated only by their day aren't a wrong zone" {
  var audit = Audit.of([])
  for day in 0..6 {
    midnight = Moment.epoch() + 24h * day
    items = [Item { ..story(day), date: "{midnight}" }].list()
    audit.add(Snapshot { name: "{day}", fetched: midnight + 36h, items })
  }

  expect not audit.has_faults()
}

test "each new story is set against the fetches that it arrived between" (
  days: Days,
  style: Style,
) {
  var paper = Publisher(style)
  for day in days { _ = paper.publish(day.stories(), day.hours) }
  found = Audit.of(paper.snapshots).arrivals.judged.map(each => {
    Debut { dated: each.dated, absent_at: each.absent_at, present_at: each.present_at }
  })

  expect found == paper.debuts
}

test "each impossible date is held against the item that had it" (days: Days, style: Style) {
  var paper = Publisher(style)
  for day in days { _ = paper.publish(day.stories(), day.hours) }
  audit = Audit.of(paper.snapshots)
  var found = List<Text>()
  for revision in 0..audit.stories.story_of.size {
    if audit.arrivals.has_impossible_date(revision) {
      found.push(audit.archive.revision_item(revision).date)
    }
  }

  expect found
    == paper.debuts.filter(debut => not debut.is_possible(0)).map(debut => "{debut.dated}")
}

test "right dates aren't blamed for a delay under half an hour" (days: Days, style: Style) {
  var paper = Publisher(style)
  for day in days { _ = paper.publish(day.stories(), 0) }
  audit = Audit.of(paper.snapshots)
  expect audit.drifts().is_empty()
  expect audit.has_faults() == (style is :full and paper.reissues > 0)
}

test "a steady error is found by its impossible dates" (
  stories: publisher.Stories,
  hours: Hours,
  style: Style,
) {
  var paper = Publisher(style)
  impossible = paper.publish(stories, hours)
  found = Audit.of(paper.snapshots).drifts().map(drift => (drift.hours, drift.witnesses.size))
  if impossible < 3 {
    expect found == []
  } else {
    // The true error fits every date, and so may a smaller one in the same direction.
    fitting = List
      .filled_by(hours.abs(), size => (size + 1) * hours.sign())
      .filter(shift => paper.debuts.all(debut => debut.is_possible(shift)))
    expect found == [(fitting[0], impossible)]
  }
}

test "a day's error is found, whatever the other days hold" (days: Days, style: Style) {
  var paper = Publisher(style), impossible = List<Int>()
  for day in days { impossible.push(paper.publish(day.stories(), day.hours)) }
  drifts = Audit.of(paper.snapshots).drifts()
  if impossible.any(count => count >= 3) { expect not drifts.is_empty() }
  expect drifts.sum(drift => drift.witnesses.size) <= impossible.sum()
}

test "an old headline that gets a new identifier doesn't hide a wrong zone" {
  quiet = Story { after: 59, delay: 0, wait: 0, change: :nothing, fetches: :once }
  var paper = Publisher(:bare)
  expect paper.publish([quiet, quiet, Story { ..quiet, change: :reissue }], 2) == 3
  expect Audit.of(paper.snapshots).drifts().map(drift => drift.hours) == [2]
}

test "old headlines that get new identifiers aren't a wrong zone" {
  old_items = List.filled_by(4, number => {
    Item { id: "{number}", headline: story(number).headline, date: "1970-01-01T00:1{number}Z" }
  })

  renamed = old_items.map(item => Item { ..item, id: "new{item.id}" })
  latest = Item { ..metro, date: "1970-01-01T00:50Z" }
  var snapshots = hourly([old_items, [latest].list() + old_items, [latest].list() + renamed])
  for edit snapshot in snapshots { snapshot.fetched += 20m }
  expect not Audit.of(snapshots).has_faults()
}

test "corrected headlines that get new links and identifiers aren't a wrong zone" {
  old_items = List.filled_by(3, number => {
    link = story(number).link
    Item { id: link, link, headline: story(number).headline, date: "1969-12-31T23:1{number}Z" }
  })

  corrected = old_items.map(item => {
    link = "{item.link}-live"
    Item { ..item, id: link, link, headline: "{item.headline} live" }
  })

  expect not Audit.of(hourly([old_items, corrected])).has_faults()
}

type Others = Int where 0 <= it <= 60

test "however many stories had a date, only a possible reissue is left out" (
  others: Others,
  at: u8,
) {
  headline = each("عاجل", "")
  earlier = List.filled_by(others + 1, number => {
    item = Item { ..story(number), date: "1970-01-01T00:10Z" }
    if headline.is_empty() { item } else { Item { ..item, headline } }
  })

  (known, fresh) = (copy earlier[1..], earlier[0])
  expect Audit.of(hourly([known, [fresh]])).arrivals.judged.size == 1

  original = earlier[Int(at) % earlier.size]
  retitled = Item {
    id: "new",
    link: "/new",
    headline: "{original.headline} live",
    date: original.date,
  }

  expect Audit.of(hourly([earlier, [retitled]])).arrivals.judged.is_empty()
}

// A date that's `minutes` from about noon in UTC. One with no zone looks an hour earlier.
data Dating { minutes: Near, offset: Hours? }
type Near = Int where -2 <= it <= 2

fn Dating.text(self) -> Text {
  written_in(@offset else return "1970-01-01T11:00", Moment.epoch() + 12h + 1m * @minutes + 30s)
}

fn written_in(zone: Int, moment: Moment) -> Text {
  clock = "{moment + 1h * zone}".trim_suffix("Z")
  "{clock}{if zone < 0 { "-" } else { "+" }}{zone.abs().zero_pad(2)}:00"
}

data Listed { published: Dating?, updated: Dating? }

test "a story is judged unless it's before every known date of the last snapshot with news" (
  listed: List<Listed>,
  minutes: Near,
) {
  var items = List.filled_by(listed.size, number => {
    Item {
      ..story(number),
      date: listed[number].published?.text() else "",
      updated: listed[number].updated?.text() else "",
    }
  })

  // Neither what was listed before that snapshot nor what has dropped off since has any say.
  latest = Item { ..wheat, date: Dating { minutes, offset: 0 }.text() }
  news = items + [Item { ..story(-1), date: "" }]
  audit = Audit.of(hourly([items + [metro], news, copy news[news.size - 1..], [latest]]))

  known = listed
    .flat_map(each => [each.published, each.updated])
    .filter_map(dating => if dating?.offset is none { none } else { dating?.minutes })
  is_older = not known.is_empty() and known.all(each => minutes < each)
  expect audit.arrivals.judged.size == if is_older { 0 } else { 1 }
}

test "midnight is left out, as it's written or in Cairo, and no other time is" (
  day: u16,
  zone: Hours,
) {
  for hour in 0..24 {
    for past in [0s, 1s, -1s, 1ms, 30m] {
      moment = Moment.epoch() + 24h * Int(day) + 1h * hour + past
      audit = Audit.of(hourly([[], [Item { ..metro, date: written_in(zone, moment) }]]))
      is_midnight = past == 0s and (hour is 21 | 22 or (hour + zone) % 24 == 0)
      expect audit.arrivals.judged.size == if is_midnight { 0 } else { 1 }
    }
  }
}

fn with_marks(item: Item) -> Item {
  Item { ..item, headline: item.headline.replace("ا", "اَ"), link: item.link.replace("ا", "اَ") }
}

fn counts_in(feeds: [List<Item>]) -> (Int, Int, List<Int>) {
  audit = Audit.of(hourly(feeds))
  (
    audit.stories.count(),
    audit.casebook.corrections,
    Fault.all.map(fault => times_counted(audit, fault)),
  )
}

test "vowel marks don't make two stories of an item that has little else to know it by" {
  flash = Item { link: each("", "/اخبار"), headline: "انقطاع الكهرباء" }
  expect counts_in([[flash], [with_marks(flash)]]) == (1, 0, [0, 0, 0])
}

test "vowel marks don't turn an old item that's back into a correction or a fault" {
  later = each(
    Item { ..metro, summary: "{metro.summary} صباحا" },
    Item { ..metro, date: "1969-12-31T23:00Z" },
    Item { ..wheat, id: metro.id },
  )

  expect counts_in([[metro], [later], [metro], [with_marks(metro)]])
    == counts_in([[metro], [later]])
}

test "vowel marks in an identifier make it another one" {
  item = Item { ..metro, id: "/المترو" }
  expect faults_counted_in([[item], [Item { ..item, id: "/المِترو" }]]) == [:reissued]
}

test "marks in a link that serves as the identifier don't split a story, even with no date" {
  flash = Item {
    id: "/الطقس",
    link: "/الطقس",
    headline: "شبورة",
    date: each("", "soon", metro.date[..]),
  }

  marked = with_marks(flash)
  expect counts_in([[flash], [Item { ..marked, id: marked.link }]]) == (1, 0, [0, 1, 0])
}

test "correcting one of two stories with one identifier doesn't recycle it again" {
  other = Item { ..wheat, id: metro.id }
  corrected = Item { ..metro, summary: "{metro.summary} صباحا" }
  expect counts_in([[metro], [other, metro], [other, corrected]]) == (2, 1, [1, 0, 0])

  // Here it had left the feed, and takes the identifier back.
  expect counts_in([[metro], [other], [corrected]]) == (2, 1, [2, 0, 0])
}

test "a correction at a story's own page isn't a reissue of the story that it comes to match" {
  flash = Item { ..metro, id: "2", link: "/2", summary: "سنوافيكم بالتفاصيل الكاملة بعد قليل" }
  written_up = Item { ..flash, summary: metro.summary }
  expect counts_in([[flash, metro], [written_up, metro]]) == (2, 1, [0, 0, 0])
}

test "rewriting the older of two stories with one identifier doesn't recycle it again" {
  other = Item { ..wheat, id: metro.id }
  rewritten = Item { ..metro, summary: story(1).summary }
  expect counts_in([[other, metro], [other, rewritten]]) == (2, 1, [1, 0, 0])
}

test "correcting one of two stories with one identifier until they match bumps neither" {
  other = Item { ..metro, link: wheat.link, summary: wheat.summary }
  reworded = Item { ..metro, summary: "{metro.summary} صباحا" }
  matching = Item { ..reworded, link: other.link, date: "1970-01-01T01:30Z" }
  expect counts_in([[other, metro], [other, reworded], [matching, reworded]]) == (2, 2, [1, 0, 0])
}

test "the findings are the same with marks strewn over every fetch" (steps: List<Step>, seed: u64) {
  feeds = newsroom.run(steps).feeds
  var marked = copy feeds, rng = random.new(seed)
  for edit items in marked {
    for edit item in items {
      for part in Part.all { newsroom.add_vowel_mark(edit item, part, u8(rng.below(256))) }
    }
  }

  (before, after) = (Audit.of(hourly(feeds)), Audit.of(hourly(marked)))
  expect after.stories.story_of == before.stories.story_of
  expect after.casebook == before.casebook
  expect after.odd_dates.unreadable == 0 and after.odd_dates.zoneless == 0
  expect after.arrivals.judged.map(each => (each.dated, each.absent_at, each.present_at))
    == before.arrivals.judged.map(each => (each.dated, each.absent_at, each.present_at))
}

type Correction =
  | mend_comma
  | extend_headline(moves: Bool)
  | rewrite_headline(moves: Bool)
  | headline_from_summary(moves: Bool)
  | extend_summary(moves: Bool)
  | rewrite_summary
  | write_up_flash
  | add_article

// `fresh` has words and a link that the story never had.
fn Correction.apply(self, item: Item, fresh: Item) -> Item {
  (corrected, moves) = match self {
    :mend_comma => (Item { ..item, summary: "{item.summary}،" }, false)
    :extend_headline(moves) => (Item { ..item, headline: "{item.headline} {fresh.id}" }, moves)
    :rewrite_headline(moves) => (Item { ..item, headline: fresh.headline }, moves)
    :headline_from_summary(moves) => (Item { ..item, headline: "{item.summary} {fresh.id}" }, moves)
    :extend_summary(moves) => (Item { ..item, summary: "{item.summary} {fresh.summary}" }, moves)
    :rewrite_summary => (Item { ..item, summary: fresh.summary, article: "" }, false)
    :write_up_flash =>
      (Item { ..item, headline: "{item.headline}!", summary: fresh.summary, article: "" }, true)
    :add_article => (Item { ..item, article: "{item.article} {fresh.summary}" }, false)
  }

  if moves { Item { ..corrected, link: fresh.link } } else { corrected }
}

test "no run of corrections is ever blamed" (corrections: List<Correction>) {
  var item = Item { ..metro, link: each(metro.link[..], "/economy", "") }
  var feeds: List<List<Item>> = [[item, wheat]]
  for number, correction in corrections {
    item = correction.apply(item, story(number))
    item.date = "{Moment.epoch() + 1h * number + 30m}"
    feeds.push([item, wheat])
  }

  expect counts_in(feeds) == (2, corrections.size, [0, 0, 0])
}

// Which of three stories is changed, and whether its new wording is fresh or another's.
data Rewrite { target: Third, part: Rewritten, source: Third? }
type Rewritten = headline | summary

test "no rewrite at a story's own page adds a story or a fault" (rewrites: List<Rewrite>) {
  shares_id = each(false, true)
  var items = List.filled_by(3, number => {
    Item { ..story(number), id: if shares_id { "1" } else { story(number).id } }
  })

  var feeds: List<List<Item>> = [items], edited = 0
  for number, rewrite in rewrites {
    source = if rewrite.source is some(at) { items[at] } else { story(3 + number) }
    var item = copy items[rewrite.target]
    match rewrite.part {
      :headline => item.headline = source.headline
      :summary => item.summary = source.summary
    }

    item.date = "{Moment.epoch() + 1h * number + 30m}"
    if edits.is_edited(items[rewrite.target], item) {
      items[rewrite.target] = item
      edited += 1
    }

    feeds.push(items)
  }

  expect counts_in(feeds) == (3, edited, [if shares_id { 2 } else { 0 }, 0, 0])
}

table Name | text: Str {
  missing  | ""
  one_word | "الأهرام"
  long     | "| The Nile Daily News 24 |"
  shared   | "بوابة النيل"  // Some headlines have this word too.
}

test "a site's name on every headline changes nothing that's found" (
  drafts: Drafts,
  opening: Name,
  ending: Name,
) {
  // Each snapshot has three different headlines at least, and an item that has none.
  others = [story(7), story(8), story(9), Item { ..story(10), headline: "" }].list()
  feeds = jumble.feeds(drafts).map(items => items + others)
  var named = copy feeds
  for edit items in named {
    for edit item in items {
      if item.headline != "" {
        item.headline = "{opening.text} {item.headline} {ending.text}"
      }
    }
  }

  (before, after) = (Audit.of(hourly(feeds)), Audit.of(hourly(named)))
  expect after.stories.story_of == before.stories.story_of
  expect after.casebook == before.casebook
  expect after.arrivals.judged == before.arrivals.judged
}

test "editing, adding or dropping a site's name is a correction, even at a new link" {
  (first, second) = each((" - Nile", " | Delta Post"), ("", " - Nile"), (" - Nile", ""))
  feeds: List<List<Item>> = [first, second].map(name => {
    List.filled_by(3, number => {
      Item { id: "{number}", link: "/{number}/{name}", headline: story(number).headline + name }
    })
  })

  expect counts_in(feeds) == (3, 3, [0, 0, 0])
}

test "a headline that's only the site's name is no more evidence than none" {
  others = [wheat, story(1)].map(item => Item { ..item, headline: "{item.headline} - Nile" })
  first = Item { ..metro, headline: "Nile" }
  second = each(
    Item { ..first, id: "2", summary: "" },
    Item { ..first, id: "2", link: "/2", summary: "{metro.summary} صباحا" },
  )

  expect counts_in([others + [first], others + [second]]) == (4, 0, [0, 0, 0])
}

// What differs between two reports from one template, and whether that makes them two stories.
table Difference | first: Str    | second: Str    | counts: Bool {
  nothing        | "4000"        | "4000"         | false
  digits_script  | "4000"        | "٤٠٠٠"         | false
  capitals       | "MONDAY"      | "Monday"       | false
  hamza          | "ابريل"       | "أبريل"        | false
  order          | "8 January"   | "January 8"    | false
  city           | "Cairo"       | "Aswan"        | false
  ordinal        | "الشوط الأول" | "الشوط الثاني" | false
  number         | "4000"        | "4010"         | true
  added_number   | "pounds"      | "4010 pounds"  | true
  arabic_number  | "٤٠٠٠"        | "٤٠١٠"         | true
  weekday        | "Monday"      | "Tuesday"      | true
  arabic_weekday | "الأحد"       | "الاثنين"      | true
  month          | "8 May"       | "8 June"       | true
  short_month    | "8 Jan"       | "8 Feb"        | true
  arabic_month   | "8 أبريل"     | "8 يونية"      | true
  levant_month   | "كانون الأول" | "كانون الثاني" | true
  hijri_month    | "8 رجب"       | "8 شعبان"      | true
}

// How the second report is dated, if the first is at noon UTC on 2 January.
table Gap    | date: Str                | counts: Bool {
  same       | "1970-01-02T12:00Z"      | false
  just_under | "1970-01-02T23:59:59Z"   | false
  by_clock   | "1970-01-03T01:00+02:00" | false
  no_zone    | "1970-01-09T12:00"       | false
  undated    | ""                       | false
  twelve     | "1970-01-02T19:00-05:00" | true
  earlier    | "1970-01-02T00:00Z"      | true
  far_ahead  | "9999-01-02T12:00Z"      | true
}

test "reports from a template are two stories just if their ids, days and figures differ" (
  difference: Difference,
  gap: Gap,
  page: jumble.Page,
) {
  (id, part) = (each("metro", "2"), each(Part.headline, Part.summary, Part.article))
  [first, second] = [difference.first, difference.second].map(words => {
    var item = Item { ..metro, link: page.link, date: Gap.same.date }
    if part is :headline { item.headline += " {words}" }
    if part is :summary { item.summary += " {words}" }
    if part is :article { item.article += words }
    item
  }) else panic("there are two")

  // Without dates to go by, only their links and wording have a say.
  feeds: List<List<Item>> = [[first], [Item { ..second, id, date: gap.date }]]
  undated = feeds.map(items => items.map(item => Item { ..item, date: "" }))
  if id != metro.id and difference.counts and gap.counts {
    expect counts_in(feeds) == (2, 0, [0, 0, 0])
  } else {
    expect counts_in(feeds).0 == counts_in(undated).0
  }
}

test "any two months tell reports apart" {
  names = each(
    "January February March April May June July August September October November December",
    "يناير فبراير مارس أبريل مايو يونيو يوليو أغسطس سبتمبر أكتوبر نوفمبر ديسمبر",
    "كانون-الثاني شباط آذار نيسان أيار حزيران تموز آب أيلول تشرين-الأول تشرين-الثاني كانون-الأول",
    "محرم صفر ربيع-الأول ربيع-الآخر جمادى-الأولى جمادى-الآخرة رجب شعبان رمضان شوال ذو-القعدة ذو-الحجة",
  )

  var feeds = List<List<Item>>()
  for at, name in [""].list() + names.words().list() {
    date = "{Moment.epoch() + 24h * 30 * at}"
    feeds.push([Item { ..metro, id: "{at}", headline: "{metro.headline} {name}", date }])
  }

  expect counts_in(feeds) == (13, 0, [0, 0, 0])
}

test "vowel marks in an identifier don't make a late correction another day's report" {
  item = Item { ..metro, id: "/المترو" }
  corrected = Item { ..item, summary: item.summary.replace("16", "17"), date: Gap.same.date }
  expect counts_in([[item], [Item { ..corrected, id: "/المِترو" }]]) == (1, 0, [0, 1, 0])
}

type Few = Int where 0 <= it <= 7

// What else is in the feed: nothing, a story with the same identifier, or one with the same
// wording.
type Company = alone | same_id | same_wording

test "three words of a body show each bump, whatever the link does" (
  pages: List<jumble.Page>,
  words: Few,
  company: Company,
) {
  // Filler, the headline's words and a footer don't count.
  footer = "read more on our site"
  own = story(0).summary.words().list().last_items(words).join(" ")
  item = Item { ..metro, summary: "{metro.headline} on the {own}", article: footer }
  others = [Item { ..story(1), article: footer }, Item { ..story(2), article: footer }].list()
    + match company {
      :alone => []
      :same_id => [Item { ..wheat, id: item.id }]
      :same_wording => [Item { ..item, id: "2", link: jumble.Page.story.link }]
    }

  is_updated = each(false, true)
  feeds = List.filled_by(pages.size, hour => {
    date = "{Moment.epoch() + 1h * hour}"
    dated = if is_updated { Item { ..item, updated: date } } else { Item { ..item, date } }
    others + [Item { ..dated, link: pages[hour].link }]
  })

  moves = List.filled_by(max(pages.size - 1, 0), at => (pages[at].link, pages[at + 1].link))
  bumps = times_counted(Audit.of(hourly(feeds)), :bumped)
  if words >= 3 {
    expect bumps == moves.size
  } else if company is :alone {
    expect bumps == moves.count(((from, to)) => links.page(from) == links.page(to))
  }
}
