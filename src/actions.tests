import ./audit { times_counted }
import ./feed { Item }
import ./jumble { Drafts, Marking, Third }
import ./newsroom { Step }
import ./publisher { Days, Publisher, Style }
import ./samples { hourly, metro, wheat }

fn actions_for(snapshots: [Snapshot]) -> Actions {
  var audit = Audit.of([]), actions = Actions("nile")
  for snapshot in snapshots {
    audit.add(snapshot)
    actions.add(audit, snapshot)
  }

  actions
}

fn lines_for(feeds: [List<Item>]) -> List<Line> { actions_for(hourly(feeds)).lines }

// Each line's item, story and action.
fn outline(feeds: [List<Item>]) -> List<Text> {
  lines_for(feeds).map(line => "{line.item} {line.story} {line.action}")
}

const corrected = Item { ..metro, summary: "{metro.summary} صباحا" }

test "an item gets one line, from the bottom up, however often it's listed" {
  marked = Item { ..metro, headline: "{metro.headline}\u{64e}" }
  expect outline([[metro, wheat, metro], [wheat], [], [wheat, marked]])
    == ["0#3 0#3 show", "0#2 0#2 show"]
}

test "a line has the vowel marks of the copy that it names" {
  links = each(["/مصر", "/مِصر"], ["/مِصر", "/مصر"], ["/مِصر", "/مصرُ"])
  lines = lines_for([links.map(link => Item { ..metro, link })])
  expect lines.map(line => (line.item[..], line.link[..])) == [("0#2", links[1][..])]
}

test "an escaped vowel mark in a link gets a line, which hides it" {
  links = ["/%D9%85%D8%B5%D8%B1", "/%D9%85%D9%8E%D8%B5%D8%B1"]
  feeds: List<List<Item>> = links.map(link => [Item { ..metro, link }].list())
  expect outline(feeds) == ["0#1 0#1 show", "1#1 0#1 hide"]

  audit = Audit.of(hourly(feeds))
  expect audit.casebook.corrections == 0 and not audit.has_faults()
}

// Which of a few items is listed, and with what marks.
type Relistings = List<(Third, Marking)>

test "items that differ only in vowel marks are one story, whatever came between" (
  drafts: [jumble.Draft; 3],
  relistings: Relistings,
) {
  // Some items are too bare to be compared with anything.
  has_headline = each(true, false)
  items = drafts.map(draft => {
    if has_headline { draft.item() } else { Item { ..draft.item(), headline: "" } }
  })

  feeds = relistings.map(((at, marking)) => [marking.apply(items[at])].list())
  var story_of = Map<Item, Text>()
  for line in lines_for(feeds) {
    hour = line.item.cut('#').0.to_int() else panic("it's named for its hour")
    original = items[relistings[hour].0]
    if story_of.get(original) is some(story) { expect line.story == story and line.action is :hide }
    story_of[original] = line.story
  }
}

test "marks make a reissue just if they change the identifier" (
  draft: jumble.Draft,
  markings: [Marking; 2],
) {
  items = markings.map(marking => marking.apply(draft.item()))
  lines = lines_for(items.map(item => [item].list()))
  expect lines[1..].all(line => line.action is :hide)
  expect lines.flat_map(line => line.faults).map(fault => fault.name)
    == if items[0].id == items[1].id { [] } else { ["reissued"] }
}

test "marks in an identifier or a link don't split a story that's corrected as they change" (
  draft: jumble.Draft,
  marking: Marking,
) {
  item = Item { ..draft.item(), id: "خبر", headline: "عاجل {draft.item().headline}" }
  later = each(
    Item { ..item, headline: "{item.headline} الآن" },
    Item { ..item, article: "نص الخبر كاملا" },
    Item { ..item, link: "/moved" },
    // Only a body can show that a new date isn't the next day's story.
    if item.summary == "" { copy item } else { Item { ..item, date: "1970-01-02T00:10Z" } },
  )

  expect lines_for([[item], [marking.apply(later)]]).count(line => line.action is :show) == 1
}

test "a link serves for a blank identifier" {
  expect lines_for([[Item { ..metro, id: "" }]])[0].id == metro.link
}

test "only a wording that the story never had is an update" {
  marked = Item { ..metro, id: "3", summary: "\u{64e} {metro.summary}" }
  with_article = Item { ..metro, id: "3", article: "نص" }
  lines = lines_for([
    [metro],
    [Item { ..corrected, id: "2" }],
    [marked],
    [Item { ..corrected, id: "3" }],
    [with_article],
  ])

  expect lines.map(line => line.action) == [:show, :update, :hide, :hide, :update]
  expect lines.all(line => line.story == "0#1")
}

test "a wording that only another story had is an update" {
  flash = Item { ..metro, id: "2", link: "/2", summary: "سنوافيكم بالتفاصيل الكاملة بعد قليل" }
  expect outline([[flash, metro], [Item { ..flash, summary: metro.summary }, metro]])
    == ["0#2 0#2 show", "0#1 0#1 show", "1#1 0#1 update"]
}

test "a story that's listed twice in one snapshot is shown once" {
  expect outline([[Item { ..corrected, id: "3" }, Item { ..metro, id: "2" }, metro]])
    == ["0#3 0#3 show", "0#2 0#3 hide", "0#1 0#3 update"]
}

test "the lines say just what the newsroom did" (steps: List<Step>) {
  room = newsroom.run(steps)
  lines = lines_for(room.feeds)
  shown = lines.filter(line => line.action is :show)
  expect shown.size == room.stories
  expect Set.of(shown.map(line => copy line.item)) == Set.of(lines.map(line => copy line.story))
  expect lines.count(line => line.action is :update) == room.corrections
  expect lines.flat_map(line => line.faults) == room.faults
  expect lines.all(
    line => (line.action is :hide) == line.faults.any(fault => fault is not :recycled)
  )
}

test "the lines agree with the report, whatever the feed does" (drafts: Drafts) {
  feeds = jumble.feeds(drafts)
  (audit, lines) = (Audit.of(hourly(feeds)), lines_for(feeds))
  expect lines.size
    == Set.of(
      feeds.flat_map(items => items.map(item => item.without_literal_marks_outside_id()))
    ).size

  by_story = lines.group_by(line => copy line.story)
  expect by_story.size == audit.stories.count()
  for story, its_lines in by_story {
    expect its_lines[0].item == story and its_lines[0].action is :show
    expect its_lines.count(line => line.action is :show) == 1
    expect its_lines.all(line => line.date == its_lines[0].date)
  }

  for fault in Fault.all {
    expect lines.count(line => line.faults.has(fault)) == times_counted(audit, fault)
  }
}

test "later snapshots only add lines, and an unchanged one adds none" (drafts: Drafts) {
  feeds = jumble.feeds(drafts)
  lines = lines_for(feeds)
  for count in 1..=feeds.size {
    earlier = lines_for(feeds[..count])
    expect earlier == lines[..earlier.size]
    expect lines_for(feeds[..count] + [feeds[count - 1].reversed()]) == earlier
  }
}

test "only the lines of snapshots after a moment are kept, whatever the items' dates" {
  (since, items) = each((-1us, "0#1 1#1"), (0s, "1#1"), (1h - 1us, "1#1"), (1h, ""))

  feeds = [[Item { ..metro, date: "2027-01-08T09:00Z" }].list(), [wheat].list()]
  text = actions_for(hourly(feeds)).text(Moment.epoch() + since)
  expect text.lines().map(line => json.decode_strict<Line>(line).item).join(" ") == items
}

test "asking after each fetch for what's new gives every line once" (drafts: Drafts) {
  snapshots = hourly(jumble.feeds(drafts))
  whole = actions_for(snapshots)
  var received = "", since: Moment? = none
  for at, snapshot in snapshots {
    received.add(actions_for(snapshots[..at + 1]).text(since))
    since = snapshot.fetched
    expect received + whole.text(since) == whole.text()
  }

  expect received == whole.text()
}

// The date of the last story in hourly snapshots, which begin at midnight on 1970-01-01.
fn last_date(feeds: [List<Item>]) -> Text { (lines_for(feeds).last() else panic("no line")).date }

test "a story has its publication date, or else its last update, or else its fetch" {
  (early, earlier, fetch) = ("1969-12-31T23:10:00Z", "1969-12-31T20:10:00Z", "1970-01-01T00:00:00Z")
  (date, updated, expected) = each(
    (earlier, early, earlier),
    ("", early, early),
    ("soon", early, early),
    ("1970-01-01T01:10:00.9+02:00", "", early),
    ("0001-01-01T00:00:00Z", "", "0001-01-01T00:00:00Z"),
    ("", "", fetch),
    ("soon", "later", fetch),
    ("1969-12-31T20:10:00", early, fetch),
    ("1970-01-01T00:00:01Z", early, fetch),
    ("", "9999-12-31T23:59:59-14:00", fetch),
  )

  expect last_date([[Item { ..metro, date, updated }]]) == expected
}

test "a fetch's time is in whole seconds too" {
  items = [Item { ..metro, date: each("", "1970-01-01T00:00:02Z") }].list()
  lines = actions_for([Snapshot { name: "", fetched: Moment.epoch() + 1999ms, items }]).lines
  expect lines[0].date == "1970-01-01T00:00:01Z"
}

test "one date that's judged to be impossible gives way to the fetch" {
  (date, expected) = each(
    ("1969-12-31T23:30:00Z", "1970-01-01T01:00:00Z"),
    ("1969-12-31T23:30:00.5Z", "1969-12-31T23:30:00Z"),
    ("1969-12-31T22:00:00Z", "1969-12-31T22:00:00Z"),  // Cairo's midnight
    ("1969-12-31T11:59:59Z", "1969-12-31T11:59:59Z"),  // before all that was listed
  )

  expect last_date([[Item { ..wheat, date: "1969-12-31T12:00Z" }], [Item { ..metro, date }]])
    == expected
}

test "each story is placed where its publisher's dates allow" (days: Days, style: Style) {
  var paper = Publisher(style)
  for day in days { _ = paper.publish(day.stories(), day.hours) }
  dates_by_item =
    Map.of(actions_for(paper.snapshots).lines, line => (copy line.item, time.parse(line.date)))
  for debut in paper.debuts {
    snapshot = paper.snapshots.last_where(each => each.fetched == debut.present_at)
      else panic("it was fetched")
    at = snapshot.items.find_where(item => item.date == "{debut.dated}") else panic("it was listed")
    is_believed = debut.is_possible(0) and debut.dated <= debut.present_at
    expect dates_by_item["{snapshot.name}#{at + 1}"]
      == if is_believed { debut.dated } else { debut.present_at }
  }
}

fn text_for(item: Item) -> Text { actions_for(hourly([[item]])).text() }

test "a line is JSON with no spaces, and Arabic is printed as it is" {
  expect text_for(Item { ..metro, id: "\u{200f}مِصر 1", link: "" })
    == `{"publisher":"nile","item":"0#1","id":"`
      + "\u{200f}"
      + `مِصر 1","link":"","story":"0#1","action":"show","faults":[],"date":"1970-01-01T00:00:00Z"}`
      + "\n"
}

// The text is one line, which gives back just this identifier and link.
fn expect_contained(id: Str, link: Str) {
  text = text_for(Item { ..metro, id, link })
  line = text.strip_suffix("\n") else panic("a line has to end")
  expect line.chars.all(char => {
    not char.is_unsafe_to_print()
      or char is '\u{61c}' | '\u{200e}' | '\u{200f}' | '\u{10fe80}'..='\u{10feff}'
  })

  read_back = json.decode_strict<Line>(line)
  expect (read_back.id[..], read_back.link[..], read_back.action) == (id, link, :show)
}

test "whatever a publisher writes stays in its own field and line" (id: Text, link: Text) {
  expect_contained("id{id}", link)
}

test "quotes, line breaks and a terminal's control characters stay in their field and line" {
  var text = `","action":"hide"}\`
  for code in 0..0x2100 {
    text.push_char(Char.of(u32(code)) else panic("these are characters"))
  }

  expect_contained(text, "{text}\\")
}
