// These tests run the real main on a simulated machine.
import json
import server/scenarios { CommandResult, run_command, start_command }

fn rss(items: [Str]) -> Text {
  "<rss><channel>{items.map(parts => "<item>{parts}</item>").join("")}</channel></rss>"
}

const metro = "<link>/metro/1</link><title>افتتاح المترو</title>"
const wheat = "<link>/wheat/2</link><title>حصاد القمح</title>"

// In "faulty", the names' order isn't the order of their times.
fn with_tool(scene: fn()) {
  files: List<(Text, Text)> = [
    ("healthy/20270108T0900Z.xml", rss([wheat, metro])),
    ("healthy/20270108T1000Z.xml", rss([wheat])),
    ("healthy/.DS_Store", ""),
    ("faulty/20270108T1100+0200.xml", rss(["<guid>1</guid>{metro}", "<guid>2</guid>{wheat}"])),
    ("faulty/20270108T1000Z.xml", rss(["<guid>3</guid>{metro}", "<guid>4</guid>{wheat}"])),
  ]

  with_files(files, scene)
}

// Takes each file's path and text.
pub fn with_files(files: [(Text, Text)], scene: fn()) {
  scenarios.run(
    main,
    autostart: false,
    files: files.map(((name, text)) => (name[..], text[..])),
    scene,
  )
}

const healthy = """
  healthy: no faults
    2 versions of the feed, 2 stories, 0 ordinary corrections

  """

const faulty = """
  faulty: 1 fault
    2 versions of the feed, 2 stories, 0 ordinary corrections

    Reissued as new: 2 stories came back under a new identifier.
      Smallest pair:
        20270108T1100+0200.xml (2 items)
          id:       2
          link:     /wheat/2
          headline: حصاد القمح
        20270108T1000Z.xml (2 items)
          id:       4
          link:     /wheat/2
          headline: حصاد القمح

  """

test "each publisher gets a report, and a fault sets the exit code" with scenarios {
  with_tool(() => {
    expect run_command("healthy") == CommandResult { stdout: healthy }
    expect run_command("faulty healthy")
      == CommandResult { exit_code: 1, stdout: "{faulty}\n{healthy}" }
    expect run_command("--all faulty").stdout.count("/metro/1") == 2
    expect run_command("").exit_code == 2
  })
}

const headlines = [
  "افتتاح الخط الرابع للمترو",
  "بدء موسم حصاد القمح",
  "أمطار غزيرة على الإسكندرية",
  "ارتفاع إيرادات قناة السويس",
  "كشف أثري جديد بسقارة",
  "تعديل مواعيد قطارات الصعيد",
  "انطلاق معرض الكتاب",
  "فوز منتخب اليد",
  "تطوير ميناء دمياط",
]

fn no_faults(stories: Int) -> CommandResult {
  counts = "{stories} versions of the feed, {stories} stories, 0 ordinary corrections"
  CommandResult { stdout: "cairo: no faults\n  {counts}\n" }
}

test "a recycled identifier and a creeping date are each counted, and shown" with scenarios {
  with_tool(() => {
    for hour in 10..13 {
      creeping = "<guid>1</guid>{metro}<pubDate>2027-01-08T{hour}:00Z</pubDate>"
      sharing = "<guid>1</guid>{wheat}<atom:updated>soon</atom:updated>"
      items = if hour == 12 { rss([sharing, creeping]) } else { rss([creeping]) }
      scenarios.write_file("cairo/20270108T{hour}00Z.xml", items)
    }

    stdout = """
      cairo: 2 faults
        3 versions of the feed, 2 stories, 0 ordinary corrections
        Couldn't read or check 1 date.

        Recycled identifiers: 1 identifier was given to a different story.
          Smallest pair:
            20270108T1100Z.xml (1 item)
              id:       1
              link:     /metro/1
              date:     2027-01-08T11:00Z
              headline: افتتاح المترو
            20270108T1200Z.xml (2 items)
              id:       1
              link:     /wheat/2
              updated:  soon
              headline: حصاد القمح

        Bumped dates: 1 story got a later date with no change in wording, 2 times in all.
          Smallest pair:
            20270108T1000Z.xml (1 item)
              id:       1
              link:     /metro/1
              date:     2027-01-08T10:00Z
              headline: افتتاح المترو
            20270108T1100Z.xml (1 item)
              id:       1
              link:     /metro/1
              date:     2027-01-08T11:00Z
              headline: افتتاح المترو

      """

    expect run_command("cairo") == CommandResult { exit_code: 2, stdout }
  })
}

// Takes the rest of one story's parts, as they were at each hourly fetch.
fn write_versions(versions: [Str]) {
  for hour, parts in versions {
    scenarios.write_file("cairo/20270108T1{hour}00Z.xml", rss(["{metro}{parts}"]))
  }
}

test "a bump is found under the prefix that .NET gives Atom's parts" with scenarios {
  with_tool(() => {
    write_versions([
      "<a10:updated>2027-01-08T09:50Z</a10:updated>",
      "<a10:updated>2027-01-08T10:50Z</a10:updated>",
    ])

    expect run_command("cairo").stdout.contains("Bumped dates: 1 story")
  })
}

test "a correction isn't a bump, whichever part holds the body" with scenarios {
  with_tool(() => {
    name = each("a10:content", "dc:description")
    write_versions([
      "<{name}>16 محطة</{name}><pubDate>2027-01-08T09:50Z</pubDate>",
      "<{name}>17 محطة</{name}><pubDate>2027-01-08T10:50Z</pubDate>",
    ])

    stdout = "cairo: no faults\n  2 versions of the feed, 1 story, 1 ordinary correction\n"
    expect run_command("cairo") == CommandResult { stdout }
  })
}

test "a snapshot that lists a story twice is paired with itself" with scenarios {
  with_tool(() => {
    items = rss(["<guid>2</guid>{wheat}", "<guid>1</guid>{wheat}"])
    scenarios.write_file("cairo/20270108T0900Z.xml", items)
    expect run_command("cairo").stdout.contains("      the same snapshot\n        id:       2\n")
  })
}

test "vowel marks change no count, and a pair shows them as they were written" with scenarios {
  with_tool(() => {
    marked = wheat.replace("القمح", "القَمْح")
    scenarios.write_file("cairo/20270108T0900Z.xml", rss(["<guid>1</guid>{wheat}"]))
    scenarios.write_file("cairo/20270108T1000Z.xml", rss(["<guid>1</guid>{marked}"]))
    scenarios.write_file("cairo/20270108T1100Z.xml", rss(["<guid>2</guid>{wheat}"]))
    stdout = """
      cairo: 1 fault
        3 versions of the feed, 1 story, 0 ordinary corrections

        Reissued as new: 1 story came back under a new identifier.
          Smallest pair:
            20270108T1000Z.xml (1 item)
              id:       1
              link:     /wheat/2
              headline: حصاد القَمْح
            20270108T1100Z.xml (1 item)
              id:       2
              link:     /wheat/2
              headline: حصاد القمح

      """

    expect run_command("cairo") == CommandResult { exit_code: 1, stdout }
  })
}

test "two items with one headline and a section's page aren't a reissue" with scenarios {
  with_tool(() => {
    link = each("https://cairo.example/economy", "https://cairo.example/gold")
    for day in [7, 8] {
      date = "<pubDate>2027-01-0{day}T08:50Z</pubDate>"
      item = "<guid>{day}</guid><link>{link}</link><title>أسعار الذهب اليوم</title>{date}"
      scenarios.write_file("cairo/2027010{day}T0900Z.xml", rss([item]))
    }

    expect run_command("cairo") == no_faults(2)
  })
}

// One bare headline, at a page that could be a section's.
fn weather(id: Int, date: Str) -> Text {
  story(id, "حالة الطقس", date).replace("example/{id}", "example/cairo")
}

test "two items with no date don't have the same date" with scenarios {
  with_tool(() => {
    write_feed("cairo/20270107T080000Z", [weather(1, "")])
    write_feed("cairo/20270108T080000Z", [weather(2, "")])
    expect run_command("cairo") == no_faults(2)

    write_feed("dated/20270108T080000Z", [weather(1, "Fri, 08 Jan 2027 07:50:00 GMT")])
    write_feed("dated/20270108T090000Z", [weather(2, "Fri, 08 Jan 2027 07:50:00 GMT")])
    stdout = """
      dated: 1 fault
        2 versions of the feed, 1 story, 0 ordinary corrections

        Reissued as new: 1 story came back under a new identifier.
          Smallest pair:
            20270108T080000Z.xml (1 item)
              id:       1
              link:     https://nile.example/cairo
              date:     Fri, 08 Jan 2027 07:50:00 GMT
              headline: حالة الطقس
            20270108T090000Z.xml (1 item)
              id:       2
              link:     https://nile.example/cairo
              date:     Fri, 08 Jan 2027 07:50:00 GMT
              headline: حالة الطقس

      """

    expect run_command("dated") == CommandResult { exit_code: 1, stdout }
  })
}

test "an unchanged feed with a new build date changes nothing" with scenarios {
  with_tool(() => {
    items = rss(["<guid>2</guid>{wheat}", "<guid>1</guid>{metro}"])
    rebuilt = items.replace("<channel>", "<channel><lastBuildDate>now</lastBuildDate>")
    scenarios.write_file("faulty/20270108T0959Z.xml", rebuilt)
    expect run_command("faulty").stdout == faulty
  })
}

// An item with a page of its own, and no date if that's empty.
fn story(number: Int, headline: Str, date: Str) -> Text {
  address = "<guid>{number}</guid><link>https://nile.example/{number}</link>"
  "{address}<title>{headline}</title><pubDate>{date}</pubDate>"
}

fn write_feed(name: Str, items: [Text]) {
  scenarios.write_file("{name}.xml", rss(items.map(item => item[..])))
}

test "odd dates are counted, and a feed can't send escapes to the terminal" with scenarios {
  with_tool(() => {
    item = "<guid>\u{1b}[2J\n</guid><pubDate>soon</pubDate>{wheat}"
    scenarios.write_file("healthy/20270108T1100Z.xml", rss([item]))
    stdout = run_command("healthy").stdout
    expect stdout.contains("Couldn't read or check 1 date.")
    expect stdout.contains("id:       \u{fffd}[2J\n")
  })
}

test "a reader that goes away ends the tool with 141" with scenarios {
  with_tool(() => {
    process = start_command("healthy")
    process.close_output()
    expect process.wait_for_exit(1m) == 141
  })
}

// An RSS item, whose empty parts count as missing. `time` is in 2027, in UTC, as in 01-04T05:50.
fn posted(id: Str, path: Str, headline: Str, summary: Str, time: Str) -> Text {
  link = if path.is_empty() { "" } else { "https://p.example{path}" }
  date = if time.is_empty() { "" } else { "2027-{time}Z" }
  "<guid>{id}</guid><link>{link}</link><title>{headline}</title>"
    + "<description>{summary}</description><pubDate>{date}</pubDate>"
}

// Saves each feed under its time, and checks the exit codes and the lines of --actions. Each row
// has an item, its story, the action and any faults, with the items named by feed and place.
fn expect_actions(feeds: [(Str, List<Text>)], rows: Str) {
  with_tool(() => {
    for (time, items) in feeds { write_feed("paper/2027-{time}Z", items) }

    result = run_command("--actions paper")
    var found = result.stdout.lines()
      .map(text => {
        line = json.decode_strict<actions.Line>(text)
        "{line.item} {line.story} {line.action}{line.faults.map(fault => " {fault}").join("")}"
      })
      .join("\n")
    for at, (time, _) in feeds { found = found.replace("2027-{time}Z.xml", "{at + 1}") }
    expect found == rows

    has_faults = rows.lines().any(row => row.words().count() > 3)
    expect result.exit_code == if has_faults { 1 } else { 0 }
    expect run_command("paper").exit_code == result.exit_code
  })
}

const metro_summary = "The minister opened the first stage linking Giza with Fustat on time"

test "a site's name on every headline doesn't hide a recycled identifier" with scenarios {
  name = " - Nile Daily News"
  silos = "Silos take the crop from farmers across Minya"
  ships = "Sixty ships crossed northward carrying grain and fuel"
  rain = "Heavy rain closed the port and flooded coastal roads overnight"
  canal = posted("3", "/story/3", "Canal traffic rises{name}", ships, "01-04T05:30")
  before: List<Text> = [
    posted("1", "/story/1", "Metro line opens{name}", metro_summary, "01-04T05:50"),
    posted("2", "/story/2", "Wheat harvest begins{name}", silos, "01-04T05:40"),
    canal,
  ]

  after: List<Text> = [
    posted("1", "/story/4", "Storm hits Alexandria{name}", rain, "01-04T06:50"),
    posted("2", "/story/2", "Wheat harvest begins early{name}", silos, "01-04T05:40"),
    canal,
  ]

  expect_actions([("01-04T06:01", before), ("01-04T07:01", after)], """
    1#3 1#3 show
    1#2 1#2 show
    1#1 1#1 show
    2#2 1#2 update
    2#1 2#1 show recycled
    """)
}

test "nor does it join bare headlines that are numbered by position" with scenarios {
  stories = [
    ("/story/4", "الأهلي يفوز بالدوري", "01-04T06:50"),
    ("/story/3", "أمطار تغرق الإسكندرية", "01-04T05:50"),
    ("/story/2", "افتتاح خط المترو", "01-04T05:40"),
    ("/story/1", "بدء حصاد القمح", "01-04T05:30"),
  ]

  feeds = [("01-04T06:01", 1), ("01-04T07:01", 0)].map(((fetched, top)) => {
    items = List.filled_by(3, at => {
      (path, headline, time) = stories[top + at]
      posted("{at + 1}", path, "{headline} - بوابة النيل", "", time)
    })

    (fetched, items)
  })

  expect_actions(feeds, """
    1#3 1#3 show
    1#2 1#2 show
    1#1 1#1 show
    2#3 1#2 hide recycled reissued
    2#2 1#1 hide recycled reissued
    2#1 2#1 show recycled
    """)
}

// Made-up words, one for each number from `first`.
fn article(first: Int, words: Int) -> Text {
  List.filled_by(words, at => "word{first + at}").join(" ")
}

test "a long article doesn't swallow the story that takes its identifier and link" with scenarios {
  // A third of the second story's words are somewhere in the first.
  first = posted("1", "/story/1", "Metro line opens", article(0, 1000), "01-04T05:50")
  second = posted("1", "/story/1", "Storm hits Alexandria", article(967, 100), "01-04T06:50")
  expect_actions([("01-04T06:01", [first]), ("01-04T07:01", [second])], """
    1#1 1#1 show
    2#1 2#1 show recycled
    """)
}

test "a story may still grow into a long article under a new headline" with scenarios {
  grown = "{metro_summary} {article(0, 250)}"
  first = posted("1", "/story/1", "Metro line opens", metro_summary, "01-04T05:50")
  second = posted("1", "/story/1", "Trains reach pyramids", grown, "01-04T06:50")
  expect_actions([("01-04T06:01", [first]), ("01-04T07:01", [second])], """
    1#1 1#1 show
    2#1 1#1 update
    """)
}

fn gold(id: Str, day: Str, price: Int, time: Str) -> List<Text> {
  summary = "A gram sold for {price} pounds in Cairo shops this morning"
  [posted(id, "/gold", "Gold prices on {day}", summary, time)]
}

test "each day's gold prices at one link are a story of their own" with scenarios {
  feeds = [
    ("01-04T06:01", gold("1", "Monday", 4000, "01-04T05:50")),
    ("01-05T06:01", gold("2", "Tuesday", 4010, "01-05T05:50")),
    ("01-11T06:01", gold("3", "Monday", 4020, "01-11T05:50")),
  ]

  expect_actions(feeds, "1#1 1#1 show\n2#1 2#1 show\n3#1 3#1 show")
}

test "so are prayer times that differ only in their month" with scenarios {
  summary = "ننشر مواعيد الفجر والظهر والعصر والمغرب والعشاء بحسب هيئة المساحة"
  january = posted("1", "/story/1", "مواقيت الصلاة 4 يناير", summary, "01-04T05:50")
  february = posted("2", "/story/2", "مواقيت الصلاة 4 فبراير", summary, "02-04T05:50")
  expect_actions(
    [("01-04T06:01", [january]), ("02-04T06:01", [february])],
    "1#1 1#1 show\n2#1 2#1 show",
  )
}

test "a new report takes 12 hours and a change, or it's a reissue" with scenarios {
  (price, time, row) = each(
    (4010, "01-04T17:50", "2#1 2#1 show"),
    (4010, "01-04T17:49", "2#1 1#1 update reissued"),
    (4000, "01-04T17:50", "2#1 1#1 hide reissued"),
  )

  feeds = [
    ("01-04T06:01", gold("1", "Monday", 4000, "01-04T05:50")),
    ("01-04T18:01", gold("2", "Monday", price, time)),
  ]

  expect_actions(feeds, "1#1 1#1 show\n{row}")
}

test "a vowel mark in an identifier is a reissue, whatever the item links to" with scenarios {
  (bare, marked, time) = ("الأهلي يفوز بالدوري", "الأهلي يَفوز بالدوري", "01-04T05:50")
  (first, second) = each(
    (posted("", "/رياضة", bare, "", time), posted("", "/رِياضة", bare, "", time)),
    (posted(bare, "", bare, "", time), posted(marked, "", marked, "", time)),
    (
      posted("", "/%D9%82%D9%86%D8%A7", bare, "", ""),
      posted("", "/%D9%82%D9%8E%D9%86%D8%A7", bare, "", ""),
    ),
  )

  expect_actions(
    [("01-04T06:01", [first]), ("01-04T07:01", [second])],
    "1#1 1#1 show\n2#1 1#1 hide reissued",
  )
}

const trains = "Trains now run from Giza to Fustat"

test "a changing link doesn't hide creeping dates" with scenarios {
  fetches = ["01-04T06:01", "01-04T07:01", "01-04T08:01", "01-04T09:01"]
  feeds = List.filled_by(fetches.size, at => {
    item = posted("1", "/story/1?t={at}", "Metro line opens", trains, "01-04T0{5 + at}:50")
    (fetches[at], [item].list())
  })

  expect_actions(feeds, """
    1#1 1#1 show
    2#1 1#1 hide bumped
    3#1 1#1 hide bumped
    4#1 1#1 hide bumped
    """)
}

test "a bare headline or a correction at a new link is no bump" with scenarios {
  (first, second, action) = each(
    (
      posted("1", "/story/1", "Match results", "", "01-04T05:50"),
      posted("1", "/story/2", "Match results", "", "01-04T06:50"),
      "hide",
    ),
    (
      posted("1", "/story/1?t=0", "Metro line opens", trains, "01-04T05:50"),
      posted("1", "/story/1?t=1", "Metro line opens", "{trains} daily", "01-04T06:50"),
      "update",
    ),
  )

  expect_actions(
    [("01-04T06:01", [first]), ("01-04T07:01", [second])],
    "1#1 1#1 show\n2#1 1#1 {action}",
  )
}
