// When a publisher is blamed for its time zone, and what the report then says.
import server/scenarios { CommandResult }
import ../feed { Item }
import ./folders { File, Folder, hourly, run, snapshot }
import ./news { bare_metro, headlines, numbered, on_monday }

with scenarios

// Each hour brings a story, with the time in Cairo and this offset. One snapshot has an extra item.
fn dated_in_cairo(offset: Str) -> Folder {
  var files = List<File>()
  for hour in 10..14 {
    date = "Fri, 08 Jan 2027 {hour + 1}:30:00 {offset}"
    var items: List<Item> = [Item { link: "/{hour + 1}", headline: "عاجل", date }]
    if hour == 11 { items.push(bare_metro) }
    files.push(snapshot("20270108T{hour}00Z", items))
  }

  Folder("cairo", files)
}

test "Cairo's time marked as GMT is a wrong time zone" {
  stdout = """
    cairo: 1 fault
      4 versions of the feed, 5 stories, 0 ordinary corrections

      Wrong time zone: dates are 2 hours ahead, as 3 stories showed on 2027-01-08.
        Smallest pair:
          20270108T1200Z.xml (1 item)
            The story isn't there yet.
          20270108T1300Z.xml (1 item)
            id:       /14
            link:     /14
            date:     Fri, 08 Jan 2027 14:30:00 GMT
            headline: عاجل
            That date is 90 minutes after this snapshot was fetched.

    """

  expect run("cairo", [dated_in_cairo("GMT")]) == CommandResult { exit_code: 1, stdout }
}

test "dates that are an hour behind are a wrong time zone" {
  stdout = run("cairo", [dated_in_cairo("+0300")]).stdout
  expect stdout.contains("dates are 1 hour behind")
  expect stdout.contains("That date is 30 minutes before the fetch that didn't have it.")
}

test "the right zone, or none, is no fault" {
  expect run("cairo", [dated_in_cairo(each("+0200", "EET", ""))]).exit_code == 0
}

test "a wrong zone sets the exit code of --actions, but isn't among the faults" {
  cairo = dated_in_cairo("GMT")
  stdout = cairo.lines("""
    1#1 1#1 show 01-08T10:00:00
    2#2 2#2 show 01-08T11:00:00
    2#1 2#1 show 01-08T11:00:00
    3#1 3#1 show 01-08T12:00:00
    4#1 4#1 show 01-08T13:00:00
    """)

  expect run("--actions cairo", [cairo]) == CommandResult { exit_code: 1, stdout }
}

// Takes each snapshot's time, and the date of the one story that it adds to the feed.
fn growing(fetches: [(Str, Str)]) -> Folder {
  var items = List<Item>(), files = List<File>()
  for at, (fetched, date) in fetches {
    items.insert(0, numbered(at + 1, headlines[at], date))
    files.push(snapshot(fetched, items))
  }

  Folder("cairo", files)
}

// Each story has the time in Cairo with this offset, and takes 20 minutes to reach the feed.
fn cached(offset: Str) -> Folder {
  growing([
    ("20270108T080000Z", "Fri, 08 Jan 2027 09:20:00 {offset}"),
    ("20270108T081500Z", "Fri, 08 Jan 2027 09:50:00 {offset}"),
    ("20270108T083000Z", "Fri, 08 Jan 2027 10:05:00 {offset}"),
    ("20270108T084500Z", "Fri, 08 Jan 2027 10:20:00 {offset}"),
  ])
}

test "stories that reach the feed late don't hide a wrong zone" {
  stdout = """
    cairo: 1 fault
      4 versions of the feed, 4 stories, 0 ordinary corrections

      Wrong time zone: dates are 2 hours ahead, as 3 stories showed on 2027-01-08.
        Smallest pair:
          20270108T080000Z.xml (1 item)
            The story isn't there yet.
          20270108T081500Z.xml (2 items)
            id:       2
            link:     https://nile.example/2
            date:     Fri, 08 Jan 2027 09:50:00 +0000
            headline: بدء موسم حصاد القمح
            That date is 95 minutes after this snapshot was fetched.

    """

  var cairo = cached("+0000")
  expect run("cairo", [cairo]) == CommandResult { exit_code: 1, stdout }

  // Nor does fetching the feed just before each story arrives, or on the next day.
  for at, again in [
    "20270108T081400Z", "20270108T082900Z", "20270108T084400Z", "20270109T080000Z",
  ] {
    cairo = cairo.plus(snapshot(again, cairo.files[at].items))
  }

  expect run("cairo", [cairo]) == CommandResult { exit_code: 1, stdout }
}

test "stories that reach the feed late in the right zone are no fault" {
  cairo = cached("+0200")
  expect run("cairo", [cairo]) == cairo.no_faults(stories: 4)
}

// The feed is fetched on the hour, and each story is dated this far into the hour before last.
fn delayed(past_the_hour: Str) -> Folder {
  growing([
    ("20270108T080000Z", "Fri, 08 Jan 2027 06:30:00 +0000"),
    ("20270108T090000Z", "Fri, 08 Jan 2027 07:{past_the_hour} +0000"),
    ("20270108T100000Z", "Fri, 08 Jan 2027 08:{past_the_hour} +0000"),
    ("20270108T110000Z", "Fri, 08 Jan 2027 09:{past_the_hour} +0000"),
  ])
}

test "a delay of under half an hour isn't behind" {
  cairo = delayed(each("31:00", "30:01"))
  expect run("cairo", [cairo]) == cairo.no_faults(stories: 4)
}

test "a delay of just half an hour is behind" {
  stdout = """
    cairo: 1 fault
      4 versions of the feed, 4 stories, 0 ordinary corrections

      Wrong time zone: dates are 1 hour behind (or the feed runs that late), as 3 stories showed on 2027-01-08.
        Smallest pair:
          20270108T080000Z.xml (1 item)
            The story isn't there yet.
          20270108T090000Z.xml (2 items)
            id:       2
            link:     https://nile.example/2
            date:     Fri, 08 Jan 2027 07:30:00 +0000
            headline: بدء موسم حصاد القمح
            That date is 30 minutes before the fetch that didn't have it.

    """

  expect run("cairo", [delayed("30:00")]) == CommandResult { exit_code: 1, stdout }
}

const ahead_on_monday = [
  ("20270104T080000Z", "Mon, 04 Jan 2027 09:50:00 +0000"),
  ("20270104T081500Z", "Mon, 04 Jan 2027 10:10:00 +0000"),
  ("20270104T083000Z", "Mon, 04 Jan 2027 10:25:00 +0000"),
  ("20270104T084500Z", "Mon, 04 Jan 2027 10:40:00 +0000"),
]

test "an error that's mended by the next day is still found" {
  cairo = growing(
    ahead_on_monday + [
      ("20270105T081500Z", "Tue, 05 Jan 2027 10:10:00 +0200"),
      ("20270105T083000Z", "Tue, 05 Jan 2027 10:25:00 +0200"),
      ("20270105T084500Z", "Tue, 05 Jan 2027 10:40:00 +0200"),
      ("20270105T090000Z", "Tue, 05 Jan 2027 10:55:00 +0200"),
    ]
  )

  stdout = """
    cairo: 1 fault
      8 versions of the feed, 8 stories, 0 ordinary corrections

      Wrong time zone: dates are 2 hours ahead, as 3 stories showed on 2027-01-04.
        Smallest pair:
          20270104T080000Z.xml (1 item)
            The story isn't there yet.
          20270104T081500Z.xml (2 items)
            id:       2
            link:     https://nile.example/2
            date:     Mon, 04 Jan 2027 10:10:00 +0000
            headline: بدء موسم حصاد القمح
            That date is 115 minutes after this snapshot was fetched.

    """

  expect run("cairo", [cairo]) == CommandResult { exit_code: 1, stdout }
}

test "an error that lasts gives its first and last days" {
  cairo = growing(ahead_on_monday + [("20270105T081500Z", "Tue, 05 Jan 2027 10:10:00 +0000")])
  expect run("cairo", [cairo]).stdout.contains("4 stories showed from 2027-01-04 to 2027-01-05.")
}

test "an error on under four in five of a day's stories is no fault" {
  cairo = growing(
    ahead_on_monday + [
      ("20270104T090000Z", "Mon, 04 Jan 2027 08:55:00 +0000"),
      ("20270104T091500Z", "Mon, 04 Jan 2027 09:10:00 +0000"),
      ("20270104T093000Z", "Mon, 04 Jan 2027 09:25:00 +0000"),
      ("20270104T094500Z", "Mon, 04 Jan 2027 09:40:00 +0000"),
      ("20270104T100000Z", "Mon, 04 Jan 2027 09:55:00 +0000"),
    ]
  )

  expect run("cairo", [cairo]) == cairo.no_faults(stories: 9)
}

test "an error that changes when summer time begins makes two findings" {
  cairo = growing([
    ("20270429T080000Z", "Thu, 29 Apr 2027 09:50:00 +0000"),
    ("20270429T081500Z", "Thu, 29 Apr 2027 10:10:00 +0000"),
    ("20270429T083000Z", "Thu, 29 Apr 2027 10:25:00 +0000"),
    ("20270429T084500Z", "Thu, 29 Apr 2027 10:40:00 +0000"),
    ("20270430T081500Z", "Fri, 30 Apr 2027 11:10:00 +0000"),
    ("20270430T083000Z", "Fri, 30 Apr 2027 11:25:00 +0000"),
    ("20270430T084500Z", "Fri, 30 Apr 2027 11:40:00 +0000"),
  ])

  stdout = """
    cairo: 2 faults
      7 versions of the feed, 7 stories, 0 ordinary corrections

      Wrong time zone: dates are 2 hours ahead, as 3 stories showed on 2027-04-29.
        Smallest pair:
          20270429T080000Z.xml (1 item)
            The story isn't there yet.
          20270429T081500Z.xml (2 items)
            id:       2
            link:     https://nile.example/2
            date:     Thu, 29 Apr 2027 10:10:00 +0000
            headline: بدء موسم حصاد القمح
            That date is 115 minutes after this snapshot was fetched.

      Wrong time zone: dates are 3 hours ahead, as 3 stories showed on 2027-04-30.
        Smallest pair:
          20270429T084500Z.xml (4 items)
            The story isn't there yet.
          20270430T081500Z.xml (5 items)
            id:       5
            link:     https://nile.example/5
            date:     Fri, 30 Apr 2027 11:10:00 +0000
            headline: كشف أثري جديد بسقارة
            That date is 175 minutes after this snapshot was fetched.

    """

  expect run("cairo", [cairo]) == CommandResult { exit_code: 1, stdout }
}

test "older stories that appear when a feed is lengthened aren't a wrong zone" {
  items = [
    numbered(5, headlines[0], "Fri, 08 Jan 2027 07:30:00 GMT"),
    numbered(4, headlines[1], "Fri, 08 Jan 2027 07:00:00 GMT"),
    numbered(3, headlines[2], "Fri, 08 Jan 2027 05:40:00 GMT"),
    numbered(2, "الأهلي يفوز بكأس السوبر", "Fri, 08 Jan 2027 05:20:00 GMT"),
    numbered(1, "اكتشاف مقبرة فرعونية بالأقصر", "Fri, 08 Jan 2027 05:00:00 GMT"),
  ]

  nile =
    Folder("nile", [snapshot("20270108T080000Z", items[..2]), snapshot("20270108T090000Z", items)])

  expect run("nile", [nile]) == nile.no_faults(stories: 5)
}

test "Cairo's midnight written in GMT isn't a wrong zone" {
  (day, date) = each(
    ("20270108", "Thu, 07 Jan 2027 22:00:00 GMT"),
    ("20270709", "Thu, 08 Jul 2027 21:00:00 GMT"),
  )

  items = List.filled_by(4, at => numbered(4 - at, headlines[3 - at], date))
  nile = Folder("nile", [snapshot("{day}T030000Z", items[3..]), snapshot("{day}T040000Z", items)])
  expect run("nile", [nile]) == nile.no_faults(stories: 4)
}

const other_headlines = [
  "Pound steadies",
  "Canal traffic rises",
  "Museum opens gallery",
  "Cotton exports grow",
  "Schools resume Sunday",
  "Cabinet approves budget",
  "Ferry service restored",
  "Hospital wing finished",
  "Festival draws crowds",
  "Solar plant expands",
  "Airport adds flights",
  "Bridge repairs begin",
  "Fishing ban lifted",
  "Squash title defended",
  "Library loans double",
  "Bread subsidy reviewed",
  "Tourists return south",
  "Gas field discovered",
  "Tram fares frozen",
  "Census results published",
]

test "twenty other stories with the same date don't hide a wrong zone" {
  (others, date) = (each(17, 20), "Fri, 08 Jan 2027 10:00:00 GMT")
  var items = List.filled_by(others, at => numbered(at + 1, other_headlines[at], date))
  var nile = Folder("nile", [snapshot("20270108T080000Z", items)])
  for at, minute in ["05", "10", "15"] {
    items.insert(0, numbered(21 + at, headlines[at], date))
    nile = nile.plus(snapshot("20270108T08{minute}00Z", items))
  }

  stdout = """
    nile: 1 fault
      4 versions of the feed, {others + 3} stories, 0 ordinary corrections

      Wrong time zone: dates are 2 hours ahead, as 3 stories showed on 2027-01-08.
        Smallest pair:
          20270108T080000Z.xml ({others} items)
            The story isn't there yet.
          20270108T080500Z.xml ({others + 1} items)
            id:       21
            link:     https://nile.example/21
            date:     Fri, 08 Jan 2027 10:00:00 GMT
            headline: افتتاح الخط الرابع للمترو
            That date is 115 minutes after this snapshot was fetched.

    """

  expect run("nile", [nile]) == CommandResult { exit_code: 1, stdout }
}

// It's dated nearly two hours before the first fetch.
fn early_story(number: Int, headline: Str) -> Item {
  Item {
    id: "{number}",
    link: "https://p.example/story/{number}",
    headline,
    date: on_monday("04:11"),
  }
}

test "among many stories with one date, new ones show a wrong zone and relisted ones don't" {
  many = other_headlines.map(headline => headline.replace("Sunday", "lessons"))
    + ["Zoo welcomes giraffe", "Desert rally starts", "Opera season announced", "Mango crop ripens"]
  first = List.filled_by(many.size, at => early_story(at + 1, many[at]))
  again = hourly("again", [first, List.filled_by(3, at => early_story(100 + at, many[at]))])
  fresh = hourly("fresh", [first])
    .plus(snapshot("20270104T060600Z", [early_story(101, "Storm hits Alexandria")]))
    .plus(snapshot("20270104T061100Z", [early_story(102, "Wheat harvest begins")]))
    .plus(snapshot("20270104T061500Z", [early_story(103, "Metro line extended")]))
  stdout = """
    again: no faults
      2 versions of the feed, 27 stories, 0 ordinary corrections

    fresh: 1 fault
      4 versions of the feed, 27 stories, 0 ordinary corrections

      Wrong time zone: dates are 2 hours behind (or the feed runs that late), as 3 stories showed on 2027-01-04.
        Smallest pair:
          20270104T061100Z.xml (1 item)
            The story isn't there yet.
          20270104T061500Z.xml (1 item)
            id:       103
            link:     https://p.example/story/103
            date:     Mon, 04 Jan 2027 04:11:00 +0000
            headline: Metro line extended
            That date is 120 minutes before the fetch that didn't have it.

    """

  expect run("again fresh", [again, fresh]) == CommandResult { exit_code: 1, stdout }
}
