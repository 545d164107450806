// When two items are one story, and when they only look alike.
import server/scenarios { CommandResult }
import ../feed { Item }
import ./folders { Folder, Format, expect_actions, hourly, run, snapshot }
import ./news { canal_traffic, harvest, metro_line, on_monday, storm }

with scenarios

// Matching headlines

test "two items with one headline and a section's page aren't a reissue" {
  link = each("https://cairo.example/economy", "https://cairo.example/gold")
  cairo = Folder("cairo", [7, 8].map(day => {
    item = Item { id: "{day}", link, headline: "أسعار الذهب اليوم", date: "2027-01-0{day}T08:50Z" }
    snapshot("2027010{day}T0900Z", [item])
  }))

  expect run("cairo", [cairo]) == cairo.no_faults(stories: 2)
}

// A bare headline, at a page that could be a section's.
const weather = Item { id: "1", link: "https://nile.example/cairo", headline: "حالة الطقس" }

test "two items with no date don't have the same date" {
  cairo = Folder("cairo", [
    snapshot("20270107T080000Z", [weather], :rss_with_blanks),
    snapshot("20270108T080000Z", [Item { ..weather, id: "2" }], :rss_with_blanks),
  ])

  expect run("cairo", [cairo]) == cairo.no_faults(stories: 2)
}

test "a bare headline that keeps its page and its date is reissued" {
  date = "Fri, 08 Jan 2027 07:50:00 GMT"
  dated = Folder("dated", [
    snapshot("20270108T080000Z", [Item { ..weather, date }]),
    snapshot("20270108T090000Z", [Item { ..weather, id: "2", date }]),
  ])

  stdout = """
    dated: 1 fault
      2 versions of the feed, 1 story, 0 ordinary corrections

      Reissued as new: 1 story came back under a new identifier.
        Smallest pair:
          20270108T080000Z.xml (1 item)
            id:       1
            link:     https://nile.example/cairo
            date:     Fri, 08 Jan 2027 07:50:00 GMT
            headline: حالة الطقس
          20270108T090000Z.xml (1 item)
            id:       2
            link:     https://nile.example/cairo
            date:     Fri, 08 Jan 2027 07:50:00 GMT
            headline: حالة الطقس

    """

  expect run("dated", [dated]) == CommandResult { exit_code: 1, stdout }
}

test "a footer that another story has doesn't help a matching headline" {
  footer = "Follow every exclusive report through our website mobile application newsletter"
  results = Item { ..metro_line, headline: "Match results", summary: footer }
  next = Item { ..results, id: "3", link: "https://p.example/story/3", date: on_monday("06:50") }
  other = Item { ..harvest, summary: "{harvest.summary}. {footer}" }
  expect_actions(hourly("footer", [[results, other], [next, other]]), """
    1#2 1#2 show 01-04T05:40:00
    1#1 1#1 show 01-04T05:50:00
    2#1 2#1 show 01-04T06:50:00
    """)
}

// A site's name

fn named(items: [Item], opening: Str = "", ending: Str = "") -> List<Item> {
  items.map(item => Item { ..item, headline: "{opening}{item.headline}{ending}" })
}

test "a site's name on every headline doesn't hide a recycled identifier" {
  ending = " - Nile Daily News"
  corrected = Item { ..harvest, headline: "Wheat harvest begins early" }
  paper = hourly("paper", [
    named([metro_line, harvest, canal_traffic], ending: ending),
    named([Item { ..storm, id: "1" }, corrected, canal_traffic], ending: ending),
  ])

  expect_actions(paper, """
    1#3 1#3 show   01-04T05:30:00
    1#2 1#2 show   01-04T05:40:00
    1#1 1#1 show   01-04T05:50:00
    2#2 1#2 update 01-04T05:40:00
    2#1 2#1 show   01-04T06:50:00 recycled
    """)
}

test "a site's name doesn't join bare headlines that are numbered by position" {
  stories = [
    (4, "الأهلي يفوز بالدوري", "06:50"),
    (3, "أمطار تغرق الإسكندرية", "05:50"),
    (2, "افتتاح خط المترو", "05:40"),
    (1, "بدء حصاد القمح", "05:30"),
  ]

  feeds = [1, 0].map(top => {
    items = List.filled_by(3, at => {
      (page, headline, time) = stories[top + at]
      Item {
        id: "{at + 1}",
        link: "https://p.example/story/{page}",
        headline,
        date: on_monday(time),
      }
    })

    named(items, ending: " - بوابة النيل")
  })

  expect_actions(hourly("paper", feeds, each(Format.rss, Format.rss_with_blanks)), """
    1#3 1#3 show 01-04T05:30:00
    1#2 1#2 show 01-04T05:40:00
    1#1 1#1 show 01-04T05:50:00
    2#3 1#2 hide 01-04T05:40:00 recycled reissued
    2#2 1#1 hide 01-04T05:50:00 recycled reissued
    2#1 2#1 show 01-04T06:50:00 recycled
    """)
}

test "a site's name that begins every headline doesn't hide a recycled identifier" {
  opening = "Nile Daily News: "
  recycled = Item { ..storm, id: "1", date: on_monday("06:55") }
  begins = hourly("begins", [
    named([metro_line, harvest, canal_traffic], opening),
    named([recycled, harvest, canal_traffic], opening),
  ])

  expect_actions(begins, """
    1#3 1#3 show 01-04T05:30:00
    1#2 1#2 show 01-04T05:40:00
    1#1 1#1 show 01-04T05:50:00
    2#1 2#1 show 01-04T06:55:00 recycled
    """)
}

test "a site that changes its name updates every story" {
  feeds = ["Nile Daily News: ", "Delta Post: "].map(
    name => named([metro_line, harvest, canal_traffic], name)
  )
  expect_actions(hourly("renamed", feeds), """
    1#3 1#3 show   01-04T05:30:00
    1#2 1#2 show   01-04T05:40:00
    1#1 1#1 show   01-04T05:50:00
    2#3 1#3 update 01-04T05:30:00
    2#2 1#2 update 01-04T05:40:00
    2#1 1#1 update 01-04T05:50:00
    """)
}

// Long articles

// Made-up words, one for each number from `first`.
fn article(first: Int, words: Int) -> Text {
  List.filled_by(words, at => "word{first + at}").join(" ")
}

test "a long article doesn't swallow the story that takes its identifier and link" {
  // A third of the second story's words are somewhere in the first.
  first = Item { ..metro_line, summary: article(0, 1000) }
  second = Item { ..storm, id: first.id, link: first.link, summary: article(967, 100) }
  expect_actions(hourly("paper", [[first], [second]]), """
    1#1 1#1 show 01-04T05:50:00
    2#1 2#1 show 01-04T06:50:00 recycled
    """)
}

test "a story may grow into a long article under a new headline" {
  grown = Item {
    ..metro_line,
    headline: "Trains reach pyramids",
    summary: "{metro_line.summary} {article(0, 250)}",
    date: on_monday("06:50"),
  }

  expect_actions(hourly("paper", [[metro_line], [grown]]), """
    1#1 1#1 show   01-04T05:50:00
    2#1 1#1 update 01-04T05:50:00
    """)
}

// Daily reports

fn gold(id: Str, day: Str, price: Int, date: Str) -> Item {
  Item {
    id,
    link: "https://p.example/gold",
    headline: "Gold prices on {day}",
    summary: "A gram sold for {price} pounds in Cairo shops this morning",
    date,
  }
}

test "each day's gold prices at one link are a story of their own" {
  paper = Folder("paper", [
    snapshot("2027-01-04T06:01Z", [gold("1", "Monday", 4000, "2027-01-04T05:50Z")]),
    snapshot("2027-01-05T06:01Z", [gold("2", "Tuesday", 4010, "2027-01-05T05:50Z")]),
    snapshot("2027-01-11T06:01Z", [gold("3", "Monday", 4020, "2027-01-11T05:50Z")]),
  ])

  expect_actions(paper, """
    1#1 1#1 show 01-04T05:50:00
    2#1 2#1 show 01-05T05:50:00
    3#1 3#1 show 01-11T05:50:00
    """)
}

test "prayer times that differ only in their month are two stories" {
  summary = "ننشر مواعيد الفجر والظهر والعصر والمغرب والعشاء بحسب هيئة المساحة"
  paper = Folder("paper", [(1, "يناير"), (2, "فبراير")].map(((month, name)) => {
    item = Item {
      id: "{month}",
      link: "https://p.example/story/{month}",
      headline: "مواقيت الصلاة 4 {name}",
      summary,
      date: "2027-0{month}-04T05:50Z",
    }

    snapshot("2027-0{month}-04T06:01Z", [item])
  }))

  expect_actions(paper, """
    1#1 1#1 show 01-04T05:50:00
    2#1 2#1 show 02-04T05:50:00
    """)
}

test "a new report takes 12 hours and a change, or it's a reissue" {
  (price, time, row) = each(
    (4010, "17:50", "2#1 2#1 show   01-04T17:50:00"),
    (4010, "17:49", "2#1 1#1 update 01-04T05:50:00 reissued"),
    (4000, "17:50", "2#1 1#1 hide   01-04T05:50:00 reissued"),
  )

  paper = Folder("paper", [
    snapshot("2027-01-04T06:01Z", [gold("1", "Monday", 4000, "2027-01-04T05:50Z")]),
    snapshot("2027-01-04T18:01Z", [gold("2", "Monday", price, "2027-01-04T{time}Z")]),
  ])

  expect_actions(paper, "1#1 1#1 show 01-04T05:50:00\n{row}")
}
