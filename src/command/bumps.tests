// A later date is a bump, unless it comes with a correction.
import server/scenarios { CommandResult }
import ../feed { Item }
import ./folders { Folder, Format, expect_actions, hourly, run, snapshot }
import ./news { bare_metro, metro_line, on_monday }

with scenarios

// The two items are fetched an hour apart, with one of their elements under another name.
fn with_renamed_part(items: [Item; 2], usual: Str, renamed: Str) -> Folder {
  Folder("cairo", [
    snapshot("20270108T1000Z", [items[0]]).replace(usual, renamed),
    snapshot("20270108T1100Z", [items[1]]).replace(usual, renamed),
  ])
}

test "a bump is found under the prefix that .NET gives Atom's parts" {
  items = [
    Item { ..bare_metro, updated: "2027-01-08T09:50Z" },
    Item { ..bare_metro, updated: "2027-01-08T10:50Z" },
  ]

  cairo = with_renamed_part(items, "atom:updated", "a10:updated")
  expect run("cairo", [cairo]).stdout.contains("Bumped dates: 1 story")
}

test "a correction isn't a bump, whichever part holds the body" {
  items = [
    Item { ..bare_metro, summary: "16 محطة", date: "2027-01-08T09:50Z" },
    Item { ..bare_metro, summary: "17 محطة", date: "2027-01-08T10:50Z" },
  ]

  cairo = with_renamed_part(items, "description", each("a10:content", "dc:description"))
  stdout = "cairo: no faults\n  2 versions of the feed, 1 story, 1 ordinary correction\n"
  expect run("cairo", [cairo]) == CommandResult { stdout }
}

// A story with a short summary, whose link and date move on at each hourly fetch.
fn creeping(fetch: Int) -> Item {
  Item {
    ..metro_line,
    link: "{metro_line.link}?t={fetch}",
    summary: "Trains now run from Giza to Fustat",
    date: on_monday("0{5 + fetch}:50"),
  }
}

test "a changing link doesn't hide creeping dates" {
  expect_actions(hourly("paper", List.filled_by(4, fetch => [creeping(fetch)].list())), """
    1#1 1#1 show 01-04T05:50:00
    2#1 1#1 hide 01-04T05:50:00 bumped
    3#1 1#1 hide 01-04T05:50:00 bumped
    4#1 1#1 hide 01-04T05:50:00 bumped
    """)
}

test "a correction at a new link is no bump" {
  corrected = Item { ..creeping(1), summary: "{creeping(1).summary} daily" }
  expect_actions(hourly("paper", [[creeping(0)], [corrected]]), """
    1#1 1#1 show   01-04T05:50:00
    2#1 1#1 update 01-04T05:50:00
    """)
}

test "a bare headline at a new link is no bump" {
  first = Item { ..metro_line, headline: "Match results", summary: "" }
  second = Item { ..first, link: "https://p.example/story/2", date: on_monday("06:50") }
  expect_actions(
    hourly("paper", [[first], [second]], each(Format.rss, Format.rss_with_blanks)),
    """
      1#1 1#1 show 01-04T05:50:00
      2#1 1#1 hide 01-04T05:50:00
      """,
  )
}
