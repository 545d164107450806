// A later date is a bump, unless it comes with a correction.
import server/scenarios { CommandResult }
import ../feed { Item }
import ./folders { File, Folder, Format, expect_actions, hourly, run, snapshot }
import ./news { bare_metro, metro_line, on_monday }

with scenarios

// The two items are fetched an hour apart, with one of their elements under another name.
fn with_renamed_part(items: [Item; 2], usual: Str, renamed: Str) -> Folder {
  Folder("cairo", [
    snapshot("20270108T1000Z", [items[0]]).replace(usual, renamed),
    snapshot("20270108T1100Z", [items[1]]).replace(usual, renamed),
  ])
}

test "a bump is found under the prefix that .NET gives Atom's parts" {
  items = [
    Item { ..bare_metro, updated: "2027-01-08T09:50Z" },
    Item { ..bare_metro, updated: "2027-01-08T10:50Z" },
  ]

  cairo = with_renamed_part(items, "atom:updated", "a10:updated")
  expect run("cairo", [cairo]).stdout.contains("Bumped dates: 1 story")
}

test "a correction isn't a bump, whichever part holds the body" {
  items = [
    Item { ..bare_metro, summary: "16 محطة", date: "2027-01-08T09:50Z" },
    Item { ..bare_metro, summary: "17 محطة", date: "2027-01-08T10:50Z" },
  ]

  cairo = with_renamed_part(items, "description", each("a10:content", "dc:description"))
  stdout = "cairo: no faults\n  2 versions of the feed, 1 story, 1 ordinary correction\n"
  expect run("cairo", [cairo]) == CommandResult { stdout }
}

// Rewrites a snapshot of one item as RSS 1.0, with the names that such feeds give its parts.
fn in_rss_1(file: File) -> File {
  id = file.items[0].id
  file
    .replace(
      "<rss><channel><item><guid>{id}</guid>",
      "<rdf:RDF><channel/><item rdf:about=\"{id}\">",
    )
    .replace("</channel></rss>", "</rdf:RDF>")
    .replace("pubDate", "dc:date")
    .replace("atom:updated", "dcterms:modified")
}

test "new markup and vowel marks don't hide a bump, in RSS 1.0 with an Arabic date" {
  first = Item {
    ..metro_line,
    headline: "الأهلي يفوز بالدوري",
    summary: "<![CDATA[<p>سجل المهاجم هدفين</p>]]>",
    date: "الاثنين، ٠٤ يناير ٢٠٢٧ ٠٧:٥٠ ص +0200",
    updated: "2027-01-04T05:55:00Z",
  }

  second = Item {
    ..first,
    headline: "الأهلي يَفوز بالدوري",
    summary: "<![CDATA[<div><b>سجل</b> المهاجم هدفين</div>]]>",
    updated: "2027-01-04T06:55:00Z",
  }

  nile = Folder("nile", hourly("nile", [[first], [second]]).files.map(in_rss_1))
  stdout = """
    nile: 1 fault
      2 versions of the feed, 1 story, 0 ordinary corrections

      Bumped dates: 1 story got a later date with no change in wording.
        Smallest pair:
          20270104T060100Z.xml (1 item)
            id:       1
            link:     https://p.example/story/1
            date:     الاثنين، ٠٤ يناير ٢٠٢٧ ٠٧:٥٠ ص +0200
            updated:  2027-01-04T05:55:00Z
            headline: الأهلي يفوز بالدوري
            summary:  سجل المهاجم هدفين
          20270104T070100Z.xml (1 item)
            id:       1
            link:     https://p.example/story/1
            date:     الاثنين، ٠٤ يناير ٢٠٢٧ ٠٧:٥٠ ص +0200
            updated:  2027-01-04T06:55:00Z
            headline: الأهلي يَفوز بالدوري
            summary:  سجل المهاجم هدفين

    """

  expect run("nile", [nile]) == CommandResult { exit_code: 1, stdout }
}

// A story with a short summary, whose link and date move on at each hourly fetch.
fn creeping(fetch: Int) -> Item {
  Item {
    ..metro_line,
    link: "{metro_line.link}?t={fetch}",
    summary: "Trains now run from Giza to Fustat",
    date: on_monday("0{5 + fetch}:50"),
  }
}

test "a changing link doesn't hide creeping dates" {
  expect_actions(hourly("paper", List.filled_by(4, fetch => [creeping(fetch)].list())), """
    1#1 1#1 show 01-04T05:50:00
    2#1 1#1 hide 01-04T05:50:00 bumped
    3#1 1#1 hide 01-04T05:50:00 bumped
    4#1 1#1 hide 01-04T05:50:00 bumped
    """)
}

test "a correction at a new link is no bump" {
  corrected = Item { ..creeping(1), summary: "{creeping(1).summary} daily" }
  expect_actions(hourly("paper", [[creeping(0)], [corrected]]), """
    1#1 1#1 show   01-04T05:50:00
    2#1 1#1 update 01-04T05:50:00
    """)
}

test "a bare headline at a new link is no bump" {
  first = Item { ..metro_line, headline: "Match results", summary: "" }
  second = Item { ..first, link: "https://p.example/story/2", date: on_monday("06:50") }
  expect_actions(
    hourly("paper", [[first], [second]], each(Format.rss, Format.rss_with_blanks)),
    """
      1#1 1#1 show 01-04T05:50:00
      2#1 1#1 hide 01-04T05:50:00
      """,
  )
}
