// Which items get a line from --actions, and what its fields hold.
import server/scenarios { CommandResult }
import ../feed { Item }
import ./folders { Folder, expect_actions, run, snapshot }
import ./news { books, canal, faulty, football, healthy, in_cairo, metro, rain, tomb, wheat }

with scenarios

test "--actions prints only its lines, by publisher and then by fetch" {
  // A publisher is named as it was given.
  stdout = Folder("healthy/", healthy.files).lines("""
    1#2 1#2 show 01-08T09:00:00
    1#1 1#1 show 01-08T09:00:00
    """)
    + faulty.lines("""
      1#2 1#2 show 01-08T09:00:00
      1#1 1#1 show 01-08T09:00:00
      2#2 1#2 hide 01-08T09:00:00 reissued
      2#1 1#1 hide 01-08T09:00:00 reissued
      """)

  expect run("--actions healthy/ faulty", [healthy, faulty])
    == CommandResult { exit_code: 1, stdout }
}

const corrected = Item { ..metro, summary: "{metro.summary} صباحا" }

test "corrections are updates, and bumps and reissues are hidden" {
  nile = Folder("nile", [
    snapshot("20270108T080000Z", [wheat, metro]),
    snapshot("20270108T090000Z", [
      Item { ..wheat, date: in_cairo("10:50") },
      Item { ..corrected, date: in_cairo("10:40") },
    ]),
    snapshot("20270108T100000Z", [
      Item { ..corrected, id: "104", date: in_cairo("11:50") },
      Item { ..rain, id: wheat.id, date: in_cairo("11:45") },
    ]),
  ])

  expect_actions(nile, """
    1#2 1#2 show   01-08T07:05:00
    1#1 1#1 show   01-08T07:20:00
    2#2 1#2 update 01-08T07:05:00
    2#1 1#1 hide   01-08T07:20:00 bumped
    3#2 3#2 show   01-08T09:45:00 recycled
    3#1 1#2 hide   01-08T07:05:00 reissued
    """)
}

test "an item that stays, comes back or gains vowel marks gets no second line" {
  marked = Item { ..metro, headline: metro.headline.replace("افتتاح الخط", "اِفْتِتَاح الخَطّ") }
  tracked = Item { ..wheat, link: "{wheat.link}?utm_source=rss" }
  nile = Folder("nile", [
    snapshot("20270108T080000Z", [metro, wheat, metro]),
    snapshot("20270108T081500Z", [wheat, metro]),
    snapshot("20270108T090000Z", [wheat]),
    snapshot("20270108T100000Z", [marked, wheat]),
    snapshot("20270108T110000Z", [tracked, Item { ..rain, date: in_cairo("12:30") }, metro]),
  ])

  expect_actions(nile, """
    1#3 1#3 show 01-08T07:05:00
    1#2 1#2 show 01-08T07:20:00
    5#2 5#2 show 01-08T10:30:00
    5#1 1#2 hide 01-08T07:20:00
    """)
}

test "a corrected reissue is an update, and an old wording is hidden" {
  nile = Folder("nile", [
    snapshot("20270108T080000Z", [metro]),
    snapshot("20270108T090000Z", [Item { ..corrected, id: "105", date: in_cairo("10:40") }]),
    snapshot("20270108T100000Z", [Item { ..metro, id: "106", date: in_cairo("11:55") }]),
    snapshot("20270108T110000Z", [Item { ..corrected, id: "106", date: in_cairo("12:55") }]),
  ])

  expect_actions(nile, """
    1#1 1#1 show   01-08T07:05:00
    2#1 1#1 update 01-08T07:05:00 reissued
    3#1 1#1 hide   01-08T07:05:00 reissued
    4#1 1#1 hide   01-08T07:05:00
    """)
}

test "a feed that numbers its items by position shows each story once" {
  nile = Folder("nile", [
    snapshot("20270108T080000Z", [Item { ..wheat, id: "1" }, Item { ..metro, id: "2" }]),
    snapshot("20270108T090000Z", [
      Item { ..rain, id: "1", date: in_cairo("10:30") },
      Item { ..wheat, id: "2" },
      Item { ..metro, id: "3" },
    ]),
  ])

  expect_actions(nile, """
    1#2 1#2 show 01-08T07:05:00
    1#1 1#1 show 01-08T07:20:00
    2#3 1#2 hide 01-08T07:05:00 reissued
    2#2 1#1 hide 01-08T07:20:00 recycled reissued
    2#1 2#1 show 01-08T08:30:00 recycled
    """)
}

test "a date that's impossible or in the future gives way to the fetch" {
  last_night = Item { ..metro, date: "Thu, 07 Jan 2027 20:00:00 +0000" }
  nile = Folder("nile", [
    snapshot("20270108T080000Z", [last_night]),
    snapshot("20270108T090000Z", [
      Item { ..canal, date: "Fri, 08 Jan 2027 09:00:01 +0000" },
      Item { ..tomb, date: "Fri, 08 Jan 2027 07:30:01 +0000" },
      Item { ..football, date: "Fri, 08 Jan 2027 07:30:00 +0000" },
      Item { ..books, date: "Thu, 07 Jan 2027 22:00:00 +0000" },
      last_night,
      Item { ..wheat, date: "Thu, 07 Jan 2027 15:10:00 +0000" },
    ]),
  ])

  expect_actions(nile, """
    1#1 1#1 show 01-07T20:00:00
    2#6 2#6 show 01-07T15:10:00
    2#4 2#4 show 01-07T22:00:00
    2#3 2#3 show 01-08T09:00:00
    2#2 2#2 show 01-08T07:30:01
    2#1 2#1 show 01-08T09:00:00
    """)
}

test "missing and odd parts of an Atom feed stay in their fields" {
  entries = [
    Item { ..tomb, id: "", link: "" },
    Item {
      ..rain,
      id: `a","action":"hide\`,
      link: "{rain.link}?a=1&b=2",
      date: "2027-01-08T07:40:00",
    },
    Item { ..books, id: "", link: "https://nile.example/مَعرض", date: "2027-01-08T09:50:00Z" },
    Item { ..wheat, link: "", date: "", updated: "2027-01-08T09:20:30.9+02:00" },
    Item { ..metro, date: "2027-01-08T06:00:00Z", updated: "2027-01-08T07:00:00Z" },
  ]

  nile = Folder("nile", [snapshot("2027-01-08T10:00+02:00", entries, :atom)])
  stdout = nile.lines("""
    1#5 1#5 show 01-08T06:00:00
    1#4 1#4 show 01-08T07:20:30
    1#3 1#3 show 01-08T08:00:00
    1#2 1#2 show 01-08T08:00:00
    1#1 1#1 show 01-08T08:00:00
    """)

  stderr = "feedcheck: nile: couldn't check the time zone of 1 date\n"
  expect run("--actions nile", [nile]) == CommandResult { stdout, stderr }
}

test "--actions can't go with --all" {
  result = run(each("--actions --all healthy", "healthy -a --actions"), [healthy])
  expect result.exit_code == 2 and result.stdout.is_empty()
  expect result.stderr.contains("--all can't be used with --actions")
}
