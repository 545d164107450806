// What a report holds, and the exit code that goes with it.
import server/scenarios { CommandResult, start_command }
import ../feed { Item }
import ./folders { File, Folder, hourly, run, snapshot, with_folders }
import ./news {
  bare_metro, bare_wheat, canal_traffic, faulty, harvest, healthy, healthy_report, metro_line,
  on_monday, storm,
}

with scenarios

const faulty_report = """
  faulty: 1 fault
    2 versions of the feed, 2 stories, 0 ordinary corrections

    Reissued as new: 2 stories came back under a new identifier.
      Smallest pair:
        20270108T1100+0200.xml (2 items)
          id:       2
          link:     /wheat/2
          headline: حصاد القمح
        20270108T1000Z.xml (2 items)
          id:       4
          link:     /wheat/2
          headline: حصاد القمح

  """

test "each publisher gets a report, and a fault sets the exit code" {
  folders = [healthy, faulty]
  expect run("healthy", folders) == CommandResult { stdout: healthy_report }
  expect run("faulty healthy", folders)
    == CommandResult { exit_code: 1, stdout: "{faulty_report}\n{healthy_report}" }
  expect run("--all faulty", folders).stdout.count("/metro/1") == 2
  expect run("", folders).exit_code == 2
}

test "a recycled identifier and a creeping date are each counted, and shown" {
  cairo = Folder("cairo", [10, 11, 12].map(hour => {
    creeping = Item { ..bare_metro, id: "1", date: "2027-01-08T{hour}:00Z" }
    sharing = Item { ..bare_wheat, id: "1", updated: "soon" }
    items: List<Item> = if hour == 12 { [sharing, creeping] } else { [creeping] }
    snapshot("20270108T{hour}00Z", items)
  }))

  stdout = """
    cairo: 2 faults
      3 versions of the feed, 2 stories, 0 ordinary corrections
      Couldn't read or check 1 date.

      Recycled identifiers: 1 identifier was given to a different story.
        Smallest pair:
          20270108T1100Z.xml (1 item)
            id:       1
            link:     /metro/1
            date:     2027-01-08T11:00Z
            headline: افتتاح المترو
          20270108T1200Z.xml (2 items)
            id:       1
            link:     /wheat/2
            updated:  soon
            headline: حصاد القمح

      Bumped dates: 1 story got a later date with no change in wording, 2 times in all.
        Smallest pair:
          20270108T1000Z.xml (1 item)
            id:       1
            link:     /metro/1
            date:     2027-01-08T10:00Z
            headline: افتتاح المترو
          20270108T1100Z.xml (1 item)
            id:       1
            link:     /metro/1
            date:     2027-01-08T11:00Z
            headline: افتتاح المترو

    """

  expect run("cairo", [cairo]) == CommandResult { exit_code: 2, stdout }
}

test "a snapshot that lists a story twice is paired with itself" {
  items = [Item { ..bare_wheat, id: "2" }, Item { ..bare_wheat, id: "1" }]
  stdout = run("cairo", [Folder("cairo", [snapshot("20270108T0900Z", items)])]).stdout
  expect stdout.contains("      the same snapshot\n        id:       2\n")
}

test "--all shows a pair for each story, with the smallest first" {
  nile = hourly("nile", [
    [metro_line, harvest, canal_traffic],
    [
      Item { ..storm, id: canal_traffic.id, date: on_monday("06:55") },
      Item { ..metro_line, date: on_monday("06:50") },
      Item { ..harvest, date: on_monday("06:40") },
    ],
    [Item { ..metro_line, date: on_monday("07:50") }],
  ])

  stdout = """
    nile: 2 faults
      3 versions of the feed, 4 stories, 0 ordinary corrections

      Recycled identifiers: 1 identifier was given to a different story.
        Smallest pair:
          20270104T060100Z.xml (3 items)
            id:       3
            link:     https://p.example/story/3
            date:     Mon, 04 Jan 2027 05:30:00 +0000
            headline: Canal traffic rises
            summary:  Sixty ships crossed northward carrying grain and fuel
          20270104T070100Z.xml (3 items)
            id:       3
            link:     https://p.example/story/4
            date:     Mon, 04 Jan 2027 06:55:00 +0000
            headline: Storm hits Alexandria
            summary:  Heavy rain closed the port and flooded coastal roads overnight

      Bumped dates: 2 stories got a later date with no change in wording, 3 times in all.
        Smallest pair:
          20270104T070100Z.xml (3 items)
            id:       1
            link:     https://p.example/story/1
            date:     Mon, 04 Jan 2027 06:50:00 +0000
            headline: Metro line opens
            summary:  The minister opened the first stage linking Giza with Fustat on time
          20270104T080100Z.xml (1 item)
            id:       1
            link:     https://p.example/story/1
            date:     Mon, 04 Jan 2027 07:50:00 +0000
            headline: Metro line opens
            summary:  The minister opened the first stage linking Giza with Fustat on time
        Also:
          20270104T060100Z.xml (3 items)
            id:       2
            link:     https://p.example/story/2
            date:     Mon, 04 Jan 2027 05:40:00 +0000
            headline: Wheat harvest begins
            summary:  Silos take the crop from farmers across Minya
          20270104T070100Z.xml (3 items)
            id:       2
            link:     https://p.example/story/2
            date:     Mon, 04 Jan 2027 06:40:00 +0000
            headline: Wheat harvest begins
            summary:  Silos take the crop from farmers across Minya

    """

  expect run("--all nile", [nile]) == CommandResult { exit_code: 1, stdout }
}

test "a report shows links as they were written, and counts the files that were skipped" {
  first = Item { ..metro_line, summary: "" }
  tracked = Item { ..first, id: "2", link: "http://www.p.example/story/1/?utm_source=rss#top" }
  nile = hourly("nile", [[tracked, first]])
    .plus(snapshot("latest", [first]))
    .plus(File { name: ".notes", text: "not a feed\n" })
  stdout = """
    nile: 1 fault in the snapshots that could be read
      1 version of the feed, 1 story, 0 ordinary corrections
      Skipped 1 file.

      Reissued as new: 1 story came back under a new identifier.
        Smallest pair:
          20270104T060100Z.xml (2 items)
            id:       1
            link:     https://p.example/story/1
            date:     Mon, 04 Jan 2027 05:50:00 +0000
            headline: Metro line opens
          the same snapshot
            id:       2
            link:     http://www.p.example/story/1/?utm_source=rss#top
            date:     Mon, 04 Jan 2027 05:50:00 +0000
            headline: Metro line opens

    """

  stderr =
    "feedcheck: nile/latest.xml: it isn't named for a fetch time, such as 20270108T090000Z.xml\n"
  expect run("nile", [nile]) == CommandResult { exit_code: 2, stdout, stderr }
}

test "an unchanged feed with a new build date changes nothing" {
  rebuilt = snapshot("20270108T0959Z", faulty.files[0].items.reversed())
    .replace("<channel>", "<channel><lastBuildDate>now</lastBuildDate>")
  expect run("faulty", [faulty.plus(rebuilt)]).stdout == faulty_report
}

test "odd dates are counted, and a feed can't send escapes to the terminal" {
  item = Item { ..bare_wheat, id: "\u{1b}[2J\n", date: "soon" }
  stdout = run("healthy", [healthy.plus(snapshot("20270108T1100Z", [item]))]).stdout
  expect stdout.contains("Couldn't read or check 1 date.")
  expect stdout.contains("id:       \u{fffd}[2J\n")
}

test "a reader that goes away ends the tool with 141" {
  with_folders([healthy], () => {
    process = start_command("healthy")
    process.close_output()
    expect process.wait_for_exit(1m) == 141
  })
}
