// What a report holds, and the exit code that goes with it.
import server/scenarios { CommandResult, start_command }
import ../feed { Item }
import ./folders { Folder, run, snapshot, with_folders }
import ./news { bare_metro, bare_wheat, faulty, healthy, healthy_report }

with scenarios

const faulty_report = """
  faulty: 1 fault
    2 versions of the feed, 2 stories, 0 ordinary corrections

    Reissued as new: 2 stories came back under a new identifier.
      Smallest pair:
        20270108T1100+0200.xml (2 items)
          id:       2
          link:     /wheat/2
          headline: حصاد القمح
        20270108T1000Z.xml (2 items)
          id:       4
          link:     /wheat/2
          headline: حصاد القمح

  """

test "each publisher gets a report, and a fault sets the exit code" {
  folders = [healthy, faulty]
  expect run("healthy", folders) == CommandResult { stdout: healthy_report }
  expect run("faulty healthy", folders)
    == CommandResult { exit_code: 1, stdout: "{faulty_report}\n{healthy_report}" }
  expect run("--all faulty", folders).stdout.count("/metro/1") == 2
  expect run("", folders).exit_code == 2
}

test "a recycled identifier and a creeping date are each counted, and shown" {
  cairo = Folder("cairo", [10, 11, 12].map(hour => {
    creeping = Item { ..bare_metro, id: "1", date: "2027-01-08T{hour}:00Z" }
    sharing = Item { ..bare_wheat, id: "1", updated: "soon" }
    items: List<Item> = if hour == 12 { [sharing, creeping] } else { [creeping] }
    snapshot("20270108T{hour}00Z", items)
  }))

  stdout = """
    cairo: 2 faults
      3 versions of the feed, 2 stories, 0 ordinary corrections
      Couldn't read or check 1 date.

      Recycled identifiers: 1 identifier was given to a different story.
        Smallest pair:
          20270108T1100Z.xml (1 item)
            id:       1
            link:     /metro/1
            date:     2027-01-08T11:00Z
            headline: افتتاح المترو
          20270108T1200Z.xml (2 items)
            id:       1
            link:     /wheat/2
            updated:  soon
            headline: حصاد القمح

      Bumped dates: 1 story got a later date with no change in wording, 2 times in all.
        Smallest pair:
          20270108T1000Z.xml (1 item)
            id:       1
            link:     /metro/1
            date:     2027-01-08T10:00Z
            headline: افتتاح المترو
          20270108T1100Z.xml (1 item)
            id:       1
            link:     /metro/1
            date:     2027-01-08T11:00Z
            headline: افتتاح المترو

    """

  expect run("cairo", [cairo]) == CommandResult { exit_code: 2, stdout }
}

test "a snapshot that lists a story twice is paired with itself" {
  items = [Item { ..bare_wheat, id: "2" }, Item { ..bare_wheat, id: "1" }]
  stdout = run("cairo", [Folder("cairo", [snapshot("20270108T0900Z", items)])]).stdout
  expect stdout.contains("      the same snapshot\n        id:       2\n")
}

test "an unchanged feed with a new build date changes nothing" {
  rebuilt = snapshot("20270108T0959Z", faulty.files[0].items.reversed())
    .replace("<channel>", "<channel><lastBuildDate>now</lastBuildDate>")
  expect run("faulty", [faulty.plus(rebuilt)]).stdout == faulty_report
}

test "odd dates are counted, and a feed can't send escapes to the terminal" {
  item = Item { ..bare_wheat, id: "\u{1b}[2J\n", date: "soon" }
  stdout = run("healthy", [healthy.plus(snapshot("20270108T1100Z", [item]))]).stdout
  expect stdout.contains("Couldn't read or check 1 date.")
  expect stdout.contains("id:       \u{fffd}[2J\n")
}

test "a reader that goes away ends the tool with 141" {
  with_folders([healthy], () => {
    process = start_command("healthy")
    process.close_output()
    expect process.wait_for_exit(1m) == 141
  })
}
