// These tests run the real main on a simulated machine.
import server/scenarios { CommandResult, run_command, start_command }

fn rss(items: [Str]) -> Text {
  "<rss><channel>{items.map(parts => "<item>{parts}</item>").join("")}</channel></rss>"
}

const metro = "<link>/metro/1</link><title>افتتاح المترو</title>"
const wheat = "<link>/wheat/2</link><title>حصاد القمح</title>"

// In "faulty", the names' order isn't the order of their times.
fn with_tool(scene: fn()) {
  files: List<(Text, Text)> = [
    ("healthy/20270108T0900Z.xml", rss([wheat, metro])),
    ("healthy/20270108T1000Z.xml", rss([wheat])),
    ("healthy/.DS_Store", ""),
    ("faulty/20270108T1100+0200.xml", rss(["<guid>1</guid>{metro}", "<guid>2</guid>{wheat}"])),
    ("faulty/20270108T1000Z.xml", rss(["<guid>3</guid>{metro}", "<guid>4</guid>{wheat}"])),
  ]

  with_files(files, scene)
}

// Takes each file's path and text.
pub fn with_files(files: [(Text, Text)], scene: fn()) {
  scenarios.run(
    main,
    autostart: false,
    files: files.map(((name, text)) => (name[..], text[..])),
    scene,
  )
}

const healthy = """
  healthy: no faults
    2 versions of the feed, 2 stories, 0 ordinary corrections

  """

const faulty = """
  faulty: 1 fault
    2 versions of the feed, 2 stories, 0 ordinary corrections

    Reissued as new: 2 stories came back under a new identifier.
      Smallest pair:
        20270108T1100+0200.xml (2 items)
          id:       2
          link:     /wheat/2
          headline: حصاد القمح
        20270108T1000Z.xml (2 items)
          id:       4
          link:     /wheat/2
          headline: حصاد القمح

  """

test "each publisher gets a report, and a fault sets the exit code" with scenarios {
  with_tool(() => {
    expect run_command("healthy") == CommandResult { stdout: healthy }
    expect run_command("faulty healthy")
      == CommandResult { exit_code: 1, stdout: "{faulty}\n{healthy}" }
    expect run_command("--all faulty").stdout.count("/metro/1") == 2
    expect run_command("").exit_code == 2
  })
}

test "a recycled identifier and a creeping date are each counted, and shown" with scenarios {
  with_tool(() => {
    for hour in 10..13 {
      creeping = "<guid>1</guid>{metro}<pubDate>2027-01-08T{hour}:00Z</pubDate>"
      sharing = "<guid>1</guid>{wheat}<atom:updated>soon</atom:updated>"
      items = if hour == 12 { rss([sharing, creeping]) } else { rss([creeping]) }
      scenarios.write_file("cairo/20270108T{hour}00Z.xml", items)
    }

    stdout = """
      cairo: 2 faults
        3 versions of the feed, 2 stories, 0 ordinary corrections
        Couldn't read or check 1 date.

        Recycled identifiers: 1 identifier was given to a different story.
          Smallest pair:
            20270108T1100Z.xml (1 item)
              id:       1
              link:     /metro/1
              date:     2027-01-08T11:00Z
              headline: افتتاح المترو
            20270108T1200Z.xml (2 items)
              id:       1
              link:     /wheat/2
              updated:  soon
              headline: حصاد القمح

        Bumped dates: 1 story got a later date with no change in wording, 2 times in all.
          Smallest pair:
            20270108T1000Z.xml (1 item)
              id:       1
              link:     /metro/1
              date:     2027-01-08T10:00Z
              headline: افتتاح المترو
            20270108T1100Z.xml (1 item)
              id:       1
              link:     /metro/1
              date:     2027-01-08T11:00Z
              headline: افتتاح المترو

      """

    expect run_command("cairo") == CommandResult { exit_code: 2, stdout }
  })
}

test "a snapshot that lists a story twice is paired with itself" with scenarios {
  with_tool(() => {
    items = rss(["<guid>2</guid>{wheat}", "<guid>1</guid>{wheat}"])
    scenarios.write_file("cairo/20270108T0900Z.xml", items)
    expect run_command("cairo").stdout.contains("      the same snapshot\n        id:       2\n")
  })
}

test "an unchanged feed with a new build date changes nothing" with scenarios {
  with_tool(() => {
    items = rss(["<guid>2</guid>{wheat}", "<guid>1</guid>{metro}"])
    rebuilt = items.replace("<channel>", "<channel><lastBuildDate>now</lastBuildDate>")
    scenarios.write_file("faulty/20270108T0959Z.xml", rebuilt)
    expect run_command("faulty").stdout == faulty
  })
}

test "odd dates are counted, and a feed can't send escapes to the terminal" with scenarios {
  with_tool(() => {
    item = "<guid>\u{1b}[2J\n</guid><pubDate>soon</pubDate>{wheat}"
    scenarios.write_file("healthy/20270108T1100Z.xml", rss([item]))
    stdout = run_command("healthy").stdout
    expect stdout.contains("Couldn't read or check 1 date.")
    expect stdout.contains("id:       \u{fffd}[2J\n")
  })
}

test "a reader that goes away ends the tool with 141" with scenarios {
  with_tool(() => {
    process = start_command("healthy")
    process.close_output()
    expect process.wait_for_exit(1m) == 141
  })
}
