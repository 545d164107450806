// Whatever couldn't be read or checked is reported, with or without --actions and --since.
import server/scenarios { CommandResult, run_command }
import ../feed { Item }
import ./folders { File, Folder, run, snapshot, with_folders }
import ./news {
  bare_metro, canal, faulty, headlines, healthy, healthy_report, metro, numbered, rain,
}

with scenarios

test "a snapshot that can't be read is reported, and the rest are checked" {
  (file, reason) = each(
    (File { name: "20270108T0930Z.xml", text: "<html></html>" }, "it isn't an RSS or Atom feed"),
    (
      File { name: "20270108T0930Z.xml", text: "<rss>" },
      "an element is never closed, so the file may have been cut short",
    ),
    (
      snapshot("20270108T0930Z", [bare_metro])
        .replace("<channel>", "<channel/>")
        .replace("</channel>", ""),
      "an item is misplaced or misspelled, so it would be missed",
    ),
    (File { name: "latest.xml" }, "it isn't named for a fetch time, such as 20270108T090000Z.xml"),
  )

  stdout = healthy_report.replace("faults", "faults in the snapshots that could be read")
  expect run("healthy", [healthy.plus(file)]) == CommandResult {
    exit_code: 2,
    stdout: "{stdout}  Skipped 1 file.\n",
    stderr: "feedcheck: healthy/{file.name}: {reason}\n",
  }
}

test "a snapshot that can't be opened is reported, and outweighs a fault" {
  folders = [faulty.plus(File { name: "20270108T0930Z.xml/inside" }), healthy]
  result = run(each("faulty healthy", "healthy faulty"), folders)
  expect result.exit_code == 2
  expect result.stdout.contains("faulty: 1 fault in the snapshots that could be read\n")
  expect result.stderr.starts_with("feedcheck: faulty/20270108T0930Z.xml: ")
}

test "a snapshot that can't be read gives no lines, and is reported on standard error" {
  sinai =
    Folder("sinai", [snapshot("20270108T080000Z", [Item { ..canal, date: "08/01/2027 09:50" }])])
  delta = Folder("delta", [snapshot("20270108T080000Z", [])])
  nile = Folder("nile", [
    snapshot("20270108T080000Z", [metro]),
    snapshot("20270108T090000Z", [rain, metro]).replace("Date></item></channel></rss>", ""),
    snapshot("20270108T100000Z", [rain, metro]),
  ])

  stdout = sinai.lines("1#1 1#1 show 01-08T08:00:00") + nile.lines("""
    1#1 1#1 show 01-08T07:05:00
    3#1 3#1 show 01-08T08:45:00
    """)

  stderr = """
    feedcheck: sinai: couldn't read or check 1 date
    feedcheck: delta: not checked, since it has no item that could be read
    feedcheck: nile/20270108T090000Z.xml: {feed.Problem.unclosed.message}

    """

  expect run("--actions sinai delta nile", [sinai, delta, nile])
    == CommandResult { exit_code: 2, stdout, stderr }
}

test "a file after --since that can't be read is reported" {
  nile = Folder("nile", [
    snapshot("20270108T080000Z", [metro]),
    File { name: "20270108T090000Z.xml", text: "<rss><channel>\n<item><guid>102</guid><title>بدء" },
    snapshot("20270108T100000Z", [canal, metro]),
  ])

  stdout = nile.lines("""
    1#1 1#1 show 01-08T07:05:00
    3#1 3#1 show 01-08T09:30:00
    """)

  stderr = "feedcheck: nile/20270108T090000Z.xml: {feed.Problem.unclosed.message}\n"
  expect run("--since 20270101T000000Z.xml --actions nile", [nile])
    == CommandResult { exit_code: 2, stdout, stderr }
}

test "whichever read or write fails, the report is whole or says that it isn't" {
  with_folders([healthy], () => {
    result = simulate(except: [:crash, :power_loss], () => run_command("healthy"))
    if result.stderr.contains("feedcheck: the output is incomplete: ") {
      expect result.exit_code == 3
    } else if result != CommandResult { stdout: healthy_report } {
      expect result.exit_code == 2 and not result.stderr.is_empty()
      expect not result.stdout.contains("no faults\n")
    }
  })
}

test "whichever read or write fails, the lines are whole or say that they aren't" {
  with_folders([faulty], () => {
    whole = run_command("--actions faulty")
    result = simulate(except: [:crash, :power_loss], () => run_command("--actions faulty"))
    if result.stderr.contains("feedcheck: the output is incomplete: ") {
      expect result.exit_code == 3
    } else if result != whole {
      expect result.exit_code == 2 and not result.stderr.is_empty()
    }
  })
}

test "a folder with no snapshots isn't healthy" {
  name = each("missing", "empty")
  result = run("{name} healthy", [Folder("empty", [File { name: ".keep" }]), healthy])
  expect result.exit_code == 2
  expect result.stdout
    == "{name}: not checked, since it has no snapshot that could be read\n\n{healthy_report}"
}

test "a correction to wording that can't be read isn't a bump" {
  first = numbered(1, headlines[0], "Fri, 08 Jan 2027 07:50:00 GMT")
  second = numbered(1, "{headlines[0]} رسميا", "Fri, 08 Jan 2027 08:50:00 GMT")
  nile = Folder("nile", [
    snapshot("20270108T080000Z", [first]).replace("title>", "headline>"),
    snapshot("20270108T090000Z", [second]).replace("title>", "headline>"),
  ])

  reason = "it has items, but nothing in them could be read"
  expect run("nile", [nile]) == CommandResult {
    exit_code: 2,
    stdout: "nile: not checked, since it has no snapshot that could be read\n",
    stderr: "feedcheck: nile/20270108T080000Z.xml: {reason}\n"
      + "feedcheck: nile/20270108T090000Z.xml: {reason}\n",
  }
}

test "a publisher that never had an item isn't healthy, but one that ran out is" {
  item = numbered(1, headlines[0], "Fri, 08 Jan 2027 07:50:00 GMT")
  folders = [
    Folder("empty", [snapshot("20270108T080000Z", []), snapshot("20270108T090000Z", [])]),
    Folder("quiet", [snapshot("20270108T080000Z", [item]), snapshot("20270108T090000Z", [])]),
  ]

  empty = "empty: not checked, since it has no item that could be read\n"
  quiet = "quiet: no faults\n  2 versions of the feed, 1 story, 0 ordinary corrections\n"
  expect run("empty quiet", folders) == CommandResult { exit_code: 2, stdout: "{empty}\n{quiet}" }
  expect run("quiet", folders) == CommandResult { stdout: quiet }
}

// What one fetch saved.
table Saved  | text: Str {
  no_items   | "<rss><channel/></rss>"
  attributes | `<rss><channel><story title="Metro"/></channel></rss>`
  no_wording | "<rss><channel><item><guid>1</guid></item></channel></rss>"
  cut_short  | "<rss><channel><item><title>Metro</title></item>"
  story      | "<rss><channel><item><title>Metro</title></item></channel></rss>"
}

type Fetches = List<Saved> where it.size <= 5

// The fetches are an hour apart, from 10:00 on.
fn nile_after(fetches: Fetches) -> Folder {
  files = List.filled_by(fetches.size, hour => {
    File { name: "20270108T1{hour}00Z.xml", text: fetches[hour].text }
  })

  Folder("nile", files).plus(File { name: ".keep" })
}

test "exit 0 takes an item with wording, and every snapshot read" (fetches: Fetches) {
  result = run(each("nile healthy", "healthy nile"), [nile_after(fetches), healthy])
  skipped = fetches.count(saved => saved is :no_wording | :cut_short)
  expect result.stderr.lines().size == skipped
  expect result.exit_code == if fetches.has(:story) and skipped == 0 { 0 } else { 2 }
  if fetches.has(:story) {
    expect result.stdout.contains("nile: no faults")
  } else {
    lacking = if skipped == fetches.size { "snapshot" } else { "item" }
    expect result.stdout.replace(healthy_report, "").trim()
      == "nile: not checked, since it has no {lacking} that could be read"
  }
}

test "--since changes no warning or exit code, so an earlier file that's lost is still reported" (
  fetches: Fetches,
) {
  nile = nile_after(fetches)
  whole = run("--actions nile", [nile])
  for hour in 0..5 {
    stdout = if fetches.first_items(hour + 1).has(:story) { "" } else { whole.stdout }
    expect run("--actions --since 20270108T1{hour}00Z nile", [nile])
      == CommandResult { ..whole, stdout }
  }
}

test "a creeping date that can't be read doesn't exit with 0" {
  files = [("08", "09:50"), ("09", "10:50"), ("10", "11:50")].map(((hour, time)) => {
    snapshot("20270108T{hour}0000Z", [numbered(1, headlines[0], "08/01/2027 {time}")])
  })

  stdout = """
    nile: no faults
      3 versions of the feed, 1 story, 0 ordinary corrections
      Couldn't read or check 3 dates.

    """

  expect run("nile", [Folder("nile", files)]) == CommandResult { exit_code: 2, stdout }
}

test "dates with no known zone get a warning" {
  items = [
    numbered(3, headlines[2], "Fri, 08 Jan 2027 14:50:00 CAT"),
    numbered(2, headlines[1], "2027-01-08T13:50:00"),
    numbered(1, headlines[0], "2027-01-08T12:50:00"),
  ]

  nile = Folder("nile", [
    snapshot("20270108T080000Z", items[2..]),
    snapshot("20270108T090000Z", items[1..]),
    snapshot("20270108T100000Z", items),
    snapshot("20270108T110000Z", items),
  ])

  stdout = """
    nile: no faults
      3 versions of the feed, 3 stories, 0 ordinary corrections
      Couldn't check the time zone of 3 dates.

    """

  expect run("nile", [nile]) == CommandResult { stdout }
}

table Written  | text: Str {
  missing      | ""
  zoned        | "Fri, 08 Jan 2027 09:50:00 +0200"
  slashes      | "08/01/2027 09:50"
  odd_offset   | "Fri, 08 Jan 2027 09:50:00 GMT+2"
  no_zone      | "2027-01-08T09:50:00"
  unknown_zone | "Fri, 08 Jan 2027 09:50:00 CAT"
  only_a_day   | "2027-01-08"
}

// An item's dates. It's listed twice if it's `reissued`, which is a fault.
data Dated { published: Written, updated: Written, is_reissued: Bool }
type DatedItems = List<Dated> where 1 <= it.size <= 5

fn Dated.item(self, number: Int) -> Item {
  Item { ..numbered(number, headlines[number], @published.text), updated: @updated.text }
}

test "dates that weren't checked are counted once, and any unread one means 2" (
  drafts: DatedItems,
) {
  var items = List<Item>(), files = List<File>(), written = List<Written>()
  for number, draft in drafts {
    var ids: List<Text> = ["{number}"]
    if draft.is_reissued { ids.push("new{number}") }
    for id in ids {
      items.insert(0, Item { ..draft.item(number), id })
      written.extend([draft.published, draft.updated])
    }

    files.push(snapshot("20270108T08{number}0Z", items, :rss_with_blanks))
    files.push(snapshot("20270108T08{number}5Z", items, :rss_with_blanks))
  }

  unread = written.count(date => date is :slashes | :odd_offset)
  var warnings = List<Text>()
  if unread > 0 {
    warnings.push("  Couldn't read or check {unread.with_noun("date", "dates")}.")
  }

  zoneless = written.count(date => date is :no_zone | :unknown_zone | :only_a_day)
  if zoneless > 0 {
    warnings.push("  Couldn't check the time zone of {zoneless.with_noun("date", "dates")}.")
  }

  result = run("nile healthy", [Folder("nile", files), healthy])
  expect result.stdout.cut_text("\n\n").0.lines()[2..].map(line => copy line) == warnings
  has_fault = drafts.any(draft => draft.is_reissued)
  expect result.exit_code == if unread > 0 { 2 } else if has_fault { 1 } else { 0 }
}

test "--actions has the report's exit code and warnings" (fetches: Fetches, drafts: DatedItems) {
  files = List.filled_by(drafts.size, number => {
    snapshot("20270108T08{number}0Z", [drafts[number].item(number)], :rss_with_blanks)
  })

  folders = [nile_after(fetches), Folder("delta", files)]
  name = each("nile", "delta", "missing")
  (reported, result) = (run(name, folders), run("--actions {name}", folders))
  warnings = reported.stdout.lines().filter_map(line => {
    if line.contains("not checked") { return "feedcheck: {line}\n" }
    "feedcheck: {name}: couldn't {(try line.strip_prefix("  Couldn't ")).trim_suffix(".")}\n"
  })

  expect result.exit_code == reported.exit_code
  expect result.stderr == reported.stderr + warnings.join("")
  expect result.stdout.is_empty() == reported.stdout.contains("not checked")
}
