// Which lines --since leaves out, and which times it accepts.
import server/scenarios { CommandResult }
import ../feed { Item }
import ./folders { Folder, run, snapshot }
import ./news { canal, faulty, healthy, in_cairo, metro, rain, wheat }

with scenarios

const late_wheat = Item { ..wheat, date: in_cairo("10:20") }

test "--since may fall between two snapshots" {
  nile = Folder("nile", [
    snapshot("20270108T080000Z", [metro]),
    snapshot("20270108T090000Z", [rain, late_wheat]),
    snapshot("20270108T100000Z", [canal, rain]),
  ])

  stdout = nile.lines("""
    2#2 2#2 show 01-08T08:20:00
    2#1 2#1 show 01-08T08:45:00
    3#1 3#1 show 01-08T09:30:00
    """)

  expect run("--actions --since 20270108T083000Z nile", [nile]) == CommandResult { stdout }
}

test "a snapshot that's a second after --since is kept, whatever the zones" {
  nile = Folder("nile", [
    snapshot("20270108T080000Z", [metro]),
    snapshot("20270108T090000Z", [late_wheat]),
    snapshot("2027-01-08T04:00:01-05:00", [rain]),
  ])

  expect run("--actions --since 2027-01-08T11:00+02:00 nile", [nile])
    == CommandResult { stdout: nile.lines("3#1 3#1 show 01-08T08:45:00") }
}

test "a fraction of a second counts in --since" {
  (since, lines) = each(("20270108T095959.999999Z", 2), ("20270108T100000.000001Z.xml", 0))
  expect run("--actions --since {since} faulty", [faulty]).stdout.lines().size == lines
}

test "one --since applies to every folder" {
  sinai =
    Folder("sinai", [snapshot("20270108T080000Z", [Item { ..rain, date: in_cairo("09:40") }])])
  nile = Folder("nile", [
    snapshot("20270108T090000Z", [late_wheat]),
    snapshot("20270108T100000Z", [canal]),
  ])

  expect run("--actions --since 20270108T090000Z.xml sinai nile", [sinai, nile])
    == CommandResult { stdout: nile.lines("2#1 2#1 show 01-08T09:30:00") }
}

test "updates, bumps and reissues keep their stories, wherever --since falls" {
  this_year = Item { ..late_wheat, summary: "{wheat.summary} هذا العام" }
  nile = Folder("nile", [
    snapshot("20270108T080000Z", [metro]),
    snapshot("20270108T090000Z", [rain, late_wheat]),
    snapshot("20270108T100000Z", [Item { ..rain, date: in_cairo("11:50") }, this_year]),
    snapshot("20270108T110000Z", [Item { ..this_year, id: "105", date: in_cairo("12:40") }]),
  ])

  rows = """
    2#2 2#2 show   01-08T08:20:00
    2#1 2#1 show   01-08T08:45:00
    3#2 2#2 update 01-08T08:20:00
    3#1 2#1 hide   01-08T08:45:00 bumped
    4#1 2#2 hide   01-08T08:20:00 reissued
    """

  (hour, left_out) = each(("08", 0), ("09", 2), ("10", 4))
  expect run("--actions --since 20270108T{hour}0000Z nile", [nile])
    == CommandResult { exit_code: 1, stdout: nile.lines(rows.lines()[left_out..].join("\n")) }
}

test "a publisher with nothing after --since gets no lines and no warning" {
  since = each("20270108T100000Z", "99991231T235959Z")
  expect run("--actions --since {since} healthy", [healthy]) == CommandResult {}
  expect run("--actions --since {since} faulty", [faulty]) == CommandResult { exit_code: 1 }
}

test "every way of writing a moment for --since gives the same lines" {
  since = each(
    "20270108T090000Z",
    "20270108T090000Z.xml",
    "20270108T1100+0200.xml",
    "2027-01-08T11:00+02:00",
    "2027-01-07T23:30:00-09:30.rss",
    "2027-01-08T09:00:00.000Z",
    "2027-01-08T09:00:00.000Z.xml",
  )

  stdout = faulty.lines("""
    2#2 1#2 hide 01-08T09:00:00 reissued
    2#1 1#1 hide 01-08T09:00:00 reissued
    """)

  expect run("--actions --since {since} healthy faulty", [healthy, faulty])
    == CommandResult { exit_code: 1, stdout }
}

test "--since refuses what isn't a moment" {
  since = each(
    "",
    "yesterday",
    "2027-01-07",
    "20270107.xml",
    "2027-01-07Z",
    "2027-01-07+02:00",
    "2027-01-08T07:00",
    "2027-01-08T07:00:00.5",
    "20270108T070000.xml",
    "20270230T070000Z",
    "healthy/20270108T0900Z.xml",
  )

  stderr =
    "feedcheck: --since needs a date, a time and a zone, as in 20270108T090000Z (see --help)\n"
  expect run("--actions --since={since} healthy", [healthy])
    == CommandResult { exit_code: 2, stderr }
}

test "--since needs --actions" {
  options = each("--since 20270108T070000Z", "--all --since 20270108T070000Z", "--since soon")
  stderr = "feedcheck: --since can only be used with --actions (see --help)\n"
  expect run("{options} healthy", [healthy]) == CommandResult { exit_code: 2, stderr }
}
