// Vowel marks don't make two stories of one, or pass for a correction.
import server/scenarios { CommandResult }
import ../feed { Item }
import ./folders { Folder, Format, expect_actions, hourly, run, snapshot }
import ./news { bare_wheat, metro_line, on_monday, storm }

with scenarios

test "vowel marks change no count, and a pair shows them as they were written" {
  cairo = Folder("cairo", [
    snapshot("20270108T0900Z", [Item { ..bare_wheat, id: "1" }]),
    snapshot("20270108T1000Z", [Item { ..bare_wheat, id: "1", headline: "حصاد القَمْح" }]),
    snapshot("20270108T1100Z", [Item { ..bare_wheat, id: "2" }]),
  ])

  stdout = """
    cairo: 1 fault
      3 versions of the feed, 1 story, 0 ordinary corrections

      Reissued as new: 1 story came back under a new identifier.
        Smallest pair:
          20270108T1000Z.xml (1 item)
            id:       1
            link:     /wheat/2
            headline: حصاد القَمْح
          20270108T1100Z.xml (1 item)
            id:       2
            link:     /wheat/2
            headline: حصاد القمح

    """

  expect run("cairo", [cairo]) == CommandResult { exit_code: 1, stdout }
}

// A bare headline, whose link serves as its identifier.
fn league_win(path: Str, date: Str) -> Item {
  Item { link: "https://p.example{path}", headline: "الأهلي يفوز بالدوري", date }
}

test "a vowel mark in an identifier is a reissue, whatever the item links to" {
  (bare, marked, date) = ("الأهلي يفوز بالدوري", "الأهلي يَفوز بالدوري", on_monday("05:50"))
  (first, second, time) = each(
    (league_win("/رياضة", date), league_win("/رِياضة", date), "05:50"),
    (Item { id: bare, headline: bare, date }, Item { id: marked, headline: marked, date }, "05:50"),
    (league_win("/%D9%82%D9%86%D8%A7", ""), league_win("/%D9%82%D9%8E%D9%86%D8%A7", ""), "06:01"),
  )

  expect_actions(
    hourly("paper", [[first], [second]], each(Format.rss, Format.rss_with_blanks)),
    """
      1#1 1#1 show 01-04T{time}:00
      2#1 1#1 hide 01-04T{time}:00 reissued
      """,
  )
}

test "a marked identifier and a new date split a bare headline, unless its link is a story's" {
  (path, marked_path, summary, row) = each(
    ("/رياضة", "/رِياضة", "", "2#1 2#1 show 01-04T06:50:00"),
    ("/خبر/7", "/خَبر/7", "", "2#1 1#1 hide 01-04T05:50:00 reissued"),
    ("/رياضة", "/رِياضة", "سجل المهاجم هدفين", "2#1 1#1 hide 01-04T05:50:00 reissued"),
  )

  first = Item { ..league_win(path, on_monday("05:50")), summary }
  second = Item { ..league_win(marked_path, on_monday("06:50")), summary }
  expect_actions(hourly("paper", [[first], [second]]), "1#1 1#1 show 01-04T05:50:00\n{row}")
}

test "a late correction that marks its identifier isn't another day's report" {
  first = Item {
    id: "حادث",
    link: "https://p.example/story/7",
    headline: "Bus crash in Minya",
    summary: "5 people died when a bus overturned on the desert road",
    date: on_monday("05:50"),
  }

  corrected = Item {
    ..first,
    id: "حادِث",
    summary: first.summary.replace("5", "7"),
    date: on_monday("18:50"),
  }

  late = hourly("late", [[first]]).plus(snapshot("20270104T190100Z", [corrected]))
  expect_actions(late, """
    1#1 1#1 show   01-04T05:50:00
    2#1 1#1 update 01-04T05:50:00 reissued
    """)
}

test "a story that comes back with a mark in its recycled identifier is reissued" {
  first = Item { ..metro_line, id: "خبر", summary: "" }
  other = Item { ..storm, id: first.id, summary: "" }
  expect_actions(hourly("back", [[first], [other], [Item { ..first, id: "خَبر" }]]), """
    1#1 1#1 show 01-04T05:50:00
    2#1 2#1 show 01-04T06:50:00 recycled
    3#1 1#1 hide 01-04T05:50:00 reissued
    """)
}
