// Vowel marks don't make two stories of one, or pass for a correction.
import server/scenarios { CommandResult }
import ../feed { Item }
import ./folders { Folder, Format, expect_actions, hourly, run, snapshot }
import ./news { bare_wheat, on_monday }

with scenarios

test "vowel marks change no count, and a pair shows them as they were written" {
  cairo = Folder("cairo", [
    snapshot("20270108T0900Z", [Item { ..bare_wheat, id: "1" }]),
    snapshot("20270108T1000Z", [Item { ..bare_wheat, id: "1", headline: "حصاد القَمْح" }]),
    snapshot("20270108T1100Z", [Item { ..bare_wheat, id: "2" }]),
  ])

  stdout = """
    cairo: 1 fault
      3 versions of the feed, 1 story, 0 ordinary corrections

      Reissued as new: 1 story came back under a new identifier.
        Smallest pair:
          20270108T1000Z.xml (1 item)
            id:       1
            link:     /wheat/2
            headline: حصاد القَمْح
          20270108T1100Z.xml (1 item)
            id:       2
            link:     /wheat/2
            headline: حصاد القمح

    """

  expect run("cairo", [cairo]) == CommandResult { exit_code: 1, stdout }
}

// A bare headline, whose link serves as its identifier.
fn league_win(path: Str, date: Str) -> Item {
  Item { link: "https://p.example{path}", headline: "الأهلي يفوز بالدوري", date }
}

test "a vowel mark in an identifier is a reissue, whatever the item links to" {
  (bare, marked, date) = ("الأهلي يفوز بالدوري", "الأهلي يَفوز بالدوري", on_monday("05:50"))
  (first, second, time) = each(
    (league_win("/رياضة", date), league_win("/رِياضة", date), "05:50"),
    (Item { id: bare, headline: bare, date }, Item { id: marked, headline: marked, date }, "05:50"),
    (league_win("/%D9%82%D9%86%D8%A7", ""), league_win("/%D9%82%D9%8E%D9%86%D8%A7", ""), "06:01"),
  )

  expect_actions(
    hourly("paper", [[first], [second]], each(Format.rss, Format.rss_with_blanks)),
    """
      1#1 1#1 show 01-04T{time}:00
      2#1 1#1 hide 01-04T{time}:00 reissued
      """,
  )
}
