import ./clues
import ./feed { Item }
import ./samples { metro, wheat }

// Compares two items, both ways around, in a feed that also has `others`.
fn judge(a: Item, b: Item, others: [Item] = []) -> Verdict {
  profiles = ([a, b].list() + others).map(item => Profile(item))
  found = boilerplate.find(profiles[1..].map(profile => profile))
  nothing = boilerplate.find([])
  first = Listing { item: a, profile: profiles[0], boilerplate: nothing }
  second = Listing { item: b, profile: profiles[1], boilerplate: found }
  expect compare(first, second) == compare(second, first)
  if compare(first, second) is :one_story {
    expect clues.from_content(first).any(clue => clues.from_content(second).has(clue))
  }

  compare(first, second)
}

test "a story at the same link survives an edit" {
  expect judge(metro, Item { ..metro, headline: "عاجل: القطارات تصل إلى الهرم" }) == :one_story
  expect judge(metro, Item { ..metro, summary: metro.summary.replace("16", "17") }) == :one_story
  expect judge(metro, Item { ..metro, summary: "" }) == :one_story
}

test "a story at a new link is known by its wording" {
  moved = Item { ..metro, link: each("/metro-2", "") }
  expect judge(metro, moved) == :one_story
  expect judge(metro, Item { ..moved, headline: "افتتاح الخط الرابع للمترو" }) == :one_story
  expect judge(metro, Item { ..moved, summary: "{metro.summary} صباحا" }) == :one_story
  expect judge(metro, Item { ..moved, summary: metro.summary.replace("ر", "رُ") }) == :one_story
}

test "unrelated wording is another story, even at the same link" {
  expect judge(metro, Item { ..wheat, link: each(metro.link[..], wheat.link[..], "") })
    == :two_stories
  expect judge(metro, Item { ..wheat, summary: "" }) == :two_stories
  expect judge(metro, Item { ..wheat, headline: metro.headline }) == :two_stories
}

test "a page that is half rewritten is left in doubt" {
  expect judge(metro, Item { ..metro, summary: wheat.summary }) == :unsure
  expect judge(metro, Item { link: metro.link, headline: wheat.headline }) == :unsure
}

test "a headline isn't enough, even if the summary repeats it" (headline: Text) {
  long = "{headline} {metro.summary}"
  (a_link, b_link) = each(("/1", "/2"), ("", ""), ("https://a.example/", "https://a.example/"))
  item = Item { headline: long, summary: each("", long[..]) }
  expect judge(Item { ..item, link: a_link }, Item { ..item, id: "2", link: b_link }) == :unsure
}

test "a headline isn't helped by boilerplate" {
  footer = "تابعوا آخر الأخبار والتقارير الحصرية عبر موقعنا وتطبيق الهاتف مجانا"
  gold = Item { link: "/1", headline: "أسعار الذهب", summary: footer }
  section = each("/news", "/portal/13")
  others = [Item { link: section, headline: wheat.headline, summary: footer }]
  in_section = Item { ..gold, link: section }
  expect judge(gold, Item { ..gold, link: "/2" }, others) == :unsure
  expect judge(in_section, Item { ..in_section, id: "2" }, others) == :unsure
}

test "a link with no scheme is the same page, or home page, as one that has it" {
  gold = Item { link: "www.youm7.example", headline: "أسعار الذهب" }
  expect judge(gold, Item { ..gold, id: "2" }) == :unsure

  bare = Item { ..gold, link: "youm7.example/4417" }
  expect judge(bare, Item { ..gold, link: "https://youm7.example/4417" }) == :one_story
}

const next_day = "1970-01-02T00:00Z"

test "a headline isn't helped by a section's page" {
  link = each("https://news.example/economy/", "/section/115", "/category/gold")
  gold = Item { link, headline: "أسعار الذهب", date: each("", metro.date[..]) }
  expect judge(gold, Item { ..gold, id: "2" }) == :unsure
  expect judge(gold, Item { ..gold, date: next_day }) == :unsure
  expect judge(Item { ..metro, link }, Item { ..metro, link, date: next_day }) == :one_story
}

test "a page that could be a section's also takes the same date, or a body" {
  gold = Item { link: "/gold", headline: "أسعار الذهب", date: metro.date }
  expect judge(gold, Item { ..gold, date: next_day }) == :unsure
  expect judge(gold, Item { ..gold, date: "", updated: next_day }) == :unsure
  expect judge(gold, Item { ..gold, id: "2", summary: each("", wheat.summary[..]) }) == :one_story
  expect judge(metro, Item { ..metro, headline: wheat.headline, date: next_day }) == :one_story
}

test "only a date that was read can be the same as another" {
  written = ["", "soon", "08/01/2027 09:50", "2027-01-08T09:50", next_day]
  (first, second) = (each(written), each(written))
  gold = Item { id: "1", link: "/gold", headline: "أسعار الذهب" }
  (a, b) = each(
    (Item { ..gold, date: first }, Item { ..gold, id: "2", date: second }),
    (Item { ..gold, updated: first }, Item { ..gold, id: "2", updated: second }),
    (Item { ..gold, date: first, updated: "soon" }, Item { ..gold, id: "2", updated: second }),
  )

  is_same = first == second and written[3..].has(first)
  expect judge(a, b) == if is_same { :one_story } else { :unsure }
}

test "a story's own page and its headline are enough, whatever the date" {
  gold = Item { link: each("/economy/4417", "/gold-hits-record"), headline: "أسعار الذهب" }
  expect judge(gold, Item { ..gold, date: next_day }) == :one_story
}

test "each day's report from a template is not the last one again" {
  template = "يسود طقس معتدل نهارا شديد البرودة ليلا على معظم الأنحاء مع نشاط للرياح وشبورة صباحا"
  (first, second) = each(("21", "19"), ("الأحد", "الاثنين"))
  weather = Item { link: "/1", headline: "حالة الطقس", summary: "{template} {first}" }
  expect judge(weather, Item { ..weather, link: "/2", summary: "{template} {second}" }) == :unsure
}

type Length = Int where 0 <= it <= 40

test "beside 200 words, an unrelated headline takes half of the shorter body" (
  kept: Length,
  new: Length,
) {
  // The longer body has 100 different words, and makes up its length by repeating one.
  length = each(199, 200, 1000)
  long = List.filled_by(length, at => "old{min(at, 99)}").join(" ")
  short = List.filled_by(kept + new, at => if at < kept { "old{at}" } else { "new{at}" }).join(" ")
  first = Item { ..metro, summary: "", article: long }
  second = Item { ..wheat, link: each(metro.link[..], ""), summary: short }
  is_another = if length >= 200 { kept < new } else { kept + new >= 3 and kept * 3 < new }
  expect (judge(first, second) is :two_stories) == is_another

  // At its own page, a story that keeps its headline may be rewritten however long it is.
  expect judge(first, Item { ..metro, summary: short }) is not :two_stories
}
