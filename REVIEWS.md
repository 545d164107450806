# Reviews

## 2027-01-09, at 29e0063
All of this was tried on the built program. These showed nothing wrong:
- 2,500 random archives full of shared identifiers, links and words. None panicked, `show` lines matched
  the count of stories, refetching changed nothing, and `--since` gave just the later lines.
- 1,500 files that were cut short or damaged. None panicked, and each one that was cut gave exit 2.
- 27 spellings of `--since` and 27 of dates, from the year 0 to 9999 (but see the last two gaps).
- Linked files and folders, a folder of folders, a name that isn't UTF-8, a full disk, and output that's
  saved into the folder. A month of full articles (750 MB) took 5 seconds and 280 MB.

### Bugs, worst first
Links are at `https://p.example`. Snapshots are an hour apart unless it says otherwise.

**1. Stories for two different days or cities pass for one, and readers never get the second.**
- Input: both items have the summary "We list the hours of dawn noon afternoon sunset and evening
  prayers", and each has its own date. A snapshot of 8 January has guid 1, `/story/1`, "Prayer times for
  8 January". One of 8 February has guid 2, `/story/2`, "Prayer times for 8 February".
- Right: two stories, no faults, and two `show` lines. The identifiers, links and dates differ, and the
  headlines name different days. The matching rule in NOTES.md lets this through, but it's a sound feed.
- Got: "1 story", "Reissued as new" and exit 1. February's item is an `update` of January's, with
  January's date, so it lands a month down the timeline.
- The same happens in Arabic, and to "Prayer times in Cairo" and "Prayer times in Aswan" when they're
  listed side by side in one snapshot.

**2. A story that's listed under two headlines can creep forward for ever, with "no faults".**
- Input: each snapshot has two items with guid 1, `/story/1`, the summary "The minister opened the first
  stage linking Giza with Fustat on time", and the headlines "Metro line opens" and "Video: Metro line
  opens". There are four snapshots, and only the dates change: both move on an hour in each.
- Right: "Bumped dates" and exit 1. Any two of the snapshots show a later date on the same wording.
  Neither wording ever left the feed, so neither is a stale copy that came back.
- Got: "no faults", "7 ordinary corrections" and exit 0. No line of `--actions` says `bumped`, though the
  last six are `hide`, for a wording that isn't new.

**3. One reissue of a live page makes a month's report take 103 seconds, where 1.3 would do.**
- Input: 2,880 fetches, 15 minutes apart (125 MB), of a healthy feed that also lists `/live/1`. That
  page's article is its last ten updates of 50 words, with a new one at each fetch, and its headline
  changes at every eighth. Its guid changes once, halfway through the 16th day. The feed has 50 items on
  that day, and 49 on the others. Words are drawn as in test/large.py.
- Right: about 3 seconds, as README.md says of such a month. It takes 1.3 with 50 items on every day, or
  with no reissue, and 1.4 with `--actions`.
- Got: the right finding, after 103 seconds.

**4. A publisher is blamed for a bump when no date has moved.**
- Input: a snapshot lists the item "Metro line opens" from bug 2 twice, dated 07:00 on top and 07:30
  below. The next is the same, but for `https://` in place of `http://` in both links. A new
  `utm_campaign` does it too.
- Right: no bump, since both snapshots have just the same two dates.
- Got: "Bumped dates: 1 story got a later date" and exit 1, from setting one copy against the other.

**5. A vowel mark splits a story in two, in more cases than the one that NOTES.md asks about.**
- Input: an item with no guid and no body, the link `/رياضة`, the headline "الأهلي يفوز بالدوري" and a
  date. The next snapshot is the same, but for a kasra in the link: `/رِياضة`.
- Right: one story, by the spec and rule 4. NOTES.md says of marks in a link that serves as the
  identifier that the item is reissued, and "It's still one story".
- Got: "no faults", "2 stories", and two `show` lines.
- The same happens to an item with no link and no body, whose guid is its headline, when both gain a mark.

**6. A lightly edited story at a new link is now and then missed.**
- Input: 1,000 stories with bodies of 50 different words. The next snapshot has each under a new guid
  and link, with the same headline, and ten words of the body replaced at random.
- Right: 1,000 stories, since each keeps its headline and four fifths of its body, as NOTES.md asks.
- Got: 1,004. None was missed with bodies of 10 or 20 words, or with 3 of 30 words replaced.

### Gaps for the owner to decide
Each was seen. Most follow from a rule in NOTES.md or README.md, but could hurt a user.

New stories that readers never get. In the first three, a doubt that spares the publisher in the report
costs a story in `--actions`:
- **A ticker with no guids or bodies, whose items all link to the home page, is one story.** Three
  unrelated headlines in one snapshot gave "no faults", "2 ordinary corrections", one `show` and two
  `update`s. Likewise, the next day's "Match results" at `/news/sports` is a bump and is hidden, though
  only a headline and a section's page match (see rule 2).
- **In a feed of headlines that's numbered by position, one shared word joins two stories.** "Egypt beats
  Ghana tonight" took guid 1 from "Egypt raises interest rates", and became its `update`. It had its own
  link, and the other was still listed below it.
- When a guid goes from "Gold prices" to "Dollar prices", with another link and body, that's an `update`.
- A daily item with a fixed headline and summary, such as a cartoon, is hidden from its second day on and
  called a reissue, though it has a new link each day. So is a bare headline at `/gold-prices-today`.
- One bad byte, as when a summary is cut in the middle of an Arabic letter, skips the whole snapshot. It's
  reported, but the publisher gets no lines for as long as that item is listed.

Wrong wording, and repeats:
- A correction that's undone gets no line. After "1-0", "2-0" and "1-0" again, readers keep "2-0".
- A story is shown twice, with "no faults", if it's a bare headline at `/metro` with a new guid and date,
  or is relisted at its own link under an unrelated headline while the old item is still there. So it is
  in the case of `%D9%8E` that NOTES.md asks about.

Blame and dates:
- **A quiet feed whose dates are behind is missed, however often it's fetched.** A week with a story every
  three hours, each dated two hours early, and fetches every 15 minutes, gave "no faults". Unchanged
  fetches aren't used (rule 3). README.md's limits don't say that this follows.
- A feed with right dates that runs 45 minutes late is reported as "1 hour behind (or the feed runs that
  late)", and a corrected caption with a new date is a bump.
- A placeholder date of 1970 or the year 1, or a Hijri one (`1448-07-29T10:00:00+02:00`), is believed. The
  story goes to the bottom of the timeline, with no warning.
- A time with a dash for its colon is read as an hour and a zone. So `--since 2027-01-08T09-05` means 14:00
  UTC, and hourly files named in Cairo time as `2027-01-08T10-00.xml` got a sound feed a wrong time zone.

## 2027-01-09, second review, at aa00334
This looked where the first didn't, also on the built program. That one's bugs still stand, since no code
has changed. These showed nothing wrong:
- Months whose feed changes size at random or starts afresh each day, with identifiers that are by
  position, all the same or always new, creeping dates, or changing links. None took over 11 seconds.
  A year of a ten-item feed (35,000 files) took 4.
- 45 more spellings of dates. Each was read as written, or counted as unreadable or as having no zone.
- Changes in `<img>`, `<noscript>`, `<svg>` and comments, terminal escapes in a headline, and a FOLDER
  that's empty text, `-`, a file or given twice.

### Bugs, worst first
Links are at `https://p.example`, and snapshots are an hour apart. Random words are drawn as in
test/large.py. "The metro summary" is the one in bug 2 above.

**1. In a feed of full articles, an unrelated story that takes an identifier and its link passes for a
correction, and is never shown.**
- Input: guid 1, `/story/1`, "Metro line opens", with a body of 1,000 random words. The next snapshot has
  guid 1, `/story/1`, "Storm hits Alexandria", with a later date and 100 other random words.
- Right: two stories, "Recycled identifiers", exit 1 and two `show` lines. The two have only common words
  in common, by chance. The quarter in NOTES.md lets this through, but it's the spec's first fault.
- Got: "no faults", "1 ordinary correction" and exit 0, in 98 of 100 tries. The storm is an `update` of
  the metro story, with that one's date.
- With 50 items of 100 to 1,000 words, all replaced at each of 20 fetches, 328 of the 1,000 stories were
  lost. None was lost if every body had 50 words, or every body 500.

**2. A site's name at the end of its headlines hides recycled identifiers, and stories are lost.**
- Input: three items, whose headlines all end in " - Nile Daily News". One has guid 1, `/story/1`, "Metro
  line opens" and the metro summary. In the next snapshot, guid 1 has `/story/4`, "Storm hits Alexandria"
  with the same ending, and "Heavy rain closed the port and flooded coastal roads overnight".
- Right: four stories, "Recycled identifiers" and exit 1, as it says without the ending. By NOTES.md, a
  three-word phrase that's in three differently worded items is boilerplate, and isn't evidence.
- Got: "no faults", "3 stories", "1 ordinary correction" and exit 0. The storm is an `update`.
- Headlines of eight or nine words do it too, if the link stays the same. In a month of bare headlines
  that were numbered by position, a three-word ending cut 2,929 stories to 2,200. Without it, one was lost.

**3. A sound feed with a "top story" at a fixed link takes minutes, and gets slower every week.**
- Input: a healthy feed of 50 items, fetched every 15 minutes. Its top item is always at `/top-story-now`,
  and each new one has its own guid, headline and date, and 500 random words.
- Right: a few seconds. README.md only warns of feeds that list one or two stories, and says 30 seconds.
  The two archives below take 1.3 and 3.5 seconds if each top story has its own link.
- Got: the right answer after 258 seconds, for a month (132 MB) with a new top story at each fetch. With
  one an hour, a month took 18 seconds, as did `--actions`, and three months took 150.

**4. Writing the same dates in another zone gets a publisher blamed for its time zone.**
- Input: the 08:00 UTC snapshot has three unrelated headlines with no bodies, dated 08:05, 08:15 and 08:25
  `+0200`. The next has them under new guids and links, as after a move to a new system, and dated 06:05,
  06:15 and 06:25 `+0000`, which are the same moments.
- Right: no time zone finding, by rule 8, since the dates are right and a snapshot had these stories. That's
  what it says if the second snapshot keeps `+0200`.
- Got: "Wrong time zone: dates are 2 hours behind" and exit 1. `--actions` dates all three at 09:00, the
  top of the timeline.
- Likewise, a bare headline at `/cairo` that's reissued with its date in another zone is shown twice, with
  "no faults". With the date written as before, it's a reissue.

**5. A story with a short summary can creep forward for ever, if its link changes too.**
- Input: four snapshots of guid 1, "Metro line opens", with the summary "Trains now run from Giza to
  Fustat". The date moves on an hour in each, and the link goes from `/story/1?t=0` to `?t=3`.
- Right: "Bumped dates" and exit 1, as it says with the longer metro summary. The identifier and all of the
  wording stay the same, and NOTES.md says that a doubtful item is what its identifier says.
- Got: "no faults", "1 story" and exit 0. So it's taken for one story, but its `hide` lines have no faults.
- The same happens to a bare headline whose link holds its date, as in `/2027/01/08/metro-line-opens`.
  A test in src/faults.tests expects that, but NOTES.md doesn't list it among the faults that are missed.

**6. Markup inside an `<iframe>` counts as wording, and hides a bump.**
- Input: three snapshots of one item, whose date moves on an hour in each. Its description is the metro
  summary and `<iframe src="…"><a href="https://v.example/1?t=0">Watch</a></iframe>`. Only `t` changes.
- Right: "Bumped dates", exit 1 and two `hide` lines, as it says with `<div>` for `<iframe>`. By NOTES.md, a
  change in markup isn't a correction.
- Got: "no faults", "2 ordinary corrections", exit 0 and two `update` lines.
- After `<iframe src="…"/>`, that goes for all the rest of the description. After `<script src="…"/>` the
  rest isn't read at all, so a score that's corrected there is called a bump, and is hidden.

### Gaps for the owner to decide
Each was seen. Most follow from a rule in NOTES.md.

New stories that readers never get:
- **A daily report at a fixed link is one story.** Three days of gold prices at `/gold`, each with its own
  guid, date, weekday and price, were "reissued". The later days are `update`s with the first day's date.
- **Links that differ only in their anchors are one page.** "New tax law" at `/laws/2027#n1` and "New rent
  law" at `/laws/2027#n2`, listed side by side, were one story and a reissue. So were two entries of a
  live blog, and two Atom entries with one headline and one relative link, but a different `xml:base`.
- In a feed of one item, a footer is never seen to be boilerplate. Two unrelated stories with a 16-word
  footer were one, with "no faults" if they shared a guid, and as a reissue if they shared a link.

Repeats, with "no faults":
- **With no guids or bodies, a changing `?t=` in the links shows every story at every fetch.** A month of
  2,929 stories became 144,000.
- With no guid, a corrected number splits a story if the link follows the headline. "5 dead in Minya crash"
  became "7 dead", with the same summary and date, and the same number in `/story/7654321/…`.
- A reissue at a new link is missed if the footer of every item went from "Copyright 2026" to "2027".
- A summary that ends in "Posted 2 hours ago" makes each bump a correction, and an `update`.
- A bare headline that's reissued at the same page is missed if its link was relative, and now has a host.

Blame:
- **A news flash that's written up and moved is called recycled, and shown twice.** It kept its guid,
  headline and date, went from `/breaking/1` to `/transport/1`, and had a real summary in place of "More
  details will follow shortly". Rule 5 doesn't list this exception, though a test expects it.
- A publisher that mends dates which were two hours behind, by changing the time of day, is blamed for a bump.
- If the first snapshot is empty, three older stories in the second can get a wrong time zone.

What the aggregator and the report's reader are left with:
- If a feed lists a story's first wording above its corrected one, as an oldest-first feed would, the last
  line is an `update` to the first. Readers keep "1-0", though "2-0" has the later date.
- A story that moves to a new link with the same wording gets `hide`, so readers keep the old link.
- Full vowelling that writes `ٱ` for `ا` is a correction and an `update`, and so it hides a bump.
- If two identifiers differ only by a direction mark, the pair for "Reissued as new" shows the same one twice.
- A file that lists one item five times is said to have "1 item", and so wins the smallest pair.

## Mended since
The ticket "Five faults" mended these. All else above is still open.
- Of the first review: bug 5, the case of `%D9%8E`, and bug 1 apart from reports that differ only in a city.
- Of the second: bugs 1 and 2, the daily report at a fixed link, and bug 5 apart from bare headlines.
