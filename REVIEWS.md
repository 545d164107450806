# Reviews

## 2027-01-09, at 29e0063
All of this was tried on the built program. These showed nothing wrong:
- 2,500 random archives full of shared identifiers, links and words. None panicked, `show` lines matched
  the count of stories, refetching changed nothing, and `--since` gave just the later lines.
- 1,500 files that were cut short or damaged. None panicked, and each one that was cut gave exit 2.
- 27 spellings of `--since` and 27 of dates, from the year 0 to 9999 (but see the last two gaps).
- Linked files and folders, a folder of folders, a name that isn't UTF-8, a full disk, and output that's
  saved into the folder. A month of full articles (750 MB) took 5 seconds and 280 MB.

### Bugs, worst first
Links are at `https://p.example`. Snapshots are an hour apart unless it says otherwise.

**1. Stories for two different days or cities pass for one, and readers never get the second.**
- Input: both items have the summary "We list the hours of dawn noon afternoon sunset and evening
  prayers", and each has its own date. A snapshot of 8 January has guid 1, `/story/1`, "Prayer times for
  8 January". One of 8 February has guid 2, `/story/2`, "Prayer times for 8 February".
- Right: two stories, no faults, and two `show` lines. The identifiers, links and dates differ, and the
  headlines name different days. The matching rule in NOTES.md lets this through, but it's a sound feed.
- Got: "1 story", "Reissued as new" and exit 1. February's item is an `update` of January's, with
  January's date, so it lands a month down the timeline.
- The same happens in Arabic, and to "Prayer times in Cairo" and "Prayer times in Aswan" when they're
  listed side by side in one snapshot.

**2. A story that's listed under two headlines can creep forward for ever, with "no faults".**
- Input: each snapshot has two items with guid 1, `/story/1`, the summary "The minister opened the first
  stage linking Giza with Fustat on time", and the headlines "Metro line opens" and "Video: Metro line
  opens". There are four snapshots, and only the dates change: both move on an hour in each.
- Right: "Bumped dates" and exit 1. Any two of the snapshots show a later date on the same wording.
  Neither wording ever left the feed, so neither is a stale copy that came back.
- Got: "no faults", "7 ordinary corrections" and exit 0. No line of `--actions` says `bumped`, though the
  last six are `hide`, for a wording that isn't new.

**3. One reissue of a live page makes a month's report take 103 seconds, where 1.3 would do.**
- Input: 2,880 fetches, 15 minutes apart (125 MB), of a healthy feed that also lists `/live/1`. That
  page's article is its last ten updates of 50 words, with a new one at each fetch, and its headline
  changes at every eighth. Its guid changes once, halfway through the 16th day. The feed has 50 items on
  that day, and 49 on the others. Words are drawn as in test/large.py.
- Right: about 3 seconds, as README.md says of such a month. It takes 1.3 with 50 items on every day, or
  with no reissue, and 1.4 with `--actions`.
- Got: the right finding, after 103 seconds.

**4. A publisher is blamed for a bump when no date has moved.**
- Input: a snapshot lists the item "Metro line opens" from bug 2 twice, dated 07:00 on top and 07:30
  below. The next is the same, but for `https://` in place of `http://` in both links. A new
  `utm_campaign` does it too.
- Right: no bump, since both snapshots have just the same two dates.
- Got: "Bumped dates: 1 story got a later date" and exit 1, from setting one copy against the other.

**5. A vowel mark splits a story in two, in more cases than the one that NOTES.md asks about.**
- Input: an item with no guid and no body, the link `/رياضة`, the headline "الأهلي يفوز بالدوري" and a
  date. The next snapshot is the same, but for a kasra in the link: `/رِياضة`.
- Right: one story, by the spec and rule 4. NOTES.md says of marks in a link that serves as the
  identifier that the item is reissued, and "It's still one story".
- Got: "no faults", "2 stories", and two `show` lines.
- The same happens to an item with no link and no body, whose guid is its headline, when both gain a mark.

**6. A lightly edited story at a new link is now and then missed.**
- Input: 1,000 stories with bodies of 50 different words. The next snapshot has each under a new guid
  and link, with the same headline, and ten words of the body replaced at random.
- Right: 1,000 stories, since each keeps its headline and four fifths of its body, as NOTES.md asks.
- Got: 1,004. None was missed with bodies of 10 or 20 words, or with 3 of 30 words replaced.

### Gaps for the owner to decide
Each was seen. Most follow from a rule in NOTES.md or README.md, but could hurt a user.

New stories that readers never get. In the first three, a doubt that spares the publisher in the report
costs a story in `--actions`:
- **A ticker with no guids or bodies, whose items all link to the home page, is one story.** Three
  unrelated headlines in one snapshot gave "no faults", "2 ordinary corrections", one `show` and two
  `update`s. Likewise, the next day's "Match results" at `/news/sports` is a bump and is hidden, though
  only a headline and a section's page match (see rule 2).
- **In a feed of headlines that's numbered by position, one shared word joins two stories.** "Egypt beats
  Ghana tonight" took guid 1 from "Egypt raises interest rates", and became its `update`. It had its own
  link, and the other was still listed below it.
- When a guid goes from "Gold prices" to "Dollar prices", with another link and body, that's an `update`.
- A daily item with a fixed headline and summary, such as a cartoon, is hidden from its second day on and
  called a reissue, though it has a new link each day. So is a bare headline at `/gold-prices-today`.
- One bad byte, as when a summary is cut in the middle of an Arabic letter, skips the whole snapshot. It's
  reported, but the publisher gets no lines for as long as that item is listed.

Wrong wording, and repeats:
- A correction that's undone gets no line. After "1-0", "2-0" and "1-0" again, readers keep "2-0".
- A story is shown twice, with "no faults", if it's a bare headline at `/metro` with a new guid and date,
  or is relisted at its own link under an unrelated headline while the old item is still there. So it is
  in the case of `%D9%8E` that NOTES.md asks about.

Blame and dates:
- **A quiet feed whose dates are behind is missed, however often it's fetched.** A week with a story every
  three hours, each dated two hours early, and fetches every 15 minutes, gave "no faults". Unchanged
  fetches aren't used (rule 3). README.md's limits don't say that this follows.
- A feed with right dates that runs 45 minutes late is reported as "1 hour behind (or the feed runs that
  late)", and a corrected caption with a new date is a bump.
- A placeholder date of 1970 or the year 1, or a Hijri one (`1448-07-29T10:00:00+02:00`), is believed. The
  story goes to the bottom of the timeline, with no warning.
- A time with a dash for its colon is read as an hour and a zone. So `--since 2027-01-08T09-05` means 14:00
  UTC, and hourly files named in Cairo time as `2027-01-08T10-00.xml` got a sound feed a wrong time zone.
