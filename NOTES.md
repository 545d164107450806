# Notes

These are the rules that must always hold, and then those that neither SPEC.md nor README.md gives.
README.md lists the known bugs that break them.

## Rules that must always hold
1. A story that simply drops off the end of a feed is never a fault.
2. Matching headlines alone never prove that two items are one story. The exception is a section's
   page that passes for a story's: `/cairo` does if the dates are the same, and `/gold-prices-today`
   always does. Identifiers that differ only in vowel marks are more than matching headlines (see One
   story or two).
3. A site's name on all of three or more headlines never joins two stories.
4. Optional Arabic vowel marks never make one story look like two, wherever they are, or like a
   correction. The exception is a bare headline that gets a new date just as marks change its
   identifier. That's two stories, unless its link is plainly a story's.
5. A publisher is never blamed for an ordinary correction, with these exceptions:
   - One at a new link, or with no link, is a reissue if it now plainly matches another story, since a
     feed that numbers its items by position looks the same.
   - One that leaves it the same as another story's item, but for vowel marks, is that story.
   - One that was undone, and is made again with a new date, is a bump.
   - One under an unrelated headline is a recycled identifier if either body has 200 words or more,
     and under half of the shorter one's match.
   - So is one that keeps too little besides a site's name.
   - One outside the headline, summary and article is a bump if it comes with a new date.
6. Fetching an unchanged feed again adds no findings and no `--actions` lines, and changes no counts.
7. Each finding names a pair of snapshots that shows the fault, and no smaller pair does.
8. A snapshot that can't be read is reported, and never passes for a healthy feed. Exit 0 means that
   every snapshot and date was read, and that every publisher had an item with wording.
9. A publisher whose dates are right, and whose stories reach the feed in under half an hour, is
   never blamed for its time zone. The exceptions are old stories that no snapshot had, and dates
   that stand for a whole day, unless rule 10 leaves them out.
10. An error of whole hours, up to 14, that's the same on all of a day's new stories, and makes at
    least three of their dates impossible, gets that publisher a time zone finding, whatever the
    other days hold. These dates are left out, and never add a finding:
    - those in the first snapshot, and those that can't be read or have no known zone
    - those at midnight as they're written, or at exactly 21:00:00 or 22:00:00 UTC, in any season
    - a possible reissue's old date (see Time zones)
    - one that's earlier than every date in the last snapshot with anything new, unless that has no date
      with a known zone. Its own snapshot still counts as one with something new, so later stories are
      set against that snapshot and its old date.
11. Later snapshots never change or remove a publisher's `--actions` lines. They only add lines after
    them.
12. Each story has exactly one `show`, and the lines agree with the report on the number of stories,
    and of times that each fault happened. With `--since`, that counts the lines that it leaves out.
13. With `--since TIME`, however that moment is written, no line is printed for a snapshot that was
    fetched at or before it. The rest are just the lines of a run without it, in the same order.

## Other rules
### Reading
- A snapshot's time is the one in its name. A file's own time isn't used, since copying changes it.
- RSS 2.0, RSS 1.0 and Atom are read, in UTF-8, UTF-16 or Windows-1256. Dates may be in Arabic.
- A file that's mostly UTF-8 is taken for UTF-8, whatever it declares. If it has a bad byte, it's
  reported and skipped.
- A file that's cut short, isn't a feed or isn't named for a time is reported and skipped. Names that
  begin with a dot are ignored.
- So is a file with an `item` or `entry` that its format wouldn't list: outside the channel, in other
  capitals, under another prefix, with no start tag, directly inside another, or in a second feed.
- So is a file that has items, but none with wording: a headline, summary or article that's more than
  markup, marks or invisible characters. Parts with unknown names aren't read. An item's parts may
  be in any capitals.
- A feed with no items is read, unless it has an unknown element with others inside, which may be a
  story under another name. Stories that are written as attributes, as in `<story title="…"/>`, pass
  for none.
- A publisher is "not checked" if snapshots were read and none had an item, even if others were
  skipped. Empty snapshots among others are valid.
- Dates that can't be read (`08/01/2027`, `GMT+2`) are counted, and so are those with no known zone
  (`CAT`). An item's publication date and last update count apart, and again whenever it changes.
- If a format's own part is missing or blank, one with a usual name is read instead, under any prefix
  but `media:`: `title`; `description` or `summary`; `encoded`, `content` or `full-text`; `date`,
  `published` or `issued`; and `updated` or `modified`.
- A feed is unchanged if it has the same items, in any order. The report counts versions, not fetches.
- An item that differs from an earlier one only in its vowel marks is that item again, though it makes a
  new version of the feed. That's unless a mark is in its identifier, or is escaped in its link. An
  escaped mark is one in UTF-8, such as `%D9%8E`.

### One story or two
- Items that differ only in vowel marks, escaped or not, are one story, whatever else applies. If the
  marks give the story an identifier that it never had, the later one is reissued, since the aggregator
  sees a new identifier. That goes for a link that serves as the identifier too.
- Links are compared without their scheme, `www.`, last slash, anchor, escapes or tracking parameters
  (`utm_*`, `fbclid`, `gclid`). A home page counts as no link. With no scheme, a link begins with a
  host if its first part ends like one (`news.example`, but not `story.php`).
- A body's words are counted without filler (the commonest words), boilerplate or either headline's words.
- A link or a three-word phrase is boilerplate if one snapshot has it under two unrelated headlines,
  or in three differently worded items.
- Words that begin all of a snapshot's headlines, or end them all, are a site's name if it has three
  different ones. Headlines that differ only in case or punctuation count once, and an item with none
  has no say. Two items' headlines are compared without as much of either snapshot's name as they begin
  or end with. The same word still counts elsewhere in a headline, and editing a name is a correction.
- A section's page isn't evidence. That's an address made only of common section names, in English
  or Arabic (`/news/sports`), or one like `/section/115`, `/category/gold` or `/tag/nile`.
- Items with different identifiers are different stories, whatever else they share, if their dates have
  known zones and are 12 hours or more apart, and their numbers, weekdays or months differ.
  - The date is that of publication, or else of the last update. Identifiers that differ only in vowel
    marks count as one here, by rule 4.
  - Those words are compared in any order, but a repeat counts. They have to be whole words, so `بيناير`
    isn't a month. Months may be in English (`January`, `Jan`), or have their Egyptian, Levantine or
    Hijri names.
- At the same link, items are one story if half of the shorter body's words match, or if half of the
  shorter headline's do and the bodies aren't unrelated. Texts are unrelated if under a quarter match.
- If either body has under three words, the link also has to be plainly a story's (a number or a
  three-word slug, and no `section`, `category` or `tag`), or else the dates have to be the same. A
  missing or unreadable date is never the same as another.
- Identifiers that differ only in vowel marks, escaped or not, count as a page such as `/cairo` does,
  whatever the links, and are enough for two undated items too. So a story that's corrected as its
  identifier gains a mark is one story, and a reissue.
- Otherwise it takes four fifths of both bodies (six words at least), the same numbers and weekdays,
  and either the same headline, or the same body with half of the headline.
- Items are different stories if both headline and body are unrelated. With different links, an
  unrelated body is enough unless the headline was lightly edited, and so is an unrelated headline
  unless half of the body matches. A body that's kept whole always leaves a doubt, even if it's made
  of the headlines' words, as long as it has three that aren't boilerplate.
- Under unrelated headlines, where either body has 200 words or more, items are different stories at
  any link unless half of the shorter body's words match. Every word counts toward the 200, but the half
  is of the different words that count. A body with none of those leaves a doubt.
- Anything in between is believed to be what its identifier says. If the item is plainly another
  story again, that comes first, unless it kept its own page as well as its identifier.

### Faults
- Any edit to the wording is a correction, even a comma or a hamza, and may come with a new date. A
  change in markup or vowel marks isn't one.
- Nor is a change outside the headline, summary and article, since comment counts and the like change
  all the time. That goes for a picture's caption, a part with an unknown name, and a `<Word>` in an
  RSS title (which is HTML).
- An old wording that comes back is taken for a stale copy, and what comes next is compared with the
  newest wording. If a correction was really undone, a bump after that counts as a correction.
- We'd rather miss a fault than blame a correction. So a story that's reissued at its own link is missed
  if three of its wordings are listed at once, since the link then counts as boilerplate. And an
  identifier isn't recycled by going to an unrelated headline, if there's no body and no new link.
- Where two stories are listed under one identifier, changing either doesn't recycle it again, as
  long as it keeps its own page or is plainly the same story.
- A story with a new identifier is reissued, and isn't also counted as corrected or bumped.
- A daily item with exactly the same wording is a reissue, unless the summary is boilerplate, since
  nothing in the feed tells it from yesterday's.
- One move of a date is a bump if the wording stayed the same, since a pair of snapshots has to be
  able to show the fault.
- It's a bump at any link if the body has three different words that count. With fewer, it has to be at
  the same page.
- Both the publication date and the time of the last update can be bumped. Moving a date back isn't a
  fault, and nor is putting another zone on the same time of day.

### Time zones
- The one error that's tried for a period is the shift that makes the most dates possible, and of those
  the smallest.
- A time zone is wrong if that shift fits four in five new stories, and mends at least three dates
  and four times as many as it spoils. If that's not so of all the snapshots, each week is judged
  alone, and if it's not so of a week, each of that week's days is.
- A story belongs to the UTC day of the first fetch that had it. Weeks begin on Monday.
- Findings come in the order that their errors began.
- Whether a story is older than all of a snapshot's goes by their publication dates and their last
  updates. The feed's order has no say.
- A possible reissue's date is one that an earlier snapshot had on an item that isn't plainly another
  story, and shares a quarter of the headline or half of the body. How many other stories had the
  date has no say.

### Evidence
- Of several fetches of an unchanged feed, only the first is ever named.
- A snapshot is paired with itself if it lists a story twice, or gives two stories one identifier.
- For a time zone, a pair is the two snapshots that one impossible date was judged against. The heading
  says how many stories agree.

### Actions
- Of an item that's listed twice, the line has the place and the link of the lower copy.
- A wording is the headline, summary and article, compared as for a correction.
- A publication date that can't be read gives way to the last update, but one with no zone gives way to
  the fetch. Fractions of a second are dropped after the date has been judged.
- Control characters, line and paragraph separators, and the characters that override or isolate a
  text's direction are written as JSON escapes. Plain direction marks are printed as they are.
- The warnings leave out the count of skipped files, which are each named there already.
- `--since` takes a snapshot's name with any extension or none, but with no folder. Times are compared
  to the microsecond.
