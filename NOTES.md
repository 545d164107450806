# Notes

## Open questions
- **Should a date at exactly midnight count toward a day's error?** We still leave it out, since it
  usually stands for a whole day, and counting it could blame a publisher whose dates are right
  (rule 8). So rule 9 needs three impossible dates besides any at midnight (see Time zones for the
  others that are left out). Cairo's midnight written as 22:00 GMT does count, and can be blamed.
- **Should an old story that turns up below known ones be judged for its time zone?** It is, if no
  snapshot had it. Three of them, on a day with no other news, can pass for dates that are behind
  (rule 8). Going by the feed's order would stop that, but would trust every feed to be sorted.
- **How is a section's page told from a story's, when there's no body to compare?** Nothing in a
  feed says, so we go by the address, and by the date where that's unclear (see One story or two). A
  section with an unknown name, such as `/cairo`, still passes for a story's page if the dates are
  the same or missing, and `/gold-prices-today` always does, which falls short of rule 2. The other
  way round, a bare headline at `/metro` that's reissued with a new date goes unreported.
- **Should more be reported when the evidence is thin?** We'd rather miss a fault than blame a
  correction, so each of these gets "no faults":
  - a story that's reissued at its own link while the old item is still listed, if the new headline
    is unrelated or three wordings are listed at once, since the link then counts as boilerplate
  - an identifier that goes from "Gold prices" to "Dollar prices", with another link and body
  - an identifier that goes to an unrelated headline, if there's no body and no new link
- **Is a correction at a new link, or with no link, a reissue if it now plainly matches another
  story?** We say so, despite rule 5, since a feed that numbers its items by position looks the same.
- **Is an old wording that comes back a stale copy, or a correction that was undone?** We take it for
  a stale copy, and compare what comes next with the newest wording. If it was really undone, a bump
  after that counts as a correction, and making the correction again with a new date counts as a bump.
- **Should a change outside the headline, summary and article count as a correction?** It doesn't,
  since comment counts and the like change all the time. So a new date is a bump if only a picture's
  caption, a part with an unknown name, or a `<Word>` in an RSS title (which is HTML) was corrected.
- **Should a publisher exit with 0 if much of it couldn't be checked?** It does if its dates can't be
  read (`08/01/2027`, `GMT+2`), and the report counts them. It does with no warning if its dates have
  no known zone (`CAT`), or if its items have an identifier but wording under unknown names.
- **Is it a reissue if vowel marks change in a link that serves as the identifier?** We say so,
  since the aggregator sees a new identifier. It's still counted as one story (rule 4).
- **Should a publisher whose snapshots never have an item be healthy?** We say so, since an empty
  feed is valid. Stories that are written as attributes, as in `<story title="…"/>`, pass for that.

## Rules that must always hold
1. A story that simply drops off the end of a feed is never a fault.
2. Matching headlines alone never prove that two items are one story.
3. Fetching an unchanged feed again adds no findings and changes no counts.
4. Optional Arabic vowel marks never make one story look like two, or like a correction.
5. A publisher is never blamed for an ordinary correction.
6. Each finding names a pair of snapshots that shows the fault, and no smaller pair does (see Evidence).
7. A snapshot that can't be read is reported, and never passes for a healthy feed.
8. A publisher whose dates are right, and whose stories reach the feed in under half an hour, is
   never blamed for its time zone.
9. An error that's the same on all of a day's new stories, and makes at least three of their dates
   impossible, gets that publisher a time zone finding, whatever the other days hold.

## Other rules
### Reading
- Each publisher has a folder, with files that are named for their fetch times. A file's own time
  isn't used, since copying changes it.
- RSS 2.0, RSS 1.0 and Atom are read, in UTF-8, UTF-16 or Windows-1256. Dates may be in Arabic.
- A file that's mostly UTF-8 is taken for UTF-8, whatever it declares. If it has a bad byte, it's
  reported and skipped.
- A file that's cut short, isn't a feed or isn't named for a time is reported and skipped. Names that
  begin with a dot are ignored.
- So is a file with an `item` or `entry` that its format wouldn't list: outside the channel, in other
  capitals, under another prefix, with no start tag, directly inside another, or in a second feed.
- So is a file whose items are all blank, as they are if their parts have unknown names. An item's
  parts may be in any capitals.
- A feed with no items is read, unless it has an unknown element with others inside, which may be a
  story under another name.
- If a format's own part is missing or blank, one with a usual name is read instead, under any prefix
  but `media:`: `title`; `description` or `summary`; `encoded`, `content` or `full-text`; `date`,
  `published` or `issued`; and `updated` or `modified`.
- An item with no identifier is identified by its link, as it's written.
- A feed is unchanged if it has the same items, in any order. The report counts versions, not fetches.
- An item that differs from an earlier one only in its vowel marks is that item again, and nothing
  new, though it makes a new version of the feed. Marks in an identifier do count.

### One story or two
- Links are compared without their scheme, `www.`, last slash, anchor, escapes or tracking parameters
  (`utm_*`, `fbclid`, `gclid`). A home page counts as no link. With no scheme, a link begins with a
  host if its first part ends like one (`news.example`, but not `story.php`).
- A body is the summary and the article. Words from the headlines don't count in it.
- A link or a three-word phrase is boilerplate, and isn't evidence, if one snapshot has it under two
  unrelated headlines or in three differently worded items.
- Nor is a section's page evidence. That's an address made only of common section names, in English
  or Arabic (`/news/sports`), or one like `/section/115`, `/category/gold` or `/tag/nile`.
- At the same link, items are one story if half of the shorter body's words match, or if half of the
  shorter headline's do and the bodies aren't unrelated. Texts are unrelated if under a quarter match.
- If either body has under three words, the link also has to be plainly a story's (a number or a
  three-word slug, and no `section`, `category` or `tag`), or else the dates have to be the same.
- Otherwise it takes four fifths of both bodies (six words at least), the same numbers and weekdays,
  and either the same headline, or the same body with half of the headline.
- Items are different stories if both headline and body are unrelated. With different links, an
  unrelated body is enough unless the headline was lightly edited, and so is an unrelated headline
  unless half of the body matches. A body that's kept whole always leaves a doubt, even if it's made
  of the headlines' words, as long as it has three that aren't boilerplate.
- Anything in between is believed to be what its identifier says. If the item is plainly another
  story again, that comes first, unless it kept its own page as well as its identifier.

### Faults
- Any edit to the wording is a correction, even a comma or a hamza, and may come with a new date. A
  change in markup or vowel marks isn't one.
- Where two stories are listed under one identifier, changing either doesn't recycle it again, as
  long as it keeps its own page or is plainly the same story.
- A story with a new identifier is reissued, and isn't also counted as corrected or bumped.
- A daily item with exactly the same headline and summary is a reissue, unless the summary is
  boilerplate, since nothing in the feed tells it from yesterday's.
- One move of a date is a bump if the wording stayed the same, since a pair of snapshots has to be
  able to show the fault.
- Both the publication date and the time of the last update can be bumped. Moving a date back isn't a
  fault, and nor is putting another zone on the same time of day.

### Time zones
- A new story's date is possible if it's less than 30 minutes before the fetch that didn't have it
  (see Evidence), and no more than five minutes after the first that did. That goes for a date as
  it's written and for one that's shifted.
- An error is a shift by whole hours, up to 14. The one that's tried is the one that makes the most
  dates possible, and of those the smallest.
- A time zone is wrong if that shift fits four in five new stories, and mends at least three dates
  and four times as many as it spoils. If that's not so of all the snapshots, each week is judged
  alone, and if it's not so of a week, each of that week's days is.
- A story belongs to the UTC day of the first fetch that had it. Weeks begin on Monday.
- Periods with the same error make one finding, and findings come in the order that they began.
- Dates with no zone or at midnight, and the first snapshot's, aren't used. Nor is one that
  earlier snapshots had on twenty items, or on one that this may be a reissue of: one that isn't
  plainly another story, and shares a quarter of the headline or half of the body.
- A feed that always runs hours late is reported as "behind (or the feed runs that late)", since
  snapshots can't tell the two apart.

### Evidence
- The smallest pair has the fewest items in the two together, and among equals is the two that were
  fetched closest together.
- Of several fetches of an unchanged feed, only the first is ever named.
- A snapshot is paired with itself if it lists a story twice, or gives two stories one identifier.
- For a time zone, the pairs are those that a story arrived between: the first snapshot that has it,
  and the last one before that with anything new. A pair shows one impossible date, and the heading
  says how many stories agree.
