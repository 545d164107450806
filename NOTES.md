# Notes

## Open questions
- **What makes a pair of snapshots the smallest?** We take the fewest items in the two together,
  and among equals the two that were fetched closest together.
- **How are snapshots saved?** We take a folder for each publisher, with RSS or Atom files that are
  named for their fetch times. A file's own time isn't used, since copying changes it.
- **How often must a date move before it "keeps creeping"?** Once is enough if the wording stayed
  the same, since a pair of snapshots has to be able to show the fault.

## Rules that must always hold
1. A story that simply drops off the end of a feed is never a fault.
2. Matching headlines alone never prove that two items are one story.
3. Fetching an unchanged feed again adds no findings and changes no counts.
4. Optional Arabic vowel marks never make one story look like two, or like a correction.
5. A publisher is never blamed for an ordinary correction.
6. Each finding names a pair of snapshots that shows the fault, and no smaller pair does.
7. A snapshot that can't be read is reported, and never passes for a healthy feed.
