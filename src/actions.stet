// Tells the aggregator what to do with each of one publisher's items.
import json { Json }
import time
import ./archive { Snapshot }
import ./audit { Audit }
import ./dates { Stamp }
import ./edits
import ./faults { Fault }

pub type Action = show | update | hide

// `item` is a file's name and a place in it, and `story` is the `item` of the story's first line.
pub data Line {
  publisher: Text,
  item: Text,
  id: Text,
  link: Text,
  story: Text,
  action: Action,
  faults: List<Fault>,
  date: Text,
  story_number: Size = 0,            // the audit's, which isn't printed
  fetched: Moment = Moment.epoch(),  // the time of the item's snapshot, which isn't either
}

Line is Json { skip story_number, fetched }

pub type Actions {
  publisher: Text,
  pub readonly lines: List<Line> = [],                // one for each revision
  first_lines: Map<Size, Size> = Map(),               // by story
  wordings: Set<(Size, (Text, Text, Text))> = Set(),  // all that each story has had
}
  // A story's first line is its only `show`, and gives the others their `story` and their date.
  claim every at, line in @lines {
    @first_lines.get(line.story_number) is some(first)
      and first <= at
      and (line.action is :show) == (first == at)
      and line.story == @lines[first].item
      and line.date == @lines[first].date
  }

  claim every story, first in @first_lines {
    first < @lines.size and @lines[first].story_number == story
  }

pub fn Actions.new(publisher: Str) -> Actions { Actions { publisher } }

// There's a line for each of the audit's revisions, with the story that the audit gave it.
pub spec fn Actions.follows(self, audit: Audit) -> Bool {
  @lines.size == audit.stories.story_of.size
    and every revision, line in @lines { line.story_number == audit.stories.story_of[revision] }
}

pub proof fn each_story_is_shown_once(actions: Actions, audit: Audit, story: Size) {
  require actions.follows(audit), story < audit.stories.count()

  claim any at, line in actions.lines {
    line.story_number == story and line.action is :show and every other_at, other in actions.lines {
      if other.story_number == story and other.action is :show { other_at == at }
    }
  }
}

// Adds a line for each item that's new in a snapshot. It has to be called for each snapshot, just
// after that was added to the audit.
pub fn Actions.add(edit self, audit: Audit, snapshot: Snapshot) {
  // No line is ever changed or removed, and only a new revision adds one.
  claim (old @lines).is_prefix_of(@lines)
  claim @lines.size == max((old @lines).size, audit.stories.story_of.size)
  claim every revision in (old @lines).size..@lines.size {
    @lines[revision].story_number == audit.stories.story_of[revision]
      and @lines[revision].faults == audit.casebook.faults_of(revision)
      and @lines[revision].fetched == snapshot.fetched
  }

  // Of an item that's listed twice, this keeps the lower copy.
  var positions = Map<Size?, Size>()
  for at, item in snapshot.items { positions[audit.archive.revision_of(item)] = at }

  while @lines.size < audit.stories.story_of.size {
    at = positions.get(@lines.size) else panic("each new revision is in the latest snapshot")
    @add_line(audit, snapshot, at)
  }
}

// `at` is the position in the snapshot of the next revision.
fn Actions.add_line(edit self, audit: Audit, snapshot: Snapshot, at: Size) {
  (revision, item, place) = (@lines.size, snapshot.items[at], "{snapshot.name}#{at + 1}")
  story_number = audit.stories.story_of[revision]
  is_new_wording = @wordings.add((story_number, edits.plain_wording(item)))
  (story, action, date) = if @first_lines.get(story_number) is some(number) {
    first = @lines[number]
    (copy first.item, if is_new_wording { Action.update } else { Action.hide }, copy first.date)
  } else {
    @first_lines[story_number] = revision
    stamp = audit.archive.revision_profile(revision).date()
    moment = timeline_date(stamp, snapshot.fetched, audit.arrivals.has_impossible_date(revision))
    (copy place, Action.show, in_whole_seconds(moment))
  }

  @lines.push(Line {
    publisher: @publisher,
    item: place,
    id: if item.id.is_empty() { item.link } else { item.id },
    link: item.link,
    story,
    action,
    faults: audit.casebook.faults_of(revision),
    date,
    story_number,
    fetched: snapshot.fetched,
  })
}

// A story goes at its first item's date if that can be believed, and otherwise at its fetch.
fn timeline_date(stamp: Stamp?, fetched: Moment, is_impossible: Bool) -> Moment {
  // No date can hold a story at the top of the timeline, and a good one is never replaced.
  claim result <= fetched
  claim if stamp is some(Stamp { clock, offset: some(offset) })
      and clock - offset <= fetched
      and not is_impossible {
    result == clock - offset
  } else {
    result == fetched
  }

  dated = stamp?.moment() else fetched
  if is_impossible or dated > fetched { fetched } else { dated }
}

fn in_whole_seconds(moment: Moment) -> Text { "{time.format(moment).cut('.').0}Z" }

// Returns a line of JSON for each item, apart from those that were fetched at or before `since`.
pub fn Actions.text(self, since: Moment? = none) -> Text {
  // The aggregator gets nothing that it has dealt with, and misses nothing else.
  claim before json.encode<Line>(line) {
    if since is some(moment) { line.fetched > moment }
  }

  claim json.encode.calls.size
    == @lines.count(line => if since is some(moment) { line.fetched > moment } else { true })

  var text = ""
  for line in @lines {
    if since is some(moment) and line.fetched <= moment { continue }
    for char in json.encode(line).chars {
      if needs_escape(char) { text.add("\\u{Int(char).hex(4)}") } else { text.push_char(char) }
    }

    text.push('\n')
  }

  text
}

// JSON allows these in a string, but they could end the line for some readers, or reorder the
// fields that follow on a terminal.
fn needs_escape(char: Char) -> Bool {
  char is '\u{7f}'..='\u{9f}' | '\u{2028}'..='\u{202e}' | '\u{2066}'..='\u{2069}'
}
