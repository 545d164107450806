// Writes up one publisher's findings.
import printf
import unicode
import ./archive { Archive, Sighting }
import ./audit { Audit }
import ./evidence { Example }
import ./faults { Fault, Pair }

// Whether each finding shows only its smallest example, or one for each story or identifier.
pub type Detail = smallest | every_case

const summary_columns = 80

// `skipped` counts the snapshots that couldn't be read.
pub fn write(publisher: Str, audit: Audit, skipped: Int, detail: Detail) -> Text {
  findings = Fault.all.filter_map(fault => finding(audit, fault, detail))
  outcome = if findings.is_empty() {
    "no faults"
  } else {
    findings.size.with_noun("fault", "faults")
  }

  caveat = if skipped == 0 { "" } else { " in the snapshots that could be read" }
  var text = "{safe(publisher)}: {outcome}{caveat}\n  {counts(audit)}\n"
  if skipped > 0 {
    text.add("  Skipped {skipped.with_noun("file", "files")}.\n")
  }

  if audit.unreadable_dates > 0 {
    text.add("  Couldn't read or check {audit.unreadable_dates.with_noun("date", "dates")}.\n")
  }

  for each in findings { text.add("\n{each}") }
  text
}

pub fn unchecked(publisher: Str) -> Text {
  "{safe(publisher)}: not checked, since it has no snapshot that could be read\n"
}

fn counts(audit: Audit) -> Text {
  versions = audit.archive.versions.size.with_noun("version", "versions")
  stories = audit.stories.revisions.size.with_noun("story", "stories")
  corrections = audit.corrections.with_noun("ordinary correction", "ordinary corrections")
  "{versions} of the feed, {stories}, {corrections}"
}

fn finding(audit: Audit, fault: Fault, detail: Detail) -> Text? {
  examples = evidence.examples(audit, fault)
  smallest = try examples.first()
  var text = "  {heading(fault, examples)}\n"
  text.add(pair_text("Smallest pair", audit.archive, smallest.pair))
  if detail is :every_case {
    for example in examples[1..] { text.add(pair_text("Also", audit.archive, example.pair)) }
  }

  text
}

fn heading(fault: Fault, examples: [Example]) -> Text {
  ids = examples.size.with_noun("identifier was", "identifiers were")
  stories = examples.size.with_noun("story", "stories")
  times = examples.sum(example => example.times)
  in_all = if times > examples.size { ", {times.with_commas()} times in all" } else { "" }
  match fault {
    :recycled => "Recycled identifiers: {ids} given to a different story{in_all}."
    :reissued => "Reissued as new: {stories} came back under a new identifier{in_all}."
    :bumped => "Bumped dates: {stories} got a later date with no change in wording{in_all}."
  }
}

fn pair_text(label: Str, archive: Archive, pair: Pair) -> Text {
  note = if pair.earlier.version == pair.later.version { " (one snapshot has both)" } else { "" }
  "    {label}{note}:\n{sighting_text(archive, pair.earlier)}{sighting_text(archive, pair.later)}"
}

// Each field has its own line, so that right-to-left text can't reorder its neighbors.
fn sighting_text(archive: Archive, sighting: Sighting) -> Text {
  item = archive.item(sighting)
  summary = unicode.truncate(item.summary, summary_columns)
  fields = [
    ("id:", item.id[..]),
    ("link:", item.link[..]),
    ("date:", item.date[..]),
    ("headline:", item.headline[..]),
    ("summary:", summary[..]),
  ]

  var text = "      {version_text(archive, sighting.version)}\n"
  for (label, value) in fields {
    if not value.is_empty() { text.add("        {label.pad_end(9)} {safe(value)}\n") }
  }

  text
}

fn version_text(archive: Archive, number: Size) -> Text {
  version = archive.versions[number]
  "{safe(version.name)} ({version.size.with_noun("item", "items")})"
}

// Arabic feeds are full of direction marks, so those are dropped and not shown as damage.
fn safe(text: Str) -> Text {
  printf.replace_control_chars(text.replace("\u{200e}", "").replace("\u{200f}", ""))
}
