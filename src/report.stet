// Writes up one publisher's findings.
import printf
import time
import unicode
import ./archive { Archive, Sighting }
import ./audit { Audit, Missing }
import ./evidence { Example }
import ./faults { Fault, Pair }
import ./time_zone { Arrival, Drift }

// Whether each finding shows only its smallest example, or one for each story or identifier.
pub type Detail = smallest | every_case

const summary_columns = 80

// `skipped` counts the snapshots that couldn't be read.
pub fn write(publisher: Str, audit: Audit, skipped: Int, detail: Detail) -> Text {
  if audit.missing() is some(missing) { return "{safe(publisher)}: {not_checked(missing)}\n" }

  findings = Fault.all.filter_map(fault => finding(audit, fault, detail))
    + audit.drifts().map(drift => drift_finding(audit.archive, drift, detail))
  outcome = if findings.is_empty() {
    "no faults"
  } else {
    findings.size.with_noun("fault", "faults")
  }

  caveat = if skipped == 0 { "" } else { " in the snapshots that could be read" }
  var text = "{safe(publisher)}: {outcome}{caveat}\n  {counts(audit)}\n"
  if skipped > 0 {
    text.add("  Skipped {skipped.with_noun("file", "files")}.\n")
  }

  for task in undone(audit) { text.add("  Couldn't {task}.\n") }
  for each in findings { text.add("\n{each}") }
  text
}

// Returns the report's warnings, apart from its count of skipped files, to be printed without it.
pub fn warnings(audit: Audit) -> List<Text> {
  if audit.missing() is some(missing) { return [not_checked(missing)] }
  undone(audit).map(task => "couldn't {task}")
}

fn not_checked(missing: Missing) -> Text {
  "not checked, since it has no {missing.name} that could be read"
}

// Lists what couldn't be done with some of the dates.
fn undone(audit: Audit) -> List<Text> {
  counted = [
    ("read or check", audit.odd_dates.unreadable),
    ("check the time zone of", audit.odd_dates.zoneless),
  ]

  counted.filter_map(((task, count)) => {
    if count > 0 { "{task} {count.with_noun("date", "dates")}" } else { none }
  })
}

fn counts(audit: Audit) -> Text {
  versions = audit.archive.versions.size.with_noun("version", "versions")
  stories = audit.stories.count().with_noun("story", "stories")
  corrections = audit.casebook.corrections.with_noun("ordinary correction", "ordinary corrections")
  "{versions} of the feed, {stories}, {corrections}"
}

fn finding(audit: Audit, fault: Fault, detail: Detail) -> Text? {
  examples = evidence.examples(audit, fault)
  if examples.is_empty() { return none }
  pairs = pairs_text(examples, detail, example => pair_text(audit.archive, example.pair))
  "  {heading(fault, examples)}\n{pairs}"
}

fn drift_finding(archive: Archive, drift: Drift, detail: Detail) -> Text {
  stories = drift.witnesses.size.with_noun("story", "stories")
  hours = drift.hours.abs().with_noun("hour", "hours")
  direction = if drift.hours > 0 { "ahead" } else { "behind (or the feed runs that late)" }
  first = time.date(drift.witnesses[0].present_at)
  last = time.date(drift.witnesses[drift.witnesses.size - 1].present_at)
  period = if first == last { "on {first}" } else { "from {first} to {last}" }
  pairs =
    pairs_text(evidence.witnesses(archive, drift), detail, each => arrival_text(archive, each))
  "  Wrong time zone: dates are {hours} {direction}, as {stories} showed {period}.\n{pairs}"
}

// `examples` has the smallest first.
fn pairs_text<T: Any>(examples: [T], detail: Detail, describe: fn(T) -> Text) -> Text {
  var text = "    Smallest pair:\n{describe(examples[0])}"
  if detail is :every_case {
    for example in examples[1..] { text.add("    Also:\n{describe(example)}") }
  }

  text
}

fn heading(fault: Fault, examples: [Example]) -> Text {
  ids = examples.size.with_noun("identifier was", "identifiers were")
  stories = examples.size.with_noun("story", "stories")
  times = examples.sum(example => example.times)
  in_all = if times > examples.size { ", {times.with_commas()} times in all" } else { "" }
  match fault {
    :recycled => "Recycled identifiers: {ids} given to a different story{in_all}."
    :reissued => "Reissued as new: {stories} came back under a new identifier{in_all}."
    :bumped => "Bumped dates: {stories} got a later date with no change in wording{in_all}."
  }
}

fn pair_text(archive: Archive, pair: Pair) -> Text {
  is_one_version = pair.earlier.version == pair.later.version
  second = if is_one_version {
    "the same snapshot"
  } else {
    version_text(archive, pair.later.version)
  }

  entry(version_text(archive, pair.earlier.version), item_lines(archive, pair.earlier))
    + entry(second, item_lines(archive, pair.later))
}

fn arrival_text(archive: Archive, arrival: Arrival) -> Text {
  problem = if arrival.dated > arrival.present_at {
    "That date is {minutes(arrival.dated - arrival.present_at)} after this snapshot was fetched."
  } else {
    "That date is {minutes(arrival.absent_at - arrival.dated)} before the fetch that didn't have it."
  }

  lines = item_lines(archive, arrival.sighting) + [problem]
  entry(version_text(archive, arrival.absent_from), ["The story isn't there yet."])
    + entry(version_text(archive, arrival.sighting.version), lines)
}

fn minutes(duration: Duration) -> Text { (duration / 1m).with_noun("minute", "minutes") }

fn entry(snapshot: Str, lines: [Text]) -> Text {
  "      {snapshot}\n" + lines.map(line => "        {line}\n").join("")
}

// Each field has its own line, so that right-to-left text can't reorder its neighbors.
fn item_lines(archive: Archive, sighting: Sighting) -> List<Text> {
  item = archive.item_as_written(sighting)
  summary = unicode.truncate(item.summary, summary_columns)
  fields = [
    ("id:", item.id[..]),
    ("link:", item.link[..]),
    ("date:", item.date[..]),
    ("updated:", item.updated[..]),
    ("headline:", item.headline[..]),
    ("summary:", summary[..]),
  ]

  fields.filter_map(((label, value)) => {
    if value.is_empty() { none } else { "{label.pad_end(9)} {safe(value)}" }
  })
}

fn version_text(archive: Archive, number: Size) -> Text {
  version = archive.versions[number]
  "{safe(version.name)} ({version.size.with_noun("item", "items")})"
}

// Arabic feeds are full of direction marks, so those are dropped and not shown as damage.
fn safe(text: Str) -> Text {
  printf.replace_control_chars(text.replace("\u{200e}", "").replace("\u{200f}", ""))
}
