// feedcheck [--all | --actions [--since TIME]] FOLDER...
//
// Reads each publisher's snapshots, oldest first, and prints its findings, or what to do with each
// of its items.
import cli
import io
import system
import ./actions { Actions }
import ./archive { Snapshot }
import ./audit { Audit }
import ./dates
import ./feed
import ./report { Detail }

// Finds faults in publishers' news feeds. Each FOLDER holds one publisher's RSS or Atom snapshots,
// named for their fetch times, as in 20270108T090000Z.xml. Exits with 1 if there are faults, and
// with 2 if something couldn't be read. With --actions, it tells an aggregator whether to show,
// update or hide each item that no earlier snapshot had, and its warnings go to standard error.
// --since leaves out the lines of the snapshots that were fetched at or before TIME, which is a
// snapshot's name, or a time with a zone, as in 2027-01-08T11:00+02:00. Those snapshots are still
// read, and count toward the warnings and the exit code.
data Options {
  folders: Folders,
  all: Bool,      // show a pair of snapshots for every story that has a fault
  actions: Bool,  // print a line of JSON for each item, in place of the report (not with --all)
  since: Text?,   // with --actions, print only the lines of snapshots fetched after TIME
}
  where not (all and actions), "--all can't be used with --actions",
    since is none or actions, "--since can only be used with --actions",
    since is none or cutoff(since) is not none,
    "--since needs a date, a time and a zone, as in 20270108T090000Z"

fn cutoff(since: Text?) -> Moment? { dates.fetch_time(try since) }

type Folders = List<cli.File> where it.size > 0

Options is cli.Cli {
  folders as "FOLDER", all as "-a --all", since as "--since TIME"
}

// The highest of the publishers' codes is the program's.
table Outcome | exit_code: u8 {
  healthy     | 0
  faulty      | 1
  incomplete  | 2
}

const output_lost: u8 = 3

fn main() -> u8 {
  // Whatever couldn't be read, and for whichever publisher, the exit code says so.
  claim if io.list_names failed _ or io.read failed _ or feed.parse failed _ { result >= 2 }
  claim every read_folder(_, _) returned found { found.1.is_empty() or result >= 2 }
  claim every read_folder(_, _) returned found {
    if found.0.odd_dates.unreadable > 0 { result >= 2 }
  }

  // Nor can a publisher pass unless it had a story to check.
  claim every read_folder(_, _) returned found { found.0.stories.count() > 0 or result >= 2 }

  options = cli.read<Options>("feedcheck") catch e { return cli.report(e) }
  var exit_code: u8 = 0, separator = ""
  for folder in options.folders {
    (text, outcome) = check_publisher(folder, options)
    io.with_stdout(print => print(separator + text)) catch e {
      return io.report(output_lost, "feedcheck: the output is incomplete: {e}")
    }

    if not options.actions { separator = "\n" }
    exit_code = max(exit_code, outcome.exit_code)
  }

  exit_code
}

fn check_publisher(folder: cli.File, options: Options) -> (Text, Outcome) {
  claim (result.1 is :incomplete) == any read_folder(_, _) returned (audit, problems) {
    audit.archive.versions.is_empty()
      or audit.stories.count() == 0
      or not problems.is_empty()
      or audit.odd_dates.unreadable > 0
  }

  // The lines are cut at the moment that --since names, which is never taken for no --since.
  claim before Actions.text(_, since) {
    if options.since is some(written) {
      since is not none and since == dates.fetch_time(written)
    } else {
      since is none
    }
  }

  var actions = if options.actions { Actions(folder.text()) } else { none }
  (audit, problems) = read_folder(folder.path(), edit actions)
  for problem in problems { warn(problem) }

  is_incomplete =
    audit.missing() is not none or not problems.is_empty() or audit.odd_dates.unreadable > 0
  outcome: Outcome = if is_incomplete {
    :incomplete
  } else if audit.has_faults() {
    :faulty
  } else {
    :healthy
  }

  if actions is some(found) {
    for warning in report.warnings(audit) { warn("{folder.text()}: {warning}") }
    return (found.text(cutoff(options.since)), outcome)
  }

  detail: Detail = if options.all { :every_case } else { :smallest }
  (report.write(folder.text(), audit, problems.size, detail), outcome)
}

fn warn(message: Str) { Log.line("feedcheck: {system.unquoted_line(message)}") }

// Also returns a message for each thing that couldn't be read. Any `actions` follow the audit.
fn read_folder(folder: Path, edit actions: Actions?) -> (Audit, List<Text>) {
  claim if io.list_names failed _ or io.read failed _ or feed.parse failed _ {
    not result.1.is_empty()
  }

  // No file is passed over: there's a snapshot or a message for each.
  claim every io.list_names(_) returned names {
    Audit.add.calls.size + result.1.size == names.count(name => not name.starts_with("."))
  }

  // Each snapshot's lines go by the time in its name.
  claim before Actions.add(_, _, snapshot) { dates.fetch_time(snapshot.name) == snapshot.fetched }

  // The lines keep up with the audit, whichever files are skipped.
  claim if old actions is some(before) and before.lines.is_empty() {
    actions is some(after) and after.follows(result.0)
  }

  var audit = Audit.of([]), problems = List<Text>(), files = List<(Moment, Text)>()
  names = io.list_names(folder) catch e { return (audit, [e.unquoted()]) }
  for at, name in names.filter(each => not each.starts_with(".")) {
    invariant files.size + problems.size == at

    if dates.fetch_time(name) is some(fetched) {
      files.push((fetched, name))
    } else {
      problems.push(
        "{folder}/{name}: it isn't named for a fetch time, such as 20270108T090000Z.xml"
      )
    }
  }

  spec misnamed = problems.size
  for at, (fetched, name) in files.sorted() {
    invariant Audit.add.calls.size + problems.size == misnamed + at
    invariant if old actions is some(before) and before.lines.is_empty() {
      actions is some(after) and after.follows(audit)
    }

    items = feed.parse(io.read("{folder}/{name}")) catch e {
      problems.push(match e {
        feed.Problem(problem) => "{folder}/{name}: {problem.message}"
        io.Error(error) => error.unquoted()
      })

      continue
    }

    snapshot = Snapshot { name, fetched, items }
    audit.add(snapshot)
    if edit actions is some(wanted) { wanted.add(audit, snapshot) }
  }

  (audit, problems)
}
