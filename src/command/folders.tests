// Describes publishers' folders, and runs the command on them. Every test in this folder writes its
// items as `Item`s, and spells out what --actions should print by `Folder.lines`.
import server/scenarios { CommandResult, run_command }
import ../feed { Item }
import ../main { with_files }

// `items` are those that `text` lists, if it's a snapshot.
pub data File { name: Text, text: Text = "", items: List<Item> = [] }
pub data Folder { name: Text, files: List<File> }

pub fn Folder.new(name: Str, files: [File]) -> Folder { Folder { name, files } }

// Returns the folder with one more file.
pub fn Folder.plus(self, file: File) -> Folder { Folder(@name, @files + [file]) }

// An item's empty parts are left out, except in `rss_with_blanks`.
pub type Format = rss | rss_with_blanks | atom

pub fn snapshot(fetched: Str, items: [Item], format: Format = :rss) -> File {
  listed = items.map(item => as_xml(item, format)).join("\n")
  text = if format is :atom {
    `<feed xmlns="http://www.w3.org/2005/Atom">` + "{listed}</feed>"
  } else {
    "<rss><channel>{listed}</channel></rss>"
  }

  File { name: "{fetched}.xml", text, items }
}

fn as_xml(item: Item, format: Format) -> Text {
  link = item.link.replace("&", "&amp;")
  parts = [
    ("guid", "id", item.id[..]),
    ("link", "link", link[..]),
    ("title", "title", item.headline[..]),
    ("description", "summary", item.summary[..]),
    ("content:encoded", "content", item.article[..]),
    ("pubDate", "published", item.date[..]),
    ("atom:updated", "updated", item.updated[..]),
  ]

  var xml = ""
  for (in_rss, in_atom, text) in parts {
    if text.is_empty() and format is not :rss_with_blanks { continue }
    name = if format is :atom { in_atom } else { in_rss }
    is_attribute = format is :atom and name == "link"
    xml.add(if is_attribute { "<link href=\"{text}\"/>" } else { "<{name}>{text}</{name}>" })
  }

  if format is :atom { "<entry>{xml}</entry>" } else { "<item>{xml}</item>" }
}

// The feeds are fetched an hour apart, from 06:01 UTC on Monday 4 January 2027.
pub fn hourly(name: Str, feeds: [List<Item>], format: Format = :rss) -> Folder {
  Folder(name, List.filled_by(feeds.size, at => {
    snapshot("20270104T{(6 + at).zero_pad(2)}0100Z", feeds[at], format)
  }))
}

// Changes a file's text, to write what `snapshot` wouldn't.
pub fn File.replace(self, from: Str, to: Str) -> File {
  File { ..self, text: @text.replace(from, to) }
}

pub fn with_folders(folders: [Folder], scene: fn()) {
  files = folders.flat_map(folder => {
    folder.files.map(file => ("{folder.name}/{file.name}", copy file.text))
  })

  with_files(files, scene)
}

// Runs the command once, on a new machine that has just these folders.
pub fn run(arguments: Str, folders: [Folder]) -> CommandResult {
  var result = CommandResult {}
  with_folders(folders, () => { result = run_command(arguments) })
  result
}

// The result for a folder with no faults and no corrections, each of whose files is a new version.
pub fn Folder.no_faults(self, stories: Int) -> CommandResult {
  counts = "{@files.size} versions of the feed, {stories} stories, 0 ordinary corrections"
  CommandResult { stdout: "{@name}: no faults\n  {counts}\n" }
}

// Spells out the lines that --actions prints for this folder. Each row has an item, its story, the
// action, a date in 2027 and any faults. `2#1` is the top item of the folder's second file.
pub fn Folder.lines(self, rows: Str) -> Text { rows.lines().map(row => @line(row)).join("") }

fn Folder.line(self, row: Str) -> Text {
  words = row.words().list()
  [place, story, action, date, ..] = words else panic("a row is short")
  (name, item) = @find(place)
  fields = [
    ("publisher", quoted(@name)),
    ("item", quoted(name)),
    ("id", quoted(if item.id.is_empty() { item.link } else { item.id })),
    ("link", quoted(item.link)),
    ("story", quoted(@find(story).0)),
    ("action", quoted(action)),
    ("faults", "[{words[4..].map(fault => quoted(fault)).join(",")}]"),
    ("date", quoted("2027-{date}Z")),
  ]

  "\{{fields.map(((key, value)) => "{quoted(key)}:{value}").join(",")}}\n"
}

// Returns the name that --actions gives the item at a place such as `2#1`, and that item.
fn Folder.find(self, place: Str) -> (Text, Item) {
  [number, position] =
    place.split('#').filter_map(part => part.to_int()) else panic("a place has two numbers")
  file = @files[number - 1]
  ("{file.name}#{position}", file.items[position - 1])
}

fn quoted(text: Str) -> Text { `"` + text.replace(`\`, `\\`).replace(`"`, `\"`) + `"` }

// Checks all that --actions prints for a folder, as `lines` spells it. Its exit code, and the
// report's, have to say whether any row has a fault.
pub fn expect_actions(folder: Folder, rows: Str) {
  exit_code: u8 = if rows.lines().any(row => row.words().count() > 4) { 1 } else { 0 }
  expect run("--actions {folder.name}", [folder])
    == CommandResult { exit_code, stdout: folder.lines(rows) }
  expect run(folder.name, [folder]).exit_code == exit_code
}
