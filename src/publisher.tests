// A publisher for generated tests of time zones. It knows when each story was really published and
// how long it took to reach the feed, so it can say how many of its dates are impossible.
import ./archive { Snapshot }
import ./feed { Item }
import ./samples

pub type Hours = Int where -14 <= it <= 14
type Minutes = Int where 0 <= it <= 59
type Delay = Int where 0 <= it <= 29

// In minutes: a story reaches the feed `after` the day's last fetch with news and `delay` after it
// was published, and is fetched `wait` later.
pub data Story { after: Minutes, delay: Delay, wait: Minutes }

// So few always fit in one day.
pub type Stories = List<Story> where it.size <= 10

// A generated list inside a list is too short to show an error, so a day draws from an array.
pub data Day { drafts: [Story; 6], unused: Unused, hours: Hours }
type Unused = Int where 0 <= it <= 6

pub fn Day.stories(self) -> [Story] { @drafts[@unused..] }

// So many reach into a second week.
pub type Days = List<Day> where it.size <= 10

pub data Publisher { snapshots: List<Snapshot>, today: Moment }

// Its first snapshot, which is empty, is fetched on a Monday. Every time here is 30 seconds past a
// minute, so that no date is at midnight.
pub fn Publisher.new() -> Publisher {
  fetched = Moment.epoch() + 24h * 4 + 30s
  Publisher { snapshots: [Snapshot { name: "{fetched}", fetched, items: [] }], today: fetched }
}

// Publishes a day's stories with dates that are `hours` ahead, and returns how many are impossible.
pub fn Publisher.publish(edit self, stories: [Story], hours: Hours) -> Int {
  var impossible = 0
  for story in stories {
    last_fetch = @snapshots[@snapshots.size - 1].fetched
    in_feed = max(last_fetch, @today) + 1m + 1m * story.after
    dated = in_feed - 1m * story.delay + 1h * hours
    fetched = in_feed + 1m * story.wait
    if dated - fetched > 5m or last_fetch - dated >= 30m { impossible += 1 }

    item = Item { ..samples.story(@snapshots.size), date: "{dated}" }
    @snapshots.push(Snapshot { name: "{fetched}", fetched, items: [item] })
  }

  @today += 24h
  impossible
}
