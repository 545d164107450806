// A publisher for generated tests of time zones. It knows when each story was really published and
// which fetches it arrived between, so it can say how many of its dates are impossible.
import time
import ./archive { Snapshot }
import ./feed { Item }
import ./samples

pub type Hours = Int where -14 <= it <= 14
type Minutes = Int where 0 <= it <= 59
type Delay = Int where 0 <= it <= 29

// What happens at the end of the feed just before a new story is added.
pub type Change =
  | nothing
  | correct
  | reissue
  | retitle(is_rewritten: Bool)
  | add_vowel_mark
  | drop
  | bring_back
  | lengthen(hours_older: Older)

type Older = Int where 1 <= it <= 3

// When the feed is fetched: only with a later story, after this one, or after the change as well.
pub type Fetches = later | once | twice

// In minutes: a story reaches the feed `after` the last thing that happened that day and `delay`
// after it was published, and is fetched `wait` later.
pub data Story { after: Minutes, delay: Delay, wait: Minutes, change: Change, fetches: Fetches }

// So few always fit in one day.
pub type Stories = List<Story> where it.size <= 10

// A generated list inside a list is too short to show an error, so a day draws from an array.
pub data Day { drafts: [Story; 6], unused: Unused, hours: Hours }
type Unused = Int where 0 <= it <= 6

pub fn Day.stories(self) -> [Story] { @drafts[@unused..] }

// So many reach into a second week.
pub type Days = List<Day> where it.size <= 10

// A bare item has no link or body, so nothing shows that it was reissued.
pub type Style = full | bare

// A new story's date, the last fetch with news before it, and the first fetch that had it. A story
// that's dated before all of that last fetch's has none.
pub data Debut { dated: Moment, absent_at: Moment, present_at: Moment }

pub fn Debut.is_possible(self, hours: Int) -> Bool {
  published = @dated - 1h * hours
  published - @present_at <= 5m and @absent_at - published < 30m
}

pub type Publisher {
  pub readonly snapshots: List<Snapshot> = [],
  pub readonly debuts: List<Debut> = [],
  pub readonly reissues: Int = 0,
  style: Style,
  today: Moment,
  now: Moment,
  last_news: Moment,
  last_news_dates: List<Moment> = [],
  has_news: Bool = false,
  stories: Int = 0,
  items: List<Item> = [],
  dropped: List<Item> = [],
  unfetched_dates: List<Moment> = [],
}

const feed_size = 3

// Its first snapshot, which is empty, is fetched on a Monday. Every time here is 30 seconds past a
// minute, so that no date is at midnight.
pub fn Publisher.new(style: Style) -> Publisher {
  start = Moment.epoch() + 24h * 4 + 30s
  var paper = Publisher { style, today: start, now: start, last_news: start }
  paper.fetch()
  paper
}

// Publishes a day's stories with dates that are `hours` ahead, and returns how many are impossible.
pub fn Publisher.publish(edit self, stories: [Story], hours: Hours) -> Int {
  earlier = @debuts.size
  @now = @today
  for at, story in stories {
    @now += 1m
    @change(story.change, hours)
    if story.fetches is :twice { @fetch() }

    @now += 1m + 1m * story.after
    dated = @now - 1m * story.delay + 1h * hours
    @items.insert(0, @new_story(dated))
    @unfetched_dates.push(dated)
    if story.fetches is not :later or story.change is not :nothing or at == stories.size - 1 {
      @now += 1m * story.wait
      @fetch()
    }
  }

  @today += 24h
  @debuts[earlier..].count(debut => not debut.is_possible(0))
}

fn Publisher.new_story(edit self, dated: Moment) -> Item {
  story = Item { ..samples.story(@stories), date: "{dated}" }
  @stories += 1
  @has_news = true
  if @style is :bare { Item { ..story, link: "", summary: "" } } else { story }
}

fn Publisher.change(edit self, change: Change, hours: Hours) {
  if change is :bring_back and @dropped.pop() is some(item) { @items.push(item) }
  if @items.size == @unfetched_dates.size { return }
  oldest = @items.size - 1
  match change {
    :nothing | :bring_back => {}
    :correct => {
      @items[oldest].headline += "!"
      @items[oldest].date = "{@now + 1h * hours}"
      @has_news = true
    }
    :reissue => {
      @items[oldest].id += "+"
      @reissues += 1
      @has_news = true
    }
    // The identifier and the link follow the headline, and too little is kept to prove a reissue.
    :retitle(is_rewritten) => {
      edit item = @items[oldest]
      word = "edit{@snapshots.size}"
      item.headline = if is_rewritten and @style is :full { word } else { "{item.headline} {word}" }
      item.id = word
      if @style is :full { item.link = "/{word}" }
      @has_news = true
    }
    :add_vowel_mark => @items[oldest].headline += "\u{64e}"
    :drop => @dropped.push(@items.remove(oldest))
    :lengthen(hours_older) => if @last_news_dates.min() is some(earliest) {
      story = @new_story(earliest - 1h * hours_older)
      @items.push(story)
    }
  }
}

fn Publisher.fetch(edit self) {
  @snapshots.push(Snapshot { name: "{@now}", fetched: @now, items: @items })
  for dated in @unfetched_dates {
    if not @last_news_dates.is_empty() and @last_news_dates.all(each => dated < each) { continue }
    @debuts.push(Debut { dated, absent_at: @last_news, present_at: @now })
  }

  if @has_news {
    @last_news = @now
    @last_news_dates = @items.map(item => time.parse(item.date) else panic("it wrote the date"))
  }

  @has_news = false
  @unfetched_dates.clear()
  if @items.size > feed_size { @dropped.append(@items.split_off(feed_size)) }
}
