// A publisher for generated tests. It knows what it did to its feed, so it can say what the checker
// should find without comparing any links or wording.
import ./feed { Item }
import ./faults { Fault }
import ./samples

// A position in the feed. With so few, steps often touch the same story.
pub type Slot = Int where 0 <= it <= 3

pub type Step =
  | publish
  | publish_same_headline(Slot)
  | drop_last
  | fetch_again
  | add_vowel_mark(Slot)
  | correct(Slot)
  | bump(Slot)
  | reissue(Slot, moves: Bool)
  | recycle(Slot)

pub data Newsroom {
  feeds: List<List<Item>> = [],  // after each step
  stories: Int = 0,
  corrections: Int = 0,
  faults: List<Fault> = [],
}

pub fn run(steps: [Step]) -> Newsroom {
  var room = Newsroom {}, items = List<Item>()
  for number, step in steps {
    fresh = samples.story(number)
    match step {
      :publish => room.publish(edit items, fresh)
      :publish_same_headline(slot) => if items.get(slot) is some(item) {
        room.publish(edit items, Item { ..fresh, headline: item.headline })
      }
      :drop_last => _ = items.pop()
      :fetch_again => {}
      :add_vowel_mark(slot) => if edit items.get(slot) is some(item) { item.summary += "\u{64e}" }
      :correct(slot) => if edit items.get(slot) is some(item) {
        item.summary += " more{number}"
        item.date = minute(number)
        room.corrections += 1
      }
      :bump(slot) => if edit items.get(slot) is some(item) {
        item.date = minute(number)
        room.faults.push(:bumped)
      }
      :reissue(slot, moves) => if edit items.get(slot) is some(item) {
        item.id = fresh.id
        if moves { item.link = fresh.link }
        room.faults.push(:reissued)
      }
      :recycle(slot) => if slot < items.size {
        room.publish(edit items, Item { ..fresh, id: items.remove(slot).id })
        room.faults.push(:recycled)
      }
    }

    room.feeds.push(items)
  }

  room
}

fn Newsroom.publish(edit self, edit items: List<Item>, item: Item) {
  items.insert(0, item)
  @stories += 1
}

fn minute(number: Int) -> Text { "{Moment.epoch() + 1m * number}" }
