// A publisher for generated tests. It knows what it did to its feed, so it can say what the checker
// should find without comparing any links or wording.
import ./feed { Item }
import ./faults { Fault }
import ./samples

// A position in the feed. With so few, steps often touch the same story.
pub type Slot = Int where 0 <= it <= 3

pub type Part = link | headline | summary | article | date

// The first is known for a section's by its name, and the second isn't.
pub type Section = news | cairo

pub type Step =
  | publish
  | publish_same_headline(Slot)
  | publish_bare_headline(Section)
  | drop_last
  | bring_back
  | fetch_again
  | serve_old_copy(age: Slot, size: Slot)
  | add_vowel_mark(Slot, Part, at: u8)
  | correct(Slot)
  | correct_headline(Slot)
  | bump(Slot)
  | reissue(Slot, moves: Bool)
  | recycle(Slot)

pub data Newsroom {
  feeds: List<List<Item>> = [],  // after each step
  stories: Int = 0,
  corrections: Int = 0,
  faults: List<Fault> = [],
}

pub fn run(steps: [Step]) -> Newsroom {
  var room = Newsroom {}, items = List<Item>(), dropped = List<Item>()
  for number, step in steps {
    fresh = samples.story(number)
    match step {
      :publish => room.publish(edit items, fresh)
      :publish_same_headline(slot) => if items.get(slot) is some(item) {
        room.publish(edit items, Item { ..fresh, headline: item.headline })
      }
      :publish_bare_headline(section) => {
        bare = Item { id: fresh.id, link: "/{section}", headline: flash, date: minute(number) }
        room.publish(edit items, bare)
      }
      :drop_last => if items.pop() is some(item) { dropped.push(item) }
      :bring_back => if dropped.pop() is some(item) { items.insert(0, item) }
      :fetch_again => {}
      :serve_old_copy(age, size) => if room.feeds.get(number - 2 - age) is some(stale) {
        room.feeds.push(copy stale.first_items(size + 1))
        continue
      }
      :add_vowel_mark(slot, part, at) => if edit items.get(slot) is some(item) {
        add_vowel_mark(edit item, part, at)
      }
      :correct(slot) => if edit items.get(slot) is some(item) {
        item.summary += " more{number}"
        item.date = minute(number)
        room.corrections += 1
      }
      :correct_headline(slot) => if edit items.get(slot) is some(item) {
        item.headline += "!"
        item.date = minute(number)
        room.corrections += 1
      }
      :bump(slot) => if edit items.get(slot) is some(item) {
        item.date = minute(number)
        room.faults.push(:bumped)
      }
      // Nothing would tell a bare headline that's reissued from a new one.
      :reissue(slot, moves) => if edit items.get(slot) is some(item) and not is_bare(item) {
        item.id = fresh.id
        if moves { item.link = fresh.link }
        room.faults.push(:reissued)
      }
      :recycle(slot) => if slot < items.size {
        room.publish(edit items, Item { ..fresh, id: items.remove(slot).id })
        room.faults.push(:recycled)
      }
    }

    room.feeds.push(items)
  }

  room
}

fn Newsroom.publish(edit self, edit items: List<Item>, item: Item) {
  items.insert(0, item)
  @stories += 1
}

const flash = "عاجل"

fn is_bare(item: Item) -> Bool {
  item.without_literal_marks_outside_id().link is "/news" | "/cairo"
}

// Puts one of the eight usual marks after `at` characters, counting round and round.
pub fn add_vowel_mark(edit item: Item, part: Part, at: u8) {
  edit text = match part {
    :link => item.link
    :headline => item.headline
    :summary => item.summary
    :article => item.article
    :date => item.date
  }

  mark = Char.of(0x64b + u32(at % 8)) else panic("these are characters")
  text.insert(text.first_chars(at % (text.char_count() + 1)).size, "{mark}")
}

fn minute(number: Int) -> Text { "{Moment.epoch() + 1m * number}" }
