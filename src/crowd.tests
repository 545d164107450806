import random
import ./archive { Snapshot }
import ./feed { Item }

// With so few words, texts overlap by every amount, and phrases turn into boilerplate and back.
fn prose(edit rng: random.Rng, vocabulary: Int, most_words: Int) -> Text {
  var words = List<Text>()
  for _ in 0..rng.below(most_words + 1) { words.push("w{rng.below(vocabulary)}") }
  words.join(" ")
}

fn random_item(edit rng: random.Rng, id: Int, vocabulary: Int, earlier: [Item]) -> Item {
  footer = ["", "", "read more on our site", "w1 w2 w3"][rng.below(4)]
  fresh = Item {
    id: "{id}",
    link: ["", "/cairo", "/7", "/story/{id}", "/story/{id}", "/story/{id}"][rng.below(6)],
    headline: "w{rng.below(vocabulary)} {prose(edit rng, vocabulary, 5)}",
    summary: "{prose(edit rng, vocabulary, 10)} {footer}",
  }

  model = rng.choice(earlier) else return fresh
  match rng.below(8) {
    0 => Item { ..model, id: fresh.id }
    1 => Item { ..fresh, headline: model.headline }
    2 => Item { ..fresh, summary: model.summary }
    3 => Item { ..fresh, summary: "{model.summary} {fresh.summary}" }
    4 => Item { ..fresh, headline: model.summary, summary: model.summary }
    5 => Item { ..fresh, headline: model.summary, summary: "{fresh.summary} {model.headline}" }
    else => fresh
  }
}

// Returns the items of some snapshots, which are fetched half a day apart.
fn random_archive(seed: u64, vocabulary: Int, snapshots: Int) -> (Archive, List<Sighting>) {
  var rng = random.new(seed)
  var archive = Archive()
  var sightings = List<Sighting>()
  var items = List<Item>()
  for number in 0..snapshots {
    for _ in 0..=rng.below(3) {
      items.push(random_item(edit rng, items.size, vocabulary, items))
    }

    var listed = copy items.last_items(1 + rng.below(5))
    name = ["", "", "w1", "w1 w2"][rng.below(4)]
    for edit item in listed { item.headline += " {name}" }
    fetched = Moment.epoch() + 12h * number
    sightings.append(archive.add(Snapshot { name: "{number}", fetched, items: listed }))
  }

  (archive, sightings)
}

fn resembles_any(archive: Archive, earlier: [Sighting], later: Sighting) -> Bool {
  earlier.any(each => likeness.resembles(archive.listing(each), archive.listing(later)))
}

test "counting words never misses an item that a comparison would find" (seed: u64) {
  (archive, sightings) = random_archive(seed, each(8, 40, 1000), 8)

  // With only two, one that's missed is seldom hidden by another that's found.
  for at in 2..sightings.size {
    earlier = sightings[at - 2..at]
    var crowd = Crowd { searched: Moment.epoch() }
    for later in sightings[at..] {
      expect crowd.has_like(archive, earlier, later) == resembles_any(archive, earlier, later)
    }
  }
}

test "crowds give the same answers as they grow, and are dropped and made again" (seed: u64) {
  (archive, sightings) = random_archive(seed, 1000, 50)
  var crowds = Crowds(), with_date = Map<Stamp, List<Sighting>>(), rng = random.new(seed)
  for later in sightings {
    date = Stamp { clock: Moment.epoch() + 1h * rng.below(2), offset: 0s }
    edit earlier = with_date.get_or_insert(date, [])
    expect crowds.has_like(archive, date, earlier, later) == resembles_any(archive, earlier, later)
    earlier.push(later)
  }
}
