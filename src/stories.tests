import ./feed { Item }
import ./jumble { Draft, Marking, Third }
import ./samples { hourly, metro, wheat }

// Places items that were each alone in a snapshot.
fn placements(items: [Item]) -> List<Placement> {
  var archive = Archive(), stories = Stories()
  hourly(items.map(item => [item].list())).flat_map(snapshot => {
    archive.add(snapshot).map(sighting => stories.place(archive, sighting))
  })
}

const first = Sighting { version: 0, revision: 0 }

test "a story is known when it comes back with a new id and link" {
  found = placements([metro, wheat, Item { ..metro, id: "2", link: "/2" }])
  expect found.map(each => each.origin) == [:new_story, :new_story, :new_id(first)]
  expect found.map(each => each.story) == [0, 1, 0]
}

test "a story is known when it takes another's id" {
  found = placements([metro, wheat, Item { ..metro, id: wheat.id }])
  displaced = Sighting { version: 1, revision: 1 }
  expect found[2] == Placement { story: 0, origin: :new_id(first), displaced }
}

test "a story that is rewritten by steps is still one story" {
  halfway = Item { ..metro, summary: wheat.summary }
  found = placements([metro, halfway, Item { ..halfway, headline: wheat.headline }])
  expect found.all(each => each.story == 0 and each.displaced is none)
  expect found[1].origin == :known_id(first)
}

test "items with nothing but one headline are different stories" {
  gold = Item { headline: "أسعار الذهب اليوم" }
  expect placements([gold, Item { ..gold, date: metro.date }]).map(each => each.story) == [0, 1]
}

test "the search for a twin agrees with comparing every pair" (
  drafts: [Draft; 3],
  relistings: List<(Third, Marking)>,
) {
  feeds = relistings.map(((at, marking)) => [marking.apply(drafts[at].item())].list())
  var archive = Archive(), stories = Stories(), placed = List<Sighting>()
  for snapshot in hourly(feeds) {
    for later in archive.add(snapshot) {
      expected = placed.filter(each => twins.are_twins(archive.item(each), archive.item(later)))
      found = stories.twin(archive, later)
      expect (found is none) == expected.is_empty()
      if found is some(twin) { expect expected.any(each => each.revision == twin.revision) }

      _ = stories.place(archive, later)
      placed.push(later)
    }
  }
}
