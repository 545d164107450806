import ./feed { Item }
import ./newsroom { Step }
import ./samples { hourly, metro, story }

fn versions_for(feeds: [List<Item>]) -> (Size, Size) {
  pair = examples(Audit.of(hourly(feeds)), :reissued)[0].pair
  (pair.earlier.version, pair.later.version)
}

const again = Item { ..metro, id: "2" }

test "the pair with the fewest items wins, though it's further apart" {
  expect versions_for([[metro], [story(1), metro], [story(1), again], [again]]) == (0, 3)
}

test "of pairs with as many items, the closest wins" {
  feeds: List<List<Item>> = [
    [story(1), metro],
    [story(2), metro],
    [story(3), again],
    [story(4), again],
  ]

  expect versions_for(feeds) == (1, 2)
}

test "a feed that goes back and forth may show its fault in a later, smaller pair" {
  padded = [story(1), story(2), metro].list()
  expect versions_for([padded, [again], [metro]]) == (1, 2)

  bumped = Item { ..metro, date: "1970-01-01T00:30Z" }
  feeds: List<List<Item>> = [padded, [story(1), story(2), bumped], [metro], [bumped]]
  pair = examples(Audit.of(hourly(feeds)), :bumped)[0].pair
  expect (pair.earlier.version, pair.later.version) == (2, 3)
}

test "the pair shows the fault by itself, and no smaller pair does" (steps: List<Step>) {
  snapshots = hourly(newsroom.run(steps.first_items(14)).feeds)
  audit = Audit.of(snapshots)

  // An unchanged fetch is never evidence, so that it can't change the report.
  kept =
    snapshots.filter(snapshot => audit.archive.versions.any(each => each.name == snapshot.name))
  var smallest_for = Map<Fault, (Int, Duration)>(), showing = Set<(Fault, Int, Int)>()
  for second, later in kept {
    for first, earlier in kept[..second + 1] {
      size = (earlier.items.size + later.items.size, later.fetched - earlier.fetched)
      for (fault, _), _ in Audit.of([earlier, later]).casebook.cases {
        showing.add((fault, first, second))
        if size < (smallest_for.get(fault) else (Int.max_value(), 0s)) {
          smallest_for[fault] = size
        }
      }
    }
  }

  for fault in Fault.all {
    best = examples(audit, fault).first() else continue
    expect showing.has((fault, best.pair.earlier.version, best.pair.later.version))
    size = size_of(audit.archive, best.pair)
    expect (size.items, size.gap) == smallest_for[fault]
  }
}
