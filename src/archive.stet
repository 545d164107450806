// Holds one publisher's snapshots. Each distinct item is kept once, however often it was fetched.
import ./boilerplate { Boilerplate }
import ./feed { Item }
import ./likeness { Listing }
import ./profile { Profile }

pub data Snapshot { name: Text, fetched: Moment, items: List<Item> }

// The first fetch of the feed after its items changed. `size` counts them.
pub data Version { name: Text, fetched: Moment, size: Size, boilerplate: Boilerplate }

// An item exactly as it once stood, and the versions that have it, oldest first.
type Revision { profile: Profile, versions: List<Size> = [] }

// One item in one version. Versions and revisions are numbered in the order they were first seen.
pub data Sighting { version: Size, revision: Size }

pub type Archive {
  pub readonly versions: List<Version> = [],
  revisions: Map<Item, Revision> = Map(),
  latest: Set<Item>? = none,
}
  claim if @latest is some(items) {
    every item in items { @revisions.has(item) }
  }

pub fn Archive.new() -> Archive { Archive {} }

// Whether the latest snapshot had just these items, in any order.
pub fn Archive.is_unchanged(self, items: [Item]) -> Bool { @latest == Set.of(items) }

pub fn Archive.has(self, item: Item) -> Bool { @revisions.has(item) }

// Snapshots have to be added oldest first. Returns the items that were never seen before.
pub fn Archive.add(edit self, snapshot: Snapshot) -> List<Sighting> {
  claim @is_unchanged(snapshot.items) and snapshot.items.all(item => @has(item))
  claim if (old self).is_unchanged(snapshot.items) { identical(self, old self) }
  claim result.is_empty() == snapshot.items.all(item => (old self).has(item))

  if @is_unchanged(snapshot.items) { return [] }
  version = @versions.size
  items = Set.of(snapshot.items)
  var news = List<Sighting>()

  // A feed puts its newest items first.
  for at, item in reverse snapshot.items {
    invariant if news.is_empty() { identical(@revisions, old @revisions) }
    invariant news.is_empty() == snapshot.items[at..].all(each => (old self).has(each))

    if not @revisions.has(item) {
      news.push(Sighting { version, revision: @revisions.size })
      @revisions[item] = Revision { profile: Profile(item) }
    }
  }

  for item in items { @revisions[item].versions.push(version) }
  @versions.push(Version {
    name: snapshot.name,
    fetched: snapshot.fetched,
    size: items.size,
    boilerplate: boilerplate.find(items.map(item => @revisions[item].profile)),
  })

  @latest = items
  news
}

pub fn Archive.item(self, sighting: Sighting) -> read Item { @revisions.key_at(sighting.revision) }

pub fn Archive.profile(self, sighting: Sighting) -> read Profile {
  @revisions.value_at(sighting.revision).profile
}

pub fn Archive.listing(self, sighting: Sighting) -> Listing {
  Listing { profile: @profile(sighting), boilerplate: @versions[sighting.version].boilerplate }
}

pub fn Archive.versions_with(self, revision: Size) -> [Size] {
  @revisions.value_at(revision).versions
}

// Returns where a revision was last seen before `version`, or else where it was first seen.
pub fn Archive.seen_before(self, revision: Size, version: Size) -> Sighting {
  versions = @versions_with(revision)
  Sighting { version: versions.last_where(each => each < version) else versions[0], revision }
}
