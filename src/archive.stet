// Holds one publisher's snapshots. Each distinct item is kept once, however often it was fetched.
import ./boilerplate { Boilerplate }
import ./feed { Item }
import ./likeness { Listing }
import ./profile { Profile }

pub data Snapshot { name: Text, fetched: Moment, items: List<Item> }

// The first fetch of the feed after its items changed. `size` counts them.
pub type Version {
  pub name: Text,
  pub fetched: Moment,
  pub size: Size,
  pub earliest_date: Moment?,  // of those with a known zone
  pub boilerplate: Boilerplate,
  copy_positions: List<Size>,  // where its items are among the archive's `marked_copies`
}

// An item as it once stood, apart from its vowel marks, and the versions that have it, oldest
// first.
type Revision { profile: Profile, versions: List<Size> = [] }

// One item in one version. Versions and revisions are numbered in the order they were first seen.
pub data Sighting { version: Size, revision: Size }

pub type Archive {
  pub readonly versions: List<Version> = [],
  revisions: Map<Item, Revision> = Map(),
  // Each item that lost marks, as it was written, with the number of its revision.
  marked_copies: Map<Item, Size> = Map(),
  latest: Set<Item>? = none,
}
  // Nothing that's compared has a literal mark, except in its identifier.
  claim every item, revision in @revisions {
    item.without_literal_marks_outside_id() == item and revision.profile == Profile(item)
  }

  claim every item, number in @marked_copies {
    @revisions.position(item.without_literal_marks_outside_id()) == number
  }

  claim if @latest is some(items) {
    every item in items { @revisions.has(item.without_literal_marks_outside_id()) }
  }

pub fn Archive.new() -> Archive { Archive {} }

// Whether the latest snapshot had just these items, in any order.
pub fn Archive.is_unchanged(self, items: [Item]) -> Bool { @latest == Set.of(items) }

// Whether it has had this item, with any vowel marks or none.
pub fn Archive.has(self, item: Item) -> Bool {
  @revisions.has(item.without_literal_marks_outside_id())
}

// Snapshots have to be added oldest first. Returns the items that were never seen before.
pub fn Archive.add(edit self, snapshot: Snapshot) -> List<Sighting> {
  claim @is_unchanged(snapshot.items) and snapshot.items.all(item => @has(item))
  claim if (old self).is_unchanged(snapshot.items) { identical(self, old self) }
  claim every item: Item {
    if (old self).has(item) { @has(item) }
  }

  claim result.is_empty() == snapshot.items.all(item => (old self).has(item))

  // A changed feed becomes the latest version, which is the first to have each item that's
  // returned.
  claim if not (old self).is_unchanged(snapshot.items) {
    @versions.size == (old @versions).size + 1
      and identical(@versions[..(old @versions).size], old @versions)
      and @versions[(old @versions).size].fetched == snapshot.fetched
  }

  claim every sighting in result {
    sighting.version == (old @versions).size and any item in snapshot.items {
      not (old self).has(item) and @is_sighting_of(sighting, item)
    }
  }

  // Each new revision is returned, once.
  claim result.size == @revisions.size - (old @revisions).size
  claim every at, sighting in result { sighting.revision == (old @revisions).size + at }

  if @is_unchanged(snapshot.items) { return [] }
  (version, known) = (@versions.size, @revisions.size)
  listed = @file_all(snapshot.items)
  for revision in listed { @revisions.value_at(revision).versions.push(version) }

  items = Set.of(snapshot.items)
  profiles: List<read Profile> = listed.map(revision => @revisions.value_at(revision).profile)
  @versions.push(Version {
    name: snapshot.name,
    fetched: snapshot.fetched,
    size: items.size,
    earliest_date: earliest_date(profiles),
    boilerplate: boilerplate.find(profiles),
    copy_positions: items.filter_map(item => @marked_copies.position(item).map(at => Size(at))),
  })

  @latest = items
  List.filled_by(@revisions.size - known, at => Sighting { version, revision: known + at })
}

// Goes by both of each item's dates, but only those with a known zone.
fn earliest_date(profiles: [read Profile]) -> Moment? {
  claim every profile in profiles {
    (if profile.published?.moment() is some(moment) {
      result is some(earliest) and earliest <= moment
    })
      and (if profile.updated?.moment() is some(moment) {
        result is some(earliest) and earliest <= moment
      })
  }

  claim if result is not none {
    any profile in profiles {
      profile.published?.moment() == result or profile.updated?.moment() == result
    }
  }

  published = profiles.filter_map(profile => profile.published?.moment())
  updated = profiles.filter_map(profile => profile.updated?.moment())
  (published + updated).min()
}

// Returns the numbers of the items' revisions.
fn Archive.file_all(edit self, items: [Item]) -> Set<Size> {
  claim identical(@versions, old @versions) and @revisions.size >= (old @revisions).size
  claim every key, _ in old @revisions { @revisions.has(key) }
  claim every item in items { @has(item) }
  claim (@revisions.size == (old @revisions).size) == items.all(item => (old self).has(item))
  claim every number in (old @revisions).size..@revisions.size {
    any item in items {
      not (old self).has(item)
        and @revisions.key_at(number) == item.without_literal_marks_outside_id()
    }
  }

  spec known = @revisions.size
  var listed = Set<Size>()

  // A feed puts its newest items first.
  for at, item in reverse items {
    invariant @revisions.size >= known
    invariant if @revisions.size == known { identical(@revisions, old @revisions) }
    invariant every each in items[at..] { @has(each) }

    listed.add(@file(item))
  }

  listed
}

pub spec fn Archive.is_sighting_of(self, sighting: Sighting, item: Item) -> Bool {
  sighting.revision < @revisions.size
    and @revisions.key_at(sighting.revision) == item.without_literal_marks_outside_id()
}

// Returns the number of an item's revision, which is added if it's new.
fn Archive.file(edit self, item: Item) -> Size {
  claim @revisions.position(item.without_literal_marks_outside_id()) == result
  claim identical(@versions, old @versions)
  claim if (old @revisions).has(item.without_literal_marks_outside_id()) {
    identical(@revisions, old @revisions)
  } else {
    @revisions.keys() == (old @revisions).keys() + [item.without_literal_marks_outside_id()]
  }

  claim every key, _ in old @revisions { @revisions.has(key) }

  // Taking the marks out at every fetch would be slow.
  if @revision_of(item) is some(known) { return known }
  bare = item.without_literal_marks_outside_id()
  proof feed.unmarking_twice_is_once(item)
  prove bare.without_literal_marks_outside_id() == bare
  revision = @revisions.position(bare) else @revisions.size
  if revision == @revisions.size { @revisions[bare] = Revision { profile: Profile(bare) } }

  if item != bare { @marked_copies[item] = revision }
  revision
}

// Finds any item that has been filed, with the vowel marks that it had then.
pub fn Archive.revision_of(self, item: Item) -> Size? {
  @revisions.position(item) else @marked_copies.get(item)
}

// The item has no literal marks outside its identifier, so they can't sway what's found.
pub fn Archive.item(self, sighting: Sighting) -> read Item { @revision_item(sighting.revision) }

pub fn Archive.revision_item(self, revision: Size) -> read Item { @revisions.key_at(revision) }

// Returns the item with the vowel marks that it had in that version.
pub fn Archive.item_as_written(self, sighting: Sighting) -> read Item {
  positions = @versions[sighting.version].copy_positions
  position = positions.first_where(each => @marked_copies.value_at(each) == sighting.revision)
  if position is some(at) { @marked_copies.key_at(at) } else { @item(sighting) }
}

pub fn Archive.profile(self, sighting: Sighting) -> read Profile {
  @revision_profile(sighting.revision)
}

pub fn Archive.revision_profile(self, revision: Size) -> read Profile {
  @revisions.value_at(revision).profile
}

pub fn Archive.listing(self, sighting: Sighting) -> Listing {
  Listing {
    item: @item(sighting),
    profile: @profile(sighting),
    boilerplate: @versions[sighting.version].boilerplate,
  }
}

pub fn Archive.versions_with(self, revision: Size) -> [Size] {
  @revisions.value_at(revision).versions
}

pub fn Archive.lists(self, version: Size, revision: Size) -> Bool {
  versions = @versions_with(revision)
  versions.get(versions.partition_point(each => each < version)) == version
}

// Returns where a revision was last seen before `version`, or else where it was first seen.
pub fn Archive.seen_before(self, revision: Size, version: Size) -> Sighting {
  versions = @versions_with(revision)
  Sighting { version: versions.last_where(each => each < version) else versions[0], revision }
}
