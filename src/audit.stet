// Goes through one publisher's snapshots, and collects its faults and corrections.
import ./archive { Archive, Sighting, Snapshot }
import ./arrivals { Arrivals }
import ./dates { Stamp }
import ./edits
import ./faults { Fault, Pair }
import ./feed { Item }
import ./profile { Profile }
import ./stories { Stories }
import ./time_zone { Drift }

// What a fault happened to: an id that was recycled, or else a story.
pub type Subject = id(Text) | story(Size)

pub type Audit {
  pub readonly archive: Archive = Archive(),
  pub readonly stories: Stories = Stories(),
  pub readonly cases: Map<(Fault, Subject), Int> = Map(),  // how many times each happened
  pub readonly corrections: Int = 0,
  pub readonly unreadable_dates: Int = 0,
  pub readonly zoneless_dates: Int = 0,  // those that were read, but have no known zone
  blamed: Set<(Fault, Size)> = Set(),    // the revisions that each fault was counted for
  pub readonly arrivals: Arrivals = Arrivals(),
}
  claim @arrivals.last_with_news == 0 or @arrivals.last_with_news < @archive.versions.size

pub fn Audit.of(snapshots: [Snapshot]) -> Audit {
  var audit = Audit {}
  for snapshot in snapshots { audit.add(snapshot) }
  audit
}

// Snapshots have to be added oldest first. Only what's new in one is examined, so an item that's
// gone, or is still there, can't be a fault.
pub fn Audit.add(edit self, snapshot: Snapshot) {
  // Fetching the same items again changes nothing at all.
  claim @archive.is_unchanged(snapshot.items)
  claim if (old @archive).is_unchanged(snapshot.items) { identical(self, old self) }

  // A snapshot that only lost stories, got old ones back or changed their vowel marks is filed, and
  // does nothing else.
  claim snapshot.items.all(item => @archive.has(item))
  claim every item: Item {
    if (old @archive).has(item) { @archive.has(item) }
  }

  claim if snapshot.items.all(item => (old @archive).has(item)) {
    identical(self, Audit { ..old self, archive: @archive })
  }

  // Any other becomes the last with news. No earlier fetch's time is ever changed.
  claim (old @archive).versions
    .map(each => each.fetched)
    .is_prefix_of(@archive.versions.map(each => each.fetched))
  claim if not snapshot.items.all(item => (old @archive).has(item)) {
    @arrivals.last_with_news == (old @archive).versions.size
      and @archive.versions[@arrivals.last_with_news].fetched == snapshot.fetched
  }

  // Each date that's added is of an item that no earlier snapshot had. It's judged between this
  // fetch and the last one with news.
  claim (old @arrivals).judged.is_prefix_of(@arrivals.judged)
  claim every arrival in @arrivals.judged[(old @arrivals).judged.size..] {
    arrival.absent_from == old @arrivals.last_with_news
      and arrival.absent_from < (old @archive).versions.size
      and arrival.absent_at == (old @archive).versions[arrival.absent_from].fetched
      and arrival.present_at == snapshot.fetched
      and arrivals.usable_date(@archive, arrival.sighting, arrival.absent_from) == arrival.dated
      and any item in snapshot.items {
        not (old @archive).has(item) and @archive.is_sighting_of(arrival.sighting, item)
      }
  }

  // No item is ever moved to another story.
  claim (old @stories).story_of.is_prefix_of(@stories.story_of)

  news = @archive.add(snapshot)
  spec filed = @archive
  for sighting in news {
    invariant every arrival in @arrivals.judged[(old @arrivals).judged.size..] {
      news.has(arrival.sighting)
        and arrivals.is_between_fetches(arrival, filed, @arrivals.last_with_news)
    }

    @examine(sighting)
  }

  if news.first() is some(sighting) { @arrivals.finish_news(sighting.version) }
}

// What a publisher never had, so that it couldn't be checked.
pub type Missing = snapshot | item

// Returns none if the publisher was checked.
pub fn Audit.missing(self) -> Missing? {
  if @archive.versions.is_empty() { return :snapshot }
  if @stories.count() == 0 { :item } else { none }
}

pub fn Audit.drifts(self) -> List<Drift> { time_zone.drifts(@arrivals.judged) }

pub fn Audit.has_faults(self) -> Bool { not @cases.is_empty() or not @drifts().is_empty() }

// Returns the faults that were counted when a revision was first seen.
pub fn Audit.faults_of(self, revision: Size) -> List<Fault> {
  Fault.all.filter(fault => @blamed.has((fault, revision)))
}

fn Audit.examine(edit self, later: Sighting) {
  // A correction isn't a recycled id, and says nothing of the time zone. If it kept its own page
  // or is plainly the same story, it's counted, and nothing at all is held against it, unless
  // only vowel marks tell it from another story's item.
  claim if (old @stories).holder(old @archive, later) is some(earlier) {
    pair = Pair { earlier, later }
    if faults.is_correction(old @archive, pair) {
      identical(@arrivals.judged, old @arrivals.judged)
        and (every id: Text {
          @cases.get((:recycled, :id(id))) == (old @cases).get((:recycled, :id(id)))
        })
    }
  }

  claim if (old @stories).holder(old @archive, later) is some(earlier)
      and not (old @stories).has_twin_elsewhere(old @archive, Pair { earlier, later }) {
    pair = Pair { earlier, later }
    if faults.is_correction_in_place(old @archive, pair)
        or (faults.is_reworded(old @archive, pair)
          and faults.verdict(old @archive, pair) is :one_story) {
      identical(self, Audit {
        ..old self,
        stories: @stories,
        corrections: old @corrections + 1,
        unreadable_dates: @unreadable_dates,
        zoneless_dates: @zoneless_dates,
        arrivals: @arrivals,
      }) and @arrivals.has_only_noted_dates_since(old @arrivals)
    }
  }

  claim @arrivals.has_taken_in(
    old @arrivals,
    @archive,
    later,
    is_new_story: @stories.count() > (old @stories).count(),
  )
  claim identical(@archive, old @archive)
  claim (old @stories).story_of.is_prefix_of(@stories.story_of)

  // A date that can't be read is always counted.
  claim @unreadable_dates >= old @unreadable_dates
  claim if (@archive.item(later).date != "" and @archive.profile(later).published is none)
      or (@archive.item(later).updated != "" and @archive.profile(later).updated is none) {
    @unreadable_dates > old @unreadable_dates
  }

  (item, profile) = (@archive.item(later), @archive.profile(later))
  @unreadable_dates += count_unreadable(item, profile)
  @zoneless_dates += count_zoneless(profile)

  placement = @stories.place(@archive, later)
  story = Subject.story(placement.story)
  if placement.displaced is some(earlier) {
    @check(Pair { earlier, later }, :recycled, :id(@archive.item(later).id))
  }

  match placement.origin {
    :new_story => {}
    :new_id(earlier) => @check(Pair { earlier, later }, :reissued, story)
    :known_id(earlier) => {
      if edits.is_edited(@archive.item(earlier), @archive.item(later)) { @corrections += 1 }
      @check(Pair { earlier, later }, :bumped, story)
    }
  }

  @arrivals.add(@archive, later, is_new_story: placement.origin is :new_story)
}

fn count_unreadable(item: Item, profile: Profile) -> Int {
  claim 0 <= result <= 2
  claim (result > 0)
    == ((item.date != "" and profile.published is none)
      or (item.updated != "" and profile.updated is none))

  var count = 0
  if not item.date.is_empty() and profile.published is none { count += 1 }
  if not item.updated.is_empty() and profile.updated is none { count += 1 }
  count
}

fn count_zoneless(profile: Profile) -> Int {
  [profile.published, profile.updated].count(stamp => stamp is some(Stamp { offset: none, .. }))
}

fn Audit.check(edit self, pair: Pair, fault: Fault, subject: Subject) {
  claim identical(self, Audit { ..old self, cases: @cases, blamed: @blamed })
  claim if not faults.shows(old @archive, pair, fault) { identical(self, old self) }
  claim every id: Text {
    if fault is not :recycled {
      @cases.get((:recycled, :id(id))) == (old @cases).get((:recycled, :id(id)))
    }
  }

  if not faults.shows(@archive, pair, fault) { return }
  @cases.increment((fault, subject))
  @blamed.add((fault, pair.later.revision))
}
