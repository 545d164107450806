// Goes through one publisher's snapshots, and gives each new item to the checks.
import ./archive { Archive, Sighting, Snapshot }
import ./arrivals { Arrivals }
import ./casebook { Casebook }
import ./faults { Pair }
import ./feed { Item }
import ./odd_dates { OddDates }
import ./stories { Stories }
import ./time_zone { Drift }

pub type Audit {
  pub readonly archive: Archive = Archive(),
  pub readonly stories: Stories = Stories(),
  pub readonly casebook: Casebook = Casebook(),
  pub readonly odd_dates: OddDates = OddDates(),
  pub readonly arrivals: Arrivals = Arrivals(),
}
  claim @arrivals.last_with_news == 0 or @arrivals.last_with_news < @archive.versions.size

pub fn Audit.of(snapshots: [Snapshot]) -> Audit {
  var audit = Audit {}
  for snapshot in snapshots { audit.add(snapshot) }
  audit
}

// Snapshots have to be added oldest first. Only what's new in one is examined, so an item that's
// gone, or is still there, can't be a fault.
pub fn Audit.add(edit self, snapshot: Snapshot) {
  // Fetching the same items again changes nothing at all.
  claim @archive.is_unchanged(snapshot.items)
  claim if (old @archive).is_unchanged(snapshot.items) { identical(self, old self) }

  // A snapshot that only lost stories, got old ones back or changed their vowel marks is filed, and
  // does nothing else.
  claim snapshot.items.all(item => @archive.has(item))
  claim every item: Item {
    if (old @archive).has(item) { @archive.has(item) }
  }

  claim if snapshot.items.all(item => (old @archive).has(item)) {
    identical(self, Audit { ..old self, archive: @archive })
  }

  // Any other becomes the last with news. No earlier fetch's time is ever changed.
  claim (old @archive).versions
    .map(each => each.fetched)
    .is_prefix_of(@archive.versions.map(each => each.fetched))
  claim if not snapshot.items.all(item => (old @archive).has(item)) {
    @arrivals.last_with_news == (old @archive).versions.size
      and @archive.versions[@arrivals.last_with_news].fetched == snapshot.fetched
  }

  // Each date that's added is of an item that no earlier snapshot had. It's judged between this
  // fetch and the last one with news.
  claim (old @arrivals).judged.is_prefix_of(@arrivals.judged)
  claim every arrival in @arrivals.judged[(old @arrivals).judged.size..] {
    arrival.absent_from == old @arrivals.last_with_news
      and arrival.absent_from < (old @archive).versions.size
      and arrival.absent_at == (old @archive).versions[arrival.absent_from].fetched
      and arrival.present_at == snapshot.fetched
      and arrivals.usable_date(@archive, arrival.sighting, arrival.absent_from) == arrival.dated
      and any item in snapshot.items {
        not (old @archive).has(item) and @archive.is_sighting_of(arrival.sighting, item)
      }
  }

  // No item is ever moved to another story.
  claim (old @stories).story_of.is_prefix_of(@stories.story_of)

  news = @archive.add(snapshot)
  spec filed = @archive
  for sighting in news {
    invariant every arrival in @arrivals.judged[(old @arrivals).judged.size..] {
      news.has(arrival.sighting)
        and arrivals.is_between_fetches(arrival, filed, @arrivals.last_with_news)
    }

    @examine(sighting)
  }

  if news.first() is some(sighting) { @arrivals.finish_news(sighting.version) }
}

// What a publisher never had, so that it couldn't be checked.
pub type Missing = snapshot | item

// Returns none if the publisher was checked.
pub fn Audit.missing(self) -> Missing? {
  if @archive.versions.is_empty() { return :snapshot }
  if @stories.count() == 0 { :item } else { none }
}

pub fn Audit.drifts(self) -> List<Drift> { time_zone.drifts(@arrivals.judged) }

pub fn Audit.has_faults(self) -> Bool { not @casebook.cases.is_empty() or not @drifts().is_empty() }

// Places a new revision in its story, and hands it to each of the checks.
fn Audit.examine(edit self, later: Sighting) {
  // A correction isn't a recycled id, and says nothing of the time zone.
  claim if (old self).corrects_holder(later) {
    @casebook.has_same_recycled_ids(old @casebook)
      and identical(@arrivals.judged, old @arrivals.judged)
  }

  // One that's plainly a correction is counted, and nothing at all is held against it.
  claim if (old self).plainly_corrects_holder(later) {
    @casebook.has_only_added_correction(old @casebook)
      and @arrivals.has_only_noted_dates_since(old @arrivals)
  }

  // Its dates reach both checks on dates, and nothing that was filed or placed is changed.
  claim @odd_dates.has_counted(old @odd_dates, @archive.item(later), @archive.profile(later))
  claim @arrivals.has_taken_in(
    old @arrivals,
    @archive,
    later,
    is_new_story: @stories.count() > (old @stories).count(),
  )
  claim identical(@archive, old @archive)
    and (old @stories).story_of.is_prefix_of(@stories.story_of)

  placement = @stories.place(@archive, later)
  @casebook.add(@archive, later, placement)
  @odd_dates.add(@archive.item(later), @archive.profile(later))
  @arrivals.add(@archive, later, is_new_story: placement.origin is :new_story)
}

// The item is a correction of the one that held its id.
spec fn Audit.corrects_holder(self, later: Sighting) -> Bool {
  earlier = @stories.holder(@archive, later) else return false
  faults.is_correction(@archive, Pair { earlier, later })
}

// The item rewords the one that held its id, and kept its own page or is plainly the same story.
// That's unless only vowel marks tell it from another story's item.
spec fn Audit.plainly_corrects_holder(self, later: Sighting) -> Bool {
  earlier = @stories.holder(@archive, later) else return false
  pair = Pair { earlier, later }
  not @stories.has_twin_elsewhere(@archive, pair)
    and (faults.is_correction_in_place(@archive, pair)
      or (faults.is_reworded(@archive, pair) and faults.verdict(@archive, pair) is :one_story))
}
