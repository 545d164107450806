// Gathers the dates that a publisher's time zone is judged by: those of its new stories, each with
// the fetches that it arrived between.
import ./archive { Archive, Sighting }
import ./crowd { Crowds }
import ./dates { Stamp }
import ./likeness
import ./time_zone { Arrival }

pub type Arrivals {
  pub readonly judged: List<Arrival> = [],
  pub readonly last_with_news: Size = 0,          // the latest version that had anything new
  with_date: Map<Stamp, List<Sighting>> = Map(),  // every item that has had each date
  crowds: Crowds = Crowds(),
}

pub fn Arrivals.new() -> Arrivals { Arrivals {} }

// Each new revision has to be added, in order, since any of their dates may come back on a reissue.
pub fn Arrivals.add(edit self, archive: Archive, later: Sighting, is_new_story: Bool) {
  claim @has_taken_in(old self, archive, later, is_new_story)
  claim if not is_new_story { @has_only_noted_dates_since(old self) }

  if is_new_story
      and @arrival(archive, later) is some(arrival)
      and not @has_old_date(archive, later) {
    @judged.push(arrival)
  }

  stamp = archive.profile(later).date() else return
  @with_date.get_or_insert(stamp, []).push(later)
}

// Call this once all that's new in a version has been added. Later stories are set against it.
pub fn Arrivals.finish_news(edit self, version: Size) { @last_with_news = version }

// Whether a revision's date was judged for the time zone, and can't be right as it's written.
pub fn Arrivals.has_impossible_date(self, revision: Size) -> Bool {
  at = @judged.partition_point(each => each.sighting.revision < revision)
  @judged.get(at) is some(arrival) and arrival.sighting.revision == revision and not arrival.fits(0)
}

// An item may be reissued with too little left to prove it, and its old date would then pass for a
// wrong zone.
fn Arrivals.has_old_date(edit self, archive: Archive, later: Sighting) -> Bool {
  stamp = archive.profile(later).date() else return false
  sightings = @with_date.get(stamp) else return false
  earlier = sightings.filter(each => each.version < later.version)
  @crowds.has_like(archive, stamp, earlier, later)
}

// Returns none if the story can say nothing about the time zone.
fn Arrivals.arrival(self, archive: Archive, sighting: Sighting) -> Arrival? {
  claim (result is none) == (usable_date(archive, sighting, @last_with_news) is none)
  claim if result is some(arrival) {
    arrival.sighting == sighting and is_between_fetches(arrival, archive, @last_with_news)
  }

  stamp = try archive.profile(sighting).date()
  dated = try stamp.moment()
  if sighting.version == 0 or stamp.is_midnight() { return none }

  // An older story may only have come into view because the feed got longer.
  before = archive.versions[@last_with_news]
  if before.earliest_date is some(earliest) and dated < earliest { return none }
  Arrival {
    dated,
    absent_at: before.fetched,
    present_at: archive.versions[sighting.version].fetched,
    absent_from: @last_with_news,
    sighting,
  }
}

pub spec fn usable_date(archive: Archive, sighting: Sighting, last_with_news: Size) -> Moment? {
  profile = archive.profile(sighting)
  stamp = (profile.published else profile.updated) else return none
  offset = stamp.offset else return none
  if sighting.version == 0 or stamp.clock.round_down(24h) == stamp.clock { return none }
  moment = stamp.clock - offset
  if moment - moment.round_down(24h) == 21h or moment - moment.round_down(24h) == 22h {
    return none
  }

  if archive.versions[last_with_news].earliest_date is some(earliest) and moment < earliest {
    return none
  }

  moment
}

pub spec fn is_between_fetches(arrival: Arrival, archive: Archive, last_with_news: Size) -> Bool {
  usable_date(archive, arrival.sighting, last_with_news) == arrival.dated
    and arrival.absent_from == last_with_news
    and arrival.absent_at == archive.versions[last_with_news].fetched
    and arrival.present_at == archive.versions[arrival.sighting.version].fetched
}

// At most this item's date was added to those that are judged. A new story's always is, if it's
// usable and no earlier version had it on an item that this resembles.
pub spec fn Arrivals.has_taken_in(
  self,
  before: Arrivals,
  archive: Archive,
  later: Sighting,
  is_new_story: Bool,
) -> Bool {
  added_its_date = @judged.last() is some(arrival)
    and identical(@judged, before.judged + [arrival])
    and arrival.sighting == later
    and is_between_fetches(arrival, archive, @last_with_news)
  must_add = is_new_story
    and usable_date(archive, later, @last_with_news) is not none
    and (every stamp, sightings in before.with_date {
      archive.profile(later).date() != stamp or sightings.all(each => {
        each.version >= later.version
          or not likeness.resembles(archive.listing(each), archive.listing(later))
      })
    })

  @last_with_news == before.last_with_news
    and (added_its_date or (not must_add and identical(@judged, before.judged)))
}

pub spec fn Arrivals.has_only_noted_dates_since(self, before: Arrivals) -> Bool {
  identical(self, Arrivals { ..before, with_date: @with_date })
}
