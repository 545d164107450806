// Gives each case the smallest pair of snapshots that shows it.
import ./archive { Archive, Sighting }
import ./audit { Audit, Subject }
import ./faults { Fault, Pair }
import ./smallest { Extent, PairSize }
import ./time_zone { Arrival, Drift }

pub data Example { pair: Pair, times: Int }

// Returns an example for each case of a fault, with the smallest first.
pub fn examples(audit: Audit, fault: Fault) -> List<Example> {
  found = audit.cases.filter_map(((kind, subject), times) => {
    if kind == fault {
      Example { pair: smallest_pair(audit, fault, subject), times }
    } else {
      none
    }
  })

  found.sorted_by(example => size_of(audit.archive, example.pair))
}

// A wrong time zone is shown by the two snapshots that a story arrived between. The smallest pair
// comes first.
pub fn witnesses(archive: Archive, drift: Drift) -> List<Arrival> {
  drift.witnesses.sorted_by(arrival => {
    smallest.size_of(
      extent(archive, arrival.absent_from),
      extent(archive, arrival.sighting.version),
    )
  })
}

fn size_of(archive: Archive, pair: Pair) -> PairSize {
  smallest.size_of(extent(archive, pair.earlier.version), extent(archive, pair.later.version))
}

fn smallest_pair(audit: Audit, fault: Fault, subject: Subject) -> Pair {
  sightings = sightings_of(audit, subject)
  extents = sightings.map(sighting => extent(audit.archive, sighting.version))
  (earlier, later) = smallest.find(extents, (first, second) => {
    is_evidence(audit, Pair { earlier: sightings[first], later: sightings[second] }, fault)
  }) else panic("the pair that opened a case is among its sightings")

  Pair { earlier: sightings[earlier], later: sightings[later] }
}

// The two ends of a story that was rewritten by steps may look like two stories, but aren't.
fn is_evidence(audit: Audit, pair: Pair, fault: Fault) -> Bool {
  story_of = audit.stories.story_of
  is_one_story = story_of[pair.earlier.revision] == story_of[pair.later.revision]
  is_one_story == (fault is not :recycled) and faults.shows(audit.archive, pair, fault)
}

// They're returned oldest first.
fn sightings_of(audit: Audit, subject: Subject) -> List<Sighting> {
  revisions = match subject {
    :id(id) => audit.stories.revisions_with_id(id)
    :story(story) => audit.stories.revisions[story][..]
  }

  sightings = revisions.flat_map(revision => {
    audit.archive.versions_with(revision).map(version => Sighting { version, revision })
  })

  sightings.sorted_by(sighting => (sighting.version, sighting.revision))
}

fn extent(archive: Archive, number: Size) -> Extent {
  version = archive.versions[number]
  Extent { items: version.size, fetched: version.fetched }
}
