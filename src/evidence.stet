// Gives each case the smallest pair of snapshots that shows it.
import ./archive { Archive, Sighting }
import ./audit { Audit }
import ./casebook { Subject }
import ./edits
import ./faults { Fault, Pair }
import ./smallest { Extent, PairSize }
import ./time_zone { Arrival, Drift }

pub data Example { pair: Pair, times: Int }

// Returns an example for each case of a fault, with the smallest first.
pub fn examples(audit: Audit, fault: Fault) -> List<Example> {
  found = audit.casebook.cases.filter_map(((kind, subject), times) => {
    if kind == fault {
      Example { pair: smallest_pair(audit, fault, subject), times }
    } else {
      none
    }
  })

  found.sorted_by(example => size_of(audit.archive, example.pair))
}

// A wrong time zone is shown by the two snapshots that a story arrived between. The smallest pair
// comes first.
pub fn witnesses(archive: Archive, drift: Drift) -> List<Arrival> {
  drift.witnesses.sorted_by(arrival => {
    smallest.size_of(
      extent(archive, arrival.absent_from),
      extent(archive, arrival.sighting.version),
    )
  })
}

fn size_of(archive: Archive, pair: Pair) -> PairSize {
  smallest.size_of(extent(archive, pair.earlier.version), extent(archive, pair.later.version))
}

fn smallest_pair(audit: Audit, fault: Fault, subject: Subject) -> Pair {
  pairs = groups_of(audit, fault, subject).filter_map(revisions => {
    smallest_among(audit, fault, sightings_of(audit.archive, revisions))
  })

  pairs.min_by(pair => size_of(audit.archive, pair))
    else panic("the pair that opened a case is among its sightings")
}

// Returns a subject's revisions, in groups that no pair with this fault can span. A bump keeps the
// wording, and a live page may have thousands of wordings, which are slow to compare in pairs.
fn groups_of(audit: Audit, fault: Fault, subject: Subject) -> List<List<Size>> {
  revisions = match subject {
    :id(id) => audit.stories.revisions_with_id(id)
    :story(story) => audit.stories.revisions_of(story)
  }

  if fault is not :bumped { return [copy revisions] }
  revisions
    .group_by(revision => edits.plain_wording(audit.archive.revision_item(revision)))
    .values()
}

fn smallest_among(audit: Audit, fault: Fault, sightings: [Sighting]) -> Pair? {
  extents = sightings.map(sighting => extent(audit.archive, sighting.version))
  (earlier, later) = try smallest.find(extents, (first, second) => {
    is_evidence(audit, Pair { earlier: sightings[first], later: sightings[second] }, fault)
  })

  Pair { earlier: sightings[earlier], later: sightings[later] }
}

// The two ends of a story that was rewritten by steps may look like two stories, but aren't.
fn is_evidence(audit: Audit, pair: Pair, fault: Fault) -> Bool {
  story_of = audit.stories.story_of
  is_one_story = story_of[pair.earlier.revision] == story_of[pair.later.revision]
  is_one_story == (fault is not :recycled) and faults.shows(audit.archive, pair, fault)
}

// They're returned oldest first.
fn sightings_of(archive: Archive, revisions: [Size]) -> List<Sighting> {
  sightings = revisions.flat_map(revision => {
    archive.versions_with(revision).map(version => Sighting { version, revision })
  })

  sightings.sorted_by(sighting => (sighting.version, sighting.revision))
}

fn extent(archive: Archive, number: Size) -> Extent {
  version = archive.versions[number]
  Extent { items: version.size, fetched: version.fetched }
}
