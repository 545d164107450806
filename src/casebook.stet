// Counts the faults that a publisher is blamed for, and its ordinary corrections.
import ./archive { Archive, Sighting }
import ./edits
import ./faults { Fault, Pair }
import ./stories { Placement }

// What a fault happened to: an id that was recycled, or else a story.
pub type Subject = id(Text) | story(Size)

pub type Casebook {
  pub readonly cases: Map<(Fault, Subject), Int> = Map(),  // how many times each happened
  pub readonly corrections: Int = 0,
  blamed: Set<(Fault, Size)> = Set(),  // the revisions that each fault was counted for
}

pub fn Casebook.new() -> Casebook { Casebook {} }

// Returns the faults that were counted when a revision was first seen.
pub fn Casebook.faults_of(self, revision: Size) -> List<Fault> {
  Fault.all.filter(fault => @blamed.has((fault, revision)))
}

// Sets a new revision against the item that it follows, and any that it took its id from.
pub fn Casebook.add(edit self, archive: Archive, later: Sighting, placement: Placement) {
  // Only an item that takes its id from a different story can recycle it.
  claim if not (placement.displaced is some(earlier)
      and faults.shows(archive, Pair { earlier, later }, :recycled)) {
    @has_same_recycled_ids(old self)
  }

  // An item that only rewords its story is counted as a correction, and never blamed.
  claim if placement.displaced is none
      and placement.origin is :known_id(earlier)
      and faults.is_reworded(archive, Pair { earlier, later }) {
    @has_only_added_correction(old self)
  }

  if placement.displaced is some(earlier) {
    @check(archive, Pair { earlier, later }, :recycled, :id(archive.item(later).id))
  }

  story = Subject.story(placement.story)
  match placement.origin {
    :new_story => {}
    :new_id(earlier) => @check(archive, Pair { earlier, later }, :reissued, story)
    :known_id(earlier) => {
      if edits.is_edited(archive.item(earlier), archive.item(later)) { @corrections += 1 }
      @check(archive, Pair { earlier, later }, :bumped, story)
    }
  }
}

fn Casebook.check(edit self, archive: Archive, pair: Pair, fault: Fault, subject: Subject) {
  claim @corrections == old @corrections
  claim if not faults.shows(archive, pair, fault) { identical(self, old self) }
  claim if fault is not :recycled { @has_same_recycled_ids(old self) }

  if not faults.shows(archive, pair, fault) { return }
  @cases.increment((fault, subject))
  @blamed.add((fault, pair.later.revision))
}

pub spec fn Casebook.has_same_recycled_ids(self, before: Casebook) -> Bool {
  every id: Text {
    @cases.get((:recycled, :id(id))) == before.cases.get((:recycled, :id(id)))
  }
}

pub spec fn Casebook.has_only_added_correction(self, before: Casebook) -> Bool {
  @corrections == before.corrections + 1
    and identical(@cases, before.cases)
    and identical(@blamed, before.blamed)
}
