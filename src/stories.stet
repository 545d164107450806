// Follows each story from one revision to the next, so that many small edits don't add up to a
// different story.
import ./archive { Archive, Sighting }
import ./clues { Clue }
import ./faults { Pair }
import ./twins { TwinIndex }

pub type Stories {
  pub readonly story_of: List<Size> = [],  // for each revision
  by_story: List<List<Size>> = [],         // each story's revisions
  with_id: Map<Text, List<Size>> = Map(),
  latest_with_id: Map<(Size, Text), Size> = Map(),       // by story and id
  latest_at_page: Map<(Text, Text), Size> = Map(),       // by id and page
  latest_with_clue: Map<Clue, Map<Size, Size>> = Map(),  // by clue, and then by story
  latest_with_id_clue: Map<Clue, Size> = Map(),
  twin_index: TwinIndex = TwinIndex(),
}
  claim every story in @story_of { story < @by_story.size }
  claim every story in 0..@by_story.size { @story_of.has(story) }
  claim every key, _ in @latest_with_id { key.0 < @by_story.size }
  claim every id, revisions in @with_id {
    if revisions.last() is some(last) {
      last < @story_of.size and @latest_with_id.get((@story_of[last], id)) == last
    }
  }

// Where a revision comes from, with the earlier one that it follows.
pub type Origin = new_story | known_id(Sighting) | new_id(Sighting)

// `displaced` is the last item to have this id, if that was another story and this one took it
// over.
pub data Placement { story: Size, origin: Origin, displaced: Sighting? }

pub fn Stories.new() -> Stories { Stories {} }

pub fn Stories.count(self) -> Size { @by_story.size }

pub fn Stories.revisions_of(self, story: Size) -> [Size] { @by_story[story] }

pub fn Stories.revisions_with_id(self, id: Str) -> [Size] { @with_id[id] }

// Each revision has to be placed once, in order.
pub fn Stories.place(edit self, archive: Archive, later: Sighting) -> Placement {
  require later.revision == @story_of.size

  // Vowel marks never move an item to another story, whatever has happened to its id since.
  claim if (old self).twin(archive, later) is some(earlier) {
    (old @story_of).get(earlier.revision) == result.story
  }

  // Otherwise an item that continues its id's holder follows that one, and displaces nothing.
  claim if (old self).holder(archive, later) is some(earlier)
      and not (old self).has_twin_elsewhere(archive, Pair { earlier, later })
      and faults.is_continued(archive, Pair { earlier, later }) {
    result.origin == :known_id(earlier) and result.displaced is none
  }

  // One that only may be is never taken for a new story.
  claim if (old self).holder(archive, later) is some(earlier)
      and faults.verdict(archive, Pair { earlier, later }) is :unsure {
    result.origin is not :new_story
  }

  claim @story_of == old @story_of + [result.story]
  claim (result.origin is :new_story) == (@count() > (old self).count())
  claim result.displaced is none or result.displaced == (old self).holder(archive, later)

  id = archive.item(later).id
  content_clues = clues.from_content(archive.listing(later))
  holder = @holder(archive, later)
  earlier = @predecessor(archive, later, holder, content_clues)
  story = if earlier is some(found) { @story_of[found.revision] } else { @by_story.size }
  origin: Origin = match (@latest_with_id.get((story, id)), earlier) {
    (some(revision), _) => :known_id(archive.seen_before(revision, later.version))
    (none, some(found)) => :new_id(found)
    (none, none) => :new_story
  }

  if earlier is none { @by_story.push([]) }
  @by_story[story].push(later.revision)
  @story_of.push(story)
  @with_id.get_or_insert(id, []).push(later.revision)
  @latest_with_id[(story, id)] = later.revision
  @twin_index.add(archive.item(later), later.revision)
  if archive.profile(later).page is some(page) { @latest_at_page[(id, page)] = later.revision }
  for clue in content_clues {
    @latest_with_clue.get_or_insert(clue, Map())[story] = later.revision
  }

  for clue in clues.from_id(archive.listing(later)) { @latest_with_id_clue[clue] = later.revision }

  // Where two stories are listed under one id, a change to either doesn't take it from the other.
  was_listed = origin is :known_id(last) and was_just_listed(last, later)
  is_displaced = not was_listed and holder is some(last) and @story_of[last.revision] != story
  Placement { story, origin, displaced: if is_displaced { holder } else { none } }
}

// Returns an earlier item that differs from `later` only in vowel marks.
pub fn Stories.twin(self, archive: Archive, later: Sighting) -> Sighting? {
  revision = try @twin_index.find(archive.item(later), item => archive.revision_of(item))
  if revision < later.revision { archive.seen_before(revision, later.version) } else { none }
}

// The later item is that of another story again, but for its marks.
pub spec fn Stories.has_twin_elsewhere(self, archive: Archive, pair: Pair) -> Bool {
  @twin(archive, pair.later) is some(twin)
    and @story_of.get(twin.revision) != @story_of.get(pair.earlier.revision)
}

// Returns the last item before `later` to have its id. If several stories in the feed share that
// id, it's the one at the same page.
pub fn Stories.holder(self, archive: Archive, later: Sighting) -> Sighting? {
  id = archive.item(later).id
  if id.is_empty() { return none }
  if @listed_at_page(archive, later) is some(earlier) { return earlier }
  archive.seen_before(try (try @with_id.get(id)).last(), later.version)
}

// Returns the item that `later` replaces, if that had the same id and page and was still listed.
fn Stories.listed_at_page(self, archive: Archive, later: Sighting) -> Sighting? {
  id = archive.item(later).id
  revision = try @latest_at_page.get((id, try archive.profile(later).page))
  earlier = archive.seen_before(revision, later.version)
  is_replaced = @latest_with_id.get((@story_of[revision], id)) == revision
    and was_just_listed(earlier, later)
    and faults.is_continued(archive, Pair { earlier, later })
  if is_replaced { earlier } else { none }
}

fn was_just_listed(earlier: Sighting, later: Sighting) -> Bool {
  earlier.version + 1 >= later.version
}

// An item that only changed its marks, or else kept its id and its own page, is that story still.
// Otherwise links and wording come first, and where they leave a doubt, the publisher's id is
// believed.
fn Stories.predecessor(
  self,
  archive: Archive,
  later: Sighting,
  holder: Sighting?,
  content_clues: [Clue],
) -> Sighting? {
  if @twin(archive, later) is some(earlier) { return earlier }
  if holder is some(earlier) and faults.is_continued(archive, Pair { earlier, later }) {
    return earlier
  }

  if @lookalike(archive, later, content_clues) is some(earlier) { return earlier }
  earlier = try holder
  if faults.verdict(archive, Pair { earlier, later }) is :unsure { earlier } else { none }
}

// Returns the latest revision that's plainly the same story.
fn Stories.lookalike(self, archive: Archive, later: Sighting, content_clues: [Clue]) -> Sighting? {
  var candidates =
    clues.from_id(archive.listing(later)).filter_map(clue => @latest_with_id_clue.get(clue))
  for clue in content_clues {
    if @latest_with_clue.get(clue) is some(by_story) { candidates.append(by_story.values()) }
  }

  candidates.sort()
  candidates.dedup()
  for revision in reverse candidates {
    earlier = archive.seen_before(revision, later.version)
    if faults.verdict(archive, Pair { earlier, later }) is :one_story { return earlier }
  }

  none
}
