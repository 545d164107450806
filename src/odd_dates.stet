// Counts the dates that can't be checked in full, so that the report can warn of them.
import ./dates { Stamp }
import ./feed { Item }
import ./profile { Profile }

pub type OddDates {
  pub readonly unreadable: Int = 0,
  pub readonly zoneless: Int = 0,  // those that were read, but have no known zone
}

pub fn OddDates.new() -> OddDates { OddDates {} }

pub fn OddDates.add(edit self, item: Item, profile: Profile) {
  claim @has_counted(old self, item, profile)

  @unreadable += count_unreadable(item, profile)
  @zoneless += count_zoneless(profile)
}

// The count of unreadable dates didn't fall, and it rose if this item has one.
pub spec fn OddDates.has_counted(self, before: OddDates, item: Item, profile: Profile) -> Bool {
  has_unreadable = (item.date != "" and profile.published is none)
    or (item.updated != "" and profile.updated is none)
  if has_unreadable { @unreadable > before.unreadable } else { @unreadable >= before.unreadable }
}

fn count_unreadable(item: Item, profile: Profile) -> Int {
  claim 0 <= result <= 2
  claim (result > 0)
    == ((item.date != "" and profile.published is none)
      or (item.updated != "" and profile.updated is none))

  var count = 0
  if not item.date.is_empty() and profile.published is none { count += 1 }
  if not item.updated.is_empty() and profile.updated is none { count += 1 }
  count
}

fn count_zoneless(profile: Profile) -> Int {
  [profile.published, profile.updated].count(stamp => stamp is some(Stamp { offset: none, .. }))
}
