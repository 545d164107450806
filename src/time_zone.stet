// Finds dates that are consistently off by whole hours. A story was published between the last
// fetch without it and the first one with it, so its date can be checked against those.
import time
import ./archive { Sighting }

// A new story. `absent_from` is the version that was fetched at `absent_at`.
pub data Arrival {
  dated: Moment,
  absent_at: Moment,
  present_at: Moment,
  absent_from: Size,
  sighting: Sighting,
}

// Dates are `hours` ahead, or behind if that's negative. Each of the `witnesses` has a date that's
// impossible as it's written, and right once it's moved by that much.
pub data Drift { hours: Int, witnesses: List<Arrival> }

const clock_tolerance = 5m
const max_hours = 14
const fewest_witnesses = 3

// A publisher's error may start, stop or change with summer time, so if no one error explains all
// of its dates, each week is judged by itself.
pub fn drifts(arrivals: [Arrival]) -> List<Drift> {
  claim every drift in result { is_enough_to_blame(drift.witnesses) }

  if consistent_drift(arrivals) is some(drift) { return [drift] }
  var witnesses_by_hours = Map<Int, List<Arrival>>()
  for week in arrivals.chunks_by(arrival => time.date(arrival.present_at).monday()) {
    invariant every _, witnesses in witnesses_by_hours { is_enough_to_blame(witnesses) }

    drift = consistent_drift(week) else continue
    witnesses_by_hours.get_or_insert(drift.hours, []).extend(drift.witnesses)
  }

  witnesses_by_hours.map((hours, witnesses) => Drift { hours, witnesses })
}

// Nobody is blamed without three dates that are each more than five minutes from possible.
spec fn is_enough_to_blame(witnesses: [Arrival]) -> Bool {
  witnesses.size >= 3 and every witness in witnesses {
    witness.dated > witness.present_at + 5m or witness.dated < witness.absent_at - 5m
  }
}

// A few stories are scheduled or backdated in any feed, so the error has to fit four in five, and
// to mend four times as many dates as it spoils.
fn consistent_drift(arrivals: [Arrival]) -> Drift? {
  claim if result is some(drift) { is_enough_to_blame(drift.witnesses) }

  hours = likeliest_error(arrivals)
  witnesses = arrivals.filter(arrival => arrival.fits(hours) and not arrival.fits(0))
  spoiled = arrivals.count(arrival => arrival.fits(0) and not arrival.fits(hours))
  is_consistent = count_fitting(arrivals, hours) * 5 >= arrivals.size * 4
    and witnesses.size >= max(fewest_witnesses, spoiled * 4)
  if is_consistent { Drift { hours, witnesses } } else { none }
}

// Of the errors that fit the most dates, returns the one closest to zero.
fn likeliest_error(arrivals: [Arrival]) -> Int {
  var best = 0, most = count_fitting(arrivals, 0)
  for size in 1..=max_hours {
    for hours in [size, -size] {
      fitting = count_fitting(arrivals, hours)
      if fitting > most {
        best = hours
        most = fitting
      }
    }
  }

  best
}

fn count_fitting(arrivals: [Arrival], hours: Int) -> Int {
  arrivals.count(arrival => arrival.fits(hours))
}

// Whether the story's date is possible if the publisher's dates are `hours` ahead.
fn Arrival.fits(self, hours: Int) -> Bool {
  @absent_at - clock_tolerance <= @dated - 1h * hours <= @present_at + clock_tolerance
}
