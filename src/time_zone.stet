// Finds dates that are consistently off by whole hours. A story reached the feed between the last
// fetch without it and the first one with it, soon after it was published, so its date can be
// checked against those.
part proofs/time_zone

import time
import ./archive { Sighting }

// A new story. `absent_from` is the version that was fetched at `absent_at`.
pub data Arrival {
  dated: Moment,
  absent_at: Moment,
  present_at: Moment,
  absent_from: Size,
  sighting: Sighting,
}

// Dates are `hours` ahead, or behind if that's negative. Each of the `witnesses` has a date that's
// impossible as it's written, and possible once it's moved by that much.
pub data Drift { hours: Int, witnesses: List<Arrival> }

const clock_tolerance = 5m
const delay_limit = 30m  // A story takes less than this to reach the feed.
const max_hours = 14
const fewest_witnesses = 3

// A publisher's error may start, stop or change with summer time, so if no one error explains all
// of its dates, each week is judged by itself. Errors are returned in the order that they began,
// if `arrivals` are oldest first.
pub fn drifts(arrivals: [Arrival]) -> List<Drift> {
  claim every drift in result { is_enough_to_blame(drift.witnesses) }
  claim if arrivals.all(arrival => is_possible(arrival, 0)) { result.is_empty() }
  claim if has_steady_error(arrivals) { not result.is_empty() }

  // One day's error is never hidden by what the other days hold.
  claim every day: time.Date {
    if has_steady_error(on_day(arrivals, day)) { not result.is_empty() }
  }

  if consistent_drift(arrivals) is some(drift) { return [drift] }
  weeks = arrivals.group_by(arrival => arrival.week())
  prove if arrivals.all(arrival => is_possible(arrival, 0)) {
    every _, week in weeks { week.all(arrival => is_possible(arrival, 0)) }
  }

  proof weeks_hold_whole_days(arrivals, weeks)
  periods = weeks.values().flat_map(week => drifts_in_week(week))
  prove every day: time.Date {
    if has_steady_error(on_day(arrivals, day)) { not periods.is_empty() }
  } by {
    week = weeks[day.monday()]
    prove has_steady_error(on_day(week, day))
  }

  merged(periods)
}

// Periods with the same error make one finding.
fn merged(periods: [Drift]) -> List<Drift> {
  claim result.is_empty() == periods.is_empty()
  claim if (every drift in periods { is_enough_to_blame(drift.witnesses) }) {
    every drift in result { is_enough_to_blame(drift.witnesses) }
  }

  var witnesses_by_hours = Map<Int, List<Arrival>>()
  for at, drift in periods {
    invariant witnesses_by_hours.is_empty() == (at == 0)
    invariant if (every period in periods { is_enough_to_blame(period.witnesses) }) {
      every _, witnesses in witnesses_by_hours { is_enough_to_blame(witnesses) }
    }

    witnesses_by_hours.get_or_insert(drift.hours, []).extend(drift.witnesses)
  }

  witnesses_by_hours.map((hours, witnesses) => Drift { hours, witnesses })
}

// If no one error explains the week, each of its days is judged by itself.
fn drifts_in_week(week: [Arrival]) -> List<Drift> {
  claim every drift in result { is_enough_to_blame(drift.witnesses) }
  claim if week.all(arrival => is_possible(arrival, 0)) { result.is_empty() }
  claim every day: time.Date {
    if has_steady_error(on_day(week, day)) { not result.is_empty() }
  }

  if consistent_drift(week) is some(drift) { return [drift] }
  days = week.group_by(arrival => arrival.day())
  prove if week.all(arrival => is_possible(arrival, 0)) {
    every _, day in days { day.all(arrival => is_possible(arrival, 0)) }
  }

  proof days_are_whole(week, days)
  days.filter_map((_, day) => consistent_drift(day))
}

spec fn on_day(arrivals: [Arrival], day: time.Date) -> [Arrival] {
  arrivals.filter(arrival => time.date(arrival.present_at) == day)
}

// Whether the date could be right once it's moved back by `hours`, given that a story may take up
// to half an hour to reach the feed, and a clock may be five minutes fast.
spec fn is_possible(arrival: Arrival, hours: Int) -> Bool {
  published = arrival.dated - 1h * hours
  published > arrival.absent_at - 30m and published <= arrival.present_at + 5m
}

// Nobody is blamed without three impossible dates.
spec fn is_enough_to_blame(witnesses: [Arrival]) -> Bool {
  witnesses.size >= 3 and every witness in witnesses { not is_possible(witness, 0) }
}

// Whether all the dates are off by the same hours, which makes three of them impossible.
spec fn has_steady_error(arrivals: [Arrival]) -> Bool {
  arrivals.count(arrival => not is_possible(arrival, 0)) >= 3
    and any hours in -14..=14 { arrivals.all(arrival => is_possible(arrival, hours)) }
}

// A few stories are scheduled or backdated in any feed, so the error has to fit four in five, and
// to mend four times as many dates as it spoils.
fn consistent_drift(arrivals: [Arrival]) -> Drift? {
  claim if result is some(drift) { is_enough_to_blame(drift.witnesses) }
  claim if arrivals.all(arrival => is_possible(arrival, 0)) { result is none }
  claim if has_steady_error(arrivals) { result is not none }

  hours = likeliest_error(arrivals)
  prove if has_steady_error(arrivals) { count_fitting(arrivals, hours) == arrivals.size }
  prove if has_steady_error(arrivals) { arrivals.all(arrival => arrival.fits(hours)) }
  witnesses = arrivals.filter(arrival => arrival.fits(hours) and not arrival.fits(0))
  spoiled = arrivals.count(arrival => arrival.fits(0) and not arrival.fits(hours))
  is_consistent = count_fitting(arrivals, hours) * 5 >= arrivals.size * 4
    and witnesses.size >= max(fewest_witnesses, spoiled * 4)
  if is_consistent { Drift { hours, witnesses } } else { none }
}

// Of the errors that fit the most dates, returns the one closest to zero.
fn likeliest_error(arrivals: [Arrival]) -> Int {
  claim -14 <= result <= 14
  claim every hours in -14..=14 {
    count_fitting(arrivals, hours) <= count_fitting(arrivals, result)
  }

  var best = 0, most = count_fitting(arrivals, 0)
  for size in 1..=max_hours {
    invariant -14 <= best <= 14 and most == count_fitting(arrivals, best)

    for at, hours in [size, -size] {
      invariant every tried in 1 - size..size + min(at, 1) {
        count_fitting(arrivals, tried) <= most
      }

      invariant if at == 2 { count_fitting(arrivals, -size) <= most }

      fitting = count_fitting(arrivals, hours)
      if fitting > most {
        best = hours
        most = fitting
      }
    }
  }

  best
}

fn count_fitting(arrivals: [Arrival], hours: Int) -> Int {
  arrivals.count(arrival => arrival.fits(hours))
}

// Whether the story's date is possible if the publisher's dates are `hours` ahead.
fn Arrival.fits(self, hours: Int) -> Bool {
  @absent_at - delay_limit < @dated - 1h * hours <= @present_at + clock_tolerance
}

fn Arrival.day(self) -> time.Date { time.date(@present_at) }
fn Arrival.week(self) -> time.Date { @day().monday() }
