// Finds dates that are consistently off by whole hours. A story reached the feed between the last
// fetch without it and the first one with it, soon after it was published, so its date can be
// checked against those.
part proofs/time_zone

import time
import ./archive { Sighting }

// A new story. `absent_from` is the version that was fetched at `absent_at`.
pub data Arrival {
  dated: Moment,
  absent_at: Moment,
  present_at: Moment,
  absent_from: Size,
  sighting: Sighting,
}

// Dates are `hours` ahead, or behind if that's negative. Each of the `witnesses` has a date that's
// impossible as it's written, and possible once it's moved by that much.
pub data Drift { hours: Int, witnesses: List<Arrival> }

const clock_tolerance = 5m
const delay_limit = 30m  // A story takes less than this to reach the feed.
const max_hours = 14
const fewest_witnesses = 3

// A publisher's error may start, stop or change with summer time, so if no one error explains all
// of its dates, each week is judged by itself. Errors are returned in the order that they began,
// if `arrivals` are oldest first.
pub fn drifts(arrivals: [Arrival]) -> List<Drift> {
  claim every drift in result { is_enough_to_blame(drift.witnesses, drift.hours) }
  claim if arrivals.all(arrival => is_possible(arrival, 0)) { result.is_empty() }
  claim every second in 0..result.size {
    every first in 0..second { result[first].hours != result[second].hours }
  }

  // A steady error makes one finding, which names the smallest error that fits every date.
  claim if has_steady_error(arrivals) {
    result.size == 1
      and is_likeliest(arrivals, result[0].hours)
      and arrivals.all(arrival => is_possible(arrival, result[0].hours))
  }

  // One day's error is never hidden by what the other days hold. It's named, unless an error that
  // explains its week, or all of the dates, is named instead.
  claim every day: time.Date {
    if has_steady_error(on_day(arrivals, day)) {
      any drift in result {
        explains(on_day(arrivals, day), drift.hours)
          or explains(in_week_of(arrivals, day), drift.hours)
          or explains(arrivals, drift.hours)
      }
    }
  }

  if consistent_drift(arrivals) is some(drift) { return [drift] }
  weeks = arrivals.group_by(arrival => arrival.week())
  prove if arrivals.all(arrival => is_possible(arrival, 0)) {
    every _, week in weeks { week.all(arrival => is_possible(arrival, 0)) }
  }

  proof weeks_hold_whole_days(arrivals, weeks)
  periods = drifts_in_weeks(weeks.values())
  prove every day: time.Date {
    if has_steady_error(on_day(arrivals, day)) {
      any drift in periods {
        explains(on_day(arrivals, day), drift.hours)
          or explains(in_week_of(arrivals, day), drift.hours)
      }
    }
  } by {
    week = weeks[day.monday()]
    week_is_whole(arrivals, day, day.monday())
    prove identical(week, in_week_of(arrivals, day))
  }

  merged(periods)
}

// Periods with the same error make one finding.
fn merged(periods: [Drift]) -> List<Drift> {
  claim result.is_empty() == periods.is_empty()
  claim every period in periods {
    any drift in result { drift.hours == period.hours }
  }

  claim every second in 0..result.size {
    every first in 0..second { result[first].hours != result[second].hours }
  }

  claim if (every drift in periods { is_enough_to_blame(drift.witnesses, drift.hours) }) {
    every drift in result { is_enough_to_blame(drift.witnesses, drift.hours) }
  }

  var witnesses_by_hours = Map<Int, List<Arrival>>()
  for at, drift in periods {
    invariant witnesses_by_hours.is_empty() == (at == 0)
    invariant every period in periods[..at] { witnesses_by_hours.has(period.hours) }
    invariant if (every period in periods { is_enough_to_blame(period.witnesses, period.hours) }) {
      every hours, witnesses in witnesses_by_hours { is_enough_to_blame(witnesses, hours) }
    }

    witnesses_by_hours.get_or_insert(drift.hours, []).extend(drift.witnesses)
  }

  witnesses_by_hours.map((hours, witnesses) => Drift { hours, witnesses })
}

fn drifts_in_weeks(weeks: [List<Arrival>]) -> List<Drift> {
  claim every drift in result { is_enough_to_blame(drift.witnesses, drift.hours) }
  claim if weeks.all(week => week.all(arrival => is_possible(arrival, 0))) { result.is_empty() }
  claim every week in weeks { has_each_days_error(result, week) }

  var periods = List<Drift>()
  for week in weeks { periods.append(drifts_in_week(week)) }

  periods
}

// If no one error explains the week, each of its days is judged by itself.
fn drifts_in_week(week: [Arrival]) -> List<Drift> {
  claim every drift in result { is_enough_to_blame(drift.witnesses, drift.hours) }
  claim if week.all(arrival => is_possible(arrival, 0)) { result.is_empty() }
  claim has_each_days_error(result, week)

  if consistent_drift(week) is some(drift) { return [drift] }
  days = week.group_by(arrival => arrival.day())
  prove if week.all(arrival => is_possible(arrival, 0)) {
    every _, day in days { day.all(arrival => is_possible(arrival, 0)) }
  }

  proof days_are_whole(week, days)
  days.filter_map((_, day) => consistent_drift(day))
}

spec fn has_each_days_error(found: [Drift], week: [Arrival]) -> Bool {
  every day: time.Date {
    if has_steady_error(on_day(week, day)) {
      any drift in found {
        explains(on_day(week, day), drift.hours) or explains(week, drift.hours)
      }
    }
  }
}

spec fn on_day(arrivals: [Arrival], day: time.Date) -> [Arrival] {
  arrivals.filter(arrival => time.date(arrival.present_at) == day)
}

spec fn in_week_of(arrivals: [Arrival], day: time.Date) -> [Arrival] {
  arrivals.filter(arrival => time.date(arrival.present_at).monday() == day.monday())
}

// Whether the date could be right once it's moved back by `hours`, given that a story may take up
// to half an hour to reach the feed, and a clock may be five minutes fast.
spec fn is_possible(arrival: Arrival, hours: Int) -> Bool {
  published = arrival.dated - 1h * hours
  published > arrival.absent_at - 30m and published <= arrival.present_at + 5m
}

// Nobody is blamed without three impossible dates, which the error that's named makes possible.
spec fn is_enough_to_blame(witnesses: [Arrival], hours: Int) -> Bool {
  witnesses.size >= 3
    and -14 <= hours <= 14
    and every witness in witnesses { not is_possible(witness, 0) and is_possible(witness, hours) }
}

// No error makes more of the dates possible, and no smaller one makes as many.
spec fn is_likeliest(arrivals: [Arrival], hours: Int) -> Bool {
  every other in -14..=14 {
    count_possible(arrivals, other) <= count_possible(arrivals, hours)
      and (count_possible(arrivals, other) < count_possible(arrivals, hours)
        or other.abs() >= hours.abs())
  }
}

spec fn count_possible(arrivals: [Arrival], hours: Int) -> Int {
  arrivals.count(arrival => is_possible(arrival, hours))
}

// The error is the likeliest for these dates, and fits four in five of them.
spec fn explains(arrivals: [Arrival], hours: Int) -> Bool {
  is_likeliest(arrivals, hours) and count_possible(arrivals, hours) * 5 >= arrivals.size * 4
}

// Whether all the dates are off by the same hours, which makes three of them impossible.
spec fn has_steady_error(arrivals: [Arrival]) -> Bool {
  arrivals.count(arrival => not is_possible(arrival, 0)) >= 3
    and any hours in -14..=14 { arrivals.all(arrival => is_possible(arrival, hours)) }
}

// A few stories are scheduled or backdated in any feed, so the error has to fit four in five, and
// to mend four times as many dates as it spoils.
fn consistent_drift(arrivals: [Arrival]) -> Drift? {
  claim if result is some(drift) { is_enough_to_blame(drift.witnesses, drift.hours) }
  claim if arrivals.all(arrival => is_possible(arrival, 0)) { result is none }
  claim if result is some(drift) { explains(arrivals, drift.hours) }
  claim if has_steady_error(arrivals) {
    result is some(drift) and arrivals.all(arrival => is_possible(arrival, drift.hours))
  }

  hours = likeliest_error(arrivals)
  prove if has_steady_error(arrivals) { count_fitting(arrivals, hours) == arrivals.size }
  prove if has_steady_error(arrivals) { arrivals.all(arrival => arrival.fits(hours)) }
  witnesses = arrivals.filter(arrival => arrival.fits(hours) and not arrival.fits(0))
  spoiled = arrivals.count(arrival => arrival.fits(0) and not arrival.fits(hours))
  is_consistent = count_fitting(arrivals, hours) * 5 >= arrivals.size * 4
    and witnesses.size >= max(fewest_witnesses, spoiled * 4)
  if is_consistent { Drift { hours, witnesses } } else { none }
}

// Of the errors that fit the most dates, returns the one closest to zero.
fn likeliest_error(arrivals: [Arrival]) -> Int {
  claim -14 <= result <= 14
  claim is_likeliest(arrivals, result)

  var best = 0, most = count_fitting(arrivals, 0)
  for size in 1..=max_hours {
    invariant -14 <= best <= 14 and most == count_fitting(arrivals, best)
    invariant every tried in -14..=14 {
      if tried.abs() < best.abs() { count_fitting(arrivals, tried) < most }
    }

    for at, hours in [size, -size] {
      invariant every tried in 1 - size..size + min(at, 1) {
        count_fitting(arrivals, tried) <= most
      }

      invariant if at == 2 { count_fitting(arrivals, -size) <= most }

      fitting = count_fitting(arrivals, hours)
      if fitting > most {
        best = hours
        most = fitting
      }
    }
  }

  best
}

fn count_fitting(arrivals: [Arrival], hours: Int) -> Int {
  claim result == count_possible(arrivals, hours)

  arrivals.count(arrival => arrival.fits(hours))
}

// Whether the story's date is possible if the publisher's dates are `hours` ahead.
pub fn Arrival.fits(self, hours: Int) -> Bool {
  @absent_at - delay_limit < @dated - 1h * hours <= @present_at + clock_tolerance
}

fn Arrival.day(self) -> time.Date { time.date(@present_at) }
fn Arrival.week(self) -> time.Date { @day().monday() }
