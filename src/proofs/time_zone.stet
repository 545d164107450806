// Lemmas that say that grouping stories by week, and then by day, keeps each day's together.
part of time_zone

proof fn weeks_hold_whole_days(arrivals: [Arrival], weeks: Map<time.Date, List<Arrival>>) {
  require every arrival in arrivals { weeks.has(arrival.week()) }
  require every monday, week in weeks {
    identical(week, arrivals.filter(arrival => arrival.week() == monday))
  }

  claim every day: time.Date {
    if on_day(arrivals, day).size > 0 {
      weeks.get(day.monday()) is some(week) and identical(on_day(week, day), on_day(arrivals, day))
    }
  } by {
    week_has_whole_day(arrivals, day, day.monday())
  }
}

proof fn week_has_whole_day(arrivals: [Arrival], day: time.Date, monday: time.Date) {
  require monday == day.monday()
  claim identical(
    on_day(arrivals.filter(arrival => arrival.week() == monday), day),
    on_day(arrivals, day),
  )
}

proof fn week_is_whole(arrivals: [Arrival], day: time.Date, monday: time.Date) {
  require monday == day.monday()
  claim identical(
    arrivals.filter(arrival => arrival.week() == monday),
    in_week_of(arrivals, day),
  ) by {
    filter_same(
      arrivals,
      arrival => arrival.week() == monday,
      arrival => time.date(arrival.present_at).monday() == day.monday(),
    )
  }
}

proof fn days_are_whole(week: [Arrival], days: Map<time.Date, List<Arrival>>) {
  require every arrival in week { days.has(arrival.day()) }
  require every day, group in days {
    identical(group, week.filter(arrival => arrival.day() == day))
  }

  claim every day: time.Date {
    if on_day(week, day).size > 0 {
      days.get(day) is some(group) and identical(group, on_day(week, day))
    }
  } by {
    filter_same(
      week,
      arrival => arrival.day() == day,
      arrival => time.date(arrival.present_at) == day,
    )
  }
}
