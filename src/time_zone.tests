// Returns an arrival for each error. Stories come 37 minutes apart, from `start` on.
fn arrivals(errors: [Duration], fetch_every: Duration, start: Duration = 0s) -> List<Arrival> {
  List.filled_by(errors.size, number => {
    published = Moment.epoch() + start + 10m + 37m * number
    absent_at = published.round_down(fetch_every)
    Arrival {
      dated: published + errors[number],
      absent_at,
      present_at: absent_at + fetch_every,
      absent_from: number,
      sighting: Sighting { version: number + 1, revision: number },
    }
  })
}

fn all_off_by(error: Duration, count: Int = 40) -> List<Duration> { List.filled(count, error) }
fn hours_in(found: [Arrival]) -> List<Int> { drifts(found).map(drift => drift.hours) }

test "a steady error is measured, even if fetches are further apart than that" {
  hours = each(-14, -2, -1, 1, 2, 3, 14)
  expect hours_in(arrivals(all_off_by(1h * hours), each(5m, 1h, 6h))) == [hours]
}

test "right dates, a clock that's a little off and a feed that lags aren't a wrong zone" {
  expect hours_in(arrivals(all_off_by(each(0s, 4m, -4m, -20m)), each(5m, 1h, 6h, 24h))) == []
  expect hours_in([]) == []
}

test "it takes three stories" {
  expect hours_in(arrivals(all_off_by(2h, 2), 1h)) == []
  expect hours_in(arrivals(all_off_by(2h, 3), 1h)) == [2]
}

test "a few scheduled stories aren't a wrong zone, and a few old ones don't hide one" {
  expect hours_in(arrivals(all_off_by(2h, 5) + all_off_by(0s), each(15m, 1h, 6h))) == []
  expect hours_in(arrivals(all_off_by(-72h, 10) + all_off_by(2h), 1h)) == [2]
  expect hours_in(arrivals(all_off_by(-72h, 11) + all_off_by(2h), 1h)) == []
}

test "dates that are wrong by all sorts of amounts aren't a wrong zone" {
  expect hours_in(arrivals(List.filled_by(40, number => 1h * (1 + number % 4)), 15m)) == []
}

test "an error that starts, or changes with summer time, is found" {
  week = 24h * 7
  weeks = arrivals(all_off_by(0s), 15m)
    + arrivals(all_off_by(2h), 15m, week)
    + arrivals(all_off_by(2h), 15m, week * 2)
    + arrivals(all_off_by(3h), 15m, week * 3)
  expect drifts(weeks).map(drift => (drift.hours, drift.witnesses.size)) == [(2, 80), (3, 40)]
}
