// Returns an arrival for each error. Stories come 37 minutes apart, from `start` on.
fn arrivals(errors: [Duration], fetch_every: Duration, start: Duration = 0s) -> List<Arrival> {
  List.filled_by(errors.size, number => {
    published = Moment.epoch() + start + 10m + 37m * number
    absent_at = published.round_down(fetch_every)
    Arrival {
      dated: published + errors[number],
      absent_at,
      present_at: absent_at + fetch_every,
      absent_from: number,
      sighting: Sighting { version: number + 1, revision: number },
    }
  })
}

fn all_off_by(error: Duration, count: Int = 40) -> List<Duration> { List.filled(count, error) }
fn hours_in(found: [Arrival]) -> List<Int> { drifts(found).map(drift => drift.hours) }

// Each finding's hours, and how many stories showed it.
fn findings(found: [Arrival]) -> List<(Int, Int)> {
  drifts(found).map(drift => (drift.hours, drift.witnesses.size))
}

test "a steady error is measured, even if fetches are further apart than that" {
  hours = each(-14, -2, -1, 1, 2, 3, 14)
  expect hours_in(arrivals(all_off_by(1h * hours), each(5m, 1h, 6h))) == [hours]
}

test "right dates, a clock that's a little off and a feed that lags aren't a wrong zone" {
  expect hours_in(arrivals(all_off_by(each(0s, 4m, -4m, -20m)), each(5m, 1h, 6h, 24h))) == []
  expect hours_in([]) == []
}

test "it takes three stories" {
  expect hours_in(arrivals(all_off_by(2h, 2), 1h)) == []
  expect hours_in(arrivals(all_off_by(2h, 3), 1h)) == [2]
}

test "a few scheduled stories aren't a wrong zone, and a few old ones don't hide one" {
  expect hours_in(arrivals(all_off_by(2h, 5) + all_off_by(0s), each(15m, 1h, 6h))) == []
  expect hours_in(arrivals(all_off_by(-72h, 10) + all_off_by(2h), 1h)) == [2]
}

test "with more than one old story in five, only a day that has fewer shows the error" {
  // The last 13 of these stories arrive on a second day.
  expect findings(arrivals(all_off_by(-72h, 11) + all_off_by(2h), 1h)) == [(2, 13)]

  expect findings(arrivals(all_off_by(-72h, 7) + all_off_by(2h, 28), 1h)) == [(2, 28)]
  expect findings(arrivals(all_off_by(-72h, 8) + all_off_by(2h, 28), 1h)) == []
}

test "dates that are wrong by all sorts of amounts aren't a wrong zone" {
  expect hours_in(arrivals(List.filled_by(40, number => 1h * (1 + number % 4)), 15m)) == []
}

test "an error that starts, or changes with summer time, is found" {
  week = 24h * 7
  weeks = arrivals(all_off_by(0s), 15m)
    + arrivals(all_off_by(2h), 15m, week)
    + arrivals(all_off_by(2h), 15m, week * 2)
    + arrivals(all_off_by(3h), 15m, week * 3)
  expect findings(weeks) == [(2, 80), (3, 40)]
}

// Returns the same number of stories for each day, from a Monday on, with that day's error in
// hours.
fn daily(errors: [Int], stories: Int = 10) -> List<Arrival> {
  days = List.filled_by(errors.size, day => {
    arrivals(all_off_by(1h * errors[day], stories), 15m, 24h * (4 + day))
  })

  days.flat_map(day => day)
}

test "one day's error is found in a week of right dates, if it has three stories" {
  expect findings(daily([0, 0, 0, 2, 0, 0, 0], stories: 3)) == [(2, 3)]
  expect findings(daily([0, 2, 0, 2, 0, 2, 0], stories: 2)) == []
}

test "days and weeks with one error make one finding, in the order that the errors began" {
  expect findings(daily([3, 0, -1, 3, 2, 0, 0])) == [(3, 20), (-1, 10), (2, 10)]
  expect findings(daily([0, 0, 0, 0, 0, 3, 2] + [2, 2, 2, 2, 2, 2, 2] + [3, 0]))
    == [(3, 20), (2, 80)]
}

test "the days aren't judged alone if one error explains their week, or every snapshot" {
  expect findings(daily([2, 2, 2, 2, 2, 2, 3] + [0, 0, 0, 0, 0, 0, 0])) == [(2, 60)]
  expect findings(daily([2, 2, 2, 2, 2, 2, 2] + [2, 3])) == [(2, 80)]
}

test "a story belongs to the UTC day of the first fetch that had it" {
  // The first story is published at 23:50 on Monday, and fetched as Tuesday begins.
  right = arrivals(all_off_by(0s, 10), 15m, 24h * 4)
  hours = each(-2, 2)
  expect findings(right + arrivals(all_off_by(1h * hours, 3), 15m, 24h * 5 - 20m)) == [(hours, 3)]

  // Here it's fetched at 23:45, which leaves Tuesday with two.
  expect findings(right + arrivals(all_off_by(1h * hours, 3), 15m, 24h * 5 - 30m)) == []
}
