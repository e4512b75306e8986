fn minute(count: Int) -> Moment { Moment.epoch() + count * 1m }

fn gap(from: Int, until: Int) -> Gap { Gap { starts_at: minute(from), ends_at: minute(until) } }

test "only the parts of the gaps that fall within the stay count" {
  forecast = forecast_of([gap(50, 70), gap(0, 20), gap(30, 35), gap(90, 99)]) else panic("apart")
  expect forecast.clear_minutes(minute(10), minute(60)) == 10 + 5 + 10
  expect forecast.clear_minutes(minute(20), minute(30)) == 0
  expect forecast.clear_minutes(minute(5), minute(5)) == 0
  expect forecast.clear_minutes(minute(15), minute(5)) == 0
}

test "part of a minute isn't promised as a whole one" {
  expect Forecast { gaps: [gap(0, 10)] }.clear_minutes(minute(0) + 1s, minute(60)) == 9
}

test "gaps may touch, but not overlap" {
  expect forecast_of([gap(10, 20), gap(0, 10)]) is not none
  expect forecast_of([gap(9, 20), gap(0, 10)]) is none
  expect forecast_of([gap(0, 10), gap(0, 10)]) is none
  expect forecast_of([]) is not none
}
