// These tests break each rule in `State.rules` on purpose, which no command does.

const first_series = SeriesId { forecast: ForecastId(0), station: "hoek", run: 1 }

fn forecast_named(name: Name) -> Forecast {
  Forecast { name, runs: 2, start: Moment.epoch(), step: 10, points: 1, stations: ["hoek"] }
}

// Returns whether the rules allow this edit to a State that has one forecast, with one series.
fn is_allowed(make_edit: fn(edit State) fails Refusal) -> Bool {
  var before = State.new()
  _ = before.announce(forecast_named("storm"))
  _ = before.add_series("storm", 1, "hoek", [300])

  var after = copy before, tx = saved_state.fake_tx("", Moment.epoch())
  make_edit(edit after)
  saved_state.run_rules(before, after, edit tx)
  tx.broken_rule is none
}

test "a forecast can be added, but not changed or removed" {
  expect is_allowed(state => { _ = state.announce(forecast_named("calm")) })
  expect not is_allowed(state => {
    _ = state.forecasts.update(ForecastId(0), it => { it.runs = 3 })
  })

  expect not is_allowed(state => state.forecasts.remove(ForecastId(0)))
}

test "a series can be added, but not changed or removed" {
  expect is_allowed(state => { _ = state.add_series("storm", 2, "hoek", [300]) })
  expect not is_allowed(state => {
    _ = state.series.update(first_series, it => { it.levels = [0] })
  })

  expect not is_allowed(state => state.series.remove(first_series))
}

test "a forecast's series are removed when it expires, and no sooner" {
  var state = State.new()
  for number in 0..=live_forecasts {
    _ = state.announce(forecast_named("f{number}"))
    _ = state.add_series("f{number}", 1, "hoek", [300])
    expect state.series.size() == min(number + 1, live_forecasts)
    expect state.series.has(first_series) == (number < live_forecasts)
  }
}
