// These tests break each rule in `State.rules` on purpose, which no command does.

const first_series = SeriesId { forecast: ForecastId(0), station: "hoek", run: 1 }

fn forecast_named(name: Name) -> Forecast {
  Forecast {
    name,
    runs: 2,
    start: Moment.epoch(),
    step: 10,
    points: 1,
    stations: ["hoek", "hoek-2"],
  }
}

// Makes this edit to a State that has one forecast, with one series. Returns any rule that it
// breaks.
fn broken_by(make_edit: fn(edit State) fails Refusal) -> Text? {
  var before = State.new()
  _ = before.announce(forecast_named("storm"))
  _ = before.add_series("storm", 1, "hoek", [300])

  var after = copy before, tx = saved_state.fake_tx("", Moment.epoch())
  make_edit(edit after)
  saved_state.run_rules(before, after, edit tx)
  tx.broken_rule.map(rule => "{rule.text()}")
}

fn is_allowed(make_edit: fn(edit State) fails Refusal) -> Bool { broken_by(make_edit) is none }

test "a forecast can be added, but not changed or removed" {
  expect is_allowed(state => { _ = state.announce(forecast_named("calm")) })
  expect not is_allowed(state => {
    _ = state.forecasts.update(ForecastId(0), it => { it.runs = 3 })
  })

  expect not is_allowed(state => state.forecasts.remove(ForecastId(0)))
}

test "a series can be added, but not changed or removed" {
  expect is_allowed(state => { _ = state.add_series("storm", 2, "hoek", [300]) })
  expect not is_allowed(state => {
    _ = state.series.update(first_series, it => { it.levels = [0] })
  })

  expect not is_allowed(state => state.series.remove(first_series))
}

// Saves a series without the checks in `add_series`, and returns any rule that it breaks.
fn broken_by_series(
  forecast: Int,
  station: Station,
  run: RunNumber,
  arrival: Size,
  output: RunOutput,
) -> Text? {
  id = SeriesId { forecast: ForecastId(forecast), station, run }
  broken_by(state => state.series.insert(id, Series(arrival, output)))
}

test broken_by_series {
  0, "hoek", 2, 1, :levels([300])      => none
  0, "hoek-2", 2, 0, :levels([300])    => none
  1, "hoek", 2, 0, :levels([300])      => "a series fits its forecast"
  0, "hoke", 2, 0, :levels([300])      => "a series fits its forecast"
  0, "hoek", 3, 1, :levels([300])      => "a series fits its forecast"
  0, "hoek", 2, 1, :levels([])         => "a series fits its forecast"
  0, "hoek", 2, 1, :levels([300, 300]) => "a series fits its forecast"
  0, "hoek", 2, 1, :failed             => "a series fits its forecast"
  0, "hoek", 2, 1, :levels([-999])     => "a new series has no missing reading"
  0, "hoek", 2, 2, :levels([300])      => "a station's arrivals are numbered without a gap"
  0, "hoek-2", 2, 1, :levels([300])    => "a station's arrivals are numbered without a gap"
}

test "two series at a station can't have the same arrival number" {
  var state = State.new()
  _ = state.announce(forecast_named("storm"))
  _ = state.add_series("storm", 1, "hoek", [300])
  second = SeriesId { ..first_series, run: 2 }
  expect state.series.has_conflict(second, Series(0, :levels([300])))
  expect not state.series.has_conflict(second, Series(1, :levels([300])))
}

test "a forecast can only have the next number" {
  id = ForecastId(each(-1, 2))
  expect broken_by(state => state.forecasts.insert(id, forecast_named("calm")))
    == "forecasts are numbered without a gap"
}

test "a forecast's series are removed when there are 20 newer ones, and no sooner" {
  var state = State.new()
  for number in 0..=20 {
    _ = state.announce(forecast_named("f{number}"))
    _ = state.add_series("f{number}", 1, "hoek", [300])
    expect state.series.size() == min(number + 1, 20)
    expect state.series.has(first_series) == (number < 20)
  }
}

test "an expired forecast gets no more series, though it still has its own" {
  second = SeriesId { ..first_series, run: 2 }
  broken = broken_by(state => {
    for number in 0..16 { _ = state.announce(forecast_named("f{number}")) }
    expect state.series.has(first_series)
    state.series.insert(second, Series(1, :levels([300])))
  })

  expect broken == "a series joins a live forecast, and stays until that's cleared"
}

test "a failure can be added while its forecast is live, but not taken back" {
  var before = State.new()
  for number in 0..=16 { _ = before.announce(forecast_named("f{number}")) }
  expect before.fail_run("f1", 2) is :saved

  var after = copy before, tx = saved_state.fake_tx("", Moment.epoch())
  match each(0..3) {
    0 => after.failures.put(ForecastId(0), [1])
    1 => after.failures.put(ForecastId(1), [1])
    else => after.failures.remove(ForecastId(1))
  }

  saved_state.run_rules(before, after, edit tx)
  expect tx.broken_rule.map(rule => "{rule.text()}")
    == "a failure joins a live forecast, and stays until that's cleared"
  expect is_allowed(state => { _ = state.fail_run("storm", 1) })
}

test "a failure is the next arrival at each station that lacks the run" {
  var state = State.new()
  _ = state.announce(Forecast { ..forecast_named("storm"), runs: 3 })
  _ = state.add_series("storm", 1, "hoek", [300])
  for run in [3, 1, 3] { _ = state.fail_run("storm", run) }
  expect state.series.all().to_list().map(((id, it)) => (id.station, id.run, it)) == [
    ("hoek", 1, Series(0, :levels([300]))),
    ("hoek", 3, Series(1, :failed)),
    ("hoek-2", 1, Series(1, :failed)),
    ("hoek-2", 3, Series(0, :failed)),
  ]
}

test "a forecast's failures are removed with its series" {
  var state = State.new()
  for number in 0..=20 {
    _ = state.announce(forecast_named("f{number}"))
    _ = state.fail_run("f{number}", 1)
    expect state.series.size() == 2 * min(number + 1, 20)
    expect state.has_failed(ForecastId(0), 1) == (number < 20)
  }
}
