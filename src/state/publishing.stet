// The changes that FORECAST, LEVELS and FAILED make.
part of state

// A publisher that missed a reply can send the same line again, which changes nothing.
pub type Receipt = saved | repeat

pub fn State.announce(edit self, forecast: Forecast) -> Receipt {
  claim if (old self).is_valid() { @is_valid() and @continues(old self) }
  claim if fails { identical(self, old self) }

  // A forecast with a new name is accepted, and one that's accepted is there as it was sent.
  claim if every id: ForecastId { (old self).saved_forecast(id)?.name != forecast.name } {
    succeeds
  }

  claim if succeeds {
    any id: ForecastId { @saved_forecast(id) == forecast and not @has_expired(id) }
  }

  if @forecasts.find(it => it.name, forecast.name) is some((id, earlier)) {
    if earlier != forecast { fail Refusal.conflict }
    if @has_expired(id) { fail Refusal.expired }
    return :repeat
  }

  @forecasts.insert(ForecastId(@forecasts.size()), forecast)
  cleared = ForecastId(@first_kept() - 1)  // At first there's no such forecast.
  @remove_series_of(cleared)
  @failures.remove(cleared)
  :saved
}

fn State.remove_series_of(edit self, forecast: ForecastId) {
  claim identical(@forecasts, old @forecasts)
  claim every id: SeriesId {
    @saved_series(id) == if id.forecast == forecast { none } else { (old self).saved_series(id) }
  }

  ids = @series.all_by(it => it.arrival).under(forecast).keys()
  prove every id in ids { id.forecast == forecast }
  prove every id: SeriesId {
    if @saved_series(id) is not none and id.forecast == forecast { ids.has(id) }
  }

  for done, id in ids {
    invariant every other: SeriesId {
      @saved_series(other)
        == if ids[..done].has(other) { none } else { (old self).saved_series(other) }
    }

    @series.remove(id)
  }
}

pub fn State.add_series(
  edit self,
  name: Name,
  run: RunNumber,
  station: Station,
  levels: WholeSeries,
) -> Receipt {
  claim if (old self).is_valid() { @is_valid() and @continues(old self) }
  claim if fails { identical(self, old self) }
  claim identical(@failures, old @failures)

  // A series is accepted just if it fits a live forecast and contradicts nothing. It's then there
  // as it was sent, and no other series is touched.
  claim every id: SeriesId {
    if @saved_forecast(id.forecast) is some(named)
        and named.name == name
        and id.station == station
        and id.run == run {
      is_new_or_same = (old self).saved_series(id) is none
        or (old self).saved_series(id)?.output() == :levels(levels)
      if named.has_place_for(id, :levels(levels))
          and not @has_expired(id.forecast)
          and is_new_or_same {
        succeeds and @saved_series(id)?.output() == :levels(levels)
      } else {
        fails and identical(self, old self)
      }
    } else {
      @saved_series(id) == (old self).saved_series(id)
    }
  }

  (forecast_id, forecast) = @live_forecast_with(name, run)
  if not forecast.stations.has(station) { fail Refusal.unknown_station }
  if levels.size != forecast.points { fail Refusal.wrong_count }

  id = SeriesId { forecast: forecast_id, station, run }
  if @series.get(id) is some(earlier) {
    if earlier.output() != :levels(levels) { fail Refusal.conflict }
    return :repeat
  }

  @append_series(id, :levels(levels), forecast.runs)
  :saved
}

// Takes a run out at each station that's still waiting for it. Levels that it has already sent
// stay, since a verdict may rest on them.
pub fn State.fail_run(edit self, name: Name, run: RunNumber) -> Receipt {
  claim if (old self).is_valid() { @is_valid() and @continues(old self) }
  claim if fails or result is :repeat { identical(self, old self) }

  // A run of a live forecast can fail just if another remains, and no other run fails with it.
  claim every id: ForecastId {
    if @saved_forecast(id) is some(named) and named.name == name {
      another_remains = any other in 1..=named.runs {
        other != run and not (old self).has_failed(id, other)
      }

      is_repeat = (old self).has_failed(id, run)
      if run <= named.runs and not @has_expired(id) and (is_repeat or another_remains) {
        succeeds and (result is :repeat) == is_repeat and every other: RunNumber {
          @has_failed(id, other) == (other == run or (old self).has_failed(id, other))
        }
      } else {
        fails
      }
    } else {
      @failed_runs(id) == (old self).failed_runs(id)
    }
  }

  // It makes up no levels, and takes none away.
  claim every id: SeriesId {
    @saved_series(id)?.output() == (old self).saved_series(id)?.output()
      or ((old self).saved_series(id) is none and @saved_series(id)?.output() == :failed)
  }

  (forecast_id, forecast) = @live_forecast_with(name, run)
  if @has_failed(forecast_id, run) { return :repeat }
  failed = @failed_runs(forecast_id) + [run]
  if every other in 1..=forecast.runs { failed.has(other) } { fail Refusal.last_run }

  @failures.put(forecast_id, failed)
  @add_failed_series(forecast_id, forecast, run)
  :saved
}

fn State.add_failed_series(edit self, forecast_id: ForecastId, forecast: Forecast, run: RunNumber) {
  claim identical(self, State { ..old self, series: @series })
  claim if (old self).arrivals_differ() { @arrivals_differ() }
  claim if (old self).arrivals_have_no_gap() { @arrivals_have_no_gap() }
  claim @has_filled_in(old self, forecast_id, forecast.stations, run)

  for done, station in forecast.stations {
    invariant @has_filled_in(old self, forecast_id, forecast.stations[..done], run)

    id = SeriesId { forecast: forecast_id, station, run }
    if not @series.has(id) { @append_series(id, :failed, forecast.runs) }
  }
}

// Its series are those of `earlier`, and a failed one wherever these stations lacked the run.
spec fn State.has_filled_in(
  self,
  earlier: State,
  forecast: ForecastId,
  stations: [Station],
  run: RunNumber,
) -> Bool {
  every id: SeriesId {
    if id.forecast == forecast
        and id.run == run
        and stations.has(id.station)
        and earlier.saved_series(id) is none {
      @saved_series(id) is some(series) and series.output() is :failed
    } else {
      @saved_series(id) == earlier.saved_series(id)
    }
  }
}

fn State.live_forecast_with(self, name: Name, run: RunNumber) -> (ForecastId, Forecast) {
  (id, forecast) = @forecasts.find(it => it.name, name) else fail Refusal.unknown_forecast
  if @has_expired(id) { fail Refusal.expired }
  if run > forecast.runs { fail Refusal.bad_run }
  (id, forecast)
}

// Saves a series as the latest to arrive at its station.
fn State.append_series(edit self, id: SeriesId, output: RunOutput, runs: RunCount) {
  proved require @saved_series(id) is none

  claim identical(self, State { ..old self, series: @series })
  claim @series.differs_only_at(old @series, id)
  claim @saved_series(id) is some(series) and series.output() == output
  claim if (old self).arrivals_differ() { @arrivals_differ() }
  claim if (old self).arrivals_have_no_gap() { @arrivals_have_no_gap() }

  arrival = @next_arrival(id.forecast, id.station, runs)
  @series.insert(id, Series(arrival, output))
}

// Returns the first unused arrival number. It's a binary search, since a proof can't follow a count
// of an index's range.
fn State.next_arrival(self, forecast: ForecastId, station: Station, runs: RunCount) -> Size {
  claim not @has_arrival(forecast, station, result)
  claim result == 0 or @has_arrival(forecast, station, result - 1)

  var next: Size = 0, stride: Size = runs
  while stride > 0 {
    // It only moves past a number that is taken.
    invariant next == 0 or @has_arrival(forecast, station, next - 1)

    // It only stops at one that is free.
    invariant stride > 0 or not @has_arrival(forecast, station, next)

    if @has_arrived(forecast, station, next + stride - 1) { next += stride } else { stride /= 2 }
  }

  next
}
