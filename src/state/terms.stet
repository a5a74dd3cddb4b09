// What claims say about a State. These read the rows themselves, where the code goes by the
// indexes.
part of state

pub spec fn State.saved_forecast(self, id: ForecastId) -> Forecast? { @forecasts.row(id) }
pub spec fn State.saved_series(self, id: SeriesId) -> Series? { @series.row(id) }

pub spec fn State.has_arrival(self, forecast: ForecastId, station: Station, arrival: Int) -> Bool {
  any id: SeriesId {
    id.forecast == forecast
      and id.station == station
      and @saved_series(id) is some(series)
      and series.arrival == arrival
  }
}

// What subscriptions rely on. A new State has it, and every change keeps it.
pub spec fn State.is_valid(self) -> Bool {
  @forecasts_have_no_gap()
    and @series_fit()
    and @arrivals_differ()
    and @arrivals_have_no_gap()
    and @failures_fit()
    and @failures_reach_every_station()
    and @a_run_remains()
}

spec fn State.forecasts_have_no_gap(self) -> Bool {
  every id: ForecastId {
    (@saved_forecast(id) is not none) == (0 <= Int(id) < @forecasts.size())
  }
}

spec fn State.series_fit(self) -> Bool {
  every id: SeriesId {
    if @saved_series(id) is some(series) {
      @saved_forecast(id.forecast) is some(forecast)
        and not @is_cleared(id.forecast)
        and forecast.has_place_for(id, series.output())
        and (series.output() is not :failed or @has_failed(id.forecast, id.run))
    }
  }
}

spec fn State.arrivals_differ(self) -> Bool {
  every a: SeriesId {
    every b: SeriesId {
      if a.forecast == b.forecast
          and a.station == b.station
          and @saved_series(a) is some(first)
          and @saved_series(b) is some(second)
          and first.arrival == second.arrival {
        a.run == b.run
      }
    }
  }
}

spec fn State.arrivals_have_no_gap(self) -> Bool {
  every id: SeriesId {
    if @saved_series(id) is some(series) {
      series.arrival == 0 or @has_arrival(id.forecast, id.station, series.arrival - 1)
    }
  }
}

spec fn State.failures_fit(self) -> Bool {
  every id: ForecastId {
    @failures.row(id) is none or (@saved_forecast(id) is not none and not @is_cleared(id))
  }
}

spec fn State.failures_reach_every_station(self) -> Bool {
  every id: SeriesId {
    if @has_failed(id.forecast, id.run)
        and @saved_forecast(id.forecast) is some(forecast)
        and forecast.stations.has(id.station) {
      @saved_series(id) is not none
    }
  }
}

spec fn State.a_run_remains(self) -> Bool {
  every id: ForecastId {
    if @saved_forecast(id) is some(forecast) {
      any run in 1..=forecast.runs { not @has_failed(id, run) }
    }
  }
}

// Whether this still has all that `earlier` had, apart from the runs of cleared forecasts.
pub spec fn State.continues(self, earlier: State) -> Bool {
  @forecasts.size() >= earlier.forecasts.size()
    and every id: ForecastId {
      earlier.saved_forecast(id) is none or @saved_forecast(id) == earlier.saved_forecast(id)
    }
    and every id: SeriesId {
      earlier.saved_series(id) is none
        or @is_cleared(id.forecast)
        or @saved_series(id) == earlier.saved_series(id)
    }
    and every id: ForecastId {
      every run: RunNumber {
        if earlier.has_failed(id, run) { @is_cleared(id) or @has_failed(id, run) }
      }
    }
}

pub proof fn continuing_is_transitive(first: State, second: State, third: State) {
  require second.continues(first), third.continues(second)

  claim third.continues(first)
}

pub proof fn arrived_in_order(
  state: State,
  forecast: ForecastId,
  station: Station,
  earlier: Int,
  later: Int,
) {
  require state.is_valid(), state.has_arrival(forecast, station, later), 0 <= earlier <= later

  claim state.has_arrival(forecast, station, earlier)

  if earlier < later {
    arrived_in_order(state, forecast, station, earlier, later - 1)
  }
}
