// What has been published, and the rules that every change to it has to follow.
import server/saved_state
import server/store
import ./forecast {
  Forecast, ForecastId, Level, Name, RunCount, RunNumber, SeriesId, Station, WholeSeries,
  missing_mark,
}
import ./refusal { Refusal }

// Only this many of the latest forecasts take runs and new subscriptions. An older one has expired.
pub const live_forecasts = 16

// Runs are kept a little longer, for subscriptions that haven't looked since the last one arrived.
// Then the forecast is cleared, and just its announcement stays, so that its name can never come to
// mean another forecast.
const kept_forecasts = live_forecasts + 4

data ForecastIndexes { name: store.Index<Name> }

ForecastIndexes is store.Indexes<ForecastId, Forecast> {
  fn add_keys(edit self, _id: ForecastId, forecast: Forecast) { @name.add_unique(forecast.name) }
}

// `arrival` counts the series that came before this one, in its forecast and at its station.
//
// When a run fails, each station that's still waiting for it gets a series with no levels. So a
// failure has its place among the arrivals, and subscriptions follow both in the same way.
pub data Series { arrival: Size, levels: List<Level>? }

// The store's reader leaves up to half of a list's memory unused. So a series is read by way of
// this record, which is saved in the same way, and then gives that memory back.
pub data SavedSeries { arrival: Size, levels: List<Level>? }

pub Series is StandIn {
  is_lossless = true

  fn stand_in(self) -> SavedSeries { SavedSeries { arrival: @arrival, levels: @levels } }

  fn from_stand_in(take saved: SavedSeries) -> Series? {
    if edit saved.levels is some(levels) { levels.shrink_to_fit() }
    Series { arrival: saved.arrival, levels: saved.levels }
  }
}

data SeriesIndexes { arrival: store.Index<(ForecastId, Station, Size)> }

SeriesIndexes is store.Indexes<SeriesId, Series> {
  fn add_keys(edit self, id: SeriesId, series: Series) {
    @arrival.add_unique((id.forecast, id.station, series.arrival))
  }
}

pub type State {
  forecasts: store.Table<ForecastId, Forecast, store.InMemory, ForecastIndexes> = store.Table(),
  series: store.Table<SeriesId, Series, store.InMemory, SeriesIndexes> = store.Table(),
  failures: store.Table<ForecastId, List<RunNumber>> = store.Table(),
}

pub State is store.Tables

pub const database = saved_state.Database<State>.new()

pub State is saved_state.Stored {
  // This runs after every change, and nothing is saved if a rule is broken.
  fn rules(before: State, after: State, edit tx: saved_state.Tx) {
    forecasts_are_fixed = after.forecasts.all_old_rows(before.forecasts, _ => false)
    tx.guard_rule("a forecast is never changed or removed", forecasts_are_fixed)

    series_are_fixed = after.series.all_changes(
      before.series,
      (id, earlier, later) => if after.is_cleared(id.forecast) {
        later is none
      } else {
        earlier is none and not after.has_expired(id.forecast)
      },
    )
    tx.guard_rule(
      "a series joins a live forecast, and stays until that's cleared",
      series_are_fixed,
    )

    series_fit = after.series.all_changes(before.series, (id, _, later) => {
      series = later else return true
      after.forecasts.get(id.forecast) is some(forecast)
        and id.run <= forecast.runs
        and forecast.stations.has(id.station)
        and match series.levels {
          some(levels) => levels.size == forecast.points
          none => after.has_failed(id.forecast, id.run)
        }
    })

    tx.guard_rule("a series fits its forecast", series_fit)

    // This is only about new series. One that an earlier version saved may have the mark.
    series_are_whole = after.series.all_changes(before.series, (_, _, later) => {
      levels = later?.levels else return true
      not levels.has(missing_mark)
    })

    tx.guard_rule("a new series has no missing reading", series_are_whole)

    failures_are_fixed = after.failures.all_changes(before.failures, (id, earlier, later) => {
      runs = later else return after.is_cleared(id)
      not after.has_expired(id) and (earlier else []).all(run => runs.has(run))
    })

    tx.guard_rule(
      "a failure joins a live forecast, and stays until that's cleared",
      failures_are_fixed,
    )

    // A subscription would wait for good at a gap in either numbering.
    forecasts_have_no_gap = after.forecasts.all_changes(
      before.forecasts,
      (id, _, _) => 0 <= Int(id) < after.forecasts.size(),
    )
    tx.guard_rule("forecasts are numbered without a gap", forecasts_have_no_gap)

    arrivals_have_no_gap = after.series.all_changes(before.series, (id, _, later) => {
      series = later else return true
      series.arrival == 0 or after.has_arrived(id.forecast, id.station, series.arrival - 1)
    })

    tx.guard_rule("a station's arrivals are numbered without a gap", arrivals_have_no_gap)

    // Only the tests that break a rule on purpose skip these proofs.
    if not tx.skips_proof {
      proved require if before.is_valid() { after.is_valid() and after.continues(before) }
      proved require if before.is_valid() { forecasts_are_fixed and forecasts_have_no_gap }
      proved require if before.is_valid() { failures_are_fixed }
      proved require if before.is_valid() {
        series_are_fixed and series_fit and series_are_whole and arrivals_have_no_gap
      }
    }
  }
}

pub fn State.new() -> State {
  claim result.is_valid()

  State {}
}

// ## What claims say about a State
// These read the rows themselves, where the code goes by the indexes.

pub spec fn State.saved_forecast(self, id: ForecastId) -> Forecast? { @forecasts.row(id) }
pub spec fn State.saved_series(self, id: SeriesId) -> Series? { @series.row(id) }

pub spec fn State.has_arrival(self, forecast: ForecastId, station: Station, arrival: Int) -> Bool {
  any id: SeriesId {
    id.forecast == forecast
      and id.station == station
      and @saved_series(id) is some(series)
      and series.arrival == arrival
  }
}

// What subscriptions rely on. A new State has it, and every change keeps it.
pub spec fn State.is_valid(self) -> Bool {
  @forecasts_have_no_gap()
    and @series_fit()
    and @arrivals_differ()
    and @arrivals_have_no_gap()
    and @failures_fit()
    and @failures_reach_every_station()
    and @a_run_remains()
}

spec fn State.forecasts_have_no_gap(self) -> Bool {
  every id: ForecastId {
    (@saved_forecast(id) is not none) == (0 <= Int(id) < @forecasts.size())
  }
}

spec fn State.series_fit(self) -> Bool {
  every id: SeriesId {
    if @saved_series(id) is some(series) {
      @saved_forecast(id.forecast) is some(forecast)
        and not @is_cleared(id.forecast)
        and forecast.has_place_for(id, series.levels)
        and (series.levels is not none or @has_failed(id.forecast, id.run))
    }
  }
}

spec fn State.arrivals_differ(self) -> Bool {
  every a: SeriesId {
    every b: SeriesId {
      if a.forecast == b.forecast
          and a.station == b.station
          and @saved_series(a) is some(first)
          and @saved_series(b) is some(second)
          and first.arrival == second.arrival {
        a.run == b.run
      }
    }
  }
}

spec fn State.arrivals_have_no_gap(self) -> Bool {
  every id: SeriesId {
    if @saved_series(id) is some(series) {
      series.arrival == 0 or @has_arrival(id.forecast, id.station, series.arrival - 1)
    }
  }
}

spec fn State.failures_fit(self) -> Bool {
  every id: ForecastId {
    @failures.row(id) is none or (@saved_forecast(id) is not none and not @is_cleared(id))
  }
}

spec fn State.failures_reach_every_station(self) -> Bool {
  every id: SeriesId {
    if @has_failed(id.forecast, id.run)
        and @saved_forecast(id.forecast) is some(forecast)
        and forecast.stations.has(id.station) {
      @saved_series(id) is not none
    }
  }
}

spec fn State.a_run_remains(self) -> Bool {
  every id: ForecastId {
    if @saved_forecast(id) is some(forecast) {
      any run in 1..=forecast.runs { not @has_failed(id, run) }
    }
  }
}

// Whether this still has all that `earlier` had, apart from the runs of cleared forecasts.
pub spec fn State.continues(self, earlier: State) -> Bool {
  @forecasts.size() >= earlier.forecasts.size()
    and every id: ForecastId {
      earlier.saved_forecast(id) is none or @saved_forecast(id) == earlier.saved_forecast(id)
    }
    and every id: SeriesId {
      earlier.saved_series(id) is none
        or @is_cleared(id.forecast)
        or @saved_series(id) == earlier.saved_series(id)
    }
    and every id: ForecastId {
      every run: RunNumber {
        if earlier.has_failed(id, run) { @is_cleared(id) or @has_failed(id, run) }
      }
    }
}

pub proof fn continuing_is_transitive(first: State, second: State, third: State) {
  require second.continues(first), third.continues(second)

  claim third.continues(first)
}

pub proof fn arrived_in_order(
  state: State,
  forecast: ForecastId,
  station: Station,
  earlier: Int,
  later: Int,
) {
  require state.is_valid(), state.has_arrival(forecast, station, later), 0 <= earlier <= later

  claim state.has_arrival(forecast, station, earlier)

  if earlier < later {
    arrived_in_order(state, forecast, station, earlier, later - 1)
  }
}

// ## Reading

pub fn State.has_forecast(self, id: ForecastId) -> Bool { @forecasts.has(id) }

pub fn State.forecast(self, id: ForecastId) -> Forecast {
  @forecasts.get(id) else panic("a forecast is never removed")
}

// Returns the number of the oldest forecast that hasn't expired.
pub fn State.first_live(self) -> Size { max(@forecasts.size() - live_forecasts, 0) }

pub fn State.has_expired(self, id: ForecastId) -> Bool { Int(id) < @first_live() }

// Returns the number of the oldest forecast that still has its runs.
pub fn State.first_kept(self) -> Size { max(@forecasts.size() - kept_forecasts, 0) }

pub fn State.is_cleared(self, id: ForecastId) -> Bool { Int(id) < @first_kept() }

fn State.failed_runs(self, id: ForecastId) -> List<RunNumber> { @failures.get(id) else [] }

pub fn State.has_failed(self, id: ForecastId, run: RunNumber) -> Bool { @failed_runs(id).has(run) }

pub fn State.has_arrived(self, forecast: ForecastId, station: Station, arrival: Size) -> Bool {
  claim result == @has_arrival(forecast, station, arrival)

  @series.count_by(it => it.arrival, (forecast, station, arrival)) > 0
}

// Returns the series that came after `arrival` others, if there's one yet.
pub fn State.arrival(
  self,
  forecast: ForecastId,
  station: Station,
  arrival: Size,
) -> (SeriesId, Series)? {
  claim (result is not none) == @has_arrival(forecast, station, arrival)
  claim if result is some((id, series)) {
    id.forecast == forecast
      and id.station == station
      and series.arrival == arrival
      and @saved_series(id) == series
  }

  @series.find(it => it.arrival, (forecast, station, arrival))
}

// ## Publishing

// A publisher that missed a reply can send the same line again, which changes nothing.
pub type Receipt = saved | repeat

pub fn State.announce(edit self, forecast: Forecast) -> Receipt {
  claim if (old self).is_valid() { @is_valid() and @continues(old self) }
  claim if fails { identical(self, old self) }

  // A forecast with a new name is accepted, and one that's accepted is there as it was sent.
  claim if every id: ForecastId { (old self).saved_forecast(id)?.name != forecast.name } {
    succeeds
  }

  claim if succeeds {
    any id: ForecastId { @saved_forecast(id) == forecast and not @has_expired(id) }
  }

  if @forecasts.find(it => it.name, forecast.name) is some((id, earlier)) {
    if earlier != forecast { fail Refusal.conflict }
    if @has_expired(id) { fail Refusal.expired }
    return :repeat
  }

  @forecasts.insert(ForecastId(@forecasts.size()), forecast)
  cleared = ForecastId(@first_kept() - 1)  // At first there's no such forecast.
  @remove_series_of(cleared)
  @failures.remove(cleared)
  :saved
}

fn State.remove_series_of(edit self, forecast: ForecastId) {
  claim identical(@forecasts, old @forecasts)
  claim every id: SeriesId {
    @saved_series(id) == if id.forecast == forecast { none } else { (old self).saved_series(id) }
  }

  ids = @series.all_by(it => it.arrival).under(forecast).keys()
  prove every id in ids { id.forecast == forecast }
  prove every id: SeriesId {
    if @saved_series(id) is not none and id.forecast == forecast { ids.has(id) }
  }

  for done, id in ids {
    invariant every other: SeriesId {
      @saved_series(other)
        == if ids[..done].has(other) { none } else { (old self).saved_series(other) }
    }

    @series.remove(id)
  }
}

pub fn State.add_series(
  edit self,
  name: Name,
  run: RunNumber,
  station: Station,
  levels: WholeSeries,
) -> Receipt {
  claim if (old self).is_valid() { @is_valid() and @continues(old self) }
  claim if fails { identical(self, old self) }
  claim identical(@failures, old @failures)

  // A series is accepted just if it fits a live forecast and contradicts nothing. It's then there
  // as it was sent, and no other series is touched.
  claim every id: SeriesId {
    if @saved_forecast(id.forecast) is some(named)
        and named.name == name
        and id.station == station
        and id.run == run {
      is_new_or_same =
        (old self).saved_series(id) is none or (old self).saved_series(id)?.levels == levels
      if named.has_place_for(id, levels) and not @has_expired(id.forecast) and is_new_or_same {
        succeeds and @saved_series(id)?.levels == levels
      } else {
        fails and identical(self, old self)
      }
    } else {
      @saved_series(id) == (old self).saved_series(id)
    }
  }

  (forecast_id, forecast) = @live_forecast_with(name, run)
  if not forecast.stations.has(station) { fail Refusal.unknown_station }
  if levels.size != forecast.points { fail Refusal.wrong_count }

  id = SeriesId { forecast: forecast_id, station, run }
  if @series.get(id) is some(earlier) {
    if earlier.levels != levels { fail Refusal.conflict }  // They're none if the run has failed.
    return :repeat
  }

  @append_series(id, levels, forecast.runs)
  :saved
}

// Takes a run out at each station that's still waiting for it. Levels that it has already sent
// stay, since a verdict may rest on them.
pub fn State.fail_run(edit self, name: Name, run: RunNumber) -> Receipt {
  claim if (old self).is_valid() { @is_valid() and @continues(old self) }
  claim if fails or result is :repeat { identical(self, old self) }

  // A run of a live forecast can fail just if another remains, and no other run fails with it.
  claim every id: ForecastId {
    if @saved_forecast(id) is some(named) and named.name == name {
      another_remains = any other in 1..=named.runs {
        other != run and not (old self).has_failed(id, other)
      }

      is_repeat = (old self).has_failed(id, run)
      if run <= named.runs and not @has_expired(id) and (is_repeat or another_remains) {
        succeeds and (result is :repeat) == is_repeat and every other: RunNumber {
          @has_failed(id, other) == (other == run or (old self).has_failed(id, other))
        }
      } else {
        fails
      }
    } else {
      @failed_runs(id) == (old self).failed_runs(id)
    }
  }

  // It makes up no levels, and takes none away.
  claim every id: SeriesId {
    @saved_series(id)?.levels == (old self).saved_series(id)?.levels
  }

  (forecast_id, forecast) = @live_forecast_with(name, run)
  if @has_failed(forecast_id, run) { return :repeat }
  failed = @failed_runs(forecast_id) + [run]
  if every other in 1..=forecast.runs { failed.has(other) } { fail Refusal.last_run }

  @failures.put(forecast_id, failed)
  @add_empty_series(forecast_id, forecast, run)
  :saved
}

fn State.add_empty_series(edit self, forecast_id: ForecastId, forecast: Forecast, run: RunNumber) {
  claim identical(self, State { ..old self, series: @series })
  claim if (old self).arrivals_differ() { @arrivals_differ() }
  claim if (old self).arrivals_have_no_gap() { @arrivals_have_no_gap() }
  claim @has_filled_in(old self, forecast_id, forecast.stations, run)

  for done, station in forecast.stations {
    invariant @has_filled_in(old self, forecast_id, forecast.stations[..done], run)

    id = SeriesId { forecast: forecast_id, station, run }
    if not @series.has(id) { @append_series(id, none, forecast.runs) }
  }
}

// Its series are those of `earlier`, and one with no levels wherever these stations lacked the run.
spec fn State.has_filled_in(
  self,
  earlier: State,
  forecast: ForecastId,
  stations: [Station],
  run: RunNumber,
) -> Bool {
  every id: SeriesId {
    if id.forecast == forecast
        and id.run == run
        and stations.has(id.station)
        and earlier.saved_series(id) is none {
      @saved_series(id) is some(series) and series.levels is none
    } else {
      @saved_series(id) == earlier.saved_series(id)
    }
  }
}

fn State.live_forecast_with(self, name: Name, run: RunNumber) -> (ForecastId, Forecast) {
  (id, forecast) = @forecasts.find(it => it.name, name) else fail Refusal.unknown_forecast
  if @has_expired(id) { fail Refusal.expired }
  if run > forecast.runs { fail Refusal.bad_run }
  (id, forecast)
}

// Saves a series as the latest to arrive at its station.
fn State.append_series(edit self, id: SeriesId, take levels: List<Level>?, runs: RunCount) {
  proved require @saved_series(id) is none

  claim identical(self, State { ..old self, series: @series })
  claim @series.differs_only_at(old @series, id)
  claim @saved_series(id) is some(series) and series.levels == old levels
  claim if (old self).arrivals_differ() { @arrivals_differ() }
  claim if (old self).arrivals_have_no_gap() { @arrivals_have_no_gap() }

  arrival = @next_arrival(id.forecast, id.station, runs)
  @series.insert(id, Series { arrival, levels })
}

// Returns the first unused arrival number. It's a binary search, since a proof can't follow a count
// of an index's range.
fn State.next_arrival(self, forecast: ForecastId, station: Station, runs: RunCount) -> Size {
  claim not @has_arrival(forecast, station, result)
  claim result == 0 or @has_arrival(forecast, station, result - 1)

  var next: Size = 0, stride: Size = runs
  while stride > 0 {
    // It only moves past a number that is taken.
    invariant next == 0 or @has_arrival(forecast, station, next - 1)

    // It only stops at one that is free.
    invariant stride > 0 or not @has_arrival(forecast, station, next)

    if @has_arrived(forecast, station, next + stride - 1) { next += stride } else { stride /= 2 }
  }

  next
}
