// What has been published, and the rules that every change to it has to follow.
import server/saved_state
import server/store
import ./forecast { Forecast, ForecastId, Level, Name, RunNumber, SeriesId, Station }
import ./refusal { Refusal }

// Only this many of the latest forecasts keep their runs. An older one has expired, and just its
// announcement stays, so that its name can never come to mean another forecast.
pub const live_forecasts = 16

data ForecastIndexes { name: store.Index<Name> }

ForecastIndexes is store.Indexes<ForecastId, Forecast> {
  fn add_keys(edit self, _id: ForecastId, forecast: Forecast) { @name.add_unique(forecast.name) }
}

// `arrival` counts the series that came before this one, in its forecast and at its station.
pub data Series { arrival: Size, levels: List<Level> }

data SeriesIndexes { arrival: store.Index<(ForecastId, Station, Size)> }

SeriesIndexes is store.Indexes<SeriesId, Series> {
  fn add_keys(edit self, id: SeriesId, series: Series) {
    @arrival.add_unique((id.forecast, id.station, series.arrival))
  }
}

pub type State {
  forecasts: store.Table<ForecastId, Forecast, store.InMemory, ForecastIndexes> = store.Table(),
  series: store.Table<SeriesId, Series, store.InMemory, SeriesIndexes> = store.Table(),
}

pub State is store.Tables

pub const database = saved_state.Database<State>.new()

pub State is saved_state.Stored {
  // This runs after every change, and nothing is saved if a rule is broken.
  fn rules(before: State, after: State, edit tx: saved_state.Tx) {
    forecasts_are_fixed = after.forecasts.all_old_rows(before.forecasts, _ => false)
    tx.guard_rule("a forecast is never changed or removed", forecasts_are_fixed)

    series_are_fixed = after.series.all_changes(
      before.series,
      (id, earlier, later) => if after.has_expired(id.forecast) {
        later is none
      } else {
        earlier is none
      },
    )
    tx.guard_rule("a series stays as it is until its forecast expires", series_are_fixed)

    series_fit = after.series.all_changes(before.series, (id, _, later) => {
      series = later else return true
      after.forecasts.get(id.forecast) is some(forecast)
        and id.run <= forecast.runs
        and forecast.stations.has(id.station)
        and series.levels.size == forecast.points
    })

    tx.guard_rule("a series fits its forecast", series_fit)

    // A subscription would wait for good at a gap in either numbering.
    forecasts_have_no_gap = after.forecasts.all_changes(
      before.forecasts,
      (id, _, _) => 0 <= Int(id) < after.forecasts.size(),
    )
    tx.guard_rule("forecasts are numbered without a gap", forecasts_have_no_gap)

    arrivals_have_no_gap = after.series.all_changes(before.series, (id, _, later) => {
      series = later else return true
      series.arrival == 0 or after.has_arrived(id.forecast, id.station, series.arrival - 1)
    })

    tx.guard_rule("a station's arrivals are numbered without a gap", arrivals_have_no_gap)
  }
}

pub fn State.new() -> State { State {} }

// ## Reading

pub fn State.has_forecast(self, id: ForecastId) -> Bool { @forecasts.has(id) }

pub fn State.forecast(self, id: ForecastId) -> Forecast {
  @forecasts.get(id) else panic("a forecast is never removed")
}

// Returns the number of the oldest forecast that hasn't expired.
pub fn State.first_live(self) -> Size { max(@forecasts.size() - live_forecasts, 0) }

pub fn State.has_expired(self, id: ForecastId) -> Bool { Int(id) < @first_live() }

pub fn State.has_arrived(self, forecast: ForecastId, station: Station, arrival: Size) -> Bool {
  @series.count_by(it => it.arrival, (forecast, station, arrival)) > 0
}

// Returns the series that came after `arrival` others, if there's one yet.
pub fn State.arrival(
  self,
  forecast: ForecastId,
  station: Station,
  arrival: Size,
) -> (SeriesId, Series)? {
  @series.find(it => it.arrival, (forecast, station, arrival))
}

// ## Publishing

// A publisher that missed a reply can send the same line again, which changes nothing.
pub type Receipt = saved | repeat

pub fn State.announce(edit self, forecast: Forecast) -> Receipt {
  if @forecasts.find(it => it.name, forecast.name) is some((id, earlier)) {
    if earlier != forecast { fail Refusal.conflict }
    if @has_expired(id) { fail Refusal.expired }
    return :repeat
  }

  @forecasts.insert(ForecastId(@forecasts.size()), forecast)
  _ = @series.remove_range_by(it => it.arrival, :before(ForecastId(@first_live())))
  :saved
}

pub fn State.add_series(
  edit self,
  name: Name,
  run: RunNumber,
  station: Station,
  levels: List<Level>,
) -> Receipt {
  (forecast_id, forecast) = @forecasts.find(it => it.name, name) else fail Refusal.unknown_forecast
  if @has_expired(forecast_id) { fail Refusal.expired }
  if run > forecast.runs { fail Refusal.bad_run }
  if not forecast.stations.has(station) { fail Refusal.unknown_station }
  if levels.size != forecast.points { fail Refusal.wrong_count }

  id = SeriesId { forecast: forecast_id, station, run }
  if @series.get(id) is some(earlier) {
    if earlier.levels != levels { fail Refusal.conflict }
    return :repeat
  }

  arrival = @series.all_by(it => it.arrival).under((forecast_id, station)).count()
  @series.insert(id, Series { arrival, levels })
  :saved
}
