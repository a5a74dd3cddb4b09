// What has been published, and how to read it. The parts in state/ have the commands that change
// it, the rules that every change has to follow, and the terms that claims use about it.
import server/saved_state
import server/store
import ./forecast {
  RunOutput, Forecast, ForecastId, Level, Name, RunCount, RunNumber, SeriesId, Station, WholeSeries,
  missing_mark,
}
import ./refusal { Refusal }

part state/publishing, state/rules, state/terms

// Only this many of the latest forecasts take runs and new subscriptions. An older one has expired.
pub const live_forecasts = 16

// Runs are kept a little longer, for subscriptions that haven't looked since the last one arrived.
// Then the forecast is cleared, and just its announcement stays, so that its name can never come to
// mean another forecast.
const kept_forecasts = live_forecasts + 4

data ForecastIndexes { name: store.Index<Name> }

ForecastIndexes is store.Indexes<ForecastId, Forecast> {
  fn add_keys(edit self, _id: ForecastId, forecast: Forecast) { @name.add_unique(forecast.name) }
}

// `arrival` counts the series that came before this one, in its forecast and at its station.
//
// When a run fails, each station that's still waiting for it gets a failed series. So a failure has
// its place among the arrivals, and subscriptions follow both in the same way.
//
// `levels` is how its RunOutput is saved, so leave it to the two functions below. A variant in its
// place would be a new saved form, and earlier versions would refuse the data folder.
pub data Series { arrival: Size, levels: List<Level>? }

fn Series.new(arrival: Size, output: RunOutput) -> Series {
  match output {
    :levels(levels) => Series { arrival, levels }
    :failed => Series { arrival, levels: none }
  }
}

pub fn Series.output(self) -> RunOutput {
  match @levels {
    some(levels) => :levels(levels)
    none => :failed
  }
}

// The store's reader leaves up to half of a list's memory unused. So a series is read by way of
// this record, which is saved in the same way, and then gives that memory back.
pub data SavedSeries { arrival: Size, levels: List<Level>? }

pub Series is StandIn {
  is_lossless = true

  fn stand_in(self) -> SavedSeries { SavedSeries { arrival: @arrival, levels: @levels } }

  fn from_stand_in(take saved: SavedSeries) -> Series? {
    if edit saved.levels is some(levels) { levels.shrink_to_fit() }
    Series { arrival: saved.arrival, levels: saved.levels }
  }
}

data SeriesIndexes { arrival: store.Index<(ForecastId, Station, Size)> }

SeriesIndexes is store.Indexes<SeriesId, Series> {
  fn add_keys(edit self, id: SeriesId, series: Series) {
    @arrival.add_unique((id.forecast, id.station, series.arrival))
  }
}

pub type State {
  forecasts: store.Table<ForecastId, Forecast, store.InMemory, ForecastIndexes> = store.Table(),
  series: store.Table<SeriesId, Series, store.InMemory, SeriesIndexes> = store.Table(),
  failures: store.Table<ForecastId, List<RunNumber>> = store.Table(),
}

pub State is store.Tables

pub const database = saved_state.Database<State>.new()

pub fn State.new() -> State {
  claim result.is_valid()

  State {}
}

// ## Reading

pub fn State.has_forecast(self, id: ForecastId) -> Bool { @forecasts.has(id) }

pub fn State.forecast(self, id: ForecastId) -> Forecast {
  @forecasts.get(id) else panic("a forecast is never removed")
}

// Returns the number of the oldest forecast that hasn't expired.
pub fn State.first_live(self) -> Size { max(@forecasts.size() - live_forecasts, 0) }

pub fn State.has_expired(self, id: ForecastId) -> Bool { Int(id) < @first_live() }

// Returns the number of the oldest forecast that still has its runs.
pub fn State.first_kept(self) -> Size { max(@forecasts.size() - kept_forecasts, 0) }

pub fn State.is_cleared(self, id: ForecastId) -> Bool { Int(id) < @first_kept() }

fn State.failed_runs(self, id: ForecastId) -> List<RunNumber> { @failures.get(id) else [] }

pub fn State.has_failed(self, id: ForecastId, run: RunNumber) -> Bool { @failed_runs(id).has(run) }

pub fn State.has_arrived(self, forecast: ForecastId, station: Station, arrival: Size) -> Bool {
  claim result == @has_arrival(forecast, station, arrival)

  @series.count_by(it => it.arrival, (forecast, station, arrival)) > 0
}

// Returns the series that came after `arrival` others, if there's one yet.
pub fn State.arrival(
  self,
  forecast: ForecastId,
  station: Station,
  arrival: Size,
) -> (SeriesId, Series)? {
  claim (result is not none) == @has_arrival(forecast, station, arrival)
  claim if result is some((id, series)) {
    id.forecast == forecast
      and id.station == station
      and series.arrival == arrival
      and @saved_series(id) == series
  }

  @series.find(it => it.arrival, (forecast, station, arrival))
}
