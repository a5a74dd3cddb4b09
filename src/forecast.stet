// What a forecast is. Each range is part of a type, so it's checked once, where the value is read
// from a client or from the disk. The ranges are well beyond any real forecast.

pub const max_level = 2_000
pub const max_runs = 500
pub const max_points = 5_000
const max_stations = 1_000
const max_series = 20_000                                 // runs × stations
const max_readings = 20_000_000                           // runs × stations × points
const latest_start = Moment.from_seconds(32_503_680_000)  // the year 3000

// What the forecasting unit sends in place of a reading that it doesn't have.
pub const missing_mark = -999

pub type Name = Text where is_name(it)
pub type Station = Text where is_name(it)
pub type Level = i16 where -max_level <= it <= max_level  // in centimeters above the datum
pub type RunNumber = Int where 1 <= it <= max_runs
pub type RunCount = Int where 1 <= it <= max_runs
pub type PointCount = Int where 1 <= it <= max_points
pub type StepMinutes = Int where 1 <= it <= 24 * 60

pub type StartTime = Moment
  where Moment.epoch() <= it < latest_start and it.micros() % 1_000_000 == 0

// Only these can be published. What's saved is a plain List<Level>, since a data folder from an
// earlier version may have the mark, and has to open.
pub type WholeSeries = List<Level> where not it.has(missing_mark)

// The broker numbers forecasts from 0, in the order in which they're announced.
pub type ForecastId = distinct Int

// Every run has `points` readings at each station. The first is at `start`.
pub data Forecast {
  name: Name,
  runs: RunCount,
  start: StartTime,
  step: StepMinutes,
  points: PointCount,
  stations: List<Station>,
} where 1 <= stations.size <= max_stations

// The time of the last reading.
pub fn Forecast.end(self) -> Moment { @start + 1m * @step * (@points - 1) }

// A series is one run's levels at one station.
pub data SeriesId { forecast: ForecastId, station: Station, run: RunNumber }
pub SeriesId is Ordered

// What one station gets from a run: its levels, or word that it failed before sending them.
pub type RunOutput = levels([Level]) | failed

pub spec fn Forecast.has_place_for(self, id: SeriesId, output: RunOutput) -> Bool {
  id.run <= @runs and @stations.has(id.station) and output.has_size_or_failed(@points)
}

pub spec fn RunOutput.has_size_or_failed(self, points: Int) -> Bool {
  if self is :levels(levels) { levels.size == points }
}

fn is_name(text: Str) -> Bool {
  1 <= text.size <= 48
    and text.bytes.all(c => c is 'a'..='z' | 'A'..='Z' | '0'..='9' | '-' | '_' | '.' | ':')
}

pub fn fits_in_broker(runs: RunCount, points: PointCount, stations: Size) -> Bool {
  stations <= max_stations
    and runs * stations <= max_series
    and runs * stations * points <= max_readings
}
