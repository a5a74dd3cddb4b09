// Parses the lines that clients send. README.md describes them.
import time
import ./forecast {
  Forecast, Level, Name, PointCount, RunCount, RunNumber, StartTime, Station, StepMinutes,
  WholeSeries, missing_mark,
}
import ./period { PeriodCount, PeriodMinutes, Periods }
import ./refusal { Refusal }
import ./tally { Odds, Question }
import ./threshold { Height, Minutes, Threshold }

type Percent = Decimal(4)

pub type Request = subscribe(name: Name, question: Question) | unsubscribe(name: Name) | status

pub type Publication =
  | forecast(Forecast)
  | levels(forecast: Name, run: RunNumber, station: Station, levels: WholeSeries)
  | failed(forecast: Name, run: RunNumber)

// Returns the token from a publisher's first line, or none if that isn't an AUTH.
pub fn parse_token(line: [u8]) -> Str? {
  ["AUTH", token] = (try line.utf8()).words().list() else return none
  token
}

pub fn parse_publication(line: [u8]) -> Publication {
  words = words_of(line)
  match words {
    ["FORECAST", name, runs, start, step, points, _, ..] =>
      :forecast(parse_forecast(name, runs, start, step, points, words[6..]))
    ["LEVELS", name, run, station, _, ..] => :levels(
      parse_name(name),
      parse_run(run) else fail Refusal.bad_run,
      parse_station(station),
      parse_series(words[4..]),
    )
    ["FAILED", name, run] => :failed(parse_name(name), parse_run(run) else fail Refusal.bad_run)
    ["FORECAST" | "LEVELS" | "FAILED", ..] => fail Refusal.bad_arguments
    else => fail Refusal.unknown_command
  }
}

pub fn parse_request(line: [u8]) -> Request {
  match words_of(line) {
    ["SUBSCRIBE", name, station, height, minutes, odds] =>
      :subscribe(parse_name(name), parse_question(station, height, minutes, odds))
    ["SUBSCRIBE", name, station, height, minutes, odds, "PERIODS", start, length, count] =>
      :subscribe(parse_name(name), Question {
        ..parse_question(station, height, minutes, odds),
        periods: parse_periods(start, length, count) else fail Refusal.bad_period,
      })
    ["UNSUBSCRIBE", name] => :unsubscribe(parse_name(name))
    ["STATUS"] => :status
    ["SUBSCRIBE" | "UNSUBSCRIBE" | "STATUS", ..] => fail Refusal.bad_arguments
    else => fail Refusal.unknown_command
  }
}

fn words_of(line: [u8]) -> List<Str> {
  (line.utf8() else fail Refusal.unknown_command).words().list()
}

fn parse_question(station: Str, height: Str, minutes: Str, odds: Str) -> Question {
  Question {
    station: parse_station(station),
    threshold: Threshold {
      height: parse_height(height) else fail Refusal.bad_height,
      minutes: parse_minutes(minutes) else fail Refusal.bad_duration,
    },
    odds: parse_odds(odds) else fail Refusal.bad_odds,
  }
}

fn parse_periods(start: Str, length: Str, count: Str) -> Periods? {
  Periods {
    start: try parse_start(start),
    length: try PeriodMinutes.of(try length.parse_digits(10)),
    count: try PeriodCount.of(try count.parse_digits(10)),
  }
}

fn parse_forecast(
  name_word: Str,
  runs_word: Str,
  start_word: Str,
  step_word: Str,
  points_word: Str,
  station_words: [Str],
) -> Forecast {
  name = parse_name(name_word)
  runs = parse_runs(runs_word) else fail Refusal.bad_runs
  start = parse_start(start_word) else fail Refusal.bad_start
  step = parse_step(step_word) else fail Refusal.bad_step
  points = parse_points(points_word) else fail Refusal.bad_points
  if not forecast.fits_in_broker(runs, points, station_words.size) { fail Refusal.too_large }

  // They're sorted so that a forecast is the same in whatever order it lists them.
  stations = station_words.map(word => parse_station(word)).sorted()
  if Set.of(stations).size < stations.size { fail Refusal.bad_station }
  Forecast { name, runs, start, step, points, stations }
}

spec fn is_real_level(word: Str) -> Bool {
  word.to_int() is some(number) and -2_000 <= number <= 2_000 and number != -999
}

fn parse_series(words: [Str]) -> WholeSeries {
  // A missing reading is never accepted, left out or filled in, and a real one is never refused.
  claim succeeds == every word in words { is_real_level(word) }
  claim if succeeds {
    result.size == words.size and every at, level in result { words[at].to_int() == Int(level) }
  }

  // The first reading that's bad or missing decides the refusal.
  words.map(word => {
    level = parse_level(word) else fail Refusal.bad_level
    if level == missing_mark { fail Refusal.missing_level }
    level
  })
}

fn parse_name(word: Str) -> Name { Name.of(word) else fail Refusal.bad_name }
fn parse_station(word: Str) -> Station { Station.of(word) else fail Refusal.bad_station }

fn parse_level(word: Str) -> Level? { Level.of(try i16.of(try word.to_int())) }
fn parse_run(word: Str) -> RunNumber? { RunNumber.of(try word.parse_digits(10)) }
fn parse_runs(word: Str) -> RunCount? { RunCount.of(try word.parse_digits(10)) }
fn parse_start(word: Str) -> StartTime? { StartTime.of(try time.parse(word)) }
fn parse_step(word: Str) -> StepMinutes? { StepMinutes.of(try word.parse_digits(10)) }
fn parse_points(word: Str) -> PointCount? { PointCount.of(try word.parse_digits(10)) }
fn parse_height(word: Str) -> Height? { Height.of(try word.to_int()) }
fn parse_minutes(word: Str) -> Minutes? { Minutes.of(try word.parse_digits(10)) }

// Reads "1/3" or "12.5%", exactly. A bare number is refused, since "1" could mean either.
fn parse_odds(word: Str) -> Odds? {
  if word.strip_suffix("%") is some(percent) {
    return Odds.ratio((try Percent.read(percent)).units, 100 * 10_000)
  }

  (numerator, denominator) = word.cut('/')
  Odds.ratio(try numerator.parse_digits(10), try (try denominator).parse_digits(10))
}
