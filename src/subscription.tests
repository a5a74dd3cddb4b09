// Compares a subscription with a slow model, which tries every way that a forecast could finish.
import ./forecast { Forecast, Level }
import ./tally { Odds }
import ./threshold { Threshold }

const runs = 4
const points = 4
const step = 10
const stations: List<Text> = ["delfzijl", "hoek"]

type Pick = Int where 0 <= it <= 1
type Run = Int where 1 <= it <= runs
type NearHeight = i16 where 299 <= it <= 302
type Fives = Int where 0 <= it <= 8
type Fifths = Int where 1 <= it <= 5

// The subscriber looks after this series if `then_looks` is set.
data Delivery {
  forecast: Pick,
  station: Pick,
  run: Run,
  levels: [NearHeight; points],
  then_looks: Bool,
}

data Heard { forecast: Int, is_yes: Bool, exceeding: Int, not_exceeding: Int }

fn model_exceeds(levels: [NearHeight], minutes: Int) -> Bool {
  for first in 0..levels.size {
    for last in first..levels.size {
      if (last - first) * step >= minutes and levels[first..last + 1].all(it => it > 300) {
        return true
      }
    }
  }

  false
}

// Returns the verdicts that the forecast could still end with.
fn model_endings(known: Map<Int, Bool>, minutes: Int, fifths: Int) -> Set<Bool> {
  var endings = Set<Bool>()
  for flooding in 0..=runs - known.size {
    added = if model_exceeds([302; points], minutes) { flooding } else { 0 }
    endings.add((known.count((_, exceeds) => exceeds) + added) * 5 >= fifths * runs)
  }

  endings
}

fn model_verdict(deliveries: [Delivery], number: Int, minutes: Int, fifths: Int) -> Heard? {
  var known = Map<Int, Bool>()
  for it in deliveries {
    if model_endings(known, minutes, fifths).size == 1 { break }
    if it.forecast == number and stations[it.station] == "hoek" and not known.has(it.run) {
      known[it.run] = model_exceeds(it.levels, minutes)
    }
  }

  [is_yes] = model_endings(known, minutes, fifths).keys() else return none
  exceeding = known.count((_, exceeds) => exceeds)
  Heard { forecast: number, is_yes, exceeding, not_exceeding: known.size - exceeding }
}

fn question_at(station: forecast.Station, minutes: threshold.Minutes, fifths: Fifths) -> Question {
  Question {
    station,
    threshold: Threshold { height: 300, minutes },
    odds: Odds { numerator: fifths, denominator: 5 },
  }
}

fn State.announce_number(edit self, number: Int) {
  listed = stations.map(it => forecast.Station(it))
  _ = @announce(Forecast {
    name: "f{number}",
    runs,
    start: Moment.epoch(),
    step,
    points,
    stations: listed,
  })
}

fn Subscription.listen(edit self, state: State, edit heard: List<Heard>) {
  was_behind = @is_behind(state)
  answers = @catch_up(state)
  expect was_behind or answers.is_empty()
  expect not @is_behind(state)
  for answer in answers {
    :verdict(verdict, tally) = answer else panic("every forecast here has the station")
    heard.push(Heard {
      forecast: Int(tally.forecast),
      is_yes: verdict is :yes,
      exceeding: tally.runs_that_are(:exceeding),
      not_exceeding: tally.runs_that_are(:not_exceeding),
    })
  }

  heard.sort_by(it => it.forecast)
}

test "whenever it looks, a subscription has heard just what the model has decided" (
  deliveries: [Delivery; 24],
  fives: Fives,
  fifths: Fifths,
) {
  var state = State.new(), heard = List<Heard>()
  minutes = fives * 5
  var subscription = Subscription(question_at("hoek", minutes, fifths), state)
  for number in 0..2 { state.announce_number(number) }
  for at, it in deliveries {
    levels = it.levels.map(level => Level(level))
    _ = state.add_series("f{it.forecast}", it.run, stations[it.station], levels) catch refusal {
      expect refusal is :conflict
      :repeat
    }

    if it.then_looks or at == deliveries.size - 1 {
      subscription.listen(state, edit heard)
      expect heard
        == [0, 1].filter_map(number => model_verdict(deliveries[..at + 1], number, minutes, fifths))
    }
  }
}

test "a forecast that doesn't have the station says so, once" {
  var state = State.new()
  var subscription = Subscription(question_at("hoke", 0, 1), state)
  state.announce_number(0)
  expect subscription.catch_up(state) == [:uncovered(ForecastId(0))]
  expect subscription.catch_up(state).is_empty()
}

test "a subscription that's too slow to see a forecast's runs is told that it expired" {
  var saved = State.new()
  var subscription = Subscription(question_at("hoek", 0, 1), saved)
  saved.announce_number(0)
  _ = saved.add_series("f0", 1, "hoek", [301, 301, 301, 301])
  for number in 1..=16 { saved.announce_number(number) }

  expect subscription.catch_up(saved) is [:expired(tally)] and tally.forecast == ForecastId(0)
  expect subscription.undecided.size == 16
}
