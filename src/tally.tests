const high: [Level] = [400, 400]
const low: [Level] = [400, 0]

// The question is about 300 cm, in a forecast that has two readings, ten minutes apart.
fn tally_of(
  runs: forecast.RunCount,
  odds: Odds,
  minutes: threshold.Minutes = 10,
  period: Period? = none,
) -> Tally {
  Tally(
    Frozen.of(Question { station: "hoek", threshold: Threshold { height: 300, minutes }, odds }),
    ForecastId(0),
    Forecast { name: "f", runs, start: Moment.epoch(), step: 10, points: 2, stations: ["hoek"] },
    period,
  )
}

fn Tally.verdict_after(edit self, run: forecast.RunNumber, levels: [Level]) -> Verdict? {
  var scan = Scan(@question.threshold, levels, @timeline)
  @count(SeriesId { forecast: ForecastId(0), station: "hoek", run }, edit scan)
  @verdict()
}

fn Tally.verdict_without(edit self, run: forecast.RunNumber) -> Verdict? {
  @leave_out(SeriesId { forecast: ForecastId(0), station: "hoek", run })
  @verdict()
}

const half = Odds { numerator: 1, denominator: 2 }

test "exactly the fraction is enough, and part of a run is rounded up" {
  expect tally_of(50, half).needed() == 25
  expect tally_of(51, half).needed() == 26
  expect tally_of(50, Odds { numerator: 1, denominator: 1_000_000 }).needed() == 1
  expect tally_of(50, Odds { numerator: 1, denominator: 1 }).needed() == 50
}

test "yes comes with the run that reaches the fraction" {
  var tally = tally_of(4, half)
  expect tally.verdict_after(4, high) is none
  expect tally.verdict_after(1, high) == :yes
}

test "no comes with the run that puts the fraction out of reach" {
  var tally = tally_of(4, half)
  expect tally.verdict_after(1, low) is none
  expect tally.verdict_after(2, low) is none
  expect tally.verdict_after(3, low) == :no
}

test "a run that's given twice counts once" {
  var tally = tally_of(4, half)
  for levels in [high, high, low] { expect tally.verdict_after(1, levels) is none }
  expect Outcome.all.map(outcome => tally.runs_that_are(outcome)) == [3, 1, 0, 0]
}

test "a forecast that's shorter than the duration needs no runs" {
  expect tally_of(4, half, minutes: 10).verdict() is none
  expect tally_of(4, half, minutes: 11).verdict() == :no
}

test "a period counts only the stretches that overlap it" {
  for (start, verdict) in [(0m, Verdict.yes), (5m, Verdict.no)] {
    period = Period { start: Moment.epoch() + start, end: Moment.epoch() + 10m }
    var tally = tally_of(1, half, 0, period)
    expect tally.verdict() is none
    expect tally.verdict_after(1, low) == verdict
  }
}

test "the fraction is of the runs that remain, however often one is left out" {
  var tally = tally_of(50, half)
  for (run, needed) in [(50, 25), (50, 25), (7, 24)] {
    expect tally.verdict_without(run) is none
    expect tally.needed() == needed
  }

  expect Outcome.all.map(outcome => tally.runs_that_are(outcome)) == [48, 0, 0, 2]
}

test "leaving a run out can decide either way" {
  for (odds, verdict) in [
    (half, Verdict.yes),
    (Odds { numerator: 2, denominator: 3 }, Verdict.no),
  ] {
    var tally = tally_of(3, odds)
    expect tally.verdict_after(1, high) is none
    expect tally.verdict_after(2, low) is none
    expect tally.verdict_without(3) == verdict
  }
}

test "a run that has been counted isn't left out" {
  var tally = tally_of(2, half)
  expect tally.verdict_after(1, high) == :yes
  expect tally.verdict_without(1) == :yes
}
