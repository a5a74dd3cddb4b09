// Compares subscriptions, and the State that they read, with the slow model.
import ./forecast { Forecast, Station }
import ./model { Ask, Counts, Kind, Model, Report, Shape, Step, Tide }
import ./period { Periods }
import ./protocol
import ./tally { Odds }
import ./threshold { Threshold }

type EventCount = Int where 0 <= it <= 200

const origin = Moment.epoch() + 6h  // The model counts its seconds from this.

fn question_of(ask: Ask) -> Question {
  Question {
    station: ask.station,
    threshold: Threshold { height: ask.height, minutes: ask.minutes },
    odds: Odds { numerator: ask.fifths, denominator: 5 },
    periods: ask.tides.map(it => Periods {
      start: origin + 1s * it.start,
      length: it.minutes,
      count: it.count,
    }),
  }
}

fn State.announce_shape(edit self, number: Int, shape: Shape) {
  receipt = @announce(Forecast {
    name: "f{number}",
    runs: shape.runs,
    start: origin + 1s * shape.start,
    step: shape.step,
    points: shape.points,
    stations: shape.stations.map(it => Station(it)),
  })

  expect receipt is :saved
}

fn State.reply_to(edit self, line: Str) -> Text {
  receipt = {
    match protocol.parse_publication(line) {
      :forecast(announced) => @announce(announced)
      :levels(name, run, station, levels) => @add_series(name, run, station, levels)
      :failed(name, run) => @fail_run(name, run)
    }
  } catch refusal {
    return "ERR {refusal.name}"
  }

  "OK {receipt.name}"
}

fn report_of(kind: Kind, tally: Tally) -> Report {
  counts = Counts {
    exceeding: tally.runs_that_are(:exceeding),
    not_exceeding: tally.runs_that_are(:not_exceeding),
    pending: tally.runs_that_are(:pending),
    needed: tally.needed(),
  }

  tide = tally.period.map(it => Tide {
    start: (it.start - origin).seconds(),
    end: (it.end - origin).seconds(),
  })

  Report { forecast: Int(tally.forecast), kind, counts, tide }
}

fn Subscription.look(edit self, state: State) -> List<Report> {
  was_behind = @is_behind(state)
  earlier = copy self
  answers = @catch_up(state)
  expect was_behind == (self != earlier)
  expect was_behind or answers.is_empty()
  expect not @is_behind(state)

  reports = answers.map(answer => match answer {
    :verdict(:yes, tally) => report_of(:yes, tally)
    :verdict(:no, tally) => report_of(:no, tally)
    :partial(tally) => report_of(:partial, tally)
    :expired(tally) => report_of(:expired, tally)
    :uncovered(id) => Report { forecast: Int(id), kind: :uncovered, counts: none }
    :outside(id) => Report { forecast: Int(id), kind: :outside, counts: none }
  })

  reports + @undecided.map(tally => report_of(:pending, tally))
}

// `is_late` says that the subscriber came after the forecast was announced.
data Situation { kind: Kind, is_late: Bool, has_periods: Bool, has_runs: Bool, has_lost_runs: Bool }

// Takes each step in both, and returns the situations that came up.
fn compare_with_model(steps: [Step]) -> Set<Situation> {
  var state = State.new(), subscriptions = List<Subscription>(), slow = Model()
  var forecasts_at_start = List<Int>(), situations = Set<Situation>()
  for step in steps {
    match step {
      :announce(shape) => {
        state.announce_shape(slow.forecasts.size, shape)
        slow.announce(shape)
      }
      :deliver(sent) => expect state.reply_to(sent.line()) == slow.deliver(sent)
      :fail_run(sent) => expect state.reply_to(sent.line()) == slow.fail_run(sent)
      :subscribe(ask) => {
        subscriptions.push(Subscription(question_of(ask), state))
        forecasts_at_start.push(slow.forecasts.size)
        slow.subscribe(ask)
      }
      :look(subscriber) => {
        reports = subscriptions[subscriber].look(state)
        expect reports == slow.look(subscriber)
        situations.extend(reports.map(report => Situation {
          kind: report.kind,
          is_late: report.forecast < forecasts_at_start[subscriber],
          has_periods: subscriptions[subscriber].question.periods is not none,
          has_runs: report.counts is some(counts) and counts.exceeding + counts.not_exceeding > 0,
          has_lost_runs: report.counts is some(it)
            and it.exceeding + it.not_exceeding + it.pending < slow.forecasts[report.forecast].runs,
        }))
      }
    }
  }

  situations
}

test "whenever it looks, a subscription has heard just what the model has decided" (
  seed: u64,
  events: EventCount,
) {
  _ = compare_with_model(model.story(seed, events))
}

test "the stories reach every kind of answer, early and late, with periods, failures or neither" {
  var reached = Set<Situation>()
  for seed in 0..40 {
    reached.add_all(compare_with_model(model.story(u64(seed), 100)))
  }

  for kind in Kind.all {
    for is_late in [false, true] {
      for has_periods in [false, true] {
        is_possible = has_periods or kind is not :partial | :outside
        plain = Situation { kind, is_late, has_periods, has_runs: false, has_lost_runs: false }
        expect reached.has(plain) == (is_possible and kind is not :yes)
        for has_lost_runs in [false, true] {
          expect reached.has(Situation { ..plain, has_runs: true, has_lost_runs })
            == (is_possible and kind is not :uncovered | :outside)
        }
      }
    }
  }
}

const four_runs = Shape { runs: 4, step: 10, points: 4, stations: ["delfzijl", "hoek"] }

fn any_flood_at(station: Str) -> Question {
  question_of(Ask { station, height: 300, minutes: 0, fifths: 1 })
}

test "a forecast that doesn't have the station says so, once" {
  var state = State.new()
  var subscription = Subscription(any_flood_at("hoke"), state)
  state.announce_shape(0, four_runs)
  expect subscription.catch_up(state) == [:uncovered(ForecastId(0))]
  expect subscription.catch_up(state).is_empty()
}

test "a slow subscription still gets its verdict, until the forecast's runs are removed" {
  var saved = State.new()
  var subscription = Subscription(any_flood_at("hoek"), saved)
  saved.announce_shape(0, four_runs)
  _ = saved.add_series("f0", 1, "hoek", [301, 301, 301, 301])
  newer = each(16..22)
  for number in 1..=newer { saved.announce_shape(number, four_runs) }

  answers = subscription.catch_up(saved)
  expect answers.size == newer - 15 and subscription.undecided.size == 16
  if newer < 20 {
    expect answers[0] is :verdict(:yes, tally) and tally.forecast == ForecastId(0)
  } else {
    expect answers[0] is :expired(tally) and tally.forecast == ForecastId(0)
  }
}

test "a failure wakes a subscription, and one that begins later gets the same counts" {
  var saved = State.new()
  var early = Subscription(any_flood_at("hoek"), saved)
  saved.announce_shape(0, four_runs)
  _ = saved.fail_run("f0", 2)
  for run in [1, 3] { _ = saved.add_series("f0", run, "hoek", [0, 0, 0, 0]) }
  expect early.look(saved) is [Report { kind: :pending, .. }]

  _ = saved.fail_run("f0", 4)
  var late = Subscription(any_flood_at("hoek"), saved)
  counts = Counts { exceeding: 0, not_exceeding: 2, pending: 0, needed: 1 }
  all_clear = Report { forecast: 0, kind: :no, counts }
  expect early.look(saved) == [all_clear] and late.look(saved) == [all_clear]
}
