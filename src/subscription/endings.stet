// What a subscription's claims mean for a subscriber, in terms of the saved runs and the complete
// forecast alone. `complete` has each run's RunOutput at the subscriber's station.
part of subscription

// Whether a forecast could end with these levels at a station, given the runs that are saved.
pub spec fn could_end_as(
  state: State,
  forecast: ForecastId,
  station: Station,
  complete: [RunOutput],
) -> Bool {
  state.saved_forecast(forecast) is some(announced)
    and complete.size == announced.runs
    and complete.any(run => run is not :failed)
    and every at, output in complete {
      output.has_size_or_failed(announced.points)
        and if state.saved_series(SeriesId { forecast, station, run: at + 1 }) is some(series) {
          output == series.output()
        }
    }
}

spec fn unsaved_stay_at(
  level: Int,
  state: State,
  forecast: ForecastId,
  station: Station,
  complete: [RunOutput],
) -> Bool {
  every run: RunNumber {
    if run <= complete.size and state.saved_series(SeriesId { forecast, station, run }) is none {
      complete[run - 1] is :levels(levels) and every it in levels { it == level }
    }
  }
}

spec fn ends_in_yes(
  question: Question,
  state: State,
  forecast: ForecastId,
  period: Period?,
  complete: [RunOutput],
) -> Bool {
  announced = state.saved_forecast(forecast) else return false
  timeline = Timeline { start: announced.start, step: announced.step, points: announced.points }
  exceeding = complete.count(
    run => run is :levels(levels) and question.threshold.has_stretch_in(period, levels, timeline)
  )
  remaining = complete.count(run => run is not :failed)
  exceeding * question.odds.denominator >= question.odds.numerator * remaining
}

proof fn tally_ends_as_its_forecast(tally: Tally, state: State, complete: [RunOutput]) {
  require state.saved_forecast(tally.forecast) is some(announced) and tally.has_shape_of(announced)

  claim (tally.final_verdict(complete) is :yes)
    == ends_in_yes(tally.question, state, tally.forecast, tally.period, complete)
}

// **Never wrong.** However the forecast ends, it's a yes just if enough of its remaining runs have
// a stretch. A partial answer stands for a no.
pub proof fn verdict_agrees_with_every_ending(
  question: Question,
  state: State,
  verdict: Verdict,
  tally: Tally,
  complete: [RunOutput],
) {
  require Answer.verdict(verdict, tally).is_right(question, state)
    or (verdict is :no and Answer.partial(tally).is_right(question, state))
  require could_end_as(state, tally.forecast, question.station, complete)

  claim (verdict is :yes) == ends_in_yes(question, state, tally.forecast, tally.period, complete)

  prove tally.fits(complete)

  tally_ends_as_its_forecast(tally, state, complete)
}

// **No false all-clear.** A no for a period comes from a forecast that has all of its hours, and a
// partial answer from one that doesn't.
pub proof fn only_a_spanned_period_gets_no(question: Question, state: State, tally: Tally) {
  spec lacks_hours = tally.period is some(period)
    and state.saved_forecast(tally.forecast) is some(announced)
    and (period.start < announced.start or period.end > announced.end())
  claim if Answer.verdict(:no, tally).is_right(question, state) { not lacks_hours }
  claim if Answer.partial(tally).is_right(question, state) { lacks_hours }
}

// **Never late.** If an up-to-date subscription still owes an answer about a forecast, then its
// unfinished runs could give a yes by all being as high as can be, and a no by all being as low.
pub proof fn silence_means_undecided(
  subscription: Subscription,
  state: State,
  id: ForecastId,
  period: Period?,
  complete: [RunOutput],
) {
  require subscription.follows(state), subscription.is_up_to_date(state)
  require subscription.owes(state, id, period) > 0
  require could_end_as(state, id, subscription.question.station, complete)

  spec question = subscription.question
  claim not state.has_expired(id)
  claim state.saved_forecast(id)?.stations.has(question.station) == true
  claim if unsaved_stay_at(max_level, state, id, question.station, complete) {
    ends_in_yes(question, state, id, period, complete)
  }

  claim if unsaved_stay_at(-max_level, state, id, question.station, complete) {
    not ends_in_yes(question, state, id, period, complete)
  }

  if subscription.undecided.first_where(it => it.forecast == id and it.period == period)
      is some(tally) {
    prove has_first_runs(tally, state) and has_all_runs(tally, state)
    prove tally.fits(complete) and tally.verdict() is none
    tally_ends_as_its_forecast(tally, state, complete)
    prove every level: Int {
      if unsaved_stay_at(level, state, id, question.station, complete) {
        tally.unfinished_stay_at(level, complete)
      }
    }
  }
}

// **Never lost.** EXPIRED means that the forecast's runs didn't decide. It has counted every run
// that was ever saved, unless the subscription only looked after four more forecasts had expired.
pub proof fn expiry_hides_no_verdict(
  question: Question,
  earlier: State,
  state: State,
  tally: Tally,
  run: RunNumber,
) {
  require earlier.is_valid(), state.continues(earlier)
  require Answer.expired(tally).is_right(question, state)
  require not state.has_expired(ForecastId(Int(tally.forecast) + 4))

  spec id = SeriesId { forecast: tally.forecast, station: question.station, run }
  claim tally.question == question and tally.verdict() is none
  claim if earlier.saved_series(id) is some(series) {
    tally.outcome_of(run) == tally.outcome_for(series.output())
  }
}

// **Nobody waits for a failed run,** at any station, however much is published afterward.
pub proof fn nobody_waits_for_a_failed_run(
  subscription: Subscription,
  earlier: State,
  state: State,
  id: ForecastId,
  run: RunNumber,
) {
  require earlier.has_failed(id, run), state.continues(earlier)
  require subscription.follows(state), subscription.is_up_to_date(state)

  claim every tally in subscription.undecided {
    if tally.forecast == id { tally.outcome_of(run) is not :pending }
  }

  spec series = SeriesId { forecast: id, station: subscription.question.station, run }
  prove every tally in subscription.undecided {
    if tally.forecast == id {
      tally.is_about(series) and state.saved_series(series) is not none
    }
  }
}
