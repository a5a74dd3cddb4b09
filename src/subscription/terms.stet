// The terms that a subscription's claims use.
part of subscription

spec fn Answer.forecast(self) -> ForecastId {
  match self {
    :verdict(_, tally) | :partial(tally) | :expired(tally) => tally.forecast
    :uncovered(id) | :outside(id) => id
  }
}

spec fn Answer.period(self) -> Period? {
  match self {
    :verdict(_, tally) | :partial(tally) | :expired(tally) => tally.period
    :uncovered(_) | :outside(_) => none
  }
}

spec fn answers_about(answers: [Answer], id: ForecastId, period: Period?) -> Int {
  answers.count(answer => answer.forecast() == id and answer.period() == period)
}

spec fn tallies_about(tallies: [Tally], id: ForecastId, period: Period?) -> Int {
  tallies.count(tally => tally.forecast == id and tally.period == period)
}

// The tally has counted the first runs to arrive in its own forecast and at its own station, each
// by its saved levels, or has left them out if they failed. It has settled nothing else.
spec fn has_first_runs(tally: Tally, state: State) -> Bool {
  state.saved_forecast(tally.forecast) is some(announced)
    and tally.has_shape_of(announced)
    and announced.stations.has(tally.question.station)
    and every arrival in 0..tally.settled() {
      state.has_arrival(tally.forecast, tally.question.station, arrival)
    }
    and every id: SeriesId {
      if tally.is_about(id) {
        if state.saved_series(id) is some(series) and series.arrival < tally.settled() {
          tally.outcome_of(id.run) == tally.outcome_for(series.output())
        } else {
          tally.outcome_of(id.run) is :pending
        }
      }
    }
}

// Whether counting can go on from this tally. A cleared forecast has no runs to compare it with.
spec fn can_resume(tally: Tally, question: Question, state: State) -> Bool {
  tally.question == question
    and (has_first_runs(tally, state)
      or (state.is_cleared(tally.forecast) and tally.verdict() is none))
}

// The tally is `earlier` with perhaps more runs counted.
spec fn carries_on(tally: Tally, earlier: Tally, state: State) -> Bool {
  tally.question == earlier.question
    and tally.forecast == earlier.forecast
    and tally.period == earlier.period
    and if state.is_valid() and can_resume(earlier, earlier.question, state) {
      can_resume(tally, tally.question, state)
    }
}

spec fn wants_a_saved_run(tally: Tally, state: State) -> Bool {
  tally.verdict() is none
    and state.has_arrival(tally.forecast, tally.question.station, tally.settled())
}

pub spec fn Answer.is_right(self, question: Question, state: State) -> Bool {
  match self {
    :verdict(verdict, tally) => tally.question == question
      and has_first_runs(tally, state)
      and tally.verdict() == verdict
      and (verdict is :yes or not tally.is_partial())
    :partial(tally) => tally.question == question
      and has_first_runs(tally, state)
      and tally.verdict() == :no
      and tally.is_partial()
    :outside(id) => state.saved_forecast(id) is some(announced)
      and announced.stations.has(question.station)
      and question.periods is some(periods)
      and periods.are_outside(Timeline.of_forecast(announced))
    :uncovered(id) =>
      state.saved_forecast(id) is some(announced) and not announced.stations.has(question.station)
    :expired(tally) => tally.question == question
      and state.has_expired(tally.forecast)
      and tally.verdict() is none
      and (state.is_cleared(tally.forecast)
        or (has_first_runs(tally, state) and has_all_runs(tally, state)))
  }
}

// What it has counted so far is part of this State.
pub spec fn Subscription.follows(self, state: State) -> Bool {
  state.is_valid()
    and every tally in @undecided {
      // It can't expire without an announcement that the subscription hasn't seen.
      can_resume(tally, @question, state)
        and Int(tally.forecast) >= max(@next_forecast - live_forecasts, 0)
    }
    and @next_forecast <= state.first_live() + live_forecasts
}

// The tally has counted every run that's saved.
spec fn has_all_runs(tally: Tally, state: State) -> Bool {
  every id: SeriesId {
    if tally.is_about(id) and state.saved_series(id) is some(series) {
      tally.outcome_of(id.run) == tally.outcome_for(series.output())
    }
  }
}

spec fn is_waiting(tally: Tally, state: State) -> Bool {
  not state.has_expired(tally.forecast) and has_all_runs(tally, state)
}

// No answer is due: it has seen every forecast, and all the saved runs of the undecided ones.
pub spec fn Subscription.is_up_to_date(self, state: State) -> Bool {
  every id: ForecastId { state.saved_forecast(id) is none or Int(id) < @next_forecast }
    and every tally in @undecided { is_waiting(tally, state) }
}

// Whether a forecast gets an answer for this period, or with none, as a whole. One that hasn't been
// announced may still get any.
pub spec fn is_called_for(
  question: Question,
  state: State,
  id: ForecastId,
  period: Period?,
) -> Bool {
  announced = state.saved_forecast(id) else return true
  periods = question.periods else return period is none
  if not announced.stations.has(question.station) { return period is none }
  timeline = Timeline.of_forecast(announced)
  match period {
    some(it) => periods.has(it) and timeline.reaches(it)
    none => periods.are_outside(timeline)
  }
}

// How many answers about this forecast and period are still to come.
pub spec fn Subscription.owes(self, state: State, id: ForecastId, period: Period?) -> Int {
  tallies_about(@undecided, id, period)
    + Int(Int(id) >= @next_forecast and is_called_for(@question, state, id, period))
}
