// Follows the published forecasts for one question.
//
// A subscription reads the runs from the saved State, in the order in which they arrived, and stops
// at the one that decides. So its verdicts and counts don't depend on when it began or how often it
// looks, and nothing has to be queued for a slow or absent subscriber.
import ./forecast { ForecastId }
import ./state { State }
import ./tally { Question, Tally, Verdict }

// A subscription gets exactly one of these for each forecast.
pub type Answer =
  | verdict(Verdict, Tally)
  | uncovered(ForecastId)  // The forecast doesn't have the station.
  | expired(Tally)         // The forecast expired before the subscription had seen enough runs.

spec fn Answer.forecast(self) -> ForecastId {
  match self {
    :verdict(_, tally) | :expired(tally) => tally.forecast
    :uncovered(id) => id
  }
}

spec fn answers_about(answers: [Answer], id: ForecastId) -> Int {
  answers.count(answer => answer.forecast() == id)
}

pub type Subscription {
  pub readonly question: Question,
  pub readonly undecided: List<Tally> = [],
  next_forecast: Size,  // the first that it hasn't seen
}

// How many answers about this forecast are still to come.
pub spec fn Subscription.owes(self, id: ForecastId) -> Int {
  @undecided.count(tally => tally.forecast == id) + Int(Int(id) >= @next_forecast)
}

pub fn Subscription.new(question: Question, state: State) -> Subscription {
  // It owes one answer for each live forecast, and one for each later one.
  claim every id: ForecastId {
    result.owes(id) == if state.has_expired(id) { 0 } else { 1 }
  }

  Subscription { question, next_forecast: state.first_live() }
}

// Whether `catch_up` has anything to do. A forecast only expires when another is announced.
pub fn Subscription.is_behind(self, state: State) -> Bool {
  state.has_forecast(ForecastId(@next_forecast))
    or @undecided.any(
      tally => state.has_arrived(tally.forecast, @question.station, tally.counted())
    )
}

// Takes in whatever has been published since the last call, and returns the new answers.
pub fn Subscription.catch_up(edit self, state: State) -> List<Answer> {
  // **Answered once.** An answer that's owed is given or is still owed, and no other is given.
  claim every id: ForecastId { answers_about(result, id) + @owes(id) == (old self).owes(id) }

  var answers = List<Answer>()
  for done, tally in replace(edit @undecided, []) {
    invariant @next_forecast == old @next_forecast
    invariant every id: ForecastId {
      answers_about(answers, id) + @undecided.count(it => it.forecast == id)
        == (old @undecided)[..done].count(it => it.forecast == id)
    }

    @follow(state, tally, edit answers)
  }

  while state.has_forecast(ForecastId(@next_forecast)) {
    invariant every id: ForecastId {
      answers_about(answers, id) + @owes(id) == (old self).owes(id)
    }

    id = ForecastId(@next_forecast)
    @next_forecast += 1
    announced = state.forecast(id)
    if announced.stations.has(@question.station) {
      @follow(state, Tally(@question, id, announced), edit answers)
    } else {
      answers.push(:uncovered(id))
    }
  }

  answers
}

// Counts runs until they decide or run out. The tally then goes in `answers` or in `undecided`.
fn Subscription.follow(edit self, state: State, take tally: Tally, edit answers: List<Answer>) {
  claim @question == old @question and @next_forecast == old @next_forecast
  claim every id: ForecastId {
    answers_about(answers, id) + @owes(id)
      == answers_about(old answers, id) + (old self).owes(id) + Int(id == old tally.forecast)
  }

  loop {
    if tally.verdict() is some(verdict) { return answers.push(:verdict(verdict, tally)) }
    if state.has_expired(tally.forecast) { return answers.push(:expired(tally)) }
    (id, series) = state.arrival(tally.forecast, @question.station, tally.counted())
      else return @undecided.push(tally)
    tally.count(id, series.levels)
  }
}
