// Follows the published forecasts for one question.
//
// A subscription reads the runs from the saved State, in the order in which they arrived, and stops
// at the one that decides. So its verdicts and counts don't depend on when it began or how often it
// looks, and nothing has to be queued for a slow or absent subscriber.
import ./forecast { RunOutput, Forecast, ForecastId, RunNumber, SeriesId, Station, max_level }
import ./period { Period, Timeline }
import ./state { State, arrived_in_order, live_forecasts }
import ./tally { Question, Tally, Verdict }
import ./threshold { Scan }

part subscription/endings, subscription/following, subscription/terms

// A subscription gets exactly one of these for each of its periods that a forecast reaches, or else
// one for the forecast as a whole.
pub type Answer =
  | verdict(Verdict, Tally)
  | partial(Tally)         // It would be a no, but the forecast doesn't span the period.
  | uncovered(ForecastId)  // The forecast doesn't have the station.
  | outside(ForecastId)    // The forecast reaches none of the periods.
  | expired(Tally)         // The forecast expired before the subscription had seen enough runs.

pub type Subscription {
  pub readonly question: Frozen<Question>,
  pub readonly undecided: List<Tally> = [],
  next_forecast: Size,  // the first that it hasn't seen
}
  claim every tally in @undecided { tally.verdict() is none }

pub fn Subscription.new(question: Question, state: State) -> Subscription {
  claim result.question == question
  claim if state.is_valid() { result.follows(state) }

  // It owes each answer that's called for in a live forecast or a later one, once.
  claim every id: ForecastId {
    every period: Period? {
      result.owes(state, id, period)
        == Int(not state.has_expired(id) and is_called_for(question, state, id, period))
    }
  }

  Subscription { question: Frozen.of(question), next_forecast: state.first_live() }
}

// Whether `catch_up` has anything to do. A forecast only expires when another is announced.
pub fn Subscription.is_behind(self, state: State) -> Bool {
  // **Woken when due,** and only when there's something new.
  claim if @follows(state) { result == not @is_up_to_date(state) } by {
    prove every tally in @undecided {
      if not state.has_expired(tally.forecast) {
        has_all_runs(tally, state)
          == not state.has_arrival(tally.forecast, @question.station, tally.settled())
      }
    } by {
      next_run_tells_all(tally, state)
    }
  }

  state.has_forecast(ForecastId(@next_forecast))
    or @undecided.any(
      tally => state.has_arrived(tally.forecast, @question.station, tally.settled())
    )
}

// Takes in whatever has been published since the last call, and returns the new answers.
pub fn Subscription.catch_up(edit self, state: State) -> List<Answer> {
  // **Answered once.** An answer that's owed is given or is still owed, and no other is given.
  claim every id: ForecastId {
    every period: Period? {
      answers_about(result, id, period) + @owes(state, id, period)
        == (old self).owes(state, id, period)
    }
  }

  // **Rightly counted.** Each answer is true of what's saved.
  spec was_following = (old self).follows(state)
  claim @question == old @question
  claim if was_following {
    @follows(state) and every answer in result { answer.is_right(@question, state) }
  }

  // **Never late.** Every answer that's due is given.
  claim if was_following { @is_up_to_date(state) }

  var answers = List<Answer>()
  waiting = replace(edit @undecided, [])
  @count_and_answer(state, waiting, edit answers)
  while state.has_forecast(ForecastId(@next_forecast)) {
    invariant if was_following {
      every it in @undecided { is_waiting(it, state) }
    }

    invariant if was_following {
      @follows(state) and every answer in answers { answer.is_right(@question, state) }
    }

    invariant every id: ForecastId {
      every period: Period? {
        answers_about(answers, id, period) + @owes(state, id, period)
          == (old self).owes(state, id, period)
      }
    }

    id = ForecastId(@next_forecast)
    @next_forecast += 1
    announced = state.forecast(id)
    periods = @question.periods_in(announced)
    if not announced.stations.has(@question.station) {
      answers.push(:uncovered(id))
    } else if periods.is_empty() {
      answers.push(:outside(id))
    } else {
      @count_and_answer(state, new_tallies(@question, id, announced, periods), edit answers)
    }
  }

  answers
}

// Returns an empty tally for each of the periods.
fn new_tallies(
  question: Frozen<Question>,
  id: ForecastId,
  announced: Forecast,
  periods: [Period?],
) -> List<Tally> {
  proved require every period in periods {
    if period is some(it) { Timeline.of_forecast(announced).reaches(it) }
  }

  claim every tally in result {
    tally.question == question
      and tally.forecast == id
      and tally.has_shape_of(announced)
      and tally.settled() == 0
      and every run: Int { tally.outcome_of(run) is :pending }
  }

  claim every other: ForecastId {
    every period: Period? {
      tallies_about(result, other, period)
        == if other == id { periods.count(it => it == period) } else { 0 }
    }
  }

  periods.map(period => Tally(question, id, announced, period))
}

// Counts runs until they decide or run out. Each tally then goes in `answers` or in `undecided`,
// and they keep their order.
fn Subscription.count_and_answer(
  edit self,
  state: State,
  take tallies: List<Tally>,
  edit answers: List<Answer>,
) {
  claim @question == old @question and @next_forecast == old @next_forecast
  claim every id: ForecastId {
    every period: Period? {
      answers_about(answers, id, period) + tallies_about(@undecided, id, period)
        == answers_about(old answers, id, period)
          + tallies_about(old @undecided, id, period)
          + tallies_about(old tallies, id, period)
    }
  }

  spec can_count = (old self).follows(state)
    and every it in old tallies { can_resume(it, old @question, state) }
  claim if can_count { @follows(state) }
  claim if can_count and every it in old @undecided { is_waiting(it, state) } {
    every it in @undecided { is_waiting(it, state) }
  }

  claim if can_count and every answer in old answers { answer.is_right(@question, state) } {
    every answer in answers { answer.is_right(@question, state) }
  }

  count_new_runs(edit tallies, state)
  prove every tally in tallies {
    if can_count {
      can_resume(tally, @question, state)
        and (state.is_cleared(tally.forecast)
          or tally.verdict() is not none
          or has_all_runs(tally, state))
    }
  } by {
    if not state.is_cleared(tally.forecast) { next_run_tells_all(tally, state) }
  }

  spec counted = tallies
  prove every id: ForecastId {
    every period: Period? {
      tallies_about(counted, id, period) == tallies_about(old tallies, id, period)
    }
  }

  for done, tally in take tallies {
    invariant every id: ForecastId {
      every period: Period? {
        answers_about(answers, id, period) + tallies_about(@undecided, id, period)
          == answers_about(old answers, id, period)
            + tallies_about(old @undecided, id, period)
            + tallies_about(counted[..done], id, period)
      }
    }

    invariant if can_count and every it in old @undecided { is_waiting(it, state) } {
      every it in @undecided { is_waiting(it, state) }
    }

    if tally.verdict() is some(verdict) {
      is_partial = verdict is :no and tally.is_partial()
      answers.push(if is_partial { :partial(tally) } else { :verdict(verdict, tally) })
    } else if state.has_expired(tally.forecast) {
      answers.push(:expired(tally))
    } else {
      @undecided.push(tally)
    }
  }
}

// One forecast's tallies have to be next to each other, earliest period first. They take each run
// together, so that it's only read once. That order isn't proved, and a Scan can't go back. So if
// it's broken, the `require` in threshold.stet's `Scan.finds_stretch_from` panics, which ends the
// connection in place of a wrong count.
fn count_new_runs(edit tallies: [Tally], state: State) {
  claim every at, tally in tallies { carries_on(tally, (old tallies)[at], state) }
  claim every tally in tallies { not wants_a_saved_run(tally, state) }

  for at in 0..tallies.size {
    while tallies[at].verdict() is none {
      // The earlier tallies are done, and are left alone.
      invariant every i in 0..at { not wants_a_saved_run(tallies[i], state) }

      first = tallies[at]
      (id, series) =
        state.arrival(first.forecast, first.question.station, first.settled()) else break
      var run: OfferedRun = match series.output() {
        :levels(levels) => :scan(Scan(first.question.threshold, levels, first.timeline))
        :failed => :failed
      }

      for next in at..tallies.size {
        if not tallies[next].is_about(id) { break }
        offer_run(edit tallies[next], state, id, series.arrival, edit run)
      }
    }
  }
}

type OfferedRun = scan(Scan) | failed

// Counts a run or leaves it out, if the tally is undecided and it's the next one to have arrived.
fn offer_run(edit tally: Tally, state: State, id: SeriesId, arrival: Size, edit run: OfferedRun) {
  proved require tally.is_about(id)
  proved require state.saved_series(id) is some(saved)
    and saved.arrival == arrival
    and match saved.output() {
      :levels(levels) => run is :scan(scan) and scan.levels == levels
      :failed => run is :failed
    }

  claim carries_on(tally, old tally, state)
  claim match old run {
    :scan(earlier) => run is :scan(scan) and scan.has_inputs_of(earlier)
    :failed => run is :failed
  }

  if tally.settled() != arrival or tally.verdict() is not none { return }

  // The series fits, so `count` won't refuse it, and it's a new run, so the tally moves on.
  prove if state.is_valid() and can_resume(tally, tally.question, state) {
    state.saved_forecast(tally.forecast) is some(announced)
      and tally.has_shape_of(announced)
      and state.saved_series(id) is some(series)
      and announced.has_place_for(id, series.output())
      and tally.outcome_of(id.run) is :pending
  }

  match edit run {
    :scan(scan) => tally.count(id, edit scan)
    :failed => tally.leave_out(id)
  }
}
