// Why a subscription can keep its place by arrival numbers.
part of subscription

// A subscription goes on following the State, however many changes it misses.
pub proof fn follows_later_states(subscription: Subscription, earlier: State, later: State) {
  require subscription.follows(earlier), later.is_valid(), later.continues(earlier)

  claim subscription.follows(later)

  prove every tally in subscription.undecided {
    can_resume(tally, subscription.question, later)
  } by {
    if not later.is_cleared(tally.forecast) { first_runs_stay_first(tally, earlier, later) }
  }
}

proof fn first_runs_stay_first(tally: Tally, earlier: State, later: State) {
  require has_first_runs(tally, earlier), later.is_valid(), later.continues(earlier)
  require not later.is_cleared(tally.forecast)

  claim has_first_runs(tally, later)

  prove every id: SeriesId {
    if tally.is_about(id)
        and later.saved_series(id) is some(series)
        and series.arrival < tally.settled() {
      earlier.has_arrival(id.forecast, id.station, series.arrival)
        and earlier.saved_series(id) is not none
    }
  }
}

// With no gap in the arrival numbers, it's enough to look for the next one.
proof fn next_run_tells_all(tally: Tally, state: State) {
  require state.is_valid(), has_first_runs(tally, state)

  claim has_all_runs(tally, state)
    == not state.has_arrival(tally.forecast, tally.question.station, tally.settled())

  prove every id: SeriesId {
    if tally.is_about(id)
        and state.saved_series(id) is some(series)
        and series.arrival >= tally.settled() {
      state.has_arrival(id.forecast, id.station, tally.settled())
    }
  } by {
    arrived_in_order(
      state,
      id.forecast,
      id.station,
      tally.settled(),
      state.saved_series(id)?.arrival else 0,
    )
  }
}
