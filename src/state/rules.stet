// The rules that the store checks before it saves a change.
part of state

pub State is saved_state.Stored {
  // This runs after every change, and nothing is saved if a rule is broken.
  fn rules(before: State, after: State, edit tx: saved_state.Tx) {
    forecasts_are_fixed = after.forecasts.all_old_rows(before.forecasts, _ => false)
    tx.guard_rule("a forecast is never changed or removed", forecasts_are_fixed)

    series_are_fixed = after.series.all_changes(
      before.series,
      (id, earlier, later) => if after.is_cleared(id.forecast) {
        later is none
      } else {
        earlier is none and not after.has_expired(id.forecast)
      },
    )
    tx.guard_rule(
      "a series joins a live forecast, and stays until that's cleared",
      series_are_fixed,
    )

    series_fit = after.series.all_changes(before.series, (id, _, later) => {
      series = later else return true
      after.forecasts.get(id.forecast) is some(forecast)
        and id.run <= forecast.runs
        and forecast.stations.has(id.station)
        and match series.output() {
          :levels(levels) => levels.size == forecast.points
          :failed => after.has_failed(id.forecast, id.run)
        }
    })

    tx.guard_rule("a series fits its forecast", series_fit)

    // This is only about new series. One that an earlier version saved may have the mark.
    series_are_whole = after.series.all_changes(before.series, (_, _, later) => {
      series = later else return true
      :levels(levels) = series.output() else return true
      not levels.has(missing_mark)
    })

    tx.guard_rule("a new series has no missing reading", series_are_whole)

    failures_are_fixed = after.failures.all_changes(before.failures, (id, earlier, later) => {
      runs = later else return after.is_cleared(id)
      not after.has_expired(id) and (earlier else []).all(run => runs.has(run))
    })

    tx.guard_rule(
      "a failure joins a live forecast, and stays until that's cleared",
      failures_are_fixed,
    )

    // A subscription would wait for good at a gap in either numbering.
    forecasts_have_no_gap = after.forecasts.all_changes(
      before.forecasts,
      (id, _, _) => 0 <= Int(id) < after.forecasts.size(),
    )
    tx.guard_rule("forecasts are numbered without a gap", forecasts_have_no_gap)

    arrivals_have_no_gap = after.series.all_changes(before.series, (id, _, later) => {
      series = later else return true
      series.arrival == 0 or after.has_arrived(id.forecast, id.station, series.arrival - 1)
    })

    tx.guard_rule("a station's arrivals are numbered without a gap", arrivals_have_no_gap)

    // Only the tests that break a rule on purpose skip these proofs.
    if not tx.skips_proof {
      proved require if before.is_valid() { after.is_valid() and after.continues(before) }
      proved require if before.is_valid() { forecasts_are_fixed and forecasts_have_no_gap }
      proved require if before.is_valid() { failures_are_fixed }
      proved require if before.is_valid() {
        series_are_fixed and series_fit and series_are_whole and arrivals_have_no_gap
      }
    }
  }
}
