// What has been published, and the rules that every change to it has to follow.
import server/saved_state
import server/store
import ./forecast { Forecast, ForecastId, Name }
import ./refusal { Refusal }

data ForecastIndexes { name: store.Index<Name> }

ForecastIndexes is store.Indexes<ForecastId, Forecast> {
  fn add_keys(edit self, _id: ForecastId, forecast: Forecast) { @name.add_unique(forecast.name) }
}

pub type State {
  forecasts: store.Table<ForecastId, Forecast, store.InMemory, ForecastIndexes> = store.Table(),
}

pub State is store.Tables

pub const database = saved_state.Database<State>.new()

pub State is saved_state.Stored {
  // This runs after every change, and nothing is saved if a rule is broken.
  fn rules(before: State, after: State, edit tx: saved_state.Tx) {
    forecasts_are_fixed = after.forecasts.all_old_rows(before.forecasts, _ => false)
    tx.guard_rule("a forecast is never changed or removed", forecasts_are_fixed)
  }
}

pub fn State.new() -> State { State {} }

// A publisher that missed a reply can send the same line again, which changes nothing.
pub type Receipt = saved | repeat

pub fn State.announce(edit self, forecast: Forecast) -> Receipt {
  if @forecasts.find(it => it.name, forecast.name) is some((_, earlier)) {
    if earlier != forecast { fail Refusal.conflict }
    return :repeat
  }

  @forecasts.insert(ForecastId(@forecasts.size()), forecast)
  :saved
}
