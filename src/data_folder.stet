// Opens the data folder, and warns if that drops an unfinished end of the data.
import logging
import system
import server/saved_state
import ./state { database, State }

pub fn open(folder: Path) -> saved_state.OpenStore<State> {
  with Log = DropWatcher {} { database.open_in(folder) }
}

// The store only tells of a drop in its log. It also saves the bytes in state.torn, but a start
// that then fails can lose that file, and the drop would go unnoticed.
data DropWatcher {}

DropWatcher is Log {
  forward is_enabled

  fn line(self, line: LogLine) {
    Log.line(line)
    warn_if_dropping(line)
  }

  fn record(self, record: system.LogRecord) {
    Log.record(record)
    warn_if_dropping(record.text())
  }
}

// Whether the end is incomplete or unreadable, the store says how many valid bytes come before it.
fn warn_if_dropping(logged: LogLine) {
  if logged.unquoted().contains(" valid bytes") {
    logging.warn(
      "confirmed runs may be missing, so the forecasting unit should send its live forecasts again"
    )
  }
}
