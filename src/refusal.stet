// Why a command was refused. The client gets "ERR" and the case's name.
pub type Refusal =
  | unknown_command  // The connection is then closed, since it may be speaking another protocol.
  | unauthorized     // A publisher's first line wasn't AUTH with a valid token.
  | bad_arguments    // There are too many or too few.
  | bad_name
  | bad_station  // It's malformed, or is listed twice.
  | bad_runs
  | bad_start
  | bad_step
  | bad_points
  | bad_run  // The forecast has no run with that number.
  | bad_level
  | missing_level  // A reading is -999, which marks it as missing.
  | wrong_count    // There isn't exactly one level for each of the forecast's points.
  | unknown_forecast
  | expired          // The forecast is no longer one of the latest.
  | unknown_station  // The forecast doesn't list it.
  | too_large        // The forecast has too many stations, series or readings.
  | conflict         // Something else has been published in its place, or its run has failed.
  | last_run         // All of the forecast's other runs have failed.
  | try_again        // It couldn't be saved, or may not have been.
  | bad_height
  | bad_duration
  | bad_odds
  | bad_period
  | name_in_use  // The connection already has a subscription with that name.
  | too_many_subscriptions
  | unknown_subscription
  | slow_down  // The address has sent too many commands, or caused too much work, lately.
