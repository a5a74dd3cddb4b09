import tasks
import ./forecast { Forecast, Station, max_runs }
import ./state { live_forecasts }

// The store's watch and the listener's buffers need room too, and this test has neither.
const memory_for_libraries = 512 << 10

fn longest_name(number: Int) -> Text { "{number}".pad_end(48, 'x') }

// The listener takes `memory_per_connection` on trust when it works out how many to let in.
test "the busiest possible connection fits in the memory that the listener allows for it" {
  station = Station(longest_name(0))
  var saved = State.new()
  for number in 0..live_forecasts {
    _ = saved.announce(Forecast {
      name: longest_name(number),
      runs: max_runs,
      start: Moment.epoch(),
      step: 10,
      points: 11,
      stations: [station],
    })
  }

  periods = "PERIODS 1970-01-01T00:00:00Z 1"
  ending = each("", "{periods} 1", "{periods} 20", "{periods} 100")
  :subscribe(_, question) = protocol.parse_request("SUBSCRIBE dike {station} 300 0 50% {ending}")
    else panic("that's a subscription")

  limits = tasks.Limits { memory: options.memory_per_connection - memory_for_libraries }
  lines = tasks.isolated(limits: limits, () => {
    var subscriber = Subscriber {}
    for number in 0..max_places / places_for(question) {
      subscriber.subscriptions[longest_name(number)] = Subscription(question, saved)
    }

    var meter = Meter(1)
    meter.take_turn(turn => subscriber.status(saved, edit turn)).count("PENDING")
  })

  expect lines == max_places * live_forecasts
}
