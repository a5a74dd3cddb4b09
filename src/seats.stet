// Limits how many of the subscribers' connections one address can have. Each open connection has a
// seat.
import server/listener

// The publishers' listener gets the other half of what fits. Below two, a share would round to 0.
fn total_seats(options: listener.Options) -> Int { max(options.effective_max_connections() / 2, 2) }

fn max_open_per_address(total: Int) -> Int { total * 3 / 4 }

// A connection that's closing has given up its seat, but the listener can count it for seconds
// more. So the listener has this higher limit. That can't be the only one, since it resets a crowd
// of clients without telling them why.
fn max_open_or_closing_per_address(total: Int) -> Int { total * 7 / 8 }

pub fn with_limits(options: listener.Options) -> listener.Options {
  total = total_seats(options)
  listener.Options {
    ..options,
    max_connections: total,
    max_per_address: max_open_or_closing_per_address(total),
  }
}

// Returns none if the address already has all the seats that it may.
pub fn take_seat(source: u64, options: listener.Options) -> Seat? {
  Seats.occupy(source, max_open_per_address(total_seats(options)))
}

// It's given back however its connection ends.
pub unique type Seat { source: u64 } cleanup Seats.vacate(source)

pub shared port Seats = SeatCounts { occupy, vacate }
default Seats = SeatCounts {}

pub type SeatCounts { by_address: Map<u64, Int> = Map() }

pub fn SeatCounts.occupy(edit self, source: u64, limit: Int) -> Seat? {
  if (@by_address.get(source) else 0) >= limit { return none }
  @by_address.increment(source)
  Seat { source }
}

pub fn SeatCounts.vacate(edit self, source: u64) {
  @by_address[source] -= 1
  if @by_address[source] == 0 { @by_address.swap_remove(source) }
}
