// Limits how many of the subscribers' connections one address can have.
import server/listener

// The publishers' listener gets the other half of what fits. Below two, a share would round to 0.
fn capacity(options: listener.Options) -> Int { max(options.effective_max_connections() / 2, 2) }

// Returns none if the address already has three quarters of the seats.
pub fn find(source: u64, options: listener.Options) -> Seat? {
  Seats.enter(source, capacity(options) * 3 / 4)
}

// A connection that's closing has no seat, but can keep its slot in the listener for seconds. So
// the listener has a higher limit, which counts those too. That can't be the only one, since it
// resets a crowd of clients without telling them why.
pub fn with_limits(options: listener.Options) -> listener.Options {
  slots = capacity(options)
  listener.Options { ..options, max_connections: slots, max_per_address: slots * 7 / 8 }
}

// It's given back however its connection ends.
pub unique type Seat { source: u64 } cleanup Seats.leave(source)

pub shared port Seats = Room { enter, leave }
default Seats = Room {}

pub type Room { taken: Map<u64, Int> = Map() }

pub fn Room.enter(edit self, source: u64, limit: Int) -> Seat? {
  if (@taken.get(source) else 0) >= limit { return none }
  @taken.increment(source)
  Seat { source }
}

pub fn Room.leave(edit self, source: u64) {
  @taken[source] -= 1
  if @taken[source] == 0 { @taken.swap_remove(source) }
}
