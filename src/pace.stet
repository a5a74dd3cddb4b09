// Shares the broker's one core among subscribers' addresses, so that none of them can hold up the
// publishers or the others. It goes by measured time, since what a look costs depends on how many
// verdicts a connection is waiting for, and how many runs it has to read.
import tasks
import server/listener

// An address may cause this much work at once, and then a tenth of the time that passes.
const burst = 2s
const time_per_work = 10

// A connection that does little has a short rest, even behind the same address as a busy one.
const max_rest_per_work = 50_000

// A sleep costs more than a simple command does. So a shorter rest stays owed until it has grown.
const min_rest = 20ms

// Reading, sending and watching may wait, so they aren't measured. This stands in for them.
fn unmeasured_work(watched: Size) -> Duration { 10us + 1us * watched / 2 }

// A command adds its own read and write, which cost far more than answering a simple one does.
const work_per_command = 40us

pub shared port Pace = Ledger { charge, rest_after, is_swamped }
default Pace = Ledger {}

// `paid_at` says when enough time will have passed to make up for an address's work.
pub type Ledger {
  paid_at: Map<u64, MonotonicTime> = Map(),
  next_sweep: MonotonicTime = MonotonicTime.distant_past(),
}

pub fn Ledger.charge(edit self, source: u64, work: Duration, now: MonotonicTime) {
  if now >= @next_sweep {
    @paid_at.retain((_, time) => time > now)
    @next_sweep = now + 10s
  }

  @paid_at[source] = max(@paid_at.get(source) else now, now) + work * time_per_work
}

// Returns how long a connection has to rest, once its address has been charged for this work.
pub fn Ledger.rest_after(self, source: u64, work: Duration, now: MonotonicTime) -> Duration {
  overdue = max((@paid_at.get(source) else now) - now - burst * time_per_work, 0s)
  min(overdue, work * max_rest_per_work)
}

// Whether the address is a second burst past its share. Rests only follow work, so that can happen
// if many of its connections act at once.
pub fn Ledger.is_swamped(self, source: u64, now: MonotonicTime) -> Bool {
  @paid_at.get(source) is some(time) and time - now > burst * time_per_work * 2
}

// Charges one connection's work to its address. That's done at once, since at any wait the
// connection may end, or be held up for a minute. `work` is what it has done since its last rest.
pub type Meter { source: u64, work: Duration = 0s }

pub fn Meter.new(source: u64) -> Meter { Meter { source } }

fn Meter.charge(edit self, work: Duration) {
  Pace.charge(@source, work, Clock.monotonic())
  @work += work
}

// The work mustn't wait, or it would be charged for what other tasks did meanwhile. It isn't
// charged if it fails, so it should refuse before it does much.
pub fn Meter.measure<T, E>(edit self, work: nonblocking fn() -> T fails E) -> T fails E {
  began = Clock.monotonic()
  value = work()
  @charge(Clock.monotonic() - began)
  value
}

pub fn Meter.count_command(edit self) { @charge(work_per_command) }

// Waits if the connection's address has had more than its share. `watched` is how many verdicts the
// connection is waiting for.
pub fn Meter.rest(edit self, edit connection: listener.Connection, watched: Size) {
  @charge(unmeasured_work(watched))
  var rest = Pace.rest_after(@source, replace(edit @work, 0s), Clock.monotonic())
  if rest < min_rest { return }
  while rest > 0s and not listener.is_draining() {
    connection.flush()
    connection.mark_idle()

    // A shutdown doesn't end a sleep.
    step = min(rest, 1s)
    if tasks.sleep(step) is not :woke { fail listener.EndReason.draining }
    rest -= step
  }
}
