// Shares the broker's one core among subscribers' addresses, so that none of them can hold up the
// publishers or the others. It goes by measured time, since what a look costs depends on how many
// verdicts a connection is waiting for, and how many runs it has to read.
//
// A connection rests after its work, if its address has used up its burst. That alone would let
// each of many connections do a whole look first. So an address's looks also take turns, which are
// cut into slices, and stop while the address is swamped.
//
// A connection meets all of these limits through its Meter.
import semaphore { Semaphore }
import tasks
import server/listener
import server/rate

// Anyone can connect, and a command may read every live run at a station.
const commands_per_address = rate.Rate { name: "commands", n: 100, per: 1s, burst: 5_000 }

// An address may cause this much work at once, and then a tenth of the time that passes.
const burst = 2s
const time_per_work = 10

// An address that's this far ahead of its share is swamped. Others may wait about this long.
const max_lead = 3s

// A turn lets others run once it has worked for this long.
const time_slice = 10ms

// A rest is at most this many times the work that it follows, so a light connection doesn't sit out
// all that a heavy neighbor owes. Its looks still wait in line behind that neighbor's.
const max_rest_per_work = 50_000

// A sleep costs more than a simple command does. So a shorter rest stays owed until it has grown.
const min_rest = 20ms

// Reading, sending and watching may wait, so they aren't measured. This stands in for them.
fn unmeasured_work(watched: Size) -> Duration { 10us + 1us * watched / 2 }

// A line adds its own read and write. Answering it costs far less, unless that takes a look.
const work_per_line = 40us

pub shared port Pace = Ledger { charge, rest_after, is_swamped, queue }
default Pace = Ledger {}

// `paid_at` says when enough time will have passed to make up for an address's work.
pub type Ledger {
  paid_at: Map<u64, MonotonicTime> = Map(),
  turns: Map<u64, Semaphore> = Map(),
  next_sweep: MonotonicTime = MonotonicTime.distant_past(),
}

pub fn Ledger.charge(edit self, source: u64, work: Duration, now: MonotonicTime) {
  if now >= @next_sweep {
    @paid_at.retain((_, time) => time > now)
    @next_sweep = now + 10s
  }

  @paid_at[source] = max(@paid_at.get(source) else now, now) + work * time_per_work
}

// Returns how long a connection has to rest, once its address has been charged for this work.
pub fn Ledger.rest_after(self, source: u64, work: Duration, now: MonotonicTime) -> Duration {
  overdue = max((@paid_at.get(source) else now) - now - burst * time_per_work, 0s)
  min(overdue, work * max_rest_per_work)
}

pub fn Ledger.is_swamped(self, source: u64, now: MonotonicTime) -> Bool {
  @paid_at.get(source) is some(time) and time - now > max_lead * time_per_work
}

// Passes a request to the address's semaphore, which is only kept while it's in use.
pub fn Ledger.queue(edit self, source: u64, request: semaphore.Request) -> semaphore.Response {
  edit turns = @turns.get_or_insert_by(source, () => Semaphore(1))
  response = turns.handle(request)
  if turns.is_idle() { @turns.swap_remove(source) }
  response
}

// Charges one connection's work to its address. That's done at once, since at any wait the
// connection may end, or be held up for a minute. `work` is what it has done since its last rest.
pub type Meter { source: u64, work: Duration = 0s }

pub fn Meter.new(source: u64) -> Meter { Meter { source } }

fn Meter.charge(edit self, work: Duration) {
  Pace.charge(@source, work, Clock.monotonic())
  @work += work
}

// Runs `work` once the address's earlier turns are over, and it isn't swamped. The work should only
// wait in `Turn.give_way`, or it's charged for what other tasks did meanwhile.
pub fn Meter.take_turn(edit self, work: fn(edit Turn) -> Text fails listener.EndReason) -> Text {
  source = @source
  semaphore.with_permit_from(
    request => Pace.queue(source, request),
    () => {
      wait_while_swamped(source, () => true)
      var turn = Turn { meter: self, slice_began: Clock.monotonic() }
      lines = work(edit turn)
      self = turn.meter
      @charge(Clock.monotonic() - turn.slice_began)
      lines
    },
  ) catch tasks.CancelReason(_) {
    fail listener.EndReason.draining
  }
}

pub fn Meter.charge_for_line(edit self) { @charge(work_per_line) }

// Returns false if the address has sent too many commands lately.
pub fn Meter.spend_command(self) -> Bool { rate.spend(commands_per_address, "{@source}", 1) }

pub fn Meter.is_swamped(self) -> Bool { Pace.is_swamped(@source, Clock.monotonic()) }

// Waits if the connection's address has had more than its share. `watched` is how many verdicts the
// connection is waiting for.
pub fn Meter.rest(edit self, edit connection: listener.Connection, watched: Size) {
  @charge(unmeasured_work(watched))
  var rest = Pace.rest_after(@source, replace(edit @work, 0s), Clock.monotonic())
  if rest < min_rest { return }
  while rest > 0s and not listener.is_draining() {
    connection.flush()
    connection.mark_idle()

    // A shutdown doesn't end a sleep.
    step = min(rest, 1s)
    sleep(step)
    rest -= step
  }
}

pub type Turn { meter: Meter, slice_began: MonotonicTime }

// Call this between short steps. If the slice is over, it lets others run, and then waits for as
// long as the address is swamped and `can_wait` is true.
pub fn Turn.give_way(edit self, can_wait: fn() -> Bool) {
  // It only fails if the broker is shutting down, or the connection's task is stopped as it sleeps.
  claim if fails { listener.is_draining returned true or sleep failed _ }

  work = Clock.monotonic() - @slice_began
  if work < time_slice { return }
  @meter.charge(work)
  sleep(0s)
  wait_while_swamped(@meter.source, can_wait)
  @slice_began = Clock.monotonic()
}

fn wait_while_swamped(source: u64, can_wait: fn() -> Bool) {
  while Pace.is_swamped(source, Clock.monotonic()) and can_wait() {
    if listener.is_draining() { fail listener.EndReason.draining }
    sleep(time_slice * time_per_work)
  }
}

fn sleep(time: Duration) {
  if tasks.sleep(time) is not :woke { fail listener.EndReason.draining }
}
