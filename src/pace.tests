import sim

// Charges the work, and returns the rest that follows it.
fn Ledger.rest_for(edit self, source: u64, work: Duration, now: MonotonicTime) -> Duration {
  @charge(source, work, now)
  @rest_after(source, work, now)
}

test "an address rests only after its burst, and nobody else does" {
  var ledger = Ledger {}
  now = Clock.monotonic()
  expect ledger.rest_for(1, 2s, now) == 0s
  expect ledger.rest_for(1, 100ms, now) == 1s
  expect ledger.rest_for(2, 2s, now) == 0s
}

test "an idle address gets one burst back, and no more" {
  var ledger = Ledger {}
  now = Clock.monotonic()
  ledger.charge(1, 3s, now)
  expect ledger.rest_for(1, 2.1s, now + each(30s, 35s, 24h)) == 1s
}

test "an address is swamped while it owes for more than three seconds of work" {
  var ledger = Ledger {}
  now = Clock.monotonic()
  ledger.charge(1, 3.1s, now)
  expect ledger.is_swamped(1, now)
  expect not ledger.is_swamped(1, now + 1s) and not ledger.is_swamped(2, now)
}

test "a light connection rests only briefly for a neighbor's work" {
  var ledger = Ledger {}
  now = Clock.monotonic()
  expect ledger.rest_for(1, 62s, now) == 10m
  expect ledger.rest_for(1, 10us, now) == 500ms
}

test "an address is forgotten once it owes nothing, and no sooner" {
  var ledger = Ledger {}
  now = Clock.monotonic()
  ledger.charge(1, 1ms, now)
  ledger.charge(2, 10s, now)
  ledger.charge(3, 1ms, now + 1m)
  expect ledger.paid_at.keys() == [2, 3]
}

test "a connection that takes its rests gets its share, and no more" (looks: List<u16>) {
  var ledger = Ledger {}, worked = 0s, rested = 0s
  began = Clock.monotonic()
  for ms in looks {
    work = Duration.from_ms(ms)
    worked += work
    rested += ledger.rest_for(1, work, began + rested)
    expect rested == max(worked - 2s, 0s) * 10
  }
}

type StepMs = Int where 0 <= it <= 250
type StepCount = Int where 1 <= it <= 100

// One connection's turn, in which a sleep stands for each step of work.
data Job { starts_at_second: u8 = 0, steps: StepCount, step_ms: StepMs }

// Returns when each step began and ended.
fn Job.run(self, source: u64, can_wait: Bool = true) -> List<(MonotonicTime, MonotonicTime)> {
  sleep(1s * @starts_at_second)
  var meter = Meter(source), steps = List<(MonotonicTime, MonotonicTime)>()
  _ = meter.take_turn(turn => {
    for _ in 0..@steps {
      turn.give_way(() => can_wait)
      began = Clock.monotonic()
      sleep(1ms * @step_ms)
      steps.push((began, Clock.monotonic()))
    }

    ""
  })

  steps
}

test "in no span of time do an address's connections get more than its share" (jobs: [Job; 6]) {
  sim.set_max_delay(0ms)
  steps = tasks.map(jobs, job => job.run(1)).flat_map(it => it).sorted()
  expect steps.size == jobs.sum(job => job.steps)
  for at, (from, _) in steps {
    var worked = 0s
    for (began, ended) in steps[at..] {
      // A slice is only charged once it's over, so one at each end of the span is extra.
      worked += ended - began
      expect worked <= 3s + (ended - from) / 10 + 2 * 260ms
    }
  }
}

test "a swamped address's turns wait for each other, and another address's don't" {
  sim.set_max_delay(0ms)
  began = Clock.monotonic()
  light = Job { starts_at_second: 5, steps: 1, step_ms: 1 }
  (heavy, neighbor, stranger) =
    tasks.all(() => Job { steps: 50, step_ms: 100 }.run(1), () => light.run(1), () => light.run(2))

  expect 19s < heavy[49].1 - began < 20s and neighbor[0].0 == heavy[49].1 + 900ms
  expect stranger[0].0 == began + 5s
}

test "a turn that can't wait is made up for afterward" {
  sim.set_max_delay(0ms)
  began = Clock.monotonic()
  expect Job { steps: 50, step_ms: 100 }.run(1, can_wait: false)[49].1 == began + 5s
  expect 20s <= Job { steps: 1, step_ms: 1 }.run(1)[0].0 - began < 21s
}
