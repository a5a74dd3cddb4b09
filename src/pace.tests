// Charges the work, and returns the rest that follows it.
fn Ledger.rest_for(edit self, source: u64, work: Duration, now: MonotonicTime) -> Duration {
  @charge(source, work, now)
  @rest_after(source, work, now)
}

test "an address rests only after its burst, and nobody else does" {
  var ledger = Ledger {}
  now = Clock.monotonic()
  expect ledger.rest_for(1, 2s, now) == 0s
  expect ledger.rest_for(1, 100ms, now) == 1s
  expect ledger.rest_for(2, 2s, now) == 0s
}

test "an idle address gets one burst back, and no more" {
  var ledger = Ledger {}
  now = Clock.monotonic()
  ledger.charge(1, 3s, now)
  expect ledger.rest_for(1, 2.1s, now + each(30s, 35s, 24h)) == 1s
}

test "an address is swamped while it owes for more than two bursts" {
  var ledger = Ledger {}
  now = Clock.monotonic()
  ledger.charge(1, 4.1s, now)
  expect ledger.is_swamped(1, now)
  expect not ledger.is_swamped(1, now + 1s) and not ledger.is_swamped(2, now)
}

test "a light connection rests only briefly for a neighbor's work" {
  var ledger = Ledger {}
  now = Clock.monotonic()
  expect ledger.rest_for(1, 62s, now) == 10m
  expect ledger.rest_for(1, 10us, now) == 500ms
}

test "an address is forgotten once it owes nothing, and no sooner" {
  var ledger = Ledger {}
  now = Clock.monotonic()
  ledger.charge(1, 1ms, now)
  ledger.charge(2, 10s, now)
  ledger.charge(3, 1ms, now + 1m)
  expect ledger.paid_at.keys() == [2, 3]
}

test "a connection that takes its rests gets its share, and no more" (looks: List<u16>) {
  var ledger = Ledger {}, worked = 0s, rested = 0s
  began = Clock.monotonic()
  for ms in looks {
    work = Duration.from_ms(ms)
    worked += work
    rested += ledger.rest_for(1, work, began + rested)
    expect rested == max(worked - 2s, 0s) * 10
  }
}
